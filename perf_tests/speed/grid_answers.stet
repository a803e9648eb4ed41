// Ranks a grid of 700 by 700 tiles with a limit and with entries. Each ranking has to keep pace
// with a random graph that's as large and as deep, and give the answer that's known.
import peckingorder { Hierarchy }
import ../pace
import ../tiles

// The total penalty, and a hash of every level and offender.
fn summary(hierarchy: Hierarchy<Int>) -> Text {
  var hash: u64 = 0
  for node, level in hierarchy.levels { hash = (hash *% 31 +% u64(node)) *% 31 +% u64(level) }
  for offender in hierarchy.offenders {
    hash = (hash *% 31 +% u64(offender.index)) *% 31 +% u64(offender.penalty)
  }

  "{hierarchy.total_penalty} {hash}"
}

fn main() -> u8 {
  usual = pace.time_layered_graph(700)
  edges = tiles.grid(700, 700)

  // The times with a limit are about equal, but the gate runs other scripts beside this one.
  answers = [
    pace.rank_within(usual, "no limit", edges, none),
    pace.rank_within(usual * 3, "a limit", edges, 700),
    pace.rank_within(usual, "a smaller grid", tiles.grid(350, 350), 350),
    pace.rank_within(usual * 4, "ceilings", edges, none, tiles.twenty_ceilings(700)),
    pace.rank_within(usual * 4, "floors and a limit", edges, 490_000, tiles.scattered_floors(700)),
  ]

  found =
    answers[..].map(answer => if answer is some(ranked) { summary(ranked) } else { "stopped" })
  expected: List<Text> = [
    "0 17054790762032263544",
    "245000 239425540724035769",
    "61250 10877815838626337971",
    "14834 3623396952751932348",
    "47822 11679496334401027488",
  ]

  Console.print(found.join("\n"))
  if found == expected { 0 } else { 1 }
}
