// Keeps ceilings from making the solver slow. This only affects the time.
//
// The primal-dual method can take about a phase for each level that the ceilings push a node down.
// So `descend` drafts how far each node drops from a base a digit at a time, from the highest, and
// each stage leaves the next one little to move. There are up to two such drafts:
//
// 1. Every problem starts from a flat base. It only has far to drop if some floors are high.
// 2. If that's slow to solve, as a grid is, `solve_or_redraft` drops from the best levels with no
//    ceilings. Those cost time to find, so they aren't tried first.

import ./duality { Link, max_size }
import ./lowest { are_levels }
import ./primal_dual { Solution, Stop, improve }
import ./split

// The levels that the nodes drop from, which may pass the ceilings. A link into the ground is a
// ceiling.
pub data Base { levels: List<Int>, ground: Size } where ground < levels.size

pub spec fn Base.is_for(self, links: [Link]) -> Bool {
  duality.is_solvable(@levels.size, links) and are_levels(@levels)
}

// Each stage's unit of levels is this many times the next one's.
const radix = 8

// Looking for a better base can be as slow as the problem itself, so it only gets this many rounds.
const base_rounds = 2

type LevelUnit = Int where 1 <= it <= lowest.max_level

// Turns the draft into a solution. In a grid with a ceiling, many links share the flow, and each
// phase adds just a path or two. So if it's slow, this starts again from a better base.
pub fn solve_or_redraft(links: [Link], base: Base, edit draft: Solution) {
  proved require base.is_for(links), draft.is_draft(base.levels.size, links)
  claim never panics
  claim terminates
  claim draft.solves(base.levels.size, links), draft.is_draft(base.levels.size, links)

  stop: Stop = if has_ceiling(links, base.ground) { :when_slow } else { :when_solved }
  if improve(base.levels.size, links, edit draft, stop) { return }
  if free_base(links, base) is some(better) { draft = descend(links, better) }
  _ = improve(base.levels.size, links, edit draft)
}

fn has_ceiling(links: [Link], ground: Size) -> Bool { links.any(link => link.to == ground) }

// Returns the best levels with no ceilings, if they're quick to find from this base. They always
// are in a graph without loops.
fn free_base(links: [Link], base: Base) -> Base? {
  proved require base.is_for(links)
  claim never panics
  claim terminates
  claim if result is some(better) {
    better.levels.size == base.levels.size and are_levels(better.levels)
  }

  free = links.filter(link => link.to != base.ground)
  prove duality.cost(free, []) <= duality.cost(links, [])
  (components, inner) = split.inner_links(base.levels.size, free)
  var within = Solution { flows: List.filled(inner.size, 0), levels: base.levels }
  if not improve(base.levels.size, inner, edit within, :after_rounds(base_rounds)) { return none }
  Base { levels: split.whole_solution(free, components, within).levels, ground: base.ground }
}

// Drafts levels that keep the ceilings. The nearer the base is to the best levels with no ceilings,
// the better the draft.
pub fn descend(links: [Link], base: Base) -> Solution {
  proved require base.is_for(links)
  claim never panics
  claim terminates
  claim result.is_draft(base.levels.size, links)

  var draft = Solution {
    flows: List.filled(links.size, 0),
    levels: under_ceilings(links, base.ground, base.levels),
  }

  var unit: LevelUnit = 1
  for node, level in base.levels {
    while unit <= (level - draft.levels[node]) / radix { unit *= radix }
  }

  if unit == 1 { return draft }
  while unit >= radix {
    decreases unit

    run_stage(links, base, unit, edit draft)
    unit /= radix
  }

  draft.levels = under_ceilings(links, base.ground, draft.levels)
  draft
}

// Finds the best levels that are a whole number of units below the base, or nearly the best.
fn run_stage(links: [Link], base: Base, unit: LevelUnit, edit draft: Solution) {
  proved require base.is_for(links), draft.is_draft(base.levels.size, links)
  claim never panics
  claim terminates
  claim draft.is_draft(base.levels.size, links)

  coarse = links.map(link => Link {
    ..link,
    rise: coarse_rise(link, base.levels[link.from], base.levels[link.to], unit),
  })

  proof gentler_is_solvable(base.levels.size, links, coarse)
  for node, level in base.levels {
    drop = max(level - draft.levels[node], 0)
    draft.levels[node] = max(level / unit - (drop + unit / 2) / unit, 0)
  }

  draft.levels = under_ceilings(coarse, base.ground, draft.levels)
  _ = improve(base.levels.size, coarse, edit draft)

  // The ground may have risen too, and no node gains by passing the base.
  ground_level = draft.levels[base.ground]
  for node, level in base.levels {
    draft.levels[node] =
      (draft.levels[node] - ground_level).clamp(0, level / unit) * unit + level % unit
  }
}

// A link's rise in units, given where its ends are in the base. It rounds how far the link is from
// being tight there, and not the rise itself, since a long path's small rises would add up to a
// lot.
fn coarse_rise(link: Link, from: Int, to: Int, unit: LevelUnit) -> duality.Rise {
  proved require 0 <= from <= lowest.max_level, 0 <= to <= lowest.max_level
  claim never panics
  claim result <= max(link.rise, 0)

  rise = to / unit - from / unit + (link.rise - (to - from)) / unit

  // Rounding mustn't add to the cost of flat levels, which may be all that the solver takes.
  rise.clamp(-max_size, max(link.rise, 0))
}

// Lowers each node that's above its ceiling.
fn under_ceilings(links: [Link], ground: Size, take levels: List<Int>) -> List<Int> {
  proved require duality.joins(links, levels.size), every level in levels { level >= 0 }
  claim never panics
  claim result.size == (old levels).size, every level in result { level >= 0 }

  for link in links {
    if link.to == ground {
      levels[link.from] = min(levels[link.from], max(-link.rise, 0))
    }
  }

  levels
}

proof fn gentler_is_solvable(node_count: Int, links: [Link], gentle: [Link]) {
  require duality.is_solvable(node_count, links), gentle.size == links.size
  require every index, link in links {
    gentle[index] == Link { ..link, rise: gentle[index].rise }
      and gentle[index].rise <= max(link.rise, 0)
  }

  claim duality.is_solvable(node_count, gentle)

  prove every index, link in links {
    duality.link_cost(gentle[index], []) <= duality.link_cost(link, [])
  }
}
