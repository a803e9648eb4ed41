# Hidden Pecking Order

Hidden Pecking Order is a Stet package that finds the hierarchy in a network whose edges mostly run one way. You can use it to sort services into tiers by their calls, species by what they eat, papers by their citations, or a flock by its fights. It gives each node a level, lists the edges that go against those levels, and scores how hierarchical the whole network is.

Levels count up from 0, and an edge should climb. One that doesn't costs its weight times one more than the levels it falls, a measure known as agony. So an edge that stays on its level costs its weight, and one that falls two levels costs three times that. The package finds the levels with the least total penalty, and that's [proved](#whats-proved).

## Ranking a network

Make a program, and add the package to it. FOLDER is the full path of the folder that holds this file.

```sh
stet new flock tool empty
cd flock
stet add FOLDER local/peckingorder
```

Put this in src/main.stet, and run it with `stet run`. Each line that prints has its output in a comment.

```stet
import local/peckingorder { Edge }

fn main() {
  // Each edge leads from the loser of some fights to the winner.
  fights: List<Edge<Text>> = [
    Edge { from: "Dot", to: "Peg", weight: 4 },
    Edge { from: "Peg", to: "Ada", weight: 5 },
    Edge { from: "Ada", to: "Dot", weight: 1 },
  ]

  flock = peckingorder.rank(fights)
  Console.print("Ada is on level {flock.levels["Ada"]}")  // Ada is on level 2
  for upset in flock.offenders {
    Console.print("{fights[upset.index].to}'s win costs {upset.penalty}")  // Dot's win costs 3
  }

  Console.print("The score is {flock.score()}")  // The score is 0.7

  two_tiers = peckingorder.rank(fights, max_levels: 2)
  Console.print("Two levels cost {two_tiers.total_penalty}")  // Two levels cost 6
}
```

A node is any value that can be a Map's key, such as a Text or an Int. A weight is a whole number, 0 or more, and is 1 if you leave it out. Scale fractions up first. `max_levels` limits the number of levels, and there's no limit if you leave it out. demo/main.stet is a longer example, which finds the tiers of some services.

| `rank` returns | |
|-|-|
| `levels` | This Map gives each node's level. If several assignments are equally good, each node gets the lowest level that it has in any of them, so the order of the edges doesn't matter. You can ask for the ends to be lined up instead, as shown below. |
| `offenders` | These are the edges that fail to climb, in the order given. Each has its `index` in your list, its `fall` and its `penalty`. |
| `total_penalty`, `total_weight` | These are the sums of the penalties and of all the weights. |
| `score()` | The score is 1 − total penalty / total weight. It's 1 if there's no penalty, and 0 if the penalty is at least the total weight, which is what putting every node on one level costs. |

`rank` fails with a `Problem` if the limit is below 1, there are more than 2^26 edges (about 67 million), a weight is negative, or the weights add up to more than 2^63 − 2. It reports the first problem that it meets, looking at the limit, then the number of edges, and then each weight in turn.

## Known levels, and what's free to move

The edges seldom fix every level. You can see which nodes are free to move, say what you know, and rank again.

```stet
import local/peckingorder { Edge, Entry }

fn main() {
  // Each edge leads from a food to what eats it.
  meals: List<Edge<Text>> = [
    Edge { from: "grass", to: "vole", weight: 4 },
    Edge { from: "vole", to: "fox", weight: 3 },
    Edge { from: "wren", to: "hawk", weight: 2 },
  ]

  // The wren has no recorded prey, so it lands with the grass. But nothing holds it there.
  (web, highest) = peckingorder.rank_with_highest(meals)
  free = web.levels.filter((node, level) => highest[node] != level).keys()
  Console.print("Free to move: {free.join(", ")}")  // Free to move: wren, hawk
  Console.print("Wren: {web.levels["wren"]} to {highest["wren"]}")  // Wren: 0 to 1

  // Grass is at the bottom, and a wren eats what eats plants.
  known: List<Entry<Text>> = [
    Entry { node: "grass", floor: 0, ceiling: 0 },
    Entry { node: "wren", floor: 2 },
  ]

  better = peckingorder.rank_with(meals, known)
  Console.print("The hawk is on level {better.levels["hawk"]}")  // The hawk is on level 3

  three_tiers = peckingorder.rank_with(meals, known, max_levels: 3)
  Console.print("Three levels cost {three_tiers.total_penalty}")  // Three levels cost 2
}
```

`rank_with(edges, entries, max_levels)` returns what `rank` does, for the assignments that keep every entry.

- An `Entry` has an optional floor and an optional ceiling. Both are inclusive, and from 0 to 1,000,000. Equal ones pin the node.
- All of a node's entries apply, and a ceiling above the limit is harmless.
- A node that only entries name gets a level too, and comes after the edges' nodes.
- Levels may be left empty, even level 0. Entries cost nothing themselves, but they can take the total penalty past the total weight, and the score is then 0.

`rank_with_highest` takes the same arguments, though the entries may be left out. It returns that same answer, and a Map of each node's highest level, in the same order. That's the highest it has in any equally good assignment that keeps the entries and puts no node above the answer's top level. A node is free to move just when that differs from its level. Each highest level is for that node by itself, and others may have to move with it.

Both fail with a `Problem` just as `rank` does, except that each entry counts as an edge against the limit of 2^26. If there's none, they can fail with an `EntryProblem`. Each entry is looked at in turn for the first two, and the third comes last.

| `EntryProblem` | |
|-|-|
| `out_of_range(index)` | The entry's floor or ceiling is outside 0 to 1,000,000. |
| `no_level_left(index)` | It leaves its node no level, given the limit and the entries before it. |
| `too_heavy_for_floors` | The total weight, times one more than the highest floor, is more than 2^63 − 2. |

## Lining up the ends

Ties put each node as low as it can go, so the end of a short chain is drawn partway up. Pass `line_up_ends: true` to `rank`, `rank_with` or `rank_with_highest` to have the ends on the top level.

```stet
import local/peckingorder { Edge, Entry }

fn main() {
  meals: List<Edge<Text>> = [
    Edge { from: "grass", to: "vole", weight: 4 },
    Edge { from: "vole", to: "fox", weight: 3 },
    Edge { from: "wren", to: "hawk", weight: 2 },
  ]

  usual = peckingorder.rank(meals)
  Console.print("The hawk is on level {usual.levels["hawk"]}")  // The hawk is on level 1

  web = peckingorder.rank(meals, line_up_ends: true)
  top_row = web.levels.filter((_, level) => level == 2).keys()
  Console.print("On level 2: {top_row.join(", ")}")  // On level 2: fox, hawk
  Console.print("The score is still {web.score()}")  // The score is still 1

  // An end never passes its own ceiling.
  known: List<Entry<Text>> = [Entry { node: "fox", floor: 4 }, Entry { node: "hawk", ceiling: 3 }]
  held = peckingorder.rank_with(meals, known, line_up_ends: true)
  Console.print("Fox {held.levels["fox"]}, hawk {held.levels["hawk"]}")  // Fox 4, hawk 3
}
```

- An end is a node that some edge leads into, and that no edge leads out of. Self-edges and edges of weight 0 don't count either way.
- The top level is the highest that any node has without the request. An end with a lower ceiling goes on that ceiling.
- Every other node stays where it was. The order of the nodes, the total penalty, the score and the refusals are the same.
- The offenders are those of the new levels, so an edge of weight 0 may join or leave the list.
- The highest levels are the same too, so a raised end no longer shows as free to move.

## What's proved

These rules are proved of `rank`, `rank_with`, `rank_with_highest` and `score`, for every input whose nodes are Ints or Texts. The proofs cover the whole solver. The claims are in peckingorder.stet and proved.stet, and their terms are in rules/.

- A ranking always finishes, and never panics or overflows.
- It fails in the cases above, and in no others. It reports the first problem, and a negative weight or a bad entry comes with its index.
- `levels` has just the nodes that you name, in the order first named, taking the edges before the entries. Each level is within the limit, and within all of its node's floors and ceilings.
- No assignment within those bounds has a lower total penalty. Unless the ends are lined up, none with the same penalty puts any node lower.
- With no limit and no ceiling, a graph without loops has a penalty of zero, whatever its floors. A self-edge is a loop.
- The offenders are exactly the edges that fail to climb, each listed once, in order, with the right fall and penalty.
- Their penalties add up exactly to the total. The total is never negative, and can only be more than the total weight if some floor is above 0.
- A node's highest level is exactly the highest that it has in any equally good assignment that keeps the entries and the limit, and puts no node above the answer's top level.
- The highest levels are for the same nodes in the same order, and asking for them changes nothing else in the answer.
- Lining up the ends puts each on the top level, or on its ceiling if that's lower. It moves only ends, never moves one down, and adds no level above the top one.
- Lining them up never changes the total penalty, the score, the order of the nodes or the highest levels, and it leaves no end free to move.
- A ranking's score is from 0 to 1. With no penalty, it's 1. With one, it's 0 just when the penalty is at least the total weight, and otherwise it's within 10^-14 of 1 − total penalty / total weight, worked out in floats. So a tiny penalty can still score 1.

To rely on a rule, copy its claim onto your own function that calls the ranking, and your release proves it again. A program that says `must not panic` or `must terminate` can rank too. Both go for Int and Text nodes.

### Where the proofs stop

- For other kinds of node, the solver is still proved, since it only sees numbers. Turning the nodes into numbers and back isn't. Comparing very deep values of a recursive type can run out of stack.
- The proofs set no limit on time or memory, and assume that neither runs out.
- The proofs rely on the claims of Stet's standard library and its graph package, which are proved separately.
- `stet add` reports 16 unproved guards and 8 loops that may not end, because it counts them without the rankings' claims. Those claims cover all of them.

Many indexes and sums are still checked as the program runs, but none of these rules depends on checking an answer.

## What's only tested

- **The answers are checked a second way,** in case a claim says the wrong thing. Tests compare them with slow methods that share no code with the solver. Those reach 10 nodes joined in any way and 150 in a narrow band, 6 nodes with entries or highest levels, and 4 with the ends lined up. They include the largest weights and bounds.
- **Speed is only tested.** Deep graphs, grids and graphs with many entries have to keep pace with random graphs of their size, and asking for the highest levels or lining up the ends mustn't add much. Tests also check that the solver splits a graph into the smallest parts that it can, which only affects its speed.
- **The figure for memory is only tested,** on Int nodes, with up to 1.4 million edges, 2 million nodes and 20 million entries.
- **Use from another program is only tested.** Tests release programs that make the rankings' claims, that say `must not panic`, and whose nodes are records, tuples or trees.
- **The wording is only tested.** That covers the message of each `Problem` and `EntryProblem`, and what the examples above print.

## Speed

The time grows faster than the number of edges, and is longest when loops span many levels. These times were measured on one core, on graphs like those that bench/ and perf_tests/ draw.

| Graph | 100,000 edges | 1,000,000 edges |
|-|-|-|
| No loops, and no limit | 0.02 s | 0.3 s |
| Up to about 30 levels | 0.1 to 0.6 s | 1 to 12 s |
| Hundreds of levels or more, with loops or a limit | 0.1 to 2 s | 1 to 40 s |
| A grid with a limit, and weights of 1 | 0.9 s | 4 to 12 s |
| A grid with a limit, and other weights | 1.2 s | 12 to 45 s, the most with weights of nine digits |
| Thousands of levels, with an edge far back from most nodes | up to 4 s | 1 to 3 minutes |

If you don't need a limit, leave it out. A graph with no limit is solved in separate parts, and one with no loops can then be 100 times as fast as with a limit that it never reaches. An edge with a weight of 0 can still close a loop and join those parts, so leave that out too if you can.

Floors alone cost about as much as no limit does. Once there's a ceiling or a limit, entries cost about as much as a limit, and up to four times that if many of them have large, different bounds. That goes for grids too. A bare chain is the exception: a limit on one is very quick, and such entries took 13 times as long (40 s for a million edges). Asking for the highest levels adds about half on a graph without loops, and little on others. Lining up the ends added up to 5% on a million edges without loops. On such graphs, tests hold the first to twice the usual time, and the second to a quarter more.

## Memory

Any ranking takes at most 450 bytes for each edge, plus 800 bytes for each node, plus 50 bytes for each entry, on top of what your program takes to start. So a million edges on 200,000 nodes take at most 610 MB, and on two million nodes, 2.05 GB.

With Int nodes, that includes your own lists and the answer. With other nodes, add the size of your lists, and two copies of each node. The most that was measured is under four fifths of the figure. It's far less with no limit and no ceiling, which are what make nodes costly.

`rank` doesn't check that there's enough memory, and a graph near the limit of 2^26 edges can need tens of gigabytes.

## Changing the package

DEVELOPING.md explains how the solver works, where the rules and tests are, and how to run the checks.
