# Hidden Pecking Order

A Stet package that assigns levels to the nodes of a directed graph, so that edges pointing the wrong way are penalized least, and measures how hierarchical the graph is.

Levels count up from 0, and an edge should climb. One that doesn't costs its weight times one more than the levels it falls, a measure known as agony. So an edge that stays on its level costs its weight, and one that falls two levels costs three times that.

## Using it

Add this folder to your project with `stet add FOLDER local/peckingorder`.

```stet
import local/peckingorder { Edge }

fn main() {
  // Each edge leads from the loser of some fights to the winner.
  fights: List<Edge<Text>> = [
    Edge { from: "Dot", to: "Peg", weight: 4 },
    Edge { from: "Peg", to: "Ada", weight: 5 },
    Edge { from: "Ada", to: "Dot", weight: 1 },
  ]

  flock = peckingorder.rank(fights)
  Console.print("Ada is on level {flock.levels["Ada"]}")  // Ada is on level 2
  for upset in flock.offenders {
    Console.print("{fights[upset.index].to}'s win costs {upset.penalty}")  // Dot's win costs 3
  }

  Console.print("The score is {flock.score()}")  // The score is 0.7

  two_tiers = peckingorder.rank(fights, max_levels: 2)
  Console.print("Two levels cost {two_tiers.total_penalty}")  // Two levels cost 6
}
```

A node is any value that can be a Map's key, such as a Text or an Int. A weight is a whole number, 0 or more, and is 1 if you leave it out. Scale fractions up first. demo/main.stet is a longer example.

| `rank` returns | |
|-|-|
| `levels` | A Map from each node to its level. If several assignments are equally good, each node gets the lowest level that it has in any of them, so the order of the edges doesn't matter. |
| `offenders` | The edges that fail to climb, in the order given. Each has its `index` in your list, its `fall` and its `penalty`. |
| `total_penalty`, `total_weight` | The sums of the penalties and of all the weights. |
| `score()` | 1 − total penalty / total weight. It's 1 if there's no penalty, and 0 if nothing beats putting every node on one level. |

`rank` fails with a `Problem` if the limit is below 1, there are more than 2^26 edges (about 67 million), a weight is negative, or the weights add up to more than 2^63 − 2. It reports the first problem that it meets, looking at the limit, then the number of edges, and then each weight in turn.

## What's proved

These are the claims on `rank` and `score` in peckingorder.stet. They hold for every input, and the proofs cover the whole solver, which finds a circulation by the primal-dual method.

- `rank` always finishes, and never panics or overflows.
- It fails in the four cases above, and in no others. It reports the first problem, and a negative weight comes with its edge's index.
- `levels` has just the nodes that the edges name, in the order that they first do, and each level is within the limit.
- No assignment within the limit has a lower total penalty, and none with the same penalty puts any node lower.
- With no limit, a graph without loops has a penalty of zero.
- The offenders are exactly the edges that fail to climb, each listed once, in order, with the right fall and penalty.
- Their penalties add up exactly to the total, which is from 0 to the total weight.
- The score of a result is from 0 to 1, and within 10^-14 of its formula worked out in floats. It's 1 if there's no penalty, and otherwise it's 0 just when the penalty equals the total weight.

### Where the proofs stop

- `rank` and `score` are proved for nodes that are Ints and Texts. The solver only sees numbers, so for other nodes it's just the step between names and numbers that isn't proved. Comparing very deep values of a recursive type can run out of stack.
- They set no limit on time or memory.
- They rely on the claims of Stet's standard library and its graph package, which are proved separately.
- `stet add` reports 7 unproved guards and 8 loops that may not end, because it counts them without `rank`'s claims. Those claims cover all of them.

Many indexes and sums keep their guards at run time, but no answer is checked there.

## What's only tested

- That the solver splits a graph into parts that are as small as they can be, which only affects its speed.
- That deep graphs of many kinds take no more than 40 times as long as shallow ones, at up to 72,000 edges.
- The wording of each `Problem`.
- That a program whose nodes are records, tuples or trees can use the package.

Tests also compare the answers with slow methods that use no flows, in case a claim says the wrong thing. Those go up to 10 nodes joined in any way and 150 in a narrow band, with weights that add up to the limit.

## Speed

The time grows faster than the number of edges, and is longest when loops span many levels. These were measured on one core, on graphs like those in bench/:

| Graph | 100,000 edges | 1,000,000 edges |
|-|-|-|
| No loops, and no limit | 0.02 s | 0.3 s |
| Up to about 30 levels | 0.1 to 0.6 s | 1 to 12 s |
| Hundreds of levels or more, with loops or a limit | 0.1 to 2 s | 1 to 40 s |
| Thousands of levels, with an edge far back from most nodes | up to 4 s | 1 to 3 minutes |

If you don't need a limit, leave it out. A graph with no limit is solved in separate parts, and one with no loops can then be 100 times as fast as with a limit that it never reaches. An edge with a weight of 0 can still close a loop and join those parts, so leave that out too if you can.

A million edges take up to about 750 MB. `rank` doesn't check that there's enough memory, and a graph near the limit of 2^26 edges can need tens of gigabytes.
