# Reviews

## 2027-01-08, at 9acd6a7

No wrong answer or panic turned up. There are two bugs: one in speed, and one that stops some importers' releases.

### What was tried
- 16,000 random graphs of up to 7 nodes, through an importer, against a separate model that uses no flows. Each went through every ranking that takes it, with and without lining up the ends. They had many ties, self-edges, weights of 0, bounds up to 1,000,000, weights on each side of their limits, and every refusal but `too_many_edges`. All 76,742 answers and refusals matched.
- Lining up a comb of 10 million edges, whose answer is known. It was right, and added about 7%.
- Nodes that are records, tuples, or trees a million deep, with the ends lined up. The stack didn't run out.
- Old calls that pass or store `rank` as a function. They still compile.
- The times of nine shapes of graph at 100,000 edges, with three kinds of weight and twelve kinds of limit or entry, and then grids and chains at a million.
- Not tried: graphs near 2^26 edges, or running out of memory.

### Bug 1: a grid takes minutes with a level limit, or with a few ceilings
**Input.** A square grid with no loops, like a job whose tiles each wait for the one to the left and the one above. Every weight is 1. A side of 700 gives 978,600 edges.

```stet
var edges = List<Edge<Int>>()
for v in 0..side * side {
  if v % side < side - 1 { edges.push(Edge { from: v, to: v + 1 }) }
  if v + side < side * side { edges.push(Edge { from: v, to: v + side }) }
}
```

**Right answer.** The same results, in seconds. README.md gives 1 to 40 s for a million edges with a limit and hundreds of levels, on its own graphs. It says that entries cost up to four times as much as a limit. The owner accepted those times. Two other graphs of this size, with 700 layers and a limit of half that, took 13 s each.

**What it did,** in an optimized build:

| Side | Limit | Entries | Time | Penalty |
|-|-|-|-|-|
| 700 | none | none | 0.3 s | 0 |
| 700 | 1,399, which just fits | none | 2.4 s | 0 |
| 700 | 1,000 | none | **99 s** | 80,000 |
| 700 | 700 | none | **140 s** | 245,000 |
| 700 | none | just 20: for k from 1 to 20, node `k * 104729 % 490000` has a ceiling of `k * 211 % 700` | **130 s** | 14,834 |
| 700 | none | each node v has a ceiling of `v / 8` | **172 s** | 2,464 |
| 700 | 490,000 | each tenth node v has a floor of `v * v * 7919 % 489999` | **257 s**, though that limit alone, or those floors alone, take 0.3 s | 47,822 |
| 1,000 | 1,000 | none | **375 s** | 500,000 |
| 350 | 350 | none | 14 s | 61,250 |
| 175 | 175 | none | 0.45 s | 15,312 |

The rows of 140 s, 14 s and 0.45 s were timed alone, and the other slow ones with up to four running on four cores. A side of 350 is a quick way to see it, and is no faster with the edges shuffled.

### Bug 2: a program that relies on two of the proved rules can't be released
**Input.** Add the package to a new program, call this from its `main`, and run `stet release`. Either claim is enough by itself.

```stet
fn cost(edges: [Edge<Int>]) -> Int {
  claim terminates
  claim if succeeds and not peckingorder.has_loop(edges) { result == 0 }

  peckingorder.rank(edges).total_penalty
}
```

**Right answer.** It's released. Both rules are called proved for Int nodes, the second is one of SPEC.md's three, and a claim like this is how a Stet program relies on a package's (`stet doc PROVE-MORE.library`).

**What it did.** The release failed inside the package, where the caller can't mend it. For the first claim, "it depends on `solve` (agony.stet:41), which isn't proved to return". For the second, "solver/proofs/loops.stet:55: not proved". Yet `stet prove deps` passes there, and the program is released with `claim never panics` or `claim if succeeds { result >= 0 }` in their place. The last ticket's closing note knew of this, but README.md didn't say it.

### For the owner to decide
- **An end with a low ceiling is left off the top row, with no warning.** This is the open question in NOTES.md. With the ticket's case 1 and a ceiling of 1 for hawk, fox is on level 2 and hawk stays on 1. Someone who reads the last row as all the ends will miss it. The alternatives are to break the ceiling or to refuse.
- **A graph that's too large for memory isn't refused.** README.md says so, and it wasn't tried here. A server that ranks its callers' graphs needs a limit of its own, on time too, given bug 1.
- **A score of 1 doesn't always mean no penalty.** a→b 2^60 and b→a 1 give a penalty of 2 and a score of 1. NOTES.md has this as settled. It only misleads a caller who tests the score in place of `total_penalty`.

## 2027-01-08, second review, at b3aafee

No wrong answer, panic or new slow case turned up. There are two more ways in which an importer's release fails. The code hasn't changed since the review above, so its bugs are still open, and these are numbered after them.

### What was tried
- 3,000 graphs of about 100 to 900 edges, in 26 shapes, against a separate network simplex solver. They had limits, floors, ceilings, pins and weights up to their limit, and about half had the ends lined up. Every penalty, level, highest level and order of nodes matched.
- The times of about 1,400 graphs of 100,000 edges, in those shapes. They include tournaments, commit histories, street maps and random walks, with weights that add up to nearly 2^63, or one edge that outweighs all the rest. The slowest took 8 s.
- Eleven shapes with loops and no limit, at a million edges. The slowest were a weighted commit history (27 to 59 s) and 1,400 parallel paths of different lengths (42 s). That's near README.md's 40 s.
- Exactly 2^26 edges, on 1,003 nodes with no loops (13 s, 11 GB), and a chain of 2^25 (10 s, 10 GB). Both had the known top level and penalty.
- Nodes that could be confused or hash alike: empty text, runs of NULs, long shared prefixes, multiples of 2^32, pairs, lists, optionals, Moments and Decimals. None was merged or slow.
- An importer built as JavaScript and as Wasm. On four graphs, its totals and sums of levels matched the native build's. JavaScript took up to 9 s on 50,000 edges, and Wasm 1 s.
- Releases of 18 importers, with different claims and `must` lines.
- Not tried: graphs near 2^26 edges with loops or a limit, or running out of memory.

### Bug 3: an importer can't release a claim that the penalty is least, or that its entries are kept
This fails at the same line as bug 2, but bug 2 and README.md only name claims that need a ranking to finish, or a graph without loops to have no penalty. These need neither.

**Input.** Add the package to a new program, call this from its `main`, and run `stet release --fresh`.

```stet
fn levels(edges: [Edge<Int>], entries: [Entry<Int>]) -> Map<Int, Int> {
  claim if succeeds { peckingorder.is_allowed(edges, entries, none, result) }

  peckingorder.rank_with(edges, entries).levels
}
```

Each of these does the same by itself, under `claim if succeeds`, in a function that returns the call's result. `limit` is an `Int?` parameter, and the names are the package's.

| Call | Claim |
|-|-|
| `rank(edges, limit)` | `every other: Map<Int, Int> { if is_assignment(edges, other, limit) { result.total_penalty <= total_penalty_of(edges, other) } }` |
| `rank_with_highest(edges, entries, limit)` | `are_highest(edges, entries, limit, result.0.levels, result.1)` |
| `rank_with(edges, entries, limit, true)` | `lines_up_ends(edges, entries, limit, result.levels)` |

**Right answer.** It's released. README.md calls all four rules proved for Int nodes, and the first in the table is SPEC.md's main promise, copied from `rank`'s own claim. Each of the four programs passes `stet prove` in a subfolder of the package.

**What it did.** "release: FAILED: the claim at deps/local.peckingorder/solver/proofs/loops.stet:55 isn't proved", which the caller can't mend. A caller can't foresee it either, since the claim of the least penalty is released if the limit is a fixed 3 and the function returns just the penalty. Claims on the offenders' sum, the score's range, a fixed limit and when `rank` succeeds were released too.

### Bug 4: a program that says `must not panic` can't call `rank`
**Input.** Add the package to a new program, make this its src/main.stet, and run `stet release --fresh`.

```stet
must not panic

import local/peckingorder { Edge }

fn main() {
  Console.print("{peckingorder.rank([Edge<Int> { from: 1, to: 2 }]).total_penalty}")
}
```

**Right answer.** It's released, and prints 0. README.md says that a ranking of Int nodes is proved never to panic, and that its claims cover the guards that `stet add` reports. "Where the proofs stop" doesn't name this case. The same line is released with a small trial package whose generic function says `claim never panics`.

**What it did.** The release failed: "`rank` may panic, and `must not panic` covers everything that this code calls. It reaches an unproved guard at deps/local.peckingorder/peckingorder.stet:124, and 140 other places that may panic." `rank_with_highest` on Text nodes does the same. It doesn't help to call `rank` through a function that claims `never panics`. The program is released if it settles for `must only panic explicitly`.

### For the owner to decide
- **A million edges can take half as much memory again as README.md's "up to about 800 MB".** The edges 2i→2i+1, for i below a million, took 1.2 GB in `rank_with_highest` with a limit of 2 and the ends lined up. With no limit they took 0.4 GB. Nothing checks for memory, so someone who sizes a server by that figure could run out.
- **If bugs 3 and 4 stay, README.md should name them** under "Where the proofs stop".
