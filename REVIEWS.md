# Reviews

## 2027-01-08, at 9acd6a7

No wrong answer or panic turned up. There are two bugs: one in speed, and one that stops some importers' releases.

### What was tried
- 16,000 random graphs of up to 7 nodes, through an importer, against a separate model that uses no flows. Each went through every ranking that takes it, with and without lining up the ends. They had many ties, self-edges, weights of 0, bounds up to 1,000,000, weights on each side of their limits, and every refusal but `too_many_edges`. All 76,742 answers and refusals matched.
- Lining up a comb of 10 million edges, whose answer is known. It was right, and added about 7%.
- Nodes that are records, tuples, or trees a million deep, with the ends lined up. The stack didn't run out.
- Old calls that pass or store `rank` as a function. They still compile.
- The times of nine shapes of graph at 100,000 edges, with three kinds of weight and twelve kinds of limit or entry, and then grids and chains at a million.
- Not tried: graphs near 2^26 edges, or running out of memory.

### Bug 1: a grid takes minutes with a level limit, or with a few ceilings
**Input.** A square grid with no loops, like a job whose tiles each wait for the one to the left and the one above. Every weight is 1. A side of 700 gives 978,600 edges.

```stet
var edges = List<Edge<Int>>()
for v in 0..side * side {
  if v % side < side - 1 { edges.push(Edge { from: v, to: v + 1 }) }
  if v + side < side * side { edges.push(Edge { from: v, to: v + side }) }
}
```

**Right answer.** The same results, in seconds. README.md gives 1 to 40 s for a million edges with a limit and hundreds of levels, on its own graphs. It says that entries cost up to four times as much as a limit. The owner accepted those times. Two other graphs of this size, with 700 layers and a limit of half that, took 13 s each.

**What it did,** in an optimized build:

| Side | Limit | Entries | Time | Penalty |
|-|-|-|-|-|
| 700 | none | none | 0.3 s | 0 |
| 700 | 1,399, which just fits | none | 2.4 s | 0 |
| 700 | 1,000 | none | **99 s** | 80,000 |
| 700 | 700 | none | **140 s** | 245,000 |
| 700 | none | just 20: for k from 1 to 20, node `k * 104729 % 490000` has a ceiling of `k * 211 % 700` | **130 s** | 14,834 |
| 700 | none | each node v has a ceiling of `v / 8` | **172 s** | 2,464 |
| 700 | 490,000 | each tenth node v has a floor of `v * v * 7919 % 489999` | **257 s**, though that limit alone, or those floors alone, take 0.3 s | 47,822 |
| 1,000 | 1,000 | none | **375 s** | 500,000 |
| 350 | 350 | none | 14 s | 61,250 |
| 175 | 175 | none | 0.45 s | 15,312 |

The rows of 140 s, 14 s and 0.45 s were timed alone, and the other slow ones with up to four running on four cores. A side of 350 is a quick way to see it, and is no faster with the edges shuffled.

### Bug 2: a program that relies on two of the proved rules can't be released
**Input.** Add the package to a new program, call this from its `main`, and run `stet release`. Either claim is enough by itself.

```stet
fn cost(edges: [Edge<Int>]) -> Int {
  claim terminates
  claim if succeeds and not peckingorder.has_loop(edges) { result == 0 }

  peckingorder.rank(edges).total_penalty
}
```

**Right answer.** It's released. Both rules are called proved for Int nodes, the second is one of SPEC.md's three, and a claim like this is how a Stet program relies on a package's (`stet doc PROVE-MORE.library`).

**What it did.** The release failed inside the package, where the caller can't mend it. For the first claim, "it depends on `solve` (agony.stet:41), which isn't proved to return". For the second, "solver/proofs/loops.stet:55: not proved". Yet `stet prove deps` passes there, and the program is released with `claim never panics` or `claim if succeeds { result >= 0 }` in their place. The last ticket's closing note knew of this, but README.md didn't say it.

### For the owner to decide
- **An end with a low ceiling is left off the top row, with no warning.** This is the open question in NOTES.md. With the ticket's case 1 and a ceiling of 1 for hawk, fox is on level 2 and hawk stays on 1. Someone who reads the last row as all the ends will miss it. The alternatives are to break the ceiling or to refuse.
- **A graph that's too large for memory isn't refused.** README.md says so, and it wasn't tried here. A server that ranks its callers' graphs needs a limit of its own, on time too, given bug 1.
- **A score of 1 doesn't always mean no penalty.** a→b 2^60 and b→a 1 give a penalty of 2 and a score of 1. NOTES.md has this as settled. It only misleads a caller who tests the score in place of `total_penalty`.
