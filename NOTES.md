# Notes

## Open questions
- **Should weights have fractions?** SPEC.md wants penalties that add up exactly, so weights are whole numbers. A user with fractions scales them first.
- **Which score is meant?** SPEC.md gives no formula. This package uses the usual one for agony: 1 − total penalty / total weight.
- **Is a "loop" any cycle?** It's taken to be, and an edge from a node to itself counts as one.
- **Should an edge with a weight of 0 count as offending?** It does if it fails to climb. So a graph without loops can list offenders that cost nothing, and so does the edge that brings in a lone node. The alternative is to list only edges with a penalty.
- **Should a score of 1 mean that there's no penalty at all?** It doesn't quite: weights of 2^60 one way and 1 the other have a penalty of 2, and the score rounds to 1. The alternative is to round such a score down.
- **How fast and how large does it have to be?** SPEC.md gives no sizes. The slowest graphs of a million edges that are known take about three minutes, and one that's too large for the machine's memory isn't refused.

## Rules that must always hold
1. No assignment within the level limit has a lower total penalty than the one I'm given.
2. Every node gets a level, and no level is outside my limit.
3. Every edge that fails to climb is listed once, at its weight times one more than the levels it falls, and no other edge is listed.
4. The listed penalties add up exactly to the total.
5. With no level limit, a graph without loops has a penalty of zero.
6. A graph is refused only for a reason that README.md gives, and a large weight never gives a wrong answer.
7. A graph that isn't refused gets an answer, with no panic and no endless loop.
8. Of equally good assignments, I get the one in which every node is lowest.

## Other rules
- The nodes are those that the edges name. To include one that stands alone, give it an edge to itself with a weight of 0.
- An edge from a node to itself is always an offender, and costs its weight.
- Repeated edges each count, and are listed separately.
- An edge with a weight of 0 doesn't affect any level. If it fails to climb, it's listed with a penalty of 0, even in a graph without loops.
- An empty graph has no levels and a score of 1.
- `levels` has the nodes in the order that the edges first name them, with an edge's `from` before its `to`.
- The score is a float, so beyond a total weight of 2^53 a tiny penalty can round to a score of 1. `total_penalty` is always exact.
