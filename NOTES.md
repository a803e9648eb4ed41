# Notes

## Open questions
- **How near to a level limit's time do entries have to be?** The ticket says about the same. Many large, different bounds take up to four times as long, and 13 times on a bare chain, where a limit is very quick. Getting closer would take a second solver.

## Rules that must always hold
1. No assignment that keeps my floors, ceilings and limit has a lower total penalty than the one I'm given.
2. Every node gets a level, and it's within my floors, ceilings and limit.
3. Every edge that fails to climb is listed once, at its weight times one more than the levels it falls, and no other edge is listed.
4. The listed penalties add up exactly to the total.
5. With no level limit and no ceiling, a graph without loops has a penalty of zero, whatever its floors.
6. A ranking is refused only for a reason that README.md gives, and a large weight or floor never gives a wrong answer.
7. A ranking that isn't refused gets an answer, with no panic and no endless loop.
8. Of equally good assignments, I get the one in which every node is lowest.
9. Each highest level is exact: some equally good assignment, no taller than my answer, puts the node there, and no such one puts it higher.
10. Asking for the highest levels changes nothing else in the answer.

## Other rules
- The nodes are those that the edges or the entries name. To include one that stands alone, give it an entry with neither bound.
- `levels` has the nodes in the order that the edges first name them, with an edge's `from` before its `to`. Those that only entries name follow, in the order first named.
- A loop is any cycle, including an edge from a node to itself. Such an edge is always an offender, and costs its weight.
- Repeated edges each count, and are listed separately.
- An edge with a weight of 0 doesn't affect any level. If it fails to climb, it's listed with a penalty of 0, even in a graph without loops.
- An empty graph has no levels and a score of 1.
- The score is a float, so beyond a total weight of 2^53 a tiny penalty can round to a score of 1. `total_penalty` is always exact.
- An entry counts as an edge against the limit of 2^26, so too many of the two together are refused as `too_many_edges`, with that problem's usual message.
