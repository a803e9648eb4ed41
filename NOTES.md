# Notes

## Open questions
None.

## Rules that must always hold
1. Every node gets a level within my floors, ceilings and limit, and no assignment within them has a lower total penalty.
2. Of equally good assignments, I get the one in which every node is lowest, apart from ends that I ask to have lined up.
3. Every edge that fails to climb is listed once, at its weight times one more than the levels it falls, and no other edge is listed. The listed penalties add up exactly to the total.
4. With no level limit and no ceiling, a graph without loops has a penalty of zero, whatever its floors.
5. A ranking is refused only for a reason that README.md gives. Any other gets its answer, with no panic and no endless loop, and a large weight or floor never makes it wrong.
6. Each highest level is exact: some equally good assignment, no taller than my answer, puts the node there, and no such one puts it higher. Asking for them changes nothing else in the answer.
7. Lining up the ends raises each to the top level, or to its ceiling if that's lower, and moves no other node. It never lowers an end or adds a level, and it changes no total penalty, score, highest level, refusal or order of nodes. An end is a node that some edge leads into and none leads out of, leaving out self-edges and edges of weight 0.
8. With whole-number or text nodes, my program is released if it claims of its own call any rule that a ranking claims, or says that it must not panic.

## Other rules
- In the order of the nodes, an edge names its `from` before its `to`.
- Repeated edges each count, and are listed separately.
- An edge with a weight of 0 doesn't affect any level. If it fails to climb, it's listed with a penalty of 0, even in a graph without loops.
- An empty graph has no levels and a score of 1.
- The message for `too_many_edges` says "edges and entries together" even if there are no entries.
