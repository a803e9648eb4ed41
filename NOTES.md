# Notes

## Open questions
None.

## Rules that must always hold
1. No assignment that keeps my floors, ceilings and limit has a lower total penalty than the one I'm given.
2. Every node gets a level, and it's within my floors, ceilings and limit.
3. Every edge that fails to climb is listed once, at its weight times one more than the levels it falls, and no other edge is listed.
4. The listed penalties add up exactly to the total.
5. With no level limit and no ceiling, a graph without loops has a penalty of zero, whatever its floors.
6. A ranking is refused only for a reason that README.md gives, and a large weight or floor never gives a wrong answer.
7. A ranking that isn't refused gets an answer, with no panic and no endless loop.
8. Of equally good assignments, I get the one in which every node is lowest, apart from ends that I ask to have lined up.
9. Each highest level is exact: some equally good assignment, no taller than my answer, puts the node there, and no such one puts it higher.
10. Asking for the highest levels changes nothing else in the answer.
11. When I ask for the ends to be lined up, each goes on the top level, or on its ceiling if that's lower. An end is a node that some edge leads into and none leads out of, leaving out self-edges and edges of weight 0.
12. Lining up the ends never changes the total penalty or the score.
13. It moves only ends, never moves one down, and adds no level above the top one.
14. It changes no refusal, no highest level, and not the order of the nodes.
15. If a ranking claims a rule, I can claim it of my own call on whole-number or text nodes, and my program is released.
16. A program that must not panic can rank whole-number or text nodes, and is released.

## Other rules
- The nodes are those that the edges or the entries name. To include one that stands alone, give it an entry with neither bound.
- `levels` has the nodes in the order that the edges first name them, with an edge's `from` before its `to`. Those that only entries name follow, in the order first named.
- A loop is any cycle, including an edge from a node to itself. Such an edge is always an offender, and costs its weight.
- Repeated edges each count, and are listed separately.
- An edge with a weight of 0 doesn't affect any level. If it fails to climb, it's listed with a penalty of 0, even in a graph without loops.
- An empty graph has no levels and a score of 1.
- The score is a float, so beyond a total weight of 2^53 a tiny penalty can round to a score of 1. `total_penalty` is always exact.
- An entry counts as an edge against the limit of 2^26, so too many of the two together are refused as `too_many_edges`, whose message says "edges and entries together" even if there are no entries.
