// Solves a circulation problem in stages, from coarse capacities to the exact ones.
//
// From flat levels, a deep graph can take the primal-dual method about a phase for each level. With
// small capacities it usually takes few, and that solution is a near draft for slightly larger
// ones. Only the last stage decides the answer, so the others just affect the time.

import ./drafts { Base }
import ./duality { Link, cost, unbreakable }
import ./primal_dual { Solution, improve }

// A shallow graph is solved within this many rounds, and stages would only slow it down.
const usual_direct_rounds = 12

// Each stage's unit of capacity is this many times the next one's.
const ratio = 4

type CapacityUnit = Int where it >= 1

// The coarse stages are only used if the problem isn't solved in `direct_rounds`.
pub fn solve(
  node_count: Size,
  links: [Link],
  base: Base,
  direct_rounds: Size = usual_direct_rounds,
) -> Solution {
  proved require base.levels.size == node_count, base.is_for(links)
  claim never panics
  claim terminates
  claim result.solves(node_count, links)

  // The base may be far above some ceilings, and a phase can lower a node by as little as a level.
  var draft = drafts.descend(links, base)

  coarsest = coarsest_unit(links)
  if coarsest > 1 {
    if improve(node_count, links, edit draft, :after_rounds(direct_rounds)) { return draft }
    for edit flow in draft.flows { flow /= coarsest }
  }

  var unit = coarsest
  loop {
    // Any draft will do, so nothing has to be proved of what a coarse stage finds.
    invariant draft.is_draft(node_count, links)
    decreases unit

    is_last = unit < ratio
    stage_links: [Link] = if is_last { links } else { in_units(links, unit) }
    proof narrower_is_solvable(node_count, links, stage_links)

    // Only the first stage can be far from its draft. The others start from the solution before.
    if unit == coarsest {
      drafts.solve_or_redraft(stage_links, base, edit draft)
    } else {
      _ = improve(node_count, stage_links, edit draft)
    }

    if is_last { return draft }

    // The next stage cuts each flow down to its link's capacity.
    for edit flow in draft.flows { flow = flow.saturating_mul(ratio) }

    unit /= ratio
  }
}

// The largest power of `ratio` that fits in the capacity of a link that isn't unbreakable.
fn coarsest_unit(links: [Link]) -> CapacityUnit {
  claim never panics
  claim terminates

  var unit: CapacityUnit = 1
  for link in links {
    while link.capacity < unbreakable and unit <= link.capacity / ratio { unit *= ratio }
  }

  unit
}

// Divides each capacity by the unit, and carries the remainder to the next link. Rounding them all
// down would hide the light links until the last stage, though together they may move every level.
fn in_units(links: [Link], unit: CapacityUnit) -> List<Link> {
  claim never panics
  claim is_narrower(result, links)

  var coarse = List<Link>(), carry: i128 = 0
  for index, link in links {
    invariant 0 <= carry < unit, is_narrower(coarse, links[..index])

    owed = carry + link.capacity
    coarse.push(Link { ..link, capacity: Int(owed / unit) })
    carry = owed % unit
  }

  coarse
}

// The links are the same, except that some may have less capacity.
spec fn is_narrower(narrow: [Link], links: [Link]) -> Bool {
  narrow.size == links.size and every index, link in links {
    narrow[index].capacity <= link.capacity
      and narrow[index] == Link { ..link, capacity: narrow[index].capacity }
  }
}

proof fn narrower_is_solvable(node_count: Int, links: [Link], narrow: [Link]) {
  require duality.is_solvable(node_count, links), is_narrower(narrow, links)
  claim duality.is_solvable(node_count, narrow)

  prove cost(narrow, []) <= cost(links, [])
}
