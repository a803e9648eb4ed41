// Solves a circulation problem in stages, from coarse capacities to the exact ones.
//
// From flat levels, a deep graph can take the primal-dual method about a phase for each level. With
// small capacities it usually takes few, and that solution is a near draft for slightly larger
// ones. Only the last stage decides the answer, so the others just affect the time.

import ./digits
import ./duality { Link, cost }
import ./lowest
import ./primal_dual { Solution, Stop, improve }

// A shallow graph is solved within this many rounds, and stages would only slow it down.
const usual_direct_rounds = 12

// Each stage's unit of capacity is this many times the next one's.
const ratio = 4

type Unit = Int where it >= 1

// Starts from the levels in `guess`. The stages are only used if the problem isn't solved in
// `direct_rounds`.
pub fn solve(
  node_count: Size,
  links: [Link],
  guess: [Int],
  direct_rounds: Size = usual_direct_rounds,
) -> Solution {
  proved require duality.is_solvable(node_count, links)
  proved require guess.size == node_count, lowest.are_levels(guess)
  claim never panics
  claim terminates
  claim result.solves(node_count, links)

  var draft = digits.descend(links, guess)
  coarsest = coarsest_unit(links)
  if coarsest == 1 {
    first_stage(links, guess, edit draft)
    return draft
  }

  if improve(node_count, links, edit draft, :after_rounds(direct_rounds)) { return draft }

  var unit = coarsest
  for edit flow in draft.flows { flow /= unit }

  while unit >= ratio {
    invariant draft.is_draft(node_count, links)
    decreases unit

    coarse = in_units(links, unit)
    proof narrower_is_solvable(node_count, links, coarse)
    if unit == coarsest {
      first_stage(coarse, guess, edit draft)
    } else {
      _ = improve(node_count, coarse, edit draft)
    }

    // The next stage cuts each flow down to its link's capacity.
    for edit flow in draft.flows { flow = flow.saturating_mul(ratio) }

    unit /= ratio
  }

  _ = improve(node_count, links, edit draft)
  draft
}

// Small capacities can still take many phases, if many links share the flow. In a grid with a
// ceiling, each phase adds just a path or two. So if it's slow, this starts again from the levels
// that would be best with no ceilings, and lowers them a digit at a time.
fn first_stage(links: [Link], guess: [Int], edit draft: Solution) {
  proved require duality.is_solvable(guess.size, links), lowest.are_levels(guess)
  proved require draft.is_draft(guess.size, links)
  claim never panics
  claim terminates
  claim draft.solves(guess.size, links), draft.is_draft(guess.size, links)

  stop: Stop = if digits.has_ceiling(guess.size, links) { :when_slow } else { :when_solved }
  if improve(guess.size, links, edit draft, stop) { return }
  if digits.free_levels(links, guess) is some(base) { draft = digits.descend(links, base) }
  _ = improve(guess.size, links, edit draft)
}

// The largest power of `ratio` that fits in the capacity of a link that isn't unbreakable.
fn coarsest_unit(links: [Link]) -> Unit {
  claim never panics
  claim terminates

  var unit: Unit = 1
  for link in links {
    while link.capacity < Int.max_value() and unit <= link.capacity / ratio { unit *= ratio }
  }

  unit
}

// Divides each capacity by the unit, and carries the remainder to the next link. Rounding them all
// down would hide the light links until the last stage, though together they may move every level.
fn in_units(links: [Link], unit: Unit) -> List<Link> {
  claim never panics
  claim is_narrower(result, links)

  var coarse = List<Link>(), carry: i128 = 0
  for index, link in links {
    invariant 0 <= carry < unit, is_narrower(coarse, links[..index])

    owed = carry + link.capacity
    coarse.push(Link { ..link, capacity: Int(owed / unit) })
    carry = owed % unit
  }

  coarse
}

// The links are the same, except that some may have less capacity.
spec fn is_narrower(narrow: [Link], links: [Link]) -> Bool {
  narrow.size == links.size and every index, link in links {
    narrow[index].capacity <= link.capacity
      and narrow[index] == Link { ..link, capacity: narrow[index].capacity }
  }
}

proof fn narrower_is_solvable(node_count: Int, links: [Link], narrow: [Link]) {
  require duality.is_solvable(node_count, links), is_narrower(narrow, links)
  claim duality.is_solvable(node_count, narrow)

  prove cost(narrow, []) <= cost(links, [])
}
