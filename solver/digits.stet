// Drafts a solution for links that put ceilings on some nodes. This only affects the time.
//
// The primal-dual method can take about a phase for each level that the ceilings push a node down.
// So this finds how far each node drops a digit at a time, from the highest, and each stage leaves
// the next one little to move. The last node is the ground, and a link into it is a ceiling.

import ./duality { Link, max_size }
import ./lowest { are_levels }
import ./primal_dual { Solution }
import ./split

// Each stage's unit of levels is this many times the next one's.
const radix = 8

// Looking for a better base can be as slow as the problem itself, so it only gets this many rounds.
const base_rounds = 2

type Unit = Int where 1 <= it <= lowest.max_level

pub fn has_ceiling(node_count: Size, links: [Link]) -> Bool {
  links.any(link => link.to == node_count - 1)
}

// Returns the best levels with no ceilings, if they're quick to find from the guess. They always
// are in a graph without loops.
pub fn free_levels(links: [Link], guess: [Int]) -> List<Int>? {
  proved require duality.is_solvable(guess.size, links), are_levels(guess)
  claim never panics
  claim terminates
  claim if result is some(levels) { levels.size == guess.size and are_levels(levels) }

  free = links.filter(link => link.to != guess.size - 1)
  prove duality.cost(free, []) <= duality.cost(links, [])
  (components, inner) = split.inner_links(guess.size, free)
  var within = Solution { flows: List.filled(inner.size, 0), levels: guess }
  if not primal_dual.improve(guess.size, inner, edit within, :after_rounds(base_rounds)) {
    return none
  }

  split.whole_solution(free, components, within).levels
}

// The nodes drop from `base`. The nearer that is to the best levels with no ceilings, the better
// the draft.
pub fn descend(links: [Link], base: [Int]) -> Solution {
  proved require duality.is_solvable(base.size, links), are_levels(base)
  claim never panics
  claim terminates
  claim result.is_draft(base.size, links)

  var draft = Solution { flows: List.filled(links.size, 0), levels: under_ceilings(links, base) }
  var unit: Unit = 1
  for node, level in base {
    while unit <= (level - draft.levels[node]) / radix { unit *= radix }
  }

  if unit == 1 { return draft }
  while unit >= radix {
    decreases unit

    run_stage(links, base, unit, edit draft)
    unit /= radix
  }

  draft.levels = under_ceilings(links, draft.levels)
  draft
}

// Finds the best levels that are a whole number of units below the base, or nearly the best.
fn run_stage(links: [Link], base: [Int], unit: Unit, edit draft: Solution) {
  proved require duality.is_solvable(base.size, links), are_levels(base)
  proved require draft.is_draft(base.size, links)
  claim never panics
  claim terminates
  claim draft.is_draft(base.size, links)

  coarse = links.map(link => Link {
    ..link,
    rise: coarse_rise(link, base[link.from], base[link.to], unit),
  })

  proof gentler_is_solvable(base.size, links, coarse)
  for node, level in base {
    drop = max(level - draft.levels[node], 0)
    draft.levels[node] = max(level / unit - (drop + unit / 2) / unit, 0)
  }

  draft.levels = under_ceilings(coarse, draft.levels)
  _ = primal_dual.improve(base.size, coarse, edit draft)

  // The ground may have risen too, and no node gains by passing the base.
  ground_level = draft.levels.last() else return
  for node, level in base {
    draft.levels[node] =
      (draft.levels[node] - ground_level).clamp(0, level / unit) * unit + level % unit
  }
}

// A link's rise in units, given where its ends are in the base. It rounds how far the link is from
// being tight there, and not the rise itself, since a long path's small rises would add up to a
// lot.
fn coarse_rise(link: Link, from: Int, to: Int, unit: Unit) -> duality.Rise {
  proved require 0 <= from <= lowest.max_level, 0 <= to <= lowest.max_level
  claim never panics
  claim result <= max(link.rise, 0)

  rise = to / unit - from / unit + (link.rise - (to - from)) / unit

  // Rounding mustn't add to the cost of flat levels, which may be all that the solver takes.
  rise.clamp(-max_size, max(link.rise, 0))
}

// Lowers each node that's above its ceiling.
fn under_ceilings(links: [Link], take levels: List<Int>) -> List<Int> {
  proved require duality.joins(links, levels.size), every level in levels { level >= 0 }
  claim never panics
  claim result.size == (old levels).size, every level in result { level >= 0 }

  for link in links {
    if link.to == levels.size - 1 {
      levels[link.from] = min(levels[link.from], max(-link.rise, 0))
    }
  }

  levels
}

proof fn gentler_is_solvable(node_count: Int, links: [Link], gentle: [Link]) {
  require duality.is_solvable(node_count, links), gentle.size == links.size
  require every index, link in links {
    gentle[index] == Link { ..link, rise: gentle[index].rise }
      and gentle[index].rise <= max(link.rise, 0)
  }

  claim duality.is_solvable(node_count, gentle)

  prove every index, link in links {
    duality.link_cost(gentle[index], []) <= duality.link_cost(link, [])
  }
}
