// This file has two jobs, and the package's users can't import it.
//
// It states the rules that compare one call with another: what asking for the highest levels, or
// lining up the ends, leaves the same. The rules about a single call are in peckingorder.stet.
//
// It also has both kinds of rule proved for Int and Text nodes, since a generic function is only
// proved for the types that it's called with.
import ./peckingorder { Edge, Entry, Hierarchy, has_keys, is_ceiling_of, is_end, top_of }

pub fn prove_for_ints(input: Input<Int>) { call_everything(input) }

pub fn prove_for_texts(input: Input<Text>) { call_everything(input) }

pub data Input<Node: Key + Owned> {
  edges: List<Edge<Node>>,
  entries: List<Entry<Node>>,
  max_levels: Int?,
  line_up_ends: Bool,
  hierarchy: Hierarchy<Node>,
}

// Each public function and each rule in this file needs a call here.
fn call_everything<Node: Key + Copy + Owned>(input: Input<Node>) {
  Input { edges, entries, max_levels, line_up_ends, hierarchy } = input
  _ = hierarchy.score()
  _ = peckingorder.rank(edges, max_levels, line_up_ends)
  _ = peckingorder.rank_with(edges, entries, max_levels, line_up_ends)
  _ = peckingorder.rank_with_highest(edges, entries, max_levels, line_up_ends)
  _ = highest_keeps_answer(edges, entries, max_levels, line_up_ends)
  _ = lining_up_only_raises_ends(edges, entries, max_levels)
  _ = lining_up_keeps_highest(edges, entries, max_levels)
}

// Asking for the highest levels changes nothing else in the answer. This isn't claimed on the
// function itself, where it would add most of a minute to the release of a program that calls it.
fn highest_keeps_answer<Node: Key + Copy + Owned>(
  edges: [Edge<Node>],
  entries: [Entry<Node>],
  max_levels: Int?,
  line_up_ends: Bool,
) -> (Hierarchy<Node>, Map<Node, Int>) {
  claim if succeeds {
    result.0 == peckingorder.rank_with(edges, entries, max_levels, line_up_ends)
  }

  peckingorder.rank_with_highest(edges, entries, max_levels, line_up_ends)
}

// Lining up the ends raises them, and changes no other level, nor the penalty or the score. This
// returns the answers without and with the request.
fn lining_up_only_raises_ends<Node: Key + Copy + Owned>(
  edges: [Edge<Node>],
  entries: [Entry<Node>],
  max_levels: Int?,
) -> (Hierarchy<Node>, Hierarchy<Node>) {
  claim if succeeds {
    are_lined_up(edges, entries, result.0.levels, result.1.levels)
  }

  claim if succeeds { result.1.total_penalty == result.0.total_penalty }
  claim if succeeds { result.1.score() == result.0.score() }
  claim if succeeds { only_raises_ends(edges, result.0.levels, result.1.levels) }

  usual = peckingorder.rank_with(edges, entries, max_levels)
  lined_up = peckingorder.rank_with(edges, entries, max_levels, line_up_ends: true)

  // Each answer is an equally good assignment, so each bounds the other.
  prove peckingorder.is_nowhere_above(usual.levels, lined_up.levels)
  prove peckingorder.is_as_low_but_for_ends(edges, lined_up.levels, usual.levels)
  prove top_of(lined_up.levels) == top_of(usual.levels)
  (usual, lined_up)
}

// Each end is on the top level of `usual`, or on a ceiling of its own below that. No other node has
// moved, and the order is the same.
spec fn are_lined_up<Node: Key + Copy + Owned>(
  edges: [Edge<Node>],
  entries: [Entry<Node>],
  usual: Map<Node, Int>,
  levels: Map<Node, Int>,
) -> Bool {
  top = top_of(usual)
  has_keys(levels, usual.keys()) and every node, level in levels {
    if is_end(edges, node) {
      level == top or (level < top and is_ceiling_of(entries, node, level))
    } else {
      usual.get(node) == level
    }
  }
}

// Only ends have moved, none has moved down, and no node is above the old top level.
spec fn only_raises_ends<Node: Key + Owned>(
  edges: [Edge<Node>],
  before: Map<Node, Int>,
  after: Map<Node, Int>,
) -> Bool {
  after.size == before.size and every node, level in after {
    before.get(node) is some(old_level)
      and old_level <= level <= top_of(before)
      and (level == old_level or is_end(edges, node))
  }
}

// Lining up the ends changes no highest level, and leaves no end free to move.
fn lining_up_keeps_highest<Node: Key + Copy + Owned>(
  edges: [Edge<Node>],
  entries: [Entry<Node>],
  max_levels: Int?,
) -> (Hierarchy<Node>, Map<Node, Int>) {
  claim if succeeds {
    identical(result.1, peckingorder.rank_with_highest(edges, entries, max_levels).1)
  }

  claim if succeeds {
    every node, level in result.0.levels {
      if is_end(edges, node) { result.1.get(node) == level }
    }
  }

  peckingorder.rank_with_highest(edges, entries, max_levels, line_up_ends: true)
}
