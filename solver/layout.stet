// Says where each link's arcs are in a residual network. Only proofs use this.

import ./duality { Link, cost }

pub spec data Layout {
  links: List<Link>,
  // The positions of each link's two arcs. They're negative if the network leaves the link out.
  forward: List<Int>,
  backward: List<Int>,
  // The link that each arc belongs to.
  link_at: List<Int>,
  // The flows on the links that are left out, which can't change.
  idle: List<Int>,
}

// The positions and `link_at` undo each other.
pub spec fn Layout.is_paired(self) -> Bool {
  @forward.size == @links.size
    and @backward.size == @links.size
    and @idle.size == @links.size
    and (every index in 0..@links.size { @pairs(index) })
    and every position, index in @link_at {
      0 <= index < @links.size and (@forward[index] == position or @backward[index] == position)
    }
}

pub spec fn Layout.pairs(self, index: Int) -> Bool {
  forward = @forward.get(index) else return false
  backward = @backward.get(index) else return false
  if forward < 0 { return backward < 0 }
  forward != backward and @link_at.get(forward) == index and @link_at.get(backward) == index
}

pub spec fn Layout.is_whole(self) -> Bool {
  every position in @forward { position >= 0 }
}

// The node that the arc at this position leaves.
pub spec fn Layout.source(self, position: Int) -> Int {
  opaque

  index = @link_at.get(position) else return -1
  link = @links.get(index) else return -1
  if @forward.get(index) == position { link.from } else { link.to }
}

// Every link runs the other way, so its two arcs trade places.
pub spec fn Layout.mirrored(self) -> Layout {
  Layout { ..self, links: turned(@links), forward: @backward, backward: @forward }
}

pub spec fn turned(links: [Link]) -> [Link] {
  links.map(link => Link { ..link, from: link.to, to: link.from })
}

pub proof fn mirrored_twice(layout: Layout) { claim layout.mirrored().mirrored() == layout }

pub proof fn cost_of_turned(links: [Link], levels: [Int], flipped: [Int], height: Int) {
  require duality.joins(links, levels.size), flipped.size == levels.size
  require every node, level in levels { flipped[node] == height - level }
  claim cost(turned(links), flipped) == cost(links, levels)
}
