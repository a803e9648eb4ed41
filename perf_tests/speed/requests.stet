// Ranks graphs of each shape with the highest levels, and with the ends lined up. Neither request
// may add much to the time.
import peckingorder
import ../../bench/measure { time }
import ../../bench/shapes { Shape }

const edge_count = 500_000

// What a caller can ask for, and the most time that it may take, as a percentage of the usual.
table Request    | allowed_percent: Int {
  highest_levels | 200
  lined_up_ends  | 125
}

// Without loops, ranking is so quick that a request adds the largest share. A busy machine can
// double the time of one call by itself, so this has several tries.
fn is_quick(request: Request, shape: Shape) -> Bool {
  edges = shapes.draw(shape, edge_count).filter(edge => edge.from < edge.to)
  for _ in 0..10 {
    plain = time(() => peckingorder.rank(edges)).elapsed
    asked = match request {
      :highest_levels => time(() => peckingorder.rank_with_highest(edges)).elapsed
      :lined_up_ends => time(() => peckingorder.rank(edges, line_up_ends: true)).elapsed
    }

    Console.print("{shape.name} without loops: {plain}, and {asked} with {request.name}")
    if asked * 100 <= plain * request.allowed_percent { return true }
  }

  false
}

fn main() -> u8 {
  var slow_count = 0
  for shape in Shape.all {
    for request in Request.all {
      if not is_quick(request, shape) { slow_count += 1 }
    }
  }

  if slow_count == 0 { 0 } else { 1 }
}
