// Draws a grid of tiles, its entries, and the graph whose pace it's held to.
import peckingorder { Edge, Entry }
import random

// The tiles are numbered row by row. Each leads to the next one across and the next one down.
pub fn grid(width: Int, height: Int) -> List<Edge<Int>> {
  var edges = List<Edge<Int>>()
  for tile in 0..width * height {
    if tile % width < width - 1 { edges.push(Edge { from: tile, to: tile + 1 }) }
    if tile / width < height - 1 { edges.push(Edge { from: tile, to: tile + width }) }
  }

  edges
}

// A graph as large and as deep as a square grid, with random edges between neighboring layers.
pub fn layers(side: Int) -> List<Edge<Int>> {
  width = side / 2
  var rng = random.new(7), edges = List<Edge<Int>>()
  for layer in 0..2 * side - 2 {
    for _ in 0..side {
      from = layer * width + rng.below(width)
      edges.push(Edge { from, to: (layer + 1) * width + rng.below(width) })
    }
  }

  edges
}

pub fn twenty_ceilings(side: Int) -> List<Entry<Int>> {
  var entries = List<Entry<Int>>()
  for k in 1..=20 {
    entries.push(Entry { node: 104_729 * k % (side * side), ceiling: 211 * k % side })
  }

  entries
}

// Each tenth tile has a floor, which is below the number of tiles.
pub fn scattered_floors(side: Int) -> List<Entry<Int>> {
  var entries = List<Entry<Int>>()
  for node in 0..side * side by 10 {
    entries.push(Entry { node, floor: 7919 * node * node % (side * side - 1) })
  }

  entries
}
