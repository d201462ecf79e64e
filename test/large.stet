// Checks large Penrose patches by Euler's formula, which a hole, a repeated tile, a corner that's
// slightly off or a missing neighbor would each upset.

import tilings { Point, Tiling, Window }

fn is_one_piece(tiling: Tiling) -> Bool {
  patch = tiling.patch(Window.new(-150, -100, 150, 100))
  var corners = Set<Point>()
  for tile in patch.tiles { corners.extend(tile.corners) }

  // Every tile has four edges, and no two tiles share more than one.
  shared_edges = patch.neighbors.sum(neighbors => neighbors.size) / 2
  edges = 4 * patch.tiles.size - shared_edges
  Console.print("{patch.tiles.size} tiles, {edges} edges, {corners.size} corners")
  patch.tiles.size > 40_000 and corners.size - edges + patch.tiles.size == 1
}

fn main() -> u8 {
  if is_one_piece(tilings.kite_and_dart()) and is_one_piece(tilings.rhombus()) { 0 } else { 1 }
}
