// Facts about Penrose's tilings that are known from the literature, and not from this package.

import tilings { Patch, Point, Tile, Window }

const golden = 1.618033988749895

test "kites and darts have the right sides and angles" {
  for tile in tilings.kite_and_dart().patch(Window.new(-4, -4, 4, 4)).tiles {
    expect angles(tile) == if tile.shape == "kite" { [72, 72, 144, 72] } else { [72, 36, 216, 36] }
    expect has_sides(tile, [golden, 1.0, 1.0, golden])
  }
}

test "rhombuses have the right sides and angles" {
  for tile in tilings.rhombus().patch(Window.new(-4, -4, 4, 4)).tiles {
    expect angles(tile)
      == if tile.shape == "thick" { [72, 108, 72, 108] } else { [144, 36, 144, 36] }
    expect has_sides(tile, [1.0; 4])
  }
}

test "the commoner tile outnumbers the other by the golden ratio" {
  (tiling, name) = each((tilings.kite_and_dart(), "kite"), (tilings.rhombus(), "thick"))
  tiles = tiling.patch(Window.new(-20, -20, 20, 20)).tiles
  common = tiles.count(tile => tile.shape == name)
  expect (F64(common) / F64(tiles.size - common) - golden).abs() < 0.05
}

test "kites and darts meet at a corner in just Conway's seven ways" {
  expect corner_figures(tilings.kite_and_dart().patch(Window.new(-12, -12, 12, 12))) == Set.of(
    [
      "dart 216, kite 72, kite 72",                    // ace
      "dart 36, dart 36, kite 144, kite 144",          // deuce
      "dart 36, dart 36, kite 144, kite 72, kite 72",  // jack
      "dart 72, kite 72, kite 72, kite 72, kite 72",   // queen
      "dart 72, dart 72, dart 72, kite 72, kite 72",   // king
      "kite 72, kite 72, kite 72, kite 72, kite 72",   // sun
      "dart 72, dart 72, dart 72, dart 72, dart 72",   // star
    ].map(figure => Text(figure))
  )
}

// De Bruijn lists eight, of which two differ only in their markings.
test "rhombuses meet at a corner in just seven ways" {
  expect corner_figures(tilings.rhombus().patch(Window.new(-12, -12, 12, 12))).size == 7
}

// Returns the different sets of tiles that are found all the way round a corner.
fn corner_figures(patch: Patch) -> Set<Text> {
  var around = Map<Point, List<(Text, Int)>>()
  for tile in patch.tiles {
    for i, angle in angles(tile) {
      around.get_or_insert(tile.corners[i], []).push((tile.shape, angle))
    }
  }

  complete = around.values().filter(parts => parts.sum(part => part.1) == 360)
  Set.of(complete.map(parts => parts.map(((name, angle)) => "{name} {angle}").sorted().join(", ")))
}

// Returns the angle at each corner, in degrees.
fn angles(tile: Tile) -> List<Int> {
  List.filled_by(4, i => {
    ahead = tile.corners[(i + 1) % 4].minus(tile.corners[i])
    behind = tile.corners[(i + 3) % 4].minus(tile.corners[i])
    radians = behind.y().atan2(behind.x()) - ahead.y().atan2(ahead.x())
    (radians.to_degrees().round().to_int() else panic("it's finite")).floor_mod(360)
  })
}

fn has_sides(tile: Tile, lengths: [F64]) -> Bool {
  4.all_below(i => {
    side = tile.corners[(i + 1) % 4].minus(tile.corners[i])
    (side.x().hypot(side.y()) - lengths[i]).abs() < 1.0e-9
  })
}
