// What a Tile says about itself, compared with the shapes that its rule was given.

import tilings { Address, Point, Shape, Tile, Window }

import ./systems { System, View }

test "a tile is a copy of its shape, at full size, and mirrored if it says so" (
  system: System,
  view: View,
) {
  shapes = system.shapes()
  for tile in system.tiling().patch(view.window()).tiles.last_items(8) {
    shape = shape_of(tile, shapes)
    expect tile.corners.size
      == if shape.half_of is none { shape.corners.size } else { 2 * shape.corners.size - 2 }
    expect carried(shape.corners, shape, tile) == tile.corners[..shape.corners.size]
    expect squared_side(tile.corners) == squared_side(shape.corners)
  }
}

test "only the rules with mirrored whole children have mirrored tiles" {
  system = each(System.all)
  tiles = system.tiling().patch(Window.new(-4, -4, 4, 4)).tiles
  expect tiles.any(tile => not tile.is_mirrored)
  expect tiles.any(tile => tile.is_mirrored) == (system is :pinwheel | :sphinx | :mixed)
}

test "an ancestor is the rule's shape that has the tile for a child" (system: System, view: View) {
  (tiling, shapes) = (system.tiling(), system.shapes())
  var child = tiling.patch(view.window()).tiles[0]

  // The last two steps go beyond the end of the path, among the central cells.
  for _ in 0..child.address.path.size + 2 {
    parent = tiling.tile(child.address.parent()) else panic("the chain never ends")
    (shape, child_shape) = (shape_of(parent, shapes), shape_of(child, shapes))
    expect parent.address == child.address.parent()
    expect carried(shape.corners, shape, parent) == parent.corners

    number = shape.children.find_where(
      drawn => drawn.shape == child_shape.name
        and carried(drawn.corners, shape, parent) == child.corners[..drawn.corners.size]
    )
    expect number is not none
    if child.address.path.last() is some(last) { expect number == last }
    child = parent
  }
}

test "Penrose's ancestors are named as halves" {
  (tiling, expected) = each(
    (tilings.kite_and_dart(), "half dart, half kite"),
    (tilings.rhombus(), "half thick, half thin"),
  )

  tiles = tiling.patch(Window.new(-3, -3, 3, 3)).tiles
  parents = tiles.filter_map(tile => tiling.tile(tile.address.parent()))
  expect Set.of(parents.map(parent => parent.shape)).keys().sorted().join(", ") == expected
  expect parents.all(parent => parent.corners.size == 3)
}

test "the central tile lies just where its shape was drawn" {
  system = each(System.all)
  tile = system.tiling().tile(Address { level: 0, path: [] }) else panic("it exists")
  drawn = shape_of(tile, system.shapes()).corners
  expect tile.corners[..drawn.size] == drawn and not tile.is_mirrored
}

// A tile is named for the whole that its shape is half of, and an ancestor for the shape itself.
fn shape_of(tile: Tile, shapes: [Shape]) -> Shape {
  shapes.first_where(shape => {
    tile.shape == if tile.address.level == 0 { shape.half_of else shape.name } else { shape.name }
  }) else panic("no shape is named {tile.shape}")
}

// Moves points as the shape's first side was moved to the tile's, mirrored if the tile says it is.
fn carried(points: [Point], shape: Shape, tile: Tile) -> List<Point> {
  points.map(point => {
    ratio =
      point.minus(shape.corners[0]).over(first_side(shape.corners)) else panic("it has length")
    side = first_side(tile.corners)
    tile.corners[0].plus(side.times(if tile.is_mirrored { ratio.mirrored() } else { ratio }))
  })
}

fn first_side(corners: [Point]) -> Point { corners[1].minus(corners[0]) }

fn squared_side(corners: [Point]) -> Point {
  first_side(corners).times(first_side(corners).mirrored())
}
