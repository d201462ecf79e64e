import tilings { Point, Tile, Window }

import ../exact/samples { hairs }
import ./model
import ./systems { Extent, System, View }

test "a patch has the tiles that touch its window, and no others" (system: System, view: View) {
  tiling = system.tiling()
  window = view.window()
  margin = Point.at(1, 1)
  wider = Window.around([window.lower_left.minus(margin), window.upper_right.plus(margin)])
  nearby = tiling.patch(wider).tiles
  expect model.cover(nearby, wider)
  expect Set.of(nearby.map(tile => tile.address)).size == nearby.size
  expected = nearby.filter(tile => model.touches(tile, window))
  expect by_address(tiling.patch(window).tiles) == by_address(expected)
}

test "overlapping windows agree where they overlap" (
  system: System,
  view: View,
  right: Extent,
  up: Extent,
) {
  // The first window reaches up to the second, which reaches further.
  corner = view.window().lower_left
  first = Window.around([corner.minus(Point.at(right, up)), view.window().upper_right])
  second = Window.around([corner, view.window().upper_right.plus(Point.at(up, right))])
  (seen_first, seen_second) = (system.tiling().patch(first), system.tiling().patch(second))
  shared = seen_first.tiles.filter(tile => model.touches(tile, view.window()))
  expect not shared.is_empty()
  expect by_address(shared)
    == by_address(seen_second.tiles.filter(tile => model.touches(tile, view.window())))
}

test "a long, thin window agrees with a small one at the center" {
  tiling = each(System.all).tiling()
  long = tiling.patch(Window.new(-1, 0.25, 150, 0.25)).tiles
  expect tiling.patch(Window.new(0, 0.25, 1, 0.25)).tiles.all(tile => long.has(tile))
}

test "tiles are exact where floats can't tell their corners apart" {
  tiling = each(System.all).tiling()
  far = Point.at(1 << 40, -(3 << 40)).scaled(1 << 40)
  small = tiling.patch(Window.around([far])).tiles
  large = tiling.patch(Window.around([far.minus(Point.at(2, 2)), far.plus(Point.at(2, 2))])).tiles
  expect not small.is_empty() and small.all(tile => large.has(tile))

  moved = large.map(tile => model.seen_from(far, tile))
  expect model.cover(moved, Window.new(-2, -2, 2, 2))
  expect moved.all(tile => model.touches(tile, Window.new(-2, -2, 2, 2)))
}

test "a tile is in a window that just reaches it, and not in one that stops a hair short" {
  (tiling, gap) = (each(System.all).tiling(), each(hairs()))
  tile = tiling.patch(Window.new(3.3, -2.6, 3.3, -2.6)).tiles[0]
  for quarter in 0..4 {
    outward = Point.turn(quarter, 4)
    tip = tile.corners.max_by(corner => corner.times(outward.mirrored()).x())
      else panic("it has some")
    beyond = tip.plus(Point.at(1, 1).times(outward))
    expect tiling.patch(Window.around([tip, beyond])).tiles.has(tile)
    expect not tiling.patch(Window.around([tip.plus(gap.times(outward)), beyond])).tiles.has(tile)
  }
}

fn by_address(tiles: [Tile]) -> Map<Text, Tile> {
  expect Set.of(tiles.map(tile => tile.address)).size == tiles.size
  Map.of(tiles, tile => ("{tile.address}", tile))
}
