import tilings { Point, Window }

import ../exact/samples { offsets }
import ./model
import ./systems { System, View }

test "tiles are neighbors exactly when they share a stretch of edge" (system: System, view: View) {
  patch = system.tiling().patch(view.window())
  for i, tile in patch.tiles {
    for j, other in patch.tiles {
      expect patch.neighbors[i].has(j) == (i != j and model.share_a_stretch(tile, other))
    }
  }
}

test "a tile's own list has its neighbors outside the window too" (system: System, view: View) {
  tiling = system.tiling()
  tile = tiling.patch(view.window()).tiles[0]
  margin = Point.at(5, 5)
  around = Window.around([tile.corners[0].minus(margin), tile.corners[0].plus(margin)])
  expected =
    tiling.patch(around).tiles.filter(other => other != tile and model.share_a_stretch(tile, other))
  found = tiling.neighbors_of(tile.address) else panic("the tile exists")
  expect found.size == expected.size and expected.all(other => found.has(other))
}

test "neighbors are right where floats can't tell their corners apart" {
  set_time_limit(120s)
  (tiling, far) = (each(System.all).tiling(), each(offsets()[1..3]))
  patch = tiling.patch(Window.around([far.minus(Point.at(3, 3)), far.plus(Point.at(3, 3))]))
  moved = patch.tiles.map(tile => model.seen_from(far, tile))
  for i, tile in moved {
    for j, other in moved {
      expect patch.neighbors[i].has(j) == (i != j and model.share_a_stretch(tile, other))
    }
  }

  // The window is wide enough to hold all the neighbors of the tile in its middle.
  middle =
    moved.find_where(tile => model.touches(tile, Window.new(0, 0, 0, 0))) else panic("no gaps")
  found = tiling.neighbors_of(patch.tiles[middle].address) else panic("the tile exists")
  expect Set.of(found) == Set.of(patch.neighbors[middle].map(neighbor => patch.tiles[neighbor]))
}
