import tilings { Point, Window }

import ./model
import ./systems { System, View }

test "tiles are neighbors exactly when they share a stretch of edge" (system: System, view: View) {
  patch = system.tiling().patch(view.window())
  for i, tile in patch.tiles {
    for j, other in patch.tiles {
      expect patch.neighbors[i].has(j) == (i != j and model.share_a_stretch(tile, other))
    }
  }
}

test "a tile's own list has its neighbors outside the window too" (system: System, view: View) {
  tiling = system.tiling()
  tile = tiling.patch(view.window()).tiles[0]
  margin = Point.at(5, 5)
  around = Window.around([tile.corners[0].minus(margin), tile.corners[0].plus(margin)])
  expected =
    tiling.patch(around).tiles.filter(other => other != tile and model.share_a_stretch(tile, other))
  found = tiling.neighbors_of(tile.address) else panic("the tile exists")
  expect found.size == expected.size and expected.all(other => found.has(other))
}
