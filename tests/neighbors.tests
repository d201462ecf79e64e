import ./model
import ./systems { System, View }

test "tiles are neighbors exactly when they share a stretch of edge" (system: System, view: View) {
  patch = system.tiling().patch(view.window())
  for i, tile in patch.tiles {
    for j, other in patch.tiles {
      expect patch.neighbors[i].has(j) == (i != j and model.share_a_stretch(tile, other))
    }
  }
}
