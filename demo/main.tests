test "the picture has a polygon for each tile, and picks out one with its neighbors" {
  tiling = each(System.all).tiling()
  window = Window.new(-4, -3, 4, 3)
  picture = draw(tiling, window).text()
  expect picture.count("<polygon") == tiling.patch(window).tiles.size
  expect picture.count("#a8322d") == 1 and picture.count("#e58a5e") >= 3
}

test "a room's picture has a path for each tile and one for the walls, and picks out the cut tiles" {
  tiling = each(System.all).tiling()
  tiles = tiling.lay(kitchen(), kitchen_laying()).tiles
  picture = draw_room(tiling, kitchen(), kitchen_laying()).text()
  expect picture.count("<path") == tiles.size + 1
  expect picture.count("#e58a5e") == tiles.count(tile => not tile.is_whole)
  expect picture.count("Z") == tiles.sum(tile => tile.pieces.size) + 2
}
