test "the picture has a polygon for each tile, and picks out one with its neighbors" {
  tiling = each(System.all).tiling()
  window = Window.new(-4, -3, 4, 3)
  picture = draw(tiling, window).text()
  expect picture.count("<polygon") == tiling.patch(window).tiles.size
  expect picture.count("#a8322d") == 1 and picture.count("#e58a5e") >= 3
}
