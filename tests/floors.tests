// Examples of tiles that are cut to fit a room. rooms.tests tries the same rules on generated
// rooms.

import tilings { Laying, Point, Room }

import ../geometry/grid { box, ell, is_same_loop, outline }
import ../rooms/pieces { have_outlines }
import ./floor_helpers {
  chairs, kitchen, kitchen_laying, line, next_to, number, tile_at, total_area, whole_ones,
}

test "a box has a whole chair and a cut one" {
  floor = chairs(box(0, 0, 2, 2))
  expect floor.tiles.size == 2 and whole_ones(floor) == ["/"]
  expect tile_at(floor, "/").area == number(3) and tile_at(floor, "/").share == number(1)
  expect tile_at(floor, "/1/0").area == number(1)
    and tile_at(floor, "/1/0").share == number(1, over: 3)
  expect have_outlines(tile_at(floor, "/1/0").pieces, [box(1, 1, 2, 2)])
  expect next_to(floor, "/") == ["/1/0"] and next_to(floor, "/1/0") == ["/"]
  expect floor.order_list() == [line("chair", whole: 1, cut: 1)]
  expect chairs(outline([(0, 2), (2, 2), (2, 0), (1, 0), (0, 0)])) == floor
}

test "a floor is in the room's coordinates" {
  laying = Laying.new(number(100), Point.turn(1, 4), Point.at(1000, 500))
  floor = tilings.chair().lay(Room.new(box(800, 500, 1000, 700)), laying)
  expect floor.tiles.size == 2 and whole_ones(floor) == ["/"]
  expect tile_at(floor, "/").area == number(30_000)
  expect tile_at(floor, "/").corners
    == outline([(1000, 500), (1000, 700), (900, 700), (900, 600), (800, 600), (800, 500)])
  expect have_outlines(tile_at(floor, "/1/0").pieces, [box(800, 600, 900, 700)])
}

test "a tile's pieces can meet at a point" {
  floor = chairs(outline([(2, 0), (2, 2), (0, 2)]))
  expect floor.tiles.size == 2 and tile_at(floor, "/").area == number(1)
  expect have_outlines(tile_at(floor, "/").pieces, [
    outline([(2, 0), (2, 1), (1, 1)]),
    outline([(1, 1), (1, 2), (0, 2)]),
  ])
  expect have_outlines(tile_at(floor, "/1/0").pieces, [box(1, 1, 2, 2)])
  expect next_to(floor, "/") == ["/1/0"] and next_to(floor, "/1/0") == ["/"]
  expect floor.order_list() == [line("chair", whole: 0, cut: 2)]
}

test "a pipe goes through a tile" {
  floor = chairs(box(-1, -1, 2, 2), [outline([(0, 2), (1, 1), (2, 2), (1, 3)], over: 4)])
  expect floor.tiles.size == 5 and whole_ones(floor) == ["/0"]
  for address in ["/2", "/3", "/1/0"] { expect tile_at(floor, address).area == number(1) }
  expect tile_at(floor, "/").area == number(23, over: 8)
  expect have_outlines(tile_at(floor, "/").pieces, [ell().map(corner => corner.scaled(1, 2))])
  [hole] = tile_at(floor, "/").pieces[0].holes else panic("it should have one hole")
  expect is_same_loop(hole, outline([(0, 2), (1, 3), (2, 2), (1, 1)], over: 4))
  expect next_to(floor, "/1/0") == ["/"]
}

test "a column stands between neighbors" {
  floor = chairs(box(-1, -1, 3, 3), [box(1, 1, 5, 5, over: 2)])
  expect floor.tiles.size == 6 and whole_ones(floor) == ["/0"]
  for (address, quarters) in [("/", 7), ("/2", 11), ("/3", 11), ("/1/1", 3)] {
    expect tile_at(floor, address).area == number(quarters, over: 4)
  }

  expect have_outlines(tile_at(floor, "/1/0").pieces, [
    box(5, 2, 6, 4, over: 2),
    box(2, 5, 4, 6, over: 2),
  ])
  expect next_to(floor, "/1/0") == ["/1/1", "/2", "/3"]
}

test "tiles that only meet behind a wall aren't neighbors" {
  // The wall runs along the edges that / and /1/0 share, and /1/0 is reached round the end of it.
  walls =
    outline([(0, 0), (6, 0), (6, 4), (5, 4), (5, 1), (4, 1), (4, 2), (2, 2), (2, 4), (0, 4)], 2)
  floor = chairs(walls)
  expect tile_at(floor, "/").is_whole and next_to(floor, "/1/0") == ["/2"]
}

test "a kitchen in kites and darts" {
  floor = tilings.kite_and_dart().lay(kitchen(), kitchen_laying())
  expect total_area(floor) == number(10_590_000)
  expect floor.tiles.sum(tile => tile.pieces.size) == 429
  expect floor.neighbors.sum(list => list.size) == 2 * 786
  expect floor.order_list()
    == [line("dart", whole: 107, cut: 60), line("kite", whole: 185, cut: 74)]
  expect floor.tiles.count(tile => tile.share.minus(number(1, over: 10)).x_sign() < 0) == 33
  expect floor.tiles.map(tile => tile.share.x()).min()?.to_fixed(8) == "0.00000246"
}

test "a kitchen in rhombuses, 10^18 from the pattern's origin" {
  laying = Laying.new(number(150), origin: number(-1_000_000_000_000_000_000))
  floor = tilings.rhombus().lay(kitchen(), laying)
  expect total_area(floor) == number(10_590_000)
  expect floor.tiles.sum(tile => tile.pieces.size) == 636
  expect floor.neighbors.sum(list => list.size) == 2 * 1199
  expect floor.order_list()
    == [line("thick", whole: 310, cut: 85), line("thin", whole: 197, cut: 44)]
}
