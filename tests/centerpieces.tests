// Examples of floors with a centerpiece, and of centerpieces that are refused. half_covered.tests
// has those whose outline runs through tiles.

import tilings { Floor, Laying, Point, Room }

import ../geometry/grid { box, is_same_loop, outline }
import ../rooms/pieces { have_outlines }
import ./floor_helpers {
  chairs, cut_centerpiece, kitchen, line, next_to, number, parsed, tile_at, whole_centerpiece,
  whole_ones,
}
import ./systems

fn chairs_around(centerpiece: Str, walls: [Point], holes: [List<Point>] = []) -> Floor {
  tilings.chair().lay(Room.new(walls, holes), Laying.new(centerpiece: parsed(centerpiece)))
}

test "a centerpiece takes the place of its descendants" {
  floor = chairs_around("/*", box(-1, -1, 3, 3))
  expect floor.tiles.size == 3 and whole_ones(floor).sorted() == ["/*", "/1/0"]
  large = tile_at(floor, "/*")
  expect floor.tiles.filter(tile => tile.is_centerpiece()) == [copy large]
  expect large.shape == "chair" and not large.is_mirrored
  expect large.area == number(12)
    and large.share == number(1)
    and have_outlines(large.pieces, [copy large.corners])
  expect large.corners == outline([(-1, -1), (3, -1), (3, 1), (1, 1), (1, 3), (-1, 3)])
  expect tile_at(floor, "/1/1").area == number(1)
  expect next_to(floor, "/1/0") == ["/*", "/1/1"]
  expect next_to(floor, "/*") == ["/1/0"] and next_to(floor, "/1/1") == ["/1/0"]
  expect floor.order_list() == [line("chair", whole: 1, cut: 1), whole_centerpiece("chair")]
}

test "walls cut a centerpiece" {
  floor = chairs_around("/1/*", box(0, 0, 4, 4))
  large = tile_at(floor, "/1/*")
  expect large.area == number(8) and large.share == number(2, over: 3)
  expect have_outlines(large.pieces, [outline([(1, 1), (4, 1), (4, 3), (3, 3), (3, 4), (1, 4)])])
  expect floor.tiles.size == 7 and whole_ones(floor) == ["/"]
  expect next_to(floor, "/1/*") == ["/", "/1/0/0/0", "/2", "/2/3", "/3", "/3/2"]
  for address in next_to(floor, "/1/*")[1..] { expect tile_at(floor, address).area == number(1) }
  expect floor.order_list() == [line("chair", whole: 1, cut: 5), cut_centerpiece("chair")]
}

test "a drain goes through a centerpiece" {
  drain = box(-1, -1, 1, 1, over: 2)
  floor = chairs_around("/*", box(-1, -1, 3, 3), [copy drain])
  large = tile_at(floor, "/*")
  expect not large.is_whole and large.area == number(11) and large.share == number(11, over: 12)
  expect have_outlines(large.pieces, [copy large.corners])
  [hole] = large.pieces[0].holes else panic("it should have one hole")
  expect is_same_loop(hole, drain.reversed())
  expect floor.order_list() == [line("chair", whole: 1, cut: 1), cut_centerpiece("chair")]

  undrained = chairs_around("/*", box(-1, -1, 3, 3))
  expect floor.tiles.size == 3 and floor.neighbors == undrained.neighbors
  for address in ["/1/0", "/1/1"] {
    expect tile_at(floor, address) == tile_at(undrained, address)
  }
}

test "a centerpiece that only touches the room isn't listed" {
  floor = chairs_around("/*", box(1, 1, 3, 3))
  expect floor == chairs(box(1, 1, 3, 3))
  expect floor.tiles.size == 2
    and whole_ones(floor) == ["/1/0"]
    and not tile_at(floor, "/1/1").is_whole
  expect floor.order_list() == [line("chair", whole: 1, cut: 1)]
}

test "a centerpiece can be larger than the room" {
  floor = chairs_around("/*/*/*/*", box(0, 0, 2, 2))
  large = tile_at(floor, "/*/*/*/*")
  expect floor.tiles.size == 1 and floor.neighbors == [[]]
  expect large.area == number(4) and large.share == number(1, over: 192)
  expect have_outlines(large.pieces, [box(0, 0, 2, 2)])
  expect floor.order_list() == [cut_centerpiece("chair")]
}

test "a kitchen with a centerpiece" {
  (size, turn, origin) = (number(150), Point.turn(1, 4), Point.at(2000, 1500))
  floor = tilings.chair().lay(kitchen(), Laying.new(size, turn, origin, parsed("/*/*")))
  large = tile_at(floor, "/*/*")
  expect large.is_whole and large.area == number(1_080_000) and next_to(floor, "/*/*").size == 18
  expect large.corners
    == outline([(2150, 1350), (2150, 2550), (1550, 2550), (1550, 1950), (950, 1950), (950, 1350)])
  expect floor.neighbors.sum(list => list.size) == 2 * 379
  expect floor.order_list() == [line("chair", whole: 106, cut: 64), whole_centerpiece("chair")]
  expect tilings.chair().lay(kitchen(), Laying.new(size, turn, origin)).order_list()
    == [line("chair", whole: 122, cut: 64)]
}

test "a custom rule has a centerpiece" {
  floor = systems.dominoes().lay(Room.new(box(-2, -2, 4, 3)), Laying.new(centerpiece: parsed("/*")))
  large = tile_at(floor, "/*")
  expect large.is_whole and large.shape == "domino" and large.corners == box(-1, 0, 3, 2)
  expect next_to(floor, "/*").size == 8
  expect floor.order_list() == [line("domino", whole: 7, cut: 8), whole_centerpiece("domino")]
}

test "a centerpiece has to be an ancestor, wherever the room is" {
  walls = each(box(0, 0, 2, 2), box(100, 100, 102, 102))
  for text in ["/", "/1/0"] {
    expect chairs_around(text, walls) fails :ordinary_tile(address) and address == parsed(text)
  }

  // The last is a longer way to /*, which isn't its address.
  for text in ["/4/*", "/4", "/1/4/*", "/0/*"] {
    expect chairs_around(text, walls) fails :names_nothing(address) and address == parsed(text)
  }
}

test "the path of a tile's mirrored half names nothing" {
  laying = Laying.new(centerpiece: parsed("/1"))
  expect tilings.kite_and_dart().lay(Room.new(box(0, 0, 2, 2)), laying) fails :names_nothing(_)
}

test "a refusal gives the centerpiece's address, and says what's wrong with it" {
  expect "{tilings.CenterpieceError.ordinary_tile(parsed("/1/0"))}"
    == "the centerpiece /1/0 is an ordinary tile, not an ancestor"
  expect "{tilings.CenterpieceError.names_nothing(parsed("/4/*"))}"
    == "the centerpiece /4/* names nothing in this tiling"
}
