// Examples of tiles that are made of halves, where a centerpiece covers just one of the two.

import tilings { Floor, Laying, OrderLine, Point, Room }

import ../geometry/grid { box, outline }
import ../geometry/polygon
import ../rooms/pieces { have_outlines }
import ./floor_helpers {
  cut_centerpiece, kitchen, kitchen_laying, line, next_to, number, parsed, tile_at, total_area,
  whole_centerpiece, whole_ones,
}
import ./systems { System }

// The centerpieces /3/* and /4/* lie on either side of the seams of /3/0 and /3/1.
fn squares_around(centerpiece: Str, walls: [Point]) -> Floor {
  systems.squares_with_one_name().lay(Room.new(walls), Laying.new(centerpiece: parsed(centerpiece)))
}

// Whether the tile has one piece, with these corners in half units, and this share.
fn Floor.keeps(self, address: Str, halves: [(Int, Int)], share: Point) -> Bool {
  tile = tile_at(self, address)
  have_outlines(tile.pieces, [outline(halves, over: 2)]) and tile.share == share
}

// A Penrose ancestor's outline runs along seams, and a tile's address may be on either side of it.
test "a tile that a centerpiece covers half of keeps the other half" {
  (tiling, room) =
    (each(System.kite_and_dart, System.rhombus).tiling(), Room.new(box(-9, -9, 9, 9)))
  large = tiling.tile(parsed("/*/*/*/*")) else panic("it's a central ancestor")
  floor = tiling.lay(room, Laying.new(centerpiece: large.address))
  expect total_area(floor) == number(324)
  expect tile_at(floor, "/*/*/*/*").is_whole
    and floor.order_list().last() == whole_centerpiece(large.shape)

  var do_descend = Set<Bool>()
  for tile in tiling.lay(room, Laying.new()).tiles {
    [start, wing, end, other_wing] = tile.corners else panic("it has four corners")
    if not polygon.is_on_outline(large.corners, start.plus(end).scaled(1, 2)) { continue }
    descends = tile.address.parent().parent().parent().parent() == large.address
    do_descend.add(descends)

    laid = tile_at(floor, "{tile.address}")
    expect laid.corners == tile.corners and not laid.is_whole and laid.share == number(1, over: 2)
    [piece] = laid.pieces else panic("it should have one piece")
    expect Set.of(piece.outline) == Set.of([start, if descends { other_wing } else { wing }, end])
    expect next_to(floor, "{tile.address}").has("/*/*/*/*")
  }

  expect do_descend.size == 2
}

test "a kitchen with a Penrose centerpiece" {
  floor = tilings.kite_and_dart().lay(kitchen(), kitchen_laying(parsed("/*/*/*")))
  expect floor.order_list() == [
    line("dart", whole: 101, cut: 64),
    line("kite", whole: 178, cut: 76),
    whole_centerpiece("half kite"),
  ]
  expect next_to(floor, "/*/*/*").size == 13
  expect floor.neighbors.sum(list => list.size) == 2 * 775
}

test "a wall cuts a half-covered tile" {
  floor = squares_around("/4/*", box(2, -2, 5, 2, over: 2))
  expect floor.tiles.size == 4
  expect floor.keeps("/3/0", [(2, -2), (4, -2), (4, 0)], share: number(1, over: 2))
  expect floor.keeps("/3/1", [(4, 0), (5, 0), (5, 1)], share: number(1, over: 8))
  expect floor.keeps("/3/2", [(4, -2), (5, -2), (5, 0), (4, 0)], share: number(1, over: 2))

  large = tile_at(floor, "/4/*")
  expect large.shape == "h" and large.is_mirrored
  expect large.area == number(15, over: 8) and large.share == number(15, over: 16)
  expect next_to(floor, "/4/*") == ["/3/0", "/3/1"]
  expect floor.order_list()
    == [line("tile", whole: 0, cut: 3), OrderLine { ..cut_centerpiece("h"), mirrored_cut: 1 }]
}

test "the same tiles keep their other halves if the centerpiece is on the other side" {
  floor = squares_around("/3/*", box(2, -2, 5, 2, over: 2))
  expect floor.keeps("/3/0", [(2, -2), (4, 0), (2, 0)], share: number(1, over: 2))
  expect floor.keeps("/3/1", [(4, 0), (5, 1), (5, 2), (4, 2)], share: number(3, over: 8))
  expect whole_ones(floor) == ["/4/2"] and tile_at(floor, "/4/2").is_mirrored

  large = tile_at(floor, "/3/*")
  expect not large.is_mirrored
  expect large.area == number(9, over: 8) and large.share == number(9, over: 16)
  expect next_to(floor, "/3/*") == ["/3/0", "/3/1"]
}

test "a room that reaches only the covered half of a tile has just the centerpiece" {
  floor = squares_around("/4/*", box(4, 1, 5, 2, over: 2))
  large = tile_at(floor, "/4/*")
  expect floor.tiles.size == 1
  expect large.area == number(1, over: 4) and large.share == number(1, over: 8)
  expect floor.order_list() == [OrderLine { ..cut_centerpiece("h"), mirrored_cut: 1 }]
}

test "a room that reaches only the uncovered half of a tile has just that tile" {
  floor = squares_around("/3/*", box(4, 1, 5, 2, over: 2))
  expect floor.tiles.size == 1 and tile_at(floor, "/3/1").share == number(1, over: 4)
  expect floor.order_list() == [line("tile", whole: 0, cut: 1)]
}
