// Floors whose answers were worked out by the package's owner.

import tilings { Address, Child, Floor, LaidTile, Laying, OrderLine, Point, Room, Shape }

import ../geometry/grid { box, ell, is_same_loop, outline }
import ../geometry/polygon
import ../rooms/pieces { have_outlines }
import ../rules/squares { quarter }
import ./systems { System }

fn chairs(walls: [Point], holes: [List<Point>] = []) -> Floor {
  tilings.chair().lay(Room.new(walls, holes), Laying.new())
}

fn Floor.at(self, address: Str) -> LaidTile {
  @tiles.first_where(tile => "{tile.address}" == address) else panic("the floor has no such tile")
}

fn Floor.next_to(self, address: Str) -> List<Text> {
  own = @tiles.find(@at(address)) else panic("it's one of the tiles")
  @neighbors[own].map(i => "{@tiles[i].address}").sorted()
}

fn Floor.whole_ones(self) -> List<Text> {
  @tiles.filter(tile => tile.is_whole).map(tile => "{tile.address}")
}

fn Floor.area(self) -> Point {
  var sum = Point.zero()
  for tile in @tiles { sum = sum.plus(tile.area) }
  sum
}

fn number(numerator: Int, over: Int = 1) -> Point { Point.at(numerator, 0, over) }

fn line(shape: Str, whole: Size, cut: Size) -> OrderLine { OrderLine { shape, whole, cut } }

test "a box has a whole chair and a cut one" {
  floor = chairs(box(0, 0, 2, 2))
  expect floor.tiles.size == 2 and floor.whole_ones() == ["/"]
  expect floor.at("/").area == number(3) and floor.at("/").share == number(1)
  expect floor.at("/1/0").area == number(1) and floor.at("/1/0").share == number(1, over: 3)
  expect have_outlines(floor.at("/1/0").pieces, [box(1, 1, 2, 2)])
  expect floor.next_to("/") == ["/1/0"] and floor.next_to("/1/0") == ["/"]
  expect floor.order_list() == [line("chair", whole: 1, cut: 1)]
  expect chairs(outline([(0, 2), (2, 2), (2, 0), (1, 0), (0, 0)])) == floor
}

test "a floor is in the room's coordinates" {
  laying = Laying.new(number(100), Point.turn(1, 4), Point.at(1000, 500))
  floor = tilings.chair().lay(Room.new(box(800, 500, 1000, 700)), laying)
  expect floor.tiles.size == 2 and floor.whole_ones() == ["/"]
  expect floor.at("/").area == number(30_000)
  expect floor.at("/").corners
    == outline([(1000, 500), (1000, 700), (900, 700), (900, 600), (800, 600), (800, 500)])
  expect have_outlines(floor.at("/1/0").pieces, [box(800, 600, 900, 700)])
}

test "a tile's pieces can meet at a point" {
  floor = chairs(outline([(2, 0), (2, 2), (0, 2)]))
  expect floor.tiles.size == 2 and floor.at("/").area == number(1)
  expect have_outlines(floor.at("/").pieces, [
    outline([(2, 0), (2, 1), (1, 1)]),
    outline([(1, 1), (1, 2), (0, 2)]),
  ])
  expect have_outlines(floor.at("/1/0").pieces, [box(1, 1, 2, 2)])
  expect floor.next_to("/") == ["/1/0"] and floor.next_to("/1/0") == ["/"]
  expect floor.order_list() == [line("chair", whole: 0, cut: 2)]
}

test "a pipe goes through a tile" {
  floor = chairs(box(-1, -1, 2, 2), [outline([(0, 2), (1, 1), (2, 2), (1, 3)], over: 4)])
  expect floor.tiles.size == 5 and floor.whole_ones() == ["/0"]
  for address in ["/2", "/3", "/1/0"] { expect floor.at(address).area == number(1) }
  expect floor.at("/").area == number(23, over: 8)
  expect have_outlines(floor.at("/").pieces, [ell().map(corner => corner.scaled(1, 2))])
  [hole] = floor.at("/").pieces[0].holes else panic("it should have one hole")
  expect is_same_loop(hole, outline([(0, 2), (1, 3), (2, 2), (1, 1)], over: 4))
  expect floor.next_to("/1/0") == ["/"]
}

test "a column stands between neighbors" {
  floor = chairs(box(-1, -1, 3, 3), [box(1, 1, 5, 5, over: 2)])
  expect floor.tiles.size == 6 and floor.whole_ones() == ["/0"]
  for (address, quarters) in [("/", 7), ("/2", 11), ("/3", 11), ("/1/1", 3)] {
    expect floor.at(address).area == number(quarters, over: 4)
  }

  expect have_outlines(floor.at("/1/0").pieces, [
    box(5, 2, 6, 4, over: 2),
    box(2, 5, 4, 6, over: 2),
  ])
  expect floor.next_to("/1/0") == ["/1/1", "/2", "/3"]
}

test "tiles that only meet behind a wall aren't neighbors" {
  // The wall runs along the edges that / and /1/0 share, and /1/0 is reached round the end of it.
  walls =
    outline([(0, 0), (6, 0), (6, 4), (5, 4), (5, 1), (4, 1), (4, 2), (2, 2), (2, 4), (0, 4)], 2)
  floor = chairs(walls)
  expect floor.at("/").is_whole and floor.next_to("/1/0") == ["/2"]
}

fn kitchen() -> Room {
  walls = outline([(0, 0), (4200, 0), (4200, 1800), (2400, 1800), (2400, 3100), (0, 3100)])
  Room.new(walls, [box(1000, 1000, 1300, 1300)])
}

test "a kitchen in kites and darts" {
  laying = Laying.new(number(150), Point.turn(1, 8), Point.at(2000, 1500))
  floor = tilings.kite_and_dart().lay(kitchen(), laying)
  expect floor.area() == number(10_590_000)
  expect floor.tiles.sum(tile => tile.pieces.size) == 429
  expect floor.neighbors.sum(list => list.size) == 2 * 786
  expect floor.order_list()
    == [line("dart", whole: 107, cut: 60), line("kite", whole: 185, cut: 74)]
  expect floor.tiles.count(tile => tile.share.minus(number(1, over: 10)).x_sign() < 0) == 33
  expect floor.tiles.map(tile => tile.share.x()).min()?.to_fixed(8) == "0.00000246"
}

test "a kitchen in rhombuses, 10^18 from the pattern's origin" {
  laying = Laying.new(number(150), origin: number(-1_000_000_000_000_000_000))
  floor = tilings.rhombus().lay(kitchen(), laying)
  expect floor.area() == number(10_590_000)
  expect floor.tiles.sum(tile => tile.pieces.size) == 636
  expect floor.neighbors.sum(list => list.size) == 2 * 1199
  expect floor.order_list()
    == [line("thick", whole: 310, cut: 85), line("thin", whole: 197, cut: 44)]
}

fn parsed(text: Str) -> Address { Address.parse(text) else panic("it's an address") }

fn whole_centerpiece(shape: Str) -> OrderLine {
  OrderLine { shape, whole: 1, cut: 0, is_centerpiece: true }
}

fn cut_centerpiece(shape: Str) -> OrderLine {
  OrderLine { shape, whole: 0, cut: 1, is_centerpiece: true }
}

fn chairs_around(centerpiece: Str, walls: [Point], holes: [List<Point>] = []) -> Floor {
  tilings.chair().lay(Room.new(walls, holes), Laying.new(centerpiece: parsed(centerpiece)))
}

test "a centerpiece takes the place of its descendants" {
  floor = chairs_around("/*", box(-1, -1, 3, 3))
  expect floor.tiles.size == 3 and floor.whole_ones().sorted() == ["/*", "/1/0"]
  large = floor.at("/*")
  expect floor.tiles.filter(tile => tile.is_centerpiece()) == [copy large]
  expect large.shape == "chair" and not large.is_mirrored
  expect large.area == number(12)
    and large.share == number(1)
    and have_outlines(large.pieces, [copy large.corners])
  expect large.corners == outline([(-1, -1), (3, -1), (3, 1), (1, 1), (1, 3), (-1, 3)])
  expect floor.at("/1/1").area == number(1)
  expect floor.next_to("/1/0") == ["/*", "/1/1"]
  expect floor.next_to("/*") == ["/1/0"] and floor.next_to("/1/1") == ["/1/0"]
  expect floor.order_list() == [line("chair", whole: 1, cut: 1), whole_centerpiece("chair")]
}

test "walls cut a centerpiece" {
  floor = chairs_around("/1/*", box(0, 0, 4, 4))
  large = floor.at("/1/*")
  expect large.area == number(8) and large.share == number(2, over: 3)
  expect have_outlines(large.pieces, [outline([(1, 1), (4, 1), (4, 3), (3, 3), (3, 4), (1, 4)])])
  expect floor.tiles.size == 7 and floor.whole_ones() == ["/"]
  expect floor.next_to("/1/*") == ["/", "/1/0/0/0", "/2", "/2/3", "/3", "/3/2"]
  for address in floor.next_to("/1/*")[1..] { expect floor.at(address).area == number(1) }
  expect floor.order_list() == [line("chair", whole: 1, cut: 5), cut_centerpiece("chair")]
}

test "a drain goes through a centerpiece" {
  drain = box(-1, -1, 1, 1, over: 2)
  floor = chairs_around("/*", box(-1, -1, 3, 3), [copy drain])
  large = floor.at("/*")
  expect not large.is_whole and large.area == number(11) and large.share == number(11, over: 12)
  expect have_outlines(large.pieces, [copy large.corners])
  [hole] = large.pieces[0].holes else panic("it should have one hole")
  expect is_same_loop(hole, drain.reversed())
  expect floor.order_list() == [line("chair", whole: 1, cut: 1), cut_centerpiece("chair")]

  undrained = chairs_around("/*", box(-1, -1, 3, 3))
  expect floor.tiles.size == 3 and floor.neighbors == undrained.neighbors
  for address in ["/1/0", "/1/1"] { expect floor.at(address) == undrained.at(address) }
}

test "a centerpiece that only touches the room isn't listed" {
  floor = chairs_around("/*", box(1, 1, 3, 3))
  expect floor == chairs(box(1, 1, 3, 3))
  expect floor.tiles.size == 2 and floor.whole_ones() == ["/1/0"] and not floor.at("/1/1").is_whole
  expect floor.order_list() == [line("chair", whole: 1, cut: 1)]
}

test "a centerpiece can be larger than the room" {
  floor = chairs_around("/*/*/*/*", box(0, 0, 2, 2))
  large = floor.at("/*/*/*/*")
  expect floor.tiles.size == 1 and floor.neighbors == [[]]
  expect large.area == number(4) and large.share == number(1, over: 192)
  expect have_outlines(large.pieces, [box(0, 0, 2, 2)])
  expect floor.order_list() == [cut_centerpiece("chair")]
}

test "a kitchen with a centerpiece" {
  (size, turn, origin) = (number(150), Point.turn(1, 4), Point.at(2000, 1500))
  floor = tilings.chair().lay(kitchen(), Laying.new(size, turn, origin, parsed("/*/*")))
  large = floor.at("/*/*")
  expect large.is_whole and large.area == number(1_080_000) and floor.next_to("/*/*").size == 18
  expect large.corners
    == outline([(2150, 1350), (2150, 2550), (1550, 2550), (1550, 1950), (950, 1950), (950, 1350)])
  expect floor.neighbors.sum(list => list.size) == 2 * 379
  expect floor.order_list() == [line("chair", whole: 106, cut: 64), whole_centerpiece("chair")]
  expect tilings.chair().lay(kitchen(), Laying.new(size, turn, origin)).order_list()
    == [line("chair", whole: 122, cut: 64)]
}

test "a custom rule has a centerpiece" {
  floor = systems.dominoes().lay(Room.new(box(-2, -2, 4, 3)), Laying.new(centerpiece: parsed("/*")))
  large = floor.at("/*")
  expect large.is_whole and large.shape == "domino" and large.corners == box(-1, 0, 3, 2)
  expect floor.next_to("/*").size == 8
  expect floor.order_list() == [line("domino", whole: 7, cut: 8), whole_centerpiece("domino")]
}

test "a centerpiece has to be an ancestor, wherever the room is" {
  walls = each(box(0, 0, 2, 2), box(100, 100, 102, 102))
  for text in ["/", "/1/0"] {
    expect chairs_around(text, walls) fails :ordinary_tile(address) and address == parsed(text)
  }

  // The last is a longer way to /*, which isn't its address.
  for text in ["/4/*", "/4", "/1/4/*", "/0/*"] {
    expect chairs_around(text, walls) fails :names_nothing(address) and address == parsed(text)
  }
}

test "a refusal gives the centerpiece's address, and says what's wrong with it" {
  expect "{tilings.CenterpieceError.ordinary_tile(parsed("/1/0"))}"
    == "the centerpiece /1/0 is an ordinary tile, not an ancestor"
  expect "{tilings.CenterpieceError.names_nothing(parsed("/4/*"))}"
    == "the centerpiece /4/* names nothing in this tiling"
}

// A Penrose ancestor's outline runs along seams, and a tile's address may be on either side of it.
test "a tile that a centerpiece covers half of keeps the other half" {
  (tiling, room) =
    (each(System.kite_and_dart, System.rhombus).tiling(), Room.new(box(-9, -9, 9, 9)))
  large = tiling.tile(parsed("/*/*/*/*")) else panic("it's a central ancestor")
  floor = tiling.lay(room, Laying.new(centerpiece: large.address))
  expect floor.area() == number(324)
  expect floor.at("/*/*/*/*").is_whole
    and floor.order_list().last() == whole_centerpiece(large.shape)

  var do_descend = Set<Bool>()
  for tile in tiling.lay(room, Laying.new()).tiles {
    [start, wing, end, other_wing] = tile.corners else panic("it has four corners")
    if not polygon.is_on_outline(large.corners, start.plus(end).scaled(1, 2)) { continue }
    descends = tile.address.parent().parent().parent().parent() == large.address
    do_descend.add(descends)

    laid = floor.at("{tile.address}")
    expect laid.corners == tile.corners and not laid.is_whole and laid.share == number(1, over: 2)
    [piece] = laid.pieces else panic("it should have one piece")
    expect Set.of(piece.outline) == Set.of([start, if descends { other_wing } else { wing }, end])
    expect floor.next_to("{tile.address}").has("/*/*/*/*")
  }

  expect do_descend.size == 2
}

test "the path of a tile's mirrored half names nothing" {
  laying = Laying.new(centerpiece: parsed("/1"))
  expect tilings.kite_and_dart().lay(Room.new(box(0, 0, 2, 2)), laying) fails :names_nothing(_)
}

fn kitchen_order(system: System, centerpiece: Address? = none) -> List<OrderLine> {
  laying = Laying.new(number(150), origin: Point.at(2000, 1500), centerpiece: centerpiece)
  system.tiling().lay(kitchen(), laying).order_list()
}

fn OrderLine.with_mirrored(self, whole: Size, cut: Size) -> OrderLine {
  OrderLine { ..self, mirrored_whole: whole, mirrored_cut: cut }
}

test "the order list says how many tiles are mirrored" {
  expect kitchen_order(:pinwheel)
    == [line("triangle", whole: 402, cut: 131).with_mirrored(whole: 200, cut: 66)]
  expect kitchen_order(:kite_and_dart)
    == [line("dart", whole: 117, cut: 42), line("kite", whole: 184, cut: 87)]
}

test "the centerpiece's line says whether it's mirrored" {
  expect kitchen_order(:pinwheel, parsed("/*")) == [
    line("triangle", whole: 397, cut: 131).with_mirrored(whole: 198, cut: 66),
    whole_centerpiece("triangle").with_mirrored(whole: 1, cut: 0),
  ]
  expect kitchen_order(:pinwheel, parsed("/*/*")) == [
    line("triangle", whole: 378, cut: 130).with_mirrored(whole: 189, cut: 65),
    cut_centerpiece("triangle"),
  ]
}

test "a tile counts as mirrored even if its shape is symmetric" {
  floor = System.mixed.tiling().lay(Room.new(box(-7, -7, 7, 7)), Laying.new())
  squares = floor.tiles.filter(tile => tile.shape == "square" and tile.is_mirrored)
  [_, square] = floor.order_list() else panic("it should have a line for each shape")
  expect square.mirrored_whole == squares.count(tile => tile.is_whole) and square.mirrored_whole > 0
  expect square.mirrored_cut == squares.count(tile => not tile.is_whole) and square.mirrored_cut > 0
}

fn child(shape: Str, halves: [(Int, Int)]) -> Child { Child { shape, corners: outline(halves, 2) } }

test "tiles with one name and one outline share an order line" {
  square = Shape {
    name: "tile",
    corners: box(0, 0, 1, 1),
    children: [
      quarter("tile", 0, 0),
      quarter("tile", 0, 1),
      quarter("tile", 1, 1),
      child("h", [(1, 0), (2, 0), (2, 1)]),
      child("h", [(1, 0), (1, 1), (2, 1)]),
    ],
  }

  half = Shape {
    name: "h",
    half_of: "tile",
    corners: outline([(0, 0), (1, 0), (1, 1)]),
    children: [
      child("h", [(0, 0), (1, 0), (1, 1)]),
      child("h", [(1, 1), (2, 1), (2, 2)]),
      quarter("tile", 1, 0),
    ],
  }

  floor = tilings.custom([square, half]).lay(Room.new(box(0, 0, 8, 8)), Laying.new())
  expect floor.order_list().map(line => (line.shape, line.whole, line.cut)) == [("tile", 64, 0)]
}
