// Examples of how the order list counts mirrored tiles, and tiles that share a name.

import tilings { Address, Laying, OrderLine, Point, Room }

import ../geometry/grid { box }
import ./floor_helpers {
  cut_centerpiece, kitchen, kitchen_laying, line, number, parsed, whole_centerpiece,
}
import ./systems { System }

fn kitchen_order(system: System, centerpiece: Address? = none) -> List<OrderLine> {
  laying = Laying.new(number(150), origin: Point.at(2000, 1500), centerpiece: centerpiece)
  system.tiling().lay(kitchen(), laying).order_list()
}

fn OrderLine.with_mirrored(self, whole: Size, cut: Size) -> OrderLine {
  OrderLine { ..self, mirrored_whole: whole, mirrored_cut: cut }
}

test "the order list says how many tiles are mirrored" {
  expect kitchen_order(:pinwheel)
    == [line("triangle", whole: 402, cut: 131).with_mirrored(whole: 200, cut: 66)]
  expect kitchen_order(:kite_and_dart)
    == [line("dart", whole: 117, cut: 42), line("kite", whole: 184, cut: 87)]
}

test "the centerpiece's line says whether it's mirrored" {
  expect kitchen_order(:pinwheel, parsed("/*")) == [
    line("triangle", whole: 397, cut: 131).with_mirrored(whole: 198, cut: 66),
    whole_centerpiece("triangle").with_mirrored(whole: 1, cut: 0),
  ]
  expect kitchen_order(:pinwheel, parsed("/*/*")) == [
    line("triangle", whole: 378, cut: 130).with_mirrored(whole: 189, cut: 65),
    cut_centerpiece("triangle"),
  ]
}

test "a tile counts as mirrored even if its shape is symmetric" {
  floor = System.mixed.tiling().lay(Room.new(box(-7, -7, 7, 7)), Laying.new())
  squares = floor.tiles.filter(tile => tile.shape == "square" and tile.is_mirrored)
  [_, square] = floor.order_list() else panic("it should have a line for each shape")
  expect square.mirrored_whole == squares.count(tile => tile.is_whole) and square.mirrored_whole > 0
  expect square.mirrored_cut == squares.count(tile => not tile.is_whole) and square.mirrored_cut > 0
}

test "tiles with one name and one outline share an order line" {
  floor = systems.squares_with_one_name().lay(Room.new(box(0, 0, 8, 8)), Laying.new())
  expect floor.order_list().map(line => (line.shape, line.whole, line.cut)) == [("tile", 64, 0)]
}

test "a half may have a tile's name, and as a centerpiece still has its own line" {
  var shapes = System.kite_and_dart.shapes()
  renamed = Map.of_pairs([("half kite", "dart"), ("half dart", "kite")])
  for edit shape in shapes {
    shape.name = renamed[shape.name]
    for edit child in shape.children { child.shape = renamed[child.shape] }
  }

  floor = tilings.custom(shapes).lay(kitchen(), kitchen_laying(parsed("/*/*/*")))
  expect floor.order_list() == [
    line("dart", whole: 101, cut: 64),
    line("kite", whole: 178, cut: 76),
    whole_centerpiece("dart"),
  ]
}
