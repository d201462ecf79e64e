// Short ways to lay a floor and to say what it should have, for the tests that go by examples.

import tilings { Address, Floor, LaidTile, Laying, OrderLine, Point, Room }

import ../geometry/grid { box, outline }

pub fn number(numerator: Int, over: Int = 1) -> Point { Point.at(numerator, 0, over) }

pub fn parsed(text: Str) -> Address { Address.parse(text) else panic("it's an address") }

// The README's kitchen.
pub fn kitchen() -> Room {
  walls = outline([(0, 0), (4200, 0), (4200, 1800), (2400, 1800), (2400, 3100), (0, 3100)])
  Room.new(walls, [box(1000, 1000, 1300, 1300)])
}

// How the README lays its kitchen.
pub fn kitchen_laying(centerpiece: Address? = none) -> Laying {
  Laying.new(number(150), Point.turn(1, 8), Point.at(2000, 1500), centerpiece)
}

pub fn chairs(walls: [Point], holes: [List<Point>] = []) -> Floor {
  tilings.chair().lay(Room.new(walls, holes), Laying.new())
}

pub fn tile_at(floor: Floor, address: Str) -> LaidTile {
  floor.tiles.first_where(tile => "{tile.address}" == address)
    else panic("the floor has no such tile")
}

pub fn next_to(floor: Floor, address: Str) -> List<Text> {
  own = floor.tiles.find(tile_at(floor, address)) else panic("it's one of the tiles")
  floor.neighbors[own].map(i => "{floor.tiles[i].address}").sorted()
}

pub fn whole_ones(floor: Floor) -> List<Text> {
  floor.tiles.filter(tile => tile.is_whole).map(tile => "{tile.address}")
}

pub fn total_area(floor: Floor) -> Point {
  var sum = Point.zero()
  for tile in floor.tiles { sum = sum.plus(tile.area) }
  sum
}

pub fn line(shape: Str, whole: Size, cut: Size) -> OrderLine { OrderLine { shape, whole, cut } }

pub fn whole_centerpiece(shape: Str) -> OrderLine {
  OrderLine { shape, whole: 1, cut: 0, is_centerpiece: true }
}

pub fn cut_centerpiece(shape: Str) -> OrderLine {
  OrderLine { shape, whole: 0, cut: 1, is_centerpiece: true }
}
