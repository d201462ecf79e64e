// Checks that a floor's cost follows the tiles in its room.

import math { pi }
import tilings { Address, Floor, Laying, OrderLine, Point, Room, Tiling }

import ../exact/point { sum_of }
import ../geometry/neighbors { lists_from_pairs }
import ../geometry/polygon
import ./limits { passes, result_within, verdict }
import ./outlines { box, float_point, outline }

data Job { label: Text, cpu: Duration, tiling: Tiling, plan: Plan, laying: Laying }

data Plan { outline: List<Point>, holes: List<List<Point>> = [] }

// Whether the room is made and laid within the limits, and its floor is as it should be.
fn Job.passes(self, is_right: fn(Floor) -> Bool) -> Bool {
  passes(@label, @cpu, memory: 400 << 20, () => {
    room = Room.new(@plan.outline, @plan.holes) catch _ { return false }
    floor = @tiling.lay(room, @laying) catch _ { return false }
    covers(floor, @plan) and is_right(floor)
  })
}

fn covers(floor: Floor, plan: Plan) -> Bool {
  parts = floor.tiles.map(tile => tile.area) + plan.holes.map(hole => polygon.area(hole))
  sum_of(parts) == polygon.area(plan.outline)
}

fn chairs(label: Str, cpu: Duration, plan: Plan, laying: Laying = Laying.new()) -> Job {
  Job { label, cpu, tiling: tilings.chair(), plan, laying }
}

// The rectangle around each of these holds millions of chairs.
fn thin_rooms_pass() -> List<Bool> {
  corridor = outline([(0, 0), (5000, 0), (5000, 2), (2, 2), (2, 5000), (0, 5000)])
  slanted = outline([(0, 0), (2, 0), (3002, 2500), (3000, 2500)])
  cloister = Plan { outline: box(0, 0, 2500, 2500), holes: [box(2, 2, 2498, 2498)] }
  [
    chairs("corridor", 8s, Plan { outline: corridor }).passes(floor => {
      floor.order_list() == [OrderLine { shape: "chair", whole: 2500, cut: 9998 }]
    }),
    chairs("slanted corridor", 8s, Plan { outline: slanted }).passes(_ => true),
    chairs("cloister", 8s, cloister).passes(_ => true),
  ]
}

// A tile's cost doesn't grow with the walls that are elsewhere, and nor does a wall's.
fn busy_rooms_pass() -> List<Bool> {
  pipes = List.filled_by(10_000, i => {
    (x, y) = (i % 100 * 8, i / 100 * 8)
    box(x + 1, y + 1, x + 3, y + 3, over: 4)
  })

  saw = Plan {
    outline: outline([(0, 0), (6000, 0)] + List.filled_by(6001, i => (6000 - i, 2 + 2 * (i % 2)))),
    holes: List.filled_by(3000, i => box(8 * i + 3, 12, 8 * i + 5, 13, over: 4)),
  }

  // One huge tile keeps the tip of every tooth, and each of those has a pipe in it.
  huge = Laying.new(Point.at(100_000, 0), origin: Point.at(-5, 5, over: 2))
  [
    chairs("pipes", 8s, Plan { outline: box(0, 0, 200, 200), holes: pipes }).passes(_ => true),
    chairs("saw", 15s, saw).passes(_ => true),
    chairs("saw under a huge tile", 2s, saw, huge).passes(floor => {
      floor.tiles.any(tile => tile.pieces.count(piece => piece.holes.size == 1) == 3000)
    }),
  ]
}

fn fine_angles_pass() -> List<Bool> {
  walls = outline([(0, 0), (4200, 0), (4200, 1800), (2400, 1800), (2400, 3100), (0, 3100)])
  plan = Plan { outline: walls, holes: [box(1000, 1000, 1300, 1300)] }
  var results = List<Bool>()
  for (parts, whole) in [(7, 360), (123, 3600), (1234, 36_000)] {
    laying = Laying.new(Point.at(150, 0), Point.turn(parts, whole), Point.at(2000, 1500))
    label = "kitchen at {parts}/{whole} of a turn"
    job = Job {
      label,
      cpu: 2s + 800us * whole,
      tiling: tilings.kite_and_dart(),
      plan: copy plan,
      laying,
    }

    results.push(job.passes(_ => true))
  }

  results
}

// Converts millimeters to meters, rounded to floats.
fn in_meters(point: Point) -> Point { float_point(point.x() / 1000.0, point.y() / 1000.0) }

// Lays a kitchen whose walls are a little out of square, and whose lengths are floats.
fn slanted_kitchen() -> Floor {
  walls = outline([(0, 0), (4200, 37), (4170, 1800), (2400, 1823), (2431, 3100), (-20, 3089)])
  column = box(1000, 1000, 1300, 1300)
  room = Room.new(walls.map(in_meters), [column.map(in_meters)])
  (size, origin) = (in_meters(Point.at(150, 0)), in_meters(Point.at(2000, 1500)))
  tilings.kite_and_dart().lay(room, Laying.new(size, Point.turn(125, 3600), origin))
}

// Reads all of a floor's floats. The text has the sum of its shares, the count of its pieces'
// corners, and the sum of their coordinates.
fn float_totals(floor: Floor) -> Text {
  pieces = floor.tiles.flat_map(tile => tile.pieces)
  corners = pieces.flat_map(piece => piece.holes.join([]) + piece.outline)
  shares = floor.tiles.map(tile => tile.share.x()).sum()
  coordinates = corners.map(corner => corner.x() + corner.y()).sum()
  "{shares.to_fixed(6)} {corners.size} {coordinates.to_fixed(6)}"
}

// Laying this takes longer than reading it is allowed to.
fn slanted_kitchen_passes() -> Bool {
  floor = slanted_kitchen()
  totals =
    result_within("slanted kitchen's floats", 2500ms, () => float_totals(floor)) else return false
  is_right = totals == "355.602877 1692 5417.863419"
    and floor.order_list() == [
      OrderLine { shape: "dart", whole: 110, cut: 49 },
      OrderLine { shape: "kite", whole: 181, cut: 80 },
    ]
  verdict("slanted kitchen, with the totals {totals}", is_right)
}

// Returns corners that are exactly on a circle, so their fractions have many denominators.
fn circle(radius: Int, corners: Int) -> List<Point> {
  List.filled_by(corners, i => {
    angle = pi * F64(i) / F64(corners)
    half = float_point((10_000.0 * angle.cos()).round(), (10_000.0 * angle.sin()).round())
    (half.over(half.mirrored()) else panic("it isn't zero")).scaled(radius)
  })
}

fn Plan.room(self) -> Room {
  Room.new(@outline, @holes) catch reason { panic("{reason}") }
}

fn round_room_passes() -> Bool {
  plan = Plan { outline: circle(2000, 14_400) }
  room = result_within("round room", 1s, () => plan.room()) else return false
  floor = tilings.chair().lay(room, Laying.new(Point.at(150, 0)))
  is_right = floor.order_list() == [OrderLine { shape: "chair", whole: 153, cut: 65 }]
    and floor.tiles.map(tile => tile.area.x()).sum().to_fixed(2) == "12566370.18"
  verdict("round room", is_right)
}

// Returns a wall that zigzags along the x axis from the origin. No two of its corners have the
// same denominator.
fn uneven_wall(corners: Int, over: Int) -> List<Point> {
  List.filled_by(corners, i => {
    Point.at(i, 0).plus(Point.at(0, if i % 2 == 0 { -over } else { over }, over: 3 * over + i))
  })
}

// A corner's cost doesn't grow with the other corners, whatever their fractions, whichever way they
// go round, and whether they're the outline's or a hole's.
fn long_outlines_pass() -> List<Bool> {
  var results = List<Bool>()
  for (count, over, turn) in [
    (40_000, 1000, Point.at(1, 0)),
    (10_000, 1 << 60, Point.at(1, 0)),
    (10_000, 1000, Point.turn(1, 5)),
  ] {
    corners = (uneven_wall(count, over) + [Point.at(0, count)]).map(corner => corner.times(turn))
    around = box(-2 * count, -2 * count, 2 * count, 2 * count)
    for plan in [
      Plan { outline: corners },
      Plan { outline: corners.reversed() },
      Plan { outline: around, holes: [corners] },
    ] {
      label = "{count} corners over {over}, turned by {turn}"
      results.push(result_within(label, 150us * count, () => plan.room()) is not none)
    }
  }

  results
}

fn around_center(level: Size) -> Laying { Laying.new(centerpiece: Address { level, path: [] }) }

// Each of these centerpieces takes the place of millions of tiles.
fn centerpieces_pass() -> List<Bool> {
  // This is a step outside the central chair of level 12 on every side.
  border = outline([
    (-1366, -1366),
    (6828, -1366),
    (6828, 2732),
    (2732, 2732),
    (2732, 6828),
    (-1366, 6828),
  ])

  hall = Plan { outline: box(-1_000_000, -1_000_000, 1_000_000, 1_000_000) }
  kites = Job {
    label: "hall in a half kite",
    cpu: 2s,
    tiling: tilings.kite_and_dart(),
    plan: copy hall,
    laying: around_center(100),
  }

  [
    chairs("border", 10s, Plan { outline: border }, around_center(12)).passes(floor => {
      floor.tiles.any(tile => tile.is_centerpiece() and tile.is_whole)
    }),
    chairs("hall in a chair that's too large for floats", 3s, hall, around_center(1100))
      .passes(floor => floor.tiles.size == 1),
    kites.passes(floor => floor.tiles.size == 1),
  ]
}

// A square hall whose bottom wall was scanned, and strays up to 2 mm from the x axis.
fn scanned_hall(stretches: Int) -> Plan {
  wall = List.filled_by(stretches + 1, i => {
    float_point(4800.0 * F64(i) / F64(stretches), 2.0 * F64(i * i).sin())
  })

  Plan { outline: wall + [Point.at(4800, 4800), Point.at(0, 4800)] }
}

fn scanned_halls_pass() -> List<Bool> {
  slab = Address { level: 4, path: [] }
  laying = Laying.new(Point.at(150, 0), origin: Point.at(750, 750), centerpiece: slab)
  [
    chairs("centerpiece on a scanned wall", 8s, scanned_hall(4000), laying).passes(floor => {
      floor.order_list() == [
        OrderLine { shape: "chair", whole: 85, cut: 19 },
        OrderLine { shape: "chair", whole: 0, cut: 1, is_centerpiece: true },
      ] and floor.tiles.last()?.area.x().to_fixed(3) == "17277573.908"
    }),
    chairs("large chairs on a scanned wall", 3s, scanned_hall(2000), Laying.new(Point.at(2400, 0)))
      .passes(floor => {
        kept = floor.tiles.map(
          tile => "{tile.address} {tile.area.x().to_fixed(3)} in {tile.pieces.size}"
        )
        floor.tiles.all(tile => not tile.is_whole)
          and kept.sorted().join(", ")
            == "/ 17277599.103 in 1, /0 1199.531 in 257, /1/0 5760000.000 in 1, /2 1199.741 in 252"
      }),
  ]
}

// In each of these, one tile's exact area is a sum of thousands of different fractions. They come
// from a wall that crosses its edge, from holes along that edge, or from corners inside it.
fn areas_of_tiles_pass() -> List<Bool> {
  pipes = List.filled_by(1200, i => List.filled_by(3, corner => {
    angle = F64(i * i) + 2.0 * F64(corner)
    float_point(4.0 * F64(i) + 2.0 + angle.cos(), angle.sin())
  }))

  (large, huge) =
    (Point.at(2400, 0), Laying.new(Point.at(100_000, 0), origin: Point.at(-9000, -9000)))
  tilt = Point.at(100_000, 1).over(Point.at(100_000, -1)) else panic("it isn't zero")
  kites = Job {
    label: "large kites on a scanned wall",
    cpu: 4s,
    tiling: tilings.kite_and_dart(),
    plan: scanned_hall(2000),
    laying: Laying.new(large.scaled(2), Point.turn(1, 10)),
  }

  around = box(-5000, -5000, 5000, 5000)
  [
    kites,
    chairs("tilted chairs on a scanned wall", 6s, scanned_hall(2000), Laying.new(large, tilt)),
    chairs("pipes along an edge", 10s, Plan { outline: around, holes: pipes }, Laying.new(large)),
    chairs("round room in one tile", 6s, Plan { outline: circle(2000, 7200) }, huge),
    chairs(
      "round column in one tile",
      6s,
      Plan { outline: around, holes: [circle(2000, 7200)] },
      huge,
    ),
  ].map(job => job.passes(_ => true))
}

// A floor whose centerpiece has this many neighbors is too slow to lay here, so this just lists
// them.
fn many_neighbors_pass() -> Bool {
  count = 500_000
  pairs: List<(Size, Size)> = List.filled_by(count, i => (i, count))
  passes("many neighbors", 2s, () => lists_from_pairs(count + 1, pairs)[count].size == count)
}

fn main() -> u8 {
  results = thin_rooms_pass()
    + busy_rooms_pass()
    + fine_angles_pass()
    + long_outlines_pass()
    + centerpieces_pass()
    + scanned_halls_pass()
    + areas_of_tiles_pass()
    + [slanted_kitchen_passes(), round_room_passes(), many_neighbors_pass()]
  if results.has(false) { 1 } else { 0 }
}
