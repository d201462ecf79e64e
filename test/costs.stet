// Checks that no call costs far more than its input and its answer warrant.

import math { tau }
import random
import tilings { Child, Point, Shape, Tiling, Window }

import ../demo/pinwheel
import ../rules/built_in
import ./limits { passes }
import ./outlines { float_point, outline }

const memory = 200 << 20

fn self_similar(corners: [Point], children: [List<Point>]) -> List<Shape> {
  name = "tile"
  [Shape { name, corners, children: children.map(child => Child { shape: name, corners: child }) }]
}

// A plank that's n times as long as it's wide, cut across into n * n planks.
fn planks(n: Int) -> List<Shape> {
  children = List.filled_by(n * n, i => outline([(i + 1, 0), (i + 1, n), (i, n), (i, 0)], n))
  self_similar(outline([(0, 0), (n, 0), (n, 1), (0, 1)]), children)
}

// A square, cut into n * n squares.
fn squares(n: Int) -> List<Shape> {
  unit = [(0, 0), (1, 0), (1, 1), (0, 1)]
  children = List.filled_by(n * n, i => outline(unit.map(((x, y)) => (x + i % n, y + i / n)), n))
  self_similar(outline(unit), children)
}

// The same rule, with its children in another order.
fn shuffled(take shapes: List<Shape>) -> List<Shape> {
  var rng = random.new(1)
  for edit shape in shapes { rng.shuffle(edit shape.children) }
  shapes
}

fn is_accepted(shapes: [Shape]) -> Bool {
  _ = tilings.custom(shapes) catch _ { return false }
  true
}

// Checking a rule takes time in proportion to its children, whether few, many or all of them touch
// their parent's outline, and whichever come first.
fn large_rules_pass() -> List<Bool> {
  var results = List<Bool>()
  for (name, rule) in [
    ("planks", planks(15)),
    ("planks", planks(45)),
    ("planks", planks(130)),
    ("shuffled planks", shuffled(planks(130))),
    ("squares", squares(130)),
    ("shuffled squares", shuffled(squares(130))),
  ] {
    count = rule[0].children.size
    results.push(passes("{count} {name}", 1s + 300us * count, memory, () => is_accepted(rule)))
  }

  results
}

// An area is quick to add up even if each child, or each of a child's corners, has a denominator of
// its own. Neither of these rules has the right area.
fn areas_of_children_pass() -> List<Bool> {
  unit = [(0, 0), (1, 0), (1, 1), (0, 1)]
  many_children = List.filled_by(5000, i => outline(unit, 10_000 + i))
  many_corners = List.filled_by(5000, i => Point.at(i, 0).plus(Point.at(0, 1, over: 10_000 + i)))
  [("children", many_children), ("corners", List.filled(1, many_corners))].map(
    ((name, children)) => {
      passes("5000 {name} with different denominators", 1s, memory, () => {
        not is_accepted(self_similar(outline(unit), children))
      })
    }
  )
}

fn turned(take shapes: List<Shape>, turn: Point) -> List<Shape> {
  for edit shape in shapes {
    shape.corners = shape.corners.map(corner => corner.times(turn))
    for edit child in shape.children {
      child.corners = child.corners.map(corner => corner.times(turn))
    }
  }

  shapes
}

// Whether a rule that's drawn at an angle gives its usual tiles around the origin, at that angle.
fn turns_with_its_rule(shapes: [Shape], turn: Point) -> Bool {
  window = Window.around([Point.zero()])
  upright = tilings.custom(shapes) catch _ { return false }
  slanted = tilings.custom(turned(shapes, turn)) catch _ { return false }
  upright.patch(window).tiles.map(tile => tile.corners.map(corner => corner.times(turn)))
    == slanted.patch(window).tiles.map(tile => tile.corners)
}

// A point's cost may grow with the denominator of its angle, but only in proportion.
fn turned_rules_pass() -> List<Bool> {
  var results = List<Bool>()
  for (name, rule) in [
    ("pinwheel", pinwheel.shapes()),
    ("chair", built_in.chair()),
    ("kite and dart", built_in.kite_and_dart()),
  ] {
    for (parts, whole) in [(7, 360), (123, 3600), (1234, 36_000), (1, 4096)] {
      results.push(passes("{name} at {parts}/{whole} of a turn", 4s + 100us * whole, memory, () => {
        turns_with_its_rule(rule, Point.turn(parts, whole))
      }))
    }
  }

  results
}

// Whether the window has tiles, and its last one can be found again by its address.
fn has_tiles(tiling: Tiling, left: F64, bottom: F64, right: F64, top: F64) -> Bool {
  window = Window.new(left, bottom, right, top) catch _ { return false }
  tiling.patch(window).tiles.last() is some(tile) and tiling.tile(tile.address) == tile
}

// A window's sides may be any floats. A point costs about as much for each digit of its distance,
// and a side that's very nearly 0 costs little more than any other.
fn extreme_windows_pass() -> List<Bool> {
  var results = List<Bool>()
  for (name, tiling) in [
    ("kite and dart", tilings.kite_and_dart()),
    ("rhombus", tilings.rhombus()),
    ("chair", tilings.chair()),
    ("pinwheel", pinwheel.tiling()),
  ] {
    for (digits, x, y) in [
      (20, 1.0e20, -3.0e19),
      (100, -1.0e100, 0.1),
      (300, 1.0e300, 1.0e300),
      (308, 5.0e-324, -F64.max_value()),
    ] {
      results.push(passes("{name} at 10^{digits}", 2s + 50ms * digits, memory, () => {
        has_tiles(tiling, x, y, x, y)
      }))
    }

    results.push(passes("{name} from 10^-300", 4s, memory, () => {
      has_tiles(tiling, 1.0e-300, -1.0e-300, 100, 100)
    }))
  }

  results
}

// Returns a point with a step toward most of these headings, and its x as floats work it out.
fn many_steps(headings: Int) -> (Point, F64) {
  var rng = random.new(1), point = Point.zero(), x = 0.0
  for heading in 0..headings {
    length = rng.below(1000)
    point = point.plus(Point.turn(heading, headings).scaled(length))
    x += F64(length) * (tau * F64(heading) / F64(headings)).cos()
  }

  (point, x)
}

// Returns a fraction that no float can tell from 1, whose numbers have about this many digits.
fn long_one(digits: Int) -> Point {
  var power = Point.at(1, 0)
  for _ in 0..digits / 9 { power = power.scaled(999_999_937) }
  power.plus(Point.at(1, 0)).over(power) else panic("it isn't zero")
}

// A float costs about as much as a pass over its point's digits, however many steps it has, and
// whether it's large, small or zero.
fn long_points_pass() -> List<Bool> {
  var results = List<Bool>()
  for headings in [5, 101, 720, 1024, 3600] {
    (short, x) = many_steps(headings)
    for digits in [20, 400, 4000, 20_000] {
      for scale in [1.0e-30, 1.0, 1.0e30] {
        factor = float_point(scale, 0).times(long_one(digits))
        (point, level) = (short.times(factor), short.plus(short.mirrored()).times(factor))
        label = "{headings} headings of {digits} digits, times {scale}"
        results.push(passes(label, 100ms + 50us * headings * (1 + digits / 2000), memory, () => {
          5.all_below(_ => (point.x() / (x * scale) - 1.0).abs() < 1.0e-9 and level.y() == 0.0)
        }))
      }
    }
  }

  results
}

fn main() -> u8 {
  results = large_rules_pass()
    + areas_of_children_pass()
    + turned_rules_pass()
    + extreme_windows_pass()
    + long_points_pass()
  if results.has(false) { 1 } else { 0 }
}
