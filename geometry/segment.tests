import ../exact/samples { Sample, hairs, offsets }

fn between(start: Point, end: Point, anchor: Point = Point.zero()) -> Segment {
  Segment { start: Mark.new(start, anchor), end: Mark.new(end, anchor) }
}

// Sizes at which floats, or their products, are ordinary, too large and too small.
fn scales() -> List<Point> {
  sizes = [1.0, 1.0e154, 1.0e308, 1.0e-160, 5.0e-324]
  sizes.map(size => Point.from_floats(size, 0) else panic("it's finite"))
}

test "a mark's side is its point's" (a: Sample, b: Sample, c: Sample, anchor: Sample) {
  found = between(a.point(), b.point(), anchor.point()).side(Mark.new(c.point(), anchor.point()))
  expect found == polygon.side(a.point(), b.point(), c.point())
}

test "a hair decides the side, at any size and any distance from the anchor" {
  (scale, anchor) = (each(scales()), each(offsets()))
  along = Point.at(7, 3, over: 11).times(scale)
  line = between(along, along.scaled(10), anchor)
  for gap in hairs() {
    for way in [-1, 0, 1] {
      mark = Mark.new(along.scaled(17, 3).plus(gap.times(Point.at(0, way)).times(scale)), anchor)
      expect line.side(mark) == way and line.has(mark) == (way == 0)
    }
  }
}

test "a segment has its ends, and nothing beyond them" {
  line = between(Point.at(0, 0), Point.at(2, 4))
  step = each(-1..=3)
  expect line.has(Mark.new(Point.at(step, 2 * step), Point.zero())) == (0 <= step <= 2)
}

test "segments that only touch don't cross" {
  (level, top) = (between(Point.at(0, 0), Point.at(4, 0)), each(-1, 0, 1))
  upright = between(Point.at(1, -2), Point.at(1, top))
  expect level.crosses(upright) == (top > 0) and upright.crosses(level) == (top > 0)
}

test "bounds are apart only if their segments are" {
  (scale, anchor, turn) = (each(scales()), each(offsets()), Point.turn(each(0..4), 4))
  shared = Point.at(1, 0, over: 3).times(turn).times(scale)
  first = between(Point.zero(), shared, anchor).bounds()
  expect not first.is_apart_from(between(shared, shared.scaled(9), anchor).bounds())
  expect between(turn, turn.scaled(2))
    .bounds()
    .is_apart_from(between(turn.scaled(3), turn.scaled(4)).bounds())
}
