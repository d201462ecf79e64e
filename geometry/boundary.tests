import ../exact/samples { offsets }
import ./grid { box, outline }
import ./polygon

type Coordinate = Int where 0 <= it <= 4
type Corners = List<(Coordinate, Coordinate)> where 3 <= it.size <= 7

test "an outline meets itself just if it isn't simple" (given: Corners) {
  var corners = List<Point>()
  for (x, y) in given { corners.push_unique(Point.at(x, y)) }
  if corners.size < 3 { return }
  expect Boundary.new([corners]).meeting() == if polygon.is_simple(corners) { none } else { (0, 0) }
}

// A saw with 50 teeth, and a clockwise square under each one.
fn saw() -> List<List<Point>> {
  teeth = List.filled_by(101, i => (200 - 2 * i, 4 + 4 * (i % 2)))
  [outline([(0, 0), (200, 0)] + teeth)]
    + List.filled_by(50, i => box(4 * i + 1, 1, 4 * i + 3, 3).reversed())
}

test "two outlines that touch or cross are found among many" {
  expect Boundary.new(saw()).meeting() is none
  (tooth, tip) = (each(0, 17, 49), each(5, 6))
  spike = outline([(8 * tooth + 4, tip), (8 * tooth + 3, 8), (8 * tooth + 5, 8)], over: 2)
  expect Boundary.new(saw() + [spike]).meeting() == (tooth + 1, 51)
}

test "a segment is split by the edges near it as it is by all of them" (
  x: u8,
  y: Coordinate,
  across: Coordinate,
  up: Coordinate,
) {
  (start, end) = (Point.at(x, 2 * y), Point.at(Int(x) + across + 1, 2 * up))
  boundary = Boundary.new(saw())
  all = saw().flat_map(corners => boundary.edges_of(corners))
  expected = spans.split(boundary.edges_of([start, end])[0], all.map(edge => edge))
  expect boundary.split(start, end) == expected
}

test "few edges are near a small square, however far it is from the origin" {
  (offset, x) = (each(offsets()), each(0, 77, 198))
  boundary = Boundary.new(saw().map(corners => corners.map(corner => corner.plus(offset))))
  square = boundary.edges_of(box(x, 2, x + 1, 5).map(corner => corner.plus(offset)))
  expect boundary.near(square).size < 20
}
