import ../exact/samples { hairs, offsets }
import ./grid { box, ell, outline }

test "areas are exact, in either direction" {
  expect signed_area(ell()) == Point.at(12, 0)
  expect signed_area(ell().reversed()) == Point.at(-12, 0)
  expect area(ell().reversed()) == Point.at(12, 0)
  expect area(List.filled_by(12, corner => Point.turn(corner, 12))) == Point.at(3, 0)
}

test "a simple outline may be concave, or have a straight corner" {
  expect is_simple(ell()) and is_simple(ell().reversed())
  expect is_simple(outline([(0, 0), (1, 0), (2, 0), (0, 1)]))
}

test "an outline that touches itself or encloses nothing isn't simple" {
  expect not is_simple([])
  expect not is_simple(outline([(0, 0), (1, 0)]))
  expect not is_simple(outline([(0, 0), (1, 0), (2, 0)]))
  expect not is_simple(outline([(0, 0), (1, 0), (0, 1), (0, 0)]))
  expect not is_simple(outline([(0, 0), (2, 2), (2, 0), (0, 2)]))
  expect not is_simple(outline([(0, 0), (4, 0), (4, 2), (2, 0), (0, 2)]))
  expect not is_simple(outline([(0, 0), (4, 0), (2, 0), (0, 2)]))
}

test "a hair decides whether a notch cuts an outline in two" {
  (offset, lift, way) = (each(offsets()), each(hairs()).times(Point.at(0, 1)), each(-1, 0, 1))
  var corners = outline([(0, 0), (4, 0), (4, 2), (2, 0), (0, 2)]).map(corner => corner.plus(offset))
  corners[3] = corners[3].plus(lift.scaled(way))
  expect is_simple(corners) == (way > 0)
}

test "points are placed inside or outside, even when level with a corner" {
  corners = each(ell(), ell().reversed())
  for x in -1..=5 by 2 {
    for y in [-1, 1, 3, 5] {
      expect encloses(corners, Point.at(x, y)) == (min(x, y) == 1 and max(x, y) < 4)
    }
  }

  expect encloses(corners, Point.at(1, 2))
  expect not encloses(corners, Point.at(-1, 2)) and not encloses(corners, Point.at(-1, 0))
}

test "outlines meet at a corner of either one" {
  expect outlines_meet(ell(), box(0, 1, 1, 2))
  expect outlines_meet(ell(), outline([(3, 1), (1, 3), (1, 1)]))
  expect not outlines_meet(ell(), box(1, 1, 2, 2, over: 2))
}

test "a tidied outline goes anticlockwise from its first corner" (given: [(i8, i8); 7]) {
  var corners = outline([(-2, -2), (2, -1), (0, 2)])
  for i, (x, y) in given {
    var grown = copy corners
    grown.insert(i % corners.size, Point.at(x % 4, y % 4))
    if is_simple(grown) { corners = grown }
  }

  ring = tidied(corners)
  expect signed_area(ring) == area(corners) and tidied(corners.reversed()) == ring
  expect ring[1..].all(corner => comes_before(ring[0], corner))
}

test "a figure doesn't depend on where an outline is, or how it's listed" {
  (turn, start) = (each(Point.at(1, 0), Point.at(-3, 4, over: 5), Point.turn(3, 7)), each(0..7))
  moved = (ell() + [Point.at(0, 1)]).map(corner => corner.times(turn).plus(Point.at(9, -2)))
  listed = moved[start..] + moved[..start]
  expect figure(each(listed, listed.reversed())) == figure(ell())
}

test "outlines that differ in size or shape have different figures" {
  outlines = [
    box(0, 0, 5, 5),
    box(0, 0, 5, 5, over: 2),
    box(0, 0, 1, 25),                           // It has the square's angles and area.
    outline([(0, 0), (5, 0), (8, 4), (3, 4)]),  // It has the square's sides.
    outline([(0, 0), (5, 0), (5, 5)]),
    outline([(0, 0), (4, 0), (4, 4), (2, 5), (0, 4)]),
    outline([(0, 0), (4, 0), (4, 4), (2, 3), (0, 4)]),  // Its roof is pushed in.
    outline([(0, 0), (5, 0), (5, 5)]) + [Point.at(0, 5).plus(each(hairs()))],
  ]

  expect Set.of(outlines.map(corners => figure(corners))).size == outlines.size
}
