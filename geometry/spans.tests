import ./grid { ell, outline }
import ./segment { marked_edges }

fn split_by_ell(start: (Int, Int), end: (Int, Int)) -> List<Span> {
  edges = marked_edges(ell(), Point.zero())
  split(marked_edges(outline([start, end]), Point.zero())[0], edges.map(edge => edge))
}

// Gives each span's sides, and how many twelfths of the way along it ends.
fn describe(spans: [Span]) -> List<(Bool, Bool, Point)> {
  spans.map(span => {
    end = span.end else Fraction { part: Point.at(1, 0), whole: Point.at(1, 0) }
    twelfths = end.part.scaled(12).over(end.whole) else panic("a whole is above zero")
    (span.has_area_on_left, span.has_area_on_right, twelfths)
  })
}

fn at(twelfths: Int) -> Point { Point.at(twelfths, 0) }

test "a segment is split where it goes in and out" {
  expect describe(split_by_ell((-1, 1), (5, 1)))
    == [(false, false, at(2)), (true, true, at(10)), (false, false, at(12))]
  expect describe(split_by_ell((1, 1), (3, 1))) == [(true, true, at(12))]
}

test "along an edge, the area is on one side" {
  expect describe(split_by_ell((0, 2), (6, 2)))
    == [(true, true, at(4)), (false, true, at(8)), (false, false, at(12))]
  expect describe(split_by_ell((0, 0), (4, 0))) == [(true, false, at(12))]
}

test "a segment is split once where a corner touches it" {
  expect describe(split_by_ell((3, 1), (1, 3))) == [(true, true, at(6)), (true, true, at(12))]
  expect describe(split_by_ell((-1, 1), (2, -2))) == [(false, false, at(4)), (false, false, at(12))]
}

type Coordinate = Int where -1 <= it <= 5

test "each span's sides agree with points just beside it" (
  xs: [Coordinate; 2],
  ys: [Coordinate; 2],
) {
  (start, end) = (Point.at(xs[0], ys[0]), Point.at(xs[1], ys[1]))
  if start == end { return }
  var from = Point.zero()
  for (has_left, has_right, to) in describe(split_by_ell((xs[0], ys[0]), (xs[1], ys[1]))) {
    expect to.minus(from).x_sign() > 0
    for hundredths in [1, 50, 99] {
      along = from.plus(to.minus(from).scaled(hundredths, 100)).scaled(1, 12)
      for (way, has_area) in [(1, has_left), (-1, has_right)] {
        beside = along.plus(Point.at(0, way, over: 1 << 30)).times(end.minus(start)).plus(start)
        expect polygon.encloses(ell(), beside) == has_area
      }
    }

    from = to
  }
}
