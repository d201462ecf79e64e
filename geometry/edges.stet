// How the edges of several simple polygons lie against each other.

import ../exact/point { Point }
import ./polygon

// Whether the parts cover the whole, with no gap, no overlap and nothing sticking out.
//
// That's so exactly when every stretch of edge cancels out, if the parts are traced one way round
// and the whole the other. And edges along a line cancel when as many start as end at each point.
pub fn fill_exactly(parts: [List<Point>], whole: [Point]) -> Bool {
  var balance = Map<(Point, Point), Int>()
  trace_outline(edit balance, whole, -1)
  for part in parts { trace_outline(edit balance, part, 1) }
  balance.all((_, count) => count == 0)
}

// Counts the edges that start at each point, less those that end there, separately for each slope.
fn trace_outline(edit balance: Map<(Point, Point), Int>, corners: [Point], way: Int) {
  weight = way * polygon.signed_area(corners).x_sign()
  for edge, start in corners {
    end = polygon.edge_end(corners, edge)
    slope = slope_of(end.minus(start))
    balance.get_or_insert((slope, start), 0) += weight
    balance.get_or_insert((slope, copy end), 0) -= weight
  }
}

// Returns the unit vector at twice the angle, which is equal for two vectors just if they're
// parallel. Unlike the unit vector at the angle itself, it takes no square root.
fn slope_of(vector: Point) -> Point {
  vector.over(vector.mirrored()) else panic("an edge has some length")
}
