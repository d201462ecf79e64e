// Exact questions about polygons, which are lists of corners in either direction.

import ../exact/point { Point, exact_y, sum_of }

// Returns the corner at the far end of the edge that starts at corner `edge`.
pub fn edge_end(corners: [Point], edge: Size) -> read Point { corners[(edge + 1) % corners.size] }

// Returns 1 if the point is left of the line from `start` to `end`, -1 if it's right, or 0 if it's
// on the line.
pub fn side(start: Point, end: Point, point: Point) -> Int {
  end.minus(start).mirrored().times(point.minus(start)).y_sign()
}

// Orders points from left to right, and then upward.
pub fn comes_before(a: Point, b: Point) -> Bool {
  step = b.minus(a)
  (step.x_sign(), step.y_sign()) > (0, 0)
}

// Returns the area of the parallelogram that two vectors make, as a point on the x axis. It's
// negative if the second points to the right of the first.
pub fn cross_product(first: Point, second: Point) -> Point {
  exact_y(first.mirrored().times(second))
}

// Returns the area as a point on the x axis. It's negative if the corners go clockwise.
pub fn signed_area(corners: [Point]) -> Point {
  sum = sum_of(List.filled_by(corners.size, i => corners[i].mirrored().times(edge_end(corners, i))))

  // By the shoelace formula, the area is half of the sum's y coordinate.
  exact_y(sum, over: 2)
}

pub fn area(corners: [Point]) -> Point {
  signed = signed_area(corners)
  signed.scaled(signed.x_sign())
}

// Returns a simple polygon's real corners, anticlockwise from its lowest on the left.
pub fn tidied(corners: [Point]) -> List<Point> {
  var kept = List<Point>(), first = 0
  for i, corner in corners {
    before = corners[(i + corners.size - 1) % corners.size]
    if side(before, corner, edge_end(corners, i)) != 0 { kept.push(corner) }
  }

  for i, corner in kept {
    if comes_before(corner, kept[first]) { first = i }
  }

  // That corner is convex, so it tells which way they go. The area would too, but is far slower.
  var ring = kept[first..] + kept[..first]
  if side(ring[ring.size - 1], ring[0], ring[1]) < 0 { ring[1..].reverse() }
  ring
}

// Returns a simple polygon's size and shape. Two polygons have the same figure exactly when one can
// be slid and turned to cover the other, however their corners are listed.
pub fn figure(corners: [Point]) -> List<Point> {
  real = tidied(corners)
  vectors = List.filled_by(real.size, edge => edge_end(real, edge).minus(real[edge]))

  // Each edge gives its length squared, and then a point whose angle is the turn to the next edge.
  var measures = List<Point>()
  for edge, vector in vectors {
    measures.push(vector.mirrored().times(vector))
    measures.push(vector.mirrored().times(edge_end(vectors, edge)))
  }

  // Of the edges that the list could start from, this picks the one that makes it sort first.
  var least = copy measures
  for start in 2..measures.size by 2 {
    other = measures[start..] + measures[..start]
    if sorts_before(other, least) { least = other }
  }

  least
}

fn sorts_before(first: [Point], second: [Point]) -> Bool {
  for i, point in first {
    if point != second[i] { return comes_before(point, second[i]) }
  }

  false
}

// Whether the outline encloses one region, and never touches itself. A straight corner is allowed.
pub fn is_simple(corners: [Point]) -> Bool {
  if corners.size < 3 or Set.of(corners).size < corners.size { return false }
  for edge, start in corners {
    end = edge_end(corners, edge)
    for other, corner in corners {
      if corner != start and corner != end and is_between(start, end, corner) { return false }
      if other < edge and segments_cross(start, end, corner, edge_end(corners, other)) {
        return false
      }
    }
  }

  true
}

// Whether a point is inside a simple polygon. The point mustn't be on the outline.
pub fn encloses(corners: [Point], point: Point) -> Bool {
  is_above = corners.map(corner => corner.minus(point).y_sign() > 0)
  var is_inside = false
  for edge, start in corners {
    rises = is_above[(edge + 1) % corners.size]
    if is_above[edge] != rises and (side(start, edge_end(corners, edge), point) > 0) == rises {
      is_inside = not is_inside
    }
  }

  is_inside
}

// Whether two outlines have a point in common, given that they don't cross.
pub fn outlines_meet(first: [Point], second: [Point]) -> Bool {
  first.any(corner => is_on_outline(second, corner))
    or second.any(corner => is_on_outline(first, corner))
}

pub fn is_on_outline(corners: [Point], point: Point) -> Bool {
  corners.size.any_below(edge => is_between(corners[edge], edge_end(corners, edge), point))
}

// Whether the point is on the segment, which includes its ends.
pub fn is_between(start: Point, end: Point, point: Point) -> Bool {
  product = start.minus(point).mirrored().times(end.minus(point))
  product.y_sign() == 0 and product.x_sign() <= 0
}

// Whether the segment from a to b and the one from c to d pass through each other.
fn segments_cross(a: Point, b: Point, c: Point, d: Point) -> Bool {
  side(a, b, c) * side(a, b, d) < 0 and side(c, d, a) * side(c, d, b) < 0
}
