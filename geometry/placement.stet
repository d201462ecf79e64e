// Ways to put a copy of a shape somewhere: turned, scaled, moved and perhaps mirrored.

import ../exact/point { Point }

// Mirrors a point in the x axis if `is_mirrored`, multiplies it by `factor`, and adds `origin`.
pub data Placement { is_mirrored: Bool, factor: Point, origin: Point }

pub fn Placement.in_place() -> Placement {
  Placement { is_mirrored: false, factor: Point.at(1, 0), origin: Point.zero() }
}

// Returns the placement that takes each of a simple polygon's corners to the matching one of `to`,
// or none if `to` isn't a copy of it.
pub fn Placement.matching(from: [Point], to: [Point]) -> Placement? {
  claim if result is some(found) { found.place_all(from) == to }

  if to.size != from.size or to[0] == to[1] { return none }
  for is_mirrored in [false, true] {
    start = mirror_if(is_mirrored, from[0])
    factor = try to[1].minus(to[0]).over(mirror_if(is_mirrored, from[1]).minus(start))
    placement = Placement { is_mirrored, factor, origin: to[0].minus(start.times(factor)) }
    if placement.place_all(from) == to { return placement }
  }

  none
}

// Returns the reflection in the line through two different points.
pub fn Placement.reflection(a: Point, b: Point) -> Placement {
  factor = b.minus(a).over(b.minus(a).mirrored()) else panic("the points are different")
  Placement { is_mirrored: true, factor, origin: a.minus(a.mirrored().times(factor)) }
}

pub fn Placement.place(self, point: Point) -> Point {
  mirror_if(@is_mirrored, point).times(@factor).plus(@origin)
}

pub fn Placement.place_all(self, points: [Point]) -> List<Point> {
  points.map(point => @place(point))
}

// Returns the placement that applies `inner` first, and then this one.
pub fn Placement.after(self, inner: Placement) -> Placement {
  Placement {
    is_mirrored: @is_mirrored != inner.is_mirrored,
    factor: mirror_if(@is_mirrored, inner.factor).times(@factor),
    origin: @place(inner.origin),
  }
}

pub fn Placement.inverse(self) -> Placement {
  reciprocal = Point.at(1, 0).over(@factor) else panic("no shape is shrunk to a point")
  Placement {
    is_mirrored: @is_mirrored,
    factor: mirror_if(@is_mirrored, reciprocal),
    origin: mirror_if(@is_mirrored, @origin.times(reciprocal)).negated(),
  }
}

// Returns what areas are multiplied by, as a point on the x axis.
pub fn Placement.area_scale(self) -> Point { @factor.times(@factor.mirrored()) }

fn mirror_if(is_mirrored: Bool, point: Point) -> Point {
  if is_mirrored { point.mirrored() } else { point }
}
