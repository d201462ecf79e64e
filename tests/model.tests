// Slow, plain geometry in floats, written from the spec's words. It shares no code with the
// package. In small windows near the origin, things either touch or are much further apart than
// `tolerance`.

import tilings { Point, Tile, Window }

const tolerance = 1.0e-9

data Spot { x: F64, y: F64 }
Spot is vector

fn outline(tile: Tile) -> List<Spot> { tile.corners.map(c => Spot { x: c.x(), y: c.y() }) }

// Moves a far tile to where floats can judge it.
pub fn seen_from(origin: Point, tile: Tile) -> Tile {
  Tile { ..tile, corners: tile.corners.map(corner => corner.minus(origin)) }
}

fn cross(a: Spot, b: Spot) -> F64 { a.x * b.y - a.y * b.x }

fn dot(a: Spot, b: Spot) -> F64 { a.x * b.x + a.y * b.y }

// Returns what's left of the tile inside the window, once that's been widened by `margin`.
fn clip(tile: Tile, window: Window, margin: F64) -> List<Spot> {
  var kept = outline(tile)
  kept = keep_where(kept, spot => spot.x - window.lower_left.x() + margin)
  kept = keep_where(kept, spot => spot.y - window.lower_left.y() + margin)
  kept = keep_where(kept, spot => window.upper_right.x() - spot.x + margin)
  keep_where(kept, spot => window.upper_right.y() - spot.y + margin)
}

fn keep_where(spots: [Spot], depth: fn(Spot) -> F64) -> List<Spot> {
  var kept = List<Spot>()
  for i, a in spots {
    b = spots[(i + 1) % spots.size]
    (from, to) = (depth(a), depth(b))
    if from >= 0.0 { kept.push(a) }
    if (from >= 0.0) != (to >= 0.0) { kept.push(a + (b - a) * (from / (from - to))) }
  }

  kept
}

fn area(spots: [Spot]) -> F64 {
  var sum = 0.0
  for i, a in spots {
    sum += cross(a - spots[0], spots[(i + 1) % spots.size] - spots[0])
  }

  sum.abs() / 2.0
}

pub fn touches(tile: Tile, window: Window) -> Bool { area(clip(tile, window, 1.0e-6)) > 1.0e-13 }

// Whether the parts of the tiles that are inside the window add up to its area.
pub fn cover(tiles: [Tile], window: Window) -> Bool {
  var total = 0.0
  for tile in tiles { total += area(clip(tile, window, 0.0)) }
  width = window.upper_right.x() - window.lower_left.x()
  height = window.upper_right.y() - window.lower_left.y()
  (total - width * height).abs() < tolerance
}

pub fn share_a_stretch(first: Tile, second: Tile) -> Bool {
  (mine, theirs) = (outline(first), outline(second))
  for i, a in mine {
    along = mine[(i + 1) % mine.size] - a
    for j, c in theirs {
      d = theirs[(j + 1) % theirs.size]
      if max(cross(along, c - a).abs(), cross(along, d - a).abs()) > tolerance { continue }
      (from, to) = (dot(along, c - a), dot(along, d - a))
      if min(max(from, to), dot(along, along)) - max(min(from, to), 0.0) > tolerance { return true }
    }
  }

  false
}

// Whether `outer` holds a spot that's just inside the second corner of `inner`, which is convex.
pub fn holds_start_of(outer: Tile, inner: Tile) -> Bool {
  (corners, start) = (outline(outer), outline(inner))
  spot = start[1] + (start[0] + start[2] - start[1] * 2.0) / 8.0
  var winding = 0.0
  for i, corner in corners {
    (a, b) = (corner - spot, corners[(i + 1) % corners.size] - spot)
    winding += cross(a, b).atan2(dot(a, b))
  }

  winding.abs() > 6.0
}

// Returns the area that two simple polygons have in common. Each is a sum of triangles from its
// first corner, some of which count against it.
pub fn common_area(first: [Point], second: [Point]) -> F64 {
  var total = 0.0
  theirs = fan(second)
  for (triangle, weight) in fan(first) {
    for (other, other_weight) in theirs {
      var kept = copy triangle
      for i, a in other {
        kept = keep_where(kept, spot => cross(other[(i + 1) % 3] - a, spot - a))
      }

      total += weight * other_weight * area(kept)
    }
  }

  total.abs()
}

// Returns how much of a polygon is inside an outline, and not in its holes.
pub fn area_inside(corners: [Point], outer: [Point], holes: [List<Point>]) -> F64 {
  common_area(corners, outer) - holes.map(hole => common_area(corners, hole)).sum()
}

// Returns anticlockwise triangles, with -1 for those that had to be turned over.
fn fan(corners: [Point]) -> List<(List<Spot>, F64)> {
  spots = corners.map(c => Spot { x: c.x(), y: c.y() })
  List.filled_by(spots.size - 2, i => {
    (a, b, c) = (spots[0], spots[i + 1], spots[i + 2])
    if cross(b - a, c - a) > 0.0 { ([a, b, c], 1.0) } else { ([a, c, b], -1.0) }
  })
}
