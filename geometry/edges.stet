// How the edges of several simple polygons lie against each other.

part twins

import ../exact/point { Point, doubled_y }
import ./polygon

// The edge that starts at this corner of this polygon.
pub data Edge { polygon: Size, corner: Size }

// An edge whose line has been turned to be level, so that `left` and `right` differ only in x.
data LevelEdge { edge: Edge, left: Point, right: Point }

// Returns each pair of edges that have more than a point in common, once. The polygons' insides
// mustn't overlap.
pub fn overlapping(polygons: [List<Point>]) -> List<(Edge, Edge)> {
  claim every a: Edge {
    every b: Edge {
      if are_twins(polygons, a, b) { result.has((a, b)) or result.has((b, a)) }
    }
  }

  // Most edges have the same two ends as one other, and then no third edge can overlap them.
  (pairs, unmatched) = match_ends(polygons)
  var lines = Lines {}
  for edge in unmatched {
    corners = polygons[edge.polygon]
    lines.add(edge, corners[edge.corner], polygon.edge_end(corners, edge.corner))
  }

  pairs + lines.overlapping()
}

// Edges, grouped by the line that they lie on. Multiplying by a "leveler" makes a line level, and
// parallel lines all use the same one. So a line is known by its leveler and its height after that.
type Lines {
  by_line: Map<(Point, Point), List<LevelEdge>> = Map(),
  leveler_by_slope: Map<Point, Point> = Map(),
  leveler_by_vector: Map<Point, Point> = Map(),  // This saves the division that a slope takes.
}

fn Lines.add(edit self, edge: Edge, start: Point, end: Point) {
  leveler = @leveler(end.minus(start))
  (from, to) = (start.times(leveler), end.times(leveler))
  line = (leveler, doubled_y(from))
  leveled = if is_left_of(from, to) {
    LevelEdge { edge, left: from, right: to }
  } else {
    LevelEdge { edge, left: to, right: from }
  }

  @by_line.get_or_insert(line, []).push(leveled)
}

fn Lines.overlapping(edit self) -> List<(Edge, Edge)> {
  var pairs = List<(Edge, Edge)>()
  for _, edit on_line in @by_line {
    on_line.sort_with((a, b) => is_left_of(a.left, b.left))
    for i, leveled in on_line {
      for later in on_line[i + 1..] {
        if not is_left_of(later.left, leveled.right) { break }
        pairs.push((leveled.edge, later.edge))
      }
    }
  }

  pairs
}

fn Lines.leveler(edit self, vector: Point) -> Point {
  if @leveler_by_vector.get(vector) is some(known) { return known }
  leveler = @leveler_by_slope.get_or_insert(slope_of(vector), vector.mirrored())
  @leveler_by_vector[vector] = leveler
  leveler
}

fn is_left_of(a: Point, b: Point) -> Bool { a.minus(b).x_sign() < 0 }

// Whether the parts cover the whole, with no gap, no overlap and nothing sticking out.
//
// That's so exactly when every stretch of edge cancels out, if the parts are traced one way round
// and the whole the other. And edges along a line cancel when as many start as end at each point.
pub fn fill_exactly(parts: [List<Point>], whole: [Point]) -> Bool {
  var balance = Map<(Point, Point), Int>()
  trace_outline(edit balance, whole, -1)
  for part in parts { trace_outline(edit balance, part, 1) }
  balance.all((_, count) => count == 0)
}

// Counts the edges that start at each point, less those that end there, separately for each slope.
fn trace_outline(edit balance: Map<(Point, Point), Int>, corners: [Point], way: Int) {
  weight = way * polygon.signed_area(corners).x_sign()
  for edge, start in corners {
    end = polygon.edge_end(corners, edge)
    slope = slope_of(end.minus(start))
    balance.get_or_insert((slope, start), 0) += weight
    balance.get_or_insert((slope, copy end), 0) -= weight
  }
}

// Returns the unit vector at twice the angle, which is equal for two vectors just if they're
// parallel. Unlike the unit vector at the angle itself, it takes no square root.
fn slope_of(vector: Point) -> Point {
  vector.over(vector.mirrored()) else panic("an edge has some length")
}
