// Splits a segment where it meets the boundary of an area, and says which side of each part the
// area is on. It all goes by signs, so touching a corner or running along an edge is no special
// case.

import ../exact/point { Point }
import ./polygon
import ./segment { Segment }

// How far along a segment a point is. Both numbers are on the x axis, and `whole` is above zero.
// They aren't divided yet, since that's slow and most callers only need their order.
pub data Fraction { part: Point, whole: Point }

// A part of a segment, from where the span before it ended. The last has no `end` of its own.
pub data Span { end: Fraction?, has_area_on_left: Bool, has_area_on_right: Bool }

// How many times the boundary winds round the points just to each side of the segment.
data Depth { left: Int, right: Int }

data Crossing { at: Fraction, change: Depth }

// Whether the span is in the area, and not along its boundary.
pub fn Span.is_inside(self) -> Bool { @has_area_on_left and @has_area_on_right }

// Returns the segment's spans, in order. The boundary is made of closed loops, in any order, that
// have the area on their left.
pub fn split(segment: Segment, boundary: [read Segment]) -> List<Span> {
  // This follows the segment's line from far behind its start, where there's no area.
  var depth = Depth { left: 0, right: 0 }, crossings = List<Crossing>()
  for edge in boundary {
    (from, to) = (segment.side(edge.start), segment.side(edge.end))
    if from == to { continue }
    change = Depth { left: max(from, 0) - max(to, 0), right: min(from, 0) - min(to, 0) }
    way = (from - to).sign()  // This is 1 if the line goes in here, and -1 if it comes out.
    if way * edge.side(segment.start) >= 0 {
      depth = depth.plus(change)
    } else if way * edge.side(segment.end) > 0 {
      across = edge.vector().scaled(way)
      part = polygon.cross_product(across, edge.start.point.minus(segment.start.point))
      whole = polygon.cross_product(across, segment.vector())
      crossings.push(Crossing { at: Fraction { part, whole }, change })
    }
  }

  crossings.sort_with((a, b) => a.at.is_before(b.at))
  var spans = List<Span>()
  for i, crossing in crossings {
    if i == 0 or crossings[i - 1].at.is_before(crossing.at) { spans.push(depth.until(crossing.at)) }
    depth = depth.plus(crossing.change)
  }

  spans.push(depth.until(none))
  spans
}

fn Fraction.is_before(self, other: Fraction) -> Bool {
  @part.times(other.whole).minus(other.part.times(@whole)).x_sign() < 0
}

fn Depth.plus(self, change: Depth) -> Depth {
  Depth { left: @left + change.left, right: @right + change.right }
}

fn Depth.until(self, take end: Fraction?) -> Span {
  Span { end, has_area_on_left: @left > 0, has_area_on_right: @right > 0 }
}
