// Segments whose ends carry floats as well as exact points. The floats settle the questions that
// aren't close, which is most of them, and never change an answer.

import ../exact/point { Point, coordinate_error }
import ./polygon

// A point, which is within `error` of (x, y) as it's seen from an anchor. Measuring from nearby
// keeps the floats useful far from the origin. Only marks with the same anchor can be compared.
pub type Mark { pub readonly point: Point, x: F64, y: F64, error: F64 }

pub data Segment { start: Mark, end: Mark }

// An upright rectangle that's sure to hold some marks.
pub data Bounds { left: F64, bottom: F64, right: F64, top: F64 }

// The factor leaves room for rounding in the sums that a mark's floats go into.
const relative_error = 10.0 * coordinate_error

// The square of this is more than a product can lose by being too small for a float.
const least_error = 1.0e-150

pub fn Mark.new(take point: Point, anchor: Point) -> Mark {
  offset = point.minus(anchor)
  (x, y) = (offset.x(), offset.y())
  error = (x.abs() + y.abs()) * relative_error + least_error
  if error.is_finite() { Mark { point, x, y, error } } else { Mark { point, x: 0, y: 0, error } }
}

// Returns a polygon's edges in the order of its corners, with their ends marked from this anchor.
pub fn marked_edges(corners: [Point], anchor: Point) -> List<Segment> {
  marks = corners.map(corner => Mark.new(corner, anchor))
  List.filled_by(marks.size, i => Segment { start: marks[i], end: marks[(i + 1) % marks.size] })
}

pub fn Segment.vector(self) -> Point { @end.point.minus(@start.point) }

// Returns 1 if the mark is left of this segment's line, -1 if it's right, or 0 if it's on the line.
pub fn Segment.side(self, mark: Mark) -> Int {
  (along_x, along_y) = (@end.x - @start.x, @end.y - @start.y)
  (out_x, out_y) = (mark.x - @start.x, mark.y - @start.y)
  product = along_x * out_y - along_y * out_x

  // Each of the four differences is off by less than `error`, and is multiplied by another.
  error = @start.error + @end.error + mark.error
  doubt = error * (along_x.abs() + along_y.abs() + out_x.abs() + out_y.abs() + 2.0 * error)
  if product.is_finite() and product.abs() > doubt {
    return if product > 0.0 { 1 } else { -1 }
  }

  polygon.side(@start.point, @end.point, mark.point)
}

// Whether the mark is on this segment, which includes its ends.
pub fn Segment.has(self, mark: Mark) -> Bool {
  @side(mark) == 0 and polygon.is_between(@start.point, @end.point, mark.point)
}

// Whether the segments pass through each other.
pub fn Segment.crosses(self, other: Segment) -> Bool {
  @side(other.start) * @side(other.end) < 0 and other.side(@start) * other.side(@end) < 0
}

pub fn Segment.bounds(self) -> Bounds { @start.bounds().joined(@end.bounds()) }

fn Mark.bounds(self) -> Bounds {
  Bounds { left: @x - @error, bottom: @y - @error, right: @x + @error, top: @y + @error }
}

pub fn Bounds.joined(self, other: Bounds) -> Bounds {
  Bounds {
    left: min(@left, other.left),
    bottom: min(@bottom, other.bottom),
    right: max(@right, other.right),
    top: max(@top, other.top),
  }
}

pub fn Bounds.is_apart_from(self, other: Bounds) -> Bool {
  @right < other.left or other.right < @left or @top < other.bottom or other.top < @bottom
}
