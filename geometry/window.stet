// The part of the plane that a caller wants to see.

import ../exact/point { Point, doubled_y }
import ./contact as contacts { Contact }
import ./polygon

// An upright rectangle, which includes its sides. It may be as thin as a line or a point.
pub type Window { pub readonly lower_left: Point, pub readonly upper_right: Point }

pub type WindowError = not_finite | inside_out

pub WindowError is Shown {
  fn text(self) -> Text {
    match self {
      :not_finite => "a window's sides have to be finite numbers"
      :inside_out => "a window needs left <= right and bottom <= top"
    }
  }
}

// Makes the window with exactly these sides. The y axis points up.
pub fn Window.new(left: F64, bottom: F64, right: F64, top: F64) -> Window fails WindowError {
  lower_left = Point.from_floats(left, bottom) else fail :not_finite
  upper_right = Point.from_floats(right, top) else fail :not_finite
  if left > right or bottom > top { fail :inside_out }
  Window { lower_left, upper_right }
}

// Makes the smallest window that holds all the points.
pub fn Window.around(points: [Point]) -> Window {
  require not points.is_empty()

  var left = 0, bottom = 0, right = 0, top = 0
  for i, point in points {
    if point.minus(points[left]).x_sign() < 0 { left = i }
    if point.minus(points[bottom]).y_sign() < 0 { bottom = i }
    if point.minus(points[right]).x_sign() > 0 { right = i }
    if point.minus(points[top]).y_sign() > 0 { top = i }
  }

  Window {
    lower_left: level_with(points[left], points[bottom]),
    upper_right: level_with(points[right], points[top]),
  }
}

// Says where a polygon is in relation to the window. A single point in common counts as touching.
pub fn contact(window: Window, corners: [Point]) -> Contact {
  zones = corners.map(corner => window.sides_passed(corner))
  if zones.all(zone => zone == 0) { return :within }
  if zones.has(0) { return :partial }
  if [u8(1), 2, 4, 8].any(side => zones.all(zone => (zone & side) != 0)) { return :apart }

  // An edge misses the window if a side of the window separates them, or the edge's own line does.
  for edge, start in corners {
    if (zones[edge] & zones[(edge + 1) % corners.size]) == 0
        and window.meets_line(start, polygon.edge_end(corners, edge)) {
      return :partial
    }
  }

  if polygon.encloses(corners, window.lower_left) { :surrounding } else { :apart }
}

// Returns a bit for each side of the window that the point lies beyond.
fn Window.sides_passed(self, point: Point) -> u8 {
  (low, high) = (point.minus(@lower_left), point.minus(@upper_right))
  across: u8 = if low.x_sign() < 0 { 1 } else if high.x_sign() > 0 { 2 } else { 0 }
  upward: u8 = if low.y_sign() < 0 { 4 } else if high.y_sign() > 0 { 8 } else { 0 }
  across | upward
}

// A line that meets the window meets one of its diagonals.
fn Window.meets_line(self, start: Point, end: Point) -> Bool {
  if separates(start, end, @lower_left, @upper_right) { return true }
  upper_left = level_with(@lower_left, @upper_right)
  lower_right = level_with(@upper_right, @lower_left)
  separates(start, end, upper_left, lower_right)
}

// Whether the line from `start` to `end` passes between two points, or through one.
fn separates(start: Point, end: Point, first: Point, second: Point) -> Bool {
  polygon.side(start, end, first) * polygon.side(start, end, second) <= 0
}

// Moves the point straight up or down, until it has the other's y.
fn level_with(point: Point, other: Point) -> Point {
  point.plus(doubled_y(other.minus(point)).scaled(1, 2))
}
