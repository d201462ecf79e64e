// An SVG picture of a part of the plane.

import markup
import tilings { Point, Window }

const width = 900.0

// `scale` is in pixels for each unit of the plane.
pub type Picture { lower_left: Point, units_high: F64, scale: F64 }

// Makes a picture that just holds the window, which needs some width.
pub fn Picture.new(window: Window) -> Picture {
  size = window.upper_right.minus(window.lower_left)
  Picture { lower_left: window.lower_left, units_high: size.y(), scale: width / size.x() }
}

// Puts the picture's frame around these elements.
pub fn Picture.svg(self, elements: [Html]) -> Html {
  """
    <svg xmlns="http://www.w3.org/2000/svg" width="{width}" height="{@units_high * @scale}">
    <g stroke="#22313a" stroke-linejoin="round">{elements}</g>
    </svg>
    """
}

// Returns an SVG path. Holes go the other way round from outlines, so they're left unfilled.
pub fn Picture.path(self, rings: [List<Point>]) -> Text {
  rings.map(ring => "M{@pixels(ring)}Z").join(" ")
}

// Subtracting before rounding keeps the picture sharp, however far it is from the origin.
pub fn Picture.pixels(self, points: [Point]) -> Text {
  pairs = points.map(point => {
    offset = point.minus(@lower_left)
    "{(offset.x() * @scale).to_fixed(2)},{((@units_high - offset.y()) * @scale).to_fixed(2)}"
  })

  pairs.join(" ")
}
