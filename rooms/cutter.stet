// Cuts tiles to fit a room.
//
// What a tile keeps is bounded by the stretches of its edges that have floor on their inner side,
// and the stretches of wall that are inside it. Those are found first, and then joined into loops.
//
// Where a wall crosses an edge at a fine angle, the point can have thousands of steps. So nothing
// here divides by such a point or multiplies two of them, and the given lines are used instead.

import ../exact/point { Point, reducing_factor, sum_of }
import ../geometry/boundary { Boundary }
import ../geometry/polygon
import ../geometry/segment { Segment }
import ../geometry/spans { Span }
import ./room { Room }

// A connected part of a tile. The outline goes anticlockwise, and the holes go clockwise. None of
// them touches itself or has a straight corner, but a hole may touch the outline at a point.
pub data Piece { outline: List<Point>, holes: List<List<Point>> }

// What's left of a tile in the room. The numbers are points on the x axis.
pub data Kept { pieces: List<Piece>, area: Point, share: Point }

// Division is slow, and a floor's divisors repeat, so a Cutter remembers their reciprocals.
pub type Cutter { room: read Room, reciprocals: Map<Point, Point> }

// A part of `line`, which is a wall or a tile's edge. What's kept is on its left.
type Stretch { start: Point, end: Point, line: read Segment, is_wall: Bool }

pub fn Cutter.new(room: Room) -> Cutter { Cutter { room, reciprocals: Map() } }

// Cuts the polygon with these corners, which is all or part of `tile`. Either may go round either
// way. The share is of the whole tile.
pub fn Cutter.cut(edit self, corners: [Point], tile: [Point]) -> Kept {
  room = @room
  edges = room.anticlockwise_edges(corners)
  walls = room.walls.near(edges)
  var stretches = List<Stretch>()
  for edge in edges {
    for (start, end) in @ends_where(edge, walls, span => span.has_area_on_left) {
      stretches.push(Stretch { start, end, line: edge, is_wall: false })
    }
  }

  outline: List<read Segment> = edges.map(edge => edge)
  for wall in walls {
    for (start, end) in @ends_where(wall, outline, span => span.is_inside()) {
      stretches.push(Stretch { start, end, line: wall, is_wall: true })
    }
  }

  var outlines = List<List<Point>>(), holes = List<List<Point>>(), areas = List<Point>()
  for ring in rings_of(stretches) {
    enclosed = signed_area(ring)
    areas.push(enclosed)

    // Only a hole in the room can leave a hole in a piece.
    if ring.all(stretch => stretch.is_wall) and enclosed.x_sign() < 0 {
      holes.push(corners_of(ring))
    } else {
      outlines.push(corners_of(ring))
    }
  }

  area = sum_of(areas)
  Kept { pieces: pieces_of(outlines, holes), area, share: @divide(area, polygon.area(tile)) }
}

// Returns the ends of each of the line's spans that's wanted.
fn Cutter.ends_where(
  edit self,
  line: Segment,
  boundary: [read Segment],
  is_wanted: fn(Span) -> Bool,
) -> List<(Point, Point)> {
  var found = List<(Point, Point)>(), start = copy line.start.point
  for span in spans.split(line, boundary) {
    end = if span.end is some(at) {
      line.start.point.plus(@divide(line.vector().times(at.part), at.whole))
    } else {
      copy line.end.point
    }

    if is_wanted(span) { found.push((start, end)) }
    start = end
  }

  found
}

// The divisor is reduced first. Then parallel walls share a reciprocal whatever their lengths, and
// at a fine angle those lengths aren't raised to a power in the thousands on the way to it.
fn Cutter.divide(edit self, dividend: Point, divisor: Point) -> Point {
  factor = reducing_factor(divisor)
  reduced = divisor.times(factor)
  dividend.times(factor).times(@reciprocals.get_or_insert_by(reduced, () => {
    Point.at(1, 0).over(reduced) else panic("the divisor is above zero")
  }))
}

// Joins the stretches into loops that don't touch themselves.
//
// Two stretches can start at one point, where a wall touches an edge. The tile then keeps two
// wedges there, and each has the wall on one side and the edge on the other. So going from one
// kind of line to the other whenever possible keeps to one piece.
fn rings_of(stretches: [Stretch]) -> List<List<read Stretch>> {
  var starting = Map<(Point, Bool), Size>()
  for i, stretch in stretches { starting[(copy stretch.start, stretch.is_wall)] = i }

  var rings = List<List<read Stretch>>(), is_used = List.filled(stretches.size, false)
  for first in 0..stretches.size {
    var path = List<read Stretch>(), position = Map<Point, Size>(), next = first
    while not is_used[next] {
      is_used[next] = true
      stretch = stretches[next]
      position[stretch.start] = path.size
      path.push(stretch)

      // If a hole touches its piece's outline, the path goes round it and returns to that point.
      if position.get(stretch.end) is some(start) { rings.push(path.split_off(start)) }
      next = starting.get((copy stretch.end, not stretch.is_wall))
        else starting.get((copy stretch.end, stretch.is_wall))
        else panic("a stretch starts wherever one ends")
    }
  }

  rings
}

// Leaves out the corners where the ring goes straight on.
fn corners_of(ring: [read Stretch]) -> List<Point> {
  var corners = List<Point>()
  for i, stretch in ring {
    before = ring[(i + ring.size - 1) % ring.size]
    if before.line.side(stretch.line.start) != 0 or before.line.side(stretch.line.end) != 0 {
      corners.push(stretch.start)
    }
  }

  corners
}

// This is the shoelace formula, in which any point on a stretch's line can stand for its start.
fn signed_area(ring: [read Stretch]) -> Point {
  terms = ring.map(stretch => {
    polygon.cross_product(stretch.line.start.point, stretch.end.minus(stretch.start))
  })

  sum_of(terms).scaled(1, 2)
}

// Gives each hole to the outline that's around it.
fn pieces_of(take outlines: List<List<Point>>, take holes: List<List<Point>>) -> List<Piece> {
  if outlines.size == 1 { return [Piece { outline: outlines.remove(0), holes }] }
  var pieces = outlines.map(outline => Piece { outline, holes: [] })
  if holes.is_empty() { return pieces }
  boundary = Boundary.new(outlines)
  for hole in take holes {
    owner = boundary.outline_around(hole[0], hole[1]) else panic("a hole is in a piece")
    pieces[owner].holes.push(hole)
  }

  pieces
}
