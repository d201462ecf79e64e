// The place where a floor is to be laid.

import ../exact/point { Point }
import ../geometry/boundary { Boundary }
import ../geometry/contact as contacts { Contact }
import ../geometry/polygon
import ../geometry/segment { Segment }
import ../geometry/spans

// An outline, with holes for columns and pipes. However they were given, the outline goes
// anticlockwise and the holes clockwise, so the floor is on the left of every wall.
pub type Room {
  pub readonly outline: List<Point>,
  pub readonly holes: List<List<Point>>,
  internal readonly walls: Boundary,
}

// Why a room was refused. A Size is the position of a hole, from 0.
pub type RoomError =
  | outline_has_too_few_corners
  | outline_touches_itself
  | hole_has_too_few_corners(Size)
  | hole_touches_itself(Size)
  | hole_not_inside(Size)
  | holes_meet(Size, Size)
  | holes_nested(Size, Size)

pub RoomError is Shown {
  fn text(self) -> Text {
    match self {
      :outline_has_too_few_corners => "the room's outline has fewer than 3 corners"
      :outline_touches_itself => "the room's outline touches itself"
      :hole_has_too_few_corners(hole) => "hole {hole} has fewer than 3 corners"
      :hole_touches_itself(hole) => "hole {hole} touches itself"
      :hole_not_inside(hole) => "hole {hole} isn't strictly inside the room's outline"
      :holes_meet(first, second) => "holes {first} and {second} touch or overlap"
      :holes_nested(first, second) => "holes {first} and {second} lie one inside the other"
    }
  }
}

// Makes a room. The outline and each hole may go round either way.
pub fn Room.new(outline: [Point], holes: [List<Point>] = []) -> Room fails RoomError {
  if outline.size < 3 { fail :outline_has_too_few_corners }
  if touches_itself(outline) { fail :outline_touches_itself }
  for i, hole in holes {
    if hole.size < 3 { fail :hole_has_too_few_corners(i) }
    if touches_itself(hole) { fail :hole_touches_itself(i) }
  }

  // Tidying means that the way a room was written down can't affect its floor.
  (outer, inner) = (polygon.tidied(outline), holes.map(hole => polygon.tidied(hole).reversed()))
  room = Room { outline: outer, holes: inner, walls: Boundary.new([outer] + inner) }
  room.check_holes()
  room
}

// This agrees with `polygon.is_simple`, which would try every pair of a long outline's edges.
fn touches_itself(corners: [Point]) -> Bool {
  Set.of(corners).size < corners.size or Boundary.new([copy corners]).meeting() is not none
}

fn Room.check_holes(self) fails RoomError {
  if @walls.meeting() is some((first, second)) {
    if first == 0 { fail :hole_not_inside(second - 1) }
    fail :holes_meet(first - 1, second - 1)
  }

  // No walls meet, so a hole is in its place if there's floor beside any one of its walls.
  for i, hole in @holes {
    if @walls.split(hole[0], hole[1])[0].has_area_on_left { continue }
    for j, other in @holes {
      if j != i and polygon.encloses(other, hole[0]) { fail :holes_nested(min(i, j), max(i, j)) }
    }

    fail :hole_not_inside(i)
  }
}

// Says whether all, some or none of a simple polygon's area is in the room.
pub fn contact(room: Room, corners: [Point]) -> Contact {
  edges = room.anticlockwise_edges(corners)
  walls = room.walls.near(edges)
  outline: List<read Segment> = edges.map(edge => edge)
  if walls.any(wall => spans.split(wall, outline).any(span => span.is_inside())) { return :partial }

  // No wall goes through the polygon, so all of it is like the side of one edge.
  if spans.split(edges[0], walls)[0].has_area_on_left { :within } else { :apart }
}

// Whether some stretch between two different points is in the room, and not along a wall.
pub fn has_part_of(room: Room, start: Point, end: Point) -> Bool {
  room.walls.split(start, end).any(span => span.is_inside())
}

// Returns a simple polygon's edges, anticlockwise, in a form that can be compared with the walls.
internal fn Room.anticlockwise_edges(self, corners: [Point]) -> List<Segment> {
  if polygon.signed_area(corners).x_sign() > 0 { return @walls.edges_of(corners) }
  @walls.edges_of(corners.reversed())
}
