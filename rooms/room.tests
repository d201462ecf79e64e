import ../exact/samples { hairs, offsets }
import ../geometry/grid { box, ell, outline }

fn with_holes(holes: [List<Point>]) -> Room fails RoomError { Room.new(box(0, 0, 10, 10), holes) }

test "an outline needs three corners, and mustn't touch itself" {
  expect Room.new([]) fails :outline_has_too_few_corners
  expect Room.new(outline([(0, 0), (1, 0)])) fails :outline_has_too_few_corners
  expect Room.new(outline([(0, 0), (2, 2), (2, 0), (0, 2)])) fails :outline_touches_itself
  expect Room.new(outline([(0, 0), (1, 0), (2, 0)])) fails :outline_touches_itself
  expect Room.new(outline([(1, 1), (1, 1), (1, 1)])) fails :outline_touches_itself
  expect Room.new(ell() + [Point.zero()]) fails :outline_touches_itself
}

test "so does each hole" {
  good = box(7, 7, 8, 8)
  expect with_holes([good, outline([(1, 1), (2, 2)])]) fails :hole_has_too_few_corners(1)
  expect with_holes([good, outline([(1, 1), (3, 3), (3, 1), (1, 3)])]) fails :hole_touches_itself(1)
}

test "a hole has to be strictly inside the outline" {
  expect with_holes([outline([(0, 5), (2, 4), (2, 6)])]) fails :hole_not_inside(0)
  expect with_holes([box(1, 1, 2, 2), box(11, 1, 12, 2)]) fails :hole_not_inside(1)
  expect with_holes([box(-1, -1, 11, 11)]) fails :hole_not_inside(0)
  expect with_holes([box(0, 0, 10, 10)]) fails :hole_not_inside(0)
  expect Room.new(ell(), [box(5, 5, 7, 7, over: 2)]) fails :hole_not_inside(0)
}

test "holes mustn't touch, overlap or lie one inside the other" {
  expect with_holes([box(1, 1, 2, 2), box(2, 2, 3, 3)]) fails :holes_meet(0, 1)
  expect with_holes([box(1, 4, 6, 5), box(8, 8, 9, 9), box(3, 1, 4, 7)]) fails :holes_meet(0, 2)
  expect with_holes([box(1, 1, 2, 2), box(1, 1, 2, 2)]) fails :holes_meet(0, 1)
  expect with_holes([box(4, 4, 5, 5), box(1, 1, 9, 9)]) fails :holes_nested(0, 1)
  expect with_holes([box(1, 1, 9, 9), box(4, 4, 5, 5)]) fails :holes_nested(0, 1)
}

test "a refusal says what's wrong, and with which holes" {
  expect "{RoomError.hole_not_inside(1)}" == "hole 1 isn't strictly inside the room's outline"
  expect "{RoomError.holes_meet(0, 2)}" == "holes 0 and 2 touch or overlap"
}

test "a bad outline comes before a bad hole, and that before a hole in the wrong place" {
  expect Room.new(outline([(0, 0), (2, 2), (2, 0), (0, 2)]), [
    outline([(5, 5), (6, 6)]),
  ]) fails reason and "{reason}" == "the room's outline touches itself"
  expect with_holes([box(11, 1, 12, 2), outline([(1, 1), (3, 3), (3, 1), (1, 3)])]) fails reason
    and "{reason}" == "hole 1 touches itself"
}

test "a hair decides whether a hole touches a wall" {
  (offset, gap, way) = (each(offsets()), each(hairs()), each(-1, 0, 1))
  var hole = outline([(0, 5), (2, 4), (2, 6)]).map(corner => corner.plus(offset))
  hole[0] = hole[0].plus(gap.scaled(way))
  walls = box(0, 0, 10, 10).map(corner => corner.plus(offset))
  if way > 0 {
    expect Room.new(walls, [hole]).holes.size == 1
  } else {
    expect Room.new(walls, [hole]) fails :hole_not_inside(0)
  }
}

test "a room is the same however it's written down" {
  corners = outline([(0, 0), (1, 0), (4, 0), (4, 2), (2, 2), (2, 4), (0, 4), (0, 3)])
  start = each(0..8)
  given = corners[start..] + corners[..start]
  hole = box(1, 1, 2, 2, over: 2)
  room = Room.new(each(given, given.reversed()), [each(hole, hole.reversed())])
  expect room.outline == ell() and room.holes == [hole.reversed()]
}

type Place = Int where -1 <= it <= 9
type Length = Int where 1 <= it <= 6

data Column { left: Place, bottom: Place, width: Length, height: Length }

fn Column.is_inside(self) -> Bool {
  min(@left, @bottom) > 0 and max(@left + @width, @bottom + @height) < 10
}

fn Column.reaches(self, other: Column) -> Bool {
  other.left <= @left + @width and other.bottom <= @bottom + @height
}

fn clash(a: Column, b: Column) -> Bool { a.reaches(b) and b.reaches(a) }

test "boxes are refused as holes just if they're at fault" (columns: [Column; 3], count: u8) {
  given = columns[..count % 3 + 1]
  holes = given.map(c => box(c.left, c.bottom, c.left + c.width, c.bottom + c.height))
  _ = with_holes(holes) catch reason {
    expect match reason {
      :hole_not_inside(i) => not given[i].is_inside()
      :holes_meet(i, j) | :holes_nested(i, j) => i < j and clash(given[i], given[j])
      else => false
    }

    return
  }

  for i, column in given {
    expect column.is_inside() and not given[..i].any(other => clash(column, other))
  }
}

test "a box's contact with a room goes by how many of its squares are floor" (at: Column) {
  room = Room.new(ell().map(corner => corner.scaled(2)), [box(1, 1, 3, 3)])
  var floor = 0
  for x in at.left..at.left + at.width {
    for y in at.bottom..at.bottom + at.height {
      is_in_ell = 0 <= min(x, y) < 4 and max(x, y) < 8
      if is_in_ell and not (1 <= x < 3 and 1 <= y < 3) { floor += 1 }
    }
  }

  corners = box(at.left, at.bottom, at.left + at.width, at.bottom + at.height)
  expected: Contact = if floor == 0 {
    :apart
  } else if floor == at.width * at.height {
    :within
  } else {
    :partial
  }

  expect contact(room, corners) == expected and contact(room, corners.reversed()) == expected
}
