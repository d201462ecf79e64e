import ../exact/samples { hairs, offsets }
import ./grid { box, ell, outline }

test "a window's sides have to be finite and in order" {
  expect Window.new(0.0, 0.0, F64.infinity(), 1.0) fails :not_finite
  expect Window.new(0.0 / 0.0, 0.0, 1.0, 1.0) fails :not_finite
  expect Window.new(1.0, 0.0, 0.0, 1.0) fails :inside_out
  expect Window.new(0.0, 1.0, 1.0, 0.0) fails :inside_out
  expect Window.new(0.5, 1.0, 0.5, 1.0).upper_right == Point.at(1, 2, over: 2)
}

test "a side that isn't finite comes before sides that are swapped" {
  expect Window.new(1.0, 0.0, 0.0, F64.infinity()) fails reason
    and "{reason}" == "a window's sides have to be finite numbers"
}

test "a window fits exactly around points" {
  expect Window.around(outline([(1, 5), (-2, 0), (3, 1), (0, -4)])) == Window.new(-2, -4, 3, 5)
  expect Window.around([Point.turn(1, 5)]).lower_left == Point.turn(1, 5)
}

type Coordinate = Int where -2 <= it <= 10

test "contact with an L agrees with its two rectangles" (xs: [Coordinate; 2], ys: [Coordinate; 2]) {
  window = Window.around(outline([(xs[0], ys[0]), (xs[1], ys[1])], over: 2))
  (left, right) = (min(xs[0], xs[1]), max(xs[0], xs[1]))
  (bottom, top) = (min(ys[0], ys[1]), max(ys[0], ys[1]))
  expected: Contact = if max(left, bottom) <= 0 and min(right, top) >= 8 {
    :within
  } else if min(left, bottom) > 0 and max(right, top) < 8 and min(right, top) < 4 {
    :surrounding
  } else if min(right, top) >= 0 and max(left, bottom) <= 8 and min(left, bottom) <= 4 {
    :partial
  } else {
    :apart
  }

  expect contact(window, ell()) == expected
}

test "a slanted edge that only grazes a corner touches the window" {
  window = Window.new(-1, -1, 1, 1)
  quarter = Point.turn(each(0..4), 4)
  grazing = outline([(-2, 4), (4, -2), (4, 4)]).map(corner => corner.times(quarter))
  nudge = Point.at(1, 1, over: Int.max_value()).times(quarter)
  expect contact(window, grazing) == :partial
  expect contact(window, grazing.map(corner => corner.plus(nudge))) == :apart
  expect contact(Window.new(-4, -4, 4, 4), grazing) == :within
}

test "a tip that stops a hair short of any side misses the window" {
  (offset, gap, quarter) = (each(offsets()), each(hairs()), Point.turn(each(0..4), 4))
  window = Window.around(box(-1, -1, 1, 1).map(corner => corner.plus(offset)))
  touching = outline([(1, 0), (3, -1), (3, 1)]).map(corner => corner.times(quarter).plus(offset))
  expect contact(window, touching) == :partial
  expect contact(window, touching.map(corner => corner.plus(gap.times(quarter)))) == :apart
}

test "a hair decides which of a square and a window holds the other" {
  (offset, gap, quarter) = (each(offsets()), each(hairs()), Point.turn(each(0..4), 4))
  square = box(-1, -1, 1, 1).map(corner => corner.plus(offset))
  nudge = gap.times(quarter)
  expect contact(Window.around(square), square) == :within
  expect contact(Window.around(square), square.map(corner => corner.plus(nudge))) == :partial

  on_side = offset.plus(quarter)
  expect contact(Window.around([on_side.minus(nudge)]), square) == :surrounding
  expect contact(Window.around([on_side]), square) == :partial
  expect contact(Window.around([on_side.plus(nudge)]), square) == :apart
}

test "a window fits around points that are a hair apart" {
  (offset, gap) = (each(offsets()), each(hairs()))
  points = outline([(0, 0), (1, 0), (0, 1), (-1, 0), (0, -1)]).map(p => p.times(gap).plus(offset))
  window = Window.around(points)
  expect window.lower_left == Point.at(-1, -1).times(gap).plus(offset)
  expect window.upper_right == Point.at(1, 1).times(gap).plus(offset)
}

test "a window's sides are exactly the floats that it was given" (xs: [F64; 2], ys: [F64; 2]) {
  (left, right, bottom, top) = (xs[0], xs[1], ys[0], ys[1])
  if not (xs[..] + ys).all(side => side.is_finite()) {
    expect Window.new(left, bottom, right, top) fails :not_finite
  } else if left > right or bottom > top {
    expect Window.new(left, bottom, right, top) fails :inside_out
  } else {
    window = Window.new(left, bottom, right, top)
    expect Point.from_floats(left, bottom) == window.lower_left
    expect Point.from_floats(right, top) == window.upper_right
  }
}

test "a side at 0.1 is at that float, which is just past a tenth" {
  tenth = Point.at(3602879701896397, 3602879701896397, over: 1 << 55)
  expect Window.new(0.1, 0.1, 0.1, 0.1) == Window.around([tenth])
}
