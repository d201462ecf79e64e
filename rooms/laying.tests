import ../exact/samples { hairs }
import ../geometry/grid { ell, outline }

test "a pattern is enlarged, then turned anticlockwise, and then moved" {
  laying = Laying.new(Point.at(100, 0), Point.turn(1, 4), Point.at(1000, 500))
  (pattern, room) = (outline([(0, 0), (2, 1)]), outline([(1000, 500), (900, 700)]))
  expect laying.in_room(pattern) == room and laying.in_pattern(room) == pattern
  expect Laying.new().in_room(ell()) == ell()
}

test "a size has to be above zero, if only by a hair" {
  gap = each(hairs())
  expect Laying.new(gap).in_room([Point.at(1, 0)]) == [gap]
  for size in [Point.zero(), Point.at(-1, 0), gap.negated(), Point.at(1, 1)] {
    expect Laying.new(size) fails :size_not_above_zero
  }
}

test "a turn is any direction, and can't change the size" {
  slope = Point.at(3, 4, over: 5)
  expect Laying.new(turn: slope).in_room([Point.at(5, 0)]) == [Point.at(3, 4)]
  expect Laying.new(turn: each(Point.zero(), Point.at(1, 1))) fails :not_a_turn
}

test "a bad size comes before a bad turn" {
  expect Laying.new(Point.zero(), Point.at(1, 1)) fails reason
    and "{reason}" == "a laying's size has to be a point on the x axis that's above zero"
}
