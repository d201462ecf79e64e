import ./rule { Rule }

test "the chair passes a custom rule's checks, with no mirrored child" {
  rule = Rule.new(chair())
  expect rule.cuts[0].size == 4 and rule.cuts[0].all(child => not child.placement.is_mirrored)
}

test "both Penrose systems pass a custom rule's checks, and shrink by the golden ratio" {
  rule = Rule.new(each(kite_and_dart(), rhombus()))
  expect rule.cuts[0][0].placement.area_scale().times(golden()).times(golden()) == Point.at(1, 0)
}

test "a kite that's cut the wrong way round is refused" {
  var shapes = kite_and_dart()
  shapes[0].children[0].corners.swap(1, 2)
  expect Rule.new(shapes) fails :unpaired_half(_)
}
