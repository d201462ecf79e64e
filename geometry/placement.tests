import ../exact/samples { Sample }
import ./grid { box, ell, outline }

test "a placement is recovered, composed and undone" (flip: Bool, factor: Sample, origin: Sample) {
  placement = Placement { is_mirrored: flip, factor: factor.point(), origin: origin.point() }
  placed = placement.place_all(ell())
  if placement.factor.is_zero() {
    expect Placement.matching(ell(), placed) is none
    return
  }

  expect Placement.matching(ell(), placed) == placement
  expect placement.after(placement).place_all(ell()) == placement.place_all(placed)
  expect placement.inverse().place_all(placed) == ell()
  expect placement.after(placement.inverse()) == Placement.in_place()
}

test "only a true copy matches" {
  square = box(0, 0, 2, 2)
  expect Placement.matching(square, box(5, 5, 6, 6))?.area_scale() == Point.at(1, 0, over: 4)
  expect Placement.matching(square, box(0, 0, 2, 1)) is none
  expect Placement.matching(square, outline([(0, 0), (2, 0), (2, 2)])) is none
  expect Placement.matching(square, []) is none
}

test "a reflection keeps its line in place, and swaps the two sides" {
  reflection = Placement.reflection(Point.at(1, 0), Point.at(2, 1))
  expect reflection.place_all(outline([(5, 4), (0, 0)])) == outline([(5, 4), (1, -1)])
}
