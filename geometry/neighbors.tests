import ./grid { box, ell }

test "polygons that meet only at a corner aren't neighbors" {
  squares = [box(0, 0, 1, 1), box(1, 1, 2, 2), box(2, 0, 3, 1), box(4, 0, 5, 1)]
  expect neighbor_lists(squares).all(list => list.is_empty())
}

test "bricks are neighbors without sharing a corner, however short the stretch" {
  far = 1 << 61
  bricks = [box(0, 0, 1, 1), box(far - 1, far, far + 9, far + 1, over: far).reversed()]
  expect neighbor_lists(bricks) == [[1], [0]]
}

test "a polygon that shares two edges is listed once" {
  expect neighbor_lists([ell(), box(2, 2, 4, 4)]) == [[1], [0]]
}
