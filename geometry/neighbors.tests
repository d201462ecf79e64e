import ../exact/samples { hairs, offsets }
import ./grid { box, ell, outline }

test "polygons that meet only at a corner aren't neighbors" {
  squares = [box(0, 0, 1, 1), box(1, 1, 2, 2), box(2, 0, 3, 1), box(4, 0, 5, 1)]
  expect neighbor_lists(squares).all(list => list.is_empty())
}

test "bricks are neighbors without sharing a corner, however short the stretch" {
  far = 1 << 61
  bricks = [box(0, 0, 1, 1), box(far - 1, far, far + 9, far + 1, over: far).reversed()]
  expect neighbor_lists(bricks) == [[1], [0]]
}

test "a polygon that shares two edges is listed once" {
  expect neighbor_lists([ell(), box(2, 2, 4, 4)]) == [[1], [0]]
}

// Two bricks in neighboring rows, whose ends are a hair past each other, level, or a hair short.
test "a hair decides whether bricks are neighbors, at any slope and anywhere" {
  (offset, hair, overlap) = (each(offsets()), each(hairs()), each(-1, 0, 1))
  for turn in [Point.at(1, 0), Point.at(0, 1), Point.at(-1, 0), Point.turn(1, 5)] {
    upper = box(1, 1, 2, 2).map(corner => corner.minus(hair.scaled(overlap)))
    bricks = [box(0, 0, 1, 1), upper].map(brick => brick.map(p => p.times(turn).plus(offset)))
    expected: List<List<Size>> = if overlap > 0 { [[1], [0]] } else { [[], []] }
    expect neighbor_lists(bricks) == expected
    expect neighbor_lists(bricks.reversed()) == expected
  }
}

test "bricks with a hair between their rows aren't neighbors" {
  (offset, lift) = (each(offsets()), each(hairs()).times(Point.at(0, 1)))
  lower = box(0, 0, 2, 1).map(corner => corner.plus(offset))
  upper = each(box(0, 1, 2, 2), box(1, 1, 3, 2)).map(corner => corner.plus(offset).plus(lift))
  expect neighbor_lists([lower, upper]).all(list => list.is_empty())
}

test "an outline that doubles back along itself isn't its own neighbor" {
  spiked = outline([(0, 0), (2, 0), (3, 0), (2, 0), (2, 2)])
  expect neighbor_lists([spiked, box(0, -1, 2, 0)]) == [[1], [0]]
}

test "a long edge has a neighbor for each short one along it" {
  row = List.filled_by(12, i => box(i - 1, 1, i, 2))
  lists = neighbor_lists([box(0, 0, 10, 1)] + row)
  expect lists[0].sorted() == [2, 3, 4, 5, 6, 7, 8, 9, 10, 11]
}
