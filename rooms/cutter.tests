import ../exact/samples { hairs, offsets }
import ../geometry/grid { box, ell, is_same_loop, outline }
import ./pieces { have_outlines }

fn cut(tile: [Point], walls: [Point], holes: [List<Point>] = []) -> Kept {
  room = Room.new(walls, holes)
  var cutter = Cutter.new(room)
  cutter.cut(tile, tile)
}

test "a tile that fits keeps everything but its straight corners, even along a wall" {
  tile = outline([(1, 0), (4, 0), (4, 2), (2, 2), (2, 4), (0, 4), (0, 0)])
  kept = cut(each(tile, tile.reversed()), each(ell(), box(0, 0, 4, 4), box(-1, -1, 5, 5)))
  expect have_outlines(kept.pieces, [ell()]) and kept.pieces[0].holes.is_empty()
  expect kept.area == Point.at(12, 0) and kept.share == Point.at(1, 0)
}

test "a tile that only touches the room keeps nothing" {
  kept = cut(ell(), each(box(2, 2, 4, 4), box(-1, -1, 0, 0), box(9, 9, 10, 10)))
  expect kept == Kept { pieces: [], area: Point.zero(), share: Point.zero() }
}

test "parts that meet only at a point are separate pieces" {
  kept = cut(ell(), outline([(4, 0), (4, 4), (0, 4)]))
  expect have_outlines(kept.pieces, [
    outline([(4, 0), (4, 2), (2, 2)]),
    outline([(2, 2), (2, 4), (0, 4)]),
  ])
  expect kept.area == Point.at(4, 0) and kept.share == Point.at(1, 0, over: 3)
}

test "a column that touches a tile's edges twice cuts it in two" {
  kept = cut(box(0, 0, 4, 4), box(-1, -1, 5, 5), [outline([(0, 2), (2, 1), (4, 2), (2, 3)])])
  expect have_outlines(kept.pieces, [
    outline([(0, 0), (4, 0), (4, 2), (2, 1), (0, 2)]),
    outline([(0, 2), (2, 3), (4, 2), (4, 4), (0, 4)]),
  ])
  expect kept.pieces.all(piece => piece.holes.is_empty())
}

test "a pipe that touches a tile's outline once is a hole" {
  pipe = each(
    outline([(0, 1), (1, 2), (1, 1)]),
    outline([(0, 0), (1, 2), (2, 1)]),
    outline([(2, 2), (2, 1), (1, 2)]),
  )

  kept = cut(ell(), box(-1, -1, 5, 5), [pipe])
  expect have_outlines(kept.pieces, [ell()])
  expect kept.pieces[0].holes.size == 1 and is_same_loop(kept.pieces[0].holes[0], pipe)
}

test "a room that's inside a tile is its piece" {
  kept = cut(box(-1, -1, 9, 9), ell(), [box(1, 1, 2, 2, over: 2)])
  expect kept.pieces == [Piece { outline: ell(), holes: [box(1, 1, 2, 2, over: 2).reversed()] }]
  expect kept.area == Point.at(47, 0, over: 4)
}

test "each hole goes to the piece that it's in" {
  (left, right) = (box(1, 1, 2, 2), box(7, 1, 8, 2))
  kept = cut(box(0, 0, 9, 3), box(-2, -2, 11, 5), [right, box(4, -1, 5, 4), left])
  expect have_outlines(kept.pieces, [box(0, 0, 4, 3), box(5, 0, 9, 3)])
  for piece in kept.pieces {
    expect piece.holes == [(if piece.outline.has(Point.zero()) { left } else { right }).reversed()]
  }
}

test "a sliver as thin as a hair is kept" {
  (offset, gap) = (each(offsets()), each(hairs()))
  start = offset.plus(Point.at(1, 0)).minus(gap)
  kept = cut(box(0, 0, 1, 1).map(c => c.plus(offset)), box(0, -1, 3, 3).map(c => c.plus(start)))
  expect kept.area == gap and kept.share == gap and kept.pieces.size == 1
}
