import ./grid { box, ell, outline }

test "parts fill a whole whichever way they're traced, and needn't meet corner to corner" {
  expect fill_exactly([box(0, 0, 4, 2), box(0, 2, 2, 4).reversed()], ell())
  expect fill_exactly([ell(), box(2, 2, 3, 4), box(3, 2, 4, 4)], box(0, 0, 4, 4).reversed())
}

test "the same corners joined by other edges don't fill a whole" {
  halves = [outline([(0, 0), (1, 0), (1, 1)]), outline([(0, 0), (1, 0), (0, 1)])]
  expect not fill_exactly(halves, box(0, 0, 1, 1))
}

test "dominoes fill a box exactly when each of its cells is covered once" {
  dominoes = [(0, 0, 2, 1), (0, 1, 2, 2), (1, 0, 3, 1), (1, 1, 3, 2), (2, 0, 3, 2), (2, 0, 4, 1)]
  chosen = [dominoes[each(0..6)], dominoes[each(0..6)], dominoes[each(0..6)]]
  is_covered_once = 6.all_below(cell => {
    (x, y) = (cell % 3, cell / 3)
    chosen.count(d => d.0 <= x < d.2 and d.1 <= y < d.3) == 1
  })

  expect fill_exactly(chosen.map(d => box(d.0, d.1, d.2, d.3)), box(0, 0, 3, 2)) == is_covered_once
}
