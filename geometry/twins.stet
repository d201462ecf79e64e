// Finds the edges that have the same two ends. That takes no arithmetic, so it's proved.

part of edges

spec fn is_edge(polygons: [List<Point>], edge: Edge) -> Bool {
  edge.polygon < polygons.size and edge.corner < polygons[edge.polygon].size
}

// Whether two edges join the same two points, in either direction.
spec fn have_same_ends(polygons: [List<Point>], a: Edge, b: Edge) -> Bool {
  if not is_edge(polygons, a) or not is_edge(polygons, b) { return false }
  (mine, theirs) = (polygons[a.polygon], polygons[b.polygon])
  (start, end) = (mine[a.corner], mine[next_corner(a.corner, mine.size)])
  (from, to) = (theirs[b.corner], theirs[next_corner(b.corner, theirs.size)])
  (start == from and end == to) or (start == to and end == from)
}

spec fn next_corner(corner: Int, count: Int) -> Int {
  if corner + 1 == count { 0 } else { corner + 1 }
}

// Whether two edges have the same ends, and no third one has. There's never room for a third among
// polygons that don't overlap.
pub spec fn are_twins(polygons: [List<Point>], a: Edge, b: Edge) -> Bool {
  a != b and have_same_ends(polygons, a, b) and every c: Edge {
    if have_same_ends(polygons, a, c) { c == a or c == b }
  }
}

// Pairs up the edges that have the same ends, and also returns those that are left over.
fn match_ends(polygons: [List<Point>]) -> (List<(Edge, Edge)>, List<Edge>) {
  claim every (a, b) in result.0 { a != b and have_same_ends(polygons, a, b) }
  claim every edge: Edge {
    if is_edge(polygons, edge) { is_paired(result.0, edge) or result.1.has(edge) }
  }

  claim every a in result.1 {
    every b in result.1 {
      if have_same_ends(polygons, a, b) { a == b }
    }
  }

  ids = number_corners(polygons)
  var pairs = List<(Edge, Edge)>(), unmatched = Map<(Size, Size), Edge>()
  for index, corner_ids in ids {
    invariant is_matched_before(Edge { polygon: index, corner: 0 }, ids, pairs, unmatched)

    for corner, start in corner_ids {
      invariant is_matched_before(Edge { polygon: index, corner }, ids, pairs, unmatched)

      end = corner_ids[(corner + 1) % corner_ids.size]
      ends = (min(start, end), max(start, end))
      edge = Edge { polygon: index, corner }
      if unmatched.swap_remove(ends) is some(twin) {
        pairs.push((twin, edge))
      } else {
        unmatched[ends] = edge
      }
    }
  }

  (pairs, unmatched.values())
}

spec fn is_paired(pairs: [(Edge, Edge)], edge: Edge) -> Bool {
  any (a, b) in pairs { a == edge or b == edge }
}

spec fn ends_of(ids: [List<Size>], edge: Edge) -> (Int, Int)? {
  if edge.polygon >= ids.size or edge.corner >= ids[edge.polygon].size { return none }
  row = ids[edge.polygon]
  (start, end) = (row[edge.corner], row[next_corner(edge.corner, row.size)])
  (min(start, end), max(start, end))
}

// The order in which `match_ends` goes through the edges.
spec fn is_visited_before(a: Edge, b: Edge) -> Bool {
  a.polygon < b.polygon or (a.polygon == b.polygon and a.corner < b.corner)
}

// Each edge before `next` is in a pair or is waiting under its ends, and no later edge is waiting.
spec fn is_matched_before(
  next: Edge,
  ids: [List<Size>],
  pairs: [(Edge, Edge)],
  unmatched: Map<(Size, Size), Edge>,
) -> Bool {
  (every (a, b) in pairs {
    a != b and ends_of(ids, a) is not none and ends_of(ids, a) == ends_of(ids, b)
  })
    and (every ends, edge in unmatched {
      is_visited_before(edge, next) and ends_of(ids, edge) == ends
    })
    and every edge: Edge {
      if is_visited_before(edge, next) and ends_of(ids, edge) is some(ends) {
        is_paired(pairs, edge) or unmatched.get(ends) == edge
      }
    }
}

// Gives each corner a number, which is quicker to compare than its point.
fn number_corners(polygons: [List<Point>]) -> List<List<Size>> {
  claim result.size == polygons.size and every i, row in result { row.size == polygons[i].size }
  claim every a: Edge {
    every b: Edge {
      if is_edge(polygons, a) and is_edge(polygons, b) {
        (result[a.polygon][a.corner] == result[b.polygon][b.corner])
          == (polygons[a.polygon][a.corner] == polygons[b.polygon][b.corner])
      }
    }
  }

  var ids = Map<Point, Size>(), rows = List<List<Size>>()
  for index, corners in polygons {
    invariant are_distinct(ids)
    invariant rows.size == index and every i, row in rows { is_numbered(row, polygons[i], ids) }

    var row = List<Size>()
    for done, corner in corners {
      invariant every i, earlier in rows { is_numbered(earlier, polygons[i], ids) }
      invariant is_numbered(row, corners[..done], ids)

      row.push(ids.get_or_insert(corner, ids.size))
    }

    rows.push(row)
  }

  rows
}

spec fn are_distinct(ids: Map<Point, Size>) -> Bool {
  every a, first in ids {
    first < ids.size and every b, second in ids {
      if first == second { a == b }
    }
  }
}

spec fn is_numbered(row: [Size], corners: [Point], ids: Map<Point, Size>) -> Bool {
  row.size == corners.size and every i, id in row { ids.get(corners[i]) == id }
}
