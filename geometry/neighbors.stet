// Which polygons are next to which.

import ../exact/point { Point }
import ./edges { Edge }

// Returns, for each polygon, the positions of those that it shares a stretch of edge with.
pub fn neighbor_lists(polygons: [List<Point>]) -> List<List<Size>> {
  claim are_neighbor_lists(result, polygons)

  // The lists say just what was found.
  claim every a, list in result {
    every b: Size {
      list.has(b)
        == (a != b and any (first, second) in edges.overlapping(polygons) {
          (first.polygon, second.polygon) == (a, b) or (first.polygon, second.polygon) == (b, a)
        })
    }
  }

  lists_from_pairs(
    polygons.size,
    edges.overlapping(polygons).map(((a, b)) => (a.polygon, b.polygon)),
  )
}

pub spec fn are_neighbor_lists(lists: [List<Size>], polygons: [List<Point>]) -> Bool {
  lists.size == polygons.size and are_mutual(lists) and has_twins(lists, polygons)
}

// Two polygons that share a whole edge are listed.
spec fn has_twins(lists: [List<Size>], polygons: [List<Point>]) -> Bool {
  every a: Edge {
    every b: Edge {
      if edges.are_twins(polygons, a, b) and a.polygon != b.polygon {
        a.polygon < lists.size and lists[a.polygon].has(b.polygon)
      }
    }
  }
}

// Each neighbor that's listed is another polygon, is listed once, and lists this one in turn.
pub spec fn are_mutual(lists: [List<Size>]) -> Bool {
  every a in 0..lists.size {
    every b: Size {
      lists[a].count(each => each == b) <= 1
        and if lists[a].has(b) { b != a and b < lists.size and lists[b].has(a) }
    }
  }
}

pub fn lists_from_pairs(count: Size, pairs: [(Size, Size)]) -> List<List<Size>> {
  claim result.size == count and are_mutual(result)
  claim every a in 0..count {
    every b: Size {
      result[a].has(b) == (a != b and (pairs.has((a, b)) or pairs.has((b, a))))
    }
  }

  var lists = List.filled(count, List<Size>())
  for done, (first, second) in pairs {
    invariant lists.size == count and are_mutual(lists)
    invariant every a in 0..count {
      every b: Size {
        lists[a].has(b) == (a != b and (pairs[..done].has((a, b)) or pairs[..done].has((b, a))))
      }
    }

    if first == second { continue }  // A polygon isn't its own neighbor, whatever its edges do.

    // A centerpiece can have a very long list. They're mutual, so only the shorter is searched.
    is_listed = if lists[first].size <= lists[second].size {
      lists[first].has(second)
    } else {
      lists[second].has(first)
    }

    if is_listed { continue }
    lists[first].push(second)
    lists[second].push(first)
  }

  lists
}
