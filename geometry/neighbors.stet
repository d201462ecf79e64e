// Which polygons are next to which.

import ../exact/point { Point }
import ./edges

// Returns, for each polygon, the positions of those that it shares a stretch of edge with.
pub fn neighbor_lists(polygons: [List<Point>]) -> List<List<Size>> {
  claim result.size == polygons.size and are_mutual(result)

  lists_from_pairs(
    polygons.size,
    edges.overlapping(polygons).map(((a, b)) => (a.polygon, b.polygon)),
  )
}

// Each neighbor that's listed exists, is listed once, and lists this one in turn.
pub spec fn are_mutual(lists: [List<Size>]) -> Bool {
  every a in 0..lists.size {
    every b: Size {
      lists[a].count(each => each == b) <= 1
        and if lists[a].has(b) { b < lists.size and lists[b].has(a) }
    }
  }
}

fn lists_from_pairs(count: Size, pairs: [(Size, Size)]) -> List<List<Size>> {
  claim result.size == count and are_mutual(result)
  claim every a in 0..count {
    every b: Size { result[a].has(b) == (pairs.has((a, b)) or pairs.has((b, a))) }
  }

  var lists = List.filled(count, List<Size>())
  for done, (first, second) in pairs {
    invariant lists.size == count and are_mutual(lists)
    invariant every a in 0..count {
      every b: Size {
        lists[a].has(b) == (pairs[..done].has((a, b)) or pairs[..done].has((b, a)))
      }
    }

    lists[first].push_unique(second)
    lists[second].push_unique(first)
  }

  lists
}
