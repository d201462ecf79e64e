// The invariants and lemmas behind the claims in hierarchy.stet. Nothing here is needed to read
// those.

part of hierarchy

spec fn Hierarchy.are_pending(self, cells: [Pending], levels: Int, region: Region) -> Bool {
  every each in cells {
    each.address.level < levels
      and @is_at_address(Found { address: each.address, cell: each.cell })
      and if each.is_within { @is_inside(each.address, region) }
  }
}

spec fn Hierarchy.holds_each_tile_once(
  self,
  found: [Found],
  pending: [Pending],
  region: Region,
) -> Bool {
  every tile: Address {
    if @is_tile_address(tile) { @is_held(holders(tile, found, pending), tile, region) }
  }
}

// The same, when the first few children of `parent` are still to be added to those pending.
spec fn Hierarchy.holds_each_tile_once_while_cutting(
  self,
  parent: Address,
  children_left: Int,
  found: [Found],
  pending: [Pending],
  region: Region,
) -> Bool {
  every tile: Address {
    if @is_tile_address(tile) {
      is_to_come = descends(tile, parent) and @step_toward(tile, parent.level) < children_left
      @is_held(holders(tile, found, pending) + if is_to_come { 1 } else { 0 }, tile, region)
    }
  }
}

// A tile is never held twice, and one that the search should reach isn't lost.
spec fn Hierarchy.is_held(self, times: Int, tile: Address, region: Region) -> Bool {
  times <= 1 and if @is_reached(tile, region) { times == 1 }
}

// Counts the cells that are this tile, or that it's still to be cut from.
spec fn holders(tile: Address, found: [Found], pending: [Pending]) -> Int {
  found.count(each => each.address == tile) + pending.count(each => descends(tile, each.address))
}

// Returns which child of its ancestor at `level` a tile descends from.
spec fn Hierarchy.step_toward(self, tile: Address, level: Int) -> Size {
  if 0 < level <= tile.path.size {
    tile.path[tile.path.size - level]
  } else {
    @center.central_step(level - 1)
  }
}

// These are different tiles, and each one that's made of halves has its seam in the set.
spec fn Hierarchy.are_recorded(self, tiles: [Found], seams: Set<Point>) -> Bool {
  are_distinct(tiles) and every tile in tiles {
    tile.address.level == 0
      and @named(tile.address) == tile
      and if @seam_of(tile.cell) is some(middle) { seams.has(middle) }
  }
}

// The cells that have names have become tiles, and the other seams come from the rest.
spec fn Hierarchy.are_sorted_out(
  self,
  cells: [Found],
  tiles: [Found],
  other_seams: [Point],
) -> Bool {
  (every tile in tiles { cells.has(tile) })
    and (every each in cells {
      if @named(each.address) is not none { tiles.has(each) }
    })
    and every middle in other_seams {
      any half in cells { @seam_of(half.cell) == middle }
    }
}

// A tile that descends from a cell does so through one of the children that the cell has.
proof fn children_hold_tiles(hierarchy: Hierarchy, parent: Address, count: Int) {
  require parent.level > 0
  require hierarchy.cell_at(parent) is some(cell)
    and hierarchy.rule.children(cell) returns _
    and hierarchy.rule.children(cell).size == count

  claim every tile: Address {
    if tile.level == 0 and descends(tile, parent) and hierarchy.cell_at(tile) is not none {
      hierarchy.step_toward(tile, parent.level) < count
    }
  } by {
    if parent.level <= tile.path.size {
      dead_end(hierarchy, tile.path.size, tile.path, parent.path.size + 1)
    }
  }
}

// `address` is that of a child of `parent`.
proof fn child_holds_its_tiles(
  hierarchy: Hierarchy,
  parent: Address,
  child: Size,
  address: Address,
) {
  spec is_central = parent.path.is_empty() and child == hierarchy.center.central_step(address.level)

  require address.level == parent.level - 1, hierarchy.center.is_shortest(parent.level, parent.path)
  require address.path == if is_central { [] } else { parent.path + [child] }

  claim every tile: Address {
    if hierarchy.is_tile_address(tile) {
      descends(tile, address)
        == (descends(tile, parent) and hierarchy.step_toward(tile, parent.level) == child)
    }
  }
}

// If the first steps of a path lead nowhere, so does the whole path.
proof fn dead_end(hierarchy: Hierarchy, height: Int, path: [Size], steps: Int) {
  require 0 <= steps <= path.size

  claim if hierarchy.descendant(height, path[..steps]) is none {
    hierarchy.descendant(height, path) is none
  }

  if steps < path.size { dead_end(hierarchy, height, path[..path.size - 1], steps) }
}

proof fn counted_once(found: [Found]) {
  require every a in found { found.count(each => each.address == a.address) <= 1 }

  claim are_distinct(found)
}
