// What an address means, whatever the region, and which cells a region should show. The claims in
// hierarchy.stet are in these terms. A cell is none here if the code that makes it doesn't return.

part of hierarchy

// Returns the cell that the address names. A tile's mirrored half has no name.
pub spec fn Hierarchy.named(self, address: Address) -> Found? {
  opaque

  cell = try @cell_at(address)
  found = Found { address, cell }
  if not @is_at_address(found) or (address.level == 0 and @is_other_half(cell)) {
    none
  } else {
    found
  }
}

// Whether the address is in its shortest form, and leads to this cell.
spec fn Hierarchy.is_at_address(self, found: Found) -> Bool {
  @center.is_shortest(found.address.level, found.address.path)
    and @cell_at(found.address) == found.cell
}

spec fn Hierarchy.cell_at(self, address: Address) -> Cell? {
  @descendant(address.level + address.path.size, address.path)
}

// Returns the cell that the path leads to, from the central cell at this height.
spec fn Hierarchy.descendant(self, height: Int, path: [Size]) -> Cell? {
  child = path.last() else return @central(height)
  parent = try @descendant(height, path[..path.size - 1])
  if @rule.children(parent) returns _ { @rule.children(parent).get(child) } else { none }
}

spec fn Hierarchy.central(self, level: Int) -> Cell? {
  decreases max(level, 0)

  if level <= 0 {
    return if @center.tile(@rule) returns _ { @center.tile(@rule) } else { none }
  }

  (cell, below) = (try @central(level - 1), try Size.of(level - 1))
  if @center.parent(@rule, cell, below) returns _ {
    @center.parent(@rule, cell, below)
  } else {
    none
  }
}

// Whether `inner` is `outer`, or descends from it.
spec fn descends(inner: Address, outer: Address) -> Bool {
  generations = outer.level - inner.level
  generations >= 0 and outer.path == inner.path[..max(inner.path.size - generations, 0)]
}

// Whether the address is the region's centerpiece, or descends from it.
spec fn is_covered(address: Address, region: Region) -> Bool {
  region is :room(_, laying)
    and laying.centerpiece is some(ancestor)
    and descends(address, ancestor)
}

spec fn Hierarchy.is_tile_address(self, address: Address) -> Bool {
  address.level == 0 and @center.is_shortest(0, address.path)
}

// Whether `contact` says that the cell touches the region, or that an ancestor is wholly in it.
spec fn Hierarchy.is_in_view(self, address: Address, region: Region) -> Bool {
  (@cell_at(address) is some(cell) and region.contact(@rule.corners(cell)) is not :apart)
    or @is_inside(address, region)
}

spec fn Hierarchy.is_inside(self, address: Address, region: Region) -> Bool {
  any outer: Address {
    descends(address, outer)
      and @cell_at(outer) is some(cell)
      and region.contact(@rule.corners(cell)) is :within
  }
}

// Whether `contact` says that the cell and each of its ancestors touch the region, and it descends
// from each central cell that surrounds the region. That's so of any cell that touches it, unless
// it's under the centerpiece.
spec fn Hierarchy.is_reached(self, address: Address, region: Region) -> Bool {
  @cell_at(address) is not none
    and not is_covered(address, region)
    and (every outer: Address {
      if descends(address, outer) and @cell_at(outer) is some(cell) {
        region.contact(@rule.corners(cell)) is not :apart
      }
    })
    and every height: Size {
      if @central(height) is some(cell)
          and contact(region.frame(), @rule.corners(cell)) is :surrounding {
        address.path.size <= height
      }
    }
}

// Whether this is a tile's address, and the cell that it names touches the region and isn't under
// its centerpiece.
pub spec fn Hierarchy.should_find(self, tile: Address, region: Region) -> Bool {
  tile.level == 0 and @named(tile) is not none and @is_reached(tile, region)
}

spec fn are_distinct(cells: [Found]) -> Bool {
  every i, a in cells {
    every j, b in cells {
      if a.address == b.address { i == j }
    }
  }
}

// Whichever central ancestor a search starts from, the path to a cell shortens to its name.
pub proof fn name_ignores_start(hierarchy: Hierarchy, address: Address, longer: [Size]) {
  spec extra = longer.size - address.path.size

  require hierarchy.named(address) is not none, extra >= 0 and longer[extra..] == address.path
  require every i in 0..extra {
    longer[i] == hierarchy.center.child_number(address.level + longer.size - i - 1)
  }

  claim hierarchy.center.address(address.level, longer) == address

  address_ignores_start(hierarchy.center, address.level, address.path, longer)
}

// An address records its chain of parents: its last step says which child of its parent it is.
pub proof fn parent_has_child(hierarchy: Hierarchy, address: Address) {
  claim if hierarchy.named(address) is some(child)
      and address.path.last() is some(number)
      and address.parent() returns above {
    hierarchy.named(above) is some(parent)
      and hierarchy.rule.children(parent.cell).get(number) == child.cell
  }
}

// These are cells of level 0 that are in view and not covered, each with its own address.
spec fn Hierarchy.are_found(self, cells: [Found], region: Region) -> Bool {
  every found in cells {
    found.address.level == 0
      and @is_at_address(found)
      and @is_in_view(found.address, region)
      and not is_covered(found.address, region)
  }
}

// Whether the tile is one of these cells, or has the same seam as one.
spec fn Hierarchy.comes_from(self, tile: Found, cells: [Found]) -> Bool {
  cells.has(tile) or any half in cells {
    @seam_of(half.cell) is not none and @seam_of(half.cell) == @seam_of(tile.cell)
  }
}

// Returns the middle of a half's seam, or none for a whole tile.
spec fn Hierarchy.seam_of(self, cell: Cell) -> Point? {
  opaque

  shape = try @rule.shapes.get(cell.shape)
  if shape.half_of is not none and @seam_middle(cell) returns _ { @seam_middle(cell) } else { none }
}
