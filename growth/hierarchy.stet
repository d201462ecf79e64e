// The endless family tree of a rule's cells, of which only the part in a region is ever built.

part lineage, search_proof

import ../exact/point { Point }
import ../geometry/window { Window, contact }
import ../rules/rule { Cell, Rule }
import ./address { Address, is_under }
import ./center { Center, address_ignores_start }
import ./region { Region }

pub type Hierarchy { pub readonly rule: Rule, center: Center }

// A cell that's been located in the plane.
pub data Found { address: Address, cell: Cell }

// A cell that's waiting to be looked at. `is_within` means that its parent is wholly in the
// region.
data Pending { address: Address, cell: Cell, is_within: Bool }

pub fn Hierarchy.new(take rule: Rule) -> Hierarchy {
  center = Center.new(rule)
  Hierarchy { rule, center }
}

// Returns a cell for each tile that touches the region. A tile that's made of halves is stood for
// by the half that isn't mirrored, even if the region only touches the other. A cell that's under
// the region's centerpiece doesn't count as touching it.
pub fn Hierarchy.tiles_touching(self, region: Region) -> List<Found> {
  claim every found in result { found.address.level == 0 and @named(found.address) == found }
  claim every found in result { @comes_from(found, @cells_touching(region)) }
  claim are_distinct(result)
  claim every tile: Address {
    if @should_find(tile, region) {
      any found in result { found.address == tile }
    }
  }

  // A tile that descends from the centerpiece is only there for a half that doesn't.
  claim every found in result {
    if is_covered(found.address, region) {
      any half in @cells_touching(region) {
        not is_covered(half.address, region)
          and @seam_of(half.cell) is not none
          and @seam_of(half.cell) == @seam_of(found.cell)
      }
    }
  }

  // The only other places that it looks are the seams of halves that touch the region.
  claim before Hierarchy.cells_touching(_, searched) {
    identical(searched, region) or any half in @cells_touching(region) {
      @seam_of(half.cell) is some(middle) and searched == Region.at(middle)
    }
  }

  cells = @cells_touching(region)
  spec touching = cells
  var tiles = List<Found>(), seams = Set<Point>(), other_seams = List<Point>()
  for done, found in take cells {
    invariant @are_recorded(tiles, seams) and @are_sorted_out(touching[..done], tiles, other_seams)

    if @is_other_half(found.cell) {
      prove @named(found.address) is none
      other_seams.push(@seam_middle(found.cell))
    } else {
      if @rule.shapes[found.cell.shape].is_half() { seams.add(@seam_middle(found.cell)) }
      prove if @seam_of(found.cell) is some(middle) { seams.has(middle) }
      prove @named(found.address) == found
      prove every tile in tiles { tile.address != found.address }
      tiles.push(found)
    }
  }

  spec direct = tiles
  for middle in other_seams {
    invariant @are_recorded(tiles, seams) and direct.is_prefix_of(tiles)
    invariant every tile in tiles { @comes_from(tile, touching) }

    if seams.has(middle) { continue }
    seams.add(middle)
    prove any half in touching { @seam_of(half.cell) == middle }
    tiles.push(@unmirrored_half_at(middle))
  }

  tiles
}

// Returns the half that stands for the tile whose seam has this middle.
fn Hierarchy.unmirrored_half_at(self, middle: Point) -> Found {
  claim result.address.level == 0 and @named(result.address) == result
  claim @seam_of(result.cell) == middle

  @cells_touching(Region.at(middle)).first_where(found => {
    @rule.shapes[found.cell.shape].is_half()
      and not @is_other_half(found.cell)
      and @seam_middle(found.cell) == middle
  }) else panic("halves pair up")
}

// Returns the tile or ancestor that has this address, if there is one.
pub fn Hierarchy.find(self, address: Address) -> Found? {
  claim result == @named(address)

  if @center.address(address.level, address.path) != address { return none }
  var cell = @center.tile(@rule)
  for level in 0..address.level + address.path.size {
    invariant @central(level) == cell

    cell = @center.parent(@rule, cell, level)
  }

  for done, child in address.path {
    invariant @descendant(address.level + address.path.size, address.path[..done]) == cell

    proof dead_end(self, address.level + address.path.size, address.path, done + 1)
    cell = try @rule.children(cell).get(child)
  }

  if address.level == 0 and @is_other_half(cell) { none } else { Found { address, cell } }
}

fn Hierarchy.is_other_half(self, cell: Cell) -> Bool {
  @rule.shapes[cell.shape].is_half() and cell.placement.is_mirrored
}

// Returns a point that touches a tile's two halves, and no other cell.
pub fn Hierarchy.seam_middle(self, half: Cell) -> Point {
  corners = @rule.shapes[half.shape].corners
  half.placement.place(corners[0].plus(corners[corners.size - 1]).scaled(1, 2))
}

// Returns the cells of level 0 that touch the region, apart from those under its centerpiece. Only
// a cell that touches it is subdivided, and the centerpiece never is.
fn Hierarchy.cells_touching(self, region: Region) -> List<Found> {
  claim @are_found(result, region) and are_distinct(result)
  claim every tile: Address {
    if @is_tile_address(tile) and @is_reached(tile, region) {
      any found in result { found.address == tile }
    }
  }

  claim before Rule.children(_, parent) {
    any address: Address {
      @cell_at(address) == parent
        and @is_in_view(address, region)
        and @center.is_shortest(address.level, address.path)
        and not is_covered(address, region)
    }
  }

  central = @central_cells_around(region.frame())
  top = Address { level: central.size - 1, path: [] }
  centerpiece = region.centerpiece()
  var found = List<Found>()
  var pending: List<Pending> = [
    Pending { address: top, cell: central[top.level], is_within: false },
  ]
  while pending.pop() is some(next) {
    invariant @are_found(found, region) and @are_pending(pending, central.size, region)
    invariant @holds_each_tile_once(found, pending, region)

    if centerpiece is some(ancestor) and is_under(next.address, ancestor) { continue }
    relation = if next.is_within { :within } else { region.contact(@rule.corners(next.cell)) }
    if relation is :apart { continue }
    prove @is_in_view(next.address, region)
    prove @cell_at(next.address) == next.cell
    if next.address.level == 0 {
      found.push(Found { address: next.address, cell: next.cell })
      continue
    }

    children = @rule.children(next.cell)
    proof children_hold_tiles(self, next.address, children.size)
    for child, cell in reverse children {
      invariant @are_pending(pending, central.size, region)
      invariant @holds_each_tile_once_while_cutting(next.address, child, found, pending, region)

      address = @center.address(next.address.level - 1, copy next.address.path + [child])
      proof child_holds_its_tiles(self, next.address, child, address)
      pending.push(Pending {
        // A central cell comes from the climb, as it does in `find`, so that they agree whatever
        // the arithmetic does. Cutting gives the same one.
        cell: if address.path.is_empty() { central[address.level] } else { cell },
        address,
        is_within: relation is :within,
      })
    }
  }

  proof counted_once(found)
  found
}

// Returns the central cells, from the tile up to the first that surrounds the window.
fn Hierarchy.central_cells_around(self, window: Window) -> List<Cell> {
  claim result.size > 0 and every level, cell in result { @central(level) == cell }
  claim contact(window, @rule.corners(result[result.size - 1])) is :surrounding

  var cells: List<Cell> = [@center.tile(@rule)]
  while contact(window, @rule.corners(cells[cells.size - 1])) is not :surrounding {
    invariant cells.size > 0 and every level, cell in cells { @central(level) == cell }

    cells.push(@center.parent(@rule, cells[cells.size - 1], cells.size - 1))
  }

  cells
}
