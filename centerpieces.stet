// Finds the centerpiece that a laying names, and what it leaves of the tiles along its outline.

part of tilings

// Why a laying's centerpiece was refused.
pub type CenterpieceError = ordinary_tile(Address) | names_nothing(Address)

pub CenterpieceError is Shown {
  fn text(self) -> Text {
    match self {
      :ordinary_tile(address) => "the centerpiece {address} is an ordinary tile, not an ancestor"
      :names_nothing(address) => "the centerpiece {address} names nothing in this tiling"
    }
  }
}

// Returns the laying's centerpiece, if it has one with some area in the room.
fn Tiling.centerpiece_in(self, room: Room, laying: Laying) -> Tile? fails CenterpieceError {
  address = try laying.centerpiece
  tile = @tile(address) else fail :names_nothing(address)
  if address.level == 0 { fail :ordinary_tile(address) }
  if rooms.contact(room, laying.in_room(tile.corners)) is :apart { none } else { tile }
}

// Returns the portion of a tile that the centerpiece doesn't cover. The tile has to come from the
// search, which leaves out those that are wholly covered.
fn Tiling.uncovered_portion(self, found: Found, centerpiece: Tile?) -> Portion {
  large = centerpiece else return :whole
  if not @hierarchy.rule.shapes[found.cell.shape].is_half() { return :whole }

  // A tile has the address of its unmirrored half, so that address says if that half is covered.
  if addresses.is_under(found.address, large.address) { return :mirrored_half }

  // The other half's path isn't known, so this goes by where it is. The centerpiece is exactly its
  // descendants put together, so one of them touches each point of its outline. Only the tile's two
  // halves touch the middle of its seam, and the unmirrored one isn't a descendant. So if that
  // point is on the outline, the mirrored half is one.
  middle = @hierarchy.seam_middle(found.cell)
  if polygon.is_on_outline(large.corners, middle) { :unmirrored_half } else { :whole }
}
