// Lays a tiling in a room.

part of tilings

// A tile that has some area in a room. The first four fields are a Tile's, so `corners` are its
// uncut ones. `area` is how much of it is in the room, and `share` is that over the whole tile's.
// Both are points on the x axis. Everything is in the room's coordinates.
pub data LaidTile {
  address: Address,
  shape: Text,
  is_mirrored: Bool,
  corners: List<Point>,
  is_whole: Bool,
  area: Point,
  share: Point,
  pieces: List<Piece>,
}

// The tiles that have some area in a room.
pub type Floor { pub readonly tiles: List<LaidTile> }

// Lays this tiling in the room, and cuts its tiles to fit.
pub fn Tiling.lay(self, room: Room, laying: Laying) -> Floor {
  uncut = @hierarchy.tiles_touching(:room(room, laying)).map(found => @to_tile(found))
  var cutter = Cutter.new(room), tiles = List<LaidTile>()
  for tile in uncut {
    corners = laying.in_room(tile.corners)
    Kept { pieces, area, share } = cutter.cut(corners)
    tiles.push(LaidTile {
      address: tile.address,
      shape: tile.shape,
      is_mirrored: tile.is_mirrored,
      corners,
      is_whole: share == Point.at(1, 0),
      area,
      share,
      pieces,
    })
  }

  Floor { tiles }
}
