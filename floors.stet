// Lays a tiling in a room.

part of tilings

// A tile that has some area in a room. The first four fields are a Tile's, so `corners` are its
// uncut ones. `area` is how much of it is in the room, and `share` is that over the whole tile's.
// Both are points on the x axis. Everything is in the room's coordinates.
pub data LaidTile {
  address: Address,
  shape: Text,
  is_mirrored: Bool,
  corners: List<Point>,
  is_whole: Bool,
  area: Point,
  share: Point,
  pieces: List<Piece>,
}

// How many tiles of one shape a floor takes.
pub data OrderLine { shape: Text, whole: Size, cut: Size }

// The tiles that have some area in a room. `neighbors[i]` has the position in `tiles` of each one
// with a piece that shares a stretch of edge with a piece of `tiles[i]`.
pub type Floor { pub readonly tiles: List<LaidTile>, pub readonly neighbors: List<List<Size>> }

// Lays this tiling in the room, and cuts its tiles to fit.
pub fn Tiling.lay(self, room: Room, laying: Laying) -> Floor {
  uncut = @hierarchy.tiles_touching(:room(room, laying)).map(found => @to_tile(found))
  var cutter = Cutter.new(room), tiles = List<LaidTile>()
  for tile in uncut {
    corners = laying.in_room(tile.corners)
    Kept { pieces, area, share } = cutter.cut(corners)
    tiles.push(LaidTile {
      address: tile.address,
      shape: tile.shape,
      is_mirrored: tile.is_mirrored,
      corners,
      is_whole: share == Point.at(1, 0),
      area,
      share,
      pieces,
    })
  }

  pairs = edges.overlapping(uncut.map(tile => tile.corners))
    .filter(((a, b)) => meet_in_room(room, tiles, a, b))
    .map(((a, b)) => (a.polygon, b.polygon))
  Floor { tiles, neighbors: lists_from_pairs(tiles.size, pairs) }
}

// Returns a line for each shape in the floor, in order of name.
pub fn Floor.order_list(self) -> List<OrderLine> {
  var lines = Map<Text, OrderLine>()
  for tile in @tiles {
    edit line = lines.get_or_insert(tile.shape, OrderLine { shape: tile.shape, whole: 0, cut: 0 })
    if tile.is_whole { line.whole += 1 } else { line.cut += 1 }
  }

  lines.values().sorted_by(line => line.shape[..])
}

// Whether two edges that overlap still do so after cutting. They do where there's floor on both
// sides.
fn meet_in_room(room: Room, tiles: [LaidTile], a: Edge, b: Edge) -> Bool {
  (first, second) = (tiles[a.polygon], tiles[b.polygon])
  if first.is_whole and second.is_whole { return true }
  var ends = List<Point>()
  ends.extend([first.corners[a.corner], polygon.edge_end(first.corners, a.corner)])
  ends.extend([second.corners[b.corner], polygon.edge_end(second.corners, b.corner)])

  // The stretch that they share is between the middle two of their four ends.
  ends.sort_with(polygon.comes_before)
  rooms.has_part_of(room, ends[1], ends[2])
}
