// Lays a tiling in a room.

part of tilings

// A tile that has some area in a room. The first four fields are a Tile's, so `corners` are its
// uncut ones. `area` is how much of it is in the room, and `share` is that over the whole tile's.
// Both are points on the x axis. Everything is in the room's coordinates.
pub data LaidTile {
  address: Address,
  shape: Text,
  is_mirrored: Bool,
  corners: List<Point>,
  is_whole: Bool,
  area: Point,
  share: Point,
  pieces: List<Piece>,
}

// Whether this is the ancestor that the laying named, and not an ordinary tile.
pub fn LaidTile.is_centerpiece(self) -> Bool { @address.level > 0 }

// The tiles that have some area in a room. `neighbors[i]` has the position in `tiles` of each one
// with a piece that shares a stretch of edge with a piece of `tiles[i]`. A centerpiece comes last.
pub type Floor { pub readonly tiles: List<LaidTile>, pub readonly neighbors: List<List<Size>> }
  claim @neighbors.size == @tiles.size and are_mutual(@neighbors)
  claim every i, tile in @tiles {
    if tile.is_centerpiece() { i == @tiles.size - 1 }
  }

// A tile that's still to be cut, in the pattern's coordinates. Only this portion of it is laid,
// since the centerpiece covers the rest.
data Blank { tile: Tile, portion: Portion }

// Lays this tiling in the room, and cuts its tiles to fit. The laying's centerpiece takes the place
// of the tiles that descend from it. A tile that it covers only half of is cut to the other half.
pub fn Tiling.lay(self, room: Room, laying: Laying) -> Floor fails CenterpieceError {
  claim if succeeds {
    every tile in result.tiles { @has_laid(tile, laying) }
  }

  claim if succeeds {
    every tile in result.tiles {
      if tile.address.level > 0 {
        tile.address == laying.centerpiece
      } else {
        any found in @hierarchy.tiles_touching(:room(room, laying)) {
          found.address == tile.address
        }
      }
    }
  }

  claim if succeeds {
    every i, a in result.tiles {
      every j, b in result.tiles {
        if a.address == b.address { i == j }
      }
    }
  }

  claim if succeeds {
    every address: Address {
      if @hierarchy.should_find(address, :room(room, laying)) {
        any tile in result.tiles { tile.address == address }
      }
    }
  }

  // The centerpiece is listed just if it's judged to have some area in the room.
  claim if succeeds and laying.centerpiece is some(address) and @tile(address) returns some(large) {
    result.tiles.any(tile => tile.address == address)
      == (rooms.contact(room, laying.in_room(large.corners)) is not :apart)
  }

  claim match laying.centerpiece {
    none => succeeds
    some(address) => if @hierarchy.named(address) is none {
      fails :names_nothing(given) and given == address
    } else if address.level == 0 {
      fails :ordinary_tile(given) and given == address
    } else {
      succeeds
    }
  }

  blanks = @blanks_for(room, laying)
  prove every blank in blanks { @has(blank.tile) }
  tiles = cut_all(blanks, room, laying)
  pairs = neighbor_pairs(blanks, tiles, room, laying)
  Floor { tiles, neighbors: lists_from_pairs(tiles.size, pairs) }
}

// Returns a blank for each tile that has some area in the room, with any centerpiece last.
fn Tiling.blanks_for(self, room: Room, laying: Laying) -> List<Blank> fails CenterpieceError {
  centerpiece = @centerpiece_in(room, laying)
  var blanks = @hierarchy.tiles_touching(:room(room, laying))
    .map(found => Blank { tile: @to_tile(found), portion: @uncovered_portion(found, centerpiece) })

  if centerpiece is some(tile) { blanks.push(Blank { tile, portion: :whole }) }
  blanks
}

fn cut_all(blanks: [Blank], room: Room, laying: Laying) -> List<LaidTile> {
  claim result.size == blanks.size and every i, laid in result {
    laid.address == blanks[i].tile.address and laid.is_from(blanks[i].tile, laying)
  }

  var cutter = Cutter.new(room), tiles = List<LaidTile>()
  for done, blank in blanks {
    invariant tiles.size == done and every i, laid in tiles {
      laid.address == blanks[i].tile.address and laid.is_from(blanks[i].tile, laying)
    }

    tiles.push(cut_to_fit(blank, laying, edit cutter))
  }

  tiles
}

fn cut_to_fit(blank: Blank, laying: Laying, edit cutter: Cutter) -> LaidTile {
  claim result.is_from(blank.tile, laying)

  tile = blank.tile
  corners = laying.in_room(tile.corners)
  Kept { pieces, area, share } = cutter.cut(blank.portion.of(corners), tile: corners)
  LaidTile {
    address: tile.address,
    shape: tile.shape,
    is_mirrored: tile.is_mirrored,
    corners,
    is_whole: share == Point.at(1, 0),
    area,
    share,
    pieces,
  }
}

// Returns the positions of each two tiles whose pieces share a stretch of edge. `tiles` are the
// blanks after cutting.
fn neighbor_pairs(
  take blanks: List<Blank>,
  tiles: [LaidTile],
  room: Room,
  laying: Laying,
) -> List<(Size, Size)> {
  var outlines = List<List<Point>>()
  for blank in take blanks { outlines.push(blank.portion.of(take blank.tile.corners)) }
  edges.overlapping(outlines)
    .filter(((a, b)) => {
      (tiles[a.polygon].is_whole and tiles[b.polygon].is_whole)
        or meet_in_room(room, laying, outlines, a, b)
    })
    .map(((a, b)) => (a.polygon, b.polygon))
}

// Whether two edges that overlap in the pattern still do so after cutting. They do where there's
// floor on both sides.
fn meet_in_room(room: Room, laying: Laying, outlines: [List<Point>], a: Edge, b: Edge) -> Bool {
  (first, second) = (outlines[a.polygon], outlines[b.polygon])
  var ends = List<Point>()
  ends.extend([first[a.corner], polygon.edge_end(first, a.corner)])
  ends.extend([second[b.corner], polygon.edge_end(second, b.corner)])

  // The stretch that they share is between the middle two of their four ends.
  ends.sort_with(polygon.comes_before)
  stretch = laying.in_room(ends[1..3])
  rooms.has_part_of(room, stretch[0], stretch[1])
}

// Whether this is the tile, moved to where the laying puts it.
spec fn LaidTile.is_from(self, tile: Tile, laying: Laying) -> Bool {
  opaque

  @address == tile.address
    and @shape == tile.shape
    and @is_mirrored == tile.is_mirrored
    and laying.in_room(tile.corners) returns _
    and @corners == laying.in_room(tile.corners)
}

// Whether the tile is laid from the one that its address leads to. No room comes into that.
spec fn Tiling.has_laid(self, tile: LaidTile, laying: Laying) -> Bool {
  any uncut: Tile {
    uncut.address == tile.address and @has(uncut) and tile.is_from(uncut, laying)
  }
}

// An address is the same tile in any two rooms with the same laying.
pub proof fn rooms_agree(tiling: Tiling, laying: Laying, first: Room, second: Room) {
  claim if tiling.lay(first, laying) returns one and tiling.lay(second, laying) returns other {
    every a in one.tiles {
      every b in other.tiles {
        if a.address == b.address {
          a.shape == b.shape and a.is_mirrored == b.is_mirrored and a.corners == b.corners
        }
      }
    }
  }
}

// An address is the same tile in a floor as in any window.
pub proof fn floor_agrees_with_window(tiling: Tiling, room: Room, laying: Laying, window: Window) {
  claim if tiling.lay(room, laying) returns floor and tiling.patch(window) returns patch {
    every laid in floor.tiles {
      every tile in patch.tiles {
        if laid.address == tile.address { laid.is_from(tile, laying) }
      }
    }
  }
}
