// Counts the tiles that have to be ordered for a floor.

part of tilings

// How many ordinary tiles of one shape a floor takes. Or it's the centerpiece's own line, in which
// either `whole` or `cut` is 1. Those two counts include the tiles that are mirrored.
pub data OrderLine {
  shape: Text,
  whole: Size,
  cut: Size,
  is_centerpiece: Bool = false,
  mirrored_whole: Size = 0,
  mirrored_cut: Size = 0,
}

// Returns a line for each shape of ordinary tile in the floor, in order of name, and then one for
// the centerpiece.
pub fn Floor.order_list(self) -> List<OrderLine> {
  claim every line in result { line.counts(@tiles) and line.whole + line.cut > 0 }
  claim every tile in @tiles { result.count(line => line.is_for(tile)) == 1 }
  claim every i, line in result {
    if line.is_centerpiece { i == result.size - 1 and line.whole + line.cut == 1 }
  }

  var lines = Map<Text, OrderLine>()
  for done, tile in @tiles {
    invariant every shape, line in lines {
      line.shape == shape
        and not line.is_centerpiece
        and line.counts(@tiles[..done])
        and line.whole + line.cut > 0
    }

    invariant every earlier in @tiles[..done] {
      earlier.is_centerpiece() or lines.has(earlier.shape)
    }

    if tile.is_centerpiece() { continue }
    edit line = lines.get_or_insert(tile.shape, OrderLine { shape: tile.shape, whole: 0, cut: 0 })
    line.add(tile)
  }

  var list = lines.values().sorted_by(line => line.shape[..])
  prove every line in list { not line.is_centerpiece }
  prove every tile in @tiles {
    tile.is_centerpiece() or list.count(line => line.shape == tile.shape) == 1
  }

  prove every tile in @tiles {
    list.count(line => line.is_for(tile)) == if tile.is_centerpiece() { 0 } else { 1 }
  } by {
    count_range(list, line => line.is_for(tile))
    if not tile.is_centerpiece() {
      count_same(list, line => line.is_for(tile), line => line.shape == tile.shape)
    }
  }

  if @tiles.last() is some(tile) and tile.is_centerpiece() {
    var line = OrderLine { shape: tile.shape, whole: 0, cut: 0, is_centerpiece: true }
    line.add(tile)
    list.push(line)
  }

  list
}

fn OrderLine.add(edit self, tile: LaidTile) {
  if tile.is_whole { @whole += 1 } else { @cut += 1 }
  if not tile.is_mirrored { return }
  if tile.is_whole { @mirrored_whole += 1 } else { @mirrored_cut += 1 }
}

spec fn OrderLine.counts(self, tiles: [LaidTile]) -> Bool {
  @whole == tiles.count(tile => @is_for(tile) and tile.is_whole)
    and @cut == tiles.count(tile => @is_for(tile) and not tile.is_whole)
    and @mirrored_whole == tiles.count(tile => @is_for(tile) and tile.is_mirrored and tile.is_whole)
    and @mirrored_cut
      == tiles.count(tile => @is_for(tile) and tile.is_mirrored and not tile.is_whole)
}

spec fn OrderLine.is_for(self, tile: LaidTile) -> Bool {
  @shape == tile.shape and @is_centerpiece == (tile.address.level > 0)
}
