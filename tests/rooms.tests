// Tries each rule about floors on generated rooms. Their corners are often on the tiles' own
// corners and edges, since that's where cutting is hardest.

import tilings { Address, Floor, Laying, Piece, Point, Room, Tile, Window }

import ../exact/samples { offsets }
import ../geometry/edges
import ../geometry/grid { box, is_same_loop }
import ../geometry/neighbors { neighbor_lists }
import ../geometry/polygon
import ./model
import ./systems { System }

type Setting = plain | quarter | slanted | eighth

// Each number picks one of the places where a corner might go.
data Plan { corners: [u8; 7], holes: [[u8; 3]; 4] }

data Site { system: System, setting: Setting }

type Level = Int where 1 <= it <= 4

// Picks one of the tiles in or near the room, and its ancestor at this level.
data Choice { tile: u8, level: Level }

fn Site.laying(self, centerpiece: Address? = none) -> Laying {
  match @setting {
    :plain => Laying.new(centerpiece: centerpiece)
    :quarter => Laying.new(Point.at(3, 0), Point.turn(1, 4), Point.at(7, -3, over: 2), centerpiece)
    :slanted =>
      Laying.new(Point.at(5, 0, over: 4), Point.at(3, 4, over: 5), Point.at(-20, 9), centerpiece)
    :eighth => Laying.new(turn: Point.turn(1, 8), centerpiece: centerpiece)
  }
}

// Returns a window's tiles around these points of the room, in the room's coordinates.
fn Site.tiles_around(self, points: [Point]) -> List<Tile> {
  laying = @laying()
  @system.tiling()
    .patch(Window.around(laying.in_pattern(points))).tiles
    .map(tile => Tile { ..tile, corners: laying.in_room(tile.corners) })
}

// Adds each of the plan's corners and holes that leaves the room sound.
fn Site.room(self, plan: Plan) -> Room {
  var places = List<Point>(), outline = box(-2, -2, 2, 2), holes = List<List<Point>>()
  for tile in @tiles_around(box(-1, -1, 1, 1)) {
    for i, corner in tile.corners {
      places.push_unique(corner)
      places.push_unique(corner.plus(polygon.edge_end(tile.corners, i)).scaled(1, 2))
    }
  }

  for i, pick in plan.corners {
    var grown = copy outline
    grown.insert((3 * i) % outline.size, places[pick % places.size])
    if polygon.is_simple(grown) { outline = grown }
  }

  for [pick, across, up] in plan.holes {
    start = places[pick % places.size]
    hole: List<Point> = [start, toward(start, places, across), toward(start, places, up)]
    _ = Room.new(outline, holes + [copy hole]) catch _ { continue }
    holes.push(hole)
  }

  Room.new(outline, holes)
}

// Goes to one of the next few places, or a quarter of the way there.
fn toward(start: Point, places: [Point], pick: u8) -> Point {
  place = places[((places.find(start) else 0) + 1 + pick / 2 % 6) % places.size]
  if pick % 2 == 0 { place } else { start.plus(place.minus(start).scaled(1, 4)) }
}

fn Site.floor(self, room: Room, centerpiece: Address? = none) -> Floor {
  @system.tiling().lay(room, @laying(centerpiece))
}

fn Site.ancestor(self, choice: Choice) -> Address {
  tiles = @tiles_around(box(-2, -2, 2, 2))
  var address = copy tiles[choice.tile % tiles.size].address
  for _ in 0..choice.level { address = address.parent() }
  address
}

fn area_of(outline: [Point], holes: [List<Point>]) -> Point {
  var sum = polygon.signed_area(outline)
  for hole in holes { sum = sum.plus(polygon.signed_area(hole)) }
  sum
}

fn check_form(piece: Piece) {
  for i, ring in [copy piece.outline] + piece.holes {
    expect polygon.is_simple(ring)
    expect polygon.signed_area(ring).x_sign() == if i == 0 { 1 } else { -1 }
    for j, corner in ring {
      expect polygon.side(corner, ring[(j + 1) % ring.size], ring[(j + 2) % ring.size]) != 0
    }
  }

  // A hole is in its piece, and would cut it in two by touching its outline twice.
  for hole in piece.holes {
    expect (model.common_area(hole, piece.outline) - polygon.area(hole).x()).abs() < 1.0e-9
    touching = hole.filter(corner => polygon.outlines_meet([corner], piece.outline))
      + piece.outline.filter(corner => polygon.outlines_meet([corner], hole))
    expect Set.of(touching).size <= 1
  }
}

fn check_cover(floor: Floor, room: Room) {
  var parts = List<List<Point>>(), uncovered = copy room.holes, total = Point.zero()
  for tile in floor.tiles {
    var kept = Point.zero()
    for piece in tile.pieces {
      check_form(piece)
      inside = model.common_area(piece.outline, tile.corners)
      expect (inside - polygon.area(piece.outline).x()).abs() < 1.0e-9
      kept = kept.plus(area_of(piece.outline, piece.holes))
      parts.push(piece.outline)
      for hole in piece.holes {
        at = uncovered.find_where(other => is_same_loop(hole, other))
        uncovered.remove(at else panic("a piece's hole should be one of the room's"))
      }
    }

    whole = polygon.area(tile.corners)
    expect kept.x_sign() > 0 and tile.area == kept and tile.share.times(whole) == kept
    expect tile.is_whole == (kept == whole) and (not tile.is_whole or tile.pieces.size == 1)
    total = total.plus(tile.area)
  }

  expect total == area_of(room.outline, room.holes)
  expect edges.fill_exactly(parts + uncovered, room.outline)
}

test "the pieces are well formed, and cover the room exactly" (site: Site, plan: Plan) {
  set_time_limit(120s)
  room = site.room(plan)
  check_cover(site.floor(room), room)
}

test "a floor has a window's tiles, each with the area that it has in the room" (
  site: Site,
  plan: Plan,
) {
  set_time_limit(120s)
  room = site.room(plan)
  floor = site.floor(room)
  var listed = 0
  for tile in site.tiles_around(room.outline) {
    expected = model.area_inside(tile.corners, room.outline, room.holes)
    laid = floor.tiles.first_where(laid => laid.address == tile.address) else {
      expect expected.abs() < 1.0e-9
      continue
    }

    listed += 1
    expect (laid.shape, laid.is_mirrored, laid.corners)
      == (tile.shape, tile.is_mirrored, tile.corners)
    expect (laid.area.x() - expected).abs() < 1.0e-9
  }

  expect listed == floor.tiles.size
}

fn check_neighbors(floor: Floor) {
  var outlines = List<List<Point>>(), owners = List<Size>()
  for i, tile in floor.tiles {
    outlines.extend(tile.pieces.map(piece => piece.outline))
    owners.grow_by(tile.pieces.size, i)
  }

  // No tile lists itself, so this also checks that a tile's own pieces are separate.
  var expected = List.filled(floor.tiles.size, Set<Size>())
  for piece, others in neighbor_lists(outlines) {
    expected[owners[piece]].extend(others.map(other => owners[other]))
  }

  expect floor.neighbors.map(list => Set.of(list)) == expected
}

test "tiles are neighbors exactly when their pieces share a stretch" (site: Site, plan: Plan) {
  set_time_limit(120s)
  check_neighbors(site.floor(site.room(plan)))
}

test "two rooms have the same tiles where they overlap" (site: Site, first: Plan, second: Plan) {
  set_time_limit(120s)
  (one, other) = (site.floor(site.room(first)), site.floor(site.room(second)))
  for a in one.tiles {
    for b in other.tiles {
      expect (a.address == b.address) == (a.corners == b.corners)
      if a.address == b.address and a.is_whole and b.is_whole { expect a == b }
    }
  }
}

test "moving a room and its laying together moves the floor, however far" {
  (tiling, offset) = (each(System.all).tiling(), each(offsets()[1..]))
  (outline, hole) = (box(-3, -2, 4, 3, over: 2), box(0, 0, 1, 1, over: 3))
  near = tiling.lay(Room.new(outline, [hole]), Laying.new())
  laying = Laying.new(origin: offset)
  far = tiling.lay(Room.new(laying.in_room(outline), [laying.in_room(hole)]), laying)
  expect far.neighbors == near.neighbors
  for i, tile in near.tiles {
    expect far.tiles[i].address == tile.address and far.tiles[i].area == tile.area
    expect far.tiles[i].pieces.map(piece => piece.outline)
      == tile.pieces.map(piece => laying.in_room(piece.outline))
  }
}

test "a floor with a centerpiece covers the room exactly, and has the right neighbors" (
  site: Site,
  plan: Plan,
  choice: Choice,
) {
  set_time_limit(120s)
  room = site.room(plan)
  floor = site.floor(room, site.ancestor(choice))
  check_cover(floor, room)
  check_neighbors(floor)
}

test "a centerpiece takes just the area that's under it, and is listed and ordered once" (
  site: Site,
  plan: Plan,
  choice: Choice,
) {
  set_time_limit(120s)
  (room, address) = (site.room(plan), site.ancestor(choice))
  (plain, floor) = (site.floor(room), site.floor(room, address))
  ancestor = site.system.tiling().tile(address) else panic("a tile has ancestors")
  corners = site.laying().in_room(ancestor.corners)
  var taken = 0.0, listed = 0
  for tile in plain.tiles {
    lost = tile.pieces.map(piece => model.area_inside(corners, piece.outline, piece.holes)).sum()
    taken += lost
    laid = floor.tiles.first_where(laid => laid.address == tile.address) else {
      expect (tile.area.x() - lost).abs() < 1.0e-9
      continue
    }

    listed += 1
    expect (laid.shape, laid.is_mirrored, laid.corners)
      == (tile.shape, tile.is_mirrored, tile.corners)
    expect (tile.area.x() - lost - laid.area.x()).abs() < 1.0e-9
  }

  large = floor.tiles.first_where(laid => laid.address == address) else {
    expect taken.abs() < 1.0e-9 and floor == plain
    return
  }

  expect floor.tiles.size == listed + 1 and (large.area.x() - taken).abs() < 1.0e-9
  expect (large.shape, large.is_mirrored, large.corners)
    == (ancestor.shape, ancestor.is_mirrored, corners)

  lines = floor.order_list()
  (ordinary, last) = (lines[..lines.size - 1], lines[lines.size - 1])
  expect last.is_centerpiece and last.shape == large.shape
  expect (last.whole, last.cut) == if large.is_whole { (1, 0) } else { (0, 1) }
  expect ordinary.all(line => not line.is_centerpiece)
  expect ordinary.map(line => line.shape).is_sorted()
  expect ordinary.sum(line => line.whole + line.cut) == listed
}

// Generated inputs try few centerpieces in each tiling, so this goes through them in turn.
test "each ancestor near the origin can be a centerpiece" {
  set_time_limit(120s)
  (site, level) = (Site { system: each(System.all), setting: :plain }, each(1..=3))
  room = Room.new(box(-5, -4, 4, 5, over: 2))
  var ancestors = Set<Address>()
  for tile in site.tiles_around(box(-1, -1, 1, 1)) {
    var address = copy tile.address
    for _ in 0..level { address = address.parent() }
    ancestors.add(address)
  }

  for address in ancestors {
    floor = site.floor(room, address)
    check_cover(floor, room)
    check_neighbors(floor)
  }
}
