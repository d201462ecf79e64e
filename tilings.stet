// Grows nonrepeating tilings from rules that cut each tile into smaller ones.
//
// A Tiling covers the whole plane and never changes. Ask it for the tiles that touch a Window,
// or lay it in a Room.

pub module

part centerpieces, floors, order_list

import ./exact/point
import ./geometry/edges { Edge }
import ./geometry/neighbors { are_mutual, are_neighbor_lists, lists_from_pairs, neighbor_lists }
import ./geometry/polygon
import ./geometry/window as windows
import ./growth/address as addresses
import ./growth/hierarchy { Found, Hierarchy }
import ./rooms/cutter as cutters { Cutter, Kept }
import ./rooms/laying as layings
import ./rooms/room as rooms
import ./rules/built_in
import ./rules/refusal
import ./rules/rule { Portion, Rule }

pub type Positive = point.Positive

pub type Point = point.Point
pub type Window = windows.Window
pub type WindowError = windows.WindowError
pub type Address = addresses.Address
pub type Shape = rule.Shape
pub type Child = rule.Child
pub type Refusal = refusal.Refusal
pub type Room = rooms.Room
pub type RoomError = rooms.RoomError
pub type Laying = layings.Laying
pub type LayingError = layings.LayingError
pub type Piece = cutters.Piece

pub type Tiling { hierarchy: Hierarchy }

// The corners are in the same order as its shape's, so `corners[0]` is always the same corner of a
// chair. If the tile is mirrored, they go round the other way.
pub data Tile { address: Address, shape: Text, is_mirrored: Bool, corners: List<Point> }

// The tiles that touch a window. `neighbors[i]` has the position in `tiles` of each one that shares
// a stretch of edge with `tiles[i]`.
pub type Patch { pub readonly tiles: List<Tile>, pub readonly neighbors: List<List<Size>> }
  claim are_neighbor_lists(@neighbors, @tiles.map(tile => tile.corners))

// Returns Penrose's tiling by "kite" and "dart". Their sides are 1 and the golden ratio long.
pub fn kite_and_dart() -> Tiling { from_built_in(built_in.kite_and_dart()) }

// Returns Penrose's tiling by "thick" and "thin" rhombuses, whose sides are 1 long.
pub fn rhombus() -> Tiling { from_built_in(built_in.rhombus()) }

// Returns the tiling whose only shape is "chair", an L of three unit squares.
pub fn chair() -> Tiling { from_built_in(built_in.chair()) }

// Makes a tiling from your own shapes. Its tiles are the size that the shapes are drawn at.
pub fn custom(shapes: [Shape]) -> Tiling fails Refusal {
  // So the claims on Rule are about these shapes, and they're refused unless they pass its checks.
  claim if succeeds { result.hierarchy.rule.shapes == shapes }

  Tiling { hierarchy: Hierarchy.new(Rule.new(shapes)) }
}

fn from_built_in(shapes: [Shape]) -> Tiling {
  custom(shapes) catch reason { panic("a built-in rule was refused: {reason}") }
}

// Returns every tile that touches the window, even if only at a point.
pub fn Tiling.patch(self, window: Window) -> Patch {
  claim result.neighbors == neighbor_lists(result.tiles.map(tile => tile.corners))
  claim every tile in result.tiles { tile.address.level == 0 and @has(tile) }
  claim every tile in result.tiles {
    any found in @hierarchy.tiles_touching(:window(window)) { found.address == tile.address }
  }

  claim every i, a in result.tiles {
    every j, b in result.tiles {
      if a.address == b.address { i == j }
    }
  }

  claim every address: Address {
    if @hierarchy.should_find(address, :window(window)) {
      any tile in result.tiles { tile.address == address }
    }
  }

  tiles = @hierarchy.tiles_touching(:window(window)).map(found => @to_tile(found))
  neighbors = neighbor_lists(tiles.map(tile => tile.corners))
  Patch { tiles, neighbors }
}

// Returns the tile that has this address, or none if there isn't one. An ancestor's address gives
// a larger copy of one of the rule's shapes, so the parent of a "kite" may be a "half dart".
pub fn Tiling.tile(self, address: Address) -> Tile? {
  claim if result is some(tile) { tile.address == address and @has(tile) }
  claim every tile: Tile {
    if tile.address == address and @has(tile) { result == tile }
  }

  @to_tile(try @hierarchy.find(address))
}

// Returns all the tiles that share a stretch of edge with this one, in any window. It returns none
// if the address is an ancestor's, or isn't in this tiling.
pub fn Tiling.neighbors_of(self, address: Address) -> List<Tile>? {
  claim if result is some(neighbors) {
    every tile in neighbors { tile.address != address and @has(tile) }
  }

  claim if address.level == 0 and @tile(address) returns some(_) { result is not none }

  if address.level > 0 { return none }
  patch = @patch(Window.around((try @tile(address)).corners))
  own = patch.tiles.find_where(tile => tile.address == address) else panic("a tile touches itself")
  patch.neighbors[own].map(neighbor => patch.tiles[neighbor])
}

fn Tiling.to_tile(self, found: Found) -> Tile {
  rule.Cell { shape, placement } = found.cell
  (drawn, is_tile) = (@hierarchy.rule.shapes[shape], found.address.level == 0)
  outline = if is_tile { @hierarchy.rule.tile_outlines[shape] } else { drawn.corners }
  Tile {
    address: found.address,
    shape: if is_tile { drawn.tile_name() } else { drawn.name },
    is_mirrored: placement.is_mirrored,
    corners: placement.place_all(outline),
  }
}

// Whether the tile is the one that its address leads to. No window comes into that.
spec fn Tiling.has(self, tile: Tile) -> Bool {
  found = @hierarchy.named(tile.address) else return false
  @to_tile(found) returns _ and @to_tile(found) == tile
}

// An address is the same tile in any two windows.
pub proof fn windows_agree(tiling: Tiling, first: Window, second: Window) {
  claim if tiling.patch(first) returns one and tiling.patch(second) returns other {
    every a in one.tiles {
      every b in other.tiles {
        if a.address == b.address { a == b }
      }
    }
  }
}

// The address that a patch gives a tile finds that tile again.
pub proof fn address_finds_tile(tiling: Tiling, window: Window, address: Address) {
  claim if tiling.patch(window) returns patch and tiling.tile(address) returns found {
    every tile in patch.tiles {
      if tile.address == address { found == tile }
    }
  }
}
