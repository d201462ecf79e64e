// The endless family tree of a rule's pieces, of which only the part in a window is ever built.

import ../exact/point { Point }
import ../geometry/window { Window, contact }
import ../rules/rule { Piece, Rule }
import ./address { Address }
import ./center { Center }

pub type Hierarchy { pub readonly rule: Rule, center: Center }

// A piece that's been located in the plane.
pub data Found { address: Address, piece: Piece }

// A piece that's waiting to be looked at. `is_within` means that its parent is wholly in the
// window.
data Pending { piece: Piece, path: List<Size>, is_within: Bool }

pub fn Hierarchy.new(take rule: Rule) -> Hierarchy {
  center = Center.new(rule)
  Hierarchy { rule, center }
}

// Returns a piece for each tile that touches the window. A tile that's made of halves is stood for
// by the half that isn't mirrored, even if the window only touches the other.
pub fn Hierarchy.tiles_touching(self, window: Window) -> List<Found> {
  var tiles = List<Found>(), seams = Set<Point>(), other_seams = List<Point>()
  for found in take @pieces_touching(window) {
    if @is_other_half(found.piece) {
      other_seams.push(@seam_middle(found.piece))
    } else {
      if @rule.shapes[found.piece.shape].is_half() { seams.add(@seam_middle(found.piece)) }
      tiles.push(found)
    }
  }

  for middle in other_seams {
    if seams.has(middle) { continue }
    halves = @pieces_touching(Window.around([middle]))
    tiles.push(
      halves.first_where(half => not @is_other_half(half.piece)) else panic("halves pair up")
    )
  }

  tiles
}

// Returns the tile or ancestor that has this address, if there is one.
pub fn Hierarchy.find(self, address: Address) -> Found? {
  if @center.address(address.level, address.path) != address { return none }
  var piece = @center.tile(@rule)
  for level in 0..address.level + address.path.size { piece = @center.parent(@rule, piece, level) }
  for child in address.path { piece = try @rule.children(piece).get(child) }
  if address.level == 0 and @is_other_half(piece) { none } else { Found { address, piece } }
}

fn Hierarchy.is_other_half(self, piece: Piece) -> Bool {
  @rule.shapes[piece.shape].is_half() and piece.placement.is_mirrored
}

// Returns a point that touches a tile's two halves, and no other piece.
fn Hierarchy.seam_middle(self, half: Piece) -> Point {
  corners = @rule.shapes[half.shape].corners
  half.placement.place(corners[0].plus(corners[corners.size - 1]).scaled(1, 2))
}

// Returns the pieces of level 0 that touch the window. Only a piece that touches it is subdivided.
fn Hierarchy.pieces_touching(self, window: Window) -> List<Found> {
  var root = @center.tile(@rule), height: Size = 0
  while contact(window, @rule.corners(root)) is not :surrounding {
    root = @center.parent(@rule, root, height)
    height += 1
  }

  var found = List<Found>()
  var pending: List<Pending> = [Pending { piece: root, path: [], is_within: false }]
  while pending.pop() is some(next) {
    relation = if next.is_within { :within } else { contact(window, @rule.corners(next.piece)) }
    if relation is :apart { continue }
    if next.path.size == height {
      found.push(Found { address: @center.address(0, next.path), piece: next.piece })
      continue
    }

    for child, piece in reverse @rule.children(next.piece) {
      pending.push(Pending { piece, path: next.path + [child], is_within: relation is :within })
    }
  }

  found
}
