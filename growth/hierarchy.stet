// The endless family tree of a rule's pieces, of which only the part in a window is ever built.

part lineage

import ../exact/point { Point }
import ../geometry/window { Window, contact }
import ../rules/rule { Piece, Rule }
import ./address { Address }
import ./center { Center }

pub type Hierarchy { pub readonly rule: Rule, center: Center }

// A piece that's been located in the plane.
pub data Found { address: Address, piece: Piece }

// A piece that's waiting to be looked at. `is_within` means that its parent is wholly in the
// window.
data Pending { address: Address, piece: Piece, is_within: Bool }

pub fn Hierarchy.new(take rule: Rule) -> Hierarchy {
  center = Center.new(rule)
  Hierarchy { rule, center }
}

// Returns a piece for each tile that touches the window. A tile that's made of halves is stood for
// by the half that isn't mirrored, even if the window only touches the other.
pub fn Hierarchy.tiles_touching(self, window: Window) -> List<Found> {
  claim every found in result { found.address.level == 0 and @named(found.address) == found }

  var tiles = List<Found>(), seams = Set<Point>(), other_seams = List<Point>()
  for found in take @pieces_touching(window) {
    if @is_other_half(found.piece) {
      other_seams.push(@seam_middle(found.piece))
    } else {
      if @rule.shapes[found.piece.shape].is_half() { seams.add(@seam_middle(found.piece)) }
      tiles.push(found)
    }
  }

  for middle in other_seams {
    if seams.has(middle) { continue }
    halves = @pieces_touching(Window.around([middle]))
    tiles.push(
      halves.first_where(half => not @is_other_half(half.piece)) else panic("halves pair up")
    )
  }

  tiles
}

// Returns the tile or ancestor that has this address, if there is one.
pub fn Hierarchy.find(self, address: Address) -> Found? {
  claim result == @named(address)

  if @center.address(address.level, address.path) != address { return none }
  var piece = @center.tile(@rule)
  for level in 0..address.level + address.path.size {
    invariant @central(level) == piece

    piece = @center.parent(@rule, piece, level)
  }

  for done, child in address.path {
    invariant @descendant(address.level + address.path.size, address.path[..done]) == piece

    proof dead_end(self, address.level + address.path.size, address.path, done + 1)
    piece = try @rule.children(piece).get(child)
  }

  if address.level == 0 and @is_other_half(piece) { none } else { Found { address, piece } }
}

fn Hierarchy.is_other_half(self, piece: Piece) -> Bool {
  @rule.shapes[piece.shape].is_half() and piece.placement.is_mirrored
}

// Returns a point that touches a tile's two halves, and no other piece.
fn Hierarchy.seam_middle(self, half: Piece) -> Point {
  corners = @rule.shapes[half.shape].corners
  half.placement.place(corners[0].plus(corners[corners.size - 1]).scaled(1, 2))
}

// Returns the pieces of level 0 that touch the window. Only a piece that touches it is subdivided.
fn Hierarchy.pieces_touching(self, window: Window) -> List<Found> {
  claim every found in result { found.address.level == 0 and @is_at_address(found) }
  claim every found in result { @is_in_view(found.address, window) }
  claim before Rule.children(_, parent) {
    any address: Address {
      @piece_at(address) == parent and @is_in_view(address, window)
    }
  }

  central = @central_pieces_around(window)
  top = Address { level: central.size - 1, path: [] }
  var found = List<Found>()
  var pending: List<Pending> = [
    Pending { address: top, piece: central[top.level], is_within: false },
  ]
  while pending.pop() is some(next) {
    invariant every each in found {
      each.address.level == 0 and @is_at_address(each) and @is_in_view(each.address, window)
    }

    invariant every each in pending {
      each.address.level < central.size and @is_sound(each, window)
    }

    relation = if next.is_within { :within } else { contact(window, @rule.corners(next.piece)) }
    if relation is :apart { continue }
    prove @is_in_view(next.address, window)
    prove @piece_at(next.address) == next.piece
    if next.address.level == 0 {
      found.push(Found { address: next.address, piece: next.piece })
      continue
    }

    for child, piece in reverse @rule.children(next.piece) {
      invariant every each in pending {
        each.address.level < central.size and @is_sound(each, window)
      }

      address = @center.address(next.address.level - 1, copy next.address.path + [child])
      pending.push(Pending {
        // Cutting gives the same central piece, but this way `find` is seen to agree.
        piece: if address.path.is_empty() { central[address.level] } else { piece },
        address,
        is_within: relation is :within,
      })
    }
  }

  found
}

// Returns the central pieces, from the tile up to the first that surrounds the window.
fn Hierarchy.central_pieces_around(self, window: Window) -> List<Piece> {
  claim result.size > 0 and every level, piece in result { @central(level) == piece }
  claim contact(window, @rule.corners(result[result.size - 1])) is :surrounding

  var pieces: List<Piece> = [@center.tile(@rule)]
  while contact(window, @rule.corners(pieces[pieces.size - 1])) is not :surrounding {
    invariant pieces.size > 0 and every level, piece in pieces { @central(level) == piece }

    pieces.push(@center.parent(@rule, pieces[pieces.size - 1], pieces.size - 1))
  }

  pieces
}
