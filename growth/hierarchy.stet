// The endless family tree of a rule's pieces, of which only the part in a window is ever built.

import ../exact/point { Point }
import ../geometry/window { Window, contact }
import ../rules/rule { Piece, Rule }
import ./address { Address }
import ./center { Center }

pub type Hierarchy { pub readonly rule: Rule, center: Center }

// A piece that's been located in the plane.
pub data Found { address: Address, shape: Size, is_mirrored: Bool, corners: List<Point> }

// A piece that's waiting to be looked at. `is_within` means that its parent is wholly in the
// window.
data Pending { piece: Piece, path: List<Size>, is_within: Bool }

pub fn Hierarchy.new(take rule: Rule) -> Hierarchy {
  center = Center.new(rule)
  Hierarchy { rule, center }
}

// Returns the pieces of level 0 that touch the window. Only a piece that touches it is subdivided.
pub fn Hierarchy.pieces_touching(self, window: Window) -> List<Found> {
  var root = @center.tile(@rule), height: Size = 0
  while contact(window, @rule.corners(root)) is not :surrounding {
    root = @center.parent(@rule, root, height)
    height += 1
  }

  var found = List<Found>()
  var pending: List<Pending> = [Pending { piece: root, path: [], is_within: false }]
  while pending.pop() is some(next) {
    relation = if next.is_within { :within } else { contact(window, @rule.corners(next.piece)) }
    if relation is :apart { continue }
    if next.path.size == height {
      found.push(@locate(next.piece, @center.address(0, next.path)))
      continue
    }

    for child, piece in reverse @rule.children(next.piece) {
      pending.push(Pending { piece, path: next.path + [child], is_within: relation is :within })
    }
  }

  found
}

fn Hierarchy.locate(self, piece: Piece, take address: Address) -> Found {
  Found {
    address,
    shape: piece.shape,
    is_mirrored: piece.placement.is_mirrored,
    corners: @rule.corners(piece),
  }
}
