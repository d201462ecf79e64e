// What an address means, whatever the window. The claims in hierarchy.stet are in these terms.

part of hierarchy

// Returns the piece that the address names. A tile's mirrored half has no name.
pub spec fn Hierarchy.named(self, address: Address) -> Found? {
  piece = try @piece_at(address)
  found = Found { address, piece }
  if not @is_at_address(found) or (address.level == 0 and @is_other_half(piece)) {
    none
  } else {
    found
  }
}

// Whether the address is in its shortest form, and leads to this piece.
spec fn Hierarchy.is_at_address(self, found: Found) -> Bool {
  @center.is_shortest(found.address.level, found.address.path)
    and @piece_at(found.address) == found.piece
}

spec fn Hierarchy.piece_at(self, address: Address) -> Piece? {
  @descendant(address.level + address.path.size, address.path)
}

// Returns the piece that the path leads to, from the central piece at this height.
spec fn Hierarchy.descendant(self, height: Int, path: [Size]) -> Piece? {
  child = path.last() else return @central(height)
  parent = try @descendant(height, path[..path.size - 1])
  if @rule.children(parent) returns _ { @rule.children(parent).get(child) } else { none }
}

spec fn Hierarchy.central(self, level: Int) -> Piece? {
  decreases max(level, 0)

  if level <= 0 {
    return if @center.tile(@rule) returns _ { @center.tile(@rule) } else { none }
  }

  (piece, below) = (try @central(level - 1), try Size.of(level - 1))
  if @center.parent(@rule, piece, below) returns _ {
    @center.parent(@rule, piece, below)
  } else {
    none
  }
}

// Whether `inner` is `outer`, or descends from it.
spec fn descends(inner: Address, outer: Address) -> Bool {
  generations = outer.level - inner.level
  generations >= 0 and outer.path == inner.path[..max(inner.path.size - generations, 0)]
}

// Whether `contact` says that the piece touches the window, or that an ancestor is wholly in it.
spec fn Hierarchy.is_in_view(self, address: Address, window: Window) -> Bool {
  (@piece_at(address) is some(piece) and contact(window, @rule.corners(piece)) is not :apart)
    or @is_inside(address, window)
}

spec fn Hierarchy.is_inside(self, address: Address, window: Window) -> Bool {
  any outer: Address {
    descends(address, outer)
      and @piece_at(outer) is some(piece)
      and contact(window, @rule.corners(piece)) is :within
  }
}

spec fn Hierarchy.is_sound(self, pending: Pending, window: Window) -> Bool {
  @is_at_address(Found { address: pending.address, piece: pending.piece })
    and if pending.is_within { @is_inside(pending.address, window) }
}

// If the first steps of a path lead nowhere, so does the whole path.
proof fn dead_end(hierarchy: Hierarchy, height: Int, path: [Size], steps: Int) {
  require 0 <= steps <= path.size

  claim if hierarchy.descendant(height, path[..steps]) is none {
    hierarchy.descendant(height, path) is none
  }

  if steps < path.size { dead_end(hierarchy, height, path[..path.size - 1], steps) }
}
