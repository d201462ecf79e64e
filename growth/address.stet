// Names for tiles and their ancestors, which don't depend on any window.

// `level` is 0 for a tile, 1 for a tile's parent, and so on. `path` says which child to take in
// each generation, starting from the smallest central ancestor (see center.stet).
pub data Address { level: Size, path: List<Size> }

// The text has a slash before each child's number, and a `*` for each level that it stops short
// of a tile. So the parent of /2/0/1 is /2/0/*, and the central tile is just a slash.
pub Address is Shown {
  fn text(self) -> Text {
    parts = @path.map(child => "{child}") + List.filled(@level, "*")
    "/{parts.join("/")}"
  }
}

pub Address is FromText {
  fn read(text: Str) -> Address? { Address.parse(text) }
}

// Reads an address's text back, or returns none if the text isn't one.
pub fn Address.parse(text: Str) -> Address? {
  parts = try text.strip_prefix("/")
  var address = Address { level: 0, path: [] }
  if parts.is_empty() { return address }
  for part in parts.split('/') {
    if part == "*" {
      address.level += 1
    } else if address.level == 0 {
      address.path.push(try Size.of(try part.parse_digits(10)))
    } else {
      return none
    }
  }

  address
}

// Returns the address of the shape that this one was cut from. The chain never ends.
pub fn Address.parent(self) -> Address {
  Address { level: @level + 1, path: @path[..max(@path.size - 1, 0)] }
}

// Whether `inner` is `outer`, or has it in its chain of parents.
pub fn is_under(inner: Address, outer: Address) -> Bool {
  generations = outer.level - inner.level
  generations >= 0 and inner.path[..max(inner.path.size - generations, 0)] == outer.path
}
