// Fixes one tiling of the whole plane for a rule.
//
// One tile lies just where its shape was drawn. It and its ancestors are the central cells. They
// repeat a cycle of parents, chosen so that a central cell lies strictly inside the one that's a
// cycle above it. So they spread in every direction, and any window is inside one of them.
//
// Every address depends on the cycle, so choosing another would spoil the ones that users saved.

import ../geometry/placement { Placement }
import ../geometry/polygon
import ../rules/rule { Cell, Rule }
import ./address { Address }

// Says that a cell is child number `child` of the shape `parent`.
data Link { parent: Size, child: Size }

// The cycle starts with the central tile's own link, and goes up from there.
pub type Center { cycle: List<Link> } where cycle.size > 0

// A cell, and the links that lead down to it.
data Descendant { cell: Cell, links: List<Link> }

// Steps from each shape to an inner descendant, until it comes to a shape for the second time.
pub fn Center.new(rule: Rule) -> Center {
  var links = List<Link>(), reached_at = Map<Size, Size>(), shape: Size = 0
  loop {
    if reached_at.get(shape) is some(start) { return Center { cycle: links[start..].reversed() } }
    reached_at[shape] = links.size
    inner = inner_descendant(rule, shape)
    links.extend(inner.links)
    shape = inner.cell.shape
  }
}

// Finds the first descendant that's clear of the shape's outline. There is one, since descendants
// fill the shape and get as small as you like. Each is tested as soon as it's made, so that no
// generation is cut before all of it has been tried.
fn inner_descendant(rule: Rule, shape: Size) -> Descendant {
  var queue = Deque<Descendant>()
  var next = Descendant { cell: Cell { shape, placement: Placement.in_place() }, links: [] }
  loop {
    for child, cell in rule.children(next.cell) {
      found = Descendant { cell, links: next.links + [Link { parent: next.cell.shape, child }] }
      if not polygon.outlines_meet(rule.shapes[shape].corners, rule.corners(cell)) { return found }
      queue.push_back(found)
    }

    next = queue.pop_front() else panic("every shape has a child")
  }
}

pub fn Center.tile(self, rule: Rule) -> Cell {
  link = @cycle[0]
  Cell { shape: rule.cuts[link.parent][link.child].shape, placement: Placement.in_place() }
}

// Returns the parent of `cell`, which is the central cell at `level`.
pub fn Center.parent(self, rule: Rule, cell: Cell, level: Size) -> Cell {
  link = @cycle[level % @cycle.size]
  outward = rule.cuts[link.parent][link.child].placement.inverse()
  Cell { shape: link.parent, placement: cell.placement.after(outward) }
}

// Returns which child of its parent the central cell at `level` is.
pub fn Center.child_number(self, level: Int) -> Size { @cycle[level.floor_mod(@cycle.size)].child }

// Returns the address of the cell at `level` that `path` leads to from a central cell. It leaves
// out the first steps, for as long as they only lead to a smaller central cell.
pub fn Center.address(self, level: Size, path: [Size]) -> Address {
  claim result.level == level and result.path == @shortened(level, path)
  claim @is_shortest(level, result.path)
  claim if @is_shortest(level, path) { result.path == path }

  var skipped = 0
  while skipped < path.size and path[skipped] == @child_number(level + path.size - skipped - 1) {
    skipped += 1
  }

  Address { level, path: path[skipped..] }
}

// This is `child_number` for proofs, whose levels have no limit.
pub spec fn Center.central_step(self, level: Int) -> Size {
  @cycle[level.floor_mod(@cycle.size)].child
}

// Whether the path's first step, if it has one, leaves the central cells.
pub spec fn Center.is_shortest(self, level: Size, path: [Size]) -> Bool {
  path.size == 0 or path[0] != @cycle[(level + path.size - 1) % @cycle.size].child
}

spec fn Center.shortened(self, level: Size, path: [Size]) -> [Size] {
  if path.size > 0 and path[0] == @cycle[(level + path.size - 1) % @cycle.size].child {
    @shortened(level, path[1..])
  } else {
    path
  }
}

// A larger window starts from a larger central cell, and still gives a tile the same address.
pub proof fn address_ignores_start(center: Center, level: Size, path: [Size], longer: [Size]) {
  require longer.size >= path.size and longer[longer.size - path.size..] == path
  require every i in 0..longer.size - path.size {
    longer[i] == center.child_number(level + longer.size - i - 1)
  }

  claim center.address(level, longer) == center.address(level, path)

  if longer.size > path.size { address_ignores_start(center, level, path, longer[1..]) }
}

// Two cells that were reached from the same central cell never share an address.
pub proof fn addresses_differ(center: Center, level: Size, first: [Size], second: [Size]) {
  require first.size == second.size and first != second

  claim center.address(level, first) != center.address(level, second)
}
