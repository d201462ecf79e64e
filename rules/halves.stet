// Some tiles, such as a kite, can only be cut into smaller ones if those may be halves. A rule for
// them divides half tiles, which are joined in pairs at the end.

part of rule

// Two cells that share an edge: a shape that lies where it was drawn, and `other`.
data Meeting { shape: Size, other: Cell }

// All of a tile, or one of the two halves that it's made of.
pub type Portion = whole | unmirrored_half | mirrored_half

pub fn Shape.is_half(self) -> Bool { @half_of is not none }

pub fn Shape.tile_name(self) -> Text { @half_of else @name }

// Returns the corners of the tile that this shape makes. A half's own corners come first, from one
// end of its seam to the other, and then its mirror image's lead back.
fn Shape.tile_corners(self) -> List<Point> {
  if not @is_half() { return @corners }
  @corners + @seam_reflection().place_all(@corners[1..@corners.size - 1]).reversed()
}

// Returns the corners of this portion of a tile, whose own are in the order of `tile_corners`.
pub fn Portion.of(self, take corners: List<Point>) -> List<Point> {
  seam_end = corners.size / 2  // The seam starts at corner 0, and the halves have as many each.
  match self {
    :whole => corners
    :unmirrored_half => corners[..seam_end + 1]
    :mirrored_half => corners[seam_end..] + corners[..1]
  }
}

fn Shape.seam_reflection(self) -> Placement {
  Placement.reflection(@corners[0], @corners[@corners.size - 1])
}

// Checks that a half has its mirror image across its seam, everywhere in the plane.
//
// Any two cells that share an edge are siblings, or else their parents share an edge. So this
// starts from siblings, and cuts each pair that it finds. It ends because there are only so many
// ways to match whole edges, which is why a rule with halves has to do that.
fn check_halves(rule: Rule) fails Refusal {
  for shape, outline in rule.tile_outlines {
    if not polygon.is_simple(outline) { fail :bad_whole(rule.shapes[shape].name) }
  }

  var seen = Set<Meeting>(), groups = copy rule.cuts
  while groups.pop() is some(group) {
    for meeting in checked_meetings(rule, group) {
      if seen.has(meeting) { continue }
      seen.add(meeting)
      groups.push(rule.cuts[meeting.shape] + rule.children(meeting.other))
    }
  }
}

// Returns each meeting in a group of cells, as it's seen from each side.
fn checked_meetings(rule: Rule, group: [Cell]) -> List<Meeting> fails Refusal {
  var meetings = List<Meeting>()
  for (a, b) in edges.overlapping(group.map(cell => rule.corners(cell))) {
    meetings.push(checked_meeting(rule, group[a.polygon], a.corner, group[b.polygon]))
    meetings.push(checked_meeting(rule, group[b.polygon], b.corner, group[a.polygon]))
  }

  meetings
}

// `neighbor` lies along the edge of `cell` that starts at corner number `edge`.
fn checked_meeting(rule: Rule, cell: Cell, edge: Size, neighbor: Cell) -> Meeting fails Refusal {
  shape = rule.shapes[cell.shape]
  placement = cell.placement.inverse().after(neighbor.placement)
  other = Cell { shape: neighbor.shape, placement }
  if not has_edge(rule.corners(other), shape.corners[edge], polygon.edge_end(shape.corners, edge)) {
    fail :not_edge_to_edge(shape.name)
  }

  is_seam = shape.is_half() and edge == shape.corners.size - 1
  if is_seam and other != Cell { shape: cell.shape, placement: shape.seam_reflection() } {
    fail :unpaired_half(shape.name)
  }

  Meeting { shape: cell.shape, other }
}

fn has_edge(corners: [Point], a: Point, b: Point) -> Bool {
  corners.size.any_below(edge => {
    (start, end) = (corners[edge], polygon.edge_end(corners, edge))
    (start == a and end == b) or (start == b and end == a)
  })
}
