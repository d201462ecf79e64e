// The outlines around an area, kept in a tree so that a question about one place needn't look at
// all of their edges.

import ../exact/point { Point }
import ./segment { Bounds, Segment, marked_edges }
import ./spans { Span }

pub type Boundary { anchor: Point, root: Node }

// A run of one outline's edges, or else one or more whole outlines. A run's `chord` goes straight
// from its start to its end, so if it has no `halves`, that's its only edge.
type Node { bounds: Bounds, chord: Chord?, halves: List<Node> }

data Chord { outline: Size, segment: Segment }

// There has to be an outline, and each needs a few corners, none of them twice. The area is on
// their left.
pub fn Boundary.new(outlines: [List<Point>]) -> Boundary {
  anchor = outlines[0][0]
  loops = List.filled_by(outlines.size, i => {
    Node { ..run_of(marked_edges(outlines[i], anchor), i), chord: none }
  })

  Boundary { anchor, root: group_of(loops) }
}

fn run_of(edges: [Segment], outline: Size) -> Node {
  require not edges.is_empty()
  decreases edges.size

  segment = Segment { start: edges[0].start, end: edges[edges.size - 1].end }
  chord = Chord { outline, segment }
  if edges.size == 1 { return Node { bounds: edges[0].bounds(), chord, halves: [] } }
  middle = edges.size / 2
  pair(run_of(edges[..middle], outline), run_of(edges[middle..], outline), chord)
}

// Puts outlines that are near each other together, by halving them across their widest spread.
fn group_of(take loops: List<Node>) -> Node {
  require not loops.is_empty()
  decreases loops.size

  if loops.size == 1 { return loops.remove(0) }
  is_wide =
    spread(loops.map(node => node.bounds.left)) > spread(loops.map(node => node.bounds.bottom))
  loops.sort_by(node => if is_wide { node.bounds.left } else { node.bounds.bottom })
  rest = loops.split_off(loops.size / 2)
  pair(group_of(loops), group_of(rest), none)
}

fn spread(values: [F64]) -> F64 { (values.max() else 0.0) - (values.min() else 0.0) }

fn pair(take first: Node, take second: Node, take chord: Chord?) -> Node {
  Node { bounds: first.bounds.joined(second.bounds), chord, halves: [first, second] }
}

// Returns a polygon's edges in the order of its corners, in a form that can be compared with this
// boundary's.
pub fn Boundary.edges_of(self, corners: [Point]) -> List<Segment> { marked_edges(corners, @anchor) }

// Returns a boundary that's the same as this one near the edges, and much plainer elsewhere.
//
// A run that stays outside the edges' bounds is replaced by its chord, and a whole outline by
// nothing. Neither changes what's inside those bounds.
pub fn Boundary.near(self, edges: [Segment]) -> List<read Segment> {
  from self

  @chords_near(edges).map(chord => chord.segment)
}

// Those of one outline come together.
fn Boundary.chords_near(self, edges: [Segment]) -> List<read Chord> {
  from self

  var bounds = edges[0].bounds()
  for edge in edges { bounds = bounds.joined(edge.bounds()) }

  var found = List<read Chord>(), pending: List<read Node> = [@root]
  while pending.pop() is some(node) {
    if node.halves.is_empty() or node.bounds.is_apart_from(bounds) {
      if node.chord is some(chord) { found.push(chord) }
    } else {
      for half in reverse node.halves { pending.push(half) }
    }
  }

  found
}

// Returns the spans of the segment between two different points.
pub fn Boundary.split(self, start: Point, end: Point) -> List<Span> {
  edges = @edges_of([start, end])
  spans.split(edges[0], @near(edges))
}

// Returns the position of an anticlockwise outline that the segment between two points starts in.
pub fn Boundary.outline_around(self, start: Point, end: Point) -> Size? {
  edges = @edges_of([start, end])
  for chords in @chords_near(edges).chunks_by(chord => chord.outline) {
    outline: List<read Segment> = chords.map(chord => chord.segment)
    if spans.split(edges[0], outline)[0].is_inside() { return chords[0].outline }
  }

  none
}

// Returns the positions of two outlines that have a point in common, if any do. They're the same if
// an outline touches itself.
pub fn Boundary.meeting(self) -> (Size, Size)? { meeting_within(@root) }

fn meeting_within(node: Node) -> (Size, Size)? {
  [first, second] = node.halves else return none
  meeting_within(first) else meeting_within(second) else meeting_between(first, second)
}

// allow(may-not-terminate): at least every other call goes down one of two balanced trees.
fn meeting_between(first: Node, second: Node) -> (Size, Size)? {
  if first.bounds.is_apart_from(second.bounds) { return none }

  // The two take turns to be halved.
  if first.halves is [a, b] {
    return meeting_between(second, a) else meeting_between(second, b)
  }

  if not second.halves.is_empty() { return meeting_between(second, first) }
  (a, b) = (try first.chord, try second.chord)
  if a.segment.crosses(b.segment) or starts_on(a, b) or starts_on(b, a) {
    (min(a.outline, b.outline), max(a.outline, b.outline))
  } else {
    none
  }
}

// Whether an edge starts on another, other than by following it.
fn starts_on(edge: Chord, other: Chord) -> Bool {
  follows = edge.outline == other.outline and edge.segment.start.point == other.segment.end.point
  not follows and other.segment.has(edge.segment.start)
}
