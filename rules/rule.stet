// How shapes divide into smaller copies, and the checks that a description has to pass.

part halves

import ../exact/point { Point }
import ../geometry/edges
import ../geometry/placement { Placement }
import ../geometry/polygon
import ./refusal { Refusal }

// A shape, at the size that its tiles will have, and the children that it's cut into.
//
// A shape with `half_of` is half of the tile with that name. The other half is its mirror image in
// the edge from its last corner to its first, which is called its seam.
pub data Shape { name: Text, corners: List<Point>, children: List<Child>, half_of: Text? = none }

// A smaller copy of the named shape, drawn inside its parent's corners. Its first corner is the
// copy of that shape's first corner, and so on, which says how it's turned or mirrored.
pub data Child { shape: Text, corners: List<Point> }

// A copy of one of a rule's shapes, of any size.
pub data Piece { shape: Size, placement: Placement }

// Shapes that have passed the checks. `cuts` has the children of each one, and `tile_outlines` the
// corners of the tile that it makes.
pub type Rule {
  pub readonly shapes: List<Shape>,
  pub readonly cuts: List<List<Piece>>,
  pub readonly tile_outlines: List<List<Point>>,
}
  claim every shape in @shapes { area_of_children(shape) == polygon.area(shape.corners) }

pub fn Rule.new(shapes: [Shape]) -> Rule fails Refusal {
  claim if succeeds { result.shapes == shapes }

  if shapes.is_empty() { fail :no_shapes }
  var indexes = Map<Text, Size>()
  for index, shape in shapes {
    if indexes.has(shape.name) { fail :repeated_name(shape.name) }
    if not polygon.is_simple(shape.corners) { fail :bad_outline(shape.name) }
    indexes[shape.name] = index
  }

  for shape in shapes { check_areas(shape) }
  cuts = shapes.map(shape => cut(shape, shapes, indexes))
  check_scales(shapes, cuts)
  for shape in shapes { check_fit(shape) }
  rule = Rule { shapes, cuts, tile_outlines: shapes.map(shape => shape.tile_corners()) }
  if shapes.any(shape => shape.is_half()) { check_halves(rule) }
  rule
}

pub fn Rule.corners(self, piece: Piece) -> List<Point> {
  piece.placement.place_all(@shapes[piece.shape].corners)
}

pub fn Rule.children(self, parent: Piece) -> List<Piece> {
  @cuts[parent.shape].map(child => Piece {
    shape: child.shape,
    placement: parent.placement.after(child.placement),
  })
}

fn check_areas(shape: Shape) fails Refusal {
  claim succeeds == (area_of_children(shape) == polygon.area(shape.corners))

  (children, parent) = (area_of_children(shape), polygon.area(shape.corners))
  if children != parent { fail :areas_differ(shape.name, children.minus(parent)) }
}

fn area_of_children(shape: Shape) -> Point {
  var total = Point.zero()
  for child in shape.children { total = total.plus(polygon.area(child.corners)) }
  total
}

// Works out which shape each child is a copy of, and how it's placed.
fn cut(parent: Shape, shapes: [Shape], indexes: Map<Text, Size>) -> List<Piece> fails Refusal {
  var pieces = List<Piece>()
  for index, child in parent.children {
    shape = indexes.get(child.shape) else fail :unknown_shape(parent.name, index)
    placement = Placement.matching(shapes[shape].corners, child.corners)
      else fail :not_a_copy(parent.name, index)
    pieces.push(Piece { shape, placement })
  }

  pieces
}

// If children shrank at different rates, tiles would get ever larger or smaller across the plane.
fn check_scales(shapes: [Shape], cuts: [List<Piece>]) fails Refusal {
  scale = cuts[0][0].placement.area_scale()  // A shape has area, so by now it has a child.
  for shape, pieces in cuts {
    if pieces.find_where(piece => piece.placement.area_scale() != scale) is some(index) {
      fail :mixed_scales(shapes[shape].name, index)
    }
  }

  if scale.minus(Point.at(1, 0)).x_sign() >= 0 { fail :not_smaller }
}

// The right total area isn't enough, since an overlap can make up for a gap.
fn check_fit(shape: Shape) fails Refusal {
  if not edges.fill_exactly(shape.children.map(child => child.corners), shape.corners) {
    fail :bad_fit(shape.name)
  }
}
