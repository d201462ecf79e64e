// How shapes divide into smaller copies, and the checks that a description has to pass.

part halves

import ../exact/point { Point, sum_of }
import ../geometry/edges
import ../geometry/placement { Placement }
import ../geometry/polygon
import ./refusal { Refusal }

// A shape, at the size that its tiles will have, and the children that it's cut into.
//
// A shape with `half_of` is half of the tile with that name. The other half is its mirror image in
// the edge from its last corner to its first, which is called its seam.
pub data Shape { name: Text, corners: List<Point>, children: List<Child>, half_of: Text? = none }

// A smaller copy of the named shape, drawn inside its parent's corners. Its first corner is the
// copy of that shape's first corner, and so on, which says how it's turned or mirrored.
pub data Child { shape: Text, corners: List<Point> }

// A copy of one of a rule's shapes, of any size, at some place in the pattern. A tile is one cell,
// or two if it's made of halves, and each of its ancestors is a larger one.
pub data Cell { shape: Size, placement: Placement }

// Shapes that have passed the checks. `cuts` has the children of each one, and `tile_outlines` the
// corners of the tile that it makes.
pub type Rule {
  pub readonly shapes: List<Shape>,
  pub readonly cuts: List<List<Cell>>,
  pub readonly tile_outlines: List<List<Point>>,
}
  claim every shape in @shapes { area_of_children(shape) == polygon.area(shape.corners) }
  claim every shape in @shapes { polygon.is_simple(shape.corners) }
  claim every shape in @shapes { is_filled(shape) }
  claim @cuts.size == @shapes.size
    and every i, cells in @cuts { are_cut_from(cells, @shapes[i], @shapes) }
  claim are_shrunk_alike(@cuts)

// Each cell is the shape that its child names, and lies just where that child was drawn.
spec fn are_cut_from(cells: [Cell], parent: Shape, shapes: [Shape]) -> Bool {
  cells.size == parent.children.size and every i, cell in cells {
    cell.shape < shapes.size
      and shapes[cell.shape].name == parent.children[i].shape
      and cell.placement.place_all(shapes[cell.shape].corners) == parent.children[i].corners
  }
}

// Every child of every shape has the first one's scale, which is less than 1.
spec fn are_shrunk_alike(cuts: [List<Cell>]) -> Bool {
  if cuts.size == 0 or cuts[0].size == 0 { return false }
  scale = cuts[0][0].placement.area_scale()
  scale.minus(Point.at(1, 0)).x_sign() < 0 and every cells in cuts {
    every cell in cells { cell.placement.area_scale() == scale }
  }
}

// Tiles with the same name have the same size and shape.
spec fn names_tell_tiles_apart(shapes: [Shape], outlines: [List<Point>]) -> Bool {
  outlines.size == shapes.size and every i, a in shapes {
    every j, b in shapes {
      if i != j and (a.half_of else a.name) == (b.half_of else b.name) {
        polygon.figure(outlines[i]) == polygon.figure(outlines[j])
      }
    }
  }
}

pub fn Rule.new(shapes: [Shape]) -> Rule fails Refusal {
  claim if succeeds { result.shapes == shapes }
  claim if succeeds { names_tell_tiles_apart(shapes, result.tile_outlines) }
  claim if succeeds and shapes.any(shape => shape.half_of is not none) {
    check_halves(result) returned _
  }

  if shapes.is_empty() { fail :no_shapes }
  var indexes = Map<Text, Size>()
  for index, shape in shapes {
    invariant every name, at in indexes { at < shapes.size and shapes[at].name == name }

    if indexes.has(shape.name) { fail :repeated_name(shape.name) }
    if not polygon.is_simple(shape.corners) { fail :bad_outline(shape.name) }
    indexes[shape.name] = index
  }

  for shape in shapes { check_areas(shape) }
  cuts = shapes.map(shape => cut(shape, shapes, indexes))
  check_scales(shapes, cuts)
  for shape in shapes { check_fit(shape) }
  rule = Rule { shapes, cuts, tile_outlines: shapes.map(shape => shape.tile_corners()) }
  if shapes.any(shape => shape.is_half()) { check_halves(rule) }
  check_tile_names(shapes, rule.tile_outlines)
  rule
}

pub fn Rule.corners(self, cell: Cell) -> List<Point> {
  cell.placement.place_all(@shapes[cell.shape].corners)
}

pub fn Rule.children(self, parent: Cell) -> List<Cell> {
  @cuts[parent.shape].map(child => Cell {
    shape: child.shape,
    placement: parent.placement.after(child.placement),
  })
}

fn check_areas(shape: Shape) fails Refusal {
  claim succeeds == (area_of_children(shape) == polygon.area(shape.corners))

  (children, parent) = (area_of_children(shape), polygon.area(shape.corners))
  if children != parent { fail :areas_differ(shape.name, children.minus(parent)) }
}

fn area_of_children(shape: Shape) -> Point {
  sum_of(shape.children.map(child => polygon.area(child.corners)))
}

// Works out which shape each child is a copy of, and how it's placed.
fn cut(parent: Shape, shapes: [Shape], indexes: Map<Text, Size>) -> List<Cell> fails Refusal {
  proved require every name, at in indexes { at < shapes.size and shapes[at].name == name }
  claim if succeeds { are_cut_from(result, parent, shapes) }

  var cells = List<Cell>()
  for index, child in parent.children {
    shape = indexes.get(child.shape) else fail :unknown_shape(parent.name, index)
    placement = Placement.matching(shapes[shape].corners, child.corners)
      else fail :not_a_copy(parent.name, index)
    cells.push(Cell { shape, placement })
  }

  cells
}

// If children shrank at different rates, tiles would get ever larger or smaller across the plane.
fn check_scales(shapes: [Shape], cuts: [List<Cell>]) fails Refusal {
  claim succeeds == are_shrunk_alike(cuts)

  scale = cuts[0][0].placement.area_scale()  // A shape has area, so by now it has a child.
  for shape, cells in cuts {
    if cells.find_where(cell => cell.placement.area_scale() != scale) is some(index) {
      fail :mixed_scales(shapes[shape].name, index)
    }
  }

  if scale.minus(Point.at(1, 0)).x_sign() >= 0 { fail :not_smaller }
}

// The right total area isn't enough, since an overlap can make up for a gap.
fn check_fit(shape: Shape) fails Refusal {
  claim succeeds == is_filled(shape)

  if not is_filled(shape) { fail :bad_fit(shape.name) }
}

fn is_filled(shape: Shape) -> Bool {
  edges.fill_exactly(shape.children.map(child => child.corners), shape.corners)
}

// An order list goes by names, so it would count two different tiles with one name as the same.
//
// Shapes' own names don't repeat, so of two tiles that share one, at least one is made of halves.
// That one is its own mirror image, so there's no need to try turning either of them over.
fn check_tile_names(shapes: [Shape], outlines: [List<Point>]) fails Refusal {
  proved require outlines.size == shapes.size
  claim succeeds == names_tell_tiles_apart(shapes, outlines)

  var firsts = Map<Text, Size>()
  for index, shape in shapes {
    invariant every name, at in firsts { at < index and shapes[at].tile_name() == name }
    invariant every i, earlier in shapes[..index] {
      firsts.get(earlier.tile_name()) is some(at)
        and (at == i or polygon.figure(outlines[at]) == polygon.figure(outlines[i]))
    }

    first = firsts.get_or_insert(shape.tile_name(), index)
    if first != index and polygon.figure(outlines[first]) != polygon.figure(outlines[index]) {
      fail :tiles_differ(shape.tile_name())
    }
  }
}
