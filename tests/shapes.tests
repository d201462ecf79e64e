// Which of a rule's shapes appear, compared with what the README says is enough for all of them to.

import tilings { Address, Child, Laying, OrderLine, Room, Shape, Window }

import ../geometry/grid { box }
import ../rules/squares { quartered }

// A 2 by 2 square divides into eight dominoes, and a 2 by 1 domino into two squares.
fn squares_and_dominoes() -> List<Shape> {
  dominoes = List.filled_by(8, i => {
    (x, y) = (i % 2 * 2, i / 2)
    Child { shape: "domino", corners: box(x, y, x + 2, y + 1, over: 2) }
  })

  squares = List.filled_by(2, x => Child { shape: "square", corners: box(x, 0, x + 1, 1) })
  [
    Shape { name: "square", corners: box(0, 0, 2, 2), children: dominoes },
    Shape { name: "domino", corners: box(0, 0, 2, 1), children: squares },
  ]
}

// Returns the names of the shape's descendants in each generation, from its children on.
fn generations(shapes: [Shape], shape: Shape) -> List<Set<Text>> {
  var found = List<Set<Text>>(), names = Set.of([copy shape.name])
  for _ in 0..shapes.size * shapes.size {
    parents = shapes.filter(parent => names.has(parent.name))
    names = Set.of(parents.flat_map(parent => parent.children.map(child => child.shape)))
    found.push(names)
  }

  found
}

fn all_descend_from_all(shapes: [Shape]) -> Bool {
  shapes.all(shape => {
    shapes.all(other => generations(shapes, shape).any(names => names.has(other.name)))
  })
}

fn follows_advice(shapes: [Shape]) -> Bool {
  all_descend_from_all(shapes)
    and shapes.any(shape => shape.children.any(child => child.shape == shape.name))
}

// Looks under the central ancestors, up to a level that's enough for three shapes.
fn all_appear(shapes: [Shape]) -> Bool fails tilings.Refusal {
  tiling = tilings.custom(shapes)
  for level in 1..=5 {
    ancestor = tiling.tile(Address { level, path: [] }) else panic("the chain never ends")
    tiles = tiling.patch(Window.around(ancestor.corners)).tiles
    if Set.of(tiles.map(tile => tile.shape)).size == shapes.size { return true }
  }

  false
}

test "squares and dominoes that take turns give only squares, so they miss the advice" {
  shapes = squares_and_dominoes()
  floor = tilings.custom(shapes).lay(Room.new(box(-50, -50, 50, 50)), Laying.new())
  expect floor.order_list() == [OrderLine { shape: "square", whole: 2500, cut: 0 }]
  expect all_descend_from_all(shapes) and not all_appear(shapes)
  expect not follows_advice(shapes)
}

// A unit square whose children are the shapes that have a bit in `chosen`.
fn square(name: Size, chosen: Int) -> Shape {
  names = [0, 1, 2].filter(other => ((chosen >> other) & 1) == 1)
  quartered("{name}", names.map(other => "{other}"))
}

test "every shape appears in each rule of three squares that follows the advice" {
  shapes = [square(0, each(1..8)), square(1, each(1..8)), square(2, each(1..8))]
  if follows_advice(shapes) { expect all_appear(shapes) }
}
