// Which rules with halves are accepted, by example and against a plain model.

import ../exact/point { Point }
import ../geometry/grid { outline }
import ./built_in
import ./rule { Child, Rule, Shape }
import ./squares { among_sound_shapes }

// Half of a square, whose seam is the square's diagonal. It's cut into two along its own axis.
fn half_square(first: [(Int, Int)], second: [(Int, Int)]) -> Shape {
  Shape {
    name: "half",
    corners: outline([(0, 0), (1, -1), (2, 0)]),
    children: [first, second].map(corners => Child { shape: "half", corners: outline(corners) }),
    half_of: "square",
  }
}

// With the corners renumbered, the seam is in the notch, and the mirror image overlaps the chair.
fn notched_chair() -> Shape {
  chair = built_in.chair()[0]
  children = chair.children.map(child => Child { ..child, corners: renumbered(child.corners) })
  Shape { name: "chair", corners: renumbered(chair.corners), children, half_of: "both" }
}

fn renumbered(corners: [Point]) -> List<Point> { corners[3..] + corners[..3] }

// A half square in the model, from one end of its seam, through its right angle, to the other end.
data Triangle { shape: Size, start: (Int, Int), apex: (Int, Int), end: (Int, Int) }

// Which shape a child of a half square is, and whether its seam runs away from its parent's apex.
data Choice { shape: Size, is_reversed: Bool }

fn Triangle.cut(self, choices: [Choice]) -> List<Triangle> {
  foot = ((@start.0 + @end.0) / 2, (@start.1 + @end.1) / 2)
  List.filled_by(2, i => {
    (outer, choice) = (if i == 0 { @start } else { @end }, choices[2 * @shape + i])
    (start, end) = if choice.is_reversed { (@apex, outer) } else { (outer, @apex) }
    Triangle { shape: choice.shape, start, apex: foot, end }
  })
}

fn Triangle.corners(self) -> List<Point> { outline([@start, @apex, @end]) }

fn large_triangle(shape: Size) -> Triangle {
  Triangle { shape, start: (0, 0), apex: (64, -64), end: (128, 0) }
}

// Cuts a shape again and again, and looks across every seam that's inside it.
fn seams_match(shape: Size, choices: [Choice], is_half: [Bool]) -> Bool {
  var triangles: List<Triangle> = [large_triangle(shape)]
  for _ in 0..7 {
    triangles = triangles.flat_map(triangle => triangle.cut(choices))
    for _, sharing in triangles.group_by(t => (min(t.start, t.end), max(t.start, t.end))) {
      [a, b] = sharing else continue
      if (is_half[a.shape] or is_half[b.shape]) and (a.shape != b.shape or a.start != b.start) {
        return false
      }
    }
  }

  true
}

test "halves that always meet their mirror images are accepted" {
  shape = half_square([(0, 0), (1, 0), (1, -1)], [(2, 0), (1, 0), (1, -1)])
  expect Rule.new([shape]) succeeds
  expect shape.tile_corners() == outline([(0, 0), (1, -1), (2, 0), (1, 1)])
}

// No two siblings share a seam here, so the fault only shows between cousins.
test "a half that meets a turned copy instead of its mirror image is refused" {
  shape = half_square([(0, 0), (1, 0), (1, -1)], [(1, -1), (1, 0), (2, 0)])
  expect Rule.new([Shape { ..shape, half_of: none }]) succeeds
  expect Rule.new([shape]) fails :unpaired_half("half")
}

test "a half has to make one outline with its mirror image, and match whole edges" {
  chair = built_in.chair()[0]
  expect Rule.new([Shape { ..chair, half_of: "T" }]) fails :not_edge_to_edge("chair")
  expect Rule.new([notched_chair()]) fails :bad_whole("chair")
}

test "a faulty half is refused wherever it is among whole shapes" {
  position = each(0..4)
  notched = among_sound_shapes(notched_chair(), position)
  expect Rule.new(notched) fails :bad_whole("chair")

  chairs = among_sound_shapes(Shape { ..built_in.chair()[0], half_of: "T" }, position)
  expect Rule.new(chairs) fails :not_edge_to_edge("chair")
}

// The two children meet along a side, and then two of their children meet along a seam.
test "a half that meets the mirror image of another shape is refused" {
  half = half_square([(0, 0), (1, 0), (1, -1)], [(2, 0), (1, 0), (1, -1)])
  var shapes = [copy half, Shape { ..half, name: "twin" }]
  shapes[0].children[1].shape = "twin"
  shapes[1].children[1].shape = "twin"
  expect Rule.new(shapes) succeeds
  shapes[1].children[1].shape = "half"
  expect Rule.new(shapes) fails :unpaired_half(_)
}

test "each rule of two half squares is accepted exactly when its seams always match" {
  is_half = each([true, true], [true, false], [false, true])
  names = ["first", "second"]
  var accepted = 0
  for bits in 0..256 {
    choices = List.filled_by(4, i => Choice {
      shape: (bits >> (2 * i)) & 1,
      is_reversed: ((bits >> (2 * i)) & 2) != 0,
    })

    shapes = List.filled_by(2, shape => Shape {
      name: names[shape],
      corners: large_triangle(shape).corners(),
      children: large_triangle(shape)
        .cut(choices)
        .map(child => Child { shape: names[child.shape], corners: child.corners() }),
      half_of: if is_half[shape] { "square" } else { none },
    })

    if 2.all_below(shape => seams_match(shape, choices, is_half)) {
      expect Rule.new(shapes) succeeds
      accepted += 1
    } else {
      expect Rule.new(shapes) fails :unpaired_half(_)
    }
  }

  expect 0 < accepted < 256
}
