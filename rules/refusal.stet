import ../exact/point { Point }

// Why a rule was refused. A Text is a shape's name, and a Size is the position of one of its
// children, from 0.
pub type Refusal =
  | no_shapes
  | repeated_name(Text)
  | bad_outline(Text)
  | areas_differ(Text, Point)  // The point's x is the children's area minus the parent's.
  | unknown_shape(Text, Size)
  | not_a_copy(Text, Size)
  | mixed_scales(Text, Size)
  | not_smaller
  | bad_fit(Text)
  | bad_whole(Text)
  | unpaired_half(Text)
  | not_edge_to_edge(Text)
  | tiles_differ(Text)  // This name is a tile's, so it may come from a shape's `half_of`.

pub Refusal is Shown {
  fn text(self) -> Text {
    match self {
      :no_shapes => "a rule needs at least one shape"
      :repeated_name(name) => "two shapes are named '{name}'"
      :bad_outline(name) => "the outline of '{name}' touches itself or has fewer than 3 corners"
      :areas_differ(name, excess) => {
        direction = if excess.x_sign() > 0 { "more" } else { "less" }
        "the children of '{name}' have {excess.x().abs()} {direction} area than it has"
      }
      :unknown_shape(name, child) =>
        "child {child} of '{name}' names a shape that isn't in the rule"
      :not_a_copy(name, child) =>
        "child {child} of '{name}' doesn't match its shape, corner for corner"
      :mixed_scales(name, child) =>
        "child {child} of '{name}' is shrunk by a different factor from the rule's first child"
      :not_smaller => "the children have to be smaller than the shapes that they copy"
      :bad_fit(name) => "the children of '{name}' overlap or stick out of it"
      :bad_whole(name) => "'{name}' and its mirror image meet somewhere besides their seam"
      :unpaired_half(name) => "'{name}' doesn't always have its mirror image across its seam"
      :not_edge_to_edge(name) =>
        "a rule with halves has to match whole edges, but '{name}' meets a tile along part of one"
      :tiles_differ(name) => "two tiles are named '{name}', but differ in size or shape"
    }
  }
}
