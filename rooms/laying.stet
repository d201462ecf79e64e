// How a pattern is put down in a room.

import ../exact/point { Point }
import ../geometry/placement { Placement }
import ../growth/address { Address }

// The placement takes the pattern's coordinates to the room's.
pub type Laying { placement: Placement, pub readonly centerpiece: Address? }

pub type LayingError = size_not_above_zero | not_a_turn

pub LayingError is Shown {
  fn text(self) -> Text {
    match self {
      :size_not_above_zero => "a laying's size has to be a point on the x axis that's above zero"
      :not_a_turn => "a laying's turn has to be a point at distance 1 from the origin"
    }
  }
}

// Enlarges the pattern by `size`, which is a point on the x axis. Then turns it about its origin
// until its x axis points at `turn`, such as `Point.turn(1, 8)`, and moves that origin to `origin`.
//
// The `centerpiece` is an ancestor that's laid as one large tile. It's checked when a tiling is
// laid.
pub fn Laying.new(
  size: Point = Point.at(1, 0),
  turn: Point = Point.at(1, 0),
  origin: Point = Point.zero(),
  centerpiece: Address? = none,
) -> Laying fails LayingError {
  if size.y_sign() != 0 or size.x_sign() <= 0 { fail :size_not_above_zero }
  if turn.times(turn.mirrored()) != Point.at(1, 0) { fail :not_a_turn }
  placement = Placement { is_mirrored: false, factor: size.times(turn), origin }
  Laying { placement, centerpiece }
}

// Takes points from the pattern's coordinates to the room's.
pub fn Laying.in_room(self, points: [Point]) -> List<Point> { @placement.place_all(points) }

// Takes points from the room's coordinates to the pattern's.
pub fn Laying.in_pattern(self, points: [Point]) -> List<Point> {
  @placement.inverse().place_all(points)
}
