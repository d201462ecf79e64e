import ../exact/point { Point }
import ../geometry/grid { is_same_loop }
import ./cutter { Piece }

// Whether the pieces have just these outlines, in any order and from any corner.
pub fn have_outlines(pieces: [Piece], expected: [List<Point>]) -> Bool {
  pieces.size == expected.size
    and expected.all(corners => pieces.any(piece => is_same_loop(piece.outline, corners)))
}
