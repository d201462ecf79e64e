// Checks that no call costs far more than its input and its answer warrant. The limits are on CPU
// time, and are about ten times what the work takes, so a busy machine doesn't trip them.

import tasks
import tilings { Child, Point, Shape }

// Runs the work, and says whether it gave the right answer within the limits.
fn passes(label: Str, cpu: Duration, work: fn() -> Bool) -> Bool {
  limits = tasks.Limits { cpu: :total(cpu), memory: 200 << 20 }
  is_right = tasks.isolated(limits: limits, () => work()) catch tasks.StopReport(report) {
    Log.line("{label}: {report}")
    return false
  }

  if not is_right { Log.line("{label}: the answer is wrong") }
  is_right
}

fn self_similar(corners: [Point], children: [List<Point>]) -> List<Shape> {
  name = "tile"
  [Shape { name, corners, children: children.map(child => Child { shape: name, corners: child }) }]
}

fn outline(corners: [(Int, Int)], over: Int) -> List<Point> {
  corners.map(((x, y)) => Point.at(x, y, over))
}

// A plank that's n times as long as it's wide, cut across into n * n planks.
fn planks(n: Int) -> List<Shape> {
  children = List.filled_by(n * n, i => outline([(i + 1, 0), (i + 1, n), (i, n), (i, 0)], n))
  self_similar(outline([(0, 0), (n, 0), (n, 1), (0, 1)], 1), children)
}

fn is_accepted(shapes: [Shape]) -> Bool {
  _ = tilings.custom(shapes) catch _ { return false }
  true
}

fn main() -> u8 {
  if passes("2,025 planks", 2s, () => is_accepted(planks(45))) { 0 } else { 1 }
}
