// Times each tiling on a small window, a large one, and small ones that are far from the origin.

import tilings { Point, Tiling, Window }

import ../demo/pinwheel

fn measure(name: Str, tiling: Tiling) {
  far = Point.at(1 << 60, 1 << 59)
  for (place, center, reach) in [
    ("small", Point.zero(), 10),
    ("large", Point.zero(), 200),
    ("at 10^18", far, 10),
    ("at 10^36", far.scaled(1 << 60), 10),
  ] {
    corner = Point.at(reach, reach)
    start = Clock.monotonic()
    patch = tiling.patch(Window.around([center.minus(corner), center.plus(corner)]))
    Console.print("{name}, {place}: {patch.tiles.size} tiles in {Clock.monotonic() - start}")
  }
}

fn main() {
  measure("kite and dart", tilings.kite_and_dart())
  measure("rhombus", tilings.rhombus())
  measure("chair", tilings.chair())
  measure("pinwheel", pinwheel.tiling())
}
