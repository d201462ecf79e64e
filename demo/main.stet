// Prints a window of a tiling as an SVG picture, with the middle tile and its neighbors picked out.
// In a browser, point at a tile to see its address.

import markup
import tilings { Patch, Point, Tile, Tiling, Window }

import ./pinwheel

const usage = "usage: demo kite_and_dart|rhombus|chair|pinwheel LEFT BOTTOM RIGHT TOP"
const picture_width = 900.0
const palette = ["#e9c893", "#35707e", "#f5e9d0", "#8fb5ad", "#5b948f"]

type System = kite_and_dart | rhombus | chair | pinwheel

fn System.tiling(self) -> Tiling {
  match self {
    :kite_and_dart => tilings.kite_and_dart()
    :rhombus => tilings.rhombus()
    :chair => tilings.chair()
    :pinwheel => pinwheel.tiling()
  }
}

// Colors Penrose's tiles by their shape, and others by which child of their parent they are.
fn color(tile: Tile) -> Str {
  match tile.shape {
    "kite" | "thick" => palette[0]
    "dart" | "thin" => palette[1]
    else => palette[(tile.address.path.last() else 0) % palette.size]
  }
}

fn draw(tiling: Tiling, window: Window) -> Html {
  patch = tiling.patch(window)
  middle = window.lower_left.plus(window.upper_right).scaled(1, 2)
  picked = tiling.patch(Window.around([middle])).tiles[0].address

  size = window.upper_right.minus(window.lower_left)
  scale = picture_width / size.x()
  var polygons = List<Html>()
  for i, tile in patch.tiles {
    is_beside = patch.neighbors[i].any(neighbor => patch.tiles[neighbor].address == picked)
    fill = if tile.address == picked {
      "#a8322d"
    } else if is_beside {
      "#e58a5e"
    } else {
      color(tile)
    }

    // Subtracting before rounding keeps the picture sharp, however far away the window is.
    points = tile.corners.map(corner => {
      offset = corner.minus(window.lower_left)
      "{(offset.x() * scale).to_fixed(2)},{((size.y() - offset.y()) * scale).to_fixed(2)}"
    })

    polygons.push("""
      <polygon points="{points.join(" ")}" fill="{fill}"><title>{tile.address}</title></polygon>
      """)
  }

  """
    <svg xmlns="http://www.w3.org/2000/svg" width="{picture_width}" height="{size.y() * scale}">
    <g stroke="#22313a" stroke-linejoin="round">{polygons}</g>
    </svg>
    """
}

fn read_arguments() -> (System, Window)? {
  [name, left, bottom, right, top] = Env.args() else return none
  system = try System.from_name(name.text())
  (x0, y0) = (try left.to_float(), try bottom.to_float())
  (x1, y1) = (try right.to_float(), try top.to_float())
  if x0 == x1 or y0 == y1 { return none }  // Such a window has tiles, but no room for a picture.
  (system, Window.new(x0, y0, x1, y1))
}

fn main() -> u8 {
  (system, window) = read_arguments() else {
    Log.line("{usage}")
    return 2
  }

  Console.print(draw(system.tiling(), window).text())
  0
}
