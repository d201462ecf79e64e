// Prints a window of a tiling as an SVG picture, with the middle tile and its neighbors picked out.
// Or prints a room, with its cut tiles picked out. In a browser, point at a tile to see its
// address.

import markup
import tilings { Address, Laying, Point, Room, Tiling, Window }

import ./picture as pictures { Picture }
import ./pinwheel

const usage = "usage: demo kite_and_dart|rhombus|chair|pinwheel (LEFT BOTTOM RIGHT TOP | room)"
const palette = ["#e9c893", "#35707e", "#f5e9d0", "#8fb5ad", "#5b948f"]

// A window's picture picks out tiles with the first two of these, and a room's with the last.
const middle_color = "#a8322d"
const neighbor_color = "#e58a5e"
const cut_color = "#e58a5e"

type System = kite_and_dart | rhombus | chair | pinwheel

// What the arguments ask for a picture of.
type Subject = window(Window) | room

fn System.tiling(self) -> Tiling {
  match self {
    :kite_and_dart => tilings.kite_and_dart()
    :rhombus => tilings.rhombus()
    :chair => tilings.chair()
    :pinwheel => pinwheel.tiling()
  }
}

// Colors Penrose's tiles by their shape, and others by which child of their parent they are.
fn color(shape: Str, address: Address) -> Str {
  match shape {
    "kite" | "thick" => palette[0]
    "dart" | "thin" => palette[1]
    else => palette[(address.path.last() else 0) % palette.size]
  }
}

fn draw_window(tiling: Tiling, window: Window) -> Html {
  patch = tiling.patch(window)
  middle = window.lower_left.plus(window.upper_right).scaled(1, 2)
  picked = tiling.patch(Window.around([middle])).tiles[0].address

  picture = Picture.new(window)
  var polygons = List<Html>()
  for i, tile in patch.tiles {
    is_beside = patch.neighbors[i].any(neighbor => patch.tiles[neighbor].address == picked)
    fill = if tile.address == picked {
      middle_color
    } else if is_beside {
      neighbor_color
    } else {
      color(tile.shape, tile.address)
    }

    points = picture.pixels(tile.corners)
    polygons.push("""
      <polygon points="{points}" fill="{fill}"><title>{tile.address}</title></polygon>
      """)
  }

  picture.svg(polygons)
}

// An L-shaped kitchen with a column, in millimeters.
fn kitchen() -> Room {
  outline = [(0, 0), (4200, 0), (4200, 1800), (2400, 1800), (2400, 3100), (0, 3100)]
  column = [(1000, 1000), (1300, 1000), (1300, 1300), (1000, 1300)]
  Room.new(outline.map(((x, y)) => Point.at(x, y)), [column.map(((x, y)) => Point.at(x, y))])
}

fn kitchen_laying() -> Laying {
  Laying.new(Point.at(150, 0), Point.turn(1, 8), Point.at(2000, 1500))
}

fn draw_room(tiling: Tiling, room: Room, laying: Laying) -> Html {
  margin = Point.at(50, 50)
  around = Window.around(room.outline)
  frame = Window.around([around.lower_left.minus(margin), around.upper_right.plus(margin)])
  picture = Picture.new(frame)
  var paths = List<Html>()
  for tile in tiling.lay(room, laying).tiles {
    fill = if tile.is_whole { color(tile.shape, tile.address) } else { cut_color }
    title = "{tile.address} keeps {(tile.share.x() * 100.0).to_fixed(1)}%"
    rings = tile.pieces.flat_map(piece => [copy piece.outline] + piece.holes)
    paths.push("""
      <path d="{picture.path(rings)}" fill="{fill}"><title>{title}</title></path>
      """)
  }

  walls = picture.path([copy room.outline] + room.holes)
  paths.push("""
    <path d="{walls}" fill="none" stroke-width="4"/>
    """)
  picture.svg(paths)
}

// Returns none if the arguments don't fit the usage, and fails if their window is refused.
fn read_arguments() -> (System, Subject)? {
  arguments = Env.args()
  system = try System.from_name((try arguments.first()).text())
  match arguments[1..] {
    [word] if word.text() == "room" => (system, :room)
    [left, bottom, right, top] => {
      (x0, y0) = (try left.to_float(), try bottom.to_float())
      (x1, y1) = (try right.to_float(), try top.to_float())
      if x0 == x1 or y0 == y1 { return none }  // Such a window has tiles, but no area to draw.
      (system, :window(Window.new(x0, y0, x1, y1)))
    }
    else => none
  }
}

fn main() -> u8 {
  (system, subject) = read_arguments() else {
    Log.line("{usage}")
    return 2
  }

  svg = match subject {
    :window(window) => draw_window(system.tiling(), window)
    :room => draw_room(system.tiling(), kitchen(), kitchen_laying())
  }

  Console.print(svg.text())
  0
}
