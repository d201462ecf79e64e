// Prints a window of a tiling as an SVG picture, with the middle tile and its neighbors picked out.
// Or prints a room, with its cut tiles picked out. In a browser, point at a tile to see its
// address.

import markup
import tilings { Address, Laying, Point, Room, Tiling, Window }

import ./pinwheel

const usage = "usage: demo kite_and_dart|rhombus|chair|pinwheel (LEFT BOTTOM RIGHT TOP | room)"
const picture_width = 900.0
const palette = ["#e9c893", "#35707e", "#f5e9d0", "#8fb5ad", "#5b948f"]

type System = kite_and_dart | rhombus | chair | pinwheel

fn System.tiling(self) -> Tiling {
  match self {
    :kite_and_dart => tilings.kite_and_dart()
    :rhombus => tilings.rhombus()
    :chair => tilings.chair()
    :pinwheel => pinwheel.tiling()
  }
}

// Colors Penrose's tiles by their shape, and others by which child of their parent they are.
fn color(shape: Str, address: Address) -> Str {
  match shape {
    "kite" | "thick" => palette[0]
    "dart" | "thin" => palette[1]
    else => palette[(address.path.last() else 0) % palette.size]
  }
}

fn draw(tiling: Tiling, window: Window) -> Html {
  patch = tiling.patch(window)
  middle = window.lower_left.plus(window.upper_right).scaled(1, 2)
  picked = tiling.patch(Window.around([middle])).tiles[0].address

  size = window.upper_right.minus(window.lower_left)
  scale = picture_width / size.x()
  var polygons = List<Html>()
  for i, tile in patch.tiles {
    is_beside = patch.neighbors[i].any(neighbor => patch.tiles[neighbor].address == picked)
    fill = if tile.address == picked {
      "#a8322d"
    } else if is_beside {
      "#e58a5e"
    } else {
      color(tile.shape, tile.address)
    }

    points = pixels(tile.corners, window)
    polygons.push("""
      <polygon points="{points}" fill="{fill}"><title>{tile.address}</title></polygon>
      """)
  }

  """
    <svg xmlns="http://www.w3.org/2000/svg" width="{picture_width}" height="{size.y() * scale}">
    <g stroke="#22313a" stroke-linejoin="round">{polygons}</g>
    </svg>
    """
}

// An L-shaped kitchen with a column, in millimeters.
fn kitchen() -> Room {
  outline = [(0, 0), (4200, 0), (4200, 1800), (2400, 1800), (2400, 3100), (0, 3100)]
  column = [(1000, 1000), (1300, 1000), (1300, 1300), (1000, 1300)]
  Room.new(outline.map(((x, y)) => Point.at(x, y)), [column.map(((x, y)) => Point.at(x, y))])
}

fn kitchen_laying() -> Laying {
  Laying.new(Point.at(150, 0), Point.turn(1, 8), Point.at(2000, 1500))
}

fn draw_room(tiling: Tiling, room: Room, laying: Laying) -> Html {
  margin = Point.at(50, 50)
  around = Window.around(room.outline)
  frame = Window.around([around.lower_left.minus(margin), around.upper_right.plus(margin)])
  var paths = List<Html>()
  for tile in tiling.lay(room, laying).tiles {
    fill = if tile.is_whole { color(tile.shape, tile.address) } else { "#e58a5e" }
    title = "{tile.address} keeps {(tile.share.x() * 100.0).to_fixed(1)}%"
    rings = tile.pieces.flat_map(piece => [copy piece.outline] + piece.holes)
    paths.push("""
      <path d="{path(rings, frame)}" fill="{fill}"><title>{title}</title></path>
      """)
  }

  size = frame.upper_right.minus(frame.lower_left)
  walls = path([copy room.outline] + room.holes, frame)
  """
    <svg xmlns="http://www.w3.org/2000/svg" width="{picture_width}" height="{picture_width * size.y() / size.x()}">
    <g stroke="#22313a" stroke-linejoin="round">{paths}<path d="{walls}" fill="none" stroke-width="4"/></g>
    </svg>
    """
}

// Returns an SVG path. Holes go the other way round from outlines, so they're left unfilled.
fn path(rings: [List<Point>], frame: Window) -> Text {
  rings.map(ring => "M{pixels(ring, frame)}Z").join(" ")
}

// Subtracting before rounding keeps the picture sharp, however far away the frame is.
fn pixels(points: [Point], frame: Window) -> Text {
  size = frame.upper_right.minus(frame.lower_left)
  scale = picture_width / size.x()
  pairs = points.map(point => {
    offset = point.minus(frame.lower_left)
    "{(offset.x() * scale).to_fixed(2)},{((size.y() - offset.y()) * scale).to_fixed(2)}"
  })

  pairs.join(" ")
}

fn read_arguments() -> (System, Window)? {
  [name, left, bottom, right, top] = Env.args() else return none
  system = try System.from_name(name.text())
  (x0, y0) = (try left.to_float(), try bottom.to_float())
  (x1, y1) = (try right.to_float(), try top.to_float())
  if x0 == x1 or y0 == y1 { return none }  // Such a window has tiles, but no room for a picture.
  (system, Window.new(x0, y0, x1, y1))
}

fn main() -> u8 {
  if Env.args() is [name, word]
      and word.text() == "room"
      and System.from_name(name.text()) is some(chosen) {
    Console.print(draw_room(chosen.tiling(), kitchen(), kitchen_laying()).text())
    return 0
  }

  (system, window) = read_arguments() else {
    Log.line("{usage}")
    return 2
  }

  Console.print(draw(system.tiling(), window).text())
  0
}
