// The part of the pattern that a search is after.

import ../exact/point { Point }
import ../geometry/contact as contacts { Contact }
import ../geometry/window as windows { Window }
import ../rooms/laying { Laying }
import ../rooms/room as rooms { Room }
import ./address { Address }

pub type Region = window(Window) | room(Room, Laying)

// Returns the region that's just this point.
pub fn Region.at(point: Point) -> Region { :window(Window.around([point])) }

// Returns a window that holds the whole region.
pub fn Region.frame(self) -> Window {
  match self {
    :window(window) => window
    :room(room, laying) => Window.around(laying.in_pattern(room.outline))
  }
}

// Returns the ancestor whose descendants aren't wanted, if there is one.
pub fn Region.centerpiece(self) -> Address? {
  match self {
    :window(_) => none
    :room(_, laying) => laying.centerpiece
  }
}

// Says where a polygon of the pattern is. It touches a window if they have a point in common, but
// it only touches a room if they have some area in common.
pub fn Region.contact(self, corners: [Point]) -> Contact {
  match self {
    :window(window) => windows.contact(window, corners)
    :room(room, laying) => rooms.contact(room, laying.in_room(corners))
  }
}
