// Where a polygon lies in relation to a region, which is a window or a room. Each has a `contact`
// function, and a search asks that to tell which cells it can leave alone.

// - `apart`: the region has no use for the polygon. For a window, that means that they have no
//   point in common. For a room, it means no area, so a polygon that's only against a wall is
//   apart.
// - `within`: all of the polygon is in the region.
// - `surrounding`: the polygon holds a whole window, and its outline doesn't touch it. One that
//   holds a whole room is `partial`.
// - `partial`: anything else.
pub type Contact = apart | within | surrounding | partial
