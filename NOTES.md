# Notes

## Rules that must always hold
1. Two windows, or two rooms with the same laying, have identical tiles and addresses where they overlap.
2. Tiles are listed as neighbors exactly when they share a stretch of edge. In a floor, that's when a piece of one shares a stretch with a piece of the other.
3. A custom rule is refused if its children's areas don't add up exactly to their parent's.
4. A window gets every tile that touches it and no other, with no gaps and no overlaps.
5. Corners are exact, however far they are from the origin.
6. An address names one tile, and records its chain of parents.
7. A floor's pieces cover the room exactly, with no gap, no overlap and nothing outside it, so their areas add up exactly to the room's.
8. A floor lists each tile that has some area in the room outside the centerpiece, once, however thin a sliver it keeps, and no other ordinary tile. A centerpiece that has some area in the room is listed once and ordered once.
9. Each line of the order list counts exactly its own mirrored tiles, whole and cut.
10. In an accepted rule, tiles with the same name have the same size and shape.

## Other rules
- If a window or a room reaches only the mirrored half of a tile, the ancestors at the middle of its seam are subdivided too, to find the tile's address. That's so even if they're under a centerpiece.
- An address means something only in the tiling that gave it. Reordering a rule's shapes or children can change both the tiling and its addresses.
- The central tile, `/`, lies just where its shape was drawn. The package picks which shape that is, and a shape that doesn't descend from it never appears.
- A tile made of halves has the address of the half that isn't mirrored, so its parent may hold only that half. The other half's path names no tile.
- The same window always gives its tiles and neighbors in the same order, but no particular order is promised.
- A window may be a line or a point. One with a side that isn't finite, or with its sides swapped, is refused.
- A rule with several faults is refused for one of them. Repeated names and bad outlines come first, and then areas. One name for different tiles comes last.
- One name for different tiles is refused even if one of them would never appear. An ancestor isn't a tile for that, so a half may have the name of any tile.
- An outline or a hole that has the same corner twice touches itself, so it's refused even if it only repeats its first corner at the end.
- A room with several faults is refused for one of them. A bad outline comes first, and then a bad hole. Two holes are named with the lower number first.
- The same room and laying always give the same floor, in the same order. Which way round an outline or a hole goes, which corner it starts from, and any corners along a straight wall make no difference.
- An address that looking up doesn't find is refused as naming nothing, even if it has no `*`. That includes the path of a tile's mirrored half.
- A centerpiece with no area in the room gives the very floor that no centerpiece does, in the same order.
