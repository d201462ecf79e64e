# Notes

## Open questions
- The spec refuses a rule whose areas don't add up, and names no other refusal. Children that overlap or stick out can still have the right total area, and would give a floor with holes, so those rules are refused too. So are children of mixed scales, which would give tiles of ever more sizes.
- A tile at the rim of a window has neighbors that don't touch the window. A patch lists only the neighbors that are in it, so that it's a board that's complete in itself. `neighbors_of` gives them all.
- The spec has no depth or starting tile. Each rule gives one tiling of the whole plane, so any window is full.
- Should a rule be refused if some of its shapes never appear? It's accepted today. A chair that's cut into three chairs and three squares, where a square is cut into four squares, gives nothing but graph paper. Refusing it would also refuse harmless spare shapes, and picking another central tile would change saved addresses.
- The spec subdivides only the tiles that touch a window. If a window touches only the mirrored half of a tile, the pieces at the middle of its seam are subdivided too, to find the tile's address. Is that acceptable? It makes thin windows slow. The alternative is a table of how pieces meet, from which to work out the address.
- Should the package limit a window's size or distance, or an address's length? It leaves that to the caller, since the spec gives no limit.

## Rules that must always hold
1. Two overlapping windows give identical tiles and addresses where they overlap.
2. Tiles are listed as neighbors exactly when they share a stretch of edge.
3. A custom rule is refused if its children's areas don't add up exactly to their parent's.
4. I get every tile that touches my window and no other, with no gaps and no overlaps.
5. Corners are exact, however far from the origin I look.
6. An address names one tile, and records its chain of parents.

## Other rules
- An address means something only in the tiling that gave it. Reordering a rule's shapes or children can change both the tiling and its addresses.
- The central tile, `/`, lies just where its shape was drawn. The package picks which shape that is, and a shape that doesn't descend from it never appears.
- A tile made of halves has the address of the half that isn't mirrored, so its parent may hold only that half. The other half's path names no tile.
- The same window always gives its tiles and neighbors in the same order, but no particular order is promised.
- A window may be a line or a point. One with a side that isn't finite, or with its sides swapped, is refused.
- A rule with several faults is refused for one of them. Repeated names and bad outlines come first, and then areas.
