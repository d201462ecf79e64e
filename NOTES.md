# Notes

## Open questions
- The spec refuses a rule whose areas don't add up, and names no other refusal. Children that overlap or stick out can still have the right total area, and would give a floor with holes, so those rules are refused too.
- A tile at the rim of a window has neighbors that don't touch the window. A patch lists only the neighbors that are in it, so that it stays a board that's complete in itself.

## Rules that must always hold
1. Two overlapping windows give identical tiles and addresses where they overlap.
2. Tiles are listed as neighbors exactly when they share a stretch of edge.
3. A custom rule is refused if its children's areas don't add up exactly to their parent's.
4. I get every tile that touches my window and no other, with no gaps and no overlaps.
5. Corners are exact, however far from the origin I look.
6. An address names one tile, and records its chain of parents.
