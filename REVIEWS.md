# Reviews

## 2027-01-07, at 043bb03, after centerpieces

I found no wrong answer and no panic, and one slow case.

### What I tried
All of it was through a caller outside the package.
- About 1,500 generated cases against a separate model in 90-digit decimals. Each had two windows and a room, up to 10^9 from the origin, with walls and holes on the tiles' own corners and edges. Most had a centerpiece, and a tenth of the rooms had to be refused. I compared which tiles are listed, areas, shares, pieces, neighbors and the order list.
- Those used the three built-in tilings, six custom ones and about 480 random polyomino rules, including concave halves and shapes with straight corners.
- The README's four examples, odd address text, the largest and smallest floats, and tile sizes of 10^-300 and 10^307.
- Times for round rooms and columns, uneven walls, patches of up to 360,000 tiles, long addresses, and the same room with and without a centerpiece.

### Bugs
1. **A centerpiece along an uneven wall takes over a minute, where the same room takes a second without it.**
   - **Input.** A hall 4,800 mm square, whose bottom wall was scanned: it has 4,001 float points that stray up to 2 mm from the straight line. The chair's centerpiece is laid flush with that wall, so the wall crosses its edge 1,970 times.
     ```stet
     wall = List.filled_by(4001, i => {
       Point.from_floats(4800.0 * F64(i) / 4000.0, 2.0 * F64(i * i).sin()) else panic("it's finite")
     })

     room = Room.new(wall + [Point.at(4800, 4800), Point.at(0, 4800)])
     slab = Address.parse("/*/*/*/*")
     laying = Laying.new(size: Point.at(150, 0), origin: Point.at(750, 750), centerpiece: slab)
     floor = tilings.chair().lay(room, laying)
     ```
   - **The right answer** is this floor of 105 tiles, in a few seconds. NOTES.md says that the cost follows the tiles in the room, and none of the README's slow cases applies: there's no turn, the walls are short, and the centerpiece is small and near the origin. Without the centerpiece, the room's 360 tiles take 1 to 1.5 s. The answer's length doesn't explain it, since Python's fractions give the exact area between that wall and that edge in 0.3 s.
   - **What it did.** It took 71 s, and 96 s on a busy machine. Twice the points take six times as long: 2.5 s for 1,000, and 16 s for 2,000. Kites and darts do the same, with 12 s against 0.5 s for 2,000 points. So do 400 twelve-sided holes with float corners along the centerpiece's edge, with 17 s against 1 s. The 4,001 points take 0.2 s if they're given in whole hundredths by `Point.at`.

### For the owner to decide
1. **A Penrose centerpiece doesn't replace every tile that descends from it.** This is the open question in NOTES.md. In the README's kitchen with no turn, the centerpiece `/*/*/*` leaves its descendants `/1/2`, `/1/2/0` and `/2/0/2` listed, each cut to a half. The ticket says that it takes their place, but dropping them would leave gaps. I'd keep it as it is.
2. **A shape can be missing even if every shape descends from every other,** which is all that the README asks for. Cut a 2 by 2 square into eight dominoes, and a 2 by 1 domino into two squares. The rule is accepted, and the box (-50, -50) to (50, 50) has 2,500 squares and no domino.
3. **The order list can count different tiles on one line.** The pinwheel in the README's kitchen, with no turn, has 266 mirrored triangles and 267 plain ones on one line, though a glazed tile can't be turned over. And a `half_of` that repeats another shape's name is accepted, so the two tiles share a line even if their outlines differ.
4. **The slow cases that the README names are real, and nothing stops them.** A kitchen with slanted walls at `Point.turn(1234, 36000)` hadn't finished after 3 minutes, and a centerpiece 20,000 levels up took 34 s. Many long, slanted walls also slow `Room.new`, which the README doesn't say: 4,000 slanted slats side by side take 12 s, against 0.06 s for upright ones. A star-shaped room with 4,000 corners took 7.5 s for 24 tiles, and one with 16,000 hadn't finished after 100 s.
