# Reviews

## 2027-01-07, at 043bb03, after centerpieces

I found no wrong answer and no panic, and one slow case.

### What I tried
All of it was through a caller outside the package.
- About 1,500 generated cases against a separate model in 90-digit decimals. Each had two windows and a room, up to 10^9 from the origin, with walls and holes on the tiles' own corners and edges. Most had a centerpiece, and a tenth of the rooms had to be refused. I compared which tiles are listed, areas, shares, pieces, neighbors and the order list.
- Those used the three built-in tilings, six custom ones and about 480 random polyomino rules, including concave halves and shapes with straight corners.
- The README's four examples, odd address text, the largest and smallest floats, and tile sizes of 10^-300 and 10^307.
- Times for round rooms and columns, uneven walls, patches of up to 360,000 tiles, long addresses, and the same room with and without a centerpiece.

### Bugs
1. **A centerpiece along an uneven wall takes over a minute, where the same room takes a second without it.**
   - **Input.** A hall 4,800 mm square, whose bottom wall was scanned: it has 4,001 float points that stray up to 2 mm from the straight line. The chair's centerpiece is laid flush with that wall, so the wall crosses its edge 1,970 times.
     ```stet
     wall = List.filled_by(4001, i => {
       Point.from_floats(4800.0 * F64(i) / 4000.0, 2.0 * F64(i * i).sin()) else panic("it's finite")
     })

     room = Room.new(wall + [Point.at(4800, 4800), Point.at(0, 4800)])
     slab = Address.parse("/*/*/*/*")
     laying = Laying.new(size: Point.at(150, 0), origin: Point.at(750, 750), centerpiece: slab)
     floor = tilings.chair().lay(room, laying)
     ```
   - **The right answer** is this floor of 105 tiles, in a few seconds. NOTES.md says that the cost follows the tiles in the room, and none of the README's slow cases applies: there's no turn, the walls are short, and the centerpiece is small and near the origin. Without the centerpiece, the room's 360 tiles take 1 to 1.5 s. The answer's length doesn't explain it, since Python's fractions give the exact area between that wall and that edge in 0.3 s.
   - **What it did.** It took 71 s, and 96 s on a busy machine. Twice the points take six times as long: 2.5 s for 1,000, and 16 s for 2,000. Kites and darts do the same, with 12 s against 0.5 s for 2,000 points. So do 400 twelve-sided holes with float corners along the centerpiece's edge, with 17 s against 1 s. The 4,001 points take 0.2 s if they're given in whole hundredths by `Point.at`.

### For the owner to decide
1. **A Penrose centerpiece doesn't replace every tile that descends from it.** This is the open question in NOTES.md. In the README's kitchen with no turn, the centerpiece `/*/*/*` leaves its descendants `/1/2`, `/1/2/0` and `/2/0/2` listed, each cut to a half. The ticket says that it takes their place, but dropping them would leave gaps. I'd keep it as it is.
2. **A shape can be missing even if every shape descends from every other,** which is all that the README asks for. Cut a 2 by 2 square into eight dominoes, and a 2 by 1 domino into two squares. The rule is accepted, and the box (-50, -50) to (50, 50) has 2,500 squares and no domino.
3. **The order list can count different tiles on one line.** The pinwheel in the README's kitchen, with no turn, has 266 mirrored triangles and 267 plain ones on one line, though a glazed tile can't be turned over. And a `half_of` that repeats another shape's name is accepted, so the two tiles share a line even if their outlines differ.
4. **The slow cases that the README names are real, and nothing stops them.** A kitchen with slanted walls at `Point.turn(1234, 36000)` hadn't finished after 3 minutes, and a centerpiece 20,000 levels up took 34 s. Many long, slanted walls also slow `Room.new`, which the README doesn't say: 4,000 slanted slats side by side take 12 s, against 0.06 s for upright ones. A star-shaped room with 4,000 corners took 7.5 s for 24 tiles, and one with 16,000 hadn't finished after 100 s.

## 2027-01-07, at b29a810, a second look

I found no wrong answer and no panic, and two more slow cases. The code is the same as in the review above, so its bug is still open.

### What I tried
I looked where that review didn't, again through a caller outside the package.
- 522 random rules, cut like Ammann-Beenker's, Robinson's and other tilings by triangles, with random corner orders, mirrorings and halves. A separate model in floats agreed on which 155 to refuse. For the other 367, of which 254 have halves, I checked a patch's cover and neighbors, each tile's chain of five parents, and a floor with a hole and a centerpiece. For 351 of them I checked `neighbors_of` too.
- 6,000 random expressions of points against 1,500-digit decimals, with the largest and smallest Ints, division, and differences that nearly cancel. Every sign, `==`, `x()` and `y()` was right.
- Rules with no children, or a child that has no corners, is a point, crosses itself or is given twice. Each was refused for a true reason.
- Times for reading a floor as well as laying it, rooms in float meters, round rooms with exact corners, mazes, and rules of up to 10,000 shapes. I also ran the demo on odd arguments.

### Bugs
1. **Reading a floor's floats can take minutes, over ten times as long as laying it.**
   - **Input.** The README's kitchen, with its walls a little out of square, at 12.1 degrees. `corners` is the README's.
     ```stet
     walls = corners([(0, 0), (4200, 37), (4170, 1800), (2400, 1823), (2431, 3100), (-20, 3089)])
     column = corners([(1000, 1000), (1300, 1000), (1300, 1300), (1000, 1300)])
     turn = Point.turn(121, 3600)
     laying = Laying.new(size: Point.at(150, 0), turn: turn, origin: Point.at(2000, 1500))
     floor = tilings.kite_and_dart().lay(Room.new(walls, [column]), laying)
     ```
     Then take `share.x()` of its 421 tiles, and `x()` and `y()` of their pieces' 1,696 corners, as anyone must who draws it.
   - **The right answer** is those floats, in seconds. The README says that this kitchen takes 16 s, and names no cost for `x()` or `y()`. Plain Python gets the same floats from the points' exact text in 18 s of arithmetic.
   - **What it did.** `lay` took 15 s, as the README says. Then the shares took 40 s and the corners 124 s, and a second run took 190 s for both. The floats were right. It also happens at 12.5 degrees, if the lengths are meters given by `Point.from_floats`: 3 s to lay, and 31 s to read.
2. **`Room.new` takes minutes for a finely drawn round room whose corners are exact fractions.**
   - **Input.** A room of radius 2,000 mm, with `n` corners that are exactly on its circle. Each is made by the README's recipe for a turn that's "cheap at any angle".
     ```stet
     wall = List.filled_by(n, i => {
       angle = pi * F64(i) / F64(n)
       (x, y) = ((10000.0 * angle.cos()).round(), (10000.0 * angle.sin()).round())
       half = Point.from_floats(x, y) else panic("it's finite")
       (half.over(half.mirrored()) else panic("it isn't zero")).scaled(2000)
     })

     room = Room.new(wall)
     ```
   - **The right answer** is the room, in under a second. The README says that `Room.new` takes under 10 µs for each corner. The walls are short, and no corner's numbers have more than 13 digits. The same 14,400 corners take 0.3 s if they're rounded to floats first.
   - **What it did.** It took 1 s for 1,800 corners, 8 s for 3,600, 39 s for 7,200 and 255 s for 14,400. Laying chairs of size 150 in the last of those took only 1.4 s.

**More on the first review's bug.** It needs no centerpiece, just a large tile. That hall with 2,001 points in its wall, and `Laying.new(size: Point.at(2400, 0))`, takes 17 s for four ordinary chairs.

### For the owner to decide
1. **Two more costs aren't in the README,** though it takes an unlikely rule to meet them. `custom` takes 4 s for a square that's drawn with 1,000 corners, and hadn't finished after a minute with 4,000. `neighbors_of` takes 18 s to give the four neighbors of a plank that lies at 45 degrees and is a million times as long as it's wide, against 27 ms at a thousand times.
