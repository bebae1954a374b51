# Reviews

## 2027-01-09, at b13a00f
One small bug, which breaks none of the rules that must always hold.

### Bug: a robot of even width doesn't always stop as near the center as it could
- **Input:** this map, a robot 4 wide, one place at (3, 2), and 1 packet of 32 bytes.
  ```
  ....#
  .....
  .....
  .....
  .....
  ```
- **Right answer:** `plan.stops` is the 4 by 4 square at (1, 1). It's all floor, and the place is one
  of its four middle cells. NOTES.md says that the spot is "as nearly centered on the place as there's
  room for".
- **What it did:** the stop is at (0, 0), with the place on the robot's right edge. That's the floor
  that's protected and drawn as `o`. With the map upside down, the stop is centered.
- It showed about 60 times in 173,000 generated maps, with robots 4 and 6 wide, and never with an odd
  width. The robot still covered the place each time.

### For the owner to decide
Each of these is a gap that README.md or NOTES.md names, or is allowed by them.
1. **A named doorway can arrive open but unusable,** since the way to it isn't protected. Take this
   map, a robot 2 wide, places at (1, 1) and (14, 1), 3 packets of 14 bytes, and a doorway 3 by 2 at
   (5, 5), which reaches a cell past the wall on each side, as README.md's example does. The robot can
   go through it on the sender's map but not on the receiver's, and `encode` doesn't fail. Should a
   doorway keep room for the robot to get in and out?
   ```
   sent              received
   ......#.........  ......#.........
   ................  ................
   ................  ................
   ......#.........  ......#.........
   ......#.#.......  ......#.##......
   ................  ........##......
   ................  ................
   ......#.........  ......#.........
   ```
2. **A doorway that covers a wall is accepted, and the wall stays.** So a rectangle that's put in the
   wrong spot gives no failure. This is the open question in NOTES.md.
3. **One packet can make a receiver take 1 GB.** `Receiver.new` and `decode` have no `max_cells`
   unless one is given, and a valid packet of 17 bytes describes a map of 32,768 cells a side. A small
   robot could run out of memory, despite rule 7. Should the limit be required?
4. **Two maps that share a tag always do.** A search of 96,000 maps found one pair, as 32 bits would
   predict. Each is 64 by 64 and all floor but for two walls, at (22, 16) and (13, 60) or at (7, 23) and
   (28, 60), with no places and 3 packets of 16 bytes. A receiver that has the second accepts the
   first's packets, and then shows (7, 23) as floor. That's within the stated odds.
5. **The "little more" floor that other squares could keep reached a tenth of all the floor,** in one
   packet of 16 bytes. A floor 64 by 64 with walls 29 by 16 at (6, 7) and 30 by 30 at (14, 7), and no
   places, loses 2,044 cells where 1,788 would do. Over 496,000 budgets, the gap was usually nothing,
   and was under 2% of the floor in 99 of 100.
6. **A group can be listed twice.** With `..#`, `...` and `#..` as rows, a robot 2 wide and two places
   at (1, 1), `plan.groups` has the pair once for each side of the pinch, with a route for each.

### What was tried, and held
All of it went through a separate program that imports the package.
- 173,000 generated maps, square and up to 1,100 cells long, with up to 7 places, 3 doorways and several
  depths, at 728,000 budgets, against a model written for this review. It checked the least number of
  packets, exact maps, the order of giving up, larger budgets, unused packets, groups, that the routes
  join them, the picture, the strips' order, and that the doorways' order and repeats change nothing.
- For each map, a receiver with shuffled, repeated, padded and cut packets, packets of all zeros or
  all ones, and `max_cells` at the map's area and one under.
- With no doorways, 20,000 cases gave the same packets, plans, pictures and refusals as at 6115550,
  before there were doorways.
- On maps of 4,096 cells a side: 100,000 places, spread out or on one cell, 100,000 doorways, 1,000
  that each cover the map, a winding maze, and a diagonal passage for a robot 1,000 wide. Each took
  under 2 s. Memory for speckle and the benchmark at that size match README.md, and so do its two
  example programs. Encoding the largest map wasn't tried again.

## 2027-01-09, a second review, at 89be0d3
No new bug. The code hasn't changed since the review above, and its bug is still there.

### For the owner to decide
Each of these is a gap that README.md or NOTES.md names, or is allowed by them. The numbers go on
from the list above.

7. **A tight budget can wall off the only way to unexplored space,** with a depth or without. Near
   cells stay unknown, but the floor that opens onto them may become wall. Take this map, a robot 2
   wide, one place at (3, 3), a depth of 2 or none, and 1 packet of 14 bytes. The receiver has a closed
   room, so an exploring robot would find nothing left to explore. With a doorway 1 by 2 at (7, 3),
   that budget is refused, but the sender has to know to name it. Should floor that borders unknown
   space be protected, or should README.md warn of this?
   ```
   sent              received
   ########????????  ########????????
   #......#????????  ########????????
   #......#????????  ##..####????????
   #.......????????  ##..####????????
   #.......????????  ########????????
   #......#????????  ########????????
   #......#????????  ########????????
   ########????????  ########????????
   ```
8. **Naming two places can get a budget refused that would have kept them connected anyway.** A floor
   16 by 16 has walls 1 by 5 at (6, 5) and 2 by 3 at (9, 5). With a robot 2 wide and places at (2, 2)
   and (8, 8), 1 packet of 16 bytes is refused, asking for 3, which is what the exact map takes. With
   no places it's sent in 1, and the robot can still travel between those cells. NOTES.md says that
   other routes might need fewer. This happened for 3,172 of 208,424 connected pairs, and 3 for 1 was
   the worst.
9. **A route from a place to itself costs packets, and joins no two places.** A floor 64 by 64 has a
   wall at (i, i) for each i from 0 to 58 but 4. With a robot 2 wide and one place at (4, 4), the place
   is listed as cut off, yet 463 cells are protected for a trip round the wall's end. That takes 5
   packets of 14 bytes, where keeping just its two stops takes 3. Should such a route be left out?
10. **Giving a depth can lose more floor than giving none, in the same budget.** Take the one row
    `??#..###..##?????`, no places and 2 packets of 13 bytes. With no depth it loses 1 cell of floor.
    With a depth of 9 it loses 2, and gives up no hidden space. On maps of up to 64 cells a side, this
    happened at 108 of 834,672 budgets, and the worst lost 178 cells in place of 154.
11. **A very wide robot on a diagonal route takes minutes,** though README.md calls speckle the worst
    case. The map is all wall but for the cells with y − w ≤ x < y + w, where w is the robot's width,
    and has places at both ends. At 32,768 cells a side with w = 8,192, `encode` took 10 minutes and
    `picture` took 7. At 16,384 cells, `encode` took 32 s with w = 4,096, and 3 s with w = 40. No real
    robot is that wide, so it isn't counted as a bug.

### What was tried, and held
All but the package's own programs went through a separate caller that isn't committed.
- A reader written for this review from the format in core/packet.stet. It agreed with the receiver on
  160,000 generated maps, and on 4 million altered packets with a correct CRC: which are refused and
  why, the map, and `is_complete`.
- On those maps, sending a received map on again with the same settings lost nothing more. Larger
  packets never needed more of them or lost more, and dropping a doorway never needed more. A receiver
  never mixed two budgets' packets of one map.
- 4.6 million damaged packets, all refused: every change of up to three bits and every burst of up to
  twelve in three packets, stuck or dropped bytes, a slipped bit, two packets spliced or run together,
  and stray bytes before or after.
- The rule that every packet is used before anything is given up, at 200,000 budgets. The maps were up
  to 32,768 cells long, with detail where the longest tiles start, in the smallest packets that the
  rule covers.
- Rule 10. With no depth or doorways, 20,000 cases gave the same answers as at 02570ed, before there
  were depths. That commit's benchmark runs 0.5% more instructions now than then, and 0.1% more than at
  6115550, before there were doorways. The times were within the machine's noise.
- `Grid.parse` on empty text, blank lines, CR LF, a byte order mark, other symbols, and sides at the
  limit and one over. Places and doorways at the ends of Int, and budgets of 0 and 2^56.
- The ticket's seven cases, the demo, and slow/largest_map.sh. `stet prove deps` passes in a program
  that has added the package, though `stet add` leaves proofs/ behind.
