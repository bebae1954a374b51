# Reviews

## 2027-01-09, at b13a00f
One small bug, which breaks none of the rules that must always hold.

### Bug: a robot of even width doesn't always stop as near the center as it could
- **Input:** this map, a robot 4 wide, one place at (3, 2), and 1 packet of 32 bytes.
  ```
  ....#
  .....
  .....
  .....
  .....
  ```
- **Right answer:** `plan.stops` is the 4 by 4 square at (1, 1). It's all floor, and the place is one
  of its four middle cells. NOTES.md says that the spot is "as nearly centered on the place as there's
  room for".
- **What it did:** the stop is at (0, 0), with the place on the robot's right edge. That's the floor
  that's protected and drawn as `o`. With the map upside down, the stop is centered.
- It showed about 60 times in 173,000 generated maps, with robots 4 and 6 wide, and never with an odd
  width. The robot still covered the place each time.

### For the owner to decide
Each of these is a gap that README.md or NOTES.md names, or is allowed by them.
1. **A named doorway can arrive open but unusable,** since the way to it isn't protected. Take this
   map, a robot 2 wide, places at (1, 1) and (14, 1), 3 packets of 14 bytes, and a doorway 3 by 2 at
   (5, 5), which reaches a cell past the wall on each side, as README.md's example does. The robot can
   go through it on the sender's map but not on the receiver's, and `encode` doesn't fail. Should a
   doorway keep room for the robot to get in and out?
   ```
   sent              received
   ......#.........  ......#.........
   ................  ................
   ................  ................
   ......#.........  ......#.........
   ......#.#.......  ......#.##......
   ................  ........##......
   ................  ................
   ......#.........  ......#.........
   ```
2. **A doorway that covers a wall is accepted, and the wall stays.** So a rectangle that's put in the
   wrong spot gives no failure. This is the open question in NOTES.md.
3. **One packet can make a receiver take 1 GB.** `Receiver.new` and `decode` have no `max_cells`
   unless one is given, and a valid packet of 17 bytes describes a map of 32,768 cells a side. A small
   robot could run out of memory, despite rule 7. Should the limit be required?
4. **Two maps that share a tag always do.** A search of 96,000 maps found one pair, as 32 bits would
   predict. Each is 64 by 64 and all floor but for two walls, at (22, 16) and (13, 60) or at (7, 23) and
   (28, 60), with no places and 3 packets of 16 bytes. A receiver that has the second accepts the
   first's packets, and then shows (7, 23) as floor. That's within the stated odds.
5. **The "little more" floor that other squares could keep reached a tenth of all the floor,** in one
   packet of 16 bytes. A floor 64 by 64 with walls 29 by 16 at (6, 7) and 30 by 30 at (14, 7), and no
   places, loses 2,044 cells where 1,788 would do. Over 496,000 budgets, the gap was usually nothing,
   and was under 2% of the floor in 99 of 100.
6. **A group can be listed twice.** With `..#`, `...` and `#..` as rows, a robot 2 wide and two places
   at (1, 1), `plan.groups` has the pair once for each side of the pinch, with a route for each.

### What was tried, and held
All of it went through a separate program that imports the package.
- 173,000 generated maps, square and up to 1,100 cells long, with up to 7 places, 3 doorways and several
  depths, at 728,000 budgets, against a model written for this review. It checked the least number of
  packets, exact maps, the order of giving up, larger budgets, unused packets, groups, that the routes
  join them, the picture, the strips' order, and that the doorways' order and repeats change nothing.
- For each map, a receiver with shuffled, repeated, padded and cut packets, packets of all zeros or
  all ones, and `max_cells` at the map's area and one under.
- With no doorways, 20,000 cases gave the same packets, plans, pictures and refusals as at 6115550,
  before there were doorways.
- On maps of 4,096 cells a side: 100,000 places, spread out or on one cell, 100,000 doorways, 1,000
  that each cover the map, a winding maze, and a diagonal passage for a robot 1,000 wide. Each took
  under 2 s. Memory for speckle and the benchmark at that size match README.md, and so do its two
  example programs. Encoding the largest map wasn't tried again.
