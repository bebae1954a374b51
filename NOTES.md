# Notes

## Open questions
- **What shape is the robot?** The spec gives only a width. It's taken to be a square of that many
  cells, which slides up, down, left and right. A round robot could also use a diagonal passage that
  is too narrow for the square. Places that only such a passage joins are reported as not connected.
- **May a wall and unexplored space ever be merged?** The spec keeps unexplored space distinct and
  gives up only free space, so they never are. The border between them always costs its full price,
  which sets a lower limit on the budget even when there are no places.
- **Which doorways stay open?** Those on the routes between named places. Any other doorway is free
  space like the rest, and a tight budget may close it. To keep one, name a place in it.

## Rules that must always hold
1. A blocked or unknown cell never becomes free.
2. Only floor is given up: once every packet has arrived, each wall is still a wall, and each
   unexplored cell is still unknown.
3. Named places that the robot could travel between stay connected, or the budget is reported as too
   small.
4. Each packet decodes by itself, in any order, and the area of a missing packet is unknown.
5. No packet is longer than the radio carries, and there are no more packets than the budget allows.
6. The floor that's reported as sacrificed is exactly the floor that the receiver doesn't get.
7. Nothing that comes over the radio crashes the receiver, and a packet that it refuses changes
   nothing.
