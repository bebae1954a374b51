# Notes

## Open questions
- Should a group be listed if all of its places are in a larger one? With a and b in one pinch, and c
  on just one side of it, there's a group of all three, and a group of a and b for the other side.
  Each has its own routes, though the larger group's would keep a and b connected. They're different
  groups, and a route is judged only by its own group's, so both are listed. The other choice is to
  drop the smaller group and its routes, which could save packets.

## Rules that must always hold
1. A blocked or unknown cell never becomes free, whichever packets are lost, repeated or out of turn.
   A packet of another map, or one damaged by accident, gets past that at most once in a billion.
   Each of the two holds by itself, and the one for damage holds for the first packet that a receiver
   hears. Deliberate forgery is out of scope.
2. Only floor and hidden space are given up: once every packet has arrived, each wall is still a
   wall, and each unexplored cell that isn't hidden is still unknown. With an exploring depth, an
   unknown cell is near if at most that many steps lead to it from a free cell of the sender's map,
   each up, down, left or right onto an unknown cell of the map. The other unknown cells are hidden.
   With no depth, none is.
3. Named places that the robot could travel between stay connected, or the budget is reported as too
   small. Every route is needed: without it, its group's other routes wouldn't join all of the group.
4. Each packet decodes by itself, in any order, padded with zeros or not, and the area of a missing
   packet is unknown.
5. No packet is longer than the radio carries, and there are no more packets than the budget allows.
6. The floor that's reported as sacrificed is exactly the floor that the receiver doesn't get. The
   hidden cells that are reported are exactly the unknown cells that it gets as wall.
7. Nothing that comes over the radio crashes the receiver, and a packet that it refuses changes
   nothing. Unless its limit is raised, no packet makes it hold a map of more than 16,777,216 cells.
8. A receiver is complete just when every packet has arrived.
9. `encode` always ends with an answer or a failure, and doesn't panic.
10. A sender that names no doorways gets the same packets, byte for byte, as before there were
    doorways, and is no slower. If it gives no depth either, they're the same as before there were
    depths. The exceptions are a sender with a place in a pinch, and one with a stop that's better
    centered by another middle cell than the lower right one. Any other gets the same plan too.
11. A named doorway is never closed to save packets. Once every packet has arrived, its floor is
    still floor, and its unexplored cells are still unknown, even if they're hidden.

## Other rules
- The robot is a square that slides up, down, left and right. Places that only a diagonal passage too
  narrow for the square joins aren't connected. At 45 degrees, a robot 7 wide needs a passage 10 wide.
- `encode` protects only the routes between named places, the robot's spot at each, and the named
  doorways. Any other doorway is free space like the rest, and a tight budget may close it, even if a
  place is in it. A loop of four places gets three routes, so neighbors may have to go the long way.
- A doorway is a rectangle of any size, even narrower than the robot. Only the rectangle is protected,
  and not the way to it. Doorways may overlap or repeat, and their order doesn't change the packets.
- Doorways play no part in the routes, stops, groups and cut-off places, or in which cells are hidden.
- A doorway that isn't wholly on the map, or whose width or height is under 1, is a failure. It gives
  the first such doorway's position in the list, from 0. Bad places are reported first, then bad
  doorways, then the budget.
- Two encodings that differ only in how their doorways were listed are equal if their pictures are.
- Walls are never merged with unexplored space that isn't hidden. The border between them always
  costs its full price, which sets a lower limit on the budget even when there are no places.
- A hidden cell is given up only as part of a nested square that's sent as all wall. That square has
  to hold a wall, and no near cell, protected floor or unexplored cell of a doorway.
- The places and the robot's width play no part in which cells are hidden, and the depth plays none
  in the routes, stops, groups and cut-off places.
- Sacrificed floor becomes blocked if it's merged with a wall, and unknown if it's merged with
  unexplored space. A square that's all floor is only lost as part of a larger one.
- If the exact map fits, nothing is given up. With more packets of the same size, no floor or hidden
  space is lost that fewer would have kept.
- With packets of 16 bytes or more, floor or hidden space is given up only when every packet of the
  budget is used. The exception is a map of over 512 cells a side, in the smallest packets that it
  allows, where one square can save two packets. A spare packet is never sent just to use the budget.
  So a map of 2,048 by 8 that's unknown but for a wall at (515, 1) takes 5 packets of 16 bytes, and
  with a depth, a budget of 4 gets 3.
- Hidden space goes before floor, in the smallest squares first. If giving up hidden space alone
  would fit the budget, no floor is given up.
- A budget that works with no depth works with any.
- The robot stays on the map and on free cells. Everything beyond the edges is unknown.
- The spot where the robot stands at a place is protected too, even if the place is cut off. It's as
  nearly centered on the place as there's room for, on each side of a pinch. That's counted in cells
  across plus cells down to the nearest middle cell, of which a robot of even width has four. A tie
  goes to the spot whose lower right middle cell is nearest, and then to the highest.
- A place with no room for the robot, or no way to another place, isn't an error. It's listed as cut
  off. A place that's off the map, or has another's name, is an error.
- A place in a pinch between two corners can be visited from both sides, and so can be in two groups.
  Each side keeps its stop, with a route or without. The robot can't pass through the pinch, so a
  group with places on both sides needs a way round, which may be a route from that place to itself.
- A group is listed once, with one set of routes, even if its places are joined on both sides of a
  pinch.
- Where a pinch leaves a choice of routes to drop, the costliest route that's kept is as cheap as the
  search found it could be. Routes join only at their ends, even if their corridors cross.
- Routes prefer open floor, which is cheap to send, so they aren't always the shortest. There are
  just enough to join each group, and the trip between two of its places may get longer.
- The number of packets that a failure asks for is the least for the doorways, the depth and the
  routes that were found. Other routes might need fewer.
- The smallest packet that's allowed depends only on the map's longer side, so a radio that works goes
  on working as the map is explored. It's 14 bytes for 256 cells, 16 for 1,024 and 19 for 32,768. A
  smaller one is refused, even if this map's tiles would fit in a byte or two less.
- Places, their names and doorways aren't sent.
- A receiver with no packets has a map of one unknown cell, since it doesn't know the size yet.
- The same input always gives the same packets. The sender has no number to keep or to change.
- A packet in the earlier format, which had 16-bit checks, is refused as `:damaged`, like any other
  bytes that fail the CRC.
