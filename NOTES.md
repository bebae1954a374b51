# Notes
README.md explains the words that are used here, such as stop, pinch, near and hidden.

## Rules that must always hold
1. A blocked or unknown cell never becomes free, whichever packets are lost, repeated or out of turn.
   A packet of another map, or one damaged by accident, gets past that at most once in a billion.
   Each of the two holds by itself, and the one for damage holds for the first packet that a receiver
   hears. Deliberate forgery is out of scope.
2. Only floor and hidden space are given up, and never in a named doorway. Once every packet has
   arrived, each wall is still a wall, each unexplored cell that isn't hidden is still unknown, and
   each cell of a named doorway is as the sender has it. With no depth, no cell is hidden.
3. Named places that the robot could travel between stay connected, or the budget is reported as too
   small. Every route is needed: without it, its group's other routes wouldn't join all of the group.
4. Each packet decodes by itself, in any order, padded with zeros or not, and the area of a missing
   packet is unknown.
5. No packet is longer than the radio carries, and there are no more packets than the budget allows.
6. The floor that's reported as sacrificed is exactly the floor that the receiver doesn't get. The
   hidden cells that are reported are exactly the unknown cells that it gets as wall.
7. Nothing that comes over the radio crashes the receiver, and a packet that it refuses changes
   nothing. Unless its limit is raised, no packet makes it hold a map of more than 16,777,216 cells.
8. A receiver is complete just when every packet has arrived.
9. `encode` always ends with an answer or a failure, and doesn't panic.

## Other rules
### Places and routes
- The robot slides up, down, left and right, and stays on the map and on free cells. Everything beyond
  the edges is unknown. Places that only a diagonal passage too narrow for the square joins aren't
  connected. At 45 degrees, a robot 7 wide needs a passage 10 wide.
- A place that's off the map, or has an earlier one's name, is an error. The first such place in the
  list is reported, and as off the map if it's both. A place with no room for the robot isn't an
  error, and is listed as cut off.
- A stop is protected even if its place is cut off. How nearly it's centered is counted in cells across
  plus cells down to the nearest middle cell, of which a robot of even width has four. A tie goes to
  the spot whose lower right middle cell is nearest, and then to the highest.
- Routes prefer open floor, which is cheap to send, so they aren't always the shortest, and other
  routes might need fewer packets. They join only at their ends, even if their corridors cross. A loop
  of four places gets three routes, so neighbors may have to go the long way.
- A place in a pinch keeps its stop on each side, with a route or without, and can be in a group on
  each. A group with places on both sides needs a way round, which may be a route from that place to
  itself. Where there's a choice of routes to drop, the costliest that's kept is as cheap as the search
  found it could be.
- A group has one set of routes, even if its places are joined on both sides of a pinch. It's listed,
  with its own routes, even if all of its places are in a larger group.

### What's given up
- Only the stops, the routes' corridors and the named doorways are protected. Any other doorway is
  floor like the rest, even if a place is in it.
- Sacrificed floor becomes blocked if it's merged with a wall, and unknown if it's merged with
  unexplored space. A square that's all floor is only lost as part of a larger one.
- Walls are never merged with unexplored space that isn't hidden. The border between them always
  costs its full price, which sets a lower limit on the budget even when there are no places.
- Hidden space goes in the smallest squares first. If giving up hidden space alone would fit the
  budget, no floor is given up. The places, the robot's width and the doorways play no part in which
  cells are hidden.
- A spare packet is never sent just to use the budget. On a map of over 512 cells a side, in the
  smallest packets that it allows, one square can save two packets. So a map of 2,048 by 8 that's
  unknown but for a wall at (515, 1) takes 5 packets of 16 bytes, and with a depth, a budget of 4 gets 3.

### Packets and encodings
- The smallest packet that's allowed depends only on the map's longer side, so a radio that works goes
  on working as the map is explored. It's 14 bytes for 256 cells, 16 for 1,024 and 19 for 32,768.
- The same input always gives the same packets. The sender has no number to keep or to change. Places
  and their names aren't sent.
- Two encodings that differ only in how their doorways were listed are equal if their pictures are.
- A receiver with no packets has a map of one unknown cell, since it doesn't know the size yet. Once it
  has a map, it refuses another map's packet as `:other_map`, even if that map is too large.
- Any bytes that fail the CRC are refused as `:damaged`, including a packet in the earlier format,
  which had 16-bit checks.
