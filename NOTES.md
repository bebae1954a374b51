# Notes

## Open questions
- **Are 16 bits enough to refuse a stale or damaged packet?** About one change to a map in 65,536
  leaves its tag the same. A receiver then mixes the two versions, says that it's complete, and can
  show a new wall as floor. At one change a second, that's a chance about once a day. About 7 in a
  million damaged packets get through too, if the radio has no check of its own, and most of those
  show some wall as floor. Making both checks 32 bits would change the format, and take about a fifth
  more packets of 32 bytes. They're left at 16, since the radio carries so little.
- **What shape is the robot?** The spec gives only a width. It's taken to be a square of that many
  cells, which slides up, down, left and right. A round robot could also use a diagonal passage that
  is too narrow for the square. Places that only such a passage joins are reported as not connected.
  At 45 degrees, a robot 7 wide needs a passage 10 wide.
- **May a wall and unexplored space ever be merged?** The spec keeps unexplored space distinct and
  gives up only free space, so they never are. The border between them always costs its full price,
  which sets a lower limit on the budget even when there are no places. On one simulated lidar scan,
  that border takes nearly all of the 31 packets needed, and merging the two would need only 2.
- **Which doorways stay open?** Those on the routes between named places. Any other doorway is free
  space like the rest, and a tight budget may close it. A doorway is sure to stay open only if it's
  the one way between two places. A place in it isn't enough, since the floor just beyond may be
  given up, and a place on each side may be joined by a more open way round. Likewise a loop of four
  places gets three routes, so neighbors may have to go the long way. Should a caller be able to name
  a doorway that has to stay open? That would take a new argument to `encode`.

## Rules that must always hold
1. A blocked or unknown cell never becomes free, whichever packets are lost, repeated or out of turn.
2. Only floor is given up: once every packet has arrived, each wall is still a wall, and each
   unexplored cell is still unknown.
3. Named places that the robot could travel between stay connected, or the budget is reported as too
   small.
4. Each packet decodes by itself, in any order, and the area of a missing packet is unknown.
5. No packet is longer than the radio carries, and there are no more packets than the budget allows.
6. The floor that's reported as sacrificed is exactly the floor that the receiver doesn't get.
7. Nothing that comes over the radio crashes the receiver, and a packet that it refuses changes
   nothing.
8. A receiver is complete just when every packet has arrived.
9. `encode` always ends with an answer or a failure, and doesn't panic.

## Other rules
- Sacrificed floor becomes blocked if it's merged with a wall, and unknown if it's merged with
  unexplored space. A square that's all floor is only lost as part of a larger one.
- If the exact map fits, nothing is given up. With more packets of the same size, no floor is lost
  that fewer would have kept.
- The robot stays on the map and on free cells. Everything beyond the edges is unknown.
- The spot where the robot stands at a place is protected too, even if the place is cut off. It's as
  nearly centered on the place as there's room for.
- A place with no room for the robot, or no way to another place, isn't an error. It's listed as cut
  off. A place that's off the map, or has another's name, is an error.
- A place in a pinch between two corners can be visited from both sides, and so can be in two groups.
  If there's a way round, a route may lead from that place to itself.
- Routes prefer open floor, which is cheap to send, so they aren't always the shortest. There are
  just enough to join each group, and the trip between two of its places may get longer.
- The number of packets that a failure asks for is the least for the routes that were found. Other
  routes might need fewer.
- The smallest packet that's allowed depends only on the map's longer side, so a radio that works goes
  on working as the map is explored. It's 10 bytes for 256 cells and 12 for 1,024. A smaller one is
  refused, even if this map's tiles would fit in a byte or two less.
- Places and their names aren't sent.
- A receiver with no packets has a map of one unknown cell, since it doesn't know the size yet.
- A radio may pad a packet with zeros.
- The checks for damage and for packets of another map don't stop a deliberate forgery.
