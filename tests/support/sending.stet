// Ways to call `encode`. This isn't a .tests file, since test/large_maps.stet is built with it.

import radiomap { Budget, BudgetTooSmall, Encoding, Grid, Place, Rect, Side, encode }

pub fn radio(packets: Size, bytes: Size) -> Budget { Budget { packets, packet_bytes: bytes } }

// Returns the fewest packets of this many bytes that will do, as the failure reports it.
pub fn fewest_packets(
  map: Grid,
  places: [Place],
  robot_width: Side,
  bytes: Size,
  depth: Side? = none,
  doorways: [Rect] = [],
) -> Int {
  _ = encode(
    map,
    places,
    robot_width,
    radio(0, bytes),
    depth,
    doorways,
  ) catch BudgetTooSmall(:needs_packets(count)) {
    return count
  }

  panic("no map fits in no packets")
}

pub fn send_in_fewest(
  map: Grid,
  places: [Place],
  robot_width: Side,
  bytes: Size,
  depth: Side? = none,
  doorways: [Rect] = [],
) -> Encoding {
  fewest = fewest_packets(map, places, robot_width, bytes, depth, doorways)
  encode(map, places, robot_width, radio(fewest, bytes), depth, doorways)
}

// Returns the message that `encode` fails with, for a robot 1 wide.
pub fn refusal(map: Grid, places: [Place], budget: Budget) -> Text? {
  _ = encode(map, places, 1, budget) catch problem { return "{problem}" }
  none
}
