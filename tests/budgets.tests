// What a budget has to be, and how well it's used.

import codec
import radiomap { BudgetTooSmall, Cell, Grid, decode, encode }
import random
import ./support/samples
import ./support/sending { radio, refusal }

const plenty = radio(100_000, bytes: 20)

test "with room to spare, the map arrives exactly" (seed: u32) {
  var rng = random.new(seed)
  map = samples.random_map(edit rng, 40)
  packets = encode(map, [], 1, plenty).packets
  expect packets.all(packet => packet.size <= 20)
  expect decode(packets) == map
}

test "a map of one kind of cell takes one small packet" {
  map = Grid.filled(each(1, 300), each(1, 2, 513), each(Cell.all))
  expect decode(encode(map, [], 1, radio(1, bytes: 16)).packets) == map
}

test "the longest sides can be sent" {
  (width, height) = each((32_768, 3), (3, 32_768))
  var map = Grid.filled(width, height, :free)
  map.set(0, 0, :unknown)
  map.set(width - 1, height - 1, :blocked)
  expect decode(encode(map, [], 1, plenty).packets) == map
}

test "a budget that's too small is reported, with what would do" {
  map = Grid.parse("#?#?#?#?#?#?#?#?")
  expect encode(map, [], 1, radio(9, bytes: each(0, 11))) fails :needs_packet_bytes(12)

  too_few = radio(each(0, 3), bytes: 12)
  expect encode(map, [], 1, too_few) fails :needs_packets(4)
  expect decode(encode(map, [], 1, radio(4, bytes: 12)).packets) == map
}

test "the smallest packet allowed depends on the map's sides, and not on its cells" {
  (side, least) = each((256, 14), (1024, 16))
  var map = Grid.filled(side, 4, :free)
  map.set(0, 0, each(Cell.all))
  smaller = radio(100_000, bytes: least - 1)
  expect encode(map, [], 1, smaller) fails :needs_packet_bytes(least)
  expect encode(map, [], 1, radio(100_000, bytes: least)).received == map
}

test "an empty floor is sent exactly in the size that's asked for" {
  (width, least) = each((256, 14), (1024, 16), (32_768, 19))
  map = Grid.filled(width, 4, :free)
  expect encode(map, [], 1, radio(5, bytes: 0)) fails :needs_packet_bytes(least)
  expect encode(map, [], 1, radio(5, bytes: least)).sacrificed_area() == 0
}

test "a hall of pillars keeps most of its floor when the budget is a packet short" {
  var map = Grid.filled(256, 256, :free)
  for y in 3..256 by 16 {
    for x in 3..256 by 16 { map.set(x, y, :blocked) }
  }

  // In 18 packets, each pillar can be sent as a square of 8 cells a side.
  expect encode(map, [], 3, radio(18, bytes: 36)).sacrificed_area() <= 15_312

  // A packet less has room for all but about a tenth of those.
  encoding = encode(map, [], 3, radio(17, bytes: 36))
  expect encoding.sacrificed_area() < map.cells.size / 3
}

test "floor is given up only when every packet of the budget is used" (seed: u32) {
  set_time_limit(120s)
  var rng = random.new(seed)
  map = if rng.chance(0.5) {
    samples.random_warehouse(edit rng)
  } else {
    samples.random_map(edit rng, 40)
  }

  places = if rng.chance(0.5) { samples.random_places(edit rng, map) } else { [] }
  robot_width = 1 + rng.below(3)

  // From this size up, a packet has room for the four quarters of any square.
  packet_bytes = 16 + rng.below(21)
  exact = encode(map, places, robot_width, radio(100_000, packet_bytes)).packets.size
  for _ in 0..8 {
    budget = radio(1 + rng.below(exact), packet_bytes)
    encoding = encode(map, places, robot_width, budget) catch BudgetTooSmall(_) { continue }
    expect encoding.packets.size == budget.packets
  }
}

test "a map of one cell takes one packet of 9 bytes, and a smaller budget is told so" {
  map = Grid.parse(".")
  expect refusal(map, [], radio(0, bytes: 32)) == "the budget is too small: this map needs 1 packet"

  expect refusal(map, [], radio(1, bytes: 0))
    == "the budget is too small: this map needs packets of 9 bytes"

  packets = encode(map, [], 1, radio(1, bytes: 32)).packets
  expect packets.map(packet => codec.hex(packet)) == ["8d638045a1e24ea250"]
}

test "a budget can be as large as a Size" {
  map = Grid.parse(".#?")
  huge = radio(1 << 56, bytes: 1 << 56)
  expect decode(encode(map, [], 32_768, huge).packets) == map
}
