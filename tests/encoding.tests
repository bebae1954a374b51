import codec
import radiomap { Budget, BudgetTooSmall, Cell, Grid, Place, Receiver, decode, encode }
import random
import ./support/model
import ./support/samples
import ./support/sending { fewest_packets, radio, send_in_fewest }

const plenty = radio(100_000, bytes: 20)

test "with room to spare, the map arrives exactly" (seed: u32) {
  var rng = random.new(seed)
  map = samples.random_map(edit rng, 40)
  packets = encode(map, [], 1, plenty).packets
  expect packets.all(packet => packet.size <= 20)
  expect decode(packets) == map
}

test "a map of one kind of cell takes one small packet" {
  map = Grid.filled(each(1, 300), each(1, 2, 513), each(Cell.all))
  expect decode(encode(map, [], 1, radio(1, bytes: 16)).packets) == map
}

test "the longest sides can be sent" {
  (width, height) = each((32_768, 3), (3, 32_768))
  var map = Grid.filled(width, height, :free)
  map.set(0, 0, :unknown)
  map.set(width - 1, height - 1, :blocked)
  expect decode(encode(map, [], 1, plenty).packets) == map
}

test "a budget that's too small is reported, with what would do" {
  map = Grid.parse("#?#?#?#?#?#?#?#?")
  expect encode(map, [], 1, radio(9, bytes: each(0, 11))) fails :needs_packet_bytes(12)

  too_few = radio(each(0, 3), bytes: 12)
  expect encode(map, [], 1, too_few) fails :needs_packets(4)
  expect decode(encode(map, [], 1, radio(4, bytes: 12)).packets) == map
}

test "the smallest packet allowed depends on the map's sides, and not on its cells" {
  (side, least) = each((256, 14), (1024, 16))
  var map = Grid.filled(side, 4, :free)
  map.set(0, 0, each(Cell.all))
  smaller = radio(100_000, bytes: least - 1)
  expect encode(map, [], 1, smaller) fails :needs_packet_bytes(least)
  expect encode(map, [], 1, radio(100_000, bytes: least)).received == map
}

test "an empty floor is sent exactly in the size that's asked for" {
  (width, least) = each((256, 14), (1024, 16), (32_768, 19))
  map = Grid.filled(width, 4, :free)
  expect encode(map, [], 1, radio(5, bytes: 0)) fails :needs_packet_bytes(least)
  expect encode(map, [], 1, radio(5, bytes: least)).sacrificed_area() == 0
}

test "a tight budget closes a doorway only if no route needs it" {
  map = Grid.parse("""
    ...#....
    ........
    ........
    ...#....
    ...#....
    ...#....
    ........
    ...#...#
    """)

  places = [Place { name: "west", x: 0, y: 1 }, Place { name: "east", x: 7, y: 1 }]

  // The tiles of this map take 31 bits, which is just what one packet has room for.
  expect "{decode(encode(map, places, 2, radio(1, bytes: 14)).packets)}" == """
    ...#....
    ........
    ........
    ...#....
    ########
    ########
    ########
    ########
    """

  // In a byte less, the upper doorway could only be sent closed.
  smaller = radio(1, bytes: 13)
  expect encode(map, places, 2, smaller) fails :needs_packets(2)
  expect decode(encode(map, [], 2, smaller).packets).at(3, 1) == :blocked
}

test "a hall of pillars keeps most of its floor when the budget is a packet short" {
  var map = Grid.filled(256, 256, :free)
  for y in 3..256 by 16 {
    for x in 3..256 by 16 { map.set(x, y, :blocked) }
  }

  // In 18 packets, each pillar can be sent as a square of 8 cells a side.
  expect encode(map, [], 3, radio(18, bytes: 36)).sacrificed_area() <= 15_312

  // A packet less has room for all but about a tenth of those.
  encoding = encode(map, [], 3, radio(17, bytes: 36))
  expect encoding.sacrificed_area() < map.cells.size / 3
}

test "floor is given up only when every packet of the budget is used" (seed: u32) {
  set_time_limit(120s)
  var rng = random.new(seed)
  map = if rng.chance(0.5) {
    samples.random_warehouse(edit rng)
  } else {
    samples.random_map(edit rng, 40)
  }

  places = if rng.chance(0.5) { samples.random_places(edit rng, map) } else { [] }
  robot_width = 1 + rng.below(3)

  // From this size up, a packet has room for the four quarters of any square.
  packet_bytes = 16 + rng.below(21)
  exact = encode(map, places, robot_width, radio(100_000, packet_bytes)).packets.size
  for _ in 0..8 {
    budget = radio(1 + rng.below(exact), packet_bytes)
    encoding = encode(map, places, robot_width, budget) catch BudgetTooSmall(_) { continue }
    expect encoding.packets.size == budget.packets
  }
}

test "at every budget, only floor is lost and places stay connected" (seed: u32) {
  var rng = random.new(seed)
  map = samples.random_map(edit rng, 24)
  places = samples.random_places(edit rng, map)
  robot_width = 1 + rng.below(4)
  connections = model.connections(map, robot_width, places)
  fewest = fewest_packets(map, places, robot_width, bytes: 14)
  expect encode(map, places, robot_width, radio(fewest - 1, bytes: 14)) fails :needs_packets(_)

  var coarser = Grid.filled(map.width, map.height, :blocked)
  for count in [fewest, fewest + 1, fewest + 2 + rng.below(6)] {
    packets = encode(map, places, robot_width, radio(count, bytes: 14)).packets
    expect packets.size <= count and packets.all(packet => packet.size <= 14)

    received = decode(packets)
    expect received.width == map.width and received.height == map.height
    for i, cell in map.cells {
      expect cell == :free or received.cells[i] == cell

      // A larger budget keeps all that a smaller one does.
      expect coarser.cells[i] != :free or received.cells[i] == :free
    }

    expect model.connections(received, robot_width, places) == connections
    coarser = received
  }
}

test "a lost packet leaves its area unknown, and nothing else changes" (seed: u32) {
  var rng = random.new(seed)
  map = samples.random_map(edit rng, 24)
  places = samples.random_places(edit rng, map)
  var packets =
    encode(map, places, 2, radio(fewest_packets(map, places, 2, bytes: 14) + 3, bytes: 14)).packets
  whole = decode(packets)
  rng.shuffle(edit packets)
  cut = rng.below(packets.size + 1)
  heard = decode(packets[..cut])
  lost = decode(packets[cut..])
  for y in 0..map.height {
    for x in 0..map.width {
      expect (heard.at(x, y), lost.at(x, y)) == (whole.at(x, y), :unknown)
        or (heard.at(x, y), lost.at(x, y)) == (:unknown, whole.at(x, y))
    }
  }
}

test "a place has to be on the map, and have a name of its own" {
  map = Grid.filled(4, 4, :free)
  dock = Place { name: "dock", x: 3, y: 3 }
  expect encode(map, [Place { ..dock, x: each(-1, 4, Int.max_value()) }], 1, plenty) fails :off_map(
    "dock"
  )
  expect encode(map, [dock, Place { ..dock, x: 0 }], 1, plenty) fails :same_name("dock")
}

// Returns the message that `encode` fails with, for a robot 1 wide.
fn refusal(map: Grid, places: [Place], budget: Budget) -> Text? {
  _ = encode(map, places, 1, budget) catch problem { return "{problem}" }
  none
}

test "the first bad place is the one that's reported" {
  map = Grid.filled(4, 4, :free)
  budget = radio(1, bytes: 32)
  a = Place { name: "a", x: 0, y: 0 }
  another_a = Place { name: "a", x: 1, y: 0 }
  b_off_map = Place { name: "b", x: 4, y: 0 }
  expect refusal(map, [a, Place { ..a, x: 4 }], budget) == "the place a is off the map"
  expect refusal(map, [a, another_a, b_off_map], budget) == "there's more than one place named a"
  expect refusal(map, [b_off_map, a, another_a], budget) == "the place b is off the map"
}

test "a map of one cell takes one packet of 9 bytes, and a smaller budget is told so" {
  map = Grid.parse(".")
  expect refusal(map, [], radio(0, bytes: 32)) == "the budget is too small: this map needs 1 packet"

  expect refusal(map, [], radio(1, bytes: 0))
    == "the budget is too small: this map needs packets of 9 bytes"

  packets = encode(map, [], 1, radio(1, bytes: 32)).packets
  expect packets.map(packet => codec.hex(packet)) == ["8d638045a1e24ea250"]
}

test "a budget can be as large as a Size" {
  map = Grid.parse(".#?")
  huge = radio(1 << 56, bytes: 1 << 56)
  expect decode(encode(map, [], 32_768, huge).packets) == map
}

test "the sacrificed floor is exactly what the receiver doesn't get" (seed: u32) {
  var rng = random.new(seed)
  map = samples.random_map(edit rng, 40)
  places = samples.random_places(edit rng, map)
  encoding = encode(
    map,
    places,
    2,
    radio(fewest_packets(map, places, 2, bytes: 14) + rng.below(4), bytes: 14),
  )
  var restored = decode(encoding.packets)
  expect restored == encoding.received
  expect encoding.sacrificed_area() == model.floor_area(map) - model.floor_area(restored)

  for strip in encoding.sacrificed { restored.fill(strip, :free) }
  expect restored == map
}

test "the picture shows the sacrificed floor and the corridor" {
  map = Grid.parse("""
    ........
    ........
    #..?....
    .#??...#
    """)

  places = [Place { name: "west", x: 0, y: 0 }, Place { name: "east", x: 7, y: 0 }]

  // The exact map takes 42 bits, and the two cheapest merges save the 11 that don't fit.
  encoding = encode(map, places, 2, radio(1, bytes: 14))
  expect encoding.sacrificed_area() == 3
  expect encoding.picture() == """
    oooooooo
    oooooooo
    #xx?....
    x#??...#
    """
}

test "encodings are equal if they send and report the same" {
  map = Grid.parse("..#")
  expect encode(map, [], 1, plenty) == encode(map, [], 1, radio(1, bytes: 14))
  expect encode(map, [], 1, plenty) != encode(Grid.parse("..?"), [], 1, plenty)
  expect encode(map, [], 1, plenty) != encode(map, [Place { name: "dock", x: 0, y: 0 }], 1, plenty)
}

test "wide robots and many places, on maps of a hundred cells a side" (seed: u32) {
  set_time_limit(120s)
  var rng = random.new(seed)
  map = samples.random_rooms(edit rng)
  robot_width = 3 + rng.below(7)
  places = List.filled_by(2 + rng.below(9), i => Place {
    name: "place {i}",
    x: rng.below(map.width),
    y: rng.below(map.height),
  })

  connections = model.connections(map, robot_width, places)
  encoding = send_in_fewest(map, places, robot_width, bytes: 14)
  expect model.connections(decode(encoding.packets), robot_width, places) == connections

  // Each corridor is enough by itself.
  for route in encoding.plan.routes {
    corridor = model.with_only_floor(map, route.corridor)
    ends = places.filter(place => place.name == route.from or place.name == route.to)
    expect route.from == route.to
      or model.connections(corridor, robot_width, ends).has((route.from, route.to))
  }
}

test "a receiver ignores damaged and stale packets among padded and repeated ones" {
  var rng = random.new(each(0..20))
  map = samples.random_rooms(edit rng)
  var earlier = copy map
  earlier.set(rng.below(map.width), rng.below(map.height), :unknown)
  packets = encode(map, [], 1, plenty).packets
  stale = encode(earlier, [], 1, plenty).packets

  var receiver = Receiver.new(), shuffled = packets + packets
  rng.shuffle(edit shuffled)
  for bytes in shuffled {
    var damaged = copy bytes
    damaged[rng.below(bytes.size)] ^= u8(1 + rng.below(255))
    expect receiver.add(damaged) fails :damaged
    receiver.add(bytes + List.filled(rng.below(3), u8(0)))
    expect receiver.add(stale[rng.below(stale.size)]) fails :other_map
  }

  expect receiver.is_complete() and receiver.map == map
}
