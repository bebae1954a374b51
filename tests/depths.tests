// Exploring depths, and the hidden space that they let a sender give up.

import codec
import radiomap { Cell, Grid, Place, Rect, Side, decode, encode }
import random
import sim
import tasks
import ./support/lidar
import ./support/model
import ./support/samples { cupboard, round_room }
import ./support/sending { fewest_packets, radio }

test "with a depth, the inside of a cupboard is sent as wall and reported" {
  expect encode(cupboard(), [], 1, radio(1, bytes: 12)) fails :needs_packets(3)

  encoding = encode(cupboard(), [], 1, radio(1, bytes: 12), exploring_depth: each(1, 32_768))
  var expected = Grid.filled(8, 8, :free)
  expected.fill(Rect { x: 4, y: 4, width: 4, height: 4 }, :blocked)
  expect decode(encoding.packets) == expected
  expect encoding.sacrificed == [] and encoding.sacrificed_area() == 0
  expect encoding.hidden_area_given_up() == 4
  expect encoding.hidden_given_up
    == [Rect { x: 5, y: 5, width: 2, height: 1 }, Rect { x: 5, y: 6, width: 2, height: 1 }]

  expect encoding.picture() == """
    ........
    ........
    ........
    ........
    ....####
    ....#++#
    ....#++#
    ....####
    """
}

test "if the exact map fits, a depth changes nothing" {
  encoding = encode(cupboard(), [], 1, radio(1, bytes: 15), exploring_depth: 1)
  expect decode(encoding.packets) == cupboard()
  expect encoding.sacrificed == [] and encoding.hidden_given_up == []
  expect encoding.hidden_area_given_up() == 0 and encoding.picture() == "{cupboard()}"

  plain = encode(cupboard(), [], 1, radio(1, bytes: 15))
  expect plain.packets.map(packet => codec.hex(packet)) == ["c565275dada9445df303b68131c608"]
  expect plain == encoding
}

fn cupboard_with_gap() -> Grid {
  var map = cupboard()
  map.set(5, 4, :unknown)
  map
}

test "the deeper a gap is explored, the more packets it needs" {
  (depth, count) = each((1, 4), (2, 4), (3, 5), (4, 6))
  nothing = radio(0, bytes: 11)
  expect encode(cupboard_with_gap(), [], 1, nothing, depth) fails :needs_packets(count)
  expect encode(cupboard_with_gap(), [], 1, nothing) fails :needs_packets(6)
}

test "the cells near a gap arrive unknown" {
  encoding = encode(cupboard_with_gap(), [], 1, radio(5, bytes: 11), 3)
  received = decode(encoding.packets)
  expect encoding.sacrificed == []
  for (x, y) in [(5, 4), (5, 5), (6, 5), (5, 6)] { expect received.at(x, y) == :unknown }
}

test "a cell that meets floor only at a corner is hidden" {
  var map = cupboard()
  map.set(4, 4, :free)
  expect encode(map, [], 1, radio(1, bytes: 13)) fails :needs_packets(2)
  expect encode(map, [], 1, radio(1, bytes: 13), 32_768).sacrificed
    == [Rect { x: 4, y: 4, width: 1, height: 1 }]

  roomier = encode(map, [], 1, radio(1, bytes: 14), 32_768)
  expect roomier.sacrificed == [] and decode(roomier.packets).at(5, 5) == :unknown
}

test "hidden space with no wall stays unknown" {
  map = Grid.filled(300, 200, :unknown)
  encoding = encode(map, [], 1, radio(1, bytes: 32), exploring_depth: 1)
  expect decode(encoding.packets) == map
  expect encoding.sacrificed == [] and encoding.hidden_given_up == []
}

test "encodings that send the same differ if they gave up different hidden space" {
  var smaller = cupboard()
  smaller.set(5, 5, :blocked)
  first = encode(cupboard(), [], 1, radio(1, bytes: 12), 1)
  second = encode(smaller, [], 1, radio(1, bytes: 12), 1)
  expect first.packets == second.packets and first != second
}

test "a depth doesn't change the smallest packet allowed" {
  too_small = radio(1, bytes: 10)
  expect encode(cupboard(), [], 1, too_small) fails :needs_packet_bytes(11)
  expect encode(cupboard(), [], 1, too_small, each(1, 32_768)) fails :needs_packet_bytes(11)
}

test "a depth that's out of range panics, as such a robot width does" {
  bad: Int = each(-1, 0, 32_769)
  sim.allow_panics(2)
  expect tasks.isolated(
    () => encode(cupboard(), [], bad, radio(1, bytes: 32)).packets
  ) fails tasks.StopReport { .. }
  expect tasks.isolated(
    () => encode(cupboard(), [], 1, radio(1, bytes: 32), bad).packets
  ) fails tasks.StopReport { .. }
}

test "a depth that reaches everywhere saves nothing" {
  expect encode(round_room(), [], 7, radio(0, bytes: 32)) fails :needs_packets(25)
  expect encode(round_room(), [], 7, radio(0, bytes: 32), 32_768) fails :needs_packets(25)
}

test "a round room takes a packet or two, and keeps the space beyond its door" {
  (depth, count, near_count) = each((10, 2, 270), (1, 1, 21))
  map = round_room()
  expect encode(map, [], 7, radio(0, bytes: 32), depth) fails :needs_packets(count)

  near = model.near_cells(map, depth)
  received = decode(encode(map, [], 7, radio(count, bytes: 32), depth).packets)
  expect near.size == near_count and near.all(((x, y)) => received.at(x, y) == :unknown)
}

test "a round room gives up its hidden space first, and keeps its route" {
  set_time_limit(120s)
  map = round_room()
  places = [Place { name: "dock", x: 40, y: 128 }, Place { name: "door", x: 220, y: 128 }]
  tight = encode(map, places, 7, radio(2, bytes: 32), 1)
  expect model.connections(decode(tight.packets), 7, places).has(("dock", "door"))
  expect tight.plan.routes.size == 1
    and tight.plan == encode(map, places, 7, radio(39, bytes: 32)).plan

  roomier = encode(map, places, 7, radio(25, bytes: 32), 1)
  expect roomier.sacrificed_area() == 0 and roomier.hidden_area_given_up() > 0
  expect decode(encode(map, places, 7, radio(39, bytes: 32), 1).packets) == map
}

// README.md quotes these counts.
test "a depth saves packets on a scan, and keeps its connections and near cells" {
  set_time_limit(120s)
  (map, places) = lidar.scanned(17, 2, wall_width: 2)
  width = lidar.robot_width
  exact = encode(map, places, width, radio(100_000, bytes: 32))
  expect (fewest_packets(map, places, width, bytes: 32), exact.packets.size) == (51, 117)

  (depth, fewest, with_all_floor) = each((20, 44, 114), (7, 39, 112), (1, 34, 109))
  expect fewest_packets(map, places, width, bytes: 32, depth: depth) == fewest
  expect encode(map, places, width, radio(with_all_floor, bytes: 32), depth).sacrificed == []
  expect encode(map, places, width, radio(with_all_floor - 1, bytes: 32), depth).sacrificed != []

  encoding = encode(map, places, width, radio(fewest, bytes: 32), depth)
  var received = decode(encoding.packets)
  expect encoding.plan == exact.plan
  expect model.connections(received, width, places) == model.connections(map, width, places)

  expect model.near_cells(map, depth).all(((x, y)) => received.at(x, y) == :unknown)
  for strip in encoding.sacrificed { received.fill(strip, :free) }
  for strip in encoding.hidden_given_up { received.fill(strip, :unknown) }
  expect received == map
}

test "at every budget and depth, only what may be given up is, and in order" (seed: u32) {
  set_time_limit(120s)
  var rng = random.new(seed)
  map = samples.random_scan(edit rng, 24)
  places = samples.random_places(edit rng, map)
  (robot_width, depth) = (1 + rng.below(3), samples.random_depth(edit rng))
  packet_bytes = 13 + rng.below(6)
  exact = encode(map, places, robot_width, radio(100_000, packet_bytes))
  connections = model.connections(map, robot_width, places)
  near = model.near_cells(map, depth)

  // The map with all that can become wall as wall, and with just the hidden space that can.
  protected = exact.plan.protected_floor().flat_map(rect => model.cells_of(rect))
  most = model.walled_in(map, near.union(Set.of(protected)))
  all_floor = model.walled_in(map, near.union(Set.of(model.cells_of_kind(map, :free))))
  enough_for_floor = encode(all_floor, [], 1, radio(100_000, packet_bytes)).packets.size

  fewest = fewest_packets(map, places, robot_width, packet_bytes, depth)
  var coarser = Grid.filled(map.width, map.height, :blocked)
  for count in fewest..=exact.packets.size {
    encoding = encode(map, places, robot_width, radio(count, packet_bytes), depth)
    expect encoding.packets.size <= count
    expect encoding.packets.all(packet => packet.size <= packet_bytes)
    expect packet_bytes < 16 or encoding.packets.size == count
    expect encoding.plan == exact.plan
    expect (encoding.sacrificed == []) == (count >= enough_for_floor)

    received = decode(encoding.packets)
    expect (received == map) == (count == exact.packets.size)
    expect model.connections(received, robot_width, places) == connections
    expect near.all(((x, y)) => received.at(x, y) == :unknown)
    for i, cell in map.cells {
      expect cell == :free or received.cells[i] == cell or received.cells[i] == most.cells[i]

      // A larger budget keeps all that a smaller one does.
      expect coarser.cells[i] != cell or received.cells[i] == cell
    }

    coarser = received
  }
}

test "the hidden cells reported are exactly the unknown cells that arrive as wall" (seed: u32) {
  var rng = random.new(seed)
  map = samples.random_scan(edit rng, 40)
  depth = samples.random_depth(edit rng)
  count = fewest_packets(map, [], 1, bytes: 14, depth: depth) + rng.below(8)
  encoding = encode(map, [], 1, radio(count, bytes: 14), depth)
  received = decode(encoding.packets)
  walled = model.cells_of_kind(map, :unknown).filter(((x, y)) => received.at(x, y) == :blocked)
  expect encoding.hidden_given_up.all(strip => strip.height == 1)
  expect encoding.hidden_given_up.flat_map(strip => model.cells_of(strip)) == walled
  expect encoding.hidden_area_given_up() == walled.size
  expect encoding.sacrificed_area() == model.floor_area(map) - model.floor_area(received)

  picture = encoding.picture()
  expect picture.count("+") == walled.size
  expect walled.all(((x, y)) => picture.bytes[y * (map.width + 1) + x] == '+')
}

test "on a long map, every packet is used if they're a byte more than the smallest" (seed: u32) {
  set_time_limit(120s)
  var rng = random.new(seed)
  (width, packet_bytes) = each((1024, 17), (2048, 17), (8192, 18))
  var map = Grid.filled(width, 1 + rng.below(8), :unknown)
  for _ in 0..3 {
    map.set(rng.below(8) * width / 8 + rng.below(8), rng.below(map.height), :blocked)
  }

  exact = encode(map, [], 1, radio(100_000, packet_bytes)).packets.size
  count = 1 + rng.below(exact)
  expect encode(map, [], 1, radio(count, packet_bytes), 1).packets.size == count
}

// A spare packet isn't sent just to use the budget.
test "in the smallest packets of a long map, giving up one square can save two" {
  var map = Grid.filled(2048, 8, each(Cell.unknown, Cell.free))
  map.set(515, 1, :blocked)
  expect encode(map, [], 1, radio(5, bytes: 16), 1).packets.size == 5

  // The square of 2 cells a side around the wall saves no packet, and that of 4 saves two.
  encoding = encode(map, [], 1, radio(4, bytes: 16), 1)
  expect encoding.packets.size == 3
  expect encoding.hidden_area_given_up() + encoding.sacrificed_area() == 15
}

test "a smaller depth never needs more packets, and no depth needs the most" (seed: u32) {
  var rng = random.new(seed)
  map = samples.random_scan(edit rng, 32)
  places = samples.random_places(edit rng, map)
  packet_bytes = 13 + rng.below(6)
  depths: List<Side?> = [1, 2, 3, 5, 9, 32_768, none]
  expect depths.map(depth => fewest_packets(map, places, 2, packet_bytes, depth)).is_sorted()
}

test "a depth can lose more floor than none, and give up no hidden space" {
  map = Grid.parse("??#..###..##?????")
  budget = radio(2, bytes: 13)
  expect encode(map, [], 1, budget).picture() == "??#.x###..##?????"

  with_depth = encode(map, [], 1, budget, 9)
  expect with_depth.picture() == "??#..###xx##?????" and with_depth.hidden_given_up == []
}
