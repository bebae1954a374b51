// Named doorways.

import codec
import radiomap { DoorwayError, Grid, Place, Rect, Side, decode, encode }
import random
import ./support/model
import ./support/samples { cupboard, round_room }
import ./support/sending { radio }

fn rooms() -> Grid {
  Grid.parse("""
    .......#........
    ................
    ................
    .......#........
    .......#........
    ................
    ................
    .......#........
    """)
}

const places: List<Place> = [
  Place { name: "dock", x: 1, y: 1 },
  Place { name: "desk", x: 14, y: 1 },
]

const upper = Rect { x: 6, y: 1, width: 3, height: 2 }
const lower = Rect { x: 6, y: 5, width: 3, height: 2 }

test "with no doorways, or just one on the route, the packet is the same, byte for byte" {
  plain = encode(rooms(), places, 2, radio(1, bytes: 16))
  expect plain.packets.map(packet => codec.hex(packet)) == ["9e6b053f20a3d8c4f407c04c6a2a6b01"]
  expect plain.sacrificed_area() == 14
  expect decode(plain.packets).at(7, each(5, 6)) == :blocked
  expect encode(rooms(), places, 2, radio(1, bytes: 16), doorways: []) == plain
  expect encode(rooms(), places, 2, radio(1, bytes: 16), doorways: [upper]).packets == plain.packets
}

test "a doorway off the route asks for another packet, and isn't closed" {
  expect encode(rooms(), places, 2, radio(1, bytes: 16), doorways: [lower]) fails :needs_packets(2)

  encoding = encode(rooms(), places, 2, radio(2, bytes: 16), doorways: [lower])
  expect decode(encoding.packets) == rooms()
  expect encoding.plan == encode(rooms(), places, 2, radio(1, bytes: 16)).plan
  expect encoding.picture() == """
    oooo...#ooooooo.
    ooooooooooooooo.
    ..oooooooo......
    .......#........
    .......#........
    ......ooo.......
    ......ooo.......
    .......#........
    """
}

test "a doorway is kept with no places, while other floor is sacrificed" {
  budget = radio(1, bytes: 16)
  encoding = encode(rooms(), [], 2, budget, doorways: [lower])
  received = decode(encoding.packets)
  expect encoding.sacrificed_area() > 0
  expect model.cells_of(lower).all(((x, y)) => received.at(x, y) == :free)
  expect encode(rooms(), [], 2, budget, doorways: [upper, lower]) fails :needs_packets(2)
}

test "doorways that overlap and repeat are the same as one that covers their cells" {
  (left, right) = (Rect { ..lower, width: 2 }, Rect { ..lower, x: 7, width: 2 })
  pieces = encode(rooms(), [], 2, radio(1, bytes: 16), doorways: [right, left, right])
  whole = encode(rooms(), [], 2, radio(1, bytes: 16), doorways: [lower])
  expect pieces.packets == whole.packets and pieces.picture() == whole.picture()
  expect pieces == whole
}

test "encodings that send the same differ if they protect different floor" {
  first = encode(rooms(), [], 2, radio(2, bytes: 16), doorways: [upper])
  second = encode(rooms(), [], 2, radio(2, bytes: 16), doorways: [lower])
  expect first.packets == second.packets and first != second
}

test "a wall or an unexplored cell in a doorway arrives as it is" {
  var map = rooms()
  map.set(7, 6, :unknown)
  with_frame = Rect { x: 7, y: 4, width: 1, height: 4 }
  encoding = encode(map, [], 2, radio(1, bytes: 16), doorways: [with_frame])
  received = decode(encoding.packets)
  expect encoding.sacrificed_area() > 0
  expect model.cells_of(with_frame).map(((x, y)) => received.at(x, y))
    == [:blocked, :free, :unknown, :blocked]

  expect encoding.picture().lines()[4..].map(row => row[7]) == "#o?#".bytes
}

test "routes and doorways are protected together, while hidden space is given up" {
  map = Grid.parse("""
    ????????????????
    ?##############?
    ?#.....#......#?
    ?#............#?
    ?#............#?
    ?#.....#..###.#?
    ?#.#...#..#?#.#?
    ?#........###.??
    ?#............#?
    ?##############?
    ????????????????
    """)

  ends = [Place { name: "dock", x: 2, y: 3 }, Place { name: "desk", x: 13, y: 3 }]
  one_packet = radio(1, bytes: 24)
  expect encode(map, ends, 2, one_packet, 1).packets.size == 1

  doorways = [Rect { x: 7, y: 6, width: 1, height: 4 }, Rect { x: 11, y: 6, width: 1, height: 1 }]
  expect encode(map, ends, 2, one_packet, 1, doorways) fails :needs_packets(2)

  encoding = encode(map, ends, 2, radio(2, bytes: 24), 1, doorways)
  expect encoding.sacrificed == [] and encoding.hidden_area_given_up() == 32
  expect encoding.picture() == """
    ++++++++++++++++
    +##############+
    +#oooo.#oooooo#+
    +#oooooooooooo#+
    +#..oooooo....#+
    +#.....#..###.#+
    +#.#...#..#?#.#?
    +#.....o..###.??
    +#.....o......#+
    +##############+
    ????????????????
    """

  expect encoding.packets.map(packet => codec.hex(packet)) == [
    "dbff0d06997ac48af40a806a6a525a52a632296a53cb14e3",
    "f1a092f9997ac48af4aa07a548fca4f829143f0ac54fd11f",
  ]
}

test "a doorway arrives as floor, but the way out of it isn't protected" {
  map = Grid.parse("""
    ......#.........
    ................
    ................
    ......#.........
    ......#.#.......
    ................
    ................
    ......#.........
    """)

  doorway = Rect { x: 5, y: 5, width: 3, height: 2 }
  encoding = encode(map, places, 2, radio(3, bytes: 14), doorways: [doorway])
  received = decode(encoding.packets)
  expect model.cells_of(doorway).all(((x, y)) => received.at(x, y) == :free)
  expect encoding.sacrificed.flat_map(strip => model.cells_of(strip)) == [(9, 4), (8, 5), (9, 5)]
}

test "a doorway of one cell is kept, though hidden space could go with it" {
  var map = cupboard()
  map.set(4, 4, :free)
  corner = [Rect { x: 4, y: 4, width: 1, height: 1 }]
  expect encode(map, [], 1, radio(1, bytes: 13), 32_768, corner) fails :needs_packets(2)
  expect decode(encode(map, [], 1, radio(1, bytes: 14), 32_768, corner).packets).at(4, 4) == :free
}

test "a doorway in hidden space isn't walled in" {
  inside = [Rect { x: 5, y: 5, width: 1, height: 1 }]
  expect encode(cupboard(), [], 1, radio(1, bytes: 12), 1, inside) fails :needs_packets(2)

  encoding = encode(cupboard(), [], 1, radio(1, bytes: 14), 1, inside)
  expect decode(encoding.packets).at(5, 5) == :unknown and encoding.hidden_area_given_up() > 0
}

test "a round room keeps a doorway in one packet" {
  map = round_room()
  doorway = Rect { x: 208, y: 118, width: 20, height: 21 }
  is_named = each(false, true)
  doorways: List<Rect> = if is_named { [doorway] } else { [] }
  received = decode(encode(map, [], 7, radio(1, bytes: 32), 1, doorways).packets)
  expect model.cells_of(doorway).count(((x, y)) => received.at(x, y) == :free)
    == if is_named { 420 } else { 356 }

  expect model.near_cells(map, 1).count(((x, y)) => received.at(x, y) == :unknown) == 21
}

test "a doorway that nearly fills a round room needs more packets" {
  doorways = [Rect { x: 58, y: 58, width: 141, height: 141 }]
  budget = radio(1, bytes: 32)
  expect encode(round_room(), [], 7, budget, 1, doorways) fails :needs_packets(4)
  expect encode(round_room(), [], 7, budget, doorways: doorways) fails :needs_packets(26)
}

test "the first bad doorway is reported, after bad places and before the budget" {
  too_wide = Rect { x: 14, y: 6, width: 3, height: 2 }
  empty = Rect { x: 0, y: 0, width: 0, height: 2 }
  budget = each(radio(2, bytes: 16), radio(0, bytes: 16), radio(2, bytes: 0))
  var doorways = [lower, too_wide, empty]
  expect encode(rooms(), places, 2, budget, doorways: doorways) fails DoorwayError { index: 1 }

  doorways[1].width = 2
  expect encode(rooms(), places, 2, budget, doorways: doorways) fails DoorwayError { index: 2 }

  moved = [places[0], Place { name: "desk", x: 16, y: 1 }]
  expect encode(rooms(), moved, 2, budget, doorways: doorways) fails :off_map("desk")
}

test "a bad doorway is a failure, however large its numbers are" {
  bad = each(-1, 16, Int.min_value(), Int.max_value())
  good = Rect { x: 1, y: 0, width: 2, height: 2 }
  doorway = each(
    Rect { ..good, x: bad },
    Rect { ..good, y: bad },
    Rect { ..good, width: bad },
    Rect { ..good, height: bad },
    Rect { ..good, height: 0 },
    Rect { x: bad, y: bad, width: bad, height: bad },
  )

  budget = radio(2, bytes: 16)
  expect encode(rooms(), places, 2, budget, doorways: [doorway]) fails DoorwayError { index: 0 }
}

test "a bad doorway's message gives its position" {
  problem = DoorwayError { index: 2 }
  expect "{problem}" == "doorway 2 has to be at least 1 by 1, and wholly on the map"
}

test "generated doorways arrive as they are, in as few packets as the model needs" (seed: u32) {
  set_time_limit(120s)
  var rng = random.new(seed)
  map = if rng.chance(0.5) {
    samples.random_scan(edit rng, 24)
  } else {
    samples.random_map(edit rng, 24)
  }

  spots = if rng.chance(0.5) { samples.random_places(edit rng, map) } else { [] }
  depth: Side? = if rng.chance(0.5) { samples.random_depth(edit rng) } else { none }
  (robot_width, packet_bytes) = (1 + rng.below(3), 13 + rng.below(6))
  doorways = samples.random_doorways(edit rng, map)
  plenty = radio(100_000, packet_bytes)
  exact = encode(map, spots, robot_width, plenty)

  protected = (exact.plan.protected_floor() + doorways).flat_map(rect => model.cells_of(rect))
  floor = Set.of(protected.filter(((x, y)) => map.at(x, y) == :free))
  kept = Set.of(protected + model.kept_unknown(map, depth))
  fewest = encode(model.coarsest(map, kept), [], 1, plenty).packets.size
  too_few = radio(fewest - 1, packet_bytes)
  expect encode(map, spots, robot_width, too_few, depth, doorways) fails :needs_packets(fewest)

  all_floor = Set.of(model.cells_of_kind(map, :free))
  enough_for_floor = encode(model.coarsest(map, kept.union(all_floor)), [], 1, plenty).packets.size

  var coarser = Grid.filled(map.width, map.height, :blocked)
  for count in fewest..=exact.packets.size {
    budget = radio(count, packet_bytes)
    encoding = encode(map, spots, robot_width, budget, depth, doorways)
    expect encoding.plan == exact.plan
    expect packet_bytes < 16 or encoding.packets.size == count
    expect (encoding.sacrificed == []) == (count >= enough_for_floor)
    expect (encoding.packets == exact.packets) == (count == exact.packets.size)

    picture = encoding.picture()
    expect picture.count("o") == floor.size
    expect floor.all(((x, y)) => picture[y * (map.width + 1) + x] == 'o')

    received = decode(encoding.packets)
    expect kept.all(((x, y)) => received.at(x, y) == map.at(x, y))

    // A larger budget keeps all that a smaller one does.
    for i, cell in map.cells { expect coarser.cells[i] != cell or received.cells[i] == cell }
    coarser = received
  }

  var shuffled = doorways + doorways
  rng.shuffle(edit shuffled)
  tight = radio(fewest, packet_bytes)
  expect encode(map, spots, robot_width, tight, depth, shuffled)
    == encode(map, spots, robot_width, tight, depth, doorways)
}
