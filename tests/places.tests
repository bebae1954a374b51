// Named places, and the connections between them.

import radiomap { Grid, Place, decode, encode }
import random
import ./support/lidar
import ./support/model
import ./support/samples
import ./support/sending { fewest_packets, radio, refusal, send_in_fewest }

test "a tight budget closes a doorway only if no route needs it" {
  map = Grid.parse("""
    ...#....
    ........
    ........
    ...#....
    ...#....
    ...#....
    ........
    ...#...#
    """)

  places = [Place { name: "west", x: 0, y: 1 }, Place { name: "east", x: 7, y: 1 }]

  // The tiles of this map take 31 bits, which is just what one packet has room for.
  expect "{decode(encode(map, places, 2, radio(1, bytes: 14)).packets)}" == """
    ...#....
    ........
    ........
    ...#....
    ########
    ########
    ########
    ########
    """

  // In a byte less, the upper doorway could only be sent closed.
  smaller = radio(1, bytes: 13)
  expect encode(map, places, 2, smaller) fails :needs_packets(2)
  expect decode(encode(map, [], 2, smaller).packets).at(3, 1) == :blocked
}

test "at every budget, only floor is lost and places stay connected" (seed: u32) {
  var rng = random.new(seed)
  map = samples.random_map(edit rng, 24)
  places = samples.random_places(edit rng, map)
  robot_width = 1 + rng.below(4)
  connections = model.connections(map, robot_width, places)
  fewest = fewest_packets(map, places, robot_width, bytes: 14)
  expect encode(map, places, robot_width, radio(fewest - 1, bytes: 14)) fails :needs_packets(_)

  var coarser = Grid.filled(map.width, map.height, :blocked)
  for count in [fewest, fewest + 1, fewest + 2 + rng.below(6)] {
    packets = encode(map, places, robot_width, radio(count, bytes: 14)).packets
    expect packets.size <= count and packets.all(packet => packet.size <= 14)

    received = decode(packets)
    expect received.width == map.width and received.height == map.height
    for i, cell in map.cells {
      expect cell == :free or received.cells[i] == cell

      // A larger budget keeps all that a smaller one does.
      expect coarser.cells[i] != :free or received.cells[i] == :free
    }

    expect model.connections(received, robot_width, places) == connections
    coarser = received
  }
}

test "wide robots and many places, on maps of a hundred cells a side" (seed: u32) {
  set_time_limit(120s)
  var rng = random.new(seed)
  map = samples.random_rooms(edit rng)
  robot_width = 3 + rng.below(7)
  places = List.filled_by(2 + rng.below(9), i => Place {
    name: "place {i}",
    x: rng.below(map.width),
    y: rng.below(map.height),
  })

  connections = model.connections(map, robot_width, places)
  encoding = send_in_fewest(map, places, robot_width, bytes: 14)
  expect model.connections(decode(encoding.packets), robot_width, places) == connections

  // Each corridor is enough by itself.
  for route in encoding.plan.routes {
    corridor = model.with_only_floor(map, route.corridor)
    ends = places.filter(place => place.name == route.from or place.name == route.to)
    expect route.from == route.to
      or model.connections(corridor, robot_width, ends).has((route.from, route.to))
  }
}

test "a scanned building keeps its connections, in the fewest packets and in more" {
  set_time_limit(120s)
  (degrees, seed) = each((3, 1), (17, 2), (45, 3), (118, 4))
  (map, places) = lidar.scanned(degrees, u32(seed))
  connections = model.connections(map, lidar.robot_width, places)
  expect connections.has(("dock", "exit")) and connections.has(("dock", "lab"))
  expect not connections.has(("dock", "closet"))

  exact = encode(map, places, lidar.robot_width, radio(100_000, bytes: 32))
  fewest = fewest_packets(map, places, lidar.robot_width, bytes: 32)
  expect exact.received == map and fewest < exact.packets.size
  for count in [fewest, (fewest + exact.packets.size) / 2] {
    encoding = encode(map, places, lidar.robot_width, radio(count, bytes: 32))
    expect encoding.packets.size <= count and encoding.packets.all(packet => packet.size <= 32)
    expect encoding.plan.cut_off
      == places.map(place => place.name).filter(name => not connections.any(pair => pair.0 == name))

    var received = decode(encoding.packets)
    expect model.connections(received, lidar.robot_width, places) == connections
    expect encoding.sacrificed_area() == model.floor_area(map) - model.floor_area(received)
    for strip in encoding.sacrificed { received.fill(strip, :free) }
    expect received == map
  }
}

test "a place has to be on the map, and have a name of its own" {
  map = Grid.filled(4, 4, :free)
  budget = radio(100_000, bytes: 20)
  dock = Place { name: "dock", x: 3, y: 3 }
  outside = Place { ..dock, x: each(-1, 4, Int.max_value()) }
  expect encode(map, [outside], 1, budget) fails :off_map("dock")
  expect encode(map, [dock, Place { ..dock, x: 0 }], 1, budget) fails :same_name("dock")
}

test "the first bad place is the one that's reported" {
  map = Grid.filled(4, 4, :free)
  budget = radio(1, bytes: 32)
  a = Place { name: "a", x: 0, y: 0 }
  another_a = Place { name: "a", x: 1, y: 0 }
  b_off_map = Place { name: "b", x: 4, y: 0 }
  expect refusal(map, [a, Place { ..a, x: 4 }], budget) == "the place a is off the map"
  expect refusal(map, [a, another_a, b_off_map], budget) == "there's more than one place named a"
  expect refusal(map, [b_off_map, a, another_a], budget) == "the place b is off the map"
}
