// What an encoding reports of the floor that was given up, and when two are equal.

import radiomap { Grid, Place, decode, encode }
import random
import ./support/model
import ./support/samples
import ./support/sending { fewest_packets, radio }

test "the sacrificed floor is exactly what the receiver doesn't get" (seed: u32) {
  var rng = random.new(seed)
  map = samples.random_map(edit rng, 40)
  places = samples.random_places(edit rng, map)
  count = fewest_packets(map, places, 2, bytes: 14) + rng.below(4)
  encoding = encode(map, places, 2, radio(count, bytes: 14))
  var restored = decode(encoding.packets)
  expect restored == encoding.received
  expect encoding.sacrificed_area() == model.floor_area(map) - model.floor_area(restored)

  for strip in encoding.sacrificed { restored.fill(strip, :free) }
  expect restored == map
}

test "the picture shows the sacrificed floor and the corridor" {
  map = Grid.parse("""
    ........
    ........
    #..?....
    .#??...#
    """)

  places = [Place { name: "west", x: 0, y: 0 }, Place { name: "east", x: 7, y: 0 }]

  // The exact map takes 42 bits, and the two cheapest merges save the 11 that don't fit.
  encoding = encode(map, places, 2, radio(1, bytes: 14))
  expect encoding.sacrificed_area() == 3
  expect encoding.picture() == """
    oooooooo
    oooooooo
    #xx?....
    x#??...#
    """
}

test "encodings are equal if they send and report the same" {
  map = Grid.parse("..#")
  plenty = radio(100_000, bytes: 20)
  expect encode(map, [], 1, plenty) == encode(map, [], 1, radio(1, bytes: 14))
  expect encode(map, [], 1, plenty) != encode(Grid.parse("..?"), [], 1, plenty)
  expect encode(map, [], 1, plenty) != encode(map, [Place { name: "dock", x: 0, y: 0 }], 1, plenty)
}
