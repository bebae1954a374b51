// What a receiver has when some of the packets are lost.

import radiomap { Cell, Receiver, decode, encode }
import random
import ./support/lidar
import ./support/samples
import ./support/sending { fewest_packets, radio }

test "a lost packet leaves its area unknown, and nothing else changes" (seed: u32) {
  var rng = random.new(seed)
  map = samples.random_map(edit rng, 24)
  places = samples.random_places(edit rng, map)
  var packets =
    encode(map, places, 2, radio(fewest_packets(map, places, 2, bytes: 14) + 3, bytes: 14)).packets
  whole = decode(packets)
  rng.shuffle(edit packets)
  cut = rng.below(packets.size + 1)
  heard = decode(packets[..cut])
  lost = decode(packets[cut..])
  for y in 0..map.height {
    for x in 0..map.width {
      expect (heard.at(x, y), lost.at(x, y)) == (whole.at(x, y), :unknown)
        or (heard.at(x, y), lost.at(x, y)) == (:unknown, whole.at(x, y))
    }
  }
}

test "a lost packet's area is unknown, even where it was given up" {
  set_time_limit(120s)
  encoding = encode(samples.round_room(), [], 7, radio(25, bytes: 32), 1)
  expect encoding.packets.size == 25
  whole = decode(encoding.packets)
  for index in 0..25 {
    var rest = copy encoding.packets, receiver = Receiver.new(), rng = random.new(u32(index))
    lost = decode([rest.remove(index)])
    rng.shuffle(edit rest)
    for bytes in rest { receiver.add(bytes) }
    expect not receiver.is_complete() and receiver.map != whole
    for i, cell in receiver.map.cells {
      expect cell == if lost.cells[i] == :unknown { whole.cells[i] } else { Cell.unknown }
    }
  }
}

test "a scanned building survives a radio that loses, repeats and reorders" (
  degrees: u8,
  seed: u32,
) {
  set_time_limit(120s)
  (map, places) = lidar.scanned(degrees, seed)
  count = fewest_packets(map, places, lidar.robot_width, bytes: 32) + 2
  encoding = encode(map, places, lidar.robot_width, radio(count, bytes: 32))
  packets = encoding.packets
  var rng = random.new(seed), receiver = Receiver.new(), heard = Set<Int>()
  for _ in packets {
    index = rng.below(packets.size)
    receiver.add(packets[index])
    heard.add(index)
  }

  missing = List.filled_by(packets.size, i => i).filter(i => not heard.has(i)).map(i => packets[i])
  lost = decode(missing)
  expect receiver.is_complete() == missing.is_empty()
  for y in 0..map.height {
    for x in 0..map.width {
      cell = receiver.map.at(x, y)
      expect cell != :free or map.at(x, y) == :free
      expect cell
        == if lost.at(x, y) == :unknown { encoding.received.at(x, y) } else { Cell.unknown }
    }
  }

  for bytes in missing { receiver.add(bytes) }
  expect receiver.is_complete() and receiver.map == encoding.received
}
