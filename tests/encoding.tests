import radiomap { Budget, Cell, Grid, decode, encode }
import random
import ./samples

const plenty = Budget { packets: 100_000, packet_bytes: 16 }

test "with room to spare, the map arrives exactly" (seed: u32) {
  var rng = random.new(seed)
  map = samples.random_map(edit rng, 40)
  packets = encode(map, plenty).packets
  expect packets.all(packet => packet.size <= 16)
  expect decode(packets) == map
}

test "a map of one kind of cell takes one small packet" {
  map = Grid.filled(each(1, 300), each(1, 2, 513), each(Cell.all))
  expect decode(encode(map, Budget { packets: 1, packet_bytes: 12 }).packets) == map
}

test "the longest sides can be sent" {
  (width, height) = each((32_768, 3), (3, 32_768))
  var map = Grid.filled(width, height, :free)
  map.set(0, 0, :unknown)
  map.set(width - 1, height - 1, :blocked)
  expect decode(encode(map, plenty).packets) == map
}

test "a budget that's too small is reported, with what would do" {
  map = Grid.parse("#?#?#?#?#?#?#?#?")
  expect encode(map, Budget { packets: 9, packet_bytes: each(0, 7) }) fails :needs_packet_bytes(8)
  expect encode(map, Budget { packets: each(0, 3), packet_bytes: 8 }) fails :needs_packets(4)
  expect decode(encode(map, Budget { packets: 4, packet_bytes: 8 }).packets) == map
}
