import ./squares { Tile }

// Sends a row of cells, each as a tile of its own, in the smallest packets.
fn packets_of(row: Str) -> List<List<u8>> {
  map = Grid.parse(row)
  layout = Layout.new(map.width, 1)
  var packer = packet.Packer.new(layout, packet.min_bytes(layout))
  for x, cell in map.cells {
    packer.add(Tile { square: Square { x, y: 0, level: 0 }, cell })
  }

  packer.finish().packets
}

const hall = "#.....#.##...#.#"

test "each packet fills its own area, and leaves the rest unknown" {
  // Each packet has room for 11 bits of tiles.
  expect packets_of(hall).map(bytes => "{decode([bytes])}")
    == ["#..?????????????", "???...#?????????", "???????.##.?????", "???????????..#.#"]
}

test "packets may come in any order, and more than once" (picks: List<u8>) {
  packets = packets_of(hall)
  var receiver = Receiver.new(), heard = Set<Int>()
  for index in picks.map(pick => Int(pick) % packets.size) + List.filled_by(packets.size, i => i) {
    receiver.add(packets[index])
    heard.add(index)
    expect receiver.is_complete() == (heard.size == packets.size)
  }

  expect "{receiver.map}" == hall
}

test "with no packets, everything is unknown" {
  expect not Receiver.new().is_complete()
  expect decode([]).at(each(0, 5), each(0, 5)) == :unknown
}

test "a packet from before the map changed is refused" {
  var receiver = Receiver.new()
  receiver.add(packets_of("##....#.##...#.#")[1])
  before = "{receiver.map}"
  expect receiver.add(packets_of(hall)[0]) fails :other_map
  expect receiver.add(packets_of("..")[0]) fails :other_map
  expect "{receiver.map}" == before
}

test "a refused packet doesn't decide which map is being received" {
  var receiver = Receiver.new(max_cells: 15)
  expect receiver.add([1, 2, 3, 4, 5, 6, 7, 8, 9, 10]) fails :damaged
  expect receiver.add(packets_of(hall)[0]) fails :map_too_large(16)
  for bytes in packets_of(hall[..15]) { receiver.add(bytes) }
  expect receiver.is_complete() and "{receiver.map}" == hall[..15]
}
