import random

fn pack(layout: Layout, tiles: [Tile], packet_bytes: Size) -> List<List<u8>> {
  var packer = Packer.new(layout, packet_bytes)
  for tile in tiles { packer.add(tile) }
  packer.finish().packets
}

fn tile(x: Int, y: Int, level: Int, cell: Cell) -> Tile {
  Tile { square: Square { x, y, level }, cell }
}

// Builds a packet with a correct CRC from its bits after the tag, written in the order they're
// sent.
fn sealed(bits: Str) -> List<u8> {
  var writer = low_bits.Writer.append_to(List.filled(8, u8(0)))
  for digit in bits.replace(" ", "").bytes { writer.put(Int(digit == '1'), 1) }
  var packet = writer.finish()
  packet.store_le32(0, checksum(packet[4..]))
  packet
}

fn random_tiles(layout: Layout, seed: u32) -> List<Tile> {
  var rng = random.new(seed), tiles = List<Tile>(), next: Square? = layout.root()
  while next is some(start) {
    square = Square { ..start, level: rng.below(start.level + 1) }
    tiles.push(Tile { square, cell: Cell.all[rng.below(3)] })
    next = layout.after(square)
  }

  tiles
}

test "the CRC has the standard's check value" { expect checksum("123456789") == 0xe306_9283 }

test "the format, worked by hand" {
  // ..#
  // ..?
  tiles = [tile(0, 0, 1, :free), tile(2, 0, 0, :blocked), tile(2, 1, 0, :unknown)]
  expected = sealed("0100  01 10 00 00  0110 00 11  1")
  packets = pack(Layout.new(3, 2), tiles, 32)
  expect packets.size == 1 and packets[0][8..] == expected[8..]
  expect read(expected)?.tiles == tiles
}

test "tiles read back, and each packet starts where the last ended" (seed: u32, spare: u8) {
  layout = Layout.new(each(1, 7, 40), each(1, 32))
  tiles = random_tiles(layout, seed)
  packet_bytes = min_bytes(layout) + spare % 8
  var found = List<Tile>(), next: Square? = layout.root()
  for packet in pack(layout, tiles, packet_bytes) {
    contents = read(packet) else panic("a packet that was just written can be read")
    expect packet.size <= packet_bytes and contents.layout == layout and contents.start == next
    found.extend(contents.tiles)
    next = contents.next
  }

  expect found == tiles and next is none
}

test "the longest tile fits in the smallest packet, at every level" {
  layout = Layout.new(1 << each(0..=15), 1)
  first = tile(0, 0, 0, :unknown)
  packet = pack(layout, [first], min_bytes(layout))[0]
  expect packet.size == min_bytes(layout) and read(packet)?.tiles == [first]
}

test "the header and the end mark take 69 bits, and 4 more for each level" {
  levels = each(0..=15)
  expect Meter.new(Layout.new(1 << levels, 1), 32).capacity == 256 - 69 - 4 * levels
}

test "a radio may pad a packet with zeros" {
  packet = sealed("0000 10 1")
  expect read(packet + [0, 0, 0])?.tiles == [tile(0, 0, 0, :free)]
}

test "a packet with a flipped bit or a lost end is refused" {
  layout = Layout.new(40, 40)
  packet = pack(layout, random_tiles(layout, 2), 32)[0]
  for size in 0..packet.size { expect read(packet[..size]) is none }
  for bit in 0..8 * packet.size {
    var flipped = copy packet
    flipped[bit / 8] ^= u8(1) << (bit % 8)
    expect read(flipped) is none
  }
}

test "a correct CRC doesn't excuse impossible contents" {
  expect read(sealed("0100  01 10 00 00  1 10  1")) is not none
  expect read(sealed("0100  01 10 00 00  1")) is none              // It has no tiles.
  expect read(sealed("0100  01 10 00 00  1 1  1")) is none         // Its tile is cut short.
  expect read(sealed("0100  01 10 00 00  1 10  1 10  1")) is none  // It runs past the map's end.
  expect read(sealed("0100  01 10 11 00  10  1")) is none          // It starts off the map.
  expect read(sealed("0100  10 10 00 00  1 10  1")) is none        // Its root is too large.
  expect read(sealed("1111  1")) is none                           // Its header is cut short.
}
