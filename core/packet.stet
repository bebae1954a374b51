// The format of a packet. Each holds a run of consecutive tiles, and all that's needed to place
// them.
//
// Fields are packed from the lowest bit of each byte. n is the level of the map's root.
//
//   16 bits   the CRC-16/X-25 of the rest of the packet
//   16 bits   a tag that's the same in all the packets of one encoding
//    4 bits   n
//    n bits   the map's width - 1
//    n bits   the map's height - 1
//    n bits   the x of the first tile
//    n bits   the y of the first tile
//   the tiles
//    1 bit    a 1, which marks the end. Any number of zeros may follow
//
// A tile starts from the largest square at its position. Each 0 steps down to that square's first
// quarter, until a 1 stops it or it's a single cell. Then 0 is blocked, 1 0 is free and 1 1 is
// unknown.

import crc
import cursor/low_bits
import ./grid { Cell }
import ./squares { Layout, Level, Square, Tile }

const crc16 = crc.Crc.of(0x8408)

// The bits of the CRC, the tag and the level.
const fixed_header_bits = 36

fn checksum(earlier: u16, bytes: [u8]) -> u16 { ~u16.wrap(crc16.update_raw(u32(~earlier), bytes)) }

fn header_bits(levels: Level) -> Int { fixed_header_bits + 4 * levels }

// The bits that a tile takes, apart from the steps down to its square.
pub fn leaf_bits(level: Level, cell: Cell) -> Int { Int(level > 0) + 1 + Int(cell != :blocked) }

// The bits that a tile takes. This is the same wherever in a packet it falls.
pub fn tile_bits(layout: Layout, tile: Tile) -> Int {
  steps_down(layout, tile.square) + leaf_bits(tile.square.level, tile.cell)
}

fn steps_down(layout: Layout, square: Square) -> Int {
  layout.largest_at(square.x, square.y).level - square.level
}

// The size of the smallest packet that has room for any tile of such a map.
pub fn min_bytes(layout: Layout) -> Int {
  longest_tile = layout.levels + leaf_bits(0, :free)
  (header_bits(layout.levels) + longest_tile + 1).ceil_div(8)
}

// Counts the packets that a series of tiles takes, filling each before it starts the next.
pub type Meter { capacity: Int, room: Int = 0, pub readonly count: Int = 0 }

pub fn Meter.new(layout: Layout, packet_bytes: Size) -> Meter {
  require packet_bytes >= min_bytes(layout)

  Meter { capacity: 8 * packet_bytes - header_bits(layout.levels) - 1 }
}

// Returns whether a tile of this many bits starts a new packet.
pub inline fn Meter.add(edit self, bits: Int) -> Bool {
  is_full = bits > @room
  if is_full {
    @count += 1
    @room = @capacity
  }

  @room -= bits
  is_full
}

// Writes a map's tiles, which have to be added in order, as packets.
pub type Packer {
  layout: Layout,
  meter: Meter,
  writer: low_bits.Writer = low_bits.Writer.new(),
  packets: List<List<u8>> = [],
}

pub fn Packer.new(layout: Layout, packet_bytes: Size) -> Packer {
  Packer { layout, meter: Meter.new(layout, packet_bytes) }
}

pub fn Packer.add(edit self, tile: Tile) {
  if @meter.add(tile_bits(@layout, tile)) {
    if @meter.count > 1 { @end_packet() }
    @start_packet(tile.square)
  }

  @writer.put(0, steps_down(@layout, tile.square))
  if tile.square.level > 0 { @writer.put(1, 1) }
  match tile.cell {
    :blocked => @writer.put(0b0, 1)
    :free => @writer.put(0b01, 2)
    :unknown => @writer.put(0b11, 2)
  }
}

fn Packer.start_packet(edit self, first: Square) {
  @writer.put(0, 32)  // `finish` fills in the CRC and the tag.
  @writer.put(@layout.levels, 4)
  for field in [@layout.width - 1, @layout.height - 1, first.x, first.y] {
    @writer.put(field, @layout.levels)
  }
}

fn Packer.end_packet(edit self) {
  @writer.put(1, 1)
  @packets.push(replace(edit @writer, low_bits.Writer.new()).finish())
}

pub fn Packer.finish(take self) -> List<List<u8>> {
  require @meter.count > 0

  @end_packet()

  // The tag comes from the contents, so a sender can't forget to change it when its map changes.
  var tag = u16(0)
  for packet in @packets { tag = checksum(tag, packet) }
  for edit packet in @packets {
    packet.store_le16(2, tag)
    packet.store_le16(0, checksum(0, packet[2..]))
  }

  @packets
}

// What one packet says. `next` is where the following packet starts, or none if this is the last.
pub data Contents { layout: Layout, tag: u16, start: Square, next: Square?, tiles: List<Tile> }

// Returns none if the packet is damaged.
pub fn read(padded: [u8]) -> Contents? {
  claim if result is some(contents) {
    every tile in contents.tiles { contents.layout.has(tile.square) }
  }

  last = try padded.find_last_where(byte => byte != 0)
  packet = padded[..last + 1]
  if packet.size < 4 or packet.load_le16(0) != checksum(0, packet[2..]) { return none }

  end = 8 * last + u64(packet[last]).bit_width() - 1
  (layout, start) = try read_header(packet)
  var position = header_bits(layout.levels), tiles = List<Tile>(), next: Square? = start
  while position < end {
    invariant every tile in tiles { layout.has(tile.square) }
    invariant if next is some(square) { layout.has(square) }

    (tile, size) = read_tile(low_bits.peek_at(packet, position), try next)
    tiles.push(tile)
    position += size
    next = layout.after(tile.square)
  }

  if position != end or tiles.is_empty() { return none }
  Contents { layout, tag: packet.load_le16(2), start, next, tiles }
}

// Returns the map's layout, and the square where the packet's first tile starts.
fn read_header(packet: [u8]) -> (Layout, Square)? {
  levels = Int(low_bits.peek_at(packet, 32) & 0xf)
  layout = Layout.new(read_field(packet, levels, 0) + 1, read_field(packet, levels, 1) + 1)
  start = layout.largest_at(read_field(packet, levels, 2), read_field(packet, levels, 3))
  if layout.levels != levels or not layout.has(start) { return none }
  (layout, start)
}

// Returns one of the header's four numbers, each of which is `levels` bits wide.
fn read_field(packet: [u8], levels: Level, index: Int) -> Int {
  require 0 <= index < 4

  bits = low_bits.peek_at(packet, fixed_header_bits + index * levels)
  Int(bits & ((u64(1) << levels) - 1))
}

// Returns the tile at the low end of `bits`, and how many bits it takes.
fn read_tile(bits: u64, start: Square) -> (Tile, Int) {
  steps = min(bits.trailing_zeros(), start.level)
  level = start.level - steps
  code = bits >> (steps + Int(level > 0))
  cell: Cell = if code & 1 == 0 { :blocked } else if code & 2 == 0 { :free } else { :unknown }
  (Tile { square: Square { ..start, level }, cell }, steps + leaf_bits(level, cell))
}
