// The format of a packet. Each holds a run of consecutive tiles, and all that's needed to place
// them.
//
// Fields are packed from the lowest bit of each byte. n is the level of the map's root.
//
//   32 bits   the CRC-32C of the rest of the packet
//   32 bits   a tag that's the same in all the packets of one encoding
//    4 bits   n
//    n bits   the map's width - 1
//    n bits   the map's height - 1
//    n bits   the x of the first tile
//    n bits   the y of the first tile
//   the tiles
//    1 bit    a 1, which marks the end. Any number of zeros may follow
//
// A tile starts from the largest square at its position. Each 0 steps down to that square's first
// quarter, until a 1 stops it or it's a single cell. Then 0 is blocked, 1 0 is free and 1 1 is
// unknown.

part proofs/packet, proofs/broadcast

import crc
import xxh
import cursor/low_bits
import ./grid { Cell }
import ./squares { Layout, Level, Square, Tile }

// The CRC and the tag are a packet's seal, which is filled in last.
const crc_bytes = 4
const seal_bytes = crc_bytes + 4
const seal_bits = 8 * seal_bytes

// The bits of the seal and the level.
const fixed_header_bits = seal_bits + 4

fn checksum(bytes: [u8]) -> u32 { crc.crc32c(0, bytes) }

// The tag comes from the contents, so a sender can't forget to change it when its map changes. It's
// a hash, since with a CRC, an edit that went unnoticed on one map would do so on others too.
fn tag_of(unsealed: [List<u8>]) -> u32 {
  var hash = u64(0)
  for packet in unsealed { hash = xxh.xxh64(packet, seed: hash) }
  u32.wrap(hash)
}

fn header_bits(levels: Level) -> Int { fixed_header_bits + 4 * levels }

// The bits that a tile takes, apart from the steps down to its square.
pub fn leaf_bits(level: Level, cell: Cell) -> Int { Int(level > 0) + 1 + Int(cell != :blocked) }

// The bits that a tile takes. This is the same wherever in a packet it falls.
pub fn tile_bits(layout: Layout, tile: Tile) -> Int {
  steps_down(layout, tile.square) + leaf_bits(tile.square.level, tile.cell)
}

// A tile's bits, with the first of them lowest.
fn tile_code(layout: Layout, tile: Tile) -> Int {
  claim result == code_of(layout, tile)

  value = match tile.cell {
    :blocked => 0b0
    :free => 0b01
    :unknown => 0b11
  }

  leaf = if tile.square.level > 0 { 2 * value + 1 } else { value }
  leaf << steps_down(layout, tile.square)
}

fn steps_down(layout: Layout, square: Square) -> Int {
  layout.largest_at(square.x, square.y).level - square.level
}

// The size of the smallest packet that has room for any tile of such a map.
pub fn min_bytes(layout: Layout) -> Int {
  longest_tile = layout.levels + leaf_bits(0, :free)
  (header_bits(layout.levels) + longest_tile + 1).ceil_div(8)
}

// Counts the packets that a series of tiles takes, filling each before it starts the next.
pub type Meter {
  pub readonly capacity: Int,
  pub readonly room: Int = 0,
  pub readonly count: Int = 0,
}

// The bits that a packet has for its tiles.
pub spec fn capacity(layout: Layout, packet_bytes: Int) -> Int {
  8 * packet_bytes - header_bits(layout.levels) - 1
}

pub fn Meter.new(layout: Layout, packet_bytes: Size) -> Meter {
  require packet_bytes >= min_bytes(layout)

  Meter { capacity: 8 * packet_bytes - header_bits(layout.levels) - 1 }
}

// Returns whether a tile of this many bits starts a new packet.
pub inline fn Meter.add(edit self, bits: Int) -> Bool {
  is_full = bits > @room
  if is_full {
    @count += 1
    @room = @capacity
  }

  @room -= bits
  is_full
}

pub spec fn Meter.is_after(self, before: Meter, bits: Int) -> Bool {
  @capacity == before.capacity
    and @count == before.count + Int(bits > before.room)
    and @room == (if bits > before.room { before.capacity } else { before.room }) - bits
}

// Writes a map's tiles, which have to be added in order, as packets.
pub type Packer {
  pub readonly layout: Layout,
  pub readonly meter: Meter,
  writer: low_bits.Writer = low_bits.Writer.new(),
  packets: List<List<u8>> = [],
  pub readonly packet_bytes: ProofOnly<Size>,

  // The tiles so far, and the index of each packet's first one.
  pub readonly tiles: ProofOnly<List<Tile>> = proof_only([]),
  cuts: ProofOnly<List<Int>> = proof_only([]),
}
  claim @layout.is_run_from_root(@tiles)
  claim @meter.capacity == 8 * @packet_bytes - header_bits(@layout.levels) - 1
  claim @meter.capacity >= @layout.levels + 2 and 0 <= @meter.room <= @meter.capacity
  claim @meter.count == @cuts.size and @cuts.size <= @tiles.size
  claim every bytes in @packets { bytes.size <= @packet_bytes }
  claim if @tiles.is_empty() {
    @packets == [] and @meter.room == 0 and @writer.position() == 0
  } else {
    are_bodies(@packets, @layout, @tiles, @cuts)
      and @cuts[@cuts.size - 1] < @tiles.size
      and is_writing(@writer, @layout, @tiles[@cuts[@cuts.size - 1]..])
      and @writer.position() + @meter.room + 1 == 8 * @packet_bytes
  }

pub fn Packer.new(layout: Layout, packet_bytes: Size) -> Packer {
  claim result.layout == layout and result.packet_bytes == packet_bytes and result.tiles == []
  claim result.meter == Meter.new(layout, packet_bytes)

  Packer { layout, meter: Meter.new(layout, packet_bytes), packet_bytes: proof_only(packet_bytes) }
}

pub fn Packer.add(edit self, tile: Tile) {
  proved require @layout.nests(tile.square), @layout.rest(@tiles) == @layout.corner(tile.square)
  claim never panics
  claim @layout == old @layout
    and @packet_bytes == old @packet_bytes
    and @tiles == old @tiles + [tile]
  claim @meter.is_after(old @meter, tile_bits(@layout, tile))

  proof squares.run_is_short(@layout, @tiles)
  bits = tile_bits(@layout, tile)
  spec current = if @tiles.is_empty() { @tiles } else { @tiles[@cuts[@cuts.size - 1]..] }
  if @meter.add(bits) {
    if @meter.count > 1 {
      body = end_packet(
        replace(edit @writer, low_bits.Writer.new()),
        proof_only(@layout),
        proof_only(current),
      )
      proof body_is_added(@packets, @layout, @tiles, @cuts, body)
      @packets.push(body)
    }

    @cuts = proof_only(@cuts + [@tiles.size])
    start_packet(edit @writer, @layout, tile.square)
    put_tile(edit @writer, @layout, tile, proof_only([]))
  } else {
    put_tile(edit @writer, @layout, tile, proof_only(current))
  }

  proof bodies_ignore_later_tiles(@packets, @layout, @tiles, @cuts, tile)
  @tiles = proof_only(@tiles + [tile])
}

fn start_packet(edit writer: low_bits.Writer, layout: Layout, first: Square) {
  proved require writer.position() == 0, layout.nests(first)
  claim never panics
  claim writer.position() == header_bits(layout.levels)
    and has_written_header(writer, layout, first)

  // `finish` fills in the CRC and the tag.
  writer.put(0, 32)
  writer.put(0, 32)
  put_field(edit writer, layout.levels, 4)
  for index, number in [layout.width - 1, layout.height - 1, first.x, first.y] {
    invariant writer.position() == fixed_header_bits + index * layout.levels
    invariant every i in 0..index + 1 { has_written(writer, header_field(layout, first, i)) }

    put_field(edit writer, number, layout.levels)
  }
}

inline fn put_tile(
  edit writer: low_bits.Writer,
  layout: Layout,
  tile: Tile,
  earlier: ProofOnly<List<Tile>>,
) {
  proved require layout.nests(tile.square), writer.position() < 1 << 40
  proved require if earlier.is_empty() {
    writer.position() == header_bits(layout.levels)
      and has_written_header(writer, layout, tile.square)
  } else {
    is_writing(writer, layout, earlier)
  }

  claim never panics
  claim is_writing(writer, layout, earlier + [tile])
  claim writer.position() == (old writer).position() + tile_bits(layout, tile)

  proof code_fits(layout, tile)
  put_field(edit writer, tile_code(layout, tile), tile_bits(layout, tile))
}

inline fn put_field(edit writer: low_bits.Writer, value: Int, bits: Int) {
  proved require 0 <= bits <= 32, 0 <= value < 1 << bits, seal_bits <= writer.position() < 1 << 40
  claim never panics
  claim writer.position() == (old writer).position() + bits
  claim has_written(writer, Field { at: (old writer).position(), bits, value })
  claim every field: Field {
    if has_written(old writer, field) { has_written(writer, field) }
  }

  writer.put(value, bits)
  prove every field: Field {
    if has_written(old writer, field) { has_written(writer, field) }
  } by {
    field_is_kept(writer, old writer, field)
  }
}

fn end_packet(
  take writer: low_bits.Writer,
  layout: ProofOnly<Layout>,
  tiles: ProofOnly<List<Tile>>,
) -> List<u8> {
  proved require is_writing(writer, layout, tiles), writer.position() < 1 << 40
  claim never panics
  claim has_body(result, layout, tiles) and result.size == (old writer).position() / 8 + 1

  put_field(edit writer, 1, 1)
  spec ended = writer
  writer.align()
  proof padding_ends_body(writer, ended, layout, tiles)
  writer.finish()
}

// A map's packets, and for claims, which tiles each of them has.
pub data Broadcast { packets: List<List<u8>>, division: ProofOnly<Division> }

pub fn Packer.finish(take self) -> Broadcast {
  require @meter.count > 0
  claim never panics
  claim result.division.layout == old @layout and result.division.tiles == old @tiles
  claim result.division.is_sent_as(result.packets) and result.packets.size == old @meter.count
  claim every bytes in result.packets { bytes.size <= old @packet_bytes }

  Packer { layout, writer, packets: bodies, tiles, cuts, .. } = take self
  var packets = bodies
  proof squares.run_is_short(layout, tiles)
  last = end_packet(writer, proof_only(layout), proof_only(tiles[cuts[cuts.size - 1]..]))
  packets.push(last)
  spec division = Division { layout, tiles, cuts: cuts + [tiles.size] }

  tag = tag_of(packets)
  spec unsealed = packets
  for index in 0..packets.size {
    // Sealing a packet changes neither its size nor its tiles.
    invariant every i in 0..index {
      packets[i].size == unsealed[i].size
        and has_body(packets[i], layout, division.part(i))
        and is_sealed(packets[i], tag)
    }

    seal(edit packets[index], tag, proof_only(layout), proof_only(division.part(index)))
  }

  Broadcast { packets, division: proof_only(division) }
}

fn seal(edit packet: List<u8>, tag: u32, layout: ProofOnly<Layout>, tiles: ProofOnly<List<Tile>>) {
  proved require has_body(packet, layout, tiles)
  claim never panics
  claim packet.size == old packet.size
    and has_body(packet, layout, tiles)
    and is_sealed(packet, tag)

  packet.store_le32(crc_bytes, tag)
  packet.store_le32(0, checksum(packet[crc_bytes..]))
  proof sealing_keeps_body(packet, old packet, layout, tiles)
}

// What one packet says. `next` is where the following packet starts, or none if this is the last.
pub data Contents { layout: Layout, tag: u32, start: Square, next: Square?, tiles: List<Tile> }

// Returns none if the packet is damaged.
pub fn read(padded: [u8]) -> Contents? {
  claim never panics
  claim terminates
  claim if result is some(contents) {
    every tile in contents.tiles { contents.layout.has(tile.square) }
  }

  claim every contents: Contents {
    if spells(padded, contents) { result == contents }
  }

  prove every contents: Contents {
    if spells(padded, contents) { has_frame(padded, contents) }
  }

  last = try padded.find_last_where(byte => byte != 0)
  packet = padded[..last + 1]
  prove every contents: Contents {
    if spells(padded, contents) { packet == padded }
  }

  if packet.size < seal_bytes or packet.load_le32(0) != checksum(packet[crc_bytes..]) {
    return none
  }

  end = 8 * last + u64(packet[last]).bit_width() - 1
  (layout, start) = try read_header(packet)
  (tiles, next) = try read_tiles(packet, layout, start, end)
  Contents { layout, tag: packet.load_le32(crc_bytes), start, next, tiles }
}

// Returns the tiles from the header to the bit `end`, and where the tile after them would start.
fn read_tiles(packet: [u8], layout: Layout, start: Square, end: Int) -> (List<Tile>, Square?)? {
  proved require layout.has(start), end < 1 << 60
  claim never panics
  claim terminates
  claim if result is some((tiles, _)) {
    every tile in tiles { layout.has(tile.square) }
  }

  claim every sent: List<Tile> {
    if has_tiles(packet, layout, sent, start, end) {
      result is some((tiles, next)) and tiles == sent and next == layout.rest(sent)
    }
  }

  var position = header_bits(layout.levels), tiles = List<Tile>(), next: Square? = start
  while position < end {
    invariant if next is some(square) { layout.has(square) }
    invariant every sent: List<Tile> {
      if has_tiles(packet, layout, sent, start, end) {
        has_read(layout, sent, tiles, position, next)
      }
    }

    decreases max(end - position, 0)

    bits = low_bits.peek_at(packet, position)
    prove every sent: List<Tile> {
      if has_tiles(packet, layout, sent, start, end) {
        tiles.size < sent.size
          and next is some(square)
          and read_tile(bits, square) == (sent[tiles.size], tile_bits(layout, sent[tiles.size]))
      }
    } by {
      next_tile_reads_back(packet, layout, sent, tiles, position, next, bits)
    }

    (tile, size) = read_tile(bits, try next)

    tiles.push(tile)
    position += size
    next = layout.after(tile.square)
  }

  prove every sent: List<Tile> {
    if has_tiles(packet, layout, sent, start, end) { tiles == sent }
  } by {
    offsets_rise(layout, sent, tiles.size)
  }

  if position != end or tiles.is_empty() { return none }
  (tiles, next)
}

// Returns the map's layout, and the square where the packet's first tile starts.
fn read_header(packet: [u8]) -> (Layout, Square)? {
  claim if result is some((layout, start)) { layout.has(start) }
  claim every layout: Layout {
    every first: Square {
      if layout.nests(first) and has_header(packet, layout, first) {
        result == (layout, layout.corner(first))
      }
    }
  }

  prove every layout: Layout {
    every first: Square {
      if has_header(packet, layout, first) { is_header(packet, layout, first) }
    }
  }

  levels = read_level(packet)
  layout = Layout.new(read_field(packet, levels, 0) + 1, read_field(packet, levels, 1) + 1)
  start = layout.largest_at(read_field(packet, levels, 2), read_field(packet, levels, 3))
  if layout.levels != levels or not layout.has(start) { return none }
  (layout, start)
}

fn read_level(packet: [u8]) -> Level {
  claim result == low_bits.number_at(packet, seal_bits, 4)

  bits = low_bits.peek_at(packet, seal_bits)
  Int(bits & 0xf)
}

// Returns one of the header's four numbers, each of which is `levels` bits wide.
fn read_field(packet: [u8], levels: Level, index: Int) -> Int {
  require 0 <= index < 4
  claim result == low_bits.number_at(packet, fixed_header_bits + index * levels, levels)
  claim 0 <= result < grid.max_side

  position = fixed_header_bits + index * levels
  bits = low_bits.peek_at(packet, position)
  proof low_bits.buffer_has_number(bits, packet, position, 64 - (position & 7), levels)
  Int(bits & ((u64(1) << levels) - 1))
}

// Returns the tile at the low end of `bits`, and how many bits it takes.
fn read_tile(bits: u64, start: Square) -> (Tile, Int) {
  steps = min(bits.trailing_zeros(), start.level)
  level = start.level - steps
  code = bits >> (steps + Int(level > 0))
  cell: Cell = if code & 1 == 0 { :blocked } else if code & 2 == 0 { :free } else { :unknown }
  (Tile { square: Square { ..start, level }, cell }, steps + leaf_bits(level, cell))
}
