// The format as a list of fields, which the packer is proved to write and `read` to read back.

part of packet

// A number, and where in a packet its bits are.
spec data Field { at: Int, bits: Int, value: Int }

// The header has five fields after the CRC and the tag.
spec fn header_field(layout: Layout, first: Square, index: Int) -> Field {
  n = layout.levels
  match index {
    0 => Field { at: 64, bits: 4, value: n }
    1 => Field { at: 68, bits: n, value: layout.width - 1 }
    2 => Field { at: 68 + n, bits: n, value: layout.height - 1 }
    3 => Field { at: 68 + 2 * n, bits: n, value: first.x }
    else => Field { at: 68 + 3 * n, bits: n, value: first.y }
  }
}

spec fn size_of(layout: Layout, tile: Tile) -> Int {
  opaque

  claim 1 <= result <= 18
  claim if layout.nests(tile.square) { result == tile_bits(layout, tile) }

  if layout.nests(tile.square) { max(tile_bits(layout, tile), 1) } else { 1 }
}

spec fn code_of(layout: Layout, tile: Tile) -> Int {
  opaque

  value = if tile.cell == :blocked { 0 } else if tile.cell == :free { 1 } else { 3 }
  (if tile.square.level > 0 { 2 * value + 1 } else { value })
    << max(steps_down(layout, tile.square), 0)
}

// The bit that follows a packet's header and these tiles.
spec fn offset(layout: Layout, tiles: [Tile]) -> Int {
  claim header_bits(layout.levels) + tiles.size
    <= result
    <= header_bits(layout.levels) + 18 * tiles.size

  header_bits(layout.levels) + tiles.sum(tile => size_of(layout, tile))
}

spec fn tile_field(layout: Layout, tiles: [Tile], index: Int) -> Field {
  tile = tiles.get(index) else return Field { at: 0, bits: 0, value: 0 }
  Field {
    at: offset(layout, tiles[..index]),
    bits: size_of(layout, tile),
    value: code_of(layout, tile),
  }
}

proof fn offsets_rise(layout: Layout, tiles: [Tile], count: Int) {
  require 0 <= count <= tiles.size
  claim offset(layout, tiles[..count]) + tiles.size - count <= offset(layout, tiles)
}

proof fn code_fits(layout: Layout, tile: Tile) {
  require layout.nests(tile.square)
  claim steps_down(layout, tile.square) >= 0 and 1 <= tile_bits(layout, tile) <= layout.levels + 2
  claim 0 <= code_of(layout, tile) < 1 << tile_bits(layout, tile)

  squares.corner_is_no_smaller(layout, tile.square)
}

// ### Writing

spec fn has_written(writer: low_bits.Writer, field: Field) -> Bool {
  field.at >= 64
    and field.bits >= 0
    and field.at + field.bits <= writer.position()
    and writer.number_at(field.at, field.bits) == field.value
}

spec fn has_written_header(writer: low_bits.Writer, layout: Layout, first: Square) -> Bool {
  every i in 0..5 { has_written(writer, header_field(layout, first, i)) }
}

// The writer has a packet's header and these tiles.
spec fn is_writing(writer: low_bits.Writer, layout: Layout, tiles: [Tile]) -> Bool {
  tiles.size > 0
    and writer.position() == offset(layout, tiles)
    and has_written_header(writer, layout, tiles[0].square)
    and every i in 0..tiles.size { has_written(writer, tile_field(layout, tiles, i)) }
}

proof fn field_is_kept(writer: low_bits.Writer, before: low_bits.Writer, field: Field) {
  require writer.extends(before), has_written(before, field)
  claim has_written(writer, field)

  low_bits.matching_bits_give_same_number(
    writer.out,
    writer.out.size,
    writer.buffer,
    before.out,
    before.out.size,
    before.buffer,
    before.position(),
    field.at,
    field.bits,
  )
}

// ### Whole packets

spec fn has_field(bytes: [u8], field: Field) -> Bool {
  field.at >= 64 and low_bits.number_at(bytes, field.at, field.bits) == field.value
}

spec fn has_header(bytes: [u8], layout: Layout, first: Square) -> Bool {
  every i in 0..5 { has_field(bytes, header_field(layout, first, i)) }
}

// The last byte's highest 1 is at this bit.
spec fn ends_at(bytes: [u8], end: Int) -> Bool {
  end >= 68 and bytes.size == end / 8 + 1 and bytes[end / 8] >> (end % 8) == 1
}

// All of a packet but its CRC and its tag.
spec fn has_body(bytes: [u8], layout: Layout, tiles: [Tile]) -> Bool {
  opaque

  tiles.size > 0
    and ends_at(bytes, offset(layout, tiles))
    and has_header(bytes, layout, tiles[0].square)
    and every i in 0..tiles.size { has_field(bytes, tile_field(layout, tiles, i)) }
}

spec fn is_sealed(bytes: [u8], tag: u32) -> Bool {
  8 <= bytes.size <= 1 << 48
    and bytes.load_le32(4) == tag
    and bytes.load_le32(0) == checksum(bytes[4..])
}

// The bytes are the packet that says this.
pub spec fn spells(bytes: [u8], contents: Contents) -> Bool {
  is_sealed(bytes, contents.tag)
    and has_body(bytes, contents.layout, contents.tiles)
    and contents.layout.is_run(contents.tiles)
    and contents.tiles.size > 0
    and contents.start == contents.layout.corner(contents.tiles[0].square)
    and contents.next == contents.layout.rest(contents.tiles)
}

proof fn padding_keeps_field(padded: low_bits.Writer, writer: low_bits.Writer, field: Field) {
  require padded.is_padding_of(writer),
    padded.out.size == (writer.position() + 7) / 8,
    has_written(writer, field)
  claim has_field(padded.out, field)

  low_bits.written_number_reads_back(
    padded.out, writer.out, writer.out.size, writer.buffer, field.at, field.bits,
  )
}

proof fn highest_bit(byte: u8, at: Int) {
  require 0 <= at < 8,
    Int(byte >> at) % 2 == 1,
    every i in 0..8 { i <= at or Int(byte >> i) % 2 == 0 }
  claim byte >> at == 1 by bits
}

proof fn padding_ends_body(
  padded: low_bits.Writer,
  writer: low_bits.Writer,
  layout: Layout,
  tiles: [Tile],
) {
  spec end = offset(layout, tiles)

  require padded.is_padding_of(writer), padded.out.size == (writer.position() + 7) / 8
  require tiles.size > 0,
    writer.position() == end + 1,
    has_written(writer, Field { at: end, bits: 1, value: 1 })
  require has_written_header(writer, layout, tiles[0].square)
  require every i in 0..tiles.size { has_written(writer, tile_field(layout, tiles, i)) }

  claim has_body(padded.out, layout, tiles)

  spec bytes = padded.out
  prove every field: Field {
    if has_written(writer, field) { has_field(bytes, field) }
  } by {
    padding_keeps_field(padded, writer, field)
  }

  prove every i in 0..8 { i <= end % 8 or Int(bytes[end / 8] >> i) % 2 == 0 } by {
    spec bit = 8 * (end / 8) + i
    low_bits.unwritten_bit_is_zero(writer.out, writer.out.size, writer.buffer, writer.pending, bit)
  }

  highest_bit(bytes[end / 8], end % 8)
}

proof fn sealing_keeps_body(bytes: [u8], before: [u8], layout: Layout, tiles: [Tile]) {
  require has_body(before, layout, tiles),
    bytes.size == before.size,
    every i in 8..bytes.size { bytes[i] == before[i] }
  claim has_body(bytes, layout, tiles)

  prove every field: Field {
    if has_field(before, field) { has_field(bytes, field) }
  }
}

// ### A map's packets

// A map's tiles, and where they're cut into packets. Packet i has those from `cuts[i]` to the next
// cut.
pub spec data Division { layout: Layout, tiles: List<Tile>, cuts: List<Int> }

spec fn are_cuts(cuts: [Int], tile_count: Int) -> Bool {
  cuts.size > 0
    and cuts[0] == 0
    and (every cut in cuts { 0 <= cut <= tile_count })
    and every j in 0..cuts.size {
      every i in 0..j { cuts[i] < cuts[j] }
    }
}

spec fn part_of(tiles: [Tile], cuts: [Int], i: Int) -> [Tile] {
  if 0 <= i < cuts.size - 1 and 0 <= cuts[i] <= cuts[i + 1] <= tiles.size {
    tiles[cuts[i]..cuts[i + 1]]
  } else {
    []
  }
}

pub spec fn Division.part(self, i: Int) -> [Tile] { part_of(@tiles, @cuts, i) }

spec fn are_bodies(packets: [List<u8>], layout: Layout, tiles: [Tile], cuts: [Int]) -> Bool {
  are_cuts(cuts, tiles.size)
    and cuts.size == packets.size + 1
    and every i in 0..packets.size { has_body(packets[i], layout, part_of(tiles, cuts, i)) }
}

pub spec fn Division.is_sent_as(self, packets: [List<u8>]) -> Bool {
  are_bodies(packets, @layout, @tiles, @cuts)
    and @cuts[packets.size] == @tiles.size
    and @layout.is_run_from_root(@tiles)
    and packets.size > 0
    and packets[0].size >= 8
    and every bytes in packets { is_sealed(bytes, packets[0].load_le32(4)) }
}

proof fn body_is_added(
  packets: [List<u8>],
  layout: Layout,
  tiles: [Tile],
  cuts: [Int],
  body: List<u8>,
) {
  require are_bodies(packets, layout, tiles, cuts), cuts[packets.size] < tiles.size
  require has_body(body, layout, tiles[cuts[packets.size]..])
  claim are_bodies(packets + [body], layout, tiles, cuts + [tiles.size])
}

proof fn bodies_ignore_later_tiles(
  packets: [List<u8>],
  layout: Layout,
  tiles: [Tile],
  cuts: [Int],
  tile: Tile,
) {
  require are_bodies(packets, layout, tiles, cuts)
  claim are_bodies(packets, layout, tiles + [tile], cuts)
}

// ### Reading

// What `read` finds at the two ends of a packet, and between them.
spec fn has_frame(bytes: [u8], contents: Contents) -> Bool {
  end = offset(contents.layout, contents.tiles)
  bytes.size > 0
    and bytes[bytes.size - 1] != 0
    and 8 * (bytes.size - 1) + u64(bytes[bytes.size - 1]).bit_width() - 1 == end
    and contents.tiles.size > 0
    and has_header(bytes, contents.layout, contents.tiles[0].square)
    and has_tiles(bytes, contents.layout, contents.tiles, contents.start, end)
}

spec fn is_header(bytes: [u8], layout: Layout, first: Square) -> Bool {
  n = layout.levels
  low_bits.number_at(bytes, 64, 4) == n
    and low_bits.number_at(bytes, 68, n) == layout.width - 1
    and low_bits.number_at(bytes, 68 + n, n) == layout.height - 1
    and low_bits.number_at(bytes, 68 + 2 * n, n) == first.x
    and low_bits.number_at(bytes, 68 + 3 * n, n) == first.y
}

spec fn has_tiles(bytes: [u8], layout: Layout, tiles: [Tile], start: Square, end: Int) -> Bool {
  tiles.size > 0
    and layout.is_run(tiles)
    and start == layout.corner(tiles[0].square)
    and end == offset(layout, tiles)
    and every i in 0..tiles.size { has_field(bytes, tile_field(layout, tiles, i)) }
}

// A reader has found the first of the tiles that were sent, and is at the next one.
spec fn has_read(
  layout: Layout,
  sent: [Tile],
  found: [Tile],
  position: Int,
  next: Square?,
) -> Bool {
  found.size <= sent.size
    and found == sent[..found.size]
    and position == offset(layout, found)
    and next
      == if found.size < sent.size {
        layout.corner(sent[found.size].square)
      } else {
        layout.rest(sent)
      }
}

proof fn steps_read_back(bits: u64, steps: Level, leaf: u8, size: Int) {
  require 1 <= size <= 3, bits & low_bits.low_mask(steps + size) == Int(leaf) << steps
  claim bits.trailing_zeros() >= steps by { cases steps }
  claim leaf % 2 == 0 or bits.trailing_zeros() == steps
  claim (bits >> steps) & low_bits.low_mask(size) == leaf
}

proof fn value_reads_back(bits: u64, steps: Level, stop: Int, value: u8) {
  require 0 <= stop <= 1, value == 0 or value == 1 or value == 3
  require (bits >> steps) & low_bits.low_mask(stop + 1 + Int(value > 0))
    == (if stop == 1 { 2 * Int(value) + 1 } else { Int(value) })

  spec code = bits >> (steps + stop)
  claim (code & 1 == 0) == (value == 0) and (value == 0 or (code & 2 == 0) == (value == 1))
}

proof fn code_reads_back(bits: u64, start: Square, level: Level, cell: Cell) {
  spec steps = start.level - level
  spec value = if cell == :blocked { 0 } else if cell == :free { 1 } else { 3 }

  require level <= start.level
  require bits & low_bits.low_mask(steps + leaf_bits(level, cell))
    == (if level > 0 { 2 * value + 1 } else { value }) << steps

  claim read_tile(bits, start)
    == (Tile { square: Square { ..start, level }, cell }, steps + leaf_bits(level, cell))

  spec leaf = if level > 0 { 2 * value + 1 } else { value }
  steps_read_back(bits, steps, u8(leaf), leaf_bits(level, cell))
  value_reads_back(bits, steps, Int(level > 0), u8(value))
}

proof fn next_tile_reads_back(
  bytes: [u8],
  layout: Layout,
  sent: [Tile],
  found: [Tile],
  position: Int,
  next: Square?,
  bits: u64,
) {
  require layout.is_run(sent),
    has_read(layout, sent, found, position, next),
    position < offset(layout, sent)
  require every i in 0..sent.size { has_field(bytes, tile_field(layout, sent, i)) }
  require low_bits.is_buffer_at(bits, bytes, position, 64 - position % 8)
  claim found.size < sent.size
    and next is some(start)
    and read_tile(bits, start) == (sent[found.size], tile_bits(layout, sent[found.size]))

  spec tile = sent[found.size]
  code_fits(layout, tile)
  low_bits.buffer_has_number(bits, bytes, position, 64 - position % 8, tile_bits(layout, tile))
  code_reads_back(bits, layout.corner(tile.square), tile.square.level, tile.cell)
}
