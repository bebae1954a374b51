// Each cell of a map is in exactly one of its packets.

part of packet

// The packets have all of a map's tiles.
pub spec fn Broadcast.is_whole(self) -> Bool {
  opaque

  @division.is_sent_as(@packets) and @division.layout.rest(@division.tiles) is none
}

pub spec fn Broadcast.has_all(self, heard: [List<u8>]) -> Bool {
  every bytes in heard { @packets.has(bytes) }
}

pub spec fn Broadcast.tag(self) -> u32 {
  if @packets.size > 0 and @packets[0].size >= 8 { @packets[0].load_le32(4) } else { 0 }
}

spec fn Broadcast.tile_index(self, x: Int, y: Int) -> Int {
  @division.tiles.find_where(tile => tile.square.has(x, y)) else 0
}

// The value that's sent for a cell of the map.
pub spec fn Broadcast.cell(self, x: Int, y: Int) -> Cell {
  opaque

  @division.tiles.get(@tile_index(x, y))?.cell else :unknown
}

// The index of the packet that a cell of the map is in.
pub spec fn Broadcast.owner(self, x: Int, y: Int) -> Int {
  opaque

  index = @tile_index(x, y)
  (@division.cuts.find_where(cut => index < cut) else 1) - 1
}

pub spec fn Broadcast.packet_for(self, x: Int, y: Int) -> [u8] {
  @packets.get(@owner(x, y)) else []
}

// Where packet i starts, or none after the last.
pub spec fn Broadcast.start(self, i: Int) -> Square? {
  opaque

  tile = try @division.tiles.get(try @division.cuts.get(i))
  @division.layout.corner(tile.square)
}

pub spec fn Broadcast.says(self, i: Int, contents: Contents) -> Bool {
  contents.layout == @division.layout
    and contents.tag == @tag()
    and contents.tiles == @division.part(i)
    and contents.start == @start(i)
    and contents.next == @start(i + 1)
}

// `read` returns what packet i says.
pub proof fn packet_says(sent: Broadcast, i: Int, found: Contents?) {
  require sent.is_whole(), 0 <= i < sent.packets.size
  require every contents: Contents {
    if spells(sent.packets[i], contents) { found == contents }
  }

  claim found is some(contents) and sent.says(i, contents)

  unfold sent.is_whole()
  spec layout = sent.division.layout
  spec all = sent.division.tiles
  spec cuts = sent.division.cuts
  squares.run_is_short(layout, all)
  spec tiles = all[cuts[i]..cuts[i + 1]]
  spec contents = Contents {
    layout,
    tag: sent.tag(),
    start: layout.corner(tiles[0].square),
    next: layout.rest(tiles),
    tiles,
  }

  prove spells(sent.packets[i], contents)
}

pub proof fn starts_are_apart(sent: Broadcast) {
  require sent.is_whole()

  spec count = sent.packets.size
  claim count > 0 and sent.start(0) == sent.division.layout.root() and sent.start(count) is none
  claim every i in 0..count { sent.start(i) is not none }
  claim every j in 0..count {
    every i in 0..j { sent.start(i) != sent.start(j) }
  }

  spec cuts = sent.division.cuts

  prove every j in 0..count {
    every i in 0..j { sent.start(i) != sent.start(j) }
  } by {
    squares.run_rises(sent.division.layout, sent.division.tiles, cuts[i], cuts[j])
  }
}

pub proof fn cell_has_tile(sent: Broadcast, x: Int, y: Int) {
  require sent.is_whole(), 0 <= x < sent.division.layout.width, 0 <= y < sent.division.layout.height

  spec tiles = sent.division.tiles
  spec index = sent.tile_index(x, y)
  spec owner = sent.owner(x, y)
  claim 0 <= index < tiles.size
    and tiles[index].square.has(x, y)
    and tiles[index].cell == sent.cell(x, y)
  claim 0 <= owner < sent.packets.size
    and sent.division.cuts.size == sent.packets.size + 1
    and sent.division.cuts[owner] <= index < sent.division.cuts[owner + 1]

  unfold sent.is_whole()
  squares.run_covers_once(sent.division.layout, tiles, x, y)
}

pub proof fn cell_has_one_packet(sent: Broadcast, i: Int, x: Int, y: Int) {
  require sent.is_whole(), 0 <= x < sent.division.layout.width, 0 <= y < sent.division.layout.height
  require 0 <= i < sent.packets.size
  claim (any tile in sent.division.part(i) { tile.square.has(x, y) }) == (i == sent.owner(x, y))
  claim every tile in sent.division.part(i) {
    if tile.square.has(x, y) { tile.cell == sent.cell(x, y) }
  }

  cell_has_tile(sent, x, y)
  spec tiles = sent.division.tiles
  spec index = sent.tile_index(x, y)
  prove every j in 0..tiles.size {
    if tiles[j].square.has(x, y) { j == index }
  } by {
    squares.run_has_no_overlap(sent.division.layout, tiles, j, index, x, y)
  }
}
