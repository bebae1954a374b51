// Rebuilds a map from whichever of its packets arrive.

part proofs/receiver

import ./grid { Grid }
import ./packet { Broadcast, Contents }
import ./squares { Layout, Square, Tile }

pub type PacketError = damaged | other_map | map_too_large(Int)

pub PacketError is Shown {
  fn text(self) -> Text {
    match self {
      :damaged => "the packet is damaged"
      :other_map => "the packet belongs to a different map from the earlier ones"
      :map_too_large(cells) => "the packet's map has {cells} cells, which is more than max_cells"
    }
  }
}

pub type Receiver {
  // All that has been heard so far. Before the first packet, it's a single unknown cell.
  pub readonly map: Grid,
  max_cells: Size,
  tag: u32? = none,

  // Where each packet that came out of turn starts, and where the one after it does.
  links: Map<Square, Square?> = Map(),
  first_missing: Square?,

  // The packets that have been accepted, for claims.
  pub readonly heard: ProofOnly<List<List<u8>>> = proof_only([]),
}
  claim @map.cells.size <= max(@max_cells, 1)
  claim (@tag is none) == @heard.is_empty()
  claim if @tag is none {
    @map.cells == [:unknown] and @links.is_empty() and @first_missing is not none
  }
  claim if @first_missing is some(start) { not @links.has(start) }
  claim every sent: Broadcast {
    if sent.is_whole() and sent.has_all(@heard) and @tag is some(tag) {
      tag == sent.tag()
        and shows(@map, sent, @heard)
        and has_size(@map, sent)
        and tracks(@links, @first_missing, sent, @heard)
    }
  }

// Each cell has the value that was sent if its packet was heard, and is unknown if it wasn't.
pub spec fn shows(map: Grid, sent: Broadcast, heard: [List<u8>]) -> Bool {
  every y in 0..sent.division.layout.height {
    every x in 0..sent.division.layout.width {
      map.cell(x, y) == if heard.has(sent.packet_for(x, y)) { sent.cell(x, y) } else { :unknown }
    }
  }
}

pub spec fn has_size(map: Grid, sent: Broadcast) -> Bool {
  map.width == sent.division.layout.width and map.height == sent.division.layout.height
}

pub spec fn area(sent: Broadcast) -> Int {
  sent.division.layout.width * sent.division.layout.height
}

// A packet of a few bytes can describe a map of 2^30 cells, each of which takes a byte.
pub const default_max_cells: Size = 4096 * 4096

// The receiver refuses a map of more than `max_cells` cells, which is 16,777,216 unless it's given.
pub fn Receiver.new(max_cells: Size = default_max_cells) -> Receiver {
  claim result.heard == [] and result.max_cells == max_cells

  Receiver { map: Grid.filled(1, 1, :unknown), max_cells, first_missing: Layout.new(1, 1).root() }
}

// Adds a packet's area to the map. Packets may come in any order, and more than once. The first
// that is accepted decides which map this receiver is for.
pub fn Receiver.add(edit self, bytes: [u8]) fails PacketError {
  claim never panics
  claim terminates
  claim if fails { identical(self, old self) }
  claim if succeeds {
    @heard == old @heard + [bytes] and @max_cells == old @max_cells
  }

  claim every sent: Broadcast {
    if sent.is_whole() and sent.has_all(old @heard + [bytes]) and area(sent) <= @max_cells {
      succeeds
    }
  }

  found = packet.read(bytes)
  prove every sent: Broadcast {
    if sent.is_whole() { is_read(sent, bytes, found) }
  } by {
    packet_is_read(sent, bytes, found)
  }

  contents = found else fail :damaged
  layout = contents.layout
  if @tag is none {
    cell_count = layout.width * layout.height
    if cell_count > @max_cells { fail :map_too_large(cell_count) }
    @map = Grid.filled(layout.width, layout.height, :unknown)
    @tag = contents.tag
    @first_missing = layout.root()
  } else if @tag != contents.tag or @map.width != layout.width or @map.height != layout.height {
    fail :other_map
  }

  spec earlier = @heard
  spec map_before = @map
  spec links_before = @links
  @heard = proof_only(@heard + [bytes])
  paint(edit @map, layout, contents.tiles)
  @links[contents.start] = contents.next
  prove every sent: Broadcast {
    if sent.is_whole() and sent.has_all(@heard) {
      @tag == sent.tag()
        and shows(@map, sent, @heard)
        and has_size(@map, sent)
        and tracks(@links, @first_missing, sent, @heard)
    }
  } by {
    if earlier.is_empty() { nothing_is_tracked(links_before, sent) }
    painting_shows(@map, map_before, sent, earlier, bytes, contents)
    link_is_tracked(@links, links_before, @first_missing, sent, earlier, bytes, contents)
  }

  follow_links(edit @links, edit @first_missing, @heard)
}

fn paint(edit map: Grid, layout: Layout, tiles: [Tile]) {
  proved require map.width == layout.width,
    map.height == layout.height,
    every tile in tiles { layout.has(tile.square) }
  claim never panics
  claim is_painted(map, old map, tiles)

  for tile in tiles { map.fill(layout.clip(tile.square), tile.cell) }
}

// Moves past each packet that has already come.
fn follow_links(
  edit links: Map<Square, Square?>,
  edit first_missing: Square?,
  heard: ProofOnly<List<List<u8>>>,
) {
  claim never panics
  claim terminates
  claim if first_missing is some(start) { not links.has(start) }
  claim every sent: Broadcast {
    if sent.is_whole() and tracks(old links, old first_missing, sent, heard) {
      tracks(links, first_missing, sent, heard)
    }
  }

  while first_missing is some(start) and links.get(start) is some(next) {
    decreases links.size

    spec before = links
    first_missing = next
    _ = links.swap_remove(start)
    prove every sent: Broadcast {
      if sent.is_whole() and tracks(before, start, sent, heard) {
        tracks(links, first_missing, sent, heard)
      }
    } by {
      link_is_followed(links, before, start, first_missing, sent, heard)
    }
  }
}

// Whether every packet has arrived, so that what's still unknown wasn't just lost on the way.
pub fn Receiver.is_complete(self) -> Bool {
  claim every sent: Broadcast {
    if sent.is_whole() and sent.has_all(@heard) {
      result == every bytes in sent.packets { @heard.has(bytes) }
    }
  } by {
    completion_is_true(self, sent)
  }

  @first_missing is none
}

// Returns the map that the packets describe, and fails if any of them is refused.
pub fn decode(packets: [List<u8>], max_cells: Size = default_max_cells) -> Grid fails PacketError {
  claim never panics
  claim terminates
  claim if succeeds { result.cells.size <= max(max_cells, 1) }
  claim every sent: Broadcast {
    if sent.is_whole() and sent.has_all(packets) and area(sent) <= max_cells {
      succeeds
        and shows(result, sent, packets)
        and (has_size(result, sent) or result.cells == [:unknown])
        and (packets.is_empty() or has_size(result, sent))
    }
  }

  var receiver = Receiver.new(max_cells)
  for index, bytes in packets {
    invariant receiver.heard == packets[..index] and receiver.max_cells == max_cells

    receiver.add(bytes)
  }

  receiver.map
}
