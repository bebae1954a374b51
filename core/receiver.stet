// Rebuilds a map from whichever of its packets arrive.

import system
import ./grid { Grid }
import ./packet
import ./squares { Layout, Square }

pub type PacketError = damaged | other_map | map_too_large(Int)

pub PacketError is Shown {
  fn text(self) -> Text {
    match self {
      :damaged => "the packet is damaged"
      :other_map => "the packet belongs to a different map from the earlier ones"
      :map_too_large(cells) => "the packet's map has {cells} cells, which is more than max_cells"
    }
  }
}

pub type Receiver {
  // All that has been heard so far. Before the first packet, it's a single unknown cell.
  pub readonly map: Grid,
  max_cells: Size,
  tag: u16? = none,

  // Where each packet that came out of turn starts, and where the one after it does.
  links: Map<Square, Square?> = Map(),
  first_missing: Square?,
}

// A packet of a few bytes can describe a map of 2^30 cells, each of which takes a byte. So if you
// don't trust the sender, set `max_cells`.
pub fn Receiver.new(max_cells: Size = system.default_decode_limit) -> Receiver {
  Receiver { map: Grid.filled(1, 1, :unknown), max_cells, first_missing: Layout.new(1, 1).root() }
}

// Adds a packet's area to the map. Packets may come in any order, and more than once. The first
// that is accepted decides which map this receiver is for.
pub fn Receiver.add(edit self, bytes: [u8]) fails PacketError {
  claim never panics
  claim terminates
  claim if fails { identical(self, old self) }

  contents = packet.read(bytes) else fail :damaged
  layout = contents.layout
  if @tag is none {
    cell_count = layout.width * layout.height
    if cell_count > @max_cells { fail :map_too_large(cell_count) }
    @map = Grid.filled(layout.width, layout.height, :unknown)
    @tag = contents.tag
    @first_missing = layout.root()
  } else if @tag != contents.tag or @map.width != layout.width or @map.height != layout.height {
    fail :other_map
  }

  for tile in contents.tiles { @map.fill(layout.clip(tile.square), tile.cell) }

  @links[contents.start] = contents.next
  while @first_missing is some(start) and @links.swap_remove(start) is some(next) {
    decreases @links.size

    @first_missing = next
  }
}

// Whether every packet has arrived, so that what's still unknown wasn't just lost on the way.
pub fn Receiver.is_complete(self) -> Bool { @first_missing is none }

// Returns the map that the packets describe, and fails if any of them is refused.
pub fn decode(packets: [List<u8>], max_cells: Size = system.default_decode_limit) -> Grid
    fails PacketError {
  var receiver = Receiver.new(max_cells)
  for bytes in packets { receiver.add(bytes) }
  receiver.map
}
