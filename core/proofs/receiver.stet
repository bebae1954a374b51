// Why a receiver has just the areas of the packets that it has heard, and knows when that's all of
// them.

part of receiver

// If the bytes are one of the map's packets, then `found` is what that packet says.
spec fn is_read(sent: Broadcast, bytes: [u8], found: Contents?) -> Bool {
  every i in 0..sent.packets.size {
    if sent.packets[i] == bytes { found is some(contents) and sent.says(i, contents) }
  }
}

proof fn packet_is_read(sent: Broadcast, bytes: [u8], found: Contents?) {
  require sent.is_whole(),
    every contents: Contents {
      if packet.spells(bytes, contents) { found == contents }
    }

  claim is_read(sent, bytes, found)

  prove every i in 0..sent.packets.size {
    if sent.packets[i] == bytes { found is some(contents) and sent.says(i, contents) }
  } by {
    packet.packet_says(sent, i, found)
  }
}

// ### The map

spec fn is_painted(map: Grid, before: Grid, tiles: [Tile]) -> Bool {
  map.width == before.width and map.height == before.height and every y in 0..map.height {
    every x in 0..map.width {
      map.cell(x, y) == (tile_over(tiles, x, y)?.cell else before.cell(x, y))
    }
  }
}

// The last of the tiles that has this cell.
spec fn tile_over(tiles: [Tile], x: Int, y: Int) -> Tile? {
  claim if result is some(tile) {
    tile.square.has(x, y) and tiles.has(tile)
  } else {
    every tile in tiles { not tile.square.has(x, y) }
  }

  last = try tiles.last()
  if last.square.has(x, y) { last } else { tile_over(tiles[..tiles.size - 1], x, y) }
}

proof fn painting_shows(
  map: Grid,
  before: Grid,
  sent: Broadcast,
  heard: [List<u8>],
  bytes: List<u8>,
  contents: Contents,
) {
  require sent.is_whole(), sent.packets.has(bytes), is_read(sent, bytes, contents)
  require has_size(before, sent),
    shows(before, sent, heard),
    is_painted(map, before, contents.tiles)
  claim shows(map, sent, heard + [bytes])

  spec index = sent.packets.find(bytes) else 0
  prove sent.says(index, contents)
  prove every y in 0..map.height {
    every x in 0..map.width {
      map.cell(x, y)
        == if sent.packet_for(x, y) == bytes { sent.cell(x, y) } else { before.cell(x, y) }
    }
  } by {
    packet.cell_has_tile(sent, x, y)
    packet.cell_has_one_packet(sent, index, x, y)
    packet.cell_has_one_packet(sent, sent.owner(x, y), x, y)
  }
}

// ### The links

spec fn link_of(links: Map<Square, Square?>, start: Square?) -> Square?? { links.get(try start) }

// The packets before this one have been heard, and each later one has a link if it has been too.
spec fn tracks_from(
  links: Map<Square, Square?>,
  first: Int,
  sent: Broadcast,
  heard: [List<u8>],
) -> Bool {
  every i in 0..sent.packets.size {
    if link_of(links, sent.start(i)) is some(next) {
      heard.has(sent.packets[i]) and next == sent.start(i + 1)
    } else {
      heard.has(sent.packets[i]) == (i < first)
    }
  }
}

spec fn tracks(
  links: Map<Square, Square?>,
  first_missing: Square?,
  sent: Broadcast,
  heard: [List<u8>],
) -> Bool {
  any first in 0..sent.packets.size + 1 {
    first_missing == sent.start(first) and tracks_from(links, first, sent, heard)
  }
}

proof fn nothing_is_tracked(links: Map<Square, Square?>, sent: Broadcast) {
  require sent.is_whole(), links.is_empty()
  claim tracks(links, sent.division.layout.root(), sent, [])
}

proof fn link_is_tracked(
  links: Map<Square, Square?>,
  before: Map<Square, Square?>,
  first_missing: Square?,
  sent: Broadcast,
  heard: [List<u8>],
  bytes: List<u8>,
  contents: Contents,
) {
  require sent.is_whole(),
    sent.packets.has(bytes),
    is_read(sent, bytes, contents),
    tracks(before, first_missing, sent, heard)
  require links.get(contents.start) is some(next) and next == contents.next
  require every start: Square {
    start == contents.start or links.get(start) == before.get(start)
  }

  claim tracks(links, first_missing, sent, heard + [bytes])

  packet.starts_are_apart(sent)
  spec index = sent.packets.find(bytes) else 0
  prove sent.says(index, contents)
  prove every i in 0..sent.packets.size { (sent.packets[i] == bytes) == (i == index) }
  prove every i in 0..sent.packets.size {
    i == index or link_of(links, sent.start(i)) == link_of(before, sent.start(i))
  }
}

proof fn link_is_followed(
  links: Map<Square, Square?>,
  before: Map<Square, Square?>,
  start: Square,
  next: Square?,
  sent: Broadcast,
  heard: [List<u8>],
) {
  require sent.is_whole(), tracks(before, start, sent, heard), not links.has(start)
  require before.get(start) is some(found) and found == next
  require every other: Square { other == start or links.get(other) == before.get(other) }
  claim tracks(links, next, sent, heard)

  packet.starts_are_apart(sent)
  prove every first in 0..sent.packets.size + 1 {
    if sent.start(first) == start and tracks_from(before, first, sent, heard) {
      tracks(links, next, sent, heard)
    }
  } by {
    prove first < sent.packets.size and next == sent.start(first + 1)
    prove every i in 0..sent.packets.size {
      i == first or link_of(links, sent.start(i)) == link_of(before, sent.start(i))
    }
  }
}

proof fn completion_is_true(receiver: Receiver, sent: Broadcast) {
  require sent.is_whole(), sent.has_all(receiver.heard)
  claim (receiver.first_missing is none)
    == every bytes in sent.packets { receiver.heard.has(bytes) }
}

pub proof fn map_shows_heard(receiver: Receiver, sent: Broadcast) {
  require sent.is_whole(), sent.has_all(receiver.heard)
  claim shows(receiver.map, sent, receiver.heard)
  claim if receiver.heard.is_empty() {
    receiver.map.cells == [:unknown]
  } else {
    has_size(receiver.map, sent)
  }
}
