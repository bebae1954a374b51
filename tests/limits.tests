// How large a map a receiver takes. Each packet in hex is a whole map of floor.

import codec
import radiomap { Grid, Receiver, decode, encode }
import ./support/sending { radio }

fn packet(hex: Str) -> List<u8> { codec.from_hex(hex) else panic("it isn't hex") }

const largest = "7729fb2900000000ffffffff030000000b"  // 32,768 by 32,768
const just_over = "ccaf7bcb000000000d00ff1f0000000b"  // 4,097 by 4,096
const square = "9517472300000000fcffff0f0000b0"       // 4,096 by 4,096
const long = "0d533c3600000000ffffff0f000000000b"     // 32,768 by 512
const one_cell = "8d638045a1e24ea250"

test "with no limit given, a map of over 16,777,216 cells is refused" {
  (hex, cells) = each((just_over, 16_781_312), (largest, 1_073_741_824))
  var receiver = Receiver.new()
  expect receiver.add(packet(hex)) fails :map_too_large(cells)
  expect decode([packet(hex)]) fails :map_too_large(cells)

  receiver.add(packet(square))
  expect receiver.is_complete()
}

test "with no limit given, a map of 16,777,216 cells is accepted in any shape" {
  (hex, width, height) = each((square, 4096, 4096), (long, 32_768, 512))
  var receiver = Receiver.new()
  receiver.add(packet(hex))
  expect receiver.is_complete()
  expect (receiver.map.width, receiver.map.height) == (width, height)
  expect decode([packet(hex)]).at(width - 1, height - 1) == :free
}

test "a limit that's given may be higher or lower" {
  var higher = Receiver.new(max_cells: 16_781_312)
  higher.add(packet(just_over))
  expect higher.is_complete()
  expect decode([packet(just_over)], max_cells: 16_781_312).width == 4097

  var lower = Receiver.new(max_cells: 16_777_215)
  expect lower.add(packet(square)) fails :map_too_large(16_777_216)
  expect decode([packet(square)], max_cells: 16_777_215) fails :map_too_large(16_777_216)
}

// Returns the message that the receiver refuses a packet with.
fn refusal_by(edit receiver: Receiver, hex: Str) -> Text? {
  receiver.add(packet(hex)) catch problem { return "{problem}" }
  none
}

test "a large map's packet is refused as too large, as another map's or as damaged" {
  var receiver = Receiver.new()
  expect refusal_by(edit receiver, largest)
    == "the packet's map has 1073741824 cells, which is more than max_cells"

  receiver.add(packet(one_cell))
  expect refusal_by(edit receiver, largest)
    == "the packet belongs to a different map from the earlier ones"

  expect refusal_by(edit receiver, "76{largest[2..]}") == "the packet is damaged"
  expect receiver.is_complete() and receiver.map == Grid.parse(".")
}

test "a sender may encode a map that's over a receiver's default limit" {
  set_time_limit(120s)
  map = Grid.filled(4097, 4096, :free)
  encoding = encode(map, [], 1, radio(1, bytes: 32))
  expect encoding.received == map
  expect decode(encoding.packets) fails :map_too_large(16_781_312)
  expect decode(encoding.packets, max_cells: 16_781_312) == map
}
