// What a receiver does with a packet of another map, or one that was damaged on the way.

import codec
import radiomap { Grid, Receiver, Rect, decode, encode }
import random
import ./support/samples
import ./support/sending { radio }

// A walled room of 32 cells a side, with a box whose top left cell is (x, y).
fn room(x: Int, y: Int, box_side: Int = 4) -> Grid {
  var map = Grid.filled(32, 32, :blocked)
  map.fill(Rect { x: 1, y: 1, width: 30, height: 30 }, :free)
  map.fill(Rect { x, y, width: box_side, height: box_side }, :blocked)
  map
}

fn packets_of(map: Grid) -> List<List<u8>> { encode(map, [], 1, radio(100, bytes: 32)).packets }

fn receiver_of(packets: [List<u8>]) -> Receiver {
  var receiver = Receiver.new()
  for bytes in packets { receiver.add(bytes) }
  receiver
}

test "a room whose box has moved isn't mixed with the room as it was" {
  (first, second) = each((room(16, 7), room(8, 12)), (room(8, 12), room(16, 7)))
  var receiver = receiver_of(packets_of(first))
  for bytes in packets_of(second) { expect receiver.add(bytes) fails :other_map }
  expect receiver.is_complete() and receiver.map == first
}

// Each pair of rooms is tried once. There are some 670,000, so a tag of 16 bits would mix about 10.
test "a receiver refuses the packets of a room with the box anywhere else" {
  set_time_limit(120s)
  box_side = each(4, 1)
  var rooms = List<List<List<u8>>>()
  for y in 1..=31 - box_side {
    for x in 1..=31 - box_side { rooms.push(packets_of(room(x, y, box_side))) }
  }

  var mixed = Set<(Int, Int)>()
  for heard, packets in rooms {
    var receiver = receiver_of(packets[..1])
    for other in heard + 1..rooms.size {
      for bytes in rooms[other] {
        receiver.add(bytes) catch :other_map { continue }
        mixed.add((heard, other))
      }
    }
  }

  expect mixed.size == 0
}

// This change to three bytes in a row leaves a CRC-16/X-25 as it was.
test "a packet with three changed bytes is refused, whatever the receiver has heard" {
  packets = packets_of(room(16, 7))
  for index, bytes in packets {
    others = packets[..index] + packets[index + 1..]
    var fresh = Receiver.new(), waiting = receiver_of(others)
    for at in 0..bytes.size - 2 {
      var damaged = copy bytes
      for i, change in [u8(0x11), 0x08, 0x01] { damaged[at + i] ^= change }
      expect fresh.add(damaged) fails :damaged
      expect waiting.add(damaged) fails :damaged
    }

    expect not waiting.is_complete() and waiting.map == decode(others)
  }
}

// A CRC of 16 bits would let about 7 of these through. Each is the first packet that its receiver
// hears, so the tag is no help.
test "of a million packets damaged at random, none is accepted" {
  set_time_limit(120s)
  packets = packets_of(room(16, 7))
  var rng = random.new(1), accepted = 0
  for _ in 0..1_000_000 {
    var damaged = copy packets[rng.below(packets.size)], spots = List<Int>()
    count = rng.between(3, 6)
    while spots.size < count { spots.push_unique(rng.below(damaged.size)) }
    for at in spots { damaged[at] ^= u8(rng.between(1, 255)) }

    var receiver = Receiver.new()
    receiver.add(damaged) catch :damaged { continue }
    accepted += 1
  }

  expect accepted == 0
}

test "a packet in the format that had 16-bit checks is refused as damaged" {
  hex = "3a4d4365f53fa72699c46653286c0a859964129b4261128510"
  bytes = codec.from_hex(hex) else panic("the packet is written in hex")
  var receiver = receiver_of(each([], packets_of(room(16, 7))))
  expect receiver.add(bytes) fails :damaged
}

test "packets that are reversed, padded and repeated are all accepted" {
  var receiver = Receiver.new()
  for bytes in packets_of(room(16, 7)).reversed() {
    padded = bytes + List.filled(40 - bytes.size, u8(0))
    receiver.add(padded)
    receiver.add(padded)
  }

  expect receiver.is_complete() and receiver.map == room(16, 7)
}

test "a receiver ignores damaged and stale packets among padded and repeated ones" {
  var rng = random.new(each(0..20))
  map = samples.random_rooms(edit rng)
  var earlier = copy map
  earlier.set(rng.below(map.width), rng.below(map.height), :unknown)
  packets = encode(map, [], 1, radio(100_000, bytes: 20)).packets
  stale = encode(earlier, [], 1, radio(100_000, bytes: 20)).packets

  var receiver = Receiver.new(), shuffled = packets + packets
  rng.shuffle(edit shuffled)
  for bytes in shuffled {
    var damaged = copy bytes
    damaged[rng.below(bytes.size)] ^= u8(1 + rng.below(255))
    expect receiver.add(damaged) fails :damaged
    receiver.add(bytes + List.filled(rng.below(3), u8(0)))
    expect receiver.add(stale[rng.below(stale.size)]) fails :other_map
  }

  expect receiver.is_complete() and receiver.map == map
}
