// Exploring depths, on a map that's small enough to work out by hand.

import codec
import radiomap { Grid, Rect, decode, encode }
import sim
import tasks
import ./support/sending { radio }

fn cupboard() -> Grid {
  Grid.parse("""
    ........
    ........
    ........
    ........
    ....####
    ....#??#
    ....#??#
    ....####
    """)
}

test "with a depth, the inside of a cupboard is sent as wall and reported" {
  expect encode(cupboard(), [], 1, radio(1, bytes: 12)) fails :needs_packets(3)

  encoding = encode(cupboard(), [], 1, radio(1, bytes: 12), exploring_depth: each(1, 32_768))
  var expected = Grid.filled(8, 8, :free)
  expected.fill(Rect { x: 4, y: 4, width: 4, height: 4 }, :blocked)
  expect decode(encoding.packets) == expected
  expect encoding.sacrificed == [] and encoding.sacrificed_area() == 0
  expect encoding.hidden_area_given_up() == 4
  expect encoding.hidden_given_up
    == [Rect { x: 5, y: 5, width: 2, height: 1 }, Rect { x: 5, y: 6, width: 2, height: 1 }]

  expect encoding.picture() == """
    ........
    ........
    ........
    ........
    ....####
    ....#++#
    ....#++#
    ....####
    """
}

test "if the exact map fits, a depth changes nothing" {
  encoding = encode(cupboard(), [], 1, radio(1, bytes: 15), exploring_depth: 1)
  expect decode(encoding.packets) == cupboard()
  expect encoding.sacrificed == [] and encoding.hidden_given_up == []
  expect encoding.hidden_area_given_up() == 0 and encoding.picture() == "{cupboard()}"

  plain = encode(cupboard(), [], 1, radio(1, bytes: 15))
  expect plain.packets.map(packet => codec.hex(packet)) == ["c565275dada9445df303b68131c608"]
  expect plain == encoding
}

fn cupboard_with_gap() -> Grid {
  var map = cupboard()
  map.set(5, 4, :unknown)
  map
}

test "the deeper a gap is explored, the more packets it needs" {
  (depth, count) = each((1, 4), (2, 4), (3, 5), (4, 6))
  nothing = radio(0, bytes: 11)
  expect encode(cupboard_with_gap(), [], 1, nothing, depth) fails :needs_packets(count)
  expect encode(cupboard_with_gap(), [], 1, nothing) fails :needs_packets(6)
}

test "the cells near a gap arrive unknown" {
  encoding = encode(cupboard_with_gap(), [], 1, radio(5, bytes: 11), 3)
  received = decode(encoding.packets)
  expect encoding.sacrificed == []
  for (x, y) in [(5, 4), (5, 5), (6, 5), (5, 6)] { expect received.at(x, y) == :unknown }
}

test "a cell that meets floor only at a corner is hidden" {
  var map = cupboard()
  map.set(4, 4, :free)
  expect encode(map, [], 1, radio(1, bytes: 13)) fails :needs_packets(2)
  expect encode(map, [], 1, radio(1, bytes: 13), 32_768).sacrificed
    == [Rect { x: 4, y: 4, width: 1, height: 1 }]

  roomier = encode(map, [], 1, radio(1, bytes: 14), 32_768)
  expect roomier.sacrificed == [] and decode(roomier.packets).at(5, 5) == :unknown
}

test "a doorway of one cell is kept, though hidden space could go with it" {
  var map = cupboard()
  map.set(4, 4, :free)
  corner = [Rect { x: 4, y: 4, width: 1, height: 1 }]
  expect encode(map, [], 1, radio(1, bytes: 13), 32_768, corner) fails :needs_packets(2)
  expect decode(encode(map, [], 1, radio(1, bytes: 14), 32_768, corner).packets).at(4, 4) == :free
}

test "a doorway in hidden space isn't walled in" {
  inside = [Rect { x: 5, y: 5, width: 1, height: 1 }]
  expect encode(cupboard(), [], 1, radio(1, bytes: 12), 1, inside) fails :needs_packets(2)

  encoding = encode(cupboard(), [], 1, radio(1, bytes: 14), 1, inside)
  expect decode(encoding.packets).at(5, 5) == :unknown and encoding.hidden_area_given_up() > 0
}

test "hidden space with no wall stays unknown" {
  map = Grid.filled(300, 200, :unknown)
  encoding = encode(map, [], 1, radio(1, bytes: 32), exploring_depth: 1)
  expect decode(encoding.packets) == map
  expect encoding.sacrificed == [] and encoding.hidden_given_up == []
}

test "encodings that send the same differ if they gave up different hidden space" {
  var smaller = cupboard()
  smaller.set(5, 5, :blocked)
  first = encode(cupboard(), [], 1, radio(1, bytes: 12), 1)
  second = encode(smaller, [], 1, radio(1, bytes: 12), 1)
  expect first.packets == second.packets and first != second
}

test "a depth doesn't change the smallest packet allowed" {
  expect encode(cupboard(), [], 1, radio(1, bytes: 10)) fails :needs_packet_bytes(11)
  expect encode(cupboard(), [], 1, radio(1, bytes: 10), each(1, 32_768)) fails :needs_packet_bytes(
    11
  )
}

test "a depth that's out of range panics, as such a robot width does" {
  bad: Int = each(-1, 0, 32_769)
  sim.allow_panics(2)
  expect tasks.isolated(
    () => encode(cupboard(), [], bad, radio(1, bytes: 32)).packets
  ) fails tasks.StopReport { .. }
  expect tasks.isolated(
    () => encode(cupboard(), [], 1, radio(1, bytes: 32), bad).packets
  ) fails tasks.StopReport { .. }
}
