// The rules that are about several calls: one robot encodes a map, and another hears some of it.

import ./core/encoding { receiver_hears }
import ./core/hidden { is_hidden, is_near }
import ./core/travel { can_travel }
import ./radiomap {
  Budget, BudgetTooSmall, Encoding, Grid, Place, Receiver, Rect, Side, decode, encode,
}

// Each cell of the map is sent in one of the packets.
pub proof fn each_cell_has_a_packet(encoding: Encoding, x: Int, y: Int) {
  require encoding.received.has(x, y)
  claim encoding.packets.has(encoding.packet_for(x, y))
}

// An encoding's packets are accepted in any order and any number of times, whichever are missing.
// Each cell then has its value if its packet is there, and is unknown if it isn't.
pub proof fn any_packets_decode(encoding: Encoding, heard: [List<u8>], max_cells: Size) {
  require encoding.has_all(heard), encoding.received.cells.size <= max_cells
  claim encoding.is_heard_as(decode(heard, max_cells), heard)
}

// The same is true of a receiver, whatever it has refused along the way. It's complete just when it
// has heard every packet, and then it has the whole map.
pub proof fn receiver_has_what_it_heard(encoding: Encoding, receiver: Receiver) {
  require encoding.has_all(receiver.heard)
  claim encoding.is_heard_as(receiver.map, receiver.heard)
  claim receiver.is_complete() == every bytes in encoding.packets { receiver.heard.has(bytes) }
  claim if receiver.is_complete() { receiver.map == encoding.received }

  receiver_hears(encoding, receiver)
}

// Unless a limit is given, no packets make a receiver hold a map of over 16,777,216 cells.
pub fn default_receiver_stays_small(packets: [List<u8>]) -> Receiver {
  claim result.map.cells.size <= 16_777_216

  var receiver = Receiver.new()
  for bytes in packets {
    receiver.add(bytes) catch _ {}
  }

  receiver
}

pub proof fn default_decoding_stays_small(packets: [List<u8>]) {
  claim if decode(packets) returns map { map.cells.size <= 16_777_216 }
}

// However little a receiver has heard, its robot is never told that a wall or an unexplored cell is
// floor, or that an unexplored cell is a wall unless it's hidden.
pub proof fn receiver_is_never_misled(
  map: Grid,
  places: [Place],
  robot_width: Side,
  budget: Budget,
  depth: Side?,
  doorways: [Rect],
  receiver: Receiver,
  x: Int,
  y: Int,
) {
  claim if encode(map, places, robot_width, budget, depth, doorways) returns encoding
      and encoding.has_all(receiver.heard) {
    map.at(x, y) == :free
      or receiver.map.at(x, y) == map.at(x, y)
      or receiver.map.at(x, y) == :unknown
      or (is_hidden(map, depth, x, y) and receiver.map.at(x, y) == :blocked)
  }

  if encode(map, places, robot_width, budget, depth, doorways) returns encoding
      and encoding.has_all(receiver.heard) {
    receiver_has_what_it_heard(encoding, receiver)
  }
}

// A robot whose receiver is complete still has every wall, and has each near cell as unknown,
// though there may be no way to it. An unexplored cell that it has as wall is reported, and no
// other is.
pub proof fn complete_receiver_has_near_space(
  map: Grid,
  places: [Place],
  robot_width: Side,
  budget: Budget,
  depth: Side,
  doorways: [Rect],
  receiver: Receiver,
  x: Int,
  y: Int,
) {
  require receiver.is_complete()
  claim if encode(map, places, robot_width, budget, depth, doorways) returns encoding
      and encoding.has_all(receiver.heard) {
    (map.at(x, y) != :blocked or receiver.map.at(x, y) == :blocked)
      and (not is_near(map, depth, x, y) or receiver.map.at(x, y) == :unknown)
      and encoding.hidden_given_up.count(strip => strip.has(x, y))
        == Int(map.at(x, y) == :unknown and receiver.map.at(x, y) == :blocked)
  }

  if encode(map, places, robot_width, budget, depth, doorways) returns encoding
      and encoding.has_all(receiver.heard) {
    receiver_has_what_it_heard(encoding, receiver)

    // `encode` makes its promise by index, so this finds the cell's.
    if map.has(x, y) {
      spec index = y * map.width + x
      prove 0 <= index < map.cells.size and index % map.width == x and index / map.width == y
    }
  }
}

// A robot whose receiver is complete finds each cell of a named doorway as the sender had it, so
// floor is open and a wall isn't. No cell of it is reported as given up.
pub proof fn complete_receiver_has_doorways(
  map: Grid,
  places: [Place],
  robot_width: Side,
  budget: Budget,
  depth: Side?,
  doorways: [Rect],
  receiver: Receiver,
  x: Int,
  y: Int,
) {
  require receiver.is_complete(), any doorway in doorways { doorway.has(x, y) }
  claim if encode(map, places, robot_width, budget, depth, doorways) returns encoding
      and encoding.has_all(receiver.heard) {
    receiver.map.at(x, y) == map.at(x, y)
      and encoding.sacrificed.count(strip => strip.has(x, y)) == 0
      and encoding.hidden_given_up.count(strip => strip.has(x, y)) == 0
  }

  if encode(map, places, robot_width, budget, depth, doorways) returns encoding
      and encoding.has_all(receiver.heard) {
    receiver_has_what_it_heard(encoding, receiver)
  }
}

// A robot whose receiver is complete can make just those trips between places that the sender
// could.
pub proof fn complete_receiver_has_same_trips(
  map: Grid,
  places: [Place],
  robot_width: Side,
  budget: Budget,
  depth: Side?,
  doorways: [Rect],
  receiver: Receiver,
  from: Place,
  to: Place,
) {
  require places.has(from), places.has(to), receiver.is_complete()
  claim if encode(map, places, robot_width, budget, depth, doorways) returns encoding
      and encoding.has_all(receiver.heard) {
    can_travel(receiver.map, robot_width, from.cell(), to.cell())
      == can_travel(map, robot_width, from.cell(), to.cell())
  }

  if encode(map, places, robot_width, budget, depth, doorways) returns encoding
      and encoding.has_all(receiver.heard) {
    receiver_has_what_it_heard(encoding, receiver)
    travel.less_floor_adds_no_trip(map, receiver.map, robot_width, from.cell(), to.cell())
  }
}

// If `encode` asks for a number of packets, then it doesn't fail with that many, or with more.
pub proof fn asked_packets_are_enough(
  map: Grid,
  places: [Place],
  robot_width: Side,
  small: Budget,
  larger: Budget,
  depth: Side?,
  doorways: [Rect],
) {
  require larger.packet_bytes == small.packet_bytes
  claim if encode(map, places, robot_width, small, depth, doorways) fails BudgetTooSmall(
    :needs_packets(count)
  ) and larger.packets >= count {
    not (encode(map, places, robot_width, larger, depth, doorways) fails _)
  }
}

// If it asks for larger packets, it doesn't ask again once it has them.
pub proof fn asked_size_is_enough(
  map: Grid,
  places: [Place],
  robot_width: Side,
  small: Budget,
  larger: Budget,
  depth: Side?,
  doorways: [Rect],
) {
  claim if encode(map, places, robot_width, small, depth, doorways) fails BudgetTooSmall(
    :needs_packet_bytes(size)
  ) and larger.packet_bytes >= size {
    not (encode(map, places, robot_width, larger, depth, doorways) fails BudgetTooSmall(
      :needs_packet_bytes(_)
    ))
  }
}
