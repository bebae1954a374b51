// What a sender gets back: the packets, and a report of what they give up.

import ./budget { Budget }
import ./grid { Cell, Grid, Rect, Side }
import ./packet { Broadcast }
import ./receiver
import ./route_plan { RoutePlan }
import ./sacrifice

pub type Encoding {
  pub readonly packets: List<List<u8>>,

  // The map that a receiver has once every packet has arrived.
  pub readonly received: Grid,

  // The floor that was given up, as strips one cell high that don't overlap.
  pub readonly sacrificed: List<Rect>,

  // The hidden cells that were sent as wall, as strips of the same kind.
  pub readonly hidden_given_up: List<Rect>,
  pub readonly plan: RoutePlan,
  doorways: List<Rect>,
  sent: ProofOnly<Broadcast>,
}
  claim @sent.is_whole() and @sent.packets == @packets
  claim receiver.has_size(@received, @sent) and receiver.shows(@received, @sent, @packets)
  claim @plan.is_free_in(@received)
  claim every doorway in @doorways { @received.has_rect(doorway) }
  claim every strip in @sacrificed { sacrifice.is_strip(@received, strip) }
  claim @sacrificed.sum(strip => strip.width) <= 1 << 30
  claim every strip in @hidden_given_up { sacrifice.is_strip(@received, strip) }
  claim @hidden_given_up.sum(strip => strip.width) <= 1 << 30

// Works out the report, from the sender's map and the one that its packets decode to.
internal inline fn Encoding.new(
  map: Grid,
  depth: Side?,
  doorways: [Rect],
  take plan: RoutePlan,
  take sent: Broadcast,
  take received: Grid,
) -> Encoding {
  proved require sent.is_whole(), receiver.has_size(received, sent)
  proved require receiver.shows(received, sent, sent.packets), plan.is_free_in(received)
  proved require sacrifice.loses_only_floor_and_hidden(map, received, depth)
  proved require every doorway in doorways { map.has_rect(doorway) }
  claim never panics
  claim result.packets == old sent.packets and result.received == old received
  claim result.plan == old plan and result.reports_sacrifice(map)

  sacrificed = sacrifice.lost_strips(map, received, :free)

  // With no depth nothing is hidden, so a pass over the map would find nothing.
  hidden_given_up: List<Rect> = if depth is none {
    []
  } else {
    sacrifice.lost_strips(map, received, :unknown)
  }

  Encoding {
    packets: sent.packets,
    received,
    sacrificed,
    hidden_given_up,
    plan,
    doorways,
    sent: proof_only(sent),
  }
}

// This leaves out `sent`, which only claims can read. Doorways show only in the picture, and
// different lists of them can cover the same floor.
pub Encoding is Equal {
  fn equals(self, other: Encoding) -> Bool {
    @packets == other.packets
      and @received == other.received
      and @sacrificed == other.sacrificed
      and @hidden_given_up == other.hidden_given_up
      and @plan == other.plan
      and (@doorways == other.doorways or @picture() == other.picture())
  }
}

// The number of free cells that were given up.
pub fn Encoding.sacrificed_area(self) -> Int {
  claim never panics
  claim result == @sacrificed.sum(strip => strip.width)

  @sacrificed.sum(strip => strip.width)
}

// The number of hidden cells that were sent as wall.
pub fn Encoding.hidden_area_given_up(self) -> Int {
  claim never panics
  claim result == @hidden_given_up.sum(strip => strip.width)

  @hidden_given_up.sum(strip => strip.width)
}

// Draws the map with x for sacrificed floor, + for hidden cells that were sent as wall, and o for
// the protected corridors and the floor of doorways.
pub fn Encoding.picture(self) -> Text {
  claim never panics

  planned = @plan.protected_floor()
  prove every rect in planned { @received.has_rect(rect) } by {
    grid.floor_is_on_map(@received, rect)
  }

  sacrifice.picture(@received, @sacrificed, @hidden_given_up, planned + @doorways)
}

// ### What an encoding promises

pub spec fn Encoding.is_within(self, budget: Budget) -> Bool {
  @packets.size <= budget.packets and every bytes in @packets { bytes.size <= budget.packet_bytes }
}

// One list has the floor that the receiver doesn't get, and the other has the unknown space.
pub spec fn Encoding.reports_sacrifice(self, map: Grid) -> Bool {
  reports_lost(@sacrificed, map, @received, :free)
    and reports_lost(@hidden_given_up, map, @received, :unknown)
}

// The strips cover just the lost cells of that kind, and their widths add up to the number of them.
spec fn reports_lost(strips: [Rect], map: Grid, received: Grid, kind: Cell) -> Bool {
  sacrifice.lists_lost(strips, map, received, kind)
    and (every strip in strips { sacrifice.is_strip(map, strip) })
    and strips.sum(strip => strip.width) == sacrifice.lost_area(map, received, kind)
}

// The one packet that a cell of the map is sent in.
pub spec fn Encoding.packet_for(self, x: Int, y: Int) -> [u8] { @sent.packet_for(x, y) }

// Each of these packets is one of the encoding's. Some may be left out, repeated or out of turn.
pub spec fn Encoding.has_all(self, heard: [List<u8>]) -> Bool {
  every bytes in heard { @packets.has(bytes) }
}

// Each cell has its value in `received` if its packet was heard, and is unknown if it wasn't.
pub spec fn Encoding.is_heard_as(self, map: Grid, heard: [List<u8>]) -> Bool {
  every y: Int {
    every x: Int {
      map.cell(x, y) == if heard.has(@packet_for(x, y)) { @received.cell(x, y) } else { :unknown }
    }
  }
}

pub proof fn receiver_hears(encoding: Encoding, listener: receiver.Receiver) {
  spec has_every_packet = every bytes in encoding.packets { listener.heard.has(bytes) }

  require encoding.has_all(listener.heard)

  claim encoding.is_heard_as(listener.map, listener.heard)
  claim listener.is_complete() == has_every_packet
  claim if has_every_packet { listener.map == encoding.received }

  // The receiver's map has what it heard, which with every packet is each cell of `received`.
  receiver.map_shows_heard(listener, encoding.sent)
  if has_every_packet { grid.same_cells_are_equal(listener.map, encoding.received) }
}
