// Fits a map into a radio's budget.

import ./grid { Grid }
import ./packet
import ./quadtree { Quadtree }
import ./survey { Survey }

// The most that may be sent: this many packets, each of up to this many bytes.
pub data Budget { packets: Size, packet_bytes: Size }

// Each case has the least that would do.
pub type BudgetTooSmall = needs_packets(Int) | needs_packet_bytes(Int)

pub BudgetTooSmall is Shown {
  fn text(self) -> Text {
    match self {
      :needs_packets(count) =>
        "the budget is too small: this map needs {count.with_noun("packet", "packets")}"
      :needs_packet_bytes(size) => "the budget is too small: this map needs packets of {size} bytes"
    }
  }
}

pub data Encoding { packets: List<List<u8>> }

pub fn encode(map: Grid, budget: Budget) -> Encoding fails BudgetTooSmall {
  squares = Survey.new(map)
  min_bytes = packet.min_bytes(squares.layout)
  if budget.packet_bytes < min_bytes { fail :needs_packet_bytes(min_bytes) }

  packets = Quadtree.new(squares).packets(0, budget.packet_bytes)
  if packets.size > budget.packets { fail :needs_packets(packets.size) }
  Encoding { packets }
}
