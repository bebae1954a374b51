// What a radio can carry, and how far a map has to be coarsened to fit that.

import ./packet
import ./quadtree { Quadtree }
import ./squares { Layout }

// The most that may be sent: this many packets, each of up to this many bytes.
pub data Budget { packets: Size, packet_bytes: Size }

// The count is the least that would do. The size has room for any tile of a map with these sides.
pub type BudgetTooSmall = needs_packets(Int) | needs_packet_bytes(Int)

pub BudgetTooSmall is Shown {
  fn text(self) -> Text {
    match self {
      :needs_packets(count) =>
        "the budget is too small: this map needs {count.with_noun("packet", "packets")}"
      :needs_packet_bytes(size) => "the budget is too small: this map needs packets of {size} bytes"
    }
  }
}

pub fn check_packet_bytes(layout: Layout, budget: Budget) fails BudgetTooSmall {
  claim never panics
  claim succeeds == (budget.packet_bytes >= packet.min_bytes(layout))
  claim if fails problem { problem == :needs_packet_bytes(packet.min_bytes(layout)) }

  min_bytes = packet.min_bytes(layout)
  if budget.packet_bytes < min_bytes { fail :needs_packet_bytes(min_bytes) }
}

// A later stage never takes more packets, so this is a binary search.
pub fn first_stage_that_fits(tree: Quadtree, budget: Budget) -> Size fails BudgetTooSmall {
  proved require budget.packet_bytes >= packet.min_bytes(tree.layout)
  claim if fails problem {
    problem is :needs_packets(count)
      and count > budget.packets
      and count == tree.packets_needed(tree.last_stage, budget.packet_bytes)
  }

  claim never panics
  claim terminates
  claim if succeeds {
    tree.packets_needed(result, budget.packet_bytes) <= budget.packets
  }

  if tree.packet_count(0, budget.packet_bytes) <= budget.packets { return 0 }
  fewest = tree.packet_count(tree.last_stage, budget.packet_bytes)
  if fewest > budget.packets { fail :needs_packets(fewest) }

  var too_large = 0, fits = tree.last_stage
  while fits - too_large > 1 {
    stage = (too_large + fits) / 2
    if tree.packet_count(stage, budget.packet_bytes) <= budget.packets {
      fits = stage
    } else {
      too_large = stage
    }
  }

  fits
}
