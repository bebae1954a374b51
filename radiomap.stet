// Coarsens a robot's obstacle map to fit small radio messages.

pub module

import system
import ./core/encoder
import ./core/grid
import ./core/receiver

pub type Cell = grid.Cell
pub type Grid = grid.Grid
pub type GridError = grid.GridError
pub type Point = grid.Point
pub type Rect = grid.Rect
pub type Side = grid.Side

pub type Budget = encoder.Budget
pub type BudgetTooSmall = encoder.BudgetTooSmall
pub type Encoding = encoder.Encoding

pub type PacketError = receiver.PacketError
pub type Receiver = receiver.Receiver

// Describes the map in packets that fit the budget.
pub fn encode(map: Grid, budget: Budget) -> Encoding fails BudgetTooSmall {
  encoder.encode(map, budget)
}

// Returns the map that the packets describe, in which the areas of missing packets are unknown. It
// fails if any packet is refused. To skip those and carry on, use a Receiver.
pub fn decode(packets: [List<u8>], max_cells: Size = system.default_decode_limit) -> Grid
    fails PacketError {
  receiver.decode(packets, max_cells)
}
