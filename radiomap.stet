// Coarsens a robot's obstacle map to fit small radio messages.

pub module

import ./core/budget
import ./core/encoder
import ./core/encoding
import ./core/grid
import ./core/input
import ./core/receiver
import ./core/route_plan
import ./core/sacrifice
import ./core/stops

pub type Cell = grid.Cell
pub type Grid = grid.Grid
pub type GridError = grid.GridError
pub type Point = grid.Point
pub type Rect = grid.Rect
pub type Side = grid.Side

pub type Place = route_plan.Place
pub type PlaceError = input.PlaceError
pub type DoorwayError = input.DoorwayError
pub type Route = route_plan.Route
pub type RoutePlan = route_plan.RoutePlan

pub type Budget = budget.Budget
pub type BudgetTooSmall = budget.BudgetTooSmall
pub type Encoding = encoding.Encoding

pub type PacketError = receiver.PacketError
pub type Receiver = receiver.Receiver

// Describes the map in packets that fit the budget, giving up scraps of floor if it has to. Places
// that a square robot, `robot_width` cells wide, can travel between stay connected.
//
// With an `exploring_depth`, unknown cells that are more than that many steps from the floor are
// hidden. They may be sent as wall, and are given up before any floor is.
//
// With a depth or without, a tight budget can wall off the floor that leads to unexplored space. A
// place in the opening keeps the way to it from the other places.
//
// No cell of the `doorways` is given up, so their floor arrives as floor. A wall or an unknown cell
// in one arrives as it is.
pub fn encode(
  map: Grid,
  places: [Place],
  robot_width: Side,
  budget: Budget,
  exploring_depth: Side? = none,
  doorways: [Rect] = [],
) -> Encoding fails BudgetTooSmall | PlaceError | DoorwayError {
  claim never panics except ["deep recursion", stops.too_many_places]
  claim terminates
  claim if succeeds { result.is_within(budget) }

  // Only floor and hidden space are lost, and none of that is on a route.
  claim if succeeds {
    sacrifice.loses_only_floor_and_hidden(map, result.received, exploring_depth)
      and result.plan.is_free_in(result.received)
  }

  claim if succeeds {
    decode(result.packets, max_cells: map.cells.size) == result.received
  }

  claim if succeeds { result.reports_sacrifice(map) }

  // Connected places stay connected, and the plan says truly which they are.
  claim if succeeds {
    route_plan.keeps_connections(map, result.received, robot_width, places)
  }

  claim if succeeds { result.plan.has_true_routes(robot_width, places) }
  claim if succeeds { result.plan.has_true_groups(map, robot_width, places) }
  claim if succeeds { result.plan.lists_groups_once() }

  // Each cell of a doorway arrives as it is.
  claim if succeeds { sacrifice.keeps_doorways(map, result.received, doorways) }

  // It only fails for a bad place, then for a bad doorway, or by asking for more than the budget
  // has.
  claim (fails PlaceError) == not input.are_valid_places(map, places)
  claim (fails DoorwayError)
    == (input.are_valid_places(map, places) and not input.are_valid_doorways(map, doorways))
  claim if fails DoorwayError(problem) { input.is_first_bad_doorway(map, doorways, problem.index) }
  claim if fails BudgetTooSmall(:needs_packets(count)) { count > budget.packets }
  claim if fails BudgetTooSmall(:needs_packet_bytes(size)) { budget.packet_bytes < size <= 19 }

  encoder.encode(map, places, robot_width, budget, exploring_depth, doorways)
}

// Returns the map that the packets describe, in which the areas of missing packets are unknown. It
// fails if any packet is refused. To skip those and carry on, use a Receiver.
//
// A map of more than `max_cells` cells is refused. That's 16,777,216 unless it's given.
pub fn decode(packets: [List<u8>], max_cells: Size = receiver.default_max_cells) -> Grid
    fails PacketError {
  claim never panics
  claim terminates

  receiver.decode(packets, max_cells)
}
