// The steps of `encode`: check the input, protect what has to stay, and coarsen the rest to fit.

part proofs/encoder

import ./budget { Budget, BudgetTooSmall, check_packet_bytes, first_stage_that_fits }
import ./encoding { Encoding }
import ./grid { Grid, Rect, Side }
import ./input {
  DoorwayError, PlaceError, are_valid_doorways, are_valid_places, check_doorways, check_places,
  is_first_bad_doorway,
}
import ./packet { Broadcast }
import ./poses { Poses }
import ./quadtree { Quadtree }
import ./receiver
import ./route_plan { Place, RoutePlan }
import ./routes
import ./sacrifice
import ./squares { Layout }
import ./stops { too_many_places }
import ./survey { Survey }

pub fn encode(
  map: Grid,
  places: [Place],
  robot_width: Side,
  budget: Budget,
  depth: Side?,
  doorways: [Rect],
) -> Encoding fails BudgetTooSmall | PlaceError | DoorwayError {
  claim never panics except ["deep recursion", too_many_places]
  claim terminates
  claim if succeeds { result.is_within(budget) }
  claim if succeeds {
    sacrifice.loses_only_floor_and_hidden(map, result.received, depth)
      and result.plan.is_free_in(result.received)
  }

  claim if succeeds {
    receiver.decode(result.packets, map.cells.size) == result.received
  }

  claim if succeeds { result.reports_sacrifice(map) }
  claim if succeeds { sacrifice.keeps_doorways(map, result.received, doorways) }
  claim if succeeds {
    route_plan.keeps_connections(map, result.received, robot_width, places)
  }

  claim if succeeds { result.plan.has_true_routes(robot_width, places) }
  claim if succeeds { result.plan.has_true_groups(map, robot_width, places) }
  claim if succeeds { result.plan.lists_groups_once() }
  claim (fails PlaceError) == not are_valid_places(map, places)
  claim (fails DoorwayError)
    == (are_valid_places(map, places) and not are_valid_doorways(map, doorways))
  claim if fails DoorwayError(problem) { is_first_bad_doorway(map, doorways, problem.index) }
  claim if fails BudgetTooSmall(:needs_packets(count)) { count > budget.packets }
  claim if fails BudgetTooSmall(:needs_packet_bytes(size)) { budget.packet_bytes < size <= 19 }

  // What the budget has to be, for the rules in proved.stet.
  spec least_bytes = packet.min_bytes(Layout.new(map.width, map.height))
  claim (fails BudgetTooSmall(:needs_packet_bytes(_)))
    == (are_valid_places(map, places)
      and are_valid_doorways(map, doorways)
      and budget.packet_bytes < least_bytes)
  claim if fails BudgetTooSmall(:needs_packet_bytes(size)) { size == least_bytes }
  claim if fails BudgetTooSmall(:needs_packets(count)) {
    tree = prepare(map, places, robot_width, depth, doorways).tree
    count == tree.packets_needed(tree.last_stage, budget.packet_bytes)
  }

  check_places(map, places)
  check_doorways(map, doorways)
  check_packet_bytes(Layout.new(map.width, map.height), budget)

  Prepared { plan, tree } = prepare(map, places, robot_width, depth, doorways)
  sent = tree.packets(first_stage_that_fits(tree, budget), budget.packet_bytes)
  received = receiver.decode(sent.packets, map.cells.size) catch _ { never }
  proof receiver_gets_allowed_map(tree.survey, sent, received)
  proof only_floor_and_hidden_are_lost(tree.survey, received)
  proof plan_stays_free(tree.survey, plan, received)
  Encoding.new(map, depth, doorways, plan, sent, received)
}

// The routes, and the stages of coarsening that leave them and the doorways open.
type Prepared { plan: RoutePlan, tree: Quadtree }

fn prepare(
  map: Grid,
  places: [Place],
  robot_width: Side,
  depth: Side?,
  doorways: [Rect],
) -> Prepared {
  proved require are_valid_places(map, places), are_valid_doorways(map, doorways)
  claim never panics except ["deep recursion", too_many_places]
  claim terminates
  claim result.tree.survey.map == map and result.tree.survey.depth == depth
  claim protects_plan(result.tree.survey, result.plan)
  claim every doorway in doorways { result.tree.survey.protects_all(doorway) }
  claim result.plan.is_free_in(map)
  claim result.plan.has_true_routes(robot_width, places)
    and result.plan.has_true_groups(map, robot_width, places)
    and result.plan.lists_groups_once()
  claim every other: Grid {
    if result.plan.is_free_in(other) {
      route_plan.keeps_connections(map, other, robot_width, places)
    }
  }

  var survey = Survey.new(map, depth, doorways)
  plan = routes.plan(Poses.new(survey, robot_width), places)
  protect_floor(edit survey, plan.protected_floor())
  Prepared { plan, tree: Quadtree.new(survey) }
}

fn protect_floor(edit survey: Survey, rects: [Rect]) {
  proved require grid.is_floor(survey.map, rects)
  claim survey.map == old survey.map
    and survey.depth == old survey.depth
    and survey.layout == old survey.layout
  claim every rect in rects { survey.protects_all(rect) }
  claim every rect: Rect {
    if (old survey).protects_all(rect) { survey.protects_all(rect) }
  }

  claim never panics

  for rect in rects { survey.protect_floor(rect) }
}
