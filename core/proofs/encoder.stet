// Why the map that the packets decode to has all the walls, near space and protected floor.

part of encoder

spec fn protects_plan(survey: Survey, plan: RoutePlan) -> Bool {
  (every stop in plan.stops { survey.protects_all(stop) }) and every route in plan.routes {
    every leg in route.corridor { survey.protects_all(leg) }
  }
}

// The only cells that differ from the survey's map are floor, and hidden space that has become
// wall. None of them is protected.
spec fn is_allowed(survey: Survey, received: Grid) -> Bool {
  map = survey.map
  received.width == map.width and received.height == map.height and every y in 0..map.height {
    every x in 0..map.width { survey.allows_cell(x, y, received.cell(x, y)) }
  }
}

proof fn receiver_gets_allowed_map(survey: Survey, sent: Broadcast, received: Grid) {
  require sent.is_whole(), sent.division.layout == survey.layout
  require every tile in sent.division.tiles { survey.allows(tile) }
  require receiver.has_size(received, sent), receiver.shows(received, sent, sent.packets)
  claim is_allowed(survey, received)

  prove every y in 0..received.height {
    every x in 0..received.width { survey.allows_cell(x, y, received.cell(x, y)) }
  } by {
    packet.cell_has_tile(sent, x, y)
  }
}

proof fn only_floor_and_hidden_are_lost(survey: Survey, received: Grid) {
  spec map = survey.map

  require is_allowed(survey, received)

  claim sacrifice.loses_only_floor_and_hidden(map, received, survey.depth)

  prove every i in 0..map.cells.size {
    survey.allows_cell(i % map.width, i / map.width, received.cells[i])
      and map.cell(i % map.width, i / map.width) == map.cells[i]
  }
}

proof fn plan_stays_free(survey: Survey, plan: RoutePlan, received: Grid) {
  require is_allowed(survey, received), plan.is_free_in(survey.map), protects_plan(survey, plan)
  claim plan.is_free_in(received)
}
