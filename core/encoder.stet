// Fits a map into a radio's budget.

part proofs/encoder

import ./budget { Budget, BudgetTooSmall, check_packet_bytes, first_stage_that_fits }
import ./grid { Cell, Grid, Rect, Side }
import ./input {
  DoorwayError, PlaceError, are_valid_doorways, are_valid_places, check_doorways, check_places,
  is_first_bad_doorway,
}
import ./packet { Broadcast }
import ./poses { Poses }
import ./quadtree { Quadtree }
import ./receiver
import ./route_plan { Place, RoutePlan }
import ./routes
import ./sacrifice
import ./squares { Layout }
import ./stops { too_many_places }
import ./survey { Survey }

pub type Encoding {
  pub readonly packets: List<List<u8>>,

  // The map that a receiver has once every packet has arrived.
  pub readonly received: Grid,

  // The floor that was given up, as strips one cell high that don't overlap.
  pub readonly sacrificed: List<Rect>,

  // The hidden cells that were sent as wall, as strips of the same kind.
  pub readonly hidden_given_up: List<Rect>,
  pub readonly plan: RoutePlan,
  doorways: List<Rect>,
  sent: ProofOnly<Broadcast>,
}
  claim @sent.is_whole() and @sent.packets == @packets
  claim receiver.has_size(@received, @sent) and receiver.shows(@received, @sent, @packets)
  claim @plan.is_free_in(@received)
  claim every doorway in @doorways { @received.has_rect(doorway) }
  claim every strip in @sacrificed { sacrifice.is_strip(@received, strip) }
  claim @sacrificed.sum(strip => strip.width) <= 1 << 30
  claim every strip in @hidden_given_up { sacrifice.is_strip(@received, strip) }
  claim @hidden_given_up.sum(strip => strip.width) <= 1 << 30

// This leaves out `sent`, which only claims can read. Doorways show only in the picture, and
// different lists of them can cover the same floor.
pub Encoding is Equal {
  fn equals(self, other: Encoding) -> Bool {
    @packets == other.packets
      and @received == other.received
      and @sacrificed == other.sacrificed
      and @hidden_given_up == other.hidden_given_up
      and @plan == other.plan
      and (@doorways == other.doorways or @picture() == other.picture())
  }
}

// The one packet that a cell of the map is sent in.
pub spec fn Encoding.packet_for(self, x: Int, y: Int) -> [u8] { @sent.packet_for(x, y) }

// Each of these packets is one of the encoding's. Some may be left out, repeated or out of turn.
pub spec fn Encoding.has_all(self, heard: [List<u8>]) -> Bool {
  every bytes in heard { @packets.has(bytes) }
}

// Each cell has its value in `received` if its packet was heard, and is unknown if it wasn't.
pub spec fn Encoding.is_heard_as(self, map: Grid, heard: [List<u8>]) -> Bool {
  every y: Int {
    every x: Int {
      map.cell(x, y) == if heard.has(@packet_for(x, y)) { @received.cell(x, y) } else { :unknown }
    }
  }
}

// The number of free cells that were given up.
pub fn Encoding.sacrificed_area(self) -> Int {
  claim never panics
  claim result == @sacrificed.sum(strip => strip.width)

  @sacrificed.sum(strip => strip.width)
}

// The number of hidden cells that were sent as wall.
pub fn Encoding.hidden_area_given_up(self) -> Int {
  claim never panics
  claim result == @hidden_given_up.sum(strip => strip.width)

  @hidden_given_up.sum(strip => strip.width)
}

// Draws the map with x for sacrificed floor, + for hidden cells that were sent as wall, and o for
// the protected corridors and the floor of doorways.
pub fn Encoding.picture(self) -> Text {
  claim never panics

  floor = @plan.protected_floor()
  prove every rect in floor { @received.has_rect(rect) } by {
    grid.floor_is_on_map(@received, rect)
  }

  sacrifice.picture(@received, @sacrificed, @hidden_given_up, floor + @doorways)
}

pub fn encode(
  map: Grid,
  places: [Place],
  robot_width: Side,
  budget: Budget,
  depth: Side?,
  doorways: [Rect],
) -> Encoding fails BudgetTooSmall | PlaceError | DoorwayError {
  claim never panics except ["deep recursion", too_many_places]
  claim terminates
  claim if succeeds { result.keeps_promises_at(map, budget, depth) }
  claim if succeeds {
    receiver.decode(result.packets, map.cells.size) == result.received
  }

  claim if succeeds { result.reports_sacrifice(map) }
  claim if succeeds { keeps_doorways(map, result.received, doorways) }
  claim if succeeds {
    route_plan.keeps_connections(map, result.received, robot_width, places)
  }

  claim if succeeds { result.plan.has_true_routes(robot_width, places) }
  claim if succeeds { result.plan.has_true_groups(map, robot_width, places) }
  claim if succeeds { result.plan.lists_groups_once() }
  claim (fails PlaceError) == not are_valid_places(map, places)
  claim (fails DoorwayError)
    == (are_valid_places(map, places) and not are_valid_doorways(map, doorways))
  claim if fails DoorwayError(problem) { is_first_bad_doorway(map, doorways, problem.index) }
  claim if fails BudgetTooSmall(:needs_packets(count)) { count > budget.packets }
  claim if fails BudgetTooSmall(:needs_packet_bytes(size)) { budget.packet_bytes < size <= 19 }

  // What the budget has to be, for the rules in proved.stet.
  spec least_bytes = packet.min_bytes(Layout.new(map.width, map.height))
  claim (fails BudgetTooSmall(:needs_packet_bytes(_)))
    == (are_valid_places(map, places)
      and are_valid_doorways(map, doorways)
      and budget.packet_bytes < least_bytes)
  claim if fails BudgetTooSmall(:needs_packet_bytes(size)) { size == least_bytes }
  claim if fails BudgetTooSmall(:needs_packets(count)) {
    tree = prepare(map, places, robot_width, depth, doorways).1
    count == tree.packets_needed(tree.last_stage, budget.packet_bytes)
  }

  check_places(map, places)
  check_doorways(map, doorways)
  check_packet_bytes(Layout.new(map.width, map.height), budget)

  (plan, tree) = prepare(map, places, robot_width, depth, doorways)
  sent = tree.packets(first_stage_that_fits(tree, budget), budget.packet_bytes)
  received = receiver.decode(sent.packets, map.cells.size) catch _ { never }
  proof receiver_gets_allowed_map(tree.survey, sent, received)
  proof only_floor_and_hidden_are_lost(tree.survey, received)
  proof plan_stays_free(tree.survey, plan, received)
  Encoding {
    packets: sent.packets,
    sacrificed: sacrifice.lost_strips(map, received, :free),
    hidden_given_up: if depth is none {
      []
    } else {
      sacrifice.lost_strips(map, received, :unknown)
    },
    received,
    plan,
    doorways,
    sent: proof_only(sent),
  }
}

// Finds the routes, and the stages of coarsening that leave them and the doorways open.
fn prepare(
  map: Grid,
  places: [Place],
  robot_width: Side,
  depth: Side?,
  doorways: [Rect],
) -> (RoutePlan, Quadtree) {
  proved require are_valid_places(map, places), are_valid_doorways(map, doorways)
  claim never panics except ["deep recursion", too_many_places]
  claim terminates
  claim result.1.survey.map == map and result.1.survey.depth == depth
  claim protects_plan(result.1.survey, result.0)
  claim every doorway in doorways { result.1.survey.protects_all(doorway) }
  claim result.0.is_free_in(map)
  claim result.0.has_true_routes(robot_width, places)
    and result.0.has_true_groups(map, robot_width, places)
    and result.0.lists_groups_once()
  claim every other: Grid {
    if result.0.is_free_in(other) {
      route_plan.keeps_connections(map, other, robot_width, places)
    }
  }

  var survey = Survey.new(map, depth, doorways)
  plan = routes.plan(Poses.new(survey, robot_width), places)
  protect(edit survey, plan.protected_floor())
  (plan, Quadtree.new(survey))
}

// For the claims of a caller that gives no depth.
pub spec fn Encoding.keeps_promises(self, map: Grid, budget: Budget) -> Bool {
  @keeps_promises_at(map, budget, none)
}

pub spec fn Encoding.keeps_promises_at(self, map: Grid, budget: Budget, depth: Side?) -> Bool {
  @packets.size <= budget.packets
    and (every bytes in @packets { bytes.size <= budget.packet_bytes })
    and sacrifice.loses_only_floor_and_hidden(map, @received, depth)
    and @plan.is_free_in(@received)
}

// The receiver has each cell of each doorway as the sender does.
pub spec fn keeps_doorways(map: Grid, received: Grid, doorways: [Rect]) -> Bool {
  every doorway in doorways {
    every y: Int {
      every x: Int {
        if doorway.has(x, y) { received.cell(x, y) == map.cell(x, y) }
      }
    }
  }
}

// One list has the floor that the receiver doesn't get, and the other has the unknown space.
pub spec fn Encoding.reports_sacrifice(self, map: Grid) -> Bool {
  reports_lost(@sacrificed, map, @received, :free)
    and reports_lost(@hidden_given_up, map, @received, :unknown)
}

// The strips cover just the lost cells of that kind, and their widths add up to the number of them.
spec fn reports_lost(strips: [Rect], map: Grid, received: Grid, kind: Cell) -> Bool {
  sacrifice.lists_lost(strips, map, received, kind)
    and (every strip in strips { sacrifice.is_strip(map, strip) })
    and strips.sum(strip => strip.width) == sacrifice.lost_area(map, received, kind)
}

fn protect(edit survey: Survey, floor: [Rect]) {
  proved require grid.is_floor(survey.map, floor)
  claim survey.map == old survey.map
    and survey.depth == old survey.depth
    and survey.layout == old survey.layout
  claim every rect in floor { survey.protects_all(rect) }
  claim every rect: Rect {
    if (old survey).protects_all(rect) { survey.protects_all(rect) }
  }

  claim never panics

  for rect in floor { survey.protect_floor(rect) }
}
