// Fits a map into a radio's budget.

import ./grid { Grid, Rect, Side }
import ./packet
import ./poses { Poses }
import ./promises
import ./quadtree { Quadtree }
import ./receiver
import ./routes { Place, RoutePlan }
import ./sacrifice
import ./squares { Layout }
import ./survey { Survey }

// The most that may be sent: this many packets, each of up to this many bytes.
pub data Budget { packets: Size, packet_bytes: Size }

// Each case has the least that would do.
pub type BudgetTooSmall = needs_packets(Int) | needs_packet_bytes(Int)

pub BudgetTooSmall is Shown {
  fn text(self) -> Text {
    match self {
      :needs_packets(count) =>
        "the budget is too small: this map needs {count.with_noun("packet", "packets")}"
      :needs_packet_bytes(size) => "the budget is too small: this map needs packets of {size} bytes"
    }
  }
}

pub type PlaceError = off_map(Text) | same_name(Text)

pub PlaceError is Shown {
  fn text(self) -> Text {
    match self {
      :off_map(name) => "the place {name} is off the map"
      :same_name(name) => "there's more than one place named {name}"
    }
  }
}

pub type Encoding {
  pub readonly packets: List<List<u8>>,

  // The map that a receiver has once every packet has arrived.
  pub readonly received: Grid,

  // The floor that was given up, as strips one cell high that don't overlap.
  pub readonly sacrificed: List<Rect>,
  pub readonly plan: RoutePlan,
}

// The number of free cells that were given up.
pub fn Encoding.sacrificed_area(self) -> Int {
  claim result == @sacrificed.sum(strip => strip.width)

  @sacrificed.sum(strip => strip.width)
}

// Draws the map with x for sacrificed floor, and o for the protected corridors.
pub fn Encoding.picture(self) -> Text {
  sacrifice.picture(@received, @sacrificed, @plan.protected_floor())
}

pub fn encode(map: Grid, places: [Place], robot_width: Side, budget: Budget) -> Encoding
    fails BudgetTooSmall | PlaceError {
  claim if succeeds { result.keeps_promises(map, budget) }
  claim if succeeds { receiver.decode(result.packets) == result.received }
  claim if succeeds { result.reports_sacrifice(map) }

  check_places(map, places)
  min_bytes = packet.min_bytes(Layout.new(map.width, map.height))
  if budget.packet_bytes < min_bytes { fail BudgetTooSmall.needs_packet_bytes(min_bytes) }

  var survey = Survey.new(map)
  plan = routes.plan(Poses.new(survey, robot_width), places)
  for floor in plan.protected_floor() { survey.protect(floor) }

  tree = Quadtree.new(survey)
  packets = tree.packets(first_stage_that_fits(tree, budget), budget.packet_bytes)
  received = receiver.decode(packets) catch e { panic("a receiver would refuse our packets: {e}") }
  encoding = Encoding { packets, sacrificed: sacrifice.lost_floor(map, received), received, plan }

  // A robot will drive by this map, so a bug above has to end in a panic and not in a collision.
  if not encoding.check(map, budget) { panic("the encoding breaks a promise") }
  encoding
}

pub spec fn Encoding.keeps_promises(self, map: Grid, budget: Budget) -> Bool {
  @packets.size <= budget.packets
    and (every bytes in @packets { bytes.size <= budget.packet_bytes })
    and promises.loses_only_floor(map, @received)
    and every route in @plan.routes {
      every leg in route.corridor { promises.is_free(@received, leg) }
    }
}

// The strips cover just the floor that the receiver doesn't get, and their widths add up to its
// area.
pub spec fn Encoding.reports_sacrifice(self, map: Grid) -> Bool {
  sacrifice.lists_lost_floor(@sacrificed, map, @received)
    and (every strip in @sacrificed { sacrifice.is_strip(map, strip) })
    and @sacrificed.sum(strip => strip.width) == sacrifice.lost_area(map, @received)
}

fn Encoding.check(self, map: Grid, budget: Budget) -> Bool {
  claim result == @keeps_promises(map, budget)

  @packets.size <= budget.packets
    and @packets.all(bytes => bytes.size <= budget.packet_bytes)
    and promises.check_cells(map, @received)
    and @plan.routes.all(route => route.corridor.all(leg => promises.check_free(@received, leg)))
}

fn check_places(map: Grid, places: [Place]) fails PlaceError {
  var names = Set<Text>()
  for place in places {
    if not map.has(place.x, place.y) { fail :off_map(place.name) }
    if names.has(place.name) { fail :same_name(place.name) }
    names.add(place.name)
  }
}

fn first_stage_that_fits(tree: Quadtree, budget: Budget) -> Size fails BudgetTooSmall {
  if tree.packet_count(0, budget.packet_bytes) <= budget.packets { return 0 }
  fewest = tree.packet_count(tree.last_stage, budget.packet_bytes)
  if fewest > budget.packets { fail :needs_packets(fewest) }

  var too_large = 0, fits = tree.last_stage
  while fits - too_large > 1 {
    stage = (too_large + fits) / 2
    if tree.packet_count(stage, budget.packet_bytes) <= budget.packets {
      fits = stage
    } else {
      too_large = stage
    }
  }

  fits
}
