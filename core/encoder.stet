// Fits a map into a radio's budget.

import ./grid { Grid, Side }
import ./packet
import ./poses { Poses }
import ./quadtree { Quadtree }
import ./routes { Place, RoutePlan }
import ./squares { Layout }
import ./survey { Survey }

// The most that may be sent: this many packets, each of up to this many bytes.
pub data Budget { packets: Size, packet_bytes: Size }

// Each case has the least that would do.
pub type BudgetTooSmall = needs_packets(Int) | needs_packet_bytes(Int)

pub BudgetTooSmall is Shown {
  fn text(self) -> Text {
    match self {
      :needs_packets(count) =>
        "the budget is too small: this map needs {count.with_noun("packet", "packets")}"
      :needs_packet_bytes(size) => "the budget is too small: this map needs packets of {size} bytes"
    }
  }
}

pub type PlaceError = off_map(Text) | same_name(Text)

pub PlaceError is Shown {
  fn text(self) -> Text {
    match self {
      :off_map(name) => "the place {name} is off the map"
      :same_name(name) => "there's more than one place named {name}"
    }
  }
}

pub data Encoding { packets: List<List<u8>>, plan: RoutePlan }

pub fn encode(map: Grid, places: [Place], robot_width: Side, budget: Budget) -> Encoding
    fails BudgetTooSmall | PlaceError {
  check_places(map, places)
  min_bytes = packet.min_bytes(Layout.new(map.width, map.height))
  if budget.packet_bytes < min_bytes { fail BudgetTooSmall.needs_packet_bytes(min_bytes) }

  var survey = Survey.new(map)
  plan = routes.plan(Poses.new(survey, robot_width), places)
  for floor in plan.protected_floor() { survey.protect(floor) }

  tree = Quadtree.new(survey)
  Encoding { packets: tree.packets(first_stage_that_fits(tree, budget), budget.packet_bytes), plan }
}

fn check_places(map: Grid, places: [Place]) fails PlaceError {
  var names = Set<Text>()
  for place in places {
    if not map.has(place.x, place.y) { fail :off_map(place.name) }
    if names.has(place.name) { fail :same_name(place.name) }
    names.add(place.name)
  }
}

fn first_stage_that_fits(tree: Quadtree, budget: Budget) -> Size fails BudgetTooSmall {
  if tree.packet_count(0, budget.packet_bytes) <= budget.packets { return 0 }
  fewest = tree.packet_count(tree.last_stage, budget.packet_bytes)
  if fewest > budget.packets { fail :needs_packets(fewest) }

  var too_large = 0, fits = tree.last_stage
  while fits - too_large > 1 {
    stage = (too_large + fits) / 2
    if tree.packet_count(stage, budget.packet_bytes) <= budget.packets {
      fits = stage
    } else {
      too_large = stage
    }
  }

  fits
}
