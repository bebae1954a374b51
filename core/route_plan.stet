// The places that a caller names, the plan that joins them, and what the plan promises.

import ./grid { Grid, Point, Rect, Side, is_floor }
import ./travel { can_travel }

// The robot is at a place when it covers the cell (x, y).
pub data Place { name: Text, x: Int, y: Int }

pub spec fn Place.cell(self) -> Point { Point { x: @x, y: @y } }

pub spec fn have_own_names(places: [Place]) -> Bool {
  every j in 0..places.size {
    every i in 0..j { places[i].name != places[j].name }
  }
}

// Places that the robot can travel between on the map are still connected on the other one.
pub spec fn keeps_connections(map: Grid, other: Grid, width: Side, places: [Place]) -> Bool {
  every from in places {
    every to in places {
      if can_travel(map, width, from.cell(), to.cell()) {
        can_travel(other, width, from.cell(), to.cell())
      }
    }
  }
}

// The corridor has the area that the robot sweeps on each straight leg, in order.
pub data Route { from: Text, to: Text, corridor: List<Rect> }

// The corridor alone takes the robot from one of its places to the other, whatever is around it.
pub spec fn Route.joins(self, width: Side, from: Place, to: Place) -> Bool {
  @from == from.name and @to == to.name and every other: Grid {
    if is_floor(other, @corridor) { can_travel(other, width, from.cell(), to.cell()) }
  }
}

pub data RoutePlan {
  // Each group has two or more places that the robot can travel between, in the order given. No
  // two groups are the same, but a place in a pinch may be in several.
  groups: List<List<Text>>,

  // The places from which it can't reach any other.
  cut_off: List<Text>,

  // Just enough routes to join each group.
  routes: List<Route>,

  // Where the robot stands to visit each place that has room for it.
  stops: List<Rect>,
}

// Returns all the floor that has to stay free. The rectangles may overlap.
pub fn RoutePlan.protected_floor(self) -> List<Rect> {
  claim every map: Grid { is_floor(map, result) == @is_free_in(map) }
  claim every stop in @stops { result.has(stop) }
  claim every route in @routes {
    every leg in route.corridor { result.has(leg) }
  }

  @stops + @routes.flat_map(route => route.corridor)
}

pub spec fn RoutePlan.is_free_in(self, map: Grid) -> Bool {
  is_floor(map, @stops) and every route in @routes { is_floor(map, route.corridor) }
}

// Two places share a group if the robot can travel between them, and not otherwise. A place is cut
// off if it can't get to any other.
pub spec fn RoutePlan.has_true_groups(self, map: Grid, width: Side, places: [Place]) -> Bool {
  (every i in 0..places.size {
    every j in 0..places.size {
      i == j
        or shares_group(@groups, places[i].name, places[j].name)
          == can_travel(map, width, places[i].cell(), places[j].cell())
    }
  })
    and every i in 0..places.size {
      @cut_off.has(places[i].name) == not any j in 0..places.size {
        j != i and can_travel(map, width, places[i].cell(), places[j].cell())
      }
    }
}

pub spec fn RoutePlan.lists_groups_once(self) -> Bool { @groups.all_distinct(group => group) }

pub spec fn shares_group<T: Exact>(groups: [List<T>], a: T, b: T) -> Bool {
  any group in groups { group.has(a) and group.has(b) }
}

pub spec fn RoutePlan.has_true_routes(self, width: Side, places: [Place]) -> Bool {
  every route in @routes {
    any from in places {
      any to in places { route.joins(width, from, to) }
    }
  }
}
