// Finds routes that join named places, wherever a robot can travel between them.
//
// The search joins the places' stops, and so sorts the places into groups. Each of its meetings
// that a group needs becomes a route.

part proofs/routes

import ./corridors { corridor, swept }
import ./grid { Grid, Point, Side, is_floor }
import ./groups { Groups }
import ./poses { Poses, are_tolls }
import ./pruning { keeps_joined, needed_meetings }
import ./route_plan { Place, Route, RoutePlan, have_own_names, keeps_connections, shares_group }
import ./search { Meeting, Search, are_joined, connected_stops_are_joined, root }
import ./stops { Stop, are_stops, reaches_stop, stops_of, too_many_places }
import ./travel { can_travel, covers, fits, has_way }

pub fn plan(take poses: Poses, places: [Place]) -> RoutePlan {
  spec map = old poses.map
  spec width = old poses.robot_width
  proved require poses.shows_room(), are_tolls(poses.tolls)
  proved require every place in places { poses.map.has(place.x, place.y) }
  proved require have_own_names(places)
  claim result.is_free_in(map)
  claim every other: Grid {
    if result.is_free_in(other) { keeps_connections(map, other, width, places) }
  }

  claim result.has_true_routes(width, places)
  claim result.has_true_groups(map, width, places)
  claim result.lists_groups_once()
  claim never panics except [too_many_places]
  claim terminates

  stops = stops_of(poses, places)
  search = Search.run(poses, stops)
  groups = Groups.new(search, stops, proof_only(places.size))
  meetings = needed_meetings(search.meetings, stops, groups)
  routes = meetings.map(meeting => route_through(meeting, search, stops, places))
  footprints = stops.map(stop => swept(search.poses.robot_width, stop.pose, stop.pose))
  prove every other: Grid {
    if is_floor(other, footprints) and every route in routes { is_floor(other, route.corridor) } {
      keeps_connections(map, other, width, places)
    }
  } by {
    prove every i in 0..meetings.size { is_floor(other, routes[i].corridor) }
    prove every i in 0..stops.size { other.is_free(footprints[i]) }
    connections_are_kept(search, meetings, stops, places, other)
  }

  prove every i in 0..meetings.size { is_floor(map, routes[i].corridor) }
  prove is_open(map, width, stops, meetings)
  proof groups_are_true(search, meetings, stops, places, groups.members)
  RoutePlan {
    groups: groups.names(places),
    cut_off: groups.cut_off(places),
    routes,
    stops: footprints,
  }
}

fn route_through(meeting: Meeting, search: Search, stops: [Stop], places: [Place]) -> Route {
  spec width = search.poses.robot_width
  proved require search.is_finished(stops),
    search.is_meeting(meeting),
    are_stops(search.poses.map, width, stops, places, places.size)
  claim never panics
  claim terminates
  claim is_floor(search.poses.map, result.corridor)
  claim every other: Grid {
    if is_floor(other, result.corridor) {
      has_way(other, width, stops[meeting.from.stop].pose, stops[meeting.to.stop].pose)
    }
  }

  claim any from in places {
    any to in places { result.joins(width, from, to) }
  }

  from = stops[meeting.from.stop]
  to = stops[meeting.to.stop]
  way = search.way_through(meeting, proof_only(stops))
  route = Route {
    from: places[from.place].name,
    to: places[to.place].name,
    corridor: corridor(way, search.poses.robot_width, search.poses.map),
  }

  prove every other: Grid {
    if is_floor(other, route.corridor) {
      can_travel(other, width, places[from.place].cell(), places[to.place].cell())
    }
  }

  route
}
