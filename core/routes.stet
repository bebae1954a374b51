// Finds routes that join named places, wherever a robot can travel between them.

part pruning, proofs/pruning, proofs/routes

import graph { UnionFind }
import ./search {
  Meeting, Search, are_between, are_labels, connected_stops_are_joined, joined_stop_has_meeting,
  meetings_join_their_stops, root,
}
import ./corridors { corridor, swept }
import ./grid { Grid, Point, Rect, Side, is_floor }
import ./poses { Poses, max_toll, no_room }
import ./route_plan { Place, Route, RoutePlan, have_own_names, keeps_connections, shares_group }
import ./stops { Stop, are_stops, max_stops, reaches_stop, stops_of, too_many_places }
import ./travel { can_travel, covers, fits, has_way, is_move, is_on_a_map, is_path }

pub fn plan(take floor: Poses, places: [Place]) -> RoutePlan {
  spec map = old floor.map
  spec width = old floor.robot_width
  proved require floor.shows_room(), poses.are_tolls(floor.tolls)
  proved require every place in places { floor.map.has(place.x, place.y) }
  proved require have_own_names(places)
  claim result.is_free_in(map)
  claim every other: Grid {
    if result.is_free_in(other) { keeps_connections(map, other, width, places) }
  }

  claim result.has_true_routes(width, places)
  claim result.has_true_groups(map, width, places)
  claim result.lists_groups_once()
  claim never panics except [too_many_places]
  claim terminates

  stops = stops_of(floor, places)
  search = Search.run(floor, stops)
  labels = search.labels(stops)
  places_of = places_by_label(stops, labels, proof_only(places.size))
  meetings = needed_meetings(search.meetings, stops, labels, places_of)
  routes = meetings.map(meeting => route_through(meeting, search, stops, places))
  footprints = stops.map(stop => swept(search.floor.robot_width, stop.pose, stop.pose))
  prove every other: Grid {
    if is_floor(other, footprints) and every route in routes { is_floor(other, route.corridor) } {
      keeps_connections(map, other, width, places)
    }
  } by {
    prove every i in 0..meetings.size { is_floor(other, routes[i].corridor) }
    prove every i in 0..stops.size { other.is_free(footprints[i]) }
    connections_are_kept(search, meetings, stops, places, other)
  }

  prove every i in 0..meetings.size { is_floor(map, routes[i].corridor) }
  prove is_open(map, width, stops, meetings)
  groups = groups_of(places_of)
  proof groups_follow_labels(groups, places_of, stops, labels, search.meetings, places.size)
  proof groups_are_true(search, meetings, stops, places, groups)
  names = groups.map(group => group.map(index => places[index].name))
  proof names_keep_groups(places, groups, names)
  RoutePlan { groups: names, cut_off: names_in_no_group(places, groups), routes, stops: footprints }
}

fn route_through(meeting: Meeting, search: Search, stops: [Stop], places: [Place]) -> Route {
  spec width = search.floor.robot_width
  proved require search.is_finished(stops),
    search.is_meeting(meeting),
    are_stops(search.floor.map, width, stops, places, places.size)
  claim never panics
  claim terminates
  claim is_floor(search.floor.map, result.corridor)
  claim every other: Grid {
    if is_floor(other, result.corridor) {
      has_way(other, width, stops[meeting.from.stop].pose, stops[meeting.to.stop].pose)
    }
  }

  claim any from in places {
    any to in places { result.joins(width, from, to) }
  }

  from = stops[meeting.from.stop]
  to = stops[meeting.to.stop]
  way = search.way_through(meeting, proof_only(stops))
  route = Route {
    from: places[from.place].name,
    to: places[to.place].name,
    corridor: corridor(way, search.floor.robot_width, search.floor.map),
  }

  prove every other: Grid {
    if is_floor(other, route.corridor) {
      can_travel(other, width, places[from.place].cell(), places[to.place].cell())
    }
  }

  route
}

fn names_in_no_group(places: [Place], groups: [List<Size>]) -> List<Text> {
  proved require have_own_names(places),
    every group in groups { are_rising(group, places.size) and group.size >= 2 }
  claim never panics
  claim every i in 0..places.size {
    result.has(places[i].name)
      == not any j in 0..places.size { j != i and shares_group(groups, i, j) }
  }

  var is_connected = List.filled(places.size, false)
  for done, group in groups {
    invariant every i in 0..places.size {
      is_connected[i] == any earlier in groups[..done] { earlier.has(i) }
    }

    spec before = is_connected
    for at, index in group {
      invariant every i in 0..places.size { is_connected[i] == (before[i] or group[..at].has(i)) }

      is_connected[index] = true
    }
  }

  prove every i in 0..places.size {
    is_connected[i] == any j in 0..places.size { j != i and shares_group(groups, i, j) }
  } by {
    member_has_partner(groups, places.size, i)
  }

  var names = List<Text>()
  for index, place in places {
    invariant every i in 0..places.size {
      names.has(places[i].name) == (i < index and not is_connected[i])
    }

    if not is_connected[index] { names.push(place.name) }
  }

  names
}

// Returns the places of each set of stops that have the same label.
fn places_by_label(
  stops: [Stop],
  labels: [Size],
  place_count: ProofOnly<Size>,
) -> Map<Size, List<Size>> {
  proved require labels.size == stops.size, stops.size <= max_stops
  proved require every stop in stops { stop.place < place_count }
  proved require every j in 0..stops.size {
    every i in 0..j { stops[i].place <= stops[j].place }
  }

  claim never panics
  claim lists_places(result, stops, labels)
  claim every _, group in result { are_rising(group, place_count) }

  var groups = Map<Size, List<Size>>()
  for index, stop in stops {
    invariant groups.size <= index
    invariant every i in 0..index {
      groups.get(labels[i]) is some(group) and group.has(stops[i].place)
    }

    invariant every label, group in groups {
      are_rising(group, place_count)
        and group.size <= index
        and every place in group { has_label(stops, labels, index, place, label) }
    }

    edit group = groups.get_or_insert(labels[index], [])
    prove every place in group { place <= stop.place }
    if group.last() != stop.place { group.push(stop.place) }
  }

  groups
}

// Returns each list of two or more places, once.
fn groups_of(places_of: Map<Size, List<Size>>) -> List<List<Size>> {
  claim never panics
  claim result.all_distinct(group => group)
  claim every group: List<Size> {
    result.has(group) == (group.size >= 2 and places_of.values().has(group))
  }

  Set.of(places_of.values().filter(group => group.size >= 2)).keys()
}
