// Why the routes keep every connection, and why the groups are true.

part of routes

// ### Connections

// The robot fits at each stop, and there's a way between the two stops of each meeting.
spec fn is_open(map: Grid, width: Side, stops: [Stop], meetings: [Meeting]) -> Bool {
  (every stop in stops { fits(map, width, stop.pose) }) and every meeting in meetings {
    meeting.from.stop < stops.size
      and meeting.to.stop < stops.size
      and has_way(map, width, stops[meeting.from.stop].pose, stops[meeting.to.stop].pose)
  }
}

proof fn joined_stops_have_way(
  map: Grid,
  width: Side,
  stops: [Stop],
  meetings: [Meeting],
  a: Int,
  b: Int,
) {
  require is_open(map, width, stops, meetings), 0 <= a < stops.size, 0 <= b < stops.size
  require root(meetings, a) == root(meetings, b)
  decreases meetings.size
  claim has_way(map, width, stops[a].pose, stops[b].pose)

  if meetings.last() is some(last) {
    spec earlier = meetings[..meetings.size - 1]
    if root(earlier, a) == root(earlier, b) {
      joined_stops_have_way(map, width, stops, earlier, a, b)
    } else {
      spec is_forward = root(earlier, a) == root(earlier, last.from.stop)
      spec near = if is_forward { last.from.stop } else { last.to.stop }
      spec far = if is_forward { last.to.stop } else { last.from.stop }
      joined_stops_have_way(map, width, stops, earlier, a, near)
      joined_stops_have_way(map, width, stops, earlier, far, b)
      travel.way_reverses(map, width, stops[last.from.stop].pose, stops[last.to.stop].pose)
      travel.ways_join(map, width, stops[a].pose, stops[near].pose, stops[far].pose)
    }
  } else {
    travel.move_is_way(map, width, stops[a].pose, stops[a].pose)
  }
}

proof fn connected_places_are_joined(
  search: Search,
  stops: [Stop],
  places: [Place],
  from: Int,
  to: Int,
) {
  spec map = search.poses.map
  spec width = search.poses.robot_width

  require search.is_finished(stops), are_stops(map, width, stops, places, places.size)
  require 0 <= from < places.size,
    0 <= to < places.size,
    can_travel(map, width, places[from].cell(), places[to].cell())

  claim are_joined(stops, search.meetings, from, to)

  prove every start: Point {
    every end: Point {
      if covers(width, start, places[from].cell())
          and covers(width, end, places[to].cell())
          and has_way(map, width, start, end) {
        are_joined(stops, search.meetings, from, to)
      }
    }
  } by {
    way_joins_places(search, stops, from, to, start, end)
  }
}

proof fn way_joins_places(
  search: Search,
  stops: [Stop],
  from: Int,
  to: Int,
  start: Point,
  end: Point,
) {
  spec map = search.poses.map
  spec width = search.poses.robot_width

  require search.is_finished(stops), has_way(map, width, start, end)
  require reaches_stop(map, width, stops, from, start), reaches_stop(map, width, stops, to, end)

  claim are_joined(stops, search.meetings, from, to)

  prove every a in 0..stops.size {
    every b in 0..stops.size {
      if has_way(map, width, start, stops[a].pose) and has_way(map, width, end, stops[b].pose) {
        root(search.meetings, a) == root(search.meetings, b)
      }
    }
  } by {
    travel.way_reverses(map, width, start, stops[a].pose)
    travel.ways_join(map, width, stops[a].pose, start, end)
    connected_stops_are_joined(search, stops, a, b)
  }
}

proof fn joined_places_are_connected(
  map: Grid,
  width: Side,
  stops: [Stop],
  meetings: [Meeting],
  places: [Place],
  from: Int,
  to: Int,
) {
  require is_open(map, width, stops, meetings),
    are_joined(stops, meetings, from, to),
    0 <= from < places.size,
    0 <= to < places.size
  require every stop in stops {
    stop.place < places.size and covers(width, stop.pose, places[stop.place].cell())
  }

  claim can_travel(map, width, places[from].cell(), places[to].cell())

  prove every a in 0..stops.size {
    every b in 0..stops.size {
      if stops[a].place == from
          and stops[b].place == to
          and root(meetings, a) == root(meetings, b) {
        can_travel(map, width, places[from].cell(), places[to].cell())
      }
    }
  } by {
    joined_stops_have_way(map, width, stops, meetings, a, b)
  }
}

proof fn connections_are_kept(
  search: Search,
  needed: [Meeting],
  stops: [Stop],
  places: [Place],
  other: Grid,
) {
  spec map = search.poses.map
  spec width = search.poses.robot_width

  require search.is_finished(stops), are_stops(map, width, stops, places, places.size)
  require keeps_joined(needed, search.meetings, stops), is_open(other, width, stops, needed)

  claim keeps_connections(map, other, width, places)

  prove every from in 0..places.size {
    every to in 0..places.size {
      if can_travel(map, width, places[from].cell(), places[to].cell()) {
        can_travel(other, width, places[from].cell(), places[to].cell())
      }
    }
  } by {
    connected_places_are_joined(search, stops, places, from, to)
    joined_places_are_connected(other, width, stops, needed, places, from, to)
  }
}

// ### Groups

proof fn groups_are_true(
  search: Search,
  needed: [Meeting],
  stops: [Stop],
  places: [Place],
  groups: [List<Size>],
) {
  spec map = search.poses.map
  spec width = search.poses.robot_width

  require search.is_finished(stops),
    are_stops(map, width, stops, places, places.size),
    keeps_joined(needed, search.meetings, stops),
    is_open(map, width, stops, needed)
  require every from in 0..places.size {
    every to in 0..places.size {
      from == to or shares_group(groups, from, to) == are_joined(stops, search.meetings, from, to)
    }
  }

  claim every from in 0..places.size {
    every to in 0..places.size {
      from == to
        or shares_group(groups, from, to)
          == can_travel(map, width, places[from].cell(), places[to].cell())
    }
  } by {
    if are_joined(stops, search.meetings, from, to) {
      joined_places_are_connected(map, width, stops, needed, places, from, to)
    } else if can_travel(map, width, places[from].cell(), places[to].cell()) {
      connected_places_are_joined(search, stops, places, from, to)
    }
  }
}
