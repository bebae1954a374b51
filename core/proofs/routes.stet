// Why the routes keep every connection, and why the groups are true.

part of routes

// ### Connections

// The robot fits at each stop, and there's a way between the two stops of each meeting.
spec fn is_open(map: Grid, width: Side, stops: [Stop], meetings: [Meeting]) -> Bool {
  (every stop in stops { fits(map, width, stop.pose) }) and every meeting in meetings {
    meeting.from.stop < stops.size
      and meeting.to.stop < stops.size
      and has_way(map, width, stops[meeting.from.stop].pose, stops[meeting.to.stop].pose)
  }
}

proof fn joined_stops_have_way(
  map: Grid,
  width: Side,
  stops: [Stop],
  meetings: [Meeting],
  a: Int,
  b: Int,
) {
  require is_open(map, width, stops, meetings), 0 <= a < stops.size, 0 <= b < stops.size
  require root(meetings, a) == root(meetings, b)
  decreases meetings.size
  claim has_way(map, width, stops[a].pose, stops[b].pose)

  if meetings.last() is some(last) {
    spec earlier = meetings[..meetings.size - 1]
    if root(earlier, a) == root(earlier, b) {
      joined_stops_have_way(map, width, stops, earlier, a, b)
    } else {
      spec is_forward = root(earlier, a) == root(earlier, last.from.stop)
      spec near = if is_forward { last.from.stop } else { last.to.stop }
      spec far = if is_forward { last.to.stop } else { last.from.stop }
      joined_stops_have_way(map, width, stops, earlier, a, near)
      joined_stops_have_way(map, width, stops, earlier, far, b)
      travel.way_reverses(map, width, stops[last.from.stop].pose, stops[last.to.stop].pose)
      travel.ways_join(map, width, stops[a].pose, stops[near].pose, stops[far].pose)
    }
  } else {
    travel.move_is_way(map, width, stops[a].pose, stops[a].pose)
  }
}

// The meetings join a stop of one place to a stop of the other.
spec fn are_joined(stops: [Stop], meetings: [Meeting], from: Int, to: Int) -> Bool {
  any a in 0..stops.size {
    any b in 0..stops.size {
      stops[a].place == from and stops[b].place == to and root(meetings, a) == root(meetings, b)
    }
  }
}

proof fn connected_places_are_joined(
  search: Search,
  stops: [Stop],
  places: [Place],
  from: Int,
  to: Int,
) {
  spec map = search.floor.map
  spec width = search.floor.robot_width

  require search.is_finished(stops), are_stops(map, width, stops, places, places.size)
  require 0 <= from < places.size,
    0 <= to < places.size,
    can_travel(map, width, places[from].cell(), places[to].cell())

  claim are_joined(stops, search.meetings, from, to)

  prove every start: Point {
    every end: Point {
      if covers(width, start, places[from].cell())
          and covers(width, end, places[to].cell())
          and has_way(map, width, start, end) {
        are_joined(stops, search.meetings, from, to)
      }
    }
  } by {
    way_joins_places(search, stops, from, to, start, end)
  }
}

proof fn way_joins_places(
  search: Search,
  stops: [Stop],
  from: Int,
  to: Int,
  start: Point,
  end: Point,
) {
  spec map = search.floor.map
  spec width = search.floor.robot_width

  require search.is_finished(stops), has_way(map, width, start, end)
  require reaches_stop(map, width, stops, from, start), reaches_stop(map, width, stops, to, end)

  claim are_joined(stops, search.meetings, from, to)

  prove every a in 0..stops.size {
    every b in 0..stops.size {
      if has_way(map, width, start, stops[a].pose) and has_way(map, width, end, stops[b].pose) {
        root(search.meetings, a) == root(search.meetings, b)
      }
    }
  } by {
    travel.way_reverses(map, width, start, stops[a].pose)
    travel.ways_join(map, width, stops[a].pose, start, end)
    connected_stops_are_joined(search, stops, a, b)
  }
}

proof fn joined_places_are_connected(
  map: Grid,
  width: Side,
  stops: [Stop],
  meetings: [Meeting],
  places: [Place],
  from: Int,
  to: Int,
) {
  require is_open(map, width, stops, meetings),
    are_joined(stops, meetings, from, to),
    0 <= from < places.size,
    0 <= to < places.size
  require every stop in stops {
    stop.place < places.size and covers(width, stop.pose, places[stop.place].cell())
  }

  claim can_travel(map, width, places[from].cell(), places[to].cell())

  prove every a in 0..stops.size {
    every b in 0..stops.size {
      if stops[a].place == from
          and stops[b].place == to
          and root(meetings, a) == root(meetings, b) {
        can_travel(map, width, places[from].cell(), places[to].cell())
      }
    }
  } by {
    joined_stops_have_way(map, width, stops, meetings, a, b)
  }
}

proof fn connections_are_kept(
  search: Search,
  needed: [Meeting],
  stops: [Stop],
  places: [Place],
  other: Grid,
) {
  spec map = search.floor.map
  spec width = search.floor.robot_width

  require search.is_finished(stops), are_stops(map, width, stops, places, places.size)
  require keeps_joined(needed, search.meetings, stops), is_open(other, width, stops, needed)

  claim keeps_connections(map, other, width, places)

  prove every from in 0..places.size {
    every to in 0..places.size {
      if can_travel(map, width, places[from].cell(), places[to].cell()) {
        can_travel(other, width, places[from].cell(), places[to].cell())
      }
    }
  } by {
    connected_places_are_joined(search, stops, places, from, to)
    joined_places_are_connected(other, width, stops, needed, places, from, to)
  }
}

// ### Groups

spec fn are_rising(group: [Size], place_count: Int) -> Bool {
  (every place in group { place < place_count }) and every j in 0..group.size {
    every i in 0..j { group[i] < group[j] }
  }
}

// One of the first `count` stops is this place's, and has this label.
spec fn has_label(stops: [Stop], labels: [Size], count: Int, place: Int, label: Int) -> Bool {
  any i in 0..min(count, min(stops.size, labels.size)) {
    stops[i].place == place and labels[i] == label
  }
}

// Each label has just the places of its stops.
spec fn lists_places(places_of: Map<Size, List<Size>>, stops: [Stop], labels: [Size]) -> Bool {
  labels.size == stops.size
    and (every i in 0..stops.size {
      places_of.get(labels[i]) is some(group) and group.has(stops[i].place)
    })
    and every label, group in places_of {
      every place in group { has_label(stops, labels, stops.size, place, label) }
    }
}

proof fn groups_follow_labels(
  groups: [List<Size>],
  places_of: Map<Size, List<Size>>,
  stops: [Stop],
  labels: [Size],
  meetings: [Meeting],
  place_count: Size,
) {
  require are_labels(labels, meetings, stops.size), lists_places(places_of, stops, labels)
  require every group: List<Size> {
    groups.has(group) == (group.size >= 2 and places_of.values().has(group))
  }

  claim every from in 0..place_count {
    every to in 0..place_count {
      from == to or shares_group(groups, from, to) == are_joined(stops, meetings, from, to)
    }
  } by {
    prove shares_group(places_of.values(), from, to) == are_joined(stops, meetings, from, to)
  }
}

proof fn member_has_partner(groups: [List<Size>], place_count: Size, place: Size) {
  require every group in groups { are_rising(group, place_count) and group.size >= 2 }
  claim (any group in groups { group.has(place) })
    == any other in 0..place_count { other != place and shares_group(groups, place, other) }

  if groups.first_where(group => group.has(place)) is some(group) {
    spec other = if group[0] == place { group[1] } else { group[0] }
    prove other != place and other < place_count and shares_group(groups, place, other)
  }
}

proof fn groups_are_true(
  search: Search,
  needed: [Meeting],
  stops: [Stop],
  places: [Place],
  groups: [List<Size>],
) {
  spec map = search.floor.map
  spec width = search.floor.robot_width

  require search.is_finished(stops),
    are_stops(map, width, stops, places, places.size),
    keeps_joined(needed, search.meetings, stops),
    is_open(map, width, stops, needed)
  require every from in 0..places.size {
    every to in 0..places.size {
      from == to or shares_group(groups, from, to) == are_joined(stops, search.meetings, from, to)
    }
  }

  claim every from in 0..places.size {
    every to in 0..places.size {
      from == to
        or shares_group(groups, from, to)
          == can_travel(map, width, places[from].cell(), places[to].cell())
    }
  } by {
    if are_joined(stops, search.meetings, from, to) {
      joined_places_are_connected(map, width, stops, needed, places, from, to)
    } else if can_travel(map, width, places[from].cell(), places[to].cell()) {
      connected_places_are_joined(search, stops, places, from, to)
    }
  }
}

proof fn names_keep_groups(places: [Place], groups: [List<Size>], names: [List<Text>]) {
  require have_own_names(places), names.size == groups.size
  require every g in 0..groups.size {
    names[g].size == groups[g].size and every k in 0..groups[g].size {
      groups[g][k] < places.size and names[g][k] == places[groups[g][k]].name
    }
  }

  claim every i in 0..places.size {
    every j in 0..places.size {
      shares_group(names, places[i].name, places[j].name) == shares_group(groups, i, j)
    }
  }

  claim every h in 0..groups.size {
    every g in 0..h { groups[g] == groups[h] or names[g] != names[h] }
  }
}
