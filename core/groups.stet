// Sorts the places into groups that the robot can travel between.
//
// The places of a set of joined stops are a group if there are two or more of them. Sets on both
// sides of a pinch can have the same places, and then they're one group.

part proofs/groups

import ./route_plan { Place, have_own_names, shares_group }
import ./search { Meeting, Search, are_joined, are_labels, root }
import ./stops { Stop, are_in_order, max_stops }

pub type Groups {
  // The places of each group, by their positions in the list of places.
  pub readonly members: List<List<Size>>,

  // Each stop's group, by its position in `members`. It's none if the stop leads to no other place.
  pub readonly of_stop: List<Size?>,
  pub readonly place_count: ProofOnly<Size>,
}
  claim every group in @members { group.size >= 2 and are_rising(group, @place_count) }
  claim @members.all_distinct(group => group)

pub fn Groups.new(search: Search, stops: [Stop], place_count: ProofOnly<Size>) -> Groups {
  proved require search.is_finished(stops), stops.size <= max_stops
  proved require are_in_order(stops, place_count)
  claim never panics
  claim result.place_count == place_count and result.follow(stops, search.meetings)
  claim every from in 0..place_count {
    every to in 0..place_count {
      from == to
        or shares_group(result.members, from, to) == are_joined(stops, search.meetings, from, to)
    }
  }

  labels = search.labels(stops)
  places_of = places_by_label(stops, labels, place_count)
  Numbering { members, group_of } = number_groups(places_of)
  of_stop = labels.map(label => group_of.get(label))
  groups = Groups { members, of_stop, place_count }
  proof groups_follow_labels(groups, group_of, places_of, stops, labels, search.meetings)
  groups
}

// Returns the places of each set of joined stops, by the label that those stops share.
fn places_by_label(
  stops: [Stop],
  labels: [Size],
  place_count: ProofOnly<Size>,
) -> Map<Size, List<Size>> {
  proved require labels.size == stops.size, stops.size <= max_stops
  proved require are_in_order(stops, place_count)
  claim never panics
  claim lists_places(result, stops, labels)
  claim every _, group in result { are_rising(group, place_count) }

  var places_of = Map<Size, List<Size>>()
  for index, stop in stops {
    invariant places_of.size <= index
    invariant every i in 0..index {
      places_of.get(labels[i]) is some(group) and group.has(stops[i].place)
    }

    invariant every label, group in places_of {
      are_rising(group, place_count)
        and group.size <= index
        and every place in group { has_label(stops, labels, index, place, label) }
    }

    edit group = places_of.get_or_insert(labels[index], [])
    prove every place in group { place <= stop.place }
    if group.last() != stop.place { group.push(stop.place) }
  }

  places_of
}

// The groups' places, and the position in that list for each label that has a group.
type Numbering { members: List<List<Size>>, group_of: Map<Size, Size> }

fn number_groups(places_of: Map<Size, List<Size>>) -> Numbering {
  claim never panics
  claim are_numbered(result.members, result.group_of, places_of)
  claim every label, places in places_of { result.group_of.has(label) == (places.size >= 2) }

  var members = List<List<Size>>(), group_of = Map<Size, Size>()
  var positions = Map<List<Size>, Size>()
  for label, places in places_of {
    invariant are_numbered(members, group_of, places_of)
    invariant every done, listed in places_of {
      group_of.has(done) == (listed.size >= 2 and not _rest.has(done))
    }

    invariant every group, at in positions { at < members.size and members[at] == group }
    invariant every group in members { positions.has(group) }

    if places.size < 2 { continue }
    at = positions.get_or_insert(places, members.size)
    if at == members.size { members.push(places) }
    group_of[label] = at
  }

  Numbering { members, group_of }
}

// Returns the names of each group's places.
pub fn Groups.names(self, places: [Place]) -> List<List<Text>> {
  proved require have_own_names(places), places.size == @place_count
  claim never panics
  claim result.all_distinct(group => group)
  claim every i in 0..places.size {
    every j in 0..places.size {
      shares_group(result, places[i].name, places[j].name) == shares_group(@members, i, j)
    }
  }

  names = @members.map(group => group.map(index => places[index].name))
  proof names_keep_groups(places, @members, names)
  names
}

// Returns the names of the places that are in no group.
pub fn Groups.cut_off(self, places: [Place]) -> List<Text> {
  proved require have_own_names(places), places.size == @place_count
  claim never panics
  claim every i in 0..places.size {
    result.has(places[i].name)
      == not any j in 0..places.size { j != i and shares_group(@members, i, j) }
  }

  var is_connected = List.filled(places.size, false)
  for done, group in @members {
    invariant every i in 0..places.size {
      is_connected[i] == any earlier in @members[..done] { earlier.has(i) }
    }

    spec before = is_connected
    for at, index in group {
      invariant every i in 0..places.size { is_connected[i] == (before[i] or group[..at].has(i)) }

      is_connected[index] = true
    }
  }

  prove every i in 0..places.size {
    is_connected[i] == any j in 0..places.size { j != i and shares_group(@members, i, j) }
  } by {
    member_has_partner(@members, places.size, i)
  }

  var names = List<Text>()
  for index, place in places {
    invariant every i in 0..places.size {
      names.has(places[i].name) == (i < index and not is_connected[i])
    }

    if not is_connected[index] { names.push(place.name) }
  }

  names
}
