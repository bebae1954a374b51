// Why two places share a group just when the search joined them.

part of groups

spec fn are_rising(group: [Size], place_count: Int) -> Bool {
  (every place in group { place < place_count }) and every j in 0..group.size {
    every i in 0..j { group[i] < group[j] }
  }
}

// One of the first `count` stops is this place's, and has this label.
spec fn has_label(stops: [Stop], labels: [Size], count: Int, place: Int, label: Int) -> Bool {
  any i in 0..min(count, min(stops.size, labels.size)) {
    stops[i].place == place and labels[i] == label
  }
}

// Each label has just the places of its stops.
spec fn lists_places(places_of: Map<Size, List<Size>>, stops: [Stop], labels: [Size]) -> Bool {
  labels.size == stops.size
    and (every i in 0..stops.size {
      places_of.get(labels[i]) is some(group) and group.has(stops[i].place)
    })
    and every label, group in places_of {
      every place in group { has_label(stops, labels, stops.size, place, label) }
    }
}

// The members are different lists of two or more places. Each is some label's, and each label that
// has a position finds its own places there.
spec fn are_numbered(
  members: [List<Size>],
  group_of: Map<Size, Size>,
  places_of: Map<Size, List<Size>>,
) -> Bool {
  members.all_distinct(group => group)
    and (every label, at in group_of { at < members.size and places_of.get(label) == members[at] })
    and every at, group in members {
      group.size >= 2 and any label, _ in places_of { group_of.get(label) == at }
    }
}

// One of this place's stops is joined to the given stop.
pub spec fn is_joined_to(stops: [Stop], meetings: [Meeting], place: Int, stop: Int) -> Bool {
  any i in 0..stops.size {
    stops[i].place == place and root(meetings, i) == root(meetings, stop)
  }
}

// Each group is some stop's, and has just the places that the meetings join that stop to. A stop
// with no group is joined to no other place.
pub spec fn Groups.follow(self, stops: [Stop], meetings: [Meeting]) -> Bool {
  @of_stop.size == stops.size
    and (every group in 0..@members.size {
      any a in 0..stops.size { @of_stop[a] == group }
    })
    and (every a in 0..stops.size {
      if @of_stop[a] is some(group) {
        group < @members.size
          and every place in @members[group] { is_joined_to(stops, meetings, place, a) }
      }
    })
    and every a in 0..stops.size {
      every b in 0..stops.size {
        if root(meetings, a) == root(meetings, b) {
          @of_stop[a] == @of_stop[b]
            and if @of_stop[a] is some(group) {
              @members[group].has(stops[b].place)
            } else {
              stops[a].place == stops[b].place
            }
        }
      }
    }
}

proof fn groups_follow_labels(
  groups: Groups,
  group_of: Map<Size, Size>,
  places_of: Map<Size, List<Size>>,
  stops: [Stop],
  labels: [Size],
  meetings: [Meeting],
) {
  require are_labels(labels, meetings, stops.size), lists_places(places_of, stops, labels)
  require are_numbered(groups.members, group_of, places_of)
  require every label, places in places_of { group_of.has(label) == (places.size >= 2) }
  require groups.of_stop.size == stops.size
  require every i in 0..stops.size { groups.of_stop[i] == group_of.get(labels[i]) }
  claim groups.follow(stops, meetings)

  prove every label, places in places_of {
    if places.size > 0 { has_label(stops, labels, stops.size, places[0], label) }
  }
}

proof fn member_has_partner(groups: [List<Size>], place_count: Size, place: Size) {
  require every group in groups { are_rising(group, place_count) and group.size >= 2 }
  claim (any group in groups { group.has(place) })
    == any other in 0..place_count { other != place and shares_group(groups, place, other) }

  if groups.first_where(group => group.has(place)) is some(group) {
    spec other = if group[0] == place { group[1] } else { group[0] }
    prove other != place and other < place_count and shares_group(groups, place, other)
  }
}

proof fn names_keep_groups(places: [Place], groups: [List<Size>], names: [List<Text>]) {
  require have_own_names(places), names.size == groups.size
  require every g in 0..groups.size {
    names[g].size == groups[g].size and every k in 0..groups[g].size {
      groups[g][k] < places.size and names[g][k] == places[groups[g][k]].name
    }
  }

  claim every i in 0..places.size {
    every j in 0..places.size {
      shares_group(names, places[i].name, places[j].name) == shares_group(groups, i, j)
    }
  }

  claim every h in 0..groups.size {
    every g in 0..h { groups[g] == groups[h] or names[g] != names[h] }
  }
}
