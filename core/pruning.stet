// Chooses which of the search's meetings become routes.
//
// The meetings join each set of connected stops into a tree. But a place in a pinch has several
// stops, and its group only has to reach one. So each tree is cut back until every branch ends at a
// place that no other leads to.

part of routes

// Returns just enough of the meetings to join each group, in the same order.
fn needed_meetings(
  meetings: [Meeting],
  stops: [Stop],
  labels: [Size],
  places_of: Map<Size, List<Size>>,
) -> List<Meeting> {
  if not has_pinch(stops) { return meetings }

  meetings_at = meetings_by_stop(meetings, stops.size)
  var is_needed = List.filled(meetings.size, false), done = Set<List<Size>>()

  // Trees on both sides of a pinch can have the same places. The one that joined them first is
  // used.
  for hub in hubs_of(meetings, stops, labels).sorted_by(hub => hub.meeting) {
    group = places_of[labels[meetings[hub.meeting].from.stop]]
    if group.size < 2 or done.has(group) { continue }
    done.add(group)
    for branch in cut_back(tree_from(hub.meeting, meetings, meetings_at), stops) {
      is_needed[branch.meeting] = true
    }
  }

  var needed = List<Meeting>()
  for index, meeting in meetings {
    if is_needed[index] { needed.push(meeting) }
  }

  needed
}

fn has_pinch(stops: [Stop]) -> Bool {
  for i in 1..stops.size {
    if stops[i].place == stops[i - 1].place { return true }
  }

  false
}

fn meetings_by_stop(meetings: [Meeting], stop_count: Size) -> List<List<Size>> {
  var found = List.filled(stop_count, List<Size>())
  for index, meeting in meetings {
    found[meeting.from.stop].push(index)
    found[meeting.to.stop].push(index)
  }

  found
}

// The meeting at which all of a tree's places were first joined. No later one is needed, and the
// earlier ones aren't enough, so it's a safe point to cut back to.
type Hub { meeting: Size, place_count: Size }

// Returns the hub of each tree that has any meetings.
fn hubs_of(meetings: [Meeting], stops: [Stop], labels: [Size]) -> List<Hub> {
  var hubs = Map<Size, Hub>(), joined = UnionFind.new()

  // The places of each set of stops that's joined so far are kept at its lowest stop.
  var places = stops.map(stop => Set.of([stop.place]))
  for index, meeting in meetings {
    (from, to) = (joined.find(meeting.from.stop), joined.find(meeting.to.stop))
    _ = joined.union(from, to)
    var moved = replace(edit places[max(from, to)], Set())
    edit merged = places[min(from, to)]
    if moved.size > merged.size { swap(edit moved, edit merged) }
    merged.add_all(moved)

    hub = Hub { meeting: index, place_count: merged.size }
    edit best = hubs.get_or_insert(labels[meeting.from.stop], hub)
    if hub.place_count > best.place_count { best = hub }
  }

  hubs.values()
}

// A stop, the meeting that leads to it, and the position of the branch that it grows from.
type Branch { stop: Size, meeting: Size, parent: Size }

// Returns a branch for each stop that's joined to the hub. The first is its own parent. Earlier
// meetings make cheaper routes, so they're followed first.
fn tree_from(hub: Size, meetings: [Meeting], meetings_at: [List<Size>]) -> List<Branch> {
  var tree = List<Branch>(), reached = Set<Size>(), buds = Heap<Branch>()
  buds.push(Branch { stop: meetings[hub].from.stop, meeting: hub, parent: 0 }, is_earlier)
  while buds.pop(is_earlier) is some(branch) {
    if reached.has(branch.stop) { continue }
    reached.add(branch.stop)
    for index in meetings_at[branch.stop] {
      stop = meetings[index].other_end(branch.stop)
      buds.push(Branch { stop, meeting: index, parent: tree.size }, is_earlier)
    }

    tree.push(branch)
  }

  tree
}

fn is_earlier(a: Branch, b: Branch) -> Bool { a.meeting < b.meeting }

fn Meeting.other_end(self, stop: Size) -> Size {
  if @from.stop == stop { @to.stop } else { @from.stop }
}

// Returns the branches that are needed to reach every place, dropping the latest first.
fn cut_back(tree: [Branch], stops: [Stop]) -> List<Branch> {
  // The first branch to each place that no kept branch leads to yet.
  var last_chance = Map<Size, Size>()
  for at, branch in tree { _ = last_chance.get_or_insert(stops[branch.stop].place, at) }

  var is_parent = List.filled(tree.size, false), kept = List<Branch>()
  for at, branch in reverse tree {
    place = stops[branch.stop].place
    if is_parent[at] or last_chance.get(place) == at {
      kept.push(branch)
      is_parent[branch.parent] = true
      _ = last_chance.swap_remove(place)
    }
  }

  kept
}
