// Chooses which of the search's meetings become routes.
//
// The meetings join each set of connected stops into a tree. But a place in a pinch has several
// stops, and its group only has to reach one. So each tree is cut back until every branch ends at a
// place that no other leads to.

part proofs/pruning

import graph { UnionFind }
import ./groups { Groups, is_joined_to }
import ./search { Meeting, are_between, are_joined, root }
import ./stops { Stop, max_stops }

// Returns just enough of the meetings to join each group, in the same order.
pub fn needed_meetings(meetings: [Meeting], stops: [Stop], groups: Groups) -> List<Meeting> {
  proved require stops.size <= max_stops
  proved require are_between(meetings, stops.size), groups.follow(stops, meetings)
  claim never panics
  claim terminates
  claim every meeting in result { meetings.has(meeting) }
  claim keeps_joined(result, meetings, stops)

  // With no pinch, each stop is the only one of its place, so every meeting is needed. Most plans
  // are like that, and this spares them the work of growing the trees.
  if not has_pinch(stops) { return meetings }

  meetings_at = meetings_by_stop(meetings, stops.size)
  var is_needed = List.filled(meetings.size, false)
  hubs = hubs_of(meetings, stops, groups)
  for at, hub in hubs {
    invariant every earlier in hubs[..at] {
      joins_group(is_needed, meetings, stops, groups.members[earlier.group])
    }

    tree = tree_from(hub.meeting, meetings, meetings_at)
    kept = cut_back(tree, stops)
    for branch in kept { is_needed[branch.meeting] = true }
    proof kept_branches_join_group(
      is_needed,
      meetings,
      stops,
      tree,
      kept,
      groups.members[hub.group],
    )
  }

  var needed = List<Meeting>()
  for index, meeting in meetings {
    invariant every i in 0..index { not is_needed[i] or needed.has(meetings[i]) }

    if is_needed[index] { needed.push(meeting) }
  }

  proof joined_groups_keep_pairs(needed, is_needed, meetings, stops, groups)
  needed
}

fn has_pinch(stops: [Stop]) -> Bool {
  for i in 1..stops.size {
    if stops[i].place == stops[i - 1].place { return true }
  }

  false
}

fn meetings_by_stop(meetings: [Meeting], stop_count: Size) -> List<List<Size>> {
  proved require are_between(meetings, stop_count)
  claim never panics
  claim result.size == stop_count and are_meetings_at(result, meetings, meetings.size)

  var found = List.filled(stop_count, List<Size>())
  for index, meeting in meetings {
    found[meeting.from.stop].push(index)
    found[meeting.to.stop].push(index)
  }

  found
}

// The meeting at which all of a group's places were first joined. No later one is needed, and the
// earlier ones aren't enough, so it's a safe point to cut back to. If the group has a tree on each
// side of a pinch, only the one with the hub is used.
type Hub { group: Size, meeting: Size, place_count: Size }

// Returns the hub of each group.
fn hubs_of(meetings: [Meeting], stops: [Stop], groups: Groups) -> List<Hub> {
  proved require are_between(meetings, stops.size), groups.of_stop.size == stops.size
  claim never panics
  claim every hub in result {
    hub.meeting < meetings.size and groups.of_stop[meetings[hub.meeting].from.stop] == hub.group
  }

  claim every meeting in meetings {
    if groups.of_stop[meeting.from.stop] is some(group) {
      any hub in result { hub.group == group }
    }
  }

  var hubs = Map<Size, Hub>(), joined = UnionFind.new()

  // The places of each set of stops that's joined so far are kept at its lowest stop.
  var places = stops.map(stop => Set.of([stop.place]))
  for index, meeting in meetings {
    invariant every i in 0..index {
      if groups.of_stop[meetings[i].from.stop] is some(group) { hubs.has(group) }
    }

    invariant every group, hub in hubs {
      hub.group == group
        and hub.meeting < index
        and groups.of_stop[meetings[hub.meeting].from.stop] == group
    }

    group = groups.of_stop[meeting.from.stop] else continue
    (from, to) = (joined.find(meeting.from.stop), joined.find(meeting.to.stop))
    _ = joined.union(from, to)
    var moved = replace(edit places[max(from, to)], Set())
    edit merged = places[min(from, to)]
    if moved.size > merged.size { swap(edit moved, edit merged) }
    merged.add_all(moved)

    hub = Hub { group, meeting: index, place_count: merged.size }
    edit best = hubs.get_or_insert(group, hub)
    if hub.place_count > best.place_count { best = hub }
  }

  hubs.values()
}

// A stop, the meeting that leads to it, and the position of the branch that it grows from.
type Branch { stop: Size, meeting: Size, parent: Size }

// Returns a branch for each stop that's joined to the hub. The first is its own parent. Earlier
// meetings make cheaper routes, so they're followed first.
fn tree_from(hub: Size, meetings: [Meeting], meetings_at: [List<Size>]) -> List<Branch> {
  proved require hub < meetings.size, are_between(meetings, meetings_at.size)
  proved require are_meetings_at(meetings_at, meetings, meetings.size)
  claim never panics
  claim terminates
  claim result.size > 0 and result[0].stop == meetings[hub].from.stop
  claim is_tree(result, meetings, meetings_at.size) and is_closed(result, meetings)

  var tree = List<Branch>(), reached = Set<Size>(), buds = Heap<Branch>()
  buds.push(Branch { stop: meetings[hub].from.stop, meeting: hub, parent: 0 }, is_earlier)
  while buds.pop(is_earlier) is some(branch) {
    invariant is_tree(tree, meetings, meetings_at.size) and tree.all_distinct(grown => grown.stop)
    invariant tree.size <= meetings_at.size and reached.size == tree.size
    invariant every stop: Size { reached.has(stop) == has_stop(tree, stop) }
    invariant if tree.is_empty() {
      buds.items() == [Branch { stop: meetings[hub].from.stop, meeting: hub, parent: 0 }]
    } else {
      tree[0].stop == meetings[hub].from.stop
        and every bud in buds.items() { bud.grows_from(tree, meetings) }
    }

    invariant is_closed_but_for(tree, buds.items(), meetings)
    decreases (meetings_at.size - tree.size, buds.size)

    if reached.has(branch.stop) { continue }
    reached.add(branch.stop)
    tree.push(branch)
    proof pigeonhole_in_range(tree, grown => grown.stop, 0, meetings_at.size)
    spec before = buds.items()
    for at, index in meetings_at[branch.stop] {
      invariant every bud in buds.items() { bud.grows_from(tree, meetings) }
      invariant every bud in before { buds.items().has(bud) }
      invariant every earlier in meetings_at[branch.stop][..at] {
        has_stop(buds.items(), meetings[earlier].other_end(branch.stop))
      }

      stop = meetings[index].other_end(branch.stop)
      buds.push(Branch { stop, meeting: index, parent: tree.size - 1 }, is_earlier)
    }
  }

  tree
}

fn is_earlier(a: Branch, b: Branch) -> Bool { a.meeting < b.meeting }

// Returns the branches that are needed to reach every place, dropping the latest first.
fn cut_back(tree: [Branch], stops: [Stop]) -> List<Branch> {
  proved require every at, branch in tree { branch.stop < stops.size and branch.parent <= at }
  claim never panics
  claim is_cut_from(result, tree, stops)

  // The first branch to each place that no kept branch leads to yet.
  var last_chance = Map<Size, Size>()
  for at, branch in tree {
    invariant every i in 0..at { last_chance.has(stops[tree[i].stop].place) }

    _ = last_chance.get_or_insert(stops[branch.stop].place, at)
  }

  var is_parent = List.filled(tree.size, false), kept = List<Branch>()
  for at, branch in reverse tree {
    invariant every place, i in last_chance { i < at and stops[tree[i].stop].place == place }
    invariant every other in tree {
      last_chance.has(stops[other.stop].place) or has_place(kept, stops, stops[other.stop].place)
    }

    invariant every child in kept {
      tree.has(child)
        and if child.parent < at { is_parent[child.parent] } else { kept.has(tree[child.parent]) }
    }

    place = stops[branch.stop].place
    if is_parent[at] or last_chance.get(place) == at {
      kept.push(branch)
      is_parent[branch.parent] = true
      _ = last_chance.swap_remove(place)
    }
  }

  kept
}
