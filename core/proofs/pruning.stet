// Why the meetings that are kept still join every pair of places that all of them did.

part of pruning

// ### Trees

spec fn are_meetings_at(meetings_at: [List<Size>], meetings: [Meeting], count: Int) -> Bool {
  count <= meetings.size and every stop in 0..meetings_at.size {
    (every index in meetings_at[stop] { index < count and meetings[index].touches(stop) })
      and every index in 0..count {
        if meetings[index].touches(stop) { meetings_at[stop].has(index) }
      }
  }
}

// The branch's meeting is between its stop and its parent's.
spec fn Branch.grows_from(self, tree: [Branch], meetings: [Meeting]) -> Bool {
  if not (@parent < tree.size and @meeting < meetings.size) { return false }
  meeting = meetings[@meeting]
  (meeting.from.stop == @stop and meeting.to.stop == tree[@parent].stop)
    or (meeting.to.stop == @stop and meeting.from.stop == tree[@parent].stop)
}

spec fn is_tree(tree: [Branch], meetings: [Meeting], stop_count: Int) -> Bool {
  (every at, branch in tree {
    branch.stop < stop_count and branch.meeting < meetings.size and branch.parent <= at
  }) and every at in 1..tree.size { tree[at].parent < at and tree[at].grows_from(tree, meetings) }
}

spec fn has_stop(branches: [Branch], stop: Int) -> Bool {
  any branch in branches { branch.stop == stop }
}

// No meeting leads out of the tree.
spec fn is_closed(tree: [Branch], meetings: [Meeting]) -> Bool {
  every meeting in meetings {
    has_stop(tree, meeting.from.stop) == has_stop(tree, meeting.to.stop)
  }
}

proof fn closed_tree_has_whole_sets(tree: [Branch], meetings: [Meeting]) {
  require is_closed(tree, meetings)
  decreases meetings.size
  claim every stop: Int { has_stop(tree, root(meetings, stop)) == has_stop(tree, stop) }

  if meetings.size > 0 {
    closed_tree_has_whole_sets(tree, meetings[..meetings.size - 1])
  }
}

// Each meeting that leads out of the tree leads to a bud.
spec fn is_closed_but_for(tree: [Branch], buds: [Branch], meetings: [Meeting]) -> Bool {
  every meeting in meetings {
    has_stop(tree, meeting.from.stop) == has_stop(tree, meeting.to.stop)
      or has_stop(
        buds,
        if has_stop(tree, meeting.from.stop) { meeting.to.stop } else { meeting.from.stop },
      )
  }
}

// ### What's kept

spec fn has_place(branches: [Branch], stops: [Stop], place: Int) -> Bool {
  any branch in branches {
    branch.stop < stops.size and stops[branch.stop].place == place
  }
}

// The kept branches have their parents with them, and reach every place that the tree does.
spec fn is_cut_from(kept: [Branch], tree: [Branch], stops: [Stop]) -> Bool {
  (every branch in kept {
    tree.has(branch) and branch.parent < tree.size and kept.has(tree[branch.parent])
  })
    and every branch in tree {
      branch.stop < stops.size and has_place(kept, stops, stops[branch.stop].place)
    }
}

spec fn has_marked(needed: [Meeting], is_needed: [Bool], meetings: [Meeting]) -> Bool {
  is_needed.size == meetings.size
    and every i in 0..meetings.size { not is_needed[i] or needed.has(meetings[i]) }
}

// Any meetings that include the marked ones join each two places of the group.
spec fn joins_group(is_needed: [Bool], meetings: [Meeting], stops: [Stop], group: [Size]) -> Bool {
  every needed: List<Meeting> {
    if has_marked(needed, is_needed, meetings) {
      every from in group {
        every to in group { are_joined(stops, needed, from, to) }
      }
    }
  }
}

proof fn kept_branch_is_joined(
  needed: [Meeting],
  meetings: [Meeting],
  stops: [Stop],
  tree: [Branch],
  kept: [Branch],
  at: Int,
) {
  require is_tree(tree, meetings, stops.size), is_cut_from(kept, tree, stops)
  require every branch in kept { needed.has(meetings[branch.meeting]) }
  require 0 <= at < tree.size, kept.has(tree[at])
  decreases at
  claim root(needed, tree[at].stop) == root(needed, tree[0].stop)

  if at > 0 {
    kept_branch_is_joined(needed, meetings, stops, tree, kept, tree[at].parent)
    search.meetings_join_their_stops(needed)
  }
}

proof fn kept_branches_join_group(
  is_needed: [Bool],
  meetings: [Meeting],
  stops: [Stop],
  tree: [Branch],
  kept: [Branch],
  group: [Size],
) {
  require tree.size > 0, is_tree(tree, meetings, stops.size), is_closed(tree, meetings)
  require is_cut_from(kept, tree, stops), is_needed.size == meetings.size
  require every branch in kept { is_needed[branch.meeting] }
  require every place in group { is_joined_to(stops, meetings, place, tree[0].stop) }
  claim joins_group(is_needed, meetings, stops, group)

  prove every place in group { has_place(kept, stops, place) } by {
    closed_tree_has_whole_sets(tree, meetings)
  }

  prove every needed: List<Meeting> {
    if has_marked(needed, is_needed, meetings) {
      every from in group {
        every to in group { are_joined(stops, needed, from, to) }
      }
    }
  } by {
    prove every at in 0..tree.size {
      if kept.has(tree[at]) { root(needed, tree[at].stop) == root(needed, tree[0].stop) }
    } by {
      kept_branch_is_joined(needed, meetings, stops, tree, kept, at)
    }
  }
}

// The needed meetings join each two places that all of the meetings do.
pub spec fn keeps_joined(needed: [Meeting], meetings: [Meeting], stops: [Stop]) -> Bool {
  every a in 0..stops.size {
    every b in 0..stops.size {
      if root(meetings, a) == root(meetings, b) {
        are_joined(stops, needed, stops[a].place, stops[b].place)
      }
    }
  }
}

proof fn joined_groups_keep_pairs(
  needed: [Meeting],
  is_needed: [Bool],
  meetings: [Meeting],
  stops: [Stop],
  groups: Groups,
) {
  require are_between(meetings, stops.size), groups.follow(stops, meetings)
  require has_marked(needed, is_needed, meetings)
  require every meeting in meetings {
    if groups.of_stop[meeting.from.stop] is some(group) {
      joins_group(is_needed, meetings, stops, groups.members[group])
    }
  }

  claim keeps_joined(needed, meetings, stops)

  prove every a in 0..stops.size {
    every b in 0..stops.size {
      if root(meetings, a) == root(meetings, b) {
        are_joined(stops, needed, stops[a].place, stops[b].place)
      }
    }
  } by {
    search.joined_stop_has_meeting(meetings, a)
  }
}
