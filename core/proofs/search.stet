// What stays true as the search spreads, and why it ends with every connected pair of stops joined.

part of search

// ### Sets of stops

pub spec fn Meeting.touches(self, stop: Int) -> Bool { @from.stop == stop or @to.stop == stop }

// The lowest of the stops that the meetings join this one to.
pub spec fn root(meetings: [Meeting], stop: Int) -> Int {
  opaque

  decreases meetings.size

  last = meetings.last() else return stop
  earlier = meetings[..meetings.size - 1]
  merged(root(earlier, stop), root(earlier, last.from.stop), root(earlier, last.to.stop))
}

spec fn merged(root: Int, a: Int, b: Int) -> Int {
  if root == a or root == b { min(a, b) } else { root }
}

pub spec fn are_labels(labels: [Size], meetings: [Meeting], stop_count: Int) -> Bool {
  labels.size == stop_count and every i in 0..stop_count { labels[i] == root(meetings, i) }
}

// The meetings join a stop of one place to a stop of the other.
pub spec fn are_joined(stops: [Stop], meetings: [Meeting], from: Int, to: Int) -> Bool {
  any a in 0..stops.size {
    any b in 0..stops.size {
      stops[a].place == from and stops[b].place == to and root(meetings, a) == root(meetings, b)
    }
  }
}

// Each meeting is between two of the stops that weren't joined yet.
spec fn is_forest(meetings: [Meeting], stop_count: Int) -> Bool {
  opaque

  decreases meetings.size

  last = meetings.last() else return true
  earlier = meetings[..meetings.size - 1]
  is_forest(earlier, stop_count)
    and last.from.stop < stop_count
    and last.to.stop < stop_count
    and root(earlier, last.from.stop) != root(earlier, last.to.stop)
}

proof fn meeting_merges_sets(meetings: [Meeting], meeting: Meeting) {
  spec from = root(meetings, meeting.from.stop)
  spec to = root(meetings, meeting.to.stop)
  claim every stop: Int {
    root(meetings + [meeting], stop) == merged(root(meetings, stop), from, to)
  }

  claim every count: Int {
    if is_forest(meetings, count)
        and max(meeting.from.stop, meeting.to.stop) < count
        and from != to {
      is_forest(meetings + [meeting], count)
    }
  }
}

spec fn set_count(meetings: [Meeting], stop_count: Int) -> Int {
  range_list(0, stop_count).count(stop => root(meetings, stop) == stop)
}

proof fn forest_has_few_meetings(meetings: [Meeting], stop_count: Size) {
  require is_forest(meetings, stop_count)
  decreases meetings.size
  claim every stop in 0..stop_count {
    0 <= root(meetings, stop) <= stop
      and root(meetings, root(meetings, stop)) == root(meetings, stop)
  }

  claim set_count(meetings, stop_count) + meetings.size == stop_count

  if meetings.last() is some(last) {
    spec earlier = meetings[..meetings.size - 1]
    spec gone = max(root(earlier, last.from.stop), root(earlier, last.to.stop))
    forest_has_few_meetings(earlier, stop_count)

    one_set_is_gone(meetings, earlier, gone, stop_count)
  }
}

proof fn one_set_is_gone(meetings: [Meeting], earlier: [Meeting], gone: Int, count: Size) {
  require gone >= 0, root(earlier, gone) == gone
  require every stop in 0..count {
    (root(meetings, stop) == stop) == (root(earlier, stop) == stop and stop != gone)
  }

  decreases count
  claim set_count(meetings, count) == set_count(earlier, count) - Int(gone < count)

  if count > 0 { one_set_is_gone(meetings, earlier, gone, count - 1) }
}

proof fn sets_are_counted(meetings: [Meeting], stop: Int, count: Size) {
  require stop > 0, root(meetings, 0) == 0, root(meetings, stop) == stop
  decreases count
  claim set_count(meetings, count) >= Int(0 < count) + Int(stop < count)

  if count > 0 { sets_are_counted(meetings, stop, count - 1) }
}

proof fn enough_meetings_join_all(meetings: [Meeting], stop_count: Size, stop: Int) {
  require is_forest(meetings, stop_count), meetings.size >= stop_count - 1, 0 <= stop < stop_count
  claim root(meetings, stop) == 0

  forest_has_few_meetings(meetings, stop_count)
  if root(meetings, stop) > 0 { sets_are_counted(meetings, root(meetings, stop), stop_count) }
}

pub spec fn are_between(meetings: [Meeting], stop_count: Int) -> Bool {
  every meeting in meetings {
    meeting.from.stop < stop_count and meeting.to.stop < stop_count
  }
}

pub proof fn meetings_join_their_stops(meetings: [Meeting]) {
  decreases meetings.size
  claim every meeting in meetings {
    root(meetings, meeting.from.stop) == root(meetings, meeting.to.stop)
  }

  if meetings.size > 0 { meetings_join_their_stops(meetings[..meetings.size - 1]) }
}

// A stop that's joined to another is in the same set as some meeting.
pub proof fn joined_stop_has_meeting(meetings: [Meeting], stop: Int) {
  decreases meetings.size
  claim root(meetings, stop) == stop
    or any meeting in meetings { root(meetings, meeting.from.stop) == root(meetings, stop) }

  if meetings.size > 0 { joined_stop_has_meeting(meetings[..meetings.size - 1], stop) }
}

// ### Poses as indexes

spec fn index_of(poses: Poses, pose: Point) -> Int { (pose.y + 1) * poses.stride + pose.x }

spec fn has_room(poses: Poses, index: Int) -> Bool {
  0 <= index < poses.tolls.size and poses.tolls[index] != no_room
}

spec fn has_index(poses: Poses, pose: Point) -> Bool {
  is_on_a_map(pose)
    and has_room(poses, index_of(poses, pose))
    and poses.pose(index_of(poses, pose)) == pose
}

spec fn are_neighbors(poses: Poses, a: Int, b: Int) -> Bool {
  -1 <= a - b <= 1 or a - b == poses.stride or b - a == poses.stride
}

proof fn fitting_pose_has_index(poses: Poses, pose: Point) {
  require poses.shows_room(), fits(poses.map, poses.robot_width, pose)
  claim has_index(poses, pose)

  travel.fit_is_on_map(poses.map, poses.robot_width, pose)
}

proof fn room_has_neighbors(poses: Poses, index: Int) {
  require poses.shows_room(), has_room(poses, index)
  claim poses.stride <= index < poses.tolls.size - poses.stride

  travel.fit_is_on_map(poses.map, poses.robot_width, poses.pose(index))
}

proof fn neighbors_are_a_move(poses: Poses, a: Int, b: Int) {
  require poses.shows_room(), has_room(poses, a), has_room(poses, b), are_neighbors(poses, a, b)
  claim is_move(poses.pose(a), poses.pose(b))
}

// ### The search's invariant

spec fn Search.unreached(self) -> Int { @poses.tolls.count(toll => toll <= max_toll) }

spec fn Search.is_reached(self, pose: Int) -> Bool {
  0 <= pose < @poses.tolls.size
    and pose < @first_stop.size
    and max_toll < @poses.tolls[pose] < no_room
}

spec fn Search.is_visit(self, visit: Visit) -> Bool {
  @is_reached(visit.pose) and @first_stop[visit.pose] == visit.stop
}

spec fn Search.has_shape(self) -> Bool {
  @poses.shows_room()
    and @poses.tolls.size < 1 << 31
    and @first_stop.size == @poses.tolls.size
    and @ages.size == @poses.tolls.size
    and @buckets.size == bucket_count
    and @stops.size <= max_stops
    and @moves[0] == 1
    and @moves[1] == -1
    and @moves[2] == @poses.stride
    and @moves[3] == -@poses.stride
}

// The pose is its stop's, or was reached from an older one of the same stop.
spec fn Search.has_trail(self, pose: Int) -> Bool {
  if not (@is_reached(pose) and @ages.size == @poses.tolls.size) { return false }
  mark = @poses.tolls[pose]
  stop = @first_stop[pose]
  if not (stop < @stops.size and @unreached() <= @ages[pose] < @ages.size) { return false }
  if mark == at_stop { return @stops[stop] == pose }
  if mark >= arrived + 4 { return false }
  parent = pose - @moves[mark - arrived]
  @is_reached(parent) and @first_stop[parent] == stop and @ages[parent] > @ages[pose]
}

spec fn Search.has_trails(self) -> Bool {
  every pose in 0..@poses.tolls.size {
    if @is_reached(pose) { @has_trail(pose) }
  }
}

spec fn Search.has_sound_queue(self) -> Bool {
  (every bucket in @buckets {
    every visit in bucket { @is_visit(visit) }
  }) and every visit in @waiting { @is_visit(visit) }
}

// A stop that shares its pose with an earlier one meets it there.
pub spec fn Search.is_meeting(self, meeting: Meeting) -> Bool {
  @is_visit(meeting.to)
    and @is_reached(meeting.from.pose)
    and are_neighbors(@poses, meeting.from.pose, meeting.to.pose)
    and meeting.from.stop < @stops.size
    and meeting.to.stop < @stops.size
    and @first_stop[meeting.from.pose] < @stops.size
    and @stops[@first_stop[meeting.from.pose]] == @stops[meeting.from.stop]
}

spec fn Search.has_sound_sets(self) -> Bool {
  is_forest(@meetings, @stops.size)
    and (every stop: Int { @joined.smallest_in_set(stop) == root(@meetings, stop) })
    and every meeting in @meetings { @is_meeting(meeting) }
}

// The other pose has no room, or was reached from a stop that's joined to this one's.
spec fn Search.is_joined_to(self, pose: Int, other: Int) -> Bool {
  not has_room(@poses, other)
    or (@is_reached(pose)
      and @is_reached(other)
      and root(@meetings, @first_stop[pose]) == root(@meetings, @first_stop[other]))
}

spec fn Search.is_settled(self, pose: Int) -> Bool {
  @is_joined_to(pose, pose + 1)
    and @is_joined_to(pose, pose - 1)
    and @is_joined_to(pose, pose + @poses.stride)
    and @is_joined_to(pose, pose - @poses.stride)
}

spec fn has_pose(visits: [Visit], pose: Int) -> Bool {
  any visit in visits { visit.pose == pose }
}

spec fn is_queued(buckets: [List<Visit>], pose: Int) -> Bool {
  any bucket in buckets { has_pose(bucket, pose) }
}

spec fn Search.forgets_nothing(self) -> Bool {
  every pose in 0..@poses.tolls.size {
    if @is_reached(pose) {
      @is_settled(pose) or is_queued(@buckets, pose) or has_pose(@waiting, pose)
    }
  }
}

spec fn Search.is_sound(self) -> Bool {
  @has_shape() and @has_trails() and @has_sound_queue() and @has_sound_sets() and @forgets_nothing()
}

// The first `count` stops have been started from.
spec fn Search.has_started(self, count: Int) -> Bool {
  count <= @stops.size and every stop in 0..count {
    @is_reached(@stops[stop])
      and root(@meetings, @first_stop[@stops[stop]]) == root(@meetings, stop)
  }
}

spec fn Search.has_same_setup(self, before: Search) -> Bool {
  @poses.map == before.poses.map
    and @poses.robot_width == before.poses.robot_width
    and @poses.stride == before.poses.stride
    and @poses.tolls.size == before.poses.tolls.size
    and @first_stop.size == before.first_stop.size
    and @moves == before.moves
    and @stops == before.stops
}

// All that had been reached or joined still is.
spec fn Search.extends(self, before: Search) -> Bool {
  @has_same_setup(before)
    and @waiting == before.waiting
    and (every pose in 0..@poses.tolls.size {
      has_room(@poses, pose) == has_room(before.poses, pose)
        and if before.is_reached(pose) {
          @is_reached(pose) and @first_stop[pose] == before.first_stop[pose]
        }
    })
    and keeps_sets(@meetings, before.meetings)
}

spec fn keeps_sets(meetings: [Meeting], before: [Meeting]) -> Bool {
  every a: Int {
    every b: Int {
      if root(before, a) == root(before, b) { root(meetings, a) == root(meetings, b) }
    }
  }
}

spec fn Search.gains_or_rests(self, before: Search) -> Bool {
  @unreached() < before.unreached()
    or (@unreached() == before.unreached() and @buckets == before.buckets)
}

spec fn Search.can_reach(self, visit: Visit, mark: u8) -> Bool {
  if not (visit.pose < @poses.tolls.size
      and @poses.tolls[visit.pose] <= max_toll
      and visit.stop < @stops.size) {
    return false
  }

  if mark == at_stop { return @stops[visit.stop] == visit.pose }
  if not (arrived <= mark < arrived + 4) { return false }
  parent = visit.pose - @moves[mark - arrived]
  @is_reached(parent) and @first_stop[parent] == visit.stop
}

// ### Each step keeps it

spec fn Search.differs_only_in_queue(self, before: Search) -> Bool {
  @has_same_setup(before)
    and @poses == before.poses
    and @first_stop == before.first_stop
    and @ages == before.ages
    and @meetings == before.meetings
    and identical(@joined, before.joined)
}

proof fn bucket_is_taken(search: Search, before: Search, bucket: Int) {
  require before.is_sound(),
    before.waiting == [],
    0 <= bucket < bucket_count,
    search.differs_only_in_queue(before)
  require search.waiting == before.buckets[bucket],
    search.buckets == before.buckets.with_item_at(bucket, [])
  claim search.is_sound()
}

proof fn visit_is_done(search: Search, before: Search) {
  require before.is_sound(), before.waiting.size > 0, before.is_settled(before.waiting[0].pose)
  require search.differs_only_in_queue(before),
    search.buckets == before.buckets,
    search.waiting == before.waiting[1..]
  claim search.is_sound()
}

// The `count` buckets before the one for this cost are empty.
spec fn are_empty_behind(buckets: [List<Visit>], cost: Int, count: Int) -> Bool {
  every i in 0..buckets.size {
    if (if i < cost { cost - i } else { cost + bucket_count - i }) <= count {
      buckets[i].is_empty()
    }
  }
}

// ### What a finished search has found

pub spec fn Search.is_finished(self, stops: [Stop]) -> Bool {
  @is_sound()
    and @stops.size == stops.size
    and @has_started(stops.size)
    and (every i in 0..stops.size { @poses.pose(@stops[i]) == stops[i].pose })
    and @waiting == []
    and (@meetings.size >= stops.size - 1 or every bucket in @buckets { bucket.is_empty() })
}

// The pose was reached from a stop in this set.
spec fn Search.is_in_set(self, pose: Point, set: Int) -> Bool {
  index = index_of(@poses, pose)
  @is_reached(index) and root(@meetings, @first_stop[index]) == set
}

proof fn path_stays_in_set(search: Search, path: [Point], set: Int, at: Int) {
  require search.is_sound(),
    search.waiting == [],
    every bucket in search.buckets { bucket.is_empty() }
  require is_path(search.poses.map, search.poses.robot_width, path),
    0 <= at < path.size,
    search.is_in_set(path[0], set)
  decreases at
  claim search.is_in_set(path[at], set)

  if at > 0 {
    path_stays_in_set(search, path, set, at - 1)
    fitting_pose_has_index(search.poses, path[at])
    prove is_move(path[at - 1], path[at])
  }
}

pub proof fn connected_stops_are_joined(search: Search, stops: [Stop], a: Int, b: Int) {
  spec map = search.poses.map
  spec width = search.poses.robot_width

  require search.is_finished(stops), 0 <= a < stops.size, 0 <= b < stops.size
  require has_way(map, width, stops[a].pose, stops[b].pose)

  claim root(search.meetings, a) == root(search.meetings, b)

  if search.meetings.size >= stops.size - 1 {
    enough_meetings_join_all(search.meetings, stops.size, a)
  } else {
    prove every way: travel.Way {
      if way.leads(map, width, stops[a].pose, stops[b].pose) {
        root(search.meetings, a) == root(search.meetings, b)
      }
    } by {
      path_stays_in_set(search, way.poses, root(search.meetings, a), way.poses.size - 1)
    }
  }
}
