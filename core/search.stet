// Finds which stops the robot can travel between, and a cheap way to join them.
//
// One search spreads from all the stops at once, cheapest poses first. Where two fronts that aren't
// joined yet meet, the ways back to their stops make a way between them. So each pose is visited at
// most once, however many stops there are.

part proofs/search

import graph { UnionFind }
import ./grid { Point }
import ./poses { Poses, are_tolls, max_toll, no_room }
import ./stops { Stop, max_stops }
import ./travel { fits, has_way, is_move, is_on_a_map, is_path }

// A pose's index, and the stop whose front got there first.
pub data Visit { pose: u32, stop: u32 }

// Where the fronts of two stops touched, which joined them and all that were joined to either.
pub data Meeting { from: Visit, to: Visit }

pub fn Meeting.other_end(self, stop: Size) -> Size {
  if @from.stop == stop { @to.stop } else { @from.stop }
}

// Once a pose has been reached, its toll is replaced by one of these: `at_stop`, or `arrived` plus
// the direction of the move that reached it.
const at_stop: u8 = max_toll + 1
const arrived: u8 = max_toll + 2

// No queued pose costs more than `max_toll` above the cheapest, so the queue is a ring of buckets.
const bucket_count = 2 * max_toll

pub type Search {
  pub readonly poses: Poses,
  moves: [Int; 4],
  first_stop: List<u32>,
  buckets: List<List<Visit>>,
  joined: UnionFind = UnionFind.new(),

  // Earlier meetings make cheaper ways.
  pub readonly meetings: List<Meeting> = [],

  // Each stop's pose, and the visits that have left the buckets and are still to be stepped from.
  stops: ProofOnly<List<Int>>,
  waiting: ProofOnly<List<Visit>> = proof_only([]),

  // How many poses hadn't been reached when each one was, which rises on the way back to a stop.
  ages: ProofOnly<List<Int>>,
}

pub fn Search.run(take poses: Poses, stops: [Stop]) -> Search {
  proved require poses.shows_room(), are_tolls(poses.tolls), stops.size <= max_stops
  proved require every stop in stops { fits(poses.map, poses.robot_width, stop.pose) }
  claim never panics
  claim terminates
  claim result.poses.map == old poses.map and result.poses.robot_width == old poses.robot_width
  claim result.is_finished(stops)

  prove every stop in stops { has_index(poses, stop.pose) } by {
    fitting_pose_has_index(poses, stop.pose)
  }

  var search = Search.new(poses, proof_only(stops.map(stop => index_of(poses, stop.pose))))
  for index, stop in stops { search.start_at(stop.pose, index) }

  search.spread(stops.size - 1)
  search
}

// Returns a label for each stop, which is the lowest stop that it's joined to. So two stops have
// the same label just when the robot can travel between them.
pub fn Search.labels(self, stops: [Stop]) -> List<Size> {
  proved require @is_finished(stops)
  claim never panics
  claim are_labels(result, @meetings, stops.size)

  @joined.labels(stops.size)
}

// Returns each pose on the way from one of a meeting's stops to the other.
pub fn Search.way_through(self, meeting: Meeting, stops: ProofOnly<List<Stop>>) -> List<Point> {
  proved require @is_finished(stops), @is_meeting(meeting)
  claim never panics
  claim terminates
  claim result.size >= 2 and is_path(@poses.map, @poses.robot_width, result)
  claim result[0] == stops[meeting.from.stop].pose
    and result[result.size - 1] == stops[meeting.to.stop].pose

  out = @way_back(meeting.from.pose)
  back = @way_back(meeting.to.pose)
  proof neighbors_are_a_move(@poses, meeting.from.pose, meeting.to.pose)
  out.reversed() + back
}

fn Search.new(take poses: Poses, stops: ProofOnly<List<Int>>) -> Search {
  proved require poses.shows_room(), are_tolls(poses.tolls), stops.size <= max_stops
  claim result.is_sound()
    and result.poses == old poses
    and result.stops == stops
    and result.waiting == []

  moves = [1, -1, poses.stride, -poses.stride]
  first_stop = List.filled(poses.tolls.size, u32(0))
  Search {
    ages: proof_only(first_stop.map(_ => 0)),
    poses,
    moves,
    first_stop,
    buckets: List.filled(bucket_count, List<Visit>()),
    stops,
  }
}

fn Search.start_at(edit self, pose: Point, stop: Size) {
  proved require @is_sound(), stop < @stops.size, @has_started(stop)
  proved require has_index(@poses, pose), @stops[stop] == index_of(@poses, pose)
  proved require every toll in @poses.tolls { toll <= at_stop or toll == no_room }
  claim never panics
  claim @is_sound() and @has_same_setup(old self) and @waiting == old @waiting
  claim @has_started(stop + 1)
  claim every toll in @poses.tolls { toll <= at_stop or toll == no_room }

  visit = Visit { pose: u32(@poses.index(pose)), stop: u32(stop) }
  if @poses.tolls[visit.pose] == at_stop {
    @meet(visit, visit.pose)
  } else {
    @reach(visit, at_stop, 0)
  }
}

// Goes on until there have been that many meetings, or there's nowhere left to go.
fn Search.spread(edit self, meetings_wanted: Int) {
  proved require @is_sound(), @has_started(@stops.size), @waiting == []
  claim never panics
  claim terminates
  claim @is_sound() and @has_same_setup(old self) and @has_started(@stops.size) and @waiting == []
  claim @meetings.size >= meetings_wanted or every bucket in @buckets { bucket.is_empty() }

  var cost = 0, front = List<Visit>()

  // The number of buckets that have been emptied since a pose was last reached.
  spec var idle = 0
  while @meetings.size < meetings_wanted and @buckets.any(bucket => not bucket.is_empty()) {
    invariant @is_sound()
      and @has_same_setup(old self)
      and @has_started(@stops.size)
      and @waiting == []
    invariant idle >= 0 and are_empty_behind(@buckets, cost, idle)
    decreases (@unreached(), bucket_count - idle)

    // Some bucket isn't empty, so the search can't go all the way round the ring and gain nothing.
    prove idle < bucket_count

    spec before = self
    swap(edit front, edit @buckets[cost])
    @waiting = proof_only(front)
    proof bucket_is_taken(self, before, cost)
    @step_from_each(front, cost)
    spec idle = if @unreached() < before.unreached() { 0 } else { idle + 1 }
    front.clear()
    cost = (cost + 1) % bucket_count
  }
}

inline fn Search.step_from_each(edit self, front: [Visit], cost: Int) {
  proved require @is_sound(), @has_started(@stops.size), @waiting == front, 0 <= cost < bucket_count
  claim never panics
  claim @is_sound() and @has_same_setup(old self) and @has_started(@stops.size) and @waiting == []
  claim @gains_or_rests(old self)

  for index, visit in front {
    if front.get(index + 8) is some(later) { @prefetch_around(later.pose) }
    @step_from(visit, cost)
    spec stepped = self
    @waiting = proof_only(@waiting[1..])
    proof visit_is_done(self, stepped)
  }
}

// A front crosses many rows, so on a large map nearly every step would wait for memory.
inline fn Search.prefetch_around(self, pose: u32) {
  for row in -1..=1 {
    @poses.tolls.prefetch(Int(pose) + row * @poses.stride)
    @first_stop.prefetch(Int(pose) + row * @poses.stride)
  }
}

inline fn Search.step_from(edit self, visit: Visit, cost: Int) {
  proved require @is_sound(), @is_visit(visit), 0 <= cost < bucket_count
  claim never panics
  claim @is_sound() and @extends(old self) and @gains_or_rests(old self)
  claim @is_settled(visit.pose)

  for direction in 0..4 {
    invariant @is_sound() and @extends(old self) and @gains_or_rests(old self) and @is_visit(visit)
    invariant every earlier in 0..direction {
      @is_joined_to(visit.pose, visit.pose + @moves[earlier])
    }

    proof room_has_neighbors(@poses, visit.pose)
    next = u32(Int(visit.pose) + @moves[direction])
    toll = @poses.tolls[next]
    if toll <= max_toll {
      // A toll doesn't depend on the way in, so the first arrival is the cheapest.
      @reach(
        Visit { pose: next, stop: visit.stop },
        arrived + u8(direction),
        (cost + toll) % bucket_count,
      )
    } else if toll != no_room and @first_stop[next] != visit.stop {
      @meet(visit, next)
    }
  }
}

// Marks a pose with how it was reached, and queues it.
inline fn Search.reach(edit self, visit: Visit, mark: u8, bucket: Int) {
  proved require @is_sound(), @can_reach(visit, mark), 0 <= bucket < bucket_count
  claim never panics
  claim @is_sound() and @extends(old self) and @unreached() < (old self).unreached()
  claim @poses.tolls == (old @poses.tolls).with_item_at(visit.pose, mark) and @is_visit(visit)

  @ages = proof_only(@ages.with_item_at(visit.pose, @unreached() - 1))
  @poses.tolls[visit.pose] = mark
  @first_stop[visit.pose] = visit.stop
  @buckets[bucket].push(visit)
}

fn Search.meet(edit self, from: Visit, pose: u32) {
  proved require @is_sound(),
    @is_reached(pose),
    @is_meeting(Meeting { from, to: Visit { pose, stop: @first_stop[pose] } })
  claim never panics
  claim @is_sound() and @extends(old self) and @poses == old @poses and @buckets == old @buckets
  claim root(@meetings, from.stop) == root(@meetings, @first_stop[pose])

  to = Visit { pose, stop: @first_stop[pose] }
  proof meeting_merges_sets(@meetings, Meeting { from, to })
  if @joined.union(from.stop, to.stop) { @meetings.push(Meeting { from, to }) }
}

// Returns each pose on the way from this one back to its stop.
fn Search.way_back(self, start: Int) -> List<Point> {
  proved require @is_sound(), @is_reached(start)
  claim never panics
  claim terminates
  claim 0 < result.size <= 1 << 32 and is_path(@poses.map, @poses.robot_width, result)
  claim result[0] == @poses.pose(start)
    and result[result.size - 1] == @poses.pose(@stops[@first_stop[start]])

  var way: List<Point> = [@poses.pose(start)], pose = start
  while @poses.tolls[pose] != at_stop {
    invariant @is_reached(pose) and @first_stop[pose] == @first_stop[start]
    invariant 0 < way.size <= @ages[pose] + 1 and is_path(@poses.map, @poses.robot_width, way)
    invariant way[0] == @poses.pose(start) and way[way.size - 1] == @poses.pose(pose)
    decreases @ages.size - @ages[pose]

    spec later = pose
    pose -= @moves[@poses.tolls[pose] - arrived]
    proof neighbors_are_a_move(@poses, later, pose)
    way.push(@poses.pose(pose))
  }

  way
}
