// Finds routes that join named places, wherever a robot can travel between them.
//
// One search spreads from all the places at once, cheapest poses first. Where two fronts that
// aren't joined yet meet, the ways back to their places make a route. So each pose is visited at
// most once, however many places there are.

import graph { UnionFind }
import ./grid { Point, Rect }
import ./poses { Poses, max_toll, no_room }

// The robot is at a place when it covers the cell (x, y).
pub data Place { name: Text, x: Int, y: Int }

// The corridor has the area that the robot sweeps on each straight leg, in order.
pub data Route { from: Text, to: Text, corridor: List<Rect> }

pub data RoutePlan {
  // Each group has two or more places that the robot can travel between, in the order given.
  groups: List<List<Text>>,

  // The places from which it can't reach any other.
  cut_off: List<Text>,

  // Enough routes to join each group.
  routes: List<Route>,

  // Where the robot stands to visit each place that has room for it.
  stops: List<Rect>,
}

// Returns all the floor that has to stay free. The rectangles may overlap.
pub fn RoutePlan.protected_floor(self) -> List<Rect> {
  @stops + @routes.flat_map(route => route.corridor)
}

type Stop { place: Size, pose: Point }

// The places have to be on the map.
pub fn plan(take floor: Poses, places: [Place]) -> RoutePlan {
  var stops = List<Stop>()
  for index, place in places {
    for pose in floor.stops_at(Point { x: place.x, y: place.y }) {
      stops.push(Stop { place: index, pose })
    }
  }

  var search = Search.new(floor)
  for index, stop in stops { search.start_at(stop.pose, index) }
  search.spread(stops.size - 1)

  routes = search.meetings.map(meeting => Route {
    from: places[stops[meeting.from.stop].place].name,
    to: places[stops[meeting.to.stop].place].name,
    corridor: search.corridor(meeting),
  })

  groups = groups_of(stops, search.joined.labels(stops.size))
  connected = Set.of(groups.flat_map(group => group))
  var cut_off = List<Text>()
  for index, place in places {
    if not connected.has(index) { cut_off.push(place.name) }
  }

  RoutePlan {
    groups: groups.map(group => group.map(index => places[index].name)),
    cut_off,
    routes,
    stops: stops.map(stop => search.swept(stop.pose, stop.pose)),
  }
}

// Returns the places of each set of stops that have the same label, if there are two or more.
fn groups_of(stops: [Stop], labels: [Size]) -> List<List<Size>> {
  var groups = Map<Size, List<Size>>()
  for index, stop in stops {
    edit group = groups.get_or_insert(labels[index], [])
    if group.last() != stop.place { group.push(stop.place) }
  }

  groups.values().filter(group => group.size >= 2)
}

// A pose's index, and the stop whose front got there first.
type Visit { pose: u32, stop: u32 }
type Meeting { from: Visit, to: Visit }

// Once a pose has been reached, its toll is replaced by one of these: `at_stop`, or `arrived` plus
// the direction of the move that reached it.
const at_stop: u8 = max_toll + 1
const arrived: u8 = max_toll + 2

// No queued pose costs more than `max_toll` above the cheapest, so the queue is a ring of buckets.
const bucket_count = 2 * max_toll

type Search {
  floor: Poses,
  moves: [Int; 4],
  first_stop: List<u32>,
  buckets: List<List<Visit>>,
  joined: UnionFind = UnionFind.new(),
  meetings: List<Meeting> = [],
}

fn Search.new(take floor: Poses) -> Search {
  moves = [1, -1, floor.stride, -floor.stride]
  first_stop = List.filled(floor.tolls.size, u32(0))
  Search { floor, moves, first_stop, buckets: List.filled(bucket_count, List<Visit>()) }
}

fn Search.start_at(edit self, pose: Point, stop: Size) {
  visit = Visit { pose: u32(@floor.index(pose)), stop: u32(stop) }
  if @floor.tolls[visit.pose] == at_stop {
    @meet(visit, visit.pose)
  } else {
    @floor.tolls[visit.pose] = at_stop
    @first_stop[visit.pose] = visit.stop
    @buckets[0].push(visit)
  }
}

// Goes on until there have been that many meetings, or there's nowhere left to go.
fn Search.spread(edit self, meetings_wanted: Int) {
  var cost = 0, front = List<Visit>()
  while @meetings.size < meetings_wanted and @buckets.any(bucket => not bucket.is_empty()) {
    swap(edit front, edit @buckets[cost])
    for index, visit in front {
      if front.get(index + 8) is some(later) { @prefetch_around(later.pose) }
      @step_from(visit, cost)
    }

    front.clear()
    cost = (cost + 1) % bucket_count
  }
}

// A front crosses many rows, so on a large map nearly every step would wait for memory.
inline fn Search.prefetch_around(self, pose: Int) {
  for row in -1..=1 {
    @floor.tolls.prefetch(pose + row * @floor.stride)
    @first_stop.prefetch(pose + row * @floor.stride)
  }
}

inline fn Search.step_from(edit self, visit: Visit, cost: Int) {
  for direction in 0..4 {
    next = u32(Int(visit.pose) + @moves[direction])
    toll = @floor.tolls[next]
    if toll <= max_toll {
      // A toll doesn't depend on the way in, so the first arrival is the cheapest.
      @floor.tolls[next] = arrived + u8(direction)
      @first_stop[next] = visit.stop
      @buckets[(cost + toll) % bucket_count].push(Visit { pose: next, stop: visit.stop })
    } else if toll != no_room and @first_stop[next] != visit.stop {
      @meet(visit, next)
    }
  }
}

fn Search.meet(edit self, from: Visit, pose: u32) {
  to = Visit { pose, stop: @first_stop[pose] }
  if @joined.union(from.stop, to.stop) { @meetings.push(Meeting { from, to }) }
}

// Returns each pose on the way from this one back to its stop.
fn Search.way_back(self, start: Int) -> List<Int> {
  var way: List<Int> = [start], pose = start
  while @floor.tolls[pose] != at_stop {
    pose -= @moves[@floor.tolls[pose] - arrived]
    way.push(pose)
  }

  way
}

fn Search.corridor(self, meeting: Meeting) -> List<Rect> {
  way = @way_back(meeting.from.pose).reversed() + @way_back(meeting.to.pose)
  var legs = List<Rect>(), leg_start = way[0]
  for i in 1..way.size {
    if i + 1 == way.size or way[i + 1] - way[i] != way[i] - way[i - 1] {
      legs.push(@swept(@floor.pose(leg_start), @floor.pose(way[i])))
      leg_start = way[i]
    }
  }

  legs
}

// Returns the area that the robot covers as it goes straight from one pose to another.
fn Search.swept(self, from: Point, to: Point) -> Rect {
  Rect {
    x: min(from.x, to.x),
    y: min(from.y, to.y),
    width: (from.x - to.x).abs() + @floor.robot_width,
    height: (from.y - to.y).abs() + @floor.robot_width,
  }
}
