// A place in a pinch has a stop on each side, and the robot can't pass from one to the other.

import radiomap { Encoding, Grid, Place, Rect, Route, RoutePlan, Side, encode }
import random
import ./support/model
import ./support/samples
import ./support/sending { radio, send_in_fewest }

// A diagonal wall with a gap at (4, 4), and a way round its far end.
fn divided_floor() -> Grid {
  var map = Grid.filled(64, 64, :free)
  for i in 0..=58 {
    if i != 4 { map.set(i, i, :blocked) }
  }

  map
}

const dock = Place { name: "dock", x: 4, y: 4 }
const desk = Place { name: "desk", x: 12, y: 2 }
const bin = Place { name: "bin", x: 2, y: 12 }

fn send(places: [Place], packets: Size) -> Encoding {
  encode(divided_floor(), places, 2, radio(packets, bytes: 14))
}

fn goes_round(corridor: [Rect]) -> Bool { corridor.any(leg => leg.y + leg.height > 59) }

test "a lone place in a pinch has its two stops, and no route" {
  plan = send([dock], 3).plan
  expect plan.cut_off == ["dock"] and plan.groups == [] and plan.routes == []
  expect plan.stops.map(stop => (stop.x, stop.y)) == [(4, 3), (3, 4)]
  expect send([dock], 2) fails :needs_packets(3)
}

test "a place beside a pinch gets only the short route" {
  encoding = send([dock, desk], 3)
  expect encoding.plan.groups == [["dock", "desk"]] and encoding.plan.routes.size == 1
  picture = encoding.picture()
  rows = picture.lines()
  expect rows[5][3..5] == "oo"
  expect rows[5..].sum(row => row.count("o")) == 2

  other_side = send([dock, Place { ..bin, name: "desk" }], 3).plan
  expect other_side.routes.size == 1 and not goes_round(other_side.routes[0].corridor)
}

test "places on both sides of a pinch are joined by the way round" {
  encoding = send_in_fewest(divided_floor(), [dock, desk, bin], 2, bytes: 14)
  expect encoding.plan.groups == [["dock", "desk", "bin"]] and encoding.plan.routes.size == 2
  expect encoding.plan.routes.count(route => goes_round(route.corridor)) == 1
  expect model.connections(encoding.received, 2, [dock, desk, bin]).size == 6
}

test "the way round isn't kept for places in pinches that short routes can join" {
  var map = divided_floor()
  for i in [8, 12] { map.set(i, i, :free) }
  gaps = [4, each(4, 8), each(4, 8, 12)]
  in_gaps = List.filled_by(each(2, 3), i => Place { name: "gap {i}", x: gaps[i], y: gaps[i] })
  places = match each(0..3) {
    0 => in_gaps
    1 => in_gaps + [desk]
    else => [bin] + in_gaps
  }

  routes = encode(map, places, 2, radio(100, bytes: 14)).plan.routes
  expect routes.size == places.size - 1 and not routes.any(route => goes_round(route.corridor))
}

fn plan_in_corners(places: [Place]) -> RoutePlan {
  encode(Grid.parse("..#\n...\n#.."), places, 2, radio(1, bytes: 32)).plan
}

test "places that are joined on both sides of a pinch are one group, with one route" {
  plan = plan_in_corners([Place { name: "a", x: 1, y: 1 }, Place { name: "b", x: 1, y: 1 }])
  expect plan.groups == [["a", "b"]] and plan.routes.size == 1 and plan.stops.size == 4
}

test "a group that's joined on both sides of a wall keeps the shorter route" {
  var map = Grid.filled(64, 64, :free)
  for i in 0..64 {
    if i != 4 and i != 20 { map.set(i, i, :blocked) }
  }

  // A spur on one side of the wall makes the way on that side long.
  above = Rect { x: 13, y: 12, width: 40, height: 1 }
  map.fill(each(above, Rect { x: 12, y: 13, width: 1, height: 40 }), :blocked)
  places = [dock, Place { name: "desk", x: 20, y: 20 }]
  plan = encode(map, places, 2, radio(100, bytes: 14)).plan
  expect plan.groups == [["dock", "desk"]] and plan.routes.size == 1
  expect plan.routes[0].corridor.all(leg => max(leg.x + leg.width, leg.y + leg.height) < 53)
}

test "a place in a pinch may be in two different groups, each with its route" {
  plan = plan_in_corners([
    Place { name: "a", x: 0, y: 0 },
    Place { name: "b", x: 1, y: 1 },
    Place { name: "c", x: 2, y: 2 },
  ])

  expect plan.groups == [["a", "b"], ["b", "c"]]
  expect plan.routes.map(route => [route.from, route.to].sorted()) == plan.groups
}

test "a group is listed with its own routes, even if all of its places are in a larger one" {
  plan = plan_in_corners([
    Place { name: "a", x: 1, y: 1 },
    Place { name: "b", x: 1, y: 1 },
    Place { name: "c", x: 2, y: 2 },
  ])

  expect plan.groups == [["a", "b"], ["a", "b", "c"]]
  expect plan.routes.size == 3 and plan.stops.size == 5 and plan.cut_off == []
}

test "the way round a pinch may be a route from its place to itself" {
  var map = Grid.filled(8, 8, :free)
  for i in [0, 1, 2, 3, 5] { map.set(i, i, :blocked) }
  places = [dock, Place { ..desk, x: 2, y: 0 }, Place { ..bin, x: 0, y: 2 }]
  plan = encode(map, places, 2, radio(1, bytes: 32)).plan
  expect plan.groups == [["dock", "desk", "bin"]]
  expect plan.routes.map(route => [route.from, route.to].sorted()).sorted()
    == [["bin", "dock"], ["desk", "dock"], ["dock", "dock"]]

  has_way_round = each(true, false)
  routes = plan.routes.filter(route => has_way_round or route.from != route.to)
  corridors = model.with_only_floor(map, routes.flat_map(route => route.corridor))
  expect model.connections(corridors, 2, places).has(("desk", "bin")) == has_way_round
}

// One side of a place, by its position in the model's list.
type End { name: Text, side: Int }

// What a route joins, and all the places that the robot can get to from it.
type Link { from: End, to: End, group: List<Text> }

fn link_of(route: Route, map: Grid, width: Side, places: [Place]) -> Link {
  (first, last) = (route.corridor[0], route.corridor[route.corridor.size - 1])
  floor = model.reachable_from(map, width, [(first.x, first.y)])
  group = places.filter(place => {
    model.sides(map, width, place.x, place.y).any(side => side.has_any(floor))
  })

  Link {
    from: end_in(first, route.from, map, width, places),
    to: end_in(last, route.to, map, width, places),
    group: group.map(place => place.name),
  }
}

// A leg is a rectangle of floor, so it has room for the robot on only one side of a pinch.
fn end_in(leg: Rect, name: Str, map: Grid, width: Side, places: [Place]) -> End {
  place = places.first_where(place => place.name == name) else panic("it's a place's name")
  poses =
    model.cells_of(Rect { ..leg, width: leg.width - width + 1, height: leg.height - width + 1 })
  side = model.sides(map, width, place.x, place.y).find_where(side => side.has_any(Set.of(poses)))
  End { name, side: side else panic("a route ends at its places") }
}

// Whether the links lead between each two of the places, without passing through a pinch.
fn join_all(links: [Link], names: [Text]) -> Bool {
  names.all(name => {
    var reached = Set.of(links.flat_map(link => [link.from, link.to]))
    reached.retain(end => end.name == name)
    for _ in links {
      for link in links {
        if reached.has(link.from) or reached.has(link.to) { reached.extend([link.from, link.to]) }
      }
    }

    names.all(other => reached.any(end => end.name == other))
  })
}

test "a group is listed once, with routes that join it and are all needed" (seed: u32) {
  set_time_limit(120s)
  var rng = random.new(seed)
  width = 2 + rng.below(3)
  (map, places) = samples.random_pinches(edit rng, width)
  plan = encode(map, places, width, radio(1000, bytes: 32)).plan
  links = plan.routes.map(route => link_of(route, map, width, places))
  expect links.all(link => plan.groups.has(link.group))
  for group in plan.groups {
    expect plan.groups.count(other => Set.of(other) == Set.of(group)) == 1

    own = links.filter(link => link.group == group)
    expect join_all(own, group)
    for link in own {
      expect not join_all(own.filter(other => other != link), group)
    }
  }

  protected = model.with_only_floor(map, plan.protected_floor())
  expect model.connections(protected, width, places) == model.connections(map, width, places)
  expect plan.stops.size == places.sum(place => model.sides(map, width, place.x, place.y).size)
}
