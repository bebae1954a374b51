// A place in a pinch has a stop on each side, and the robot can't pass from one to the other.

import radiomap { Budget, BudgetTooSmall, Encoding, Grid, Place, Rect, encode }
import ./model

// A diagonal wall with a gap at (4, 4), and a way round its far end.
fn divided_floor() -> Grid {
  var map = Grid.filled(64, 64, :free)
  for i in 0..=58 {
    if i != 4 { map.set(i, i, :blocked) }
  }

  map
}

const dock = Place { name: "dock", x: 4, y: 4 }
const desk = Place { name: "desk", x: 12, y: 2 }
const bin = Place { name: "bin", x: 2, y: 12 }

fn send(places: [Place], packets: Size) -> Encoding {
  encode(divided_floor(), places, 2, Budget { packets, packet_bytes: 14 })
}

fn send_in_fewest(places: [Place]) -> Encoding {
  send(places, 0) catch BudgetTooSmall(:needs_packets(count)) { send(places, count) }
}

fn goes_round(corridor: [Rect]) -> Bool { corridor.any(leg => leg.y + leg.height > 59) }

test "a lone place in a pinch has its two stops, and no route" {
  plan = send([dock], 3).plan
  expect plan.cut_off == ["dock"] and plan.groups == [] and plan.routes == []
  expect plan.stops.map(stop => (stop.x, stop.y)) == [(4, 3), (3, 4)]
  expect send([dock], 2) fails :needs_packets(3)
}

test "a place beside a pinch gets only the short route" {
  encoding = send([dock, desk], 3)
  expect encoding.plan.groups == [["dock", "desk"]] and encoding.plan.routes.size == 1
  picture = encoding.picture()
  rows = picture.lines()
  expect rows[5][3..5] == "oo"
  expect rows[5..].sum(row => row.count("o")) == 2

  other_side = send([dock, Place { ..bin, name: "desk" }], 3).plan
  expect other_side.routes.size == 1 and not goes_round(other_side.routes[0].corridor)
}

test "places on both sides of a pinch are joined by the way round" {
  encoding = send_in_fewest([dock, desk, bin])
  expect encoding.plan.groups == [["dock", "desk", "bin"]] and encoding.plan.routes.size == 2
  expect encoding.plan.routes.count(route => goes_round(route.corridor)) == 1
  expect model.connections(encoding.received, 2, [dock, desk, bin]).size == 6
}
