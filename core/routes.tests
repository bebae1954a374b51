import random
import ../tests/support/model
import ../tests/support/samples
import ./grid { Grid, Rect, Side }
import ./survey { Survey }

fn plan_on(map: Grid, robot_width: Side, places: [Place]) -> RoutePlan {
  plan(Poses.new(Survey.new(map), robot_width), places)
}

fn pairs_in(groups: [List<Text>]) -> Set<(Text, Text)> {
  var pairs = Set<(Text, Text)>()
  for group in groups {
    for from in group {
      pairs.extend(group.filter(to => to != from).map(to => (from, to)))
    }
  }

  pairs
}

const two_rooms = """
  ....#....
  ....#....
  .........
  .........
  ....#....
  """

const west = Place { name: "west", x: 0, y: 0 }
const east = Place { name: "east", x: 8, y: 0 }

test "a robot passes a doorway that's just its width, and no narrower one" {
  map = Grid.parse(two_rooms)
  narrow = plan_on(map, 2, [west, east])
  expect narrow.groups == [["west", "east"]] and narrow.cut_off == [] and narrow.routes.size == 1
  wide = plan_on(map, 3, [west, east])
  expect wide.groups == [] and wide.cut_off == ["west", "east"] and wide.routes == []
}

test "a route doesn't cross unknown space, a corner or the map's edge" {
  map = Grid.parse(each(".?.\n.?.", ".#.\n#..", ".#.\n.#."))
  expect plan_on(map, 1, [west, Place { name: "east", x: 2, y: 0 }]).groups == []
}

test "a corridor has a rectangle for each straight leg" {
  map = Grid.parse("....\n....\n##..\n##..")
  [route] = plan_on(map, 2, [west, Place { name: "south", x: 3, y: 3 }]).routes
    else panic("there's one way")
  legs = if route.from == "west" { route.corridor } else { route.corridor.reversed() }
  expect legs
    == [Rect { x: 0, y: 0, width: 4, height: 2 }, Rect { x: 2, y: 0, width: 2, height: 4 }]
}

test "a place in a pinch belongs to the groups on both sides, which stay apart" {
  map = Grid.parse("..#\n...\n#..")
  places = [west, Place { name: "pinch", x: 1, y: 1 }, Place { name: "south", x: 2, y: 2 }]
  expect plan_on(map, 2, places).groups == [["west", "pinch"], ["pinch", "south"]]
}

test "the corridors are free, and by themselves join all that the map does" (seed: u32) {
  var rng = random.new(seed)
  map = samples.random_map(edit rng, 24)
  places = samples.random_places(edit rng, map)
  robot_width = each(1..=4)
  found = plan_on(map, robot_width, places)
  expected = model.connections(map, robot_width, places)
  expect pairs_in(found.groups) == expected
  expect found.cut_off
    == places.map(place => place.name).filter(name => not expected.any(pair => pair.0 == name))

  corridors = model.with_only_floor(map, found.protected_floor())
  for i, cell in corridors.cells { expect cell != :free or map.cells[i] == :free }
  expect model.connections(corridors, robot_width, places) == expected
}
