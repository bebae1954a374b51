// Where the robot stands to visit a place.

import radiomap { Grid, Place, Rect, Side, encode }
import ./support/sending { radio }

fn stops_on(map: Grid, robot_width: Side, x: Int, y: Int) -> List<Rect> {
  places = [Place { name: "dock", x, y }]
  encode(map, places, robot_width, radio(1, bytes: 32)).plan.stops
}

fn square(x: Int, y: Int, side: Side) -> Rect { Rect { x, y, width: side, height: side } }

test "a robot of even width stops with the place on any of its four middle cells" {
  expect stops_on(Grid.parse("....#\n.....\n.....\n.....\n....."), 4, 3, 2) == [square(1, 1, 4)]
  expect stops_on(Grid.parse(".....\n.....\n.....\n.....\n....#"), 4, 3, 2) == [square(1, 0, 4)]

  var floor = Grid.filled(7, 7, :free)
  floor.set(6, 0, :blocked)
  expect stops_on(floor, 6, 4, 3) == [square(1, 1, 6)]
}

test "on a bare floor, the place is on the lower right of the middle cells" {
  expect stops_on(Grid.filled(10, 10, :free), 4, 5, 5) == [square(3, 3, 4)]
}
