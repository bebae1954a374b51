// Sends maps with the longest sides through a built program. Given a number, it sends a square map
// with sides of that length instead.

import radiomap { Encoding, Grid, Place, Rect, Side, decode, encode }
import ../tests/support/sending { radio, send_in_fewest }

const robot_width = 7
const wall_spacing = 500

// Walls cross the map's longer side, and each has one door that's just the robot's width.
fn halls(width: Side, height: Side) -> (Grid, List<Rect>) {
  var map = Grid.filled(width, height, :free), doors = List<Rect>()
  for at in wall_spacing..max(width, height) - robot_width by wall_spacing {
    offset = at * 37 % (min(width, height) - robot_width)
    (wall, door) = if width >= height {
      (
        Rect { x: at, y: 0, width: 1, height },
        Rect { x: at, y: offset, width: 1, height: robot_width },
      )
    } else {
      (
        Rect { x: 0, y: at, width, height: 1 },
        Rect { x: offset, y: at, width: robot_width, height: 1 },
      )
    }

    map.fill(wall, :blocked)
    map.fill(door, :free)
    doors.push(door)
  }

  (map, doors)
}

fn send(width: Side, height: Side) {
  (map, doors) = halls(width, height)
  places = [
    Place { name: "first", x: 0, y: 0 },
    Place { name: "last", x: width - 1, y: height - 1 },
  ]
  encoding = send_in_fewest(map, places, robot_width, bytes: 32)
  if encoding.plan.groups != [["first", "last"]] { panic("the places should be connected") }
  check_halls(map, doors, encoding)
  Console.print("{width} x {height}: {encoding.packets.size} packets")
}

// There are no places, so the doors stay open only because they're named. So is a quarter of the
// map, walls and all.
fn send_doorways(width: Side, height: Side) {
  (map, doors) = halls(width, height)
  doorways = doors + [Rect { x: 0, y: 0, width: width / 2, height: height / 2 }]
  encoding = send_in_fewest(map, [], robot_width, bytes: 32, doorways: doorways)
  if encoding.sacrificed.any(strip => strip.x < width / 2 and strip.y < height / 2) {
    panic("floor was given up in the largest doorway")
  }

  check_halls(map, doors, encoding)
  Console.print("{width} x {height}, with doorways: {encoding.packets.size} packets")
}

fn check_halls(map: Grid, doors: [Rect], encoding: Encoding) {
  if encoding.sacrificed_area() == 0 { panic("the fewest packets should give up some floor") }

  var received = decode(encoding.packets.reversed(), max_cells: map.cells.size)
  for door in doors {
    for y in door.y..door.y + door.height {
      for x in door.x..door.x + door.width {
        if received.at(x, y) != :free { panic("the door at ({x}, {y}) was closed") }
      }
    }
  }

  for strip in encoding.sacrificed { received.fill(strip, :free) }
  if received != map { panic("something other than the sacrificed floor was lost") }
}

// Only one corner has been explored, so the largest depth has far to go. There are closed cupboards
// all over, whose insides are hidden. So is any cell whose x + y is more than the depth.
fn send_unexplored(width: Side, height: Side) {
  depth = 32_768
  var map = Grid.filled(width, height, :unknown)
  map.set(0, 0, :free)
  for y in 64..height - 4 by 64 {
    for x in 64..width - 4 by 64 {
      map.fill(Rect { x, y, width: 4, height: 4 }, :blocked)
      map.fill(Rect { x: x + 1, y: y + 1, width: 2, height: 2 }, :unknown)
    }
  }

  encoding = send_in_fewest(map, [], robot_width, bytes: 32, depth: depth)
  if encoding.hidden_area_given_up() == 0 { panic("the fewest packets should give up some space") }

  var received = decode(encoding.packets.reversed(), max_cells: map.cells.size)
  for strip in encoding.sacrificed { received.fill(strip, :free) }
  for strip in encoding.hidden_given_up {
    is_in_cupboard = strip.x % 64 == 1 and strip.width == 2 and 1 <= strip.y % 64 <= 2
    if strip.x + strip.y <= depth and not is_in_cupboard {
      panic("the near cell at ({strip.x}, {strip.y}) was given up")
    }

    received.fill(strip, :unknown)
  }

  if received != map { panic("something other than what's reported was lost") }
  Console.print("{width} x {height}, unexplored: {encoding.packets.size} packets")
}

// A diagonal wall divides the floor, with gaps that are a cell too short for the robot. All of the
// many places are in those, so each has a stop on both sides, and needs a route on only one.
fn send_pinches(side: Side) {
  var map = Grid.filled(side, side, :free)
  for i in 0..side by robot_width { map.set(i, i, :blocked) }
  gap_count = side / robot_width - 3
  places = List.filled_by(100_000, i => {
    at = (1 + i % gap_count) * robot_width + 3
    Place { name: "{i}", x: at, y: at }
  })

  plan = encode(map, places, robot_width, radio(1 << 32, bytes: 32)).plan
  if plan.stops.size != 2 * places.size { panic("each place should be in a pinch") }
  if plan.groups != [places.map(place => place.name)] { panic("there should be one group") }
  if plan.routes.size != places.size - 1 { panic("there should be just enough routes") }
  Console.print("{side} x {side}, with pinches: {plan.routes.size} routes")
}

fn main() {
  if Env.args().first() is some(arg) {
    side = Side.of(arg.to_int() else 0) else panic("the side has to be from 1 to 32768")
    send(side, side)
    send_doorways(side, side)
    send_unexplored(side, side)
    send_pinches(side)
  } else {
    send(32_768, 300)
    send(300, 32_768)
    send(3000, 3000)
    send_doorways(32_768, 300)
    send_doorways(300, 32_768)
    send_doorways(3000, 3000)
    send_unexplored(32_768, 300)
    send_unexplored(300, 32_768)
    send_unexplored(3000, 3000)
    send_pinches(3000)
  }
}
