// Sends maps with the longest sides through a built program. Given a number, it sends a square map
// with sides of that length instead.

import radiomap { Budget, BudgetTooSmall, Grid, Place, Rect, Side, decode, encode }

const robot_width = 7
const wall_spacing = 500

// Walls cross the map's longer side, and each has one door that's just the robot's width.
fn halls(width: Side, height: Side) -> (Grid, List<Rect>) {
  var map = Grid.filled(width, height, :free), doors = List<Rect>()
  for at in wall_spacing..max(width, height) - robot_width by wall_spacing {
    offset = at * 37 % (min(width, height) - robot_width)
    (wall, door) = if width >= height {
      (
        Rect { x: at, y: 0, width: 1, height },
        Rect { x: at, y: offset, width: 1, height: robot_width },
      )
    } else {
      (
        Rect { x: 0, y: at, width, height: 1 },
        Rect { x: offset, y: at, width: robot_width, height: 1 },
      )
    }

    map.fill(wall, :blocked)
    map.fill(door, :free)
    doors.push(door)
  }

  (map, doors)
}

fn fewest_packets(map: Grid, places: [Place]) -> Int {
  _ = encode(map, places, robot_width, Budget {
    packets: 0,
    packet_bytes: 32,
  }) catch BudgetTooSmall(:needs_packets(count)) {
    return count
  }

  panic("no map fits in no packets")
}

fn send(width: Side, height: Side) {
  (map, doors) = halls(width, height)
  places = [
    Place { name: "first", x: 0, y: 0 },
    Place { name: "last", x: width - 1, y: height - 1 },
  ]
  encoding = encode(map, places, robot_width, Budget {
    packets: fewest_packets(map, places),
    packet_bytes: 32,
  })

  if encoding.plan.groups != [["first", "last"]] { panic("the places should be connected") }
  if encoding.sacrificed_area() == 0 { panic("the fewest packets should give up some floor") }

  var received = decode(encoding.packets.reversed())
  for door in doors {
    for y in door.y..door.y + door.height {
      for x in door.x..door.x + door.width {
        if received.at(x, y) != :free { panic("the door at ({x}, {y}) was closed") }
      }
    }
  }

  for strip in encoding.sacrificed { received.fill(strip, :free) }
  if received != map { panic("something other than the sacrificed floor was lost") }
  Console.print("{width} x {height}: {encoding.packets.size} packets")
}

fn main() {
  if Env.args().first() is some(arg) {
    side = Side.of(arg.to_int() else 0) else panic("the side has to be from 1 to 32768")
    send(side, side)
  } else {
    send(32_768, 300)
    send(300, 32_768)
    send(3000, 3000)
  }
}
