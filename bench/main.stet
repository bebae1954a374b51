// Times the package on made-up maps. Its argument is the length of a side, which is 1024 by
// default.
import radiomap { Budget, BudgetTooSmall, Cell, Grid, Place, Rect, Side }
import random

const robot_width = 8
const room_side = 90
const door_width = 18

// At 5 cm to a cell, these are rooms of 4.5 m, with doors, furniture and unexplored corners.
fn building(side: Side) -> Grid {
  var map = Grid.filled(side, side, :free), rng = random.new(1)
  for y in 0..=side - room_side by room_side {
    for x in 0..=side - room_side by room_side {
      map.fill(Rect { x, y, width: room_side, height: 2 }, :blocked)
      map.fill(Rect { x, y, width: 2, height: room_side }, :blocked)
      map.fill(Rect { x: x + 5 + rng.below(60), y, width: door_width, height: 2 }, :free)
      map.fill(Rect { x, y: y + 5 + rng.below(60), width: 2, height: door_width }, :free)
      for item in 0..10 {
        size = if item == 0 { 12 } else { 1 + rng.below(4) }
        spot = Rect {
          x: x + 14 + rng.below(54),
          y: y + 14 + rng.below(54),
          width: size,
          height: size,
        }

        map.fill(spot, if item == 0 { :unknown } else { :blocked })
      }
    }
  }

  map
}

// Speckle is the worst case, since nearly every small square is mixed.
fn speckle(side: Side) -> Grid {
  var rng = random.new(1)
  Grid.new(side, side, List.filled_by(side * side, _ => if rng.below(4) == 0 {
    Cell.blocked
  } else {
    Cell.free
  }))
}

fn time(label: Str, map: Grid, depth: Side? = none) {
  var rng = random.new(2)
  places = List.filled_by(20, i => Place {
    name: "{i}",
    x: rng.below(map.width),
    y: rng.below(map.height),
  })

  exact = packets_needed(map, places, Budget { packets: 1 << 32, packet_bytes: 32 }, depth)
  fewest = packets_needed(map, places, Budget { packets: 0, packet_bytes: 32 }, depth)

  start = Clock.monotonic()
  encoding = radiomap.encode(
    map,
    places,
    robot_width,
    Budget { packets: (exact + fewest) / 2, packet_bytes: 32 },
    depth,
  )

  encoded = Clock.monotonic()
  received = radiomap.decode(encoding.packets, max_cells: map.cells.size)
  decoded = Clock.monotonic()

  Console.print(
    "{label}, {received.width} x {received.height}: {exact} packets exactly, and {fewest} at the least"
  )
  floor = map.cells.count(cell => cell == :free)
  Console.print(
    "  {encoding.packets.size} packets give up {encoding.sacrificed_area()} of {floor} free cells, with {encoding.plan.routes.size} routes"
  )
  Console.print("  encode {encoded - start}, decode {decoded - encoded}")
}

fn packets_needed(map: Grid, places: [Place], budget: Budget, depth: Side?) -> Int {
  encoding = radiomap.encode(
    map, places, robot_width, budget, depth,
  ) catch BudgetTooSmall(:needs_packets(count)) {
    return count
  }

  encoding.packets.size
}

fn main() -> u8 {
  side = Side.of(if Env.args().first() is some(arg) { arg.to_int() else 0 } else { 1024 }) else {
    Log.line("the side has to be a number from 1 to 32768")
    return 2
  }

  time("building", building(side))
  for depth in [1, 32_768] {
    time("building at a depth of {depth}", building(side), depth)
  }

  time("speckle", speckle(side))
  0
}
