// Sends a map of the clubhouse over a radio that carries 32 bytes at a time, and loses a packet.
import radiomap { Budget, BudgetTooSmall, Encoding, Grid, Place, Receiver }

const clubhouse = """
  ################################################????????????????
  #....................#....................#....?????????????????
  #...............##...#...............#....#....?????????????????
  #....................#....................#...??????????????????
  #....................#.................#..#....?????????????????
  #.........................................#.....????????????????
  #.........................................#.....????????????????
  #...................................#.....#.....????????????????
  #.........................................#.......???....??..??#
  #....................#....................#........?..........?#
  #..........#.........#....................#....................#
  #....................#########....#########....................#
  #....................#....................#..........#.........#
  #..#.....#...........#....................#................#...#
  #....................#..#.................#....................#
  #................#...#.........................................#
  #....................#.........................................#
  #..#.....#...........#.........................................#
  #..............................................................#
  #.........................................#....................#
  #............##......#......#.............#....................#
  #.....#..............#...#..........#.....#....#...............#
  #....................#....................#....................#
  ################################################################
  """

const robot_width = 3

const places: List<Place> = [
  Place { name: "charger", x: 1, y: 2 },
  Place { name: "workbench", x: 57, y: 19 },
]

fn send(map: Grid, packets: Size) -> Encoding {
  radiomap.encode(map, places, robot_width, Budget { packets, packet_bytes: 32 })
}

fn main() {
  map = Grid.parse(clubhouse)

  for packets in [1, 3, 4, 6] {
    encoding = send(map, packets) catch BudgetTooSmall(problem) {
      Console.print("In {packets.with_noun("packet", "packets")}, {problem}.")
      continue
    }

    Console.print("In {packets} packets, {encoding.sacrificed_area()} cells of floor are given up.")
  }

  encoding = send(map, 4)
  for group in encoding.plan.groups { Console.print("\nConnected: {group.join(", ")}") }
  Console.print("In 4 packets, x is the floor that's given up, and o is the protected route:")
  Console.print(encoding.picture())

  var receiver = Receiver.new()
  for index, packet in encoding.packets {
    if index != 1 { receiver.add(packet) }
  }

  Console.print("\nWithout the second packet, a receiver has:\n{receiver.map}")
}
