# radiomap
Coarsens a robot's obstacle map to fit small radio messages, while keeping doorways open and
unexplored space distinct.

It finds routes wide enough for the robot between named places, and protects them. Then it describes
the map as nested squares, giving up other floor, cheapest scraps first, until the packets fit your
budget. Each packet decodes by itself, and the area of a missing one is unknown. A sender may also give
up the unknown space behind walls, by choosing an exploring depth, and may name doorways to keep open.
A tight budget can wall off the way to unexplored space, unless you put a place in the opening.

## Using it
Add the package with `stet add PATH club/radiomap`, where PATH is this folder.

```
import club/radiomap { Budget, Grid, Place, Receiver }

fn main() {
  // . is free, # is blocked and ? is unknown.
  map = Grid.parse("""
    ........
    ........
    #..?....
    .#??...#
    """)

  places = [Place { name: "dock", x: 0, y: 0 }, Place { name: "door", x: 7, y: 0 }]
  budget = Budget { packets: 1, packet_bytes: 14 }
  encoding = radiomap.encode(map, places, robot_width: 2, budget: budget)
  for name in encoding.plan.cut_off { Console.print("There's no route to {name}.") }
  Console.print("{encoding.sacrificed_area()} cells were given up:\n{encoding.picture()}")

  // On the other robot:
  var receiver = Receiver.new(max_cells: 1_000_000)
  for packet in encoding.packets {
    receiver.add(packet) catch e { Log.line("skipped a packet: {e}") }
  }

  Console.print("Received:\n{receiver.map}")
}
```

In the picture, `x` is sacrificed floor and `o` is the protected corridor:

```
3 cells were given up:
oooooooo
oooooooo
#xx?....
x#??...#
Received:
........
........
##??....
##??...#
```

| Call | What it does |
|-|-|
| `Grid.new(width, height, cells)`, `Grid.filled`, `Grid.parse` | Make a map, of up to 32,768 cells a side. `at` reads it, and `set` and `fill` change it. |
| `encode(map, places, robot_width, budget)` | Returns an `Encoding`. If the budget is too small, it fails with `:needs_packets(n)` or `:needs_packet_bytes(n)`. |
| `encode(…, exploring_depth: n)` | The same, but it may also send hidden space as wall. See below. |
| `encode(…, doorways: rects)` | The same, but it never closes those doorways. See below. |
| `encoding.packets`, `.received` | The bytes to send, and the map that they decode to. |
| `encoding.sacrificed`, `.sacrificed_area()`, `.picture()` | The floor that was given up, as rectangles, a number of cells or a drawing. |
| `encoding.hidden_given_up`, `.hidden_area_given_up()` | The hidden cells that were sent as wall, as strips one cell high in reading order, or a number of cells. The picture has `+` for them. With no depth there are none. |
| `encoding.plan` | The `groups` of connected places, those that are `cut_off`, the `routes` that join each group, with none to spare, and the robot's `stops`. |
| `Receiver.new()`, `.add(packet)`, `.map`, `.is_complete()` | Rebuilds a map from packets in any order. It refuses one that's `:damaged` or from an `:other_map`, for which you start a new Receiver. |
| `decode(packets)` | The same in one call, which fails if any packet is refused. |
| `Receiver.new(max_cells: n)`, `decode(packets, max_cells: n)` | The same, with your own limit on the map's size. See below. |

The robot is a square, `robot_width` cells wide, and is at a place when it covers that cell. A doorway
is sure to stay open only if you name it, or it's the one way between two places. NOTES.md has the other
decisions, and core/packet.stet describes the bytes. A packet's header takes about 13 bytes for a map of
256 cells a side.

**A receiver takes a map of up to 16,777,216 cells,** which is 4,096 by 4,096 or any other shape of
that area, and so does `decode`. A larger one is refused as `:map_too_large(cells)`, since each cell
takes a byte, and one packet of 17 bytes can describe a map of 1 GB. To raise the limit or lower it,
give `max_cells`. `Receiver.new(max_cells: 32_768 * 32_768)` takes any map. The limit doesn't apply to
`encode`, so a sender isn't told that its map is too large for a receiver.

demo/main.stet sends a clubhouse in 32-byte packets and loses one. To see it, build it with
`stet build demo/main.stet -o tmp/demo` and run `tmp/demo`.

## Keeping doorways open
A tight budget closes doorways that are off the routes, which can make other trips longer. To keep one
open, name it as a `Rect`, whose (x, y) is its top left cell. This one is the lower of two:

```
import club/radiomap { Budget, Grid, Place, Rect }

fn main() {
  map = Grid.parse("""
    .......#........
    ................
    ................
    .......#........
    .......#........
    ................
    ................
    .......#........
    """)

  places = [Place { name: "dock", x: 1, y: 1 }, Place { name: "desk", x: 14, y: 1 }]
  doorways = [Rect { x: 6, y: 5, width: 3, height: 2 }]
  budget = Budget { packets: 2, packet_bytes: 16 }
  encoding = radiomap.encode(map, places, robot_width: 2, budget: budget, doorways: doorways)
  Console.print(encoding.picture())
}
```

It's protected floor, like the route, with a depth or without. One packet would have to close it, so
that budget fails with `:needs_packets(2)`.

```
oooo...#ooooooo.
ooooooooooooooo.
..oooooooo......
.......#........
.......#........
......ooo.......
......ooo.......
.......#........
```

- **Only the rectangle is protected, and not the way to it.** Make it as wide as the robot, and long
  enough to reach the floor that you need on each side.
- **Naming a doorway doesn't open a shut door.** A wall or an unknown cell in the rectangle isn't
  refused. It arrives as it is, even if it's hidden, and is drawn as `#` or `?`. The rest is still
  protected.
- Doorways may be of any size, overlap or repeat, and come in any order. They aren't sent.
- One that isn't wholly on the map, or whose width or height is under 1, fails with a `DoorwayError`.
  Its `index` is the first such doorway's position in the list, from 0.

## Keeping the way to unexplored space
**A tight budget can wall off the way to unexplored space, with a depth or without.** The floor in an
opening is floor like any other, and may be sent as wall. The receiver then has a closed room, so an
exploring robot may think that it has finished. `encode` doesn't fail, and just reports that floor as
sacrificed. Here the robot is 2 wide, the one place is at (3, 3), and there's 1 packet of 14 bytes:

```
sent              received
########????????  ########????????
#......#????????  ########????????
#......#????????  ##..####????????
#.......????????  ##..####????????
#.......????????  ########????????
#......#????????  ########????????
#......#????????  ########????????
########????????  ########????????
```

**A place in the opening keeps the way to it** from each other place that the robot could reach it
from. Put it on the floor beside the unknown cells, and check that it isn't in `plan.cut_off`. With a
second place at (7, 3), this budget fails with `:needs_packets(2)`, and in 2 packets the robot can get
to the opening. A named doorway would keep the opening, but not the way to it.

## Giving up the space behind walls
A lidar scan leaves unknown cells behind every wall and inside every cupboard, and their border with
the walls is costly to send. An exploring robot only needs the unknown space that opens onto floor, so
a sender may give an exploring depth, from 1 to 32,768:

```
encoding = radiomap.encode(map, places, robot_width: 7, budget: budget, exploring_depth: 7)
Console.print("{encoding.hidden_area_given_up()} hidden cells were sent as wall.")
```

An unknown cell is *near* if it can be reached from a free cell in at most that many steps, each up,
down, left or right onto an unknown cell of the map. Near cells stay unknown. The other unknown cells
are *hidden*. If the exact map doesn't fit, a nested square that holds a wall may be sent as all wall,
so long as it holds no near cell and no protected floor. Hidden space goes before any floor does. A
depth keeps the near cells, but not the floor that leads to them, which can still be walled off.

**A receiver can't tell a given-up cell from a true wall.** The packets don't give the depth either.
An unexplored room may look walled off just past its door, so don't keep those walls as fact, or let
them overwrite what a robot has seen for itself. Only the sender has the report of what was given up.

**To choose a depth,** ask how far past the floor a robot needs unknown space to stay unknown, in cells.
- A depth of 1 keeps just the unknown cells that border the floor, and saves the most. It suits a robot
  that drives up to that edge and scans again.
- If a robot only explores openings that it would fit into, give at least its width. If it plans
  further into the unknown, give that distance.
- 32,768 gives up only space that's sealed off, or further away than that. One gap in an outer wall can
  make all the space outside near.

A smaller depth never needs more packets. To see what one needs, ask with a budget of 0 packets. These
are the counts for a simulated lidar scan of a building 12 m by 8 m, at 5 cm to a cell, with walls two
cells thick, six places, a robot 7 wide and 32-byte packets (tests/depths.tests):

| Depth | Fewest packets | Fewest that keep all the floor |
|-:|-:|-:|
| None | 51 | 117 |
| 20 | 44 | 114 |
| 7 | 39 | 112 |
| 1 | 34 | 109 |

That scan is full of shadows, whose edges are near at any depth. A map whose walls are well explored
saves far more: a round room 200 cells across, with one unexplored door, goes from 25 packets to 2 at a
depth of 10, and to 1 at a depth of 1.

## Damaged and stale packets
A packet that's wrongly accepted can show a wall as floor, so each has two checks of 32 bits. Neither
relies on the other, and neither stops a deliberate forgery.

| A packet that's | Is refused as | By | And gets through |
|-|-|-|-|
| Damaged by accident, even the first one heard | `:damaged` | A CRC-32C of the packet | About once in 4.3 billion |
| From another map, or another version of this one | `:other_map` | A tag, which is a hash of the whole encoding | About once in 4.3 billion |

All the packets of an encoding have one tag, so if two maps share it, all of their packets can mix. A
receiver keeps to the map of the first packet that it accepts, and can't tell which of two is newer.

The checks take 8 bytes of every packet. With 32-byte packets, a map needs a fifth to a quarter more
of them than it would with checks of 16 bits, which would let about one in 65,536 through.

## Speed
bench/main.stet gave these times on one core, for furnished rooms with 20 places and 32-byte packets.
A map of pure speckle, which is the worst case, takes 6 to 10 times as long to encode. It also
needs about 22 bytes of memory for each cell, which would be some 24 GB for the largest map. A depth
adds a fifth to a third to the rooms' times, whether it's 1 or 32,768, since no cell is searched twice.
Each doorway adds one quick pass over its own cells.

| Cells a side | Packets if exact | Fewest packets | Encode | Decode |
|-:|-:|-:|-:|-:|
| 256 | 38 | 6 | 0.7 ms | 0.03 ms |
| 1,024 | 1,131 | 75 | 13 ms | 0.7 ms |
| 4,096 | 19,894 | 1,056 | 0.3 s | 17 ms |
| 32,768 | 1,422,941 | 71,078 | 60 s, in about 8 GB | 1.4 s |

## How sure it is
**Proved,** for every map, set of places, robot width, budget, depth and list of doorways. The claims
are on `encode` in radiomap.stet, on `Receiver.add`, and in proved.stet. `encode` doesn't check its own
answer.

Whichever packets are lost, repeated or out of turn:
- A blocked or unknown cell never becomes free.
- A receiver accepts the packets that do come, if `max_cells` allows the map.
- Each cell is sent in one packet. If that packet came, the receiver has the cell as
  `encoding.received` does. If it didn't, the cell is unknown.
- `is_complete` is true just when every packet has arrived.

Once every packet has arrived:
- Places that the robot could travel between are still connected, and no others become connected.
  core/travel.stet says what it is to travel.
- Each wall is still a wall. Each unexplored cell is still unknown, unless it's hidden and has become
  wall. core/hidden.stet says which cells are hidden.
- Each cell of a named doorway is as the sender has it, and isn't reported as given up. That covers
  only the rectangle: lost floor beside it can still stop the robot from getting through.

Of what `encode` returns:
- The number of packets and the size of each are within the budget.
- Each route's corridor arrives as floor, and is enough by itself to take the robot from one of its
  places to the other.
- Two places share a group just when they're connected, and a place is listed as cut off just when it
  can reach no other. No group is listed twice.
- `sacrificed` covers each cell of lost floor once, and nothing else. `sacrificed_area` is the number
  of those cells. `hidden_given_up` and `hidden_area_given_up` are the same for the unknown cells that
  arrive as wall.

Of failures and panics:
- `encode` fails for a bad place, or else for the first bad doorway, and otherwise only by asking for
  more than the budget has. If it asks for more packets, it doesn't fail once it has them. If it asks
  for larger ones, it asks only once, and for at most 19 bytes.
- `encode`, `decode` and `Receiver.add` always end, and don't panic, whatever bytes arrive. A packet
  that's refused changes nothing.
- Whatever bytes arrive, the map of a receiver or of `decode` is a single cell or is within `max_cells`.
  If no limit is given, it has at most 16,777,216 cells.
- `Grid.new`, `Grid.parse`, `picture`, `sacrificed_area` and `hidden_area_given_up` don't panic.

**Where the proofs stop.**
- What a receiver has is proved only while all that it has accepted are one encoding's packets, byte
  for byte. So if your radio pads packets with zeros, it's only tested.
- A damaged or stale packet that gets past the checks can show a wall as floor. The odds of that come
  from the checks' sizes, and aren't proved.
- They keep near cells unknown, but don't keep a way to them.
- A lost packet may cut a route or hide a doorway, since its area is unknown.
- They don't cover running out of memory. They limit the map that a receiver holds, and not what it
  needs to read a packet or to note which ones have come.
- They don't cover running out of stack in the encoder's recursion, which goes down at most 15 levels
  of squares. `encode` panics if it's given billions of places.
- They assume the claims of Stet's own libraries, such as its bit writer and its union-find.

**Checked at run time.** A robot's width, an exploring depth and the sides given to `Grid.filled` have
to be from 1 to 32,768. A budget's numbers can't be negative, and `Grid.set`, `fill` and `row` have to
stay on the map. Otherwise the program panics.

**Only tested:**
- That damaged and stale packets are refused, that padded ones are accepted, and that the default limit
  is no lower than 16,777,216 cells. The tests try a million damaged packets and some 670,000 pairs of
  maps. That's enough to catch a check of 16 bits, but not to measure odds of one in a billion.
- How much floor and hidden space are kept. A map that fits is sent exactly, hidden space goes before
  floor and only in a square with a wall, and a larger budget keeps all that a smaller one does. With
  packets of 16 bytes or more, either is given up only when every packet of the budget is used, except
  on a map of over 512 cells a side in the smallest packets that it allows (see NOTES.md). Another
  choice of squares may still keep a little more.
- That the number of packets that's asked for is the least for the doorways, the depth and the routes
  found, and is no more for a smaller depth than for a larger one or none. The size that's asked for
  suits any map with those sides, and may be a byte or two more than this one needs.
- That `encoding.plan` is the same with any depth and doorways as with none, that the doorways' order
  and repeats don't change the packets, and that strips are in reading order.
- That a group's own routes are enough to join it, and that each of them is needed.
- That each side of a pinch has one stop, and that a stop is as nearly centered as there's room for.
- What `Grid.parse` reads and `picture` draws, and which routes are chosen.

The tests also compare connections and near cells with a slow, plain model, on generated maps and on
simulated lidar scans of about 300 cells a side with a robot 7 wide. test/large_maps.stet sends maps
with the longest sides, and 100,000 places in pinches, through a built program. slow/largest_map.sh
sends the largest map, with no depth, with the largest, with doorways and with pinches, and has to be
run by hand.
