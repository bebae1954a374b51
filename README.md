# radiomap
This Stet package lets robots share floor maps over a radio that carries very little. You give it a map
whose cells are free, blocked or unknown, and a budget of packets. It returns packets that fit the
budget, and another robot turns those back into a map.

If the exact map doesn't fit, the package gives up scraps of floor, and tells you which. It never shows
a wall or an unexplored cell as floor. You can name places, such as a dock and a door, and it keeps a
route between them that's wide enough for the robot. Each packet decodes by itself, and the area of a
lost one is unknown.

## Sending and receiving a map
Add the package with `stet add PATH club/radiomap`, where PATH is this folder. This program sends a map
in one packet of 14 bytes, for a robot that's 2 cells wide, and then receives it. Cells count from 0,
with x to the right and y downward.

```
import club/radiomap { Budget, Grid, Place, Receiver }

fn main() {
  // . is free, # is blocked and ? is unknown.
  map = Grid.parse("""
    ........
    ........
    #..?....
    .#??...#
    """)

  places = [Place { name: "dock", x: 0, y: 0 }, Place { name: "door", x: 7, y: 0 }]
  budget = Budget { packets: 1, packet_bytes: 14 }
  encoding = radiomap.encode(map, places, robot_width: 2, budget: budget)
  for name in encoding.plan.cut_off { Console.print("There's no route to {name}.") }
  Console.print("{encoding.sacrificed_area()} cells were given up:\n{encoding.picture()}")

  // On the other robot:
  var receiver = Receiver.new()
  for packet in encoding.packets {
    receiver.add(packet) catch e { Log.line("skipped a packet: {e}") }
  }

  Console.print("Received:\n{receiver.map}")
}
```

It prints this. In the first picture, `x` is floor that was given up, or *sacrificed*, and `o` is floor
that was *protected*, so that it couldn't be.

```
3 cells were given up:
oooooooo
oooooooo
#xx?....
x#??...#
Received:
........
........
##??....
##??...#
```

The map is sent as nested squares, and a square whose cells are all alike takes only a few bits. So to
save bits, a square of floor and wall is sent as all wall, or one of floor and unknown space as all
unknown. The squares that lose the least floor for each bit go first.

demo/main.stet sends a clubhouse in 32-byte packets and loses one. To see it, build it with
`stet build demo/main.stet -o tmp/demo` and run `tmp/demo`.

## Finding a budget that works
A map that fits the budget is sent exactly. If even the coarsest map that keeps the routes doesn't fit,
`encode` fails with a `BudgetTooSmall`, which says what to ask for.

- `:needs_packet_bytes(n)` means that the packets have to be at least n bytes long. That's never more
  than 19. A packet's header takes about 13 bytes for a map of 256 cells a side.
- `:needs_packets(n)` means that the map needs n packets of that size.

So to find the fewest packets that will do, ask with a budget of 0. This program prints
`It takes 4 packets.`

```
import club/radiomap { Budget, BudgetTooSmall, Grid }

fn main() {
  map = Grid.parse("#?#?#?#?#?#?#?#?")
  nothing = Budget { packets: 0, packet_bytes: 12 }
  encoding = radiomap.encode(map, [], 1, nothing) catch BudgetTooSmall(:needs_packets(count)) {
    radiomap.encode(map, [], 1, Budget { ..nothing, packets: count })
  }

  Console.print("It takes {encoding.packets.size} packets.")
}
```

The fewest packets give up the most floor. A larger budget keeps all that a smaller one does.

## Places and routes
The robot is a square, `robot_width` cells wide, and it's at a place when it covers that place's cell.
`encoding.plan` says what was protected for the places.

- A *stop* is the square of floor where the robot stands to visit a place. It's as nearly centered on
  the place as there's room for. The plan's `stops` lists them.
- A *group* is two or more places that the robot can travel between, and `groups` lists each one once. A
  place that leads to no other isn't an error, and is listed in `cut_off`.
- A *route* joins two places, and its *corridor* is the floor that the robot sweeps on the way. The
  plan's `routes` are just enough to join each group, so a trip may be longer on the received map.
- A *pinch* is a gap between two corners that the robot can reach into from both sides, but can't pass
  through. A place in a pinch has a stop on each side, and so it can be in more than one group.

For a robot 2 wide, the middle cell of this map is a pinch:

```
..#
...
#..
```

## Receiving
A `Receiver` takes packets in any order, and more than once. Its `map` has all that it has heard so far,
and `is_complete()` says whether every packet has arrived. It refuses a packet that's `:damaged` or from
an `:other_map`, and stays as it was. To receive the other map, start a new `Receiver`.

**A receiver takes a map of up to 16,777,216 cells,** which is 4,096 by 4,096 or any other shape of
that area, and so does `decode`. A larger one is refused as `:map_too_large(cells)`, since each cell
takes a byte, and one packet of 17 bytes can describe a map of 1 GB. To raise the limit or lower it,
give `max_cells`. `Receiver.new(max_cells: 32_768 * 32_768)` takes any map. The limit doesn't apply to
`encode`, so a sender isn't told that its map is too large for a receiver.

## Keeping doorways open
A tight budget closes doorways that are off the routes. A doorway is sure to stay open only if you name
it, or it's the one way between two places. Name it as a `Rect`, whose (x, y) is its top left cell. This
program names the lower of two:

```
import club/radiomap { Budget, Grid, Place, Rect }

fn main() {
  map = Grid.parse("""
    .......#........
    ................
    ................
    .......#........
    .......#........
    ................
    ................
    .......#........
    """)

  places = [Place { name: "dock", x: 1, y: 1 }, Place { name: "desk", x: 14, y: 1 }]
  doorways = [Rect { x: 6, y: 5, width: 3, height: 2 }]
  budget = Budget { packets: 2, packet_bytes: 16 }
  encoding = radiomap.encode(map, places, robot_width: 2, budget: budget, doorways: doorways)
  Console.print(encoding.picture())
}
```

The doorway is protected floor, like the route. One packet would have to close it, so that budget would
fail with `:needs_packets(2)`.

```
oooo...#ooooooo.
ooooooooooooooo.
..oooooooo......
.......#........
.......#........
......ooo.......
......ooo.......
.......#........
```

- **Only the rectangle is protected, and not the way to it.** Make it as wide as the robot, and long
  enough to reach the floor that you need on each side. The floor just past its ends can still be lost.
- **Naming a doorway doesn't open a shut door.** A wall or an unknown cell in the rectangle isn't
  refused. It arrives as it is, and is drawn as `#` or `?`. The rest is still protected.
- Doorways may be of any size, even narrower than the robot. They may overlap or repeat, and come in any
  order. They aren't sent.
- One that isn't wholly on the map, or whose width or height is under 1, fails with a `DoorwayError`.
  Its `index` is the first such doorway's position in the list, from 0.

## Keeping the way to unexplored space
**A tight budget can wall off the way to unexplored space,** with an exploring depth (see the next
section) or without. The floor in an opening is floor like any other, and may be sent as wall. The
receiver then has a closed room, so an exploring robot may think that it has finished. `encode` doesn't
fail, and just reports that floor as sacrificed. Here the robot is 2 wide, the one place is at (3, 3),
and there's 1 packet of 14 bytes:

```
sent              received
########????????  ########????????
#......#????????  ########????????
#......#????????  ##..####????????
#.......????????  ##..####????????
#.......????????  ########????????
#......#????????  ########????????
#......#????????  ########????????
########????????  ########????????
```

**A place in the opening keeps the way to it** from each other place that the robot could reach it
from. Put it on the floor beside the unknown cells, and check that it isn't in `plan.cut_off`. With a
second place at (7, 3), this budget fails with `:needs_packets(2)`, and in 2 packets the robot can get
to the opening. A named doorway would keep the opening, but not the way to it.

## Giving up the space behind walls
A lidar scan leaves unknown cells behind every wall and inside every cupboard, and their border with
the walls is costly to send. An exploring robot only needs the unknown space that opens onto floor, so
a sender may give `encode` an exploring depth, such as `exploring_depth: 7`. It can be from 1 to 32,768.

An unknown cell is *near* if it can be reached from a free cell in at most that many steps, each up,
down, left or right onto an unknown cell of the map. Near cells stay unknown. The other unknown cells
are *hidden*, and with no depth there are none. If the exact map doesn't fit, a nested square that
holds a wall may be sent as all wall, so long as it holds no near cell, no protected floor and no
unknown cell of a doorway. Hidden space goes before any floor does, and the picture has `+` for it.
Hidden cells in a doorway stay unknown. A depth keeps the near cells, but not the floor that leads to
them, which can still be walled off.

**A receiver can't tell a given-up cell from a true wall.** The packets don't give the depth either.
An unexplored room may look walled off just past its door, so don't keep those walls as fact, or let
them overwrite what a robot has seen for itself. Only the sender has the report of what was given up.

**To choose a depth,** ask how far past the floor a robot needs unknown space to stay unknown, in cells.
- A depth of 1 keeps just the unknown cells that border the floor, and saves the most. It suits a robot
  that drives up to that edge and scans again.
- If a robot only explores openings that it would fit into, give at least its width. If it plans
  further into the unknown, give that distance.
- 32,768 gives up only space that's sealed off, or further away than that. One gap in an outer wall can
  make all the space outside near.

A budget that works with no depth works with any, and a smaller depth never needs more packets. These
are the counts for a simulated lidar scan of a building 12 m by 8 m, at 5 cm to a cell, with walls two
cells thick, six places, a robot 7 wide and 32-byte packets (tests/depths.tests):

| Depth | Fewest packets | Fewest that keep all the floor |
|-:|-:|-:|
| None | 51 | 117 |
| 20 | 44 | 114 |
| 7 | 39 | 112 |
| 1 | 34 | 109 |

That scan is full of shadows, whose edges are near at any depth. A map whose walls are well explored
saves far more: a round room 200 cells across, with one unexplored door, goes from 25 packets to 2 at a
depth of 10, and to 1 at a depth of 1.

**A depth can now and then lose more floor than none,** in the same budget. The one row
`??#..###..##?????`, in 2 packets of 13 bytes, loses one cell of floor with no depth. With a depth of 9
it loses two, and gives up no hidden space.

## Damaged and stale packets
A packet that's wrongly accepted can show a wall as floor, so each has two checks of 32 bits. Neither
relies on the other, and neither stops a deliberate forgery.

| A packet that's | Is refused as | By | And gets through |
|-|-|-|-|
| Damaged by accident, even the first one heard | `:damaged` | A CRC-32C of the packet | About once in 4.3 billion |
| From another map, or another version of this one | `:other_map` | A tag, which is a hash of the whole encoding | About once in 4.3 billion |

All the packets of an encoding have one tag, so if two maps share it, all of their packets can mix. A
receiver keeps to the map of the first packet that it accepts, and can't tell which of two is newer.

The checks take 8 bytes of every packet. With 32-byte packets, a map needs a fifth to a quarter more
of them than it would with checks of 16 bits, which would let about one in 65,536 through.

## The calls
| Call | What it does |
|-|-|
| `Grid.new(width, height, cells)`, `Grid.filled`, `Grid.parse` | These make a map, of up to 32,768 cells a side. `at` reads it, and `set` and `fill` change it. |
| `encode(map, places, robot_width, budget)` | This returns an `Encoding`. It fails with a `PlaceError` for a bad place, or else a `DoorwayError` for a bad doorway, or else a `BudgetTooSmall`. |
| `encode(…, exploring_depth: n)` | This may also send hidden space as wall. |
| `encode(…, doorways: rects)` | This never closes those doorways. |
| `encoding.packets`, `.received` | These are the bytes to send, and the map that they decode to. |
| `encoding.sacrificed`, `.sacrificed_area()`, `.picture()` | These give the floor that was given up, as rectangles, a number of cells or a drawing. |
| `encoding.hidden_given_up`, `.hidden_area_given_up()` | These give the hidden cells that were sent as wall, as strips one cell high in reading order, or a number of cells. |
| `encoding.plan` | This has the `groups`, the places that are `cut_off`, the `routes` and the `stops`. |
| `Receiver.new()`, `.add(packet)`, `.map`, `.is_complete()` | These rebuild a map from its packets. |
| `decode(packets)` | This does the same in one call, and fails if any packet is refused. |
| `Receiver.new(max_cells: n)`, `decode(packets, max_cells: n)` | These set your own limit on the map's size. |

NOTES.md has the finer rules, and core/packet.stet describes the bytes.

## Speed
bench/main.stet gave these times on one core, for furnished rooms with 20 places and 32-byte packets.
A depth adds a fifth to a third to the times, whether it's 1 or 32,768, since no cell is searched twice.
Each doorway adds one quick pass over its own cells.

| Cells a side | Packets if exact | Fewest packets | Encode | Decode |
|-:|-:|-:|-:|-:|
| 256 | 38 | 6 | 0.7 ms | 0.03 ms |
| 1,024 | 1,131 | 75 | 13 ms | 0.7 ms |
| 4,096 | 19,894 | 1,056 | 0.3 s | 17 ms |
| 32,768 | 1,422,941 | 71,078 | 60 s, in about 8 GB | 1.4 s |

Two kinds of input are much slower.
- A map of pure speckle takes 6 to 10 times as long to encode. It also needs about 22 bytes of memory
  for each cell, which would be some 24 GB for the largest map.
- A very wide robot is slow on a diagonal route, since each short leg of it covers the robot's whole
  area. On the largest map, a robot thousands of cells wide can take minutes to encode and draw.

## What's proved, and what's only tested
### Proved
These hold for every map, set of places, robot width, budget, depth and list of doorways. The claims
are on `encode` in radiomap.stet, on `Receiver.add`, and in proved.stet. `encode` doesn't check its own
answer.

Whichever packets are lost, repeated or out of turn:
- A blocked or unknown cell never becomes free.
- A receiver accepts the packets that do come, if `max_cells` allows the map.
- Each cell is sent in one packet. If that packet came, the receiver has the cell as
  `encoding.received` does. If it didn't, the cell is unknown.
- `is_complete` is true just when every packet has arrived.

Once every packet has arrived:
- Places that the robot could travel between are still connected, and no others become connected.
  core/travel.stet says what it is to travel.
- Each wall is still a wall. Each unexplored cell is still unknown, unless it's hidden and has become
  wall. core/hidden.stet says which cells are hidden.
- Each cell of a named doorway is as the sender has it, and isn't reported as given up. That covers
  only the rectangle: lost floor beside it can still stop the robot from getting through.

Of what `encode` returns:
- The number of packets and the size of each are within the budget.
- Each route's corridor arrives as floor, and is enough by itself to take the robot from one of its
  places to the other.
- Two places share a group just when they're connected, and a place is listed as cut off just when it
  can reach no other. No group is listed twice.
- `sacrificed` covers each cell of lost floor once, and nothing else. `sacrificed_area` is the number
  of those cells. `hidden_given_up` and `hidden_area_given_up` are the same for the unknown cells that
  arrive as wall.

Of failures and panics:
- `encode` fails for a bad place, or else for the first bad doorway, and otherwise only by asking for
  more than the budget has. If it asks for more packets, it doesn't fail once it has them. If it asks
  for larger ones, it asks only once, and for at most 19 bytes.
- `encode`, `decode` and `Receiver.add` always end, and don't panic, whatever bytes arrive. A packet
  that's refused changes nothing.
- Whatever bytes arrive, the map of a receiver or of `decode` is a single cell or is within `max_cells`.
  If no limit is given, it has at most 16,777,216 cells.
- `Grid.new`, `Grid.parse`, `picture`, `sacrificed_area` and `hidden_area_given_up` don't panic.

### Where the proofs stop
- What a receiver has is proved only while all that it has accepted are one encoding's packets, byte
  for byte. So if your radio pads packets with zeros, it's only tested.
- A damaged or stale packet that gets past the checks can show a wall as floor. The odds of that come
  from the checks' sizes, and aren't proved.
- A lost packet may cut a route or hide a doorway, since its area is unknown.
- The proofs keep near cells unknown, but don't keep a way to them.
- They don't cover running out of memory. They limit the map that a receiver holds, and not what it
  needs to read a packet or to note which ones have come.
- They don't cover running out of stack in the encoder's recursion, which goes down at most 15 levels
  of squares. `encode` panics if it's given billions of places.
- They assume the claims of Stet's own libraries, such as its bit writer and its union-find.

### Checked at run time
A robot's width, an exploring depth and the sides given to `Grid.filled` have to be from 1 to 32,768. A
budget's numbers can't be negative, and `Grid.set`, `fill` and `row` have to stay on the map. Otherwise
the program panics.

### Only tested
- Damaged and stale packets are refused, padded ones are accepted, and the default limit is no lower
  than 16,777,216 cells. The tests try a million damaged packets and some 670,000 pairs of maps. That's
  enough to catch a check of 16 bits, but not to measure odds of one in a billion.
- A map that fits is sent exactly, hidden space goes before floor and only in a square with a wall, and
  a larger budget keeps all that a smaller one does.
- With packets of 16 bytes or more, floor or hidden space is given up only when every packet of the
  budget is used, except on a map of over 512 cells a side in the smallest packets that it allows. Even
  so, the floor that's kept isn't always the most that would fit. In one packet, another choice of
  squares has kept a tenth more of the floor, though the gap is usually nothing.
- The number of packets that's asked for is the least for the doorways, the depth and the routes that
  were found. It's no more for a smaller depth than for a larger one or none. The size that's asked for
  suits any map with those sides, and may be a byte or two more than this one needs.
- `encoding.plan` is the same with any depth and doorways as with none. The doorways' order and repeats
  don't change the packets, and strips are in reading order.
- A group's own routes are enough to join it, and each of them is needed.
- Each side of a pinch has one stop, and a stop is as nearly centered as there's room for.
- Only tests check what `Grid.parse` reads, what `picture` draws, which routes are chosen, which bad
  place is reported, and the failures' messages.

The tests also compare connections and near cells with a slow, plain model, on generated maps and on
simulated lidar scans of about 300 cells a side with a robot 7 wide. test/large_maps.stet sends maps
with the longest sides, and 100,000 places in pinches, through a built program. slow/largest_map.sh
sends the largest map, with no depth, with the largest, with doorways and with pinches, and has to be
run by hand.
