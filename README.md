# radiomap
Coarsens a robot's obstacle map to fit small radio messages, while keeping doorways open and
unexplored space distinct.

It finds routes wide enough for the robot between named places, and protects them. Then it describes
the map as nested squares, giving up other floor, cheapest scraps first, until the packets fit your
budget. Each packet decodes by itself, and the area of a missing one is unknown.

## Using it
Add the package with `stet add PATH club/radiomap`, where PATH is this folder.

```
import club/radiomap { Budget, Grid, Place, Receiver }

fn main() {
  // . is free, # is blocked and ? is unknown.
  map = Grid.parse("""
    ........
    ........
    #..?....
    .#??...#
    """)

  places = [Place { name: "dock", x: 0, y: 0 }, Place { name: "door", x: 7, y: 0 }]
  budget = Budget { packets: 1, packet_bytes: 10 }
  encoding = radiomap.encode(map, places, robot_width: 2, budget: budget)
  for name in encoding.plan.cut_off { Console.print("There's no route to {name}.") }
  Console.print("{encoding.sacrificed_area()} cells were given up:\n{encoding.picture()}")

  // On the other robot:
  var receiver = Receiver.new(max_cells: 1_000_000)
  for packet in encoding.packets {
    receiver.add(packet) catch e { Log.line("skipped a packet: {e}") }
  }

  Console.print("Received:\n{receiver.map}")
}
```

In the picture, `x` is sacrificed floor and `o` is the protected corridor:

```
3 cells were given up:
oooooooo
oooooooo
#xx?....
x#??...#
Received:
........
........
##??....
##??...#
```

| Call | What it does |
|-|-|
| `Grid.new(width, height, cells)`, `Grid.filled`, `Grid.parse` | Make a map, of up to 32,768 cells a side. `at` reads it, and `set` and `fill` change it. |
| `encode(map, places, robot_width, budget)` | Returns an `Encoding`. If the budget is too small, it fails with `:needs_packets(n)` or `:needs_packet_bytes(n)`. |
| `encoding.packets`, `.received` | The bytes to send, and the map that they decode to. |
| `encoding.sacrificed`, `.sacrificed_area()`, `.picture()` | The floor that was given up, as rectangles, a number of cells or a drawing. |
| `encoding.plan` | The `groups` of connected places, those that are `cut_off`, and the `routes`. |
| `Receiver.new()`, `.add(packet)`, `.map`, `.is_complete()` | Rebuilds a map from packets in any order. It refuses one that's `:damaged` or from an `:other_map`, for which you start a new Receiver. |
| `decode(packets)` | The same in one call, which fails if any packet is refused. |

The robot is a square, `robot_width` cells wide, and is at a place when it covers that cell. NOTES.md
has the other decisions, and core/packet.stet describes the bytes. A packet's header takes about 9
bytes for a map of 256 cells a side.

demo/main.stet sends a clubhouse in 32-byte packets and loses one. To see it, build it with
`stet build demo/main.stet -o tmp/demo` and run `tmp/demo`.

## Speed
bench/main.stet gave these times on one core, for furnished rooms with 20 places and 32-byte packets.
A map of pure speckle, which is the worst case, takes about 7 times as long to encode.

| Cells a side | Packets if exact | Fewest packets | Encode | Decode |
|-:|-:|-:|-:|-:|
| 256 | 31 | 5 | 1.2 ms | 0.04 ms |
| 1,024 | 928 | 62 | 20 ms | 1 ms |
| 4,096 | 16,150 | 857 | 0.6 s | 23 ms |
| 32,768 | 1,134,694 | 56,677 | 105 s, in under 8 GB | 2.4 s |

## How sure it is
**Proved.** No bytes can make `Receiver.add` panic or loop forever, short of running out of memory,
and a packet that it refuses changes nothing.

**Checked on every call.** `encode` decodes its own packets, and panics rather than return an answer
that breaks one of these. It's proved that whatever it returns meets them:
- Once all the packets are decoded, each blocked cell is still blocked and each unknown cell is still
  unknown. So neither becomes free.
- The corridors of the routes that it found are entirely free.
- The number of packets and the size of each are within the budget.

**Only tested,** on generated maps and against slow, plain models:
- That the routes join all the places that the robot could travel between, so they stay connected.
- That packets decode in any order, a missing one leaves just its own area unknown, and damaged or
  stale ones are refused.
- That the sacrificed floor is reported exactly. On maps with no places, no other choice of squares
  keeps more floor in as few bits.
- That `encode` succeeds with the budget that it asks for, and doesn't fail its own check.
