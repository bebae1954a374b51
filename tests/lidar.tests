// Maps as a lidar makes them: tilted walls a cell or two thick, with unknown space behind them
// and in every shadow. At 5 cm to a cell, the building is 12 m by 8 m, and the robot is 35 cm wide.

import math { tau }
import radiomap { Cell, Grid, Place, Point, Receiver, Rect, decode, encode }
import random
import ./support/model
import ./support/sending { fewest_packets, radio }

const robot_width = 7
const map_width = 310
const map_height = 300
const beams = 720

// The building, turned about the middle of the map. Its own coordinates start from that middle.
type Building {
  tilt: F64,
  wall_width: Int,
  truth: Grid = Grid.filled(map_width, map_height, :free),
}

fn Building.cell(self, x: F64, y: F64) -> Point {
  Point {
    x: map_width / 2 + (x * @tilt.cos() - y * @tilt.sin()).round().to_int_clamped(-150, 149),
    y: map_height / 2 + (x * @tilt.sin() + y * @tilt.cos()).round().to_int_clamped(-150, 149),
  }
}

// A thin wall's cells may touch only at their corners, so a stray beam sometimes gets through.
fn Building.add_wall(edit self, xs: (Int, Int), ys: (Int, Int)) {
  for y in ys.0..=ys.1 {
    for x in xs.0..=xs.1 {
      cell = @cell(F64(x), F64(y))
      @truth.fill(Rect { x: cell.x, y: cell.y, width: @wall_width, height: @wall_width }, :blocked)
    }
  }
}

// A hall runs between a lab and a closet to the north, and a store to the south. The lab's door is
// wide, the closet's is too narrow, and the robot may or may not get through the store's.
fn Building.new(degrees: Int, wall_width: Int, edit rng: random.Rng) -> Building {
  var building = Building { tilt: F64(degrees).to_radians(), wall_width }
  for y in [-80, 80] { building.add_wall((-120, 120), (y, y)) }
  for x in [-120, 120] { building.add_wall((x, x), (-80, 80)) }
  building.add_wall((40, 40), (-80, -20))
  for xs in [(-120, -60), (-43, 70), (75, 120)] { building.add_wall(xs, (-20, -20)) }
  for xs in [(-120, 0), (8 + rng.below(6), 120)] { building.add_wall(xs, (20, 20)) }

  // The legs of tables and chairs.
  for _ in 0..30 {
    x = rng.below(220) - 110
    y = (45 + rng.below(25)) * if rng.chance(0.5) { 1 } else { -1 }
    building.add_wall((x, x + 1), (y, y))
  }

  building
}

fn Building.scan_from(self, place: Place, edit map: Grid) {
  for beam in 0..beams {
    angle = tau * F64(beam) / F64(beams)
    (step_x, step_y) = (angle.cos(), angle.sin())
    for distance in 0..110 {
      x = place.x + (F64(distance) * step_x).round().to_int_clamped(-110, 110)
      y = place.y + (F64(distance) * step_y).round().to_int_clamped(-110, 110)
      if not map.has(x, y) { break }
      map.set(x, y, @truth.at(x, y))
      if @truth.at(x, y) == :blocked { break }
    }
  }
}

const spots: List<(Text, F64, F64)> = [
  ("dock", -110.0, 0.0),
  ("hall", 0.0, 0.0),
  ("exit", 110.0, 0.0),
  ("lab", -52.0, -35.0),
  ("closet", 80.0, -35.0),
  ("store", 5.0, 35.0),
]

// Returns the map that scans from all the places make, and those places.
fn scanned(degrees: Int, seed: u32, wall_width: Int = 1) -> (Grid, List<Place>) {
  var rng = random.new(seed), map = Grid.filled(map_width, map_height, :unknown)
  building = Building.new(degrees, wall_width, edit rng)
  places = spots.map(((name, x, y)) => {
    cell = building.cell(x, y)
    Place { name, x: cell.x, y: cell.y }
  })

  for place in places { building.scan_from(place, edit map) }
  (map, places)
}

test "a scanned building keeps its connections, in the fewest packets and in more" {
  set_time_limit(120s)
  (degrees, seed) = each((3, 1), (17, 2), (45, 3), (118, 4))
  (map, places) = scanned(degrees, u32(seed))
  connections = model.connections(map, robot_width, places)
  expect connections.has(("dock", "exit")) and connections.has(("dock", "lab"))
  expect not connections.has(("dock", "closet"))

  exact = encode(map, places, robot_width, radio(100_000, bytes: 32))
  fewest = fewest_packets(map, places, robot_width, bytes: 32)
  expect exact.received == map and fewest < exact.packets.size
  for count in [fewest, (fewest + exact.packets.size) / 2] {
    encoding = encode(map, places, robot_width, radio(count, bytes: 32))
    expect encoding.packets.size <= count and encoding.packets.all(packet => packet.size <= 32)
    expect encoding.plan.cut_off
      == places.map(place => place.name).filter(name => not connections.any(pair => pair.0 == name))

    var received = decode(encoding.packets)
    expect model.connections(received, robot_width, places) == connections
    expect encoding.sacrificed_area() == model.floor_area(map) - model.floor_area(received)
    for strip in encoding.sacrificed { received.fill(strip, :free) }
    expect received == map
  }
}

// README.md quotes these counts.
test "a depth saves packets on a scan, and keeps its connections and near cells" {
  set_time_limit(120s)
  (map, places) = scanned(17, 2, wall_width: 2)
  exact = encode(map, places, robot_width, radio(100_000, bytes: 32))
  expect (fewest_packets(map, places, robot_width, bytes: 32), exact.packets.size) == (51, 117)

  (depth, fewest, with_all_floor) = each((20, 44, 114), (7, 39, 112), (1, 34, 109))
  expect fewest_packets(map, places, robot_width, bytes: 32, depth: depth) == fewest
  expect encode(map, places, robot_width, radio(with_all_floor, bytes: 32), depth).sacrificed == []
  expect encode(map, places, robot_width, radio(with_all_floor - 1, bytes: 32), depth).sacrificed
    != []

  encoding = encode(map, places, robot_width, radio(fewest, bytes: 32), depth)
  var received = decode(encoding.packets)
  expect encoding.plan == exact.plan
  expect model.connections(received, robot_width, places)
    == model.connections(map, robot_width, places)

  expect model.near_cells(map, depth).all(((x, y)) => received.at(x, y) == :unknown)
  for strip in encoding.sacrificed { received.fill(strip, :free) }
  for strip in encoding.hidden_given_up { received.fill(strip, :unknown) }
  expect received == map
}

test "a scanned building survives a radio that loses, repeats and reorders" (
  degrees: u8,
  seed: u32,
) {
  set_time_limit(120s)
  (map, places) = scanned(degrees, seed)
  encoding = encode(
    map,
    places,
    robot_width,
    radio(fewest_packets(map, places, robot_width, bytes: 32) + 2, bytes: 32),
  )
  packets = encoding.packets
  var rng = random.new(seed), receiver = Receiver.new(), heard = Set<Int>()
  for _ in packets {
    index = rng.below(packets.size)
    receiver.add(packets[index])
    heard.add(index)
  }

  missing = List.filled_by(packets.size, i => i).filter(i => not heard.has(i)).map(i => packets[i])
  lost = decode(missing)
  expect receiver.is_complete() == missing.is_empty()
  for y in 0..map.height {
    for x in 0..map.width {
      cell = receiver.map.at(x, y)
      expect cell != :free or map.at(x, y) == :free
      expect cell
        == if lost.at(x, y) == :unknown { encoding.received.at(x, y) } else { Cell.unknown }
    }
  }

  for bytes in missing { receiver.add(bytes) }
  expect receiver.is_complete() and receiver.map == encoding.received
}
