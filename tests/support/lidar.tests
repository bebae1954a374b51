// Maps as a lidar makes them: tilted walls a cell or two thick, with unknown space behind them
// and in every shadow. At 5 cm to a cell, the building is 12 m by 8 m, and the robot is 35 cm wide.

import math { tau }
import radiomap { Grid, Place, Point, Rect }
import random

pub const robot_width = 7
const map_width = 310
const map_height = 300
const beams = 720

// The building, turned about the middle of the map. Its own coordinates start from that middle.
type Building {
  tilt: F64,
  wall_width: Int,
  truth: Grid = Grid.filled(map_width, map_height, :free),
}

fn Building.cell(self, x: F64, y: F64) -> Point {
  Point {
    x: map_width / 2 + (x * @tilt.cos() - y * @tilt.sin()).round().to_int_clamped(-150, 149),
    y: map_height / 2 + (x * @tilt.sin() + y * @tilt.cos()).round().to_int_clamped(-150, 149),
  }
}

// A thin wall's cells may touch only at their corners, so a stray beam sometimes gets through.
fn Building.add_wall(edit self, xs: (Int, Int), ys: (Int, Int)) {
  for y in ys.0..=ys.1 {
    for x in xs.0..=xs.1 {
      cell = @cell(F64(x), F64(y))
      @truth.fill(Rect { x: cell.x, y: cell.y, width: @wall_width, height: @wall_width }, :blocked)
    }
  }
}

// A hall runs between a lab and a closet to the north, and a store to the south. The lab's door is
// wide, the closet's is too narrow, and the robot may or may not get through the store's.
fn Building.new(degrees: Int, wall_width: Int, edit rng: random.Rng) -> Building {
  var building = Building { tilt: F64(degrees).to_radians(), wall_width }
  for y in [-80, 80] { building.add_wall((-120, 120), (y, y)) }
  for x in [-120, 120] { building.add_wall((x, x), (-80, 80)) }
  building.add_wall((40, 40), (-80, -20))
  for xs in [(-120, -60), (-43, 70), (75, 120)] { building.add_wall(xs, (-20, -20)) }
  for xs in [(-120, 0), (8 + rng.below(6), 120)] { building.add_wall(xs, (20, 20)) }

  // The legs of tables and chairs.
  for _ in 0..30 {
    x = rng.below(220) - 110
    y = (45 + rng.below(25)) * if rng.chance(0.5) { 1 } else { -1 }
    building.add_wall((x, x + 1), (y, y))
  }

  building
}

fn Building.scan_from(self, place: Place, edit map: Grid) {
  for beam in 0..beams {
    angle = tau * F64(beam) / F64(beams)
    (step_x, step_y) = (angle.cos(), angle.sin())
    for distance in 0..110 {
      x = place.x + (F64(distance) * step_x).round().to_int_clamped(-110, 110)
      y = place.y + (F64(distance) * step_y).round().to_int_clamped(-110, 110)
      if not map.has(x, y) { break }
      map.set(x, y, @truth.at(x, y))
      if @truth.at(x, y) == :blocked { break }
    }
  }
}

const spots: List<(Text, F64, F64)> = [
  ("dock", -110.0, 0.0),
  ("hall", 0.0, 0.0),
  ("exit", 110.0, 0.0),
  ("lab", -52.0, -35.0),
  ("closet", 80.0, -35.0),
  ("store", 5.0, 35.0),
]

// Returns the map that scans from all the places make, and those places.
pub fn scanned(degrees: Int, seed: u32, wall_width: Int = 1) -> (Grid, List<Place>) {
  var rng = random.new(seed), map = Grid.filled(map_width, map_height, :unknown)
  building = Building.new(degrees, wall_width, edit rng)
  places = spots.map(((name, x, y)) => {
    cell = building.cell(x, y)
    Place { name, x: cell.x, y: cell.y }
  })

  for place in places { building.scan_from(place, edit map) }
  (map, places)
}
