// Turns the robot's way into the rectangles of floor that it needs.

part proofs/corridors

import ./grid { Grid, Point, Rect, Side, is_floor }
import ./travel { fits, has_way, is_move, is_on_a_map, is_path }

// Returns the area that the robot sweeps on each straight leg of a way.
pub fn corridor(way: [Point], width: Side, map: ProofOnly<Grid>) -> List<Rect> {
  proved require way.size >= 2, is_path(map, width, way)
  claim never panics
  claim is_floor(map, result)
  claim every other: Grid {
    if is_floor(other, result) { has_way(other, width, way[0], way[way.size - 1]) }
  }

  var legs = List<Rect>(), leg_start = way[0]
  for i in 1..way.size {
    invariant map.is_free(swept(width, leg_start, way[i - 1]))
    invariant i == way.size or is_straight(leg_start, way[i - 1], way[i])
    invariant every j in 0..i {
      is_in_any(width, way[j], legs)
        or (i < way.size and is_in(width, way[j], swept(width, leg_start, way[i - 1])))
    }

    proof leg_grows(map, width, leg_start, way[i - 1], way[i])
    if i + 1 == way.size or step(way[i], way[i + 1]) != step(way[i - 1], way[i]) {
      legs.push(swept(width, leg_start, way[i]))
      leg_start = way[i]
    }
  }

  prove every other: Grid {
    if is_floor(other, legs) { has_way(other, width, way[0], way[way.size - 1]) }
  } by {
    corridor_has_way(other, width, way, legs)
  }

  legs
}

fn step(from: Point, to: Point) -> (Int, Int) { (to.x - from.x, to.y - from.y) }

// Returns the area that the robot covers as it goes straight from one pose to another.
pub fn swept(robot_width: Side, from: Point, to: Point) -> Rect {
  Rect {
    x: min(from.x, to.x),
    y: min(from.y, to.y),
    width: (from.x - to.x).abs() + robot_width,
    height: (from.y - to.y).abs() + robot_width,
  }
}
