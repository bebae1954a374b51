// What it means for a robot to travel between two cells. Only claims use these terms.
//
// The robot is a square. Its pose is the position of its top left cell.

part proofs/travel

import ./grid { Grid, Point, Rect, Side }

// The cells that the robot covers.
pub spec fn footprint(width: Side, pose: Point) -> Rect {
  Rect { x: pose.x, y: pose.y, width, height: width }
}

pub spec fn fits(map: Grid, width: Side, pose: Point) -> Bool {
  map.is_free(footprint(width, pose))
}

pub spec fn covers(width: Side, pose: Point, cell: Point) -> Bool {
  footprint(width, pose).has(cell.x, cell.y)
}

// The robot stays where it is, or slides one cell up, down, left or right.
pub spec fn is_move(from: Point, to: Point) -> Bool {
  (from.x == to.x and -1 <= from.y - to.y <= 1) or (from.y == to.y and -1 <= from.x - to.x <= 1)
}

pub spec data Way { poses: List<Point> }

// The way goes from one pose to the other, a move at a time, and the robot is always on free cells.
pub spec fn Way.leads(self, map: Grid, width: Side, from: Point, to: Point) -> Bool {
  @poses.size > 0
    and @poses[0] == from
    and @poses[@poses.size - 1] == to
    and (every pose in @poses { fits(map, width, pose) })
    and every i in 1..@poses.size { is_move(@poses[i - 1], @poses[i]) }
}

pub spec fn has_way(map: Grid, width: Side, from: Point, to: Point) -> Bool {
  opaque

  any way: Way { way.leads(map, width, from, to) }
}

// Whether the robot can start by covering one cell, and end by covering the other.
pub spec fn can_travel(map: Grid, width: Side, from: Point, to: Point) -> Bool {
  opaque

  any start: Point {
    any end: Point {
      covers(width, start, from) and covers(width, end, to) and has_way(map, width, start, end)
    }
  }
}
