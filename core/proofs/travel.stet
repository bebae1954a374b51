// Ways can be started, turned round and joined. A path is a way with its ends left unsaid.

part of travel

pub proof fn fit_is_on_map(map: Grid, width: Side, pose: Point) {
  require fits(map, width, pose)
  claim 0 <= pose.x <= map.width - width and 0 <= pose.y <= map.height - width
}

pub proof fn way_exists(way: Way, map: Grid, width: Side, from: Point, to: Point) {
  require way.leads(map, width, from, to)
  claim has_way(map, width, from, to)
}

pub proof fn move_is_way(map: Grid, width: Side, from: Point, to: Point) {
  require fits(map, width, from), fits(map, width, to), is_move(from, to)
  claim has_way(map, width, from, to)

  way_exists(Way { poses: [from, to] }, map, width, from, to)
}

pub proof fn way_reverses(map: Grid, width: Side, from: Point, to: Point) {
  require has_way(map, width, from, to)
  claim has_way(map, width, to, from)

  unfold has_way(map, width, from, to)
  prove every way: Way {
    if way.leads(map, width, from, to) { has_way(map, width, to, from) }
  } by {
    way_exists(Way { poses: way.poses.reversed() }, map, width, to, from)
  }
}

pub proof fn ways_join(map: Grid, width: Side, from: Point, middle: Point, to: Point) {
  require has_way(map, width, from, middle), has_way(map, width, middle, to)
  claim has_way(map, width, from, to)

  unfold has_way(map, width, from, middle)
  unfold has_way(map, width, middle, to)
  prove every first: Way {
    every second: Way {
      if first.leads(map, width, from, middle) and second.leads(map, width, middle, to) {
        has_way(map, width, from, to)
      }
    }
  } by {
    way_exists(Way { poses: first.poses + second.poses }, map, width, from, to)
  }
}

// The robot can slide along a row in which it fits at every step.
pub proof fn row_is_way(map: Grid, width: Side, y: Int, from: Int, to: Int) {
  require 0 <= from <= map.width, 0 <= to <= map.width
  require every x in min(from, to)..max(from, to) + 1 { fits(map, width, Point { x, y }) }
  decreases max(from, to) - min(from, to)
  claim has_way(map, width, Point { x: from, y }, Point { x: to, y })

  spec next = if from < to { from + 1 } else if from > to { from - 1 } else { from }
  move_is_way(map, width, Point { x: from, y }, Point { x: next, y })
  if from != to {
    row_is_way(map, width, y, next, to)
    ways_join(map, width, Point { x: from, y }, Point { x: next, y }, Point { x: to, y })
  }
}

pub proof fn less_floor_adds_no_trip(map: Grid, less: Grid, width: Side, from: Point, to: Point) {
  require every y in 0..less.height {
    every x in 0..less.width { less.cell(x, y) != :free or map.cell(x, y) == :free }
  }

  claim if can_travel(less, width, from, to) { can_travel(map, width, from, to) }

  prove every pose: Point {
    if fits(less, width, pose) { fits(map, width, pose) }
  }
}

// ### Paths

pub spec fn is_on_a_map(pose: Point) -> Bool {
  0 <= pose.x < grid.max_side and 0 <= pose.y < grid.max_side
}

pub spec fn is_path(map: Grid, width: Side, path: [Point]) -> Bool {
  (every pose in path { fits(map, width, pose) })
    and every i in 1..path.size { is_move(path[i - 1], path[i]) }
}
