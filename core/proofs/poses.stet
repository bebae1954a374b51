// Why the tolls show where the robot fits, and why a place's stops stand for all its poses.

part of poses

spec fn has_rows(tolls: [u8], stride: Stride, map: Grid) -> Bool {
  stride > map.width and tolls.size == stride * (map.height + 2)
}

spec fn has_room(tolls: [u8], stride: Stride, x: Int, y: Int) -> Bool {
  index = (y + 1) * stride + x
  0 <= index < tolls.size and tolls[index] != no_room
}

// There's room at just those positions where a rectangle of this size is free.
spec fn shows_floor(tolls: [u8], stride: Stride, map: Grid, width: Side, height: Side) -> Bool {
  has_rows(tolls, stride, map) and every y in -1..map.height + 1 {
    every x in 0..stride {
      has_room(tolls, stride, x, y) == map.is_free(Rect { x, y, width, height })
    }
  }
}

spec fn are_highest(highest: [u8], tolls: [u8], distance: Size) -> Bool {
  highest.size == tolls.size and every i in 0..tolls.size {
    highest[i]
      == if i + distance < tolls.size { max(tolls[i], tolls[i + distance]) } else { no_room }
  }
}

// Whether the cell is in one of the square's first `count` quarters.
spec fn is_in_first_quarters(square: Square, count: Int, x: Int, y: Int) -> Bool {
  half = (1 << square.level) / 2
  square.has(x, y) and Int(x >= square.x + half) + 2 * Int(y >= square.y + half) < count
}

proof fn pairs_look_across(
  tolls: [u8],
  highest: [u8],
  stride: Stride,
  map: Grid,
  reach: Side,
  gain: Side,
) {
  require gain <= reach, reach + gain <= max_side
  require shows_floor(tolls, stride, map, reach, 1), are_highest(highest, tolls, gain)
  claim shows_floor(highest, stride, map, reach + gain, 1)

  prove every y in -1..map.height + 1 {
    every x in 0..stride {
      has_room(highest, stride, x, y) == map.is_free(Rect { x, y, width: reach + gain, height: 1 })
    }
  } by {
    spec near = Rect { x, y, width: reach, height: 1 }
    if map.is_free(near) { prove map.cell(x + reach - 1, y) == :free }
  }
}

proof fn pairs_look_down(
  tolls: [u8],
  highest: [u8],
  stride: Stride,
  map: Grid,
  width: Side,
  reach: Side,
  gain: Side,
) {
  require gain <= reach, reach + gain <= max_side
  require shows_floor(tolls, stride, map, width, reach), are_highest(highest, tolls, gain * stride)
  claim shows_floor(highest, stride, map, width, reach + gain)

  prove every y in -1..map.height + 1 {
    every x in 0..stride {
      has_room(highest, stride, x, y) == map.is_free(Rect { x, y, width, height: reach + gain })
    }
  } by {
    prove has_room(highest, stride, x, y)
      == (has_room(tolls, stride, x, y) and has_room(tolls, stride, x, y + gain))
  }
}

proof fn floor_is_room(poses: Poses) {
  require shows_floor(poses.tolls, poses.stride, poses.map, poses.robot_width, poses.robot_width)
  claim poses.shows_room()
}

proof fn nothing_fits_above(poses: Poses, cell: Point) {
  claim every pose: Point {
    if poses.visits(pose, cell) { pose.x >= 0 and pose.y >= 0 }
  }
}

// There's a way to the stop from each pose in this span of row y.
spec fn Poses.span_reaches(self, span: Span, y: Int, stop: Point) -> Bool {
  every pose: Point {
    if pose.y == y and span.start <= pose.x < span.end { has_way(@map, @robot_width, pose, stop) }
  }
}

proof fn span_is_joined(poses: Poses, cell: Point, span: Span, stop: Point) {
  require 0 <= span.start <= stop.x < span.end <= poses.map.width
  require every x in span.start..span.end { poses.visits(Point { x, y: stop.y }, cell) }
  claim poses.span_reaches(span, stop.y, stop)

  prove every pose: Point {
    if pose.y == stop.y and span.start <= pose.x < span.end {
      has_way(poses.map, poses.robot_width, pose, stop)
    }
  } by {
    travel.row_is_way(poses.map, poses.robot_width, stop.y, pose.x, stop.x)
  }
}

proof fn spans_are_joined(poses: Poses, above: Span, below: Span, old_stop: Point, stop: Point) {
  require 0 <= max(above.start, below.start) < min(above.end, below.end) <= max_side,
    0 <= stop.y < max_side
  require poses.span_reaches(above, stop.y - 1, old_stop), poses.span_reaches(below, stop.y, stop)
  claim has_way(poses.map, poses.robot_width, old_stop, stop)
  claim poses.span_reaches(below, stop.y, old_stop)

  spec map = poses.map
  spec width = poses.robot_width
  spec upper = Point { x: max(above.start, below.start), y: stop.y - 1 }
  spec lower = Point { ..upper, y: stop.y }
  travel.move_is_way(map, width, upper, lower)
  travel.way_reverses(map, width, upper, old_stop)
  travel.ways_join(map, width, old_stop, upper, lower)
}
