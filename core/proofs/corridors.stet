// Why a corridor is floor, and is enough by itself for the robot's way.

part of corridors

// The move from `last` to `next` carries on in the direction of the leg so far.
spec fn is_straight(start: Point, last: Point, next: Point) -> Bool {
  start == last
    or (start.x == last.x
      and last.x == next.x
      and (start.y < last.y < next.y or start.y > last.y > next.y))
    or (start.y == last.y
      and last.y == next.y
      and (start.x < last.x < next.x or start.x > last.x > next.x))
}

// At this pose, all of the robot is inside the leg.
spec fn is_in(width: Side, pose: Point, leg: Rect) -> Bool {
  leg.x <= pose.x <= leg.x + leg.width - width and leg.y <= pose.y <= leg.y + leg.height - width
}

spec fn is_in_any(width: Side, pose: Point, legs: [Rect]) -> Bool {
  any leg in legs { is_in(width, pose, leg) }
}

proof fn leg_grows(map: Grid, width: Side, start: Point, last: Point, next: Point) {
  require is_on_a_map(start),
    is_on_a_map(last),
    is_on_a_map(next),
    is_move(last, next),
    is_straight(start, last, next)
  require map.is_free(swept(width, start, last)), fits(map, width, next)
  claim map.is_free(swept(width, start, next))
}

proof fn corridor_has_way(map: Grid, width: Side, path: [Point], legs: [Rect]) {
  require path.size > 0,
    is_floor(map, legs),
    every i in 1..path.size { is_move(path[i - 1], path[i]) }
  require every pose in path { is_in_any(width, pose, legs) }
  claim has_way(map, width, path[0], path[path.size - 1])

  prove every pose in path { fits(map, width, pose) }

  travel.way_exists(travel.Way { poses: path }, map, width, path[0], path[path.size - 1])
}
