import random
import ../tests/support/model
import ../tests/support/samples
import ./grid { Grid }

fn poses_of(map: Grid, robot_width: Side) -> Poses { Poses.new(Survey.new(map), robot_width) }

fn Poses.toll_at(self, x: Int, y: Int) -> u8 { @tolls[@index(Point { x, y })] }

test "a pose has room exactly when the robot covers only free cells" (seed: u32) {
  var rng = random.new(seed)
  map = samples.random_map(edit rng, 20)
  poses = poses_of(map, 1 + rng.below(7))
  for index, pose_toll in poses.tolls {
    pose = poses.pose(index)
    expect (pose_toll != no_room) == model.fits(map, poses.robot_width, pose.x, pose.y)
  }
}

test "a robot that's wider than the map has no room" {
  expect poses_of(Grid.filled(9, 5, :free), each(6, 10, 32_768)).tolls.all(toll => toll == no_room)
}

test "open floor is cheaper than floor beside an obstacle" {
  var map = Grid.filled(32, 32, :free)
  map.set(0, 0, :blocked)
  poses = poses_of(map, 2)
  expect [1, 2, 4, 8, 16].map(x => poses.toll_at(x, 0)) == [16, 8, 4, 2, 1]
}

test "the robot stops centered on a place, or as near to that as a wall allows" {
  poses = poses_of(Grid.filled(9, 9, :free), 3)
  expect poses.stops_at(Point { x: 4, y: 5 }) == [Point { x: 3, y: 4 }]
  expect poses.stops_at(Point { x: 8, y: 0 }) == [Point { x: 6, y: 0 }]
}

test "each side of a place has one stop, as near the middle as there's room for" (seed: u32) {
  set_time_limit(120s)
  var rng = random.new(seed)
  width = 1 + rng.below(8)
  var map = Grid.filled(width + rng.below(width + 2), width + rng.below(width + 2), :free)
  for _ in 0..rng.below(5) {
    map.set(rng.below(map.width), rng.below(map.height), :blocked)
  }

  poses = poses_of(map, width)
  for _ in 0..20 {
    (x, y) = (rng.below(map.width), rng.below(map.height))
    stops = poses.stops_at(Point { x, y }).map(stop => (stop.x, stop.y))
    sides = model.sides(map, width, x, y)
    expect stops.size == sides.size
    for side in sides {
      steps = side.keys().map(pose => model.steps_to_middle(width, pose, x, y))
      best = side.keys().filter(pose => model.steps_to_middle(width, pose, x, y) == steps.min())
      expect stops.count(stop => best.has(stop)) == 1

      // The highest pose that's nearest by the lower right middle cell is used if it's as good.
      usual = side.keys().min_by(((left, top)) => {
        ((left + width / 2 - x).abs() + (top + width / 2 - y).abs(), top)
      })

      if usual is some(pose) and best.has(pose) { expect stops.has(pose) }
    }
  }
}

test "a place in a pinch has a stop on each side, and one in a crack has none" {
  poses = poses_of(Grid.parse("..##.\n...#.\n#..#."), 2)
  expect poses.stops_at(Point { x: 1, y: 1 }) == [Point { x: 0, y: 0 }, Point { x: 1, y: 1 }]
  expect poses.stops_at(Point { x: each(3, 4), y: 1 }) == []
}
