import random
import ../tests/model
import ../tests/samples
import ./grid { Grid }

fn poses_of(map: Grid, robot_width: Side) -> Poses { Poses.new(Survey.new(map), robot_width) }

fn Poses.toll_at(self, x: Int, y: Int) -> u8 { @tolls[@index(Point { x, y })] }

test "a pose has room exactly when the robot covers only free cells" (seed: u32) {
  var rng = random.new(seed)
  map = samples.random_map(edit rng, 20)
  poses = poses_of(map, 1 + rng.below(7))
  for index, pose_toll in poses.tolls {
    pose = poses.pose(index)
    expect (pose_toll != no_room) == model.fits(map, poses.robot_width, pose.x, pose.y)
  }
}

test "a robot that's wider than the map has no room" {
  expect poses_of(Grid.filled(9, 5, :free), each(6, 10, 32_768)).tolls.all(toll => toll == no_room)
}

test "open floor is cheaper than floor beside an obstacle" {
  var map = Grid.filled(32, 32, :free)
  map.set(0, 0, :blocked)
  poses = poses_of(map, 2)
  expect [1, 2, 4, 8, 16].map(x => poses.toll_at(x, 0)) == [16, 8, 4, 2, 1]
}

test "the robot stops centered on a place, or as near to that as a wall allows" {
  poses = poses_of(Grid.filled(9, 9, :free), 3)
  expect poses.stops_at(Point { x: 4, y: 5 }) == [Point { x: 3, y: 4 }]
  expect poses.stops_at(Point { x: 8, y: 0 }) == [Point { x: 6, y: 0 }]
}

test "a place in a pinch has a stop on each side, and one in a crack has none" {
  poses = poses_of(Grid.parse("..##.\n...#.\n#..#."), 2)
  expect poses.stops_at(Point { x: 1, y: 1 }) == [Point { x: 0, y: 0 }, Point { x: 1, y: 1 }]
  expect poses.stops_at(Point { x: each(3, 4), y: 1 }) == []
}
