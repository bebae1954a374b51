test "the strips are the lost cells of the kind that's asked for, in reading order" {
  map = Grid.parse("??.?\n?#..")
  received = Grid.parse("####\n?#?.")
  expect lost_strips(map, received, :free)
    == [Rect { x: 2, y: 0, width: 1, height: 1 }, Rect { x: 2, y: 1, width: 1, height: 1 }]

  expect lost_strips(map, received, :unknown)
    == [Rect { x: 0, y: 0, width: 2, height: 1 }, Rect { x: 3, y: 0, width: 1, height: 1 }]
}
