// Lists the squares of one level by splitting from the root.
fn nested(layout: Layout, square: Square, level: Level) -> List<Square> {
  if not layout.has(square) { return [] }
  if square.level == level { return [square] }
  [0, 1, 2, 3].flat_map(index => nested(layout, square.quarter(index), level))
}

test "the root is the smallest square that holds the map" {
  expect Layout.new(1, 1).levels == 0 and Layout.new(2, 1).levels == 1
  expect Layout.new(3, 8).levels == 3 and Layout.new(3, 9).levels == 4
  expect Layout.new(max_side, 1).levels == max_level
}

test "quarters go left to right, and then top to bottom" {
  layout = Layout.new(3, 2)
  cells = nested(layout, layout.root(), 0).map(square => (square.x, square.y))
  expect cells == [(0, 0), (1, 0), (0, 1), (1, 1), (2, 0), (2, 1)]
}

test "stepping from square to square follows the nesting" {
  layout = Layout.new(each(1..=9), each(1..=9))
  for level in 0..=layout.levels {
    squares = nested(layout, layout.root(), level)
    for i, square in squares {
      expect layout.after(square)
        == squares.get(i + 1).map(next => layout.largest_at(next.x, next.y))
    }
  }
}

test "a square is clipped at the map's edges" {
  expect Layout.new(7, 5).clip(Square { x: 4, y: 4, level: 2 })
    == Rect { x: 4, y: 4, width: 3, height: 1 }
}
