test "a map is read a row at a time" {
  map = Grid.parse(".#?\r\n##.\n")
  expect map.width == 3 and map.height == 2
  expect map.cells == [:free, :blocked, :unknown, :blocked, :blocked, :free]
  expect map.at(2, 0) == :unknown and map.at(2, 1) == :free
  expect "{map}" == ".#?\n##."
}

test "everything beyond the edges is unknown" (x: Int, y: Int) {
  is_inside = 0 <= x < 3 and 0 <= y < 2
  expect Grid.filled(3, 2, :free).at(x, y) == if is_inside { Cell.free } else { Cell.unknown }
}

test "a malformed map is refused" {
  expect Grid.parse("") fails :bad_size
  expect Grid.parse("\n") fails :bad_size
  expect Grid.parse(".".repeat(32_769)) fails :bad_size
  expect Grid.parse("..\n.") fails :uneven_row(1)
  expect Grid.parse("..\n.o") fails :bad_symbol(Point { x: 1, y: 1 })
  expect Grid.new(2, 2, [:free]) fails :wrong_cell_count
  expect Grid.new(-1, -1, [:free]) fails :bad_size
}

test "drawing changes only the cells that it names" {
  var map = Grid.filled(4, 3, :unknown)
  map.fill(Rect { x: 1, y: 1, width: 3, height: 2 }, :free)
  map.set(2, 1, :blocked)
  expect "{map}" == "????\n?.#.\n?..."
}
