// Why a flood reaches just the near cells, though it only steps from the latest of them.

part of hidden

spec fn is_unknown(map: Grid, x: Int, y: Int) -> Bool {
  map.has(x, y) and map.cell(x, y) == :unknown
}

spec fn Flood.has(self, map: Grid, x: Int, y: Int) -> Bool {
  map.has(x, y) and @near.size == map.cells.size and @near[y * map.width + x]
}

spec fn Flood.has_in_front(self, x: Int, y: Int) -> Bool {
  any spot in @front { spot.x == x and spot.y == y }
}

spec fn Flood.extends(self, before: Flood, map: Grid) -> Bool {
  every y in 0..map.height {
    every x in 0..map.width {
      if before.has(map, x, y) { @has(map, x, y) }
    }
  }
}

// A step onto this cell would add nothing.
spec fn Flood.covers(self, map: Grid, x: Int, y: Int) -> Bool {
  if is_unknown(map, x, y) { @has(map, x, y) }
}

// Nor would any step from this one.
spec fn Flood.has_left(self, map: Grid, x: Int, y: Int) -> Bool {
  @covers(map, x - 1, y)
    and @covers(map, x + 1, y)
    and @covers(map, x, y - 1)
    and @covers(map, x, y + 1)
}

// That's so of each free cell before this one, in reading order.
spec fn Flood.has_left_floor(self, map: Grid, column: Int, row: Int) -> Bool {
  every y in 0..map.height {
    every x in 0..map.width {
      if map.cell(x, y) == :free and (y < row or (y == row and x < column)) { @has_left(map, x, y) }
    }
  }
}

// The flood has all that the earlier steps reach, and the front has what this one has added so far.
spec fn Flood.is_taking(self, map: Grid, step: Int) -> Bool {
  @near.size == map.cells.size
    and (every spot in @front { @has(map, spot.x, spot.y) })
    and every y in 0..map.height {
      every x in 0..map.width {
        if @has(map, x, y) {
          is_near(map, step, x, y) and (is_near(map, step - 1, x, y) or @has_in_front(x, y))
        } else {
          not is_near(map, step - 1, x, y)
        }
      }
    }
}

spec fn Flood.has_taken(self, map: Grid, steps: Int) -> Bool {
  @is_taking(map, steps) and every y in 0..map.height {
    every x in 0..map.width {
      if is_near(map, steps, x, y) { @has(map, x, y) }
    }
  }
}

proof fn next_step_starts(flood: Flood, before: Flood, map: Grid, step: Int) {
  require step > 1, before.has_taken(map, step - 1), flood.near == before.near, flood.front == []
  claim flood.is_taking(map, step)
}

// A cell that this step reaches is next to one in the last front, or else was reached before.
proof fn next_step_is_taken(flood: Flood, before: Flood, map: Grid, step: Int) {
  require step > 1, before.has_taken(map, step - 1), flood.is_taking(map, step)
  require every spot in before.front { flood.has_left(map, spot.x, spot.y) }
  claim flood.has_taken(map, step)

  prove every y in 0..map.height {
    every x in 0..map.width {
      if is_within(map, step - 1, x, y) {
        is_within(map, step - 2, x, y) or flood.has_left(map, x, y)
      }
    }
  }
}
