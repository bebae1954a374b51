// What the encoder promises, and the checks that it makes of its own answer before returning it.

import ./grid { Cell, Grid, Rect }

// Each blocked cell is still blocked, and each unknown cell is still unknown.
pub spec fn loses_only_floor(map: Grid, received: Grid) -> Bool {
  received.width == map.width
    and received.height == map.height
    and received.cells.size == map.cells.size
    and every i in 0..map.cells.size { map.cells[i] == :free or received.cells[i] == map.cells[i] }
}

pub fn check_cells(map: Grid, received: Grid) -> Bool {
  claim result == loses_only_floor(map, received)

  received.width == map.width
    and received.height == map.height
    and not changes_an_obstacle(map.cells, received.cells)
}

simd fn changes_an_obstacle(before: [Cell], after: [Cell]) -> Bool {
  require before.size == after.size

  claim result == not every i in 0..before.size { before[i] == :free or after[i] == before[i] }

  // There's no early exit, so that the loop can be vectorized.
  var has_changed = false
  for i in 0..before.size {
    has_changed |= (before[i] != :free) & (after[i] != before[i])
  }

  has_changed
}

pub fn check_free(map: Grid, floor: Rect) -> Bool {
  claim result == (floor.width > 0 and floor.height > 0 and map.is_free(floor))

  if floor.width <= 0 or floor.height <= 0 { return false }
  for y in floor.y..floor.y + floor.height {
    for x in floor.x..floor.x + floor.width {
      if map.at(x, y) != :free { return false }
    }
  }

  true
}
