// Tells the unknown space that opens onto floor, which is near, from the rest, which is hidden.

import ./grid { Grid, Side, max_side }

// Whether at most this many steps lead to the cell from a free one. Each goes up, down, left or
// right, onto an unknown cell of the map.
pub spec fn is_within(map: Grid, steps: Int, x: Int, y: Int) -> Bool {
  decreases max(steps, 0)

  map.cell(x, y) == :free
    or (steps > 0
      and map.has(x, y)
      and map.cell(x, y) == :unknown
      and (is_within(map, steps - 1, x - 1, y)
        or is_within(map, steps - 1, x + 1, y)
        or is_within(map, steps - 1, x, y - 1)
        or is_within(map, steps - 1, x, y + 1)))
}

pub spec fn is_near(map: Grid, depth: Int, x: Int, y: Int) -> Bool {
  map.cell(x, y) == :unknown and is_within(map, depth, x, y)
}

// With no depth, nothing is hidden.
pub spec fn is_hidden(map: Grid, depth: Side?, x: Int, y: Int) -> Bool {
  depth is some(steps)
    and map.has(x, y)
    and map.cell(x, y) == :unknown
    and not is_near(map, steps, x, y)
}

// Says for each of the map's cells whether it's near. No cell is stepped from twice, however large
// the depth is.
pub fn near_cells(map: Grid, depth: Side) -> List<Bool> {
  claim never panics
  claim terminates
  claim result.size == map.cells.size and every y in 0..map.height {
    every x in 0..map.width { result[y * map.width + x] == is_near(map, depth, x, y) }
  }

  var flood = Flood { near: List.filled(map.cells.size, false) }
  flood.step_from_floor(map)
  for _ in 1..depth { flood.step_from_front(map) }
  take flood.near
}

// The fields are narrow since there can be millions.
type Spot { x: u16, y: u16 }

// The cells that have been reached, and those of them that the latest step reached.
type Flood { near: List<Bool>, front: List<Spot> = [] }

fn Flood.step_from_floor(edit self, map: Grid) {
  for y in 0..map.height {
    for x, cell in map.row(y) {
      if cell == :free { @step_from(map, x, y) }
    }
  }
}

fn Flood.step_from_front(edit self, map: Grid) {
  for spot in replace(edit @front, []) { @step_from(map, spot.x, spot.y) }
}

inline fn Flood.step_from(edit self, map: Grid, x: Int, y: Int) {
  @step_onto(map, x - 1, y)
  @step_onto(map, x + 1, y)
  @step_onto(map, x, y - 1)
  @step_onto(map, x, y + 1)
}

inline fn Flood.step_onto(edit self, map: Grid, x: Int, y: Int) {
  if map.has(x, y) and map.at(x, y) == :unknown and not @near[y * map.width + x] {
    @near[y * map.width + x] = true
    @front.push(Spot { x: u16(x), y: u16(y) })
  }
}
