// Tells the unknown space that opens onto floor, which is near, from the rest, which is hidden.

part proofs/hidden

import ./grid { Grid, Side }

// Whether at most this many steps lead to the cell from a free one. Each goes up, down, left or
// right, onto an unknown cell of the map.
pub spec fn is_within(map: Grid, steps: Int, x: Int, y: Int) -> Bool {
  decreases max(steps, 0)

  map.cell(x, y) == :free
    or (steps > 0
      and map.has(x, y)
      and map.cell(x, y) == :unknown
      and (is_within(map, steps - 1, x - 1, y)
        or is_within(map, steps - 1, x + 1, y)
        or is_within(map, steps - 1, x, y - 1)
        or is_within(map, steps - 1, x, y + 1)))
}

pub spec fn is_near(map: Grid, depth: Int, x: Int, y: Int) -> Bool {
  map.cell(x, y) == :unknown and is_within(map, depth, x, y)
}

// With no depth, nothing is hidden.
pub spec fn is_hidden(map: Grid, depth: Side?, x: Int, y: Int) -> Bool {
  depth is some(steps)
    and map.has(x, y)
    and map.cell(x, y) == :unknown
    and not is_near(map, steps, x, y)
}

// Says for each of the map's cells whether it's near. No cell is stepped from twice, however large
// the depth is.
pub fn near_cells(map: Grid, depth: Side) -> List<Bool> {
  claim never panics
  claim terminates
  claim result.size == map.cells.size and every y in 0..map.height {
    every x in 0..map.width { result[y * map.width + x] == is_near(map, depth, x, y) }
  }

  var flood = Flood { near: List.filled(map.cells.size, false) }
  flood.step_from_floor(map)
  for steps in 1..depth { flood.step_from_front(map, proof_only(steps + 1)) }

  take flood.near
}

// The fields are narrow since there can be millions.
type Spot { x: u16, y: u16 }

// The cells that have been reached, and those of them that the latest step reached.
type Flood { near: List<Bool>, front: List<Spot> = [] }

fn Flood.step_from_floor(edit self, map: Grid) {
  proved require @is_taking(map, 1)
  claim never panics
  claim @has_taken(map, 1)

  for row in 0..map.height {
    for column, cell in map.row(row) {
      invariant @is_taking(map, 1) and @has_left_floor(map, column, row)

      if cell == :free { @step_from(map, column, row, proof_only(1)) }
    }
  }
}

fn Flood.step_from_front(edit self, map: Grid, step: ProofOnly<Int>) {
  proved require step > 1, @has_taken(map, step - 1)
  claim never panics
  claim @has_taken(map, step)

  front = replace(edit @front, [])
  proof next_step_starts(self, old self, map, step)
  for index, spot in front {
    // Only the last front needs stepping from, since the cells before it have been already.
    invariant every i in 0..index { @has_left(map, front[i].x, front[i].y) }

    @step_from(map, spot.x, spot.y, step)
  }

  proof next_step_is_taken(self, old self, map, step)
}

inline fn Flood.step_from(edit self, map: Grid, x: Int, y: Int, step: ProofOnly<Int>) {
  proved require step > 0, @is_taking(map, step), map.has(x, y), is_within(map, step - 1, x, y)
  claim never panics
  claim @is_taking(map, step) and @extends(old self, map) and @has_left(map, x, y)

  @step_onto(map, x - 1, y, step)
  @step_onto(map, x + 1, y, step)
  @step_onto(map, x, y - 1, step)
  @step_onto(map, x, y + 1, step)
}

inline fn Flood.step_onto(edit self, map: Grid, x: Int, y: Int, step: ProofOnly<Int>) {
  proved require @is_taking(map, step), if is_unknown(map, x, y) { is_within(map, step, x, y) }
  claim never panics
  claim @is_taking(map, step) and @extends(old self, map) and @covers(map, x, y)

  if map.has(x, y) and map.at(x, y) == :unknown and not @near[y * map.width + x] {
    @near[y * map.width + x] = true
    @front.push(Spot { x: u16(x), y: u16(y) })
  }
}
