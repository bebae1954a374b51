// Says in one lookup what a square holds, for each of a map's nested squares.
//
// A protected cell has to arrive as it is. Those are the cells of the doorways, the floor of the
// routes, and all the unknown space that isn't hidden.

part proofs/survey

import ./grid { Cell, Grid, Rect, Side }
import ./hidden { is_hidden }
import ./squares { Layout, Level, Square, Tile }

// What a square holds, with a bit for each kind of cell, and one for each kind that's protected.
// Walls need none, since they're never given up.
pub type Marks = u8

const free_mark: Marks = 1
const blocked_mark: Marks = 2
const unknown_mark: Marks = 4
const kind_marks = free_mark | blocked_mark | unknown_mark

const protected_shift = 3
const protected_floor_mark: Marks = free_mark << protected_shift
const protected_unknown_mark: Marks = unknown_mark << protected_shift

fn mark_of(cell: Cell) -> Marks {
  match cell {
    :free => free_mark
    :blocked => blocked_mark
    :unknown => unknown_mark
  }
}

// Returns a square's marks once all that it holds is protected.
fn protected(marks: Marks) -> Marks {
  marks | ((marks & (free_mark | unknown_mark)) << protected_shift)
}

// Returns the value of all of a square's cells, or none if they differ.
pub fn uniform_cell(marks: Marks) -> Cell? {
  if marks & kind_marks == free_mark { return :free }
  if marks & kind_marks == blocked_mark { return :blocked }
  if marks & kind_marks == unknown_mark { return :unknown }
  none
}

// Returns what a square of mixed cells becomes if it's sent as one tile, or none if it has to be
// split: it has protected floor, or it has both walls and protected unknown space.
pub fn merged_cell(marks: Marks) -> Cell? {
  if marks == free_mark | blocked_mark { return :blocked }
  if marks & ~free_mark == blocked_mark | unknown_mark { return :blocked }
  if marks & ~protected_unknown_mark == free_mark | unknown_mark { return :unknown }
  none
}

// The marks of all the squares of one level, a row at a time.
type Layer { width: Side, height: Side, marks: List<Marks> } where marks.size == width * height

pub type Survey {
  pub readonly layout: Layout,
  layers: List<Layer>,
  pub readonly map: ProofOnly<Grid>,
  pub readonly depth: ProofOnly<Side?>,
}
  claim @layout.width == @map.width and @layout.height == @map.height
  claim @layers.size == @layout.levels + 1
  claim every level in 0..@layers.size { @layers[level].sums_up(@map, level) }
  claim @layers[0].protects_only_floor(@map)
  claim every level in 0..@layers.size { @layers[level].protects_unhidden(@map, @depth, level) }

pub fn Survey.new(map: Grid, depth: Side? = none, doorways: [Rect] = []) -> Survey {
  proved require every doorway in doorways { map.has_rect(doorway) }
  claim result.map == map and result.depth == depth
  claim every doorway in doorways { result.protects_all(doorway) }

  layout = Layout.new(map.width, map.height)
  var cells = Layer.of_cells(map, depth)

  // A square that only overlaps a doorway may still be merged, if the doorway's own cells wouldn't
  // change. So just those cells are protected, and halving carries their marks to every level.
  for index, doorway in doorways {
    invariant every earlier in doorways[..index] { cells.protects_all(map, earlier, 0) }

    spec before = cells
    cells.protect(doorway)
    proof protecting_adds_cells(cells, before, map, doorway, 0)
  }

  spec marked = cells
  var layers: List<Layer> = [cells]
  for level in 0..layout.levels {
    invariant layers.size == level + 1

    // Each layer so far sums up the map, so halving the last one gives a layer that does too.
    invariant every below in 0..layers.size { layers[below].sums_up(map, below) }
    invariant every below in 0..layers.size {
      layers[below].protects_as_much(below, marked, 0, map)
    }

    halved = layers[level].halved()
    proof halving_sums_up(layers[level], halved, map, level)
    proof halving_protects_as_much(layers[level], halved, map, level)
    layers.push(halved)
  }

  Survey { layout, layers, map: proof_only(map), depth: proof_only(depth) }
}

pub fn Survey.marks(self, square: Square) -> Marks {
  proved require @layout.nests(square)
  claim never panics
  claim result & kind_marks == kinds_in(@map, square)
  claim result == @layers[square.level].at(square.x >> square.level, square.y >> square.level)

  layer = @layers[square.level]
  proof shift_keeps_order(square.x, @layout.width - 1, square.level)
  proof shift_keeps_order(square.y, @layout.height - 1, square.level)
  layer.marks[(square.y >> square.level) * layer.width + (square.x >> square.level)]
}

// Whether each larger square that holds this cell has the mark that stops it from being given up.
// The cell's own square needs none, since it's never mixed.
pub spec fn Survey.protects(self, x: Int, y: Int) -> Bool {
  every level in 1..@layout.levels + 1 { @layers[level].protects(@map, x, y, level) }
}

pub spec fn Survey.protects_all(self, rect: Rect) -> Bool {
  every y in 0..@layout.height {
    every x in 0..@layout.width {
      if rect.has(x, y) { @protects(x, y) }
    }
  }
}

// Protects floor that wasn't known when the survey was made, as a route's isn't. No square that
// overlaps it can be merged, so they're all protected whole, and nothing has to be halved again.
pub fn Survey.protect_floor(edit self, rect: Rect) {
  proved require rect.width > 0, rect.height > 0, @map.is_free(rect)
  claim never panics
  claim @map == old @map and @depth == old @depth and @layout == old @layout
  claim every y in 0..@layout.height {
    every x in 0..@layout.width {
      if rect.has(x, y) or (old self).protects(x, y) { @protects(x, y) }
    }
  }

  proof grid.floor_is_on_map(@map, rect)

  // Single cells are never merged, and marking them would be most of the work.
  for level in 1..@layers.size {
    proof shrunk_is_inside(@layers[level], @map, rect, level)
    @layers[level].protect(shrunk(rect, level))
  }

  prove every i in 1..@layers.size { @layers[i].has_added((old @layers)[i], @map, rect, i) } by {
    protecting_adds_cells(@layers[i], (old @layers)[i], @map, rect, i)
  }
}

// Returns the squares of a level that overlap some cells, as columns and rows of that level's
// layer.
fn shrunk(cells: Rect, level: Level) -> Rect {
  left = cells.x >> level
  top = cells.y >> level
  Rect {
    x: left,
    y: top,
    width: ((cells.x + cells.width - 1) >> level) - left + 1,
    height: ((cells.y + cells.height - 1) >> level) - top + 1,
  }
}

// Protects all that these squares hold.
simd fn Layer.protect(edit self, squares: Rect) {
  proved require @has_rect(squares)
  claim never panics
  claim @is_protected(old self, squares)

  for row in squares.y..squares.y + squares.height {
    invariant @is_protected(old self, Rect { ..squares, height: row - squares.y })

    start = row * @width + squares.x
    protect_row(edit @marks[start..start + squares.width])
  }
}

inline fn protect_row(edit row: [Marks]) {
  claim every x in 0..row.size { row[x] == protected((old row)[x]) }

  for edit marks in row { marks = protected(marks) }
}

fn Layer.of_cells(map: Grid, depth: Side?) -> Layer {
  claim result.sums_up(map, 0) and result.protects_only_floor(map)
  claim result.protects_unhidden(map, depth, 0)

  marks = if depth is some(steps) {
    near = hidden.near_cells(map, steps)
    marks_of(map.cells, i => near[i])
  } else {
    marks_of(map.cells, i => map.cells[i] == :unknown)
  }

  Layer { width: map.width, height: map.height, marks }
}

simd fn marks_of(cells: [Cell], is_protected: pure fn(Int) -> Bool) -> List<Marks> {
  claim result.size == cells.size and every i in 0..cells.size {
    result[i] == mark_of(cells[i]) | (if is_protected(i) { protected_unknown_mark } else { 0 })
  }

  List.filled_by(cells.size, i => {
    mark_of(cells[i]) | (if is_protected(i) { protected_unknown_mark } else { 0 })
  })
}

fn Layer.halved(self) -> Layer {
  claim never panics
  claim result.is_half_of(self)

  width = @width.ceil_div(2)
  height = @height.ceil_div(2)
  var marks = List.filled(width * height, u8(0))
  for row in 0..@height {
    invariant every y in 0..height {
      every x in 0..width {
        marks[y * width + x]
          == (if 2 * y < row { @pair(x, 2 * y) } else { 0 })
            | (if 2 * y + 1 < row { @pair(x, 2 * y + 1) } else { 0 })
      }
    }

    spec before = marks
    start = row / 2 * width
    add_pairs(@marks[row * @width..][..@width], edit marks[start..start + width])
    prove every x in 0..width { marks[start + x] == before[start + x] | @pair(x, row) }
    prove every y in 0..height {
      every x in 0..width {
        y == row / 2 or marks[y * width + x] == before[y * width + x]
      }
    }
  }

  Layer { width, height, marks }
}

// Adds the marks of each two squares in a row to the larger square that holds them.
simd fn add_pairs(row: [Marks], edit halved: [Marks]) {
  require halved.size == (row.size + 1) / 2
  claim every x in 0..halved.size {
    halved[x]
      == (old halved)[x] | row[2 * x] | (if 2 * x + 1 < row.size { row[2 * x + 1] } else { 0 })
  }

  for x in 0..row.size / 2 { halved[x] |= row[2 * x] | row[2 * x + 1] }
  if row.size % 2 == 1 { halved[row.size / 2] |= row[row.size - 1] }
}
