// Says in one lookup which kinds of cell a square holds, for each of a map's nested squares.

part proofs/survey

import ./grid { Cell, Grid, Rect, Side }
import ./hidden { is_hidden }
import ./squares { Layout, Level, Square, Tile }

// What a square holds, with a bit for each kind of cell, one for floor that has to stay free, and
// one for unknown space that has to stay unknown. With no depth, all of that counts as near. So
// does any that's in a doorway.
pub type Marks = u8

const free_mark: Marks = 1
const blocked_mark: Marks = 2
const unknown_mark: Marks = 4
const protected_mark: Marks = 8
const near_mark: Marks = 16
const kind_marks = free_mark | blocked_mark | unknown_mark

fn mark_of(cell: Cell) -> Marks {
  match cell {
    :free => free_mark
    :blocked => blocked_mark
    :unknown => unknown_mark
  }
}

// Adds to a cell's marks the one that stops it from being given up. A wall needs none.
fn kept(marks: Marks) -> Marks {
  marks
    | (if marks & free_mark != 0 { protected_mark } else { 0 })
    | (if marks & unknown_mark != 0 { near_mark } else { 0 })
}

// Returns the value of all of a square's cells, or none if they differ.
pub fn uniform_cell(marks: Marks) -> Cell? {
  if marks & kind_marks == free_mark { return :free }
  if marks & kind_marks == blocked_mark { return :blocked }
  if marks & kind_marks == unknown_mark { return :unknown }
  none
}

// Returns what a square of mixed cells becomes if it's sent as one tile, or none if it has to be
// split: it has protected floor, or it has both walls and near unknown space.
pub fn merged_cell(marks: Marks) -> Cell? {
  if marks == free_mark | blocked_mark { return :blocked }
  if marks & ~free_mark == blocked_mark | unknown_mark { return :blocked }
  if marks & ~near_mark == free_mark | unknown_mark { return :unknown }
  none
}

// The marks of all the squares of one level, a row at a time.
type Layer { width: Side, height: Side, marks: List<Marks> } where marks.size == width * height

pub type Survey {
  pub readonly layout: Layout,
  layers: List<Layer>,
  pub readonly map: ProofOnly<Grid>,
  pub readonly depth: ProofOnly<Side?>,
}
  claim @layout.width == @map.width and @layout.height == @map.height
  claim @layers.size == @layout.levels + 1
  claim every level in 0..@layers.size { @layers[level].sums_up(@map, level) }
  claim @layers[0].protects_only_floor(@map)
  claim every level in 0..@layers.size { @layers[level].marks_near(@map, @depth, level) }

pub fn Survey.new(map: Grid, depth: Side? = none, doorways: [Rect] = []) -> Survey {
  proved require every doorway in doorways { map.has_rect(doorway) }
  claim result.map == map and result.depth == depth
  claim every doorway in doorways { result.protects_all(doorway) }

  layout = Layout.new(map.width, map.height)
  var cells = Layer.of_cells(map, depth)
  for index, doorway in doorways {
    // The cells are marked before the layers are halved, which carries the marks to every level.
    invariant cells.marks_doorways(map, doorways[..index], 0)

    spec before = cells
    cells.keep(doorway)
    proof keeping_marks_doorway(cells, before, map, depth, doorways[..index + 1])
  }

  var layers: List<Layer> = [cells]
  for level in 0..layout.levels {
    invariant layers.size == level + 1

    // Each layer so far sums up the map, so halving the last one gives a layer that does too.
    invariant every below in 0..layers.size { layers[below].sums_up(map, below) }
    invariant every below in 0..layers.size { layers[below].marks_doorways(map, doorways, below) }

    halved = layers[level].halved()
    proof halving_sums_up(layers[level], halved, map, level)
    proof halving_marks_near(layers[level], halved, map, depth, level)
    proof halving_marks_doorways(layers[level], halved, map, doorways, level)
    layers.push(halved)
  }

  Survey { layout, layers, map: proof_only(map), depth: proof_only(depth) }
}

pub fn Survey.marks(self, square: Square) -> Marks {
  proved require @layout.nests(square)
  claim never panics
  claim result & kind_marks == kinds_in(@map, square)
  claim result == @layers[square.level].at(square.x >> square.level, square.y >> square.level)

  layer = @layers[square.level]
  proof shift_keeps_order(square.x, @layout.width - 1, square.level)
  proof shift_keeps_order(square.y, @layout.height - 1, square.level)
  layer.marks[(square.y >> square.level) * layer.width + (square.x >> square.level)]
}

// Whether every square that holds this cell has the mark that stops it from being given up.
pub spec fn Survey.protects(self, x: Int, y: Int) -> Bool {
  every level in 0..@layout.levels + 1 {
    @layers[level].at(x >> level, y >> level) & keeping_mark(@map.cell(x, y)) != 0
  }
}

pub spec fn Survey.protects_all(self, rect: Rect) -> Bool {
  every y in 0..@layout.height {
    every x in 0..@layout.width {
      if rect.has(x, y) { @protects(x, y) }
    }
  }
}

// Marks every square that overlaps this piece of floor.
pub fn Survey.protect(edit self, floor: Rect) {
  proved require floor.width > 0, floor.height > 0, @map.is_free(floor)
  claim never panics
  claim @map == old @map and @depth == old @depth and @layout == old @layout
  claim every y in 0..@layout.height {
    every x in 0..@layout.width {
      if floor.has(x, y) or (old self).protects(x, y) { @protects(x, y) }
    }
  }

  prove @map.cell(floor.x, floor.y) == :free
  prove @map.cell(floor.x + floor.width - 1, floor.y + floor.height - 1) == :free
  for level in 0..@layers.size {
    proof shrunk_is_inside(@layers[level], @map, floor, level)
    @layers[level].protect(shrunk(floor, level))
  }

  prove every i in 0..@layers.size { @layers[i].sums_up(@map, i) } by {
    protecting_keeps_kinds(@layers[i], (old @layers)[i], shrunk(floor, i), @map, i)
  }

  prove every i in 0..@layers.size { @layers[i].marks_near(@map, @depth, i) } by {
    protecting_keeps_near(@layers[i], (old @layers)[i], shrunk(floor, i), @map, @depth, i)
  }

  prove every y in 0..@layout.height {
    every x in 0..@layout.width {
      every i in 0..@layers.size {
        if floor.has(x, y) or (old self).protects(x, y) {
          @layers[i].at(x >> i, y >> i) & keeping_mark(@map.cell(x, y)) != 0
        }
      }
    }
  } by {
    cell_is_protected(@layers[i], (old @layers)[i], @map, floor, i, x, y)
  }
}

// Returns the squares of a level that overlap some floor, as columns and rows of that level's
// layer.
fn shrunk(floor: Rect, level: Level) -> Rect {
  left = floor.x >> level
  top = floor.y >> level
  Rect {
    x: left,
    y: top,
    width: ((floor.x + floor.width - 1) >> level) - left + 1,
    height: ((floor.y + floor.height - 1) >> level) - top + 1,
  }
}

fn Layer.protect(edit self, squares: Rect) {
  proved require @has_rect(squares)
  claim never panics
  claim @is_protected(old self, squares)

  for row in squares.y..squares.y + squares.height {
    invariant @is_protected(old self, Rect { ..squares, height: row - squares.y })

    start = row * @width + squares.x
    add_protected_mark(edit @marks[start..start + squares.width])
  }
}

fn add_protected_mark(edit row: [Marks]) {
  claim every x in 0..row.size { row[x] == (old row)[x] | protected_mark }

  for edit marks in row { marks |= protected_mark }
}

fn Layer.keep(edit self, cells: Rect) {
  proved require @has_rect(cells)
  claim never panics
  claim @is_kept(old self, cells)

  for row in cells.y..cells.y + cells.height {
    invariant @is_kept(old self, Rect { ..cells, height: row - cells.y })

    start = row * @width + cells.x
    keep_row(edit @marks[start..start + cells.width])
  }
}

simd fn keep_row(edit row: [Marks]) {
  claim every x in 0..row.size { row[x] == kept((old row)[x]) }

  for edit marks in row { marks = kept(marks) }
}

fn Layer.of_cells(map: Grid, depth: Side?) -> Layer {
  claim result.sums_up(map, 0) and result.protects_only_floor(map)
  claim result.marks_near(map, depth, 0)

  marks = if depth is some(steps) {
    near = hidden.near_cells(map, steps)
    marks_of(map.cells, i => near[i])
  } else {
    marks_of(map.cells, i => map.cells[i] == :unknown)
  }

  Layer { width: map.width, height: map.height, marks }
}

simd fn marks_of(cells: [Cell], is_near: pure fn(Int) -> Bool) -> List<Marks> {
  claim result.size == cells.size and every i in 0..cells.size {
    result[i] == mark_of(cells[i]) | (if is_near(i) { near_mark } else { 0 })
  }

  List.filled_by(cells.size, i => mark_of(cells[i]) | (if is_near(i) { near_mark } else { 0 }))
}

fn Layer.halved(self) -> Layer {
  claim never panics
  claim result.is_half_of(self)

  width = @width.ceil_div(2)
  height = @height.ceil_div(2)
  var marks = List.filled(width * height, u8(0))
  for row in 0..@height {
    invariant every y in 0..height {
      every x in 0..width {
        marks[y * width + x]
          == (if 2 * y < row { @pair(x, 2 * y) } else { 0 })
            | (if 2 * y + 1 < row { @pair(x, 2 * y + 1) } else { 0 })
      }
    }

    spec before = marks
    start = row / 2 * width
    add_pairs(@marks[row * @width..][..@width], edit marks[start..start + width])
    prove every x in 0..width { marks[start + x] == before[start + x] | @pair(x, row) }
    prove every y in 0..height {
      every x in 0..width {
        y == row / 2 or marks[y * width + x] == before[y * width + x]
      }
    }
  }

  Layer { width, height, marks }
}

// Adds the marks of each two squares in a row to the larger square that holds them.
simd fn add_pairs(row: [Marks], edit halved: [Marks]) {
  require halved.size == (row.size + 1) / 2
  claim every x in 0..halved.size {
    halved[x]
      == (old halved)[x] | row[2 * x] | (if 2 * x + 1 < row.size { row[2 * x + 1] } else { 0 })
  }

  for x in 0..row.size / 2 { halved[x] |= row[2 * x] | row[2 * x + 1] }
  if row.size % 2 == 1 { halved[row.size / 2] |= row[row.size - 1] }
}
