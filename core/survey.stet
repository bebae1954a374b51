// Says in one lookup which kinds of cell a square holds, for each of a map's nested squares.

import ./grid { Cell, Grid, Rect }
import ./squares { Layout, Square, Tile }

// What a square holds, with a bit for each kind of cell, and one for floor that has to stay free.
pub type Marks = u8

const free_mark: Marks = 1
const blocked_mark: Marks = 2
const unknown_mark: Marks = 4
const protected_mark: Marks = 8

fn mark_of(cell: Cell) -> Marks {
  match cell {
    :free => free_mark
    :blocked => blocked_mark
    :unknown => unknown_mark
  }
}

// Returns the value of all of a square's cells, or none if they differ.
pub fn uniform_cell(marks: Marks) -> Cell? {
  if marks & ~protected_mark == free_mark { return :free }
  if marks == blocked_mark { return :blocked }
  if marks == unknown_mark { return :unknown }
  none
}

// Returns what a square of mixed cells becomes if its floor is given up, or none if it has to be
// split: it's on a route, or it has both walls and unexplored space.
pub fn merged_cell(marks: Marks) -> Cell? {
  if marks == free_mark | blocked_mark { return :blocked }
  if marks == free_mark | unknown_mark { return :unknown }
  none
}

// The marks of all the squares of one level, a row at a time.
type Layer { width: Int, height: Int, marks: List<Marks> }

pub type Survey { pub readonly layout: Layout, layers: List<Layer> }

pub fn Survey.new(map: Grid) -> Survey {
  layout = Layout.new(map.width, map.height)
  var layers: List<Layer> = [
    Layer { width: map.width, height: map.height, marks: marks_of(map.cells) },
  ]
  for level in 0..layout.levels { layers.push(layers[level].halved()) }
  Survey { layout, layers }
}

pub fn Survey.marks(self, square: Square) -> Marks {
  layer = @layers[square.level]
  layer.marks[(square.y >> square.level) * layer.width + (square.x >> square.level)]
}

// Marks every square that overlaps this piece of floor.
pub fn Survey.protect(edit self, floor: Rect) {
  for level, edit layer in @layers {
    left = floor.x >> level
    right = (floor.x + floor.width - 1) >> level
    for y in (floor.y >> level)..=((floor.y + floor.height - 1) >> level) {
      for edit marks in layer.marks[y * layer.width..][left..right + 1] { marks |= protected_mark }
    }
  }
}

// Visits the largest uniform squares that make up this one.
pub fn Survey.each_tile(self, square: Square, visit: fn(Tile)) {
  decreases square.level

  if uniform_cell(@marks(square)) is some(cell) { return visit(Tile { square, cell }) }
  for index in 0..4 {
    quarter = square.quarter(index)
    if @layout.has(quarter) { @each_tile(quarter, visit) }
  }
}

simd fn marks_of(cells: [Cell]) -> List<Marks> {
  List.filled_by(cells.size, i => mark_of(cells[i]))
}

fn Layer.halved(self) -> Layer {
  width = @width.ceil_div(2)
  height = @height.ceil_div(2)
  var marks = List.filled(width * height, u8(0))
  for y in 0..@height {
    add_pairs(@marks[y * @width..][..@width], edit marks[y / 2 * width..][..width])
  }

  Layer { width, height, marks }
}

// Adds the marks of each two squares in a row to the larger square that holds them.
simd fn add_pairs(row: [Marks], edit halved: [Marks]) {
  require halved.size == (row.size + 1) / 2

  for x in 0..row.size / 2 { halved[x] |= row[2 * x] | row[2 * x + 1] }
  if row.size % 2 == 1 { halved[row.size / 2] |= row[row.size - 1] }
}
