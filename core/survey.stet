// Says in one lookup which kinds of cell a square holds, for each of a map's nested squares.

import ./grid { Cell, Grid }
import ./squares { Layout, Square }

// What a square holds, with a bit for each kind of cell.
pub type Marks = u8

const free_mark: Marks = 1
const blocked_mark: Marks = 2
const unknown_mark: Marks = 4

fn mark_of(cell: Cell) -> Marks {
  match cell {
    :free => free_mark
    :blocked => blocked_mark
    :unknown => unknown_mark
  }
}

// Returns the value of all of a square's cells, or none if they differ.
pub fn uniform_cell(marks: Marks) -> Cell? {
  if marks == free_mark { return :free }
  if marks == blocked_mark { return :blocked }
  if marks == unknown_mark { return :unknown }
  none
}

// The marks of all the squares of one level, a row at a time.
type Layer { width: Int, height: Int, marks: List<Marks> }

pub type Survey { pub readonly layout: Layout, layers: List<Layer> }

pub fn Survey.new(map: Grid) -> Survey {
  layout = Layout.new(map.width, map.height)
  var layers: List<Layer> = [
    Layer { width: map.width, height: map.height, marks: marks_of(map.cells) },
  ]
  for level in 0..layout.levels { layers.push(layers[level].halved()) }
  Survey { layout, layers }
}

pub fn Survey.marks(self, square: Square) -> Marks {
  layer = @layers[square.level]
  layer.marks[(square.y >> square.level) * layer.width + (square.x >> square.level)]
}

simd fn marks_of(cells: [Cell]) -> List<Marks> {
  List.filled_by(cells.size, i => mark_of(cells[i]))
}

fn Layer.halved(self) -> Layer {
  width = @width.ceil_div(2)
  height = @height.ceil_div(2)
  var marks = List.filled(width * height, u8(0))
  for y in 0..@height {
    add_pairs(@marks[y * @width..][..@width], edit marks[y / 2 * width..][..width])
  }

  Layer { width, height, marks }
}

// Adds the marks of each two squares in a row to the larger square that holds them.
simd fn add_pairs(row: [Marks], edit halved: [Marks]) {
  require halved.size == (row.size + 1) / 2

  for x in 0..row.size / 2 { halved[x] |= row[2 * x] | row[2 * x + 1] }
  if row.size % 2 == 1 { halved[row.size / 2] |= row[row.size - 1] }
}
