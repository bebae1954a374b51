// A floor map, as a rectangle of cells. x grows to the right and y downward, from 0.

// A packet has four bits to say how often its map can be halved, which sets the longest side.
pub const max_level = 15
pub const max_side = 1 << max_level

pub type Side = Int where 1 <= it <= max_side

pub table Cell | symbol: u8 {
  free         | '.'
  blocked      | '#'
  unknown      | '?'
}

pub data Point { x: Int, y: Int }

// The cells from (x, y) up to, but not including, (x + width, y + height).
pub data Rect { x: Int, y: Int, width: Int, height: Int }

pub spec fn Rect.has(self, x: Int, y: Int) -> Bool {
  @x <= x < @x + @width and @y <= y < @y + @height
}

// The cells are stored a row at a time, from the top.
pub type Grid {
  pub readonly width: Side,
  pub readonly height: Side,
  pub readonly cells: List<Cell>,
} where cells.size == width * height

pub Grid is Equal

pub type GridError = bad_size | wrong_cell_count | uneven_row(Int) | bad_symbol(Point)

pub GridError is Shown {
  fn text(self) -> Text {
    match self {
      :bad_size => "a map's sides have to be from 1 to {max_side} cells long"
      :wrong_cell_count => "the number of cells isn't the width times the height"
      :uneven_row(y) => "row {y} isn't as long as the first row"
      :bad_symbol(at) => "the cell at ({at.x}, {at.y}) isn't one of . # ?"
    }
  }
}

pub fn Grid.filled(width: Side, height: Side, cell: Cell) -> Grid {
  claim result.width == width and result.height == height
  claim every y in 0..height {
    every x in 0..width { result.cell(x, y) == cell }
  }

  Grid { width, height, cells: List.filled(width * height, cell) }
}

// Makes a map from its cells, given a row at a time from the top.
pub fn Grid.new(width: Int, height: Int, take cells: List<Cell>) -> Grid fails GridError {
  claim never panics

  if not (1 <= width <= max_side and 1 <= height <= max_side) { fail :bad_size }
  if cells.size != width * height { fail :wrong_cell_count }
  Grid { width, height, cells }
}

// Reads a map that has a line for each row, with . for free, # for blocked and ? for unknown.
pub fn Grid.parse(text: Str) -> Grid fails GridError {
  claim never panics

  rows = text.lines()
  width = rows.first()?.size else fail :bad_size
  var cells = List<Cell>()
  for y, row in rows {
    for x, symbol in row.bytes {
      cell =
        Cell.all.first_where(kind => kind.symbol == symbol) else fail :bad_symbol(Point { x, y })

      cells.push(cell)
    }

    if row.size != width { fail :uneven_row(y) }
  }

  Grid.new(width, rows.size, cells)
}

pub fn Grid.has(self, x: Int, y: Int) -> Bool { 0 <= x < @width and 0 <= y < @height }

pub fn Grid.has_rect(self, rect: Rect) -> Bool {
  @has(rect.x, rect.y)
    and 0 <= rect.width <= @width - rect.x
    and 0 <= rect.height <= @height - rect.y
}

// Everything beyond the map's edges is unknown.
pub fn Grid.at(self, x: Int, y: Int) -> Cell {
  claim result == @cell(x, y)

  if @has(x, y) { @cells[y * @width + x] } else { :unknown }
}

// The same as `at`, for claims.
pub spec fn Grid.cell(self, x: Int, y: Int) -> Cell {
  if 0 <= x < @width and 0 <= y < @height { @cells[y * @width + x] } else { :unknown }
}

pub proof fn same_cells_are_equal(a: Grid, b: Grid) {
  require a.width == b.width, a.height == b.height
  require every y in 0..a.height {
    every x in 0..a.width { a.cell(x, y) == b.cell(x, y) }
  }

  claim a == b

  prove every i in 0..a.cells.size { a.cells[i] == b.cells[i] } by {
    prove a.cell(i % a.width, i / a.width) == a.cells[i]
  }
}

// Whether all of a rectangle is floor, and so is on the map.
pub spec fn Grid.is_free(self, rect: Rect) -> Bool {
  every y in rect.y..rect.y + rect.height {
    every x in rect.x..rect.x + rect.width { @cell(x, y) == :free }
  }
}

// Each of the rectangles has some cells, and they're all free.
pub spec fn is_floor(map: Grid, rects: [Rect]) -> Bool {
  every rect in rects { rect.width > 0 and rect.height > 0 and map.is_free(rect) }
}

pub proof fn floor_is_on_map(map: Grid, rect: Rect) {
  require rect.width > 0, rect.height > 0, map.is_free(rect)
  claim map.has_rect(rect)
}

pub fn Grid.row(self, y: Int) -> [Cell] {
  require 0 <= y < @height
  claim result.size == @width and every x in 0..@width { result[x] == @cell(x, y) }

  @cells[y * @width..(y + 1) * @width]
}

pub fn Grid.set(edit self, x: Int, y: Int, cell: Cell) {
  require @has(x, y)

  @cells[y * @width + x] = cell
}

pub fn Grid.fill(edit self, rect: Rect, cell: Cell) {
  require @has_rect(rect)
  claim @width == old @width and @height == old @height
  claim every y in 0..@height {
    every x in 0..@width {
      @cell(x, y) == if rect.has(x, y) { cell } else { (old self).cell(x, y) }
    }
  }

  for row in rect.y..rect.y + rect.height {
    invariant every y in 0..@height {
      every x in 0..@width {
        @cell(x, y) == if rect.has(x, y) and y < row { cell } else { (old self).cell(x, y) }
      }
    }

    start = row * @width + rect.x
    @cells[start..start + rect.width].fill(cell)
  }
}

// The text is what `Grid.parse` reads.
pub Grid is Shown {
  fn text(self) -> Text {
    var text = ""
    for y in 0..@height {
      if y > 0 { text.push('\n') }
      for cell in @row(y) { text.push(cell.symbol) }
    }

    text
  }
}
