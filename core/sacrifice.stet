// Compares a map with what its receiver gets.

import ./grid { Cell, Grid, Rect, Side, max_side }
import ./hidden { is_hidden }

// Each blocked cell is still blocked, and each unknown cell is still unknown, unless it's hidden
// and has become wall.
pub spec fn loses_only_floor_and_hidden(map: Grid, received: Grid, depth: Side?) -> Bool {
  received.width == map.width
    and received.height == map.height
    and received.cells.size == map.cells.size
    and every i in 0..map.cells.size {
      map.cells[i] == :free
        or received.cells[i] == map.cells[i]
        or (is_hidden(map, depth, i % map.width, i / map.width) and received.cells[i] == :blocked)
    }
}

// The receiver has each cell of each doorway as the sender does.
pub spec fn keeps_doorways(map: Grid, received: Grid, doorways: [Rect]) -> Bool {
  every doorway in doorways {
    every y: Int {
      every x: Int {
        if doorway.has(x, y) { received.cell(x, y) == map.cell(x, y) }
      }
    }
  }
}

// Whether a cell is of this kind on the map, and isn't for the receiver.
pub spec fn is_lost(map: Grid, received: Grid, kind: Cell, x: Int, y: Int) -> Bool {
  map.cell(x, y) == kind and received.cell(x, y) != kind
}

// Each lost cell is in one of the strips, and no other cell is in any, on the map or off it.
pub spec fn lists_lost(strips: [Rect], map: Grid, received: Grid, kind: Cell) -> Bool {
  every y: Int {
    every x: Int {
      strips.count(strip => strip.has(x, y)) == Int(is_lost(map, received, kind, x, y))
    }
  }
}

pub spec fn lost_area(map: Grid, received: Grid, kind: Cell) -> Int {
  range_list(0, map.height).sum(y => lost_in_row(map, received, kind, y))
}

spec fn lost_in_row(map: Grid, received: Grid, kind: Cell, y: Int) -> Int {
  range_list(0, map.width).count(x => is_lost(map, received, kind, x, y))
}

pub spec fn is_strip(map: Grid, strip: Rect) -> Bool {
  strip.height == 1
    and 0 <= strip.y < map.height
    and 0 <= strip.x < strip.x + strip.width <= map.width
}

// Returns the cells of one kind in `map` that are of another in `received`, as strips one cell
// high, in reading order.
pub fn lost_strips(map: Grid, received: Grid, kind: Cell) -> List<Rect> {
  require map.width == received.width, map.height == received.height
  claim lists_lost(result, map, received, kind)
  claim every strip in result { is_strip(map, strip) }
  claim result.sum(strip => strip.width) == lost_area(map, received, kind)
  claim result.sum(strip => strip.width) <= 1 << 30
  claim never panics

  var strips = List<Rect>()
  for row in 0..map.height {
    invariant every y: Int {
      every x: Int {
        strips.count(strip => strip.has(x, y))
          == Int(y < row and is_lost(map, received, kind, x, y))
      }
    }

    invariant strips.sum(strip => strip.width) <= row * max_side

    add_strips(map, received, kind, row, edit strips)
  }

  strips
}

fn add_strips(map: Grid, received: Grid, kind: Cell, row: Int, edit strips: List<Rect>) {
  require map.width == received.width, map.height == received.height, 0 <= row < map.height
  proved require every strip in strips { is_strip(map, strip) }
  claim every strip in strips { is_strip(map, strip) }
  claim strips.size <= old strips.size + map.width
  claim every y: Int {
    every x: Int {
      strips.count(strip => strip.has(x, y))
        == (old strips).count(strip => strip.has(x, y))
          + Int(y == row and is_lost(map, received, kind, x, y))
    }
  }

  claim strips.sum(strip => strip.width)
    == (old strips).sum(strip => strip.width) + lost_in_row(map, received, kind, row)

  before = map.row(row)
  after = received.row(row)
  var start = 0
  for column in 0..before.size {
    invariant 0 <= start <= column and strips.size <= old strips.size + start
    invariant every x in start..column { is_lost(map, received, kind, x, row) }
    invariant every y: Int {
      every x: Int {
        strips.count(strip => strip.has(x, y))
          == (old strips).count(strip => strip.has(x, y))
            + Int(y == row and x < start and is_lost(map, received, kind, x, y))
      }
    }

    invariant strips.sum(strip => strip.width) + column - start
      == (old strips).sum(strip => strip.width)
        + range_list(0, column).count(x => is_lost(map, received, kind, x, row))

    if before[column] == kind and after[column] != kind { continue }
    if start < column {
      strips.push(Rect { x: start, y: row, width: column - start, height: 1 })
    }

    start = column + 1
  }

  if start < before.size {
    strips.push(Rect { x: start, y: row, width: before.size - start, height: 1 })
  }
}

// Draws a map as `Grid.text` does, with x for the floor that was sacrificed, + for the hidden space
// that was given up and o for the floor in the protected rectangles.
pub fn picture(map: Grid, sacrificed: [Rect], given_up: [Rect], protected: [Rect]) -> Text {
  proved require every rect in sacrificed { map.has_rect(rect) }
  proved require every rect in given_up { map.has_rect(rect) }
  proved require every rect in protected { map.has_rect(rect) }
  claim never panics

  // The floor is drawn first, since a doorway's rectangle may cover other cells.
  var symbols = List.filled(line_start(map, map.height), Cell.free.symbol)
  for rect in protected { draw(edit symbols, map, rect, 'o') }
  draw_all_but_floor(edit symbols, map)
  for rect in sacrificed { draw(edit symbols, map, rect, 'x') }
  for rect in given_up { draw(edit symbols, map, rect, '+') }
  symbols[..symbols.size - 1].utf8_lossy()
}

// A line has a symbol for each cell of a row, and then a line break.
fn line_start(map: Grid, y: Int) -> Int { y * (map.width + 1) }

fn draw(edit symbols: [u8], map: Grid, rect: Rect, symbol: u8) {
  proved require symbols.size == line_start(map, map.height), map.has_rect(rect)
  claim never panics

  for y in rect.y..rect.y + rect.height {
    symbols[line_start(map, y) + rect.x..][..rect.width].fill(symbol)
  }
}

// Draws the walls, the unknown cells and the line breaks.
simd fn draw_all_but_floor(edit symbols: [u8], map: Grid) {
  proved require symbols.size == line_start(map, map.height)
  claim never panics

  for y in 0..map.height {
    edit line = symbols[line_start(map, y)..][..map.width + 1]
    for x, cell in map.row(y) {
      line[x] = if cell == :free { line[x] } else { cell.symbol }
    }

    line[map.width] = '\n'
  }
}
