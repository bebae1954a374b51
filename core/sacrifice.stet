// Compares a map with what its receiver gets.

import ./grid { Cell, Grid, Rect }

// Returns the floor of `map` that isn't free in `received`, as strips one cell high, in reading
// order.
pub fn lost_floor(map: Grid, received: Grid) -> List<Rect> {
  require map.width == received.width, map.height == received.height

  var strips = List<Rect>()
  for y in 0..map.height { add_strips(map.row(y), received.row(y), y, edit strips) }
  strips
}

fn add_strips(row: [Cell], received: [Cell], y: Int, edit strips: List<Rect>) {
  require row.size == received.size

  var start = 0
  for x in 0..row.size {
    if row[x] == :free and received[x] != :free { continue }
    if start < x {
      strips.push(Rect { x: start, y, width: x - start, height: 1 })
    }

    start = x + 1
  }

  if start < row.size {
    strips.push(Rect { x: start, y, width: row.size - start, height: 1 })
  }
}

// Draws a map as `Grid.text` does, with x for the floor that was sacrificed and o for what was
// protected.
pub fn picture(map: Grid, sacrificed: [Rect], protected: [Rect]) -> Text {
  var symbols = map.cells.map(cell => cell.symbol)
  for rect in sacrificed { draw(edit symbols, map.width, rect, 'x') }
  for rect in protected { draw(edit symbols, map.width, rect, 'o') }
  symbols.chunks(map.width).map(row => row.utf8_lossy()).join("\n")
}

fn draw(edit symbols: [u8], width: Int, rect: Rect, symbol: u8) {
  for y in rect.y..rect.y + rect.height { symbols[y * width + rect.x..][..rect.width].fill(symbol) }
}
