// The nested squares that a map is divided into.
//
// The root is the smallest square that holds the map and whose side is a power of two. A square
// splits into four quarters, in the order top left, top right, bottom left, bottom right. Those
// that lie wholly beyond the map's edges are left out.

part proofs/squares

import ./grid { Cell, Rect, Side, max_level, max_side }

pub type Level = Int where 0 <= it <= max_level
pub type Coordinate = Int where 0 <= it < max_side

// (x, y) is the top left cell, and the side is 2^level cells long.
pub data Square { x: Coordinate, y: Coordinate, level: Level }

pub spec fn Square.has(self, x: Int, y: Int) -> Bool {
  @x <= x < @x + (1 << @level) and @y <= y < @y + (1 << @level)
}

// A square that isn't split any further, with the value of all its cells.
pub data Tile { square: Square, cell: Cell }

// The size of a map, and the level of its root.
pub type Layout { pub readonly width: Side, pub readonly height: Side, pub readonly levels: Level }
  claim @levels == u64(max(@width, @height) - 1).bit_width()
  claim @width <= 1 << @levels and @height <= 1 << @levels

pub Layout is Equal

pub fn Layout.new(width: Side, height: Side) -> Layout {
  Layout { width, height, levels: u64(max(width, height) - 1).bit_width() }
}

pub fn Layout.root(self) -> Square { Square { x: 0, y: 0, level: @levels } }

// Whether any of the square is on the map.
pub fn Layout.has(self, square: Square) -> Bool { square.x < @width and square.y < @height }

// Whether the square is one of those that the map can be divided into.
pub spec fn Layout.nests(self, square: Square) -> Bool {
  square.x < @width and square.y < @height and square.level <= @levels and square.is_aligned()
}

// Returns the part of the square that's on the map.
pub fn Layout.clip(self, square: Square) -> Rect {
  require @has(square)

  side = 1 << square.level
  Rect {
    x: square.x,
    y: square.y,
    width: min(side, @width - square.x),
    height: min(side, @height - square.y),
  }
}

// Returns the largest of the nested squares whose top left cell is (x, y).
pub fn Layout.largest_at(self, x: Coordinate, y: Coordinate) -> Square {
  claim result.x == x and result.y == y and result.level <= @levels and result.is_aligned()

  Square { x, y, level: min(u32(x | y).trailing_zeros(), @levels) }
}

// Returns the largest square that starts where this one ends, or none at the end of the map.
pub fn Layout.after(self, square: Square) -> Square? {
  claim if result is some(next) { @has(next) }
  claim if @nests(square) { result == @next(square) }

  for level in square.level..@levels {
    invariant if @nests(square) { @next(square.ancestor(level)) == @next(square) }

    proof if @nests(square) { ancestors_nest(self, square, level) }
    side = 1 << level
    left = square.x.round_down(2 * side)
    top = square.y.round_down(2 * side)
    quarter = ((square.x >> level) & 1) + 2 * ((square.y >> level) & 1)
    for later in quarter + 1..4 {
      invariant if @nests(square) {
        @next(square) == @first_from(square.ancestor(level + 1), later)
      }

      x = left + later % 2 * side
      y = top + later / 2 * side
      if x < @width and y < @height { return Square { x, y, level } }
    }
  }

  none
}

// Returns one of the four quarters, which may be off the map.
pub fn Square.quarter(self, index: Int) -> Square {
  require @level > 0, 0 <= index < 4
  claim if @is_aligned() { result == @part(index) }

  level = @level - 1
  Square { x: @x + ((index % 2) << level), y: @y + ((index / 2) << level), level }
}
