// Why stepping from square to square covers each cell of the map exactly once.
//
// The cells are ranked in the order that packets use, so that each square is a range of ranks.

part of squares

pub spec fn Square.is_aligned(self) -> Bool { @x % (1 << @level) == 0 and @y % (1 << @level) == 0 }

// The same as `quarter`, for claims.
pub spec fn Square.part(self, index: Int) -> Square {
  opaque

  if @level == 0 { return self }
  level = @level - 1
  Square {
    x: if index % 2 == 1 { @x | (1 << level) } else { @x },
    y: if index >= 2 { @y | (1 << level) } else { @y },
    level,
  }
}

pub proof fn quarter_is(square: Square, index: Int) {
  require square.is_aligned(), square.level > 0, 0 <= index < 4

  spec half = 1 << (square.level - 1)
  claim square.part(index).level == square.level - 1
  claim square.part(index).x == square.x + (if index % 2 == 1 { half } else { 0 })

  claim square.part(index).y == square.y + (if index >= 2 { half } else { 0 })

  claim square.part(index).is_aligned()
  claim square.part(index).ancestor(square.level) == square
  claim square.part(index).index() == index
}

proof fn quarters_are_in_order(square: Square) {
  require square.is_aligned(), square.level > 0
  claim square.part(0).start() == square.start()
  claim square.part(1).start() == square.part(0).end()
  claim square.part(2).start() == square.part(1).end()
  claim square.part(3).start() == square.part(2).end()
  claim square.part(3).end() == square.end()
}

// The square of that level which holds this one.
pub spec fn Square.ancestor(self, level: Level) -> Square {
  Square { x: (@x >> level) << level, y: (@y >> level) << level, level }
}

// Which quarter of its parent the square is.
pub spec fn Square.index(self) -> Int { ((@x >> @level) & 1) + 2 * ((@y >> @level) & 1) }

proof fn ancestors_nest(layout: Layout, square: Square, level: Level) {
  require layout.nests(square), square.level <= level < layout.levels

  spec parent = square.ancestor(level + 1)
  claim layout.nests(parent)
  claim square.ancestor(level).ancestor(level + 1) == parent
  claim square.ancestor(level).index() == ((square.x >> level) & 1) + 2 * ((square.y >> level) & 1)

  claim parent.part(square.ancestor(level).index()) == square.ancestor(level)
}

// What `after` returns: the next of the parent's quarters on the map, or else what's after the
// parent.
pub spec fn Layout.next(self, square: Square) -> Square? {
  decreases (max_level - square.level, 0)

  if square.level >= @levels {
    none
  } else {
    @first_from(square.ancestor(square.level + 1), square.index() + 1)
  }
}

// The first of a square's quarters from this one on that's on the map, or else what's after it.
pub spec fn Layout.first_from(self, square: Square, index: Int) -> Square? {
  decreases (max_level - square.level, 1 + max(4 - index, 0))

  if index >= 4 { return @next(square) }
  quarter = square.part(index)
  if quarter.x < @width and quarter.y < @height { quarter } else { @first_from(square, index + 1) }
}

// Puts a zero in front of each bit.
spec fn spread(n: Coordinate) -> u32 {
  a = (u32(n) | (u32(n) << 8)) & 0x00ff_00ff
  b = (a | (a << 4)) & 0x0f0f_0f0f
  c = (b | (b << 2)) & 0x3333_3333
  (c | (c << 1)) & 0x5555_5555
}

pub spec fn rank(x: Coordinate, y: Coordinate) -> Int {
  opaque

  claim 0 <= result < 1 << 30

  Int(spread(x) | (spread(y) << 1))
}

pub spec fn Square.start(self) -> Int { rank(@x, @y) }
pub spec fn Square.area(self) -> Int { 1 << (2 * @level) }
pub spec fn Square.end(self) -> Int { @start() + @area() }

pub proof fn square_is_range(square: Square, x: Coordinate, y: Coordinate) {
  require square.is_aligned()
  claim square.has(x, y) == (square.start() <= rank(x, y) < square.end())
}

// No cell of the map has a rank in this range.
pub spec fn Layout.is_gap(self, from: Int, to: Int) -> Bool {
  every y in 0..@height {
    every x in 0..@width { not (from <= rank(x, y) < to) }
  }
}

// Where a square starts, or else a rank that's past them all.
pub spec fn start_of(next: Square?) -> Int {
  if next is some(square) { square.start() } else { 1 << 30 }
}

pub spec fn Layout.is_largest(self, square: Square) -> Bool {
  @nests(square) and square == @largest_at(square.x, square.y)
}

spec fn Layout.resumes_at(self, from: Int, next: Square?) -> Bool {
  from <= start_of(next)
    and @is_gap(from, start_of(next))
    and if next is some(square) { @is_largest(square) }
}

pub proof fn next_skips_nothing(layout: Layout, square: Square) {
  require layout.nests(square)
  decreases (max_level - square.level, 0)
  claim layout.resumes_at(square.end(), layout.next(square))

  if square.level == layout.levels {
    prove every y in 0..layout.height {
      every x in 0..layout.width { rank(x, y) < square.end() }
    } by {
      square_is_range(square, x, y)
    }
  } else {
    ancestors_nest(layout, square, square.level)
    prove square.ancestor(square.level) == square
    first_skips_nothing(layout, square.ancestor(square.level + 1), square.index() + 1)
  }
}

proof fn first_skips_nothing(layout: Layout, square: Square, index: Int) {
  require layout.nests(square), square.level > 0, 1 <= index <= 4
  decreases (max_level - square.level, 1 + max(4 - index, 0))
  claim layout.resumes_at(square.part(index - 1).end(), layout.first_from(square, index))

  quarters_are_in_order(square)
  if index == 4 {
    next_skips_nothing(layout, square)
  } else {
    spec quarter = square.part(index)
    quarter_is(square, index)
    if layout.has(quarter) {
      later_quarter_is_largest(layout, square, index)
    } else {
      first_skips_nothing(layout, square, index + 1)
      prove every y in 0..layout.height {
        every x in 0..layout.width { not (quarter.start() <= rank(x, y) < quarter.end()) }
      } by {
        square_is_range(quarter, x, y)
      }
    }
  }
}

pub proof fn later_quarter_is_largest(layout: Layout, square: Square, index: Int) {
  require square.is_aligned(), 0 < square.level <= layout.levels, 1 <= index < 4

  spec quarter = square.part(index)
  claim layout.largest_at(quarter.x, quarter.y) == quarter
}

// The largest square with the same top left cell, which is where a tile starts.
pub spec fn Layout.corner(self, square: Square) -> Square { @largest_at(square.x, square.y) }

pub proof fn corner_is_no_smaller(layout: Layout, square: Square) {
  require layout.nests(square)
  claim square.level <= layout.corner(square).level
}

// Each tile starts where the one before it ends.
pub spec fn Layout.is_run(self, tiles: [Tile]) -> Bool {
  (every tile in tiles { @nests(tile.square) })
    and every i in 1..tiles.size { @next(tiles[i - 1].square) == @corner(tiles[i].square) }
}

// Where the next tile has to start, in a run from the top left of the map.
pub spec fn Layout.rest(self, tiles: [Tile]) -> Square? {
  if tiles.last() is some(tile) { @next(tile.square) } else { @root() }
}

pub spec fn Layout.is_run_from_root(self, tiles: [Tile]) -> Bool {
  @is_run(tiles) and (tiles.is_empty() or @corner(tiles[0].square) == @root())
}

pub spec fn covering(tiles: [Tile], x: Int, y: Int) -> Int {
  tiles.count(tile => tile.square.has(x, y))
}

pub proof fn run_covers_once(layout: Layout, tiles: [Tile], x: Coordinate, y: Coordinate) {
  require layout.is_run_from_root(tiles), x < layout.width, y < layout.height
  decreases tiles.size
  claim covering(tiles, x, y) == Int(rank(x, y) < start_of(layout.rest(tiles)))

  if tiles.last() is some(tile) {
    spec earlier = tiles[..tiles.size - 1]
    run_covers_once(layout, earlier, x, y)
    prove start_of(layout.rest(earlier)) == tile.square.start()
    next_skips_nothing(layout, tile.square)
    square_is_range(tile.square, x, y)
  }
}

// There are no more tiles than ranks.
pub proof fn run_is_short(layout: Layout, tiles: [Tile]) {
  require layout.is_run_from_root(tiles)
  decreases tiles.size
  claim tiles.size <= start_of(layout.rest(tiles)) <= 1 << 30

  if tiles.last() is some(tile) {
    run_is_short(layout, tiles[..tiles.size - 1])

    next_skips_nothing(layout, tile.square)
  }
}

pub proof fn run_rises(layout: Layout, tiles: [Tile], i: Int, j: Int) {
  require layout.is_run(tiles), 0 <= i < j < tiles.size
  decreases j
  claim tiles[i].square.end() <= tiles[j].square.start()

  if i < j - 1 { run_rises(layout, tiles, i, j - 1) }
  next_skips_nothing(layout, tiles[j - 1].square)
}

pub proof fn run_has_no_overlap(
  layout: Layout,
  tiles: [Tile],
  i: Int,
  j: Int,
  x: Coordinate,
  y: Coordinate,
) {
  require layout.is_run(tiles), 0 <= i < tiles.size, 0 <= j < tiles.size
  require tiles[i].square.has(x, y), tiles[j].square.has(x, y)
  claim i == j

  square_is_range(tiles[i].square, x, y)
  square_is_range(tiles[j].square, x, y)
  if i != j { run_rises(layout, tiles, min(i, j), max(i, j)) }
}
