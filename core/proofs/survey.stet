// What a survey's marks say about the cells of its map.

part of survey

spec fn Layer.at(self, x: Int, y: Int) -> Marks {
  if 0 <= x < @width and 0 <= y < @height { @marks[y * @width + x] } else { 0 }
}

spec fn Layer.has_rect(self, rect: Rect) -> Bool {
  0 <= rect.x <= rect.x + rect.width <= @width and 0 <= rect.y <= rect.y + rect.height <= @height
}

spec fn Layer.pair(self, x: Int, y: Int) -> Marks { @at(2 * x, y) | @at(2 * x + 1, y) }

spec fn Layer.is_half_of(self, below: Layer) -> Bool {
  @width == (below.width + 1) / 2 and @height == (below.height + 1) / 2 and every y in 0..@height {
    every x in 0..@width { @at(x, y) == below.pair(x, 2 * y) | below.pair(x, 2 * y + 1) }
  }
}

// The kinds of cell in the square at column x and row y of a level.
spec fn kinds(map: Grid, level: Int, x: Int, y: Int) -> Marks {
  decreases level
  claim result < protected_mark

  if level <= 0 {
    return if 0 <= x < map.width and 0 <= y < map.height { mark_of(map.cell(x, y)) } else { 0 }
  }

  kinds(map, level - 1, 2 * x, 2 * y)
    | kinds(map, level - 1, 2 * x + 1, 2 * y)
    | kinds(map, level - 1, 2 * x, 2 * y + 1)
    | kinds(map, level - 1, 2 * x + 1, 2 * y + 1)
}

pub spec fn kinds_in(map: Grid, square: Square) -> Marks {
  kinds(map, square.level, square.x >> square.level, square.y >> square.level)
}

// How many squares of a level it takes to span this many cells.
spec fn span(cells: Side, level: Int) -> Int {
  if 0 <= level < 16 { ((cells - 1) >> level) + 1 } else { 1 }
}

spec fn Layer.sums_up(self, map: Grid, level: Int) -> Bool {
  @width == span(map.width, level)
    and @height == span(map.height, level)
    and every y in 0..@height {
      every x in 0..@width { @at(x, y) & kind_marks == kinds(map, level, x, y) }
    }
}

spec fn Layer.protects_only_floor(self, map: Grid) -> Bool {
  every y in 0..@height {
    every x in 0..@width { @at(x, y) & protected_mark == 0 or map.cell(x, y) == :free }
  }
}

spec fn stays_unknown(map: Grid, depth: Side?, x: Int, y: Int) -> Bool {
  map.cell(x, y) == :unknown and not is_hidden(map, depth, x, y)
}

// Each square that holds an unknown cell is marked as near, unless that cell is hidden.
spec fn Layer.marks_near(self, map: Grid, depth: Side?, level: Int) -> Bool {
  0 <= level < 16 and every y in 0..map.height {
    every x in 0..map.width {
      if stays_unknown(map, depth, x, y) { @at(x >> level, y >> level) & near_mark != 0 }
    }
  }
}

// The mark that stops a square from being merged into anything but this kind of cell.
spec fn keeping_mark(cell: Cell) -> Marks {
  match cell {
    :free => protected_mark
    :blocked => blocked_mark
    :unknown => near_mark
  }
}

// Each square that holds a cell of a doorway has the mark that keeps that cell.
spec fn Layer.marks_doorways(self, map: Grid, doorways: [Rect], level: Int) -> Bool {
  0 <= level < 16 and every doorway in doorways {
    every y in 0..map.height {
      every x in 0..map.width {
        if doorway.has(x, y) {
          @at(x >> level, y >> level) & keeping_mark(map.cell(x, y)) != 0
        }
      }
    }
  }
}

spec fn Layer.is_kept(self, before: Layer, cells: Rect) -> Bool {
  @width == before.width and @height == before.height and every y in 0..@height {
    every x in 0..@width {
      @at(x, y) == if cells.has(x, y) { kept(before.at(x, y)) } else { before.at(x, y) }
    }
  }
}

spec fn Layer.is_protected(self, before: Layer, squares: Rect) -> Bool {
  @width == before.width and @height == before.height and every y in 0..@height {
    every x in 0..@width {
      @at(x, y)
        == if squares.has(x, y) { before.at(x, y) | protected_mark } else { before.at(x, y) }
    }
  }
}

proof fn shift_keeps_order(a: Int, b: Int, level: Level) {
  claim if 0 <= a <= b { 0 <= a >> level <= b >> level }
}

proof fn nothing_beyond_edges(map: Grid, level: Level, x: Int, y: Int) {
  require x >= span(map.width, level) or y >= span(map.height, level)
  decreases level
  claim kinds(map, level, x, y) == 0

  if level > 0 {
    nothing_beyond_edges(map, level - 1, 2 * x, 2 * y)
    nothing_beyond_edges(map, level - 1, 2 * x + 1, 2 * y)
    nothing_beyond_edges(map, level - 1, 2 * x, 2 * y + 1)
    nothing_beyond_edges(map, level - 1, 2 * x + 1, 2 * y + 1)
  }
}

proof fn marks_are_kinds(layer: Layer, map: Grid, level: Level, x: Int, y: Int) {
  require layer.sums_up(map, level), x >= 0, y >= 0
  claim layer.at(x, y) & kind_marks == kinds(map, level, x, y)

  if x >= layer.width or y >= layer.height { nothing_beyond_edges(map, level, x, y) }
}

proof fn kinds_add_up(a: Marks, b: Marks, c: Marks, d: Marks) {
  spec mask = kind_marks
  claim ((a | b) | (c | d)) & mask == (a & mask) | (b & mask) | (c & mask) | (d & mask) by bits
}

proof fn protected_mark_is_apart(marks: Marks) {
  claim (marks | protected_mark) & kind_marks == marks & kind_marks by bits
  claim (marks | protected_mark) & protected_mark != 0 by bits
  claim (marks | protected_mark) & near_mark == marks & near_mark by bits
}

proof fn halving_sums_up(below: Layer, layer: Layer, map: Grid, level: Level) {
  require level < 15, below.sums_up(map, level), layer.is_half_of(below)
  claim layer.sums_up(map, level + 1)

  prove every y in 0..layer.height {
    every x in 0..layer.width { layer.at(x, y) & kind_marks == kinds(map, level + 1, x, y) }
  } by {
    marks_are_kinds(below, map, level, 2 * x, 2 * y)
    kinds_add_up(
      below.at(2 * x, 2 * y),
      below.at(2 * x + 1, 2 * y),
      below.at(2 * x, 2 * y + 1),
      below.at(2 * x + 1, 2 * y + 1),
    )
  }
}

proof fn marks_add_up(mark: Marks, a: Marks, b: Marks, c: Marks, d: Marks) {
  claim (((a | b) | (c | d)) & mark != 0)
    == (a & mark != 0 or b & mark != 0 or c & mark != 0 or d & mark != 0) by bits
}

proof fn mark_goes_up(mark: Marks, below: Layer, layer: Layer, x: Int, y: Int) {
  require layer.is_half_of(below), below.at(x, y) & mark != 0
  claim layer.at(x >> 1, y >> 1) & mark != 0

  spec left = 2 * (x >> 1)
  spec top = 2 * (y >> 1)
  marks_add_up(
    mark,
    below.at(left, top),
    below.at(left + 1, top),
    below.at(left, top + 1),
    below.at(left + 1, top + 1),
  )
}

proof fn shifts_add_up(n: Int, level: Level) {
  require 0 <= n < 1 << 15
  claim (n >> level) >> 1 == n >> (level + 1)
}

proof fn halving_marks_near(below: Layer, layer: Layer, map: Grid, depth: Side?, level: Level) {
  require level < 15, below.marks_near(map, depth, level), layer.is_half_of(below)
  claim layer.marks_near(map, depth, level + 1)

  prove every y in 0..map.height {
    every x in 0..map.width {
      if stays_unknown(map, depth, x, y) {
        layer.at(x >> (level + 1), y >> (level + 1)) & near_mark != 0
      }
    }
  } by {
    mark_goes_up(near_mark, below, layer, x >> level, y >> level)

    // The square that the mark goes up to is the one that holds the cell, across and down.
    shifts_add_up(x, level)
    shifts_add_up(y, level)
  }
}

proof fn halving_marks_doorways(
  below: Layer,
  layer: Layer,
  map: Grid,
  doorways: [Rect],
  level: Level,
) {
  require level < 15, below.marks_doorways(map, doorways, level), layer.is_half_of(below)
  claim layer.marks_doorways(map, doorways, level + 1)

  prove every doorway in doorways {
    every y in 0..map.height {
      every x in 0..map.width {
        if doorway.has(x, y) {
          layer.at(x >> (level + 1), y >> (level + 1)) & keeping_mark(map.cell(x, y)) != 0
        }
      }
    }
  } by {
    mark_goes_up(keeping_mark(map.cell(x, y)), below, layer, x >> level, y >> level)

    // The square that the mark goes up to is the one that holds the cell, across and down.
    shifts_add_up(x, level)
    shifts_add_up(y, level)
  }
}

proof fn kept_adds_keeping_mark(marks: Marks, cell: Cell) {
  require marks & kind_marks == mark_of(cell)
  claim kept(marks) & keeping_mark(cell) != 0
  claim kept(marks) & kind_marks == marks & kind_marks
  claim if marks & near_mark != 0 { kept(marks) & near_mark != 0 }
  claim cell == :free or kept(marks) & protected_mark == marks & protected_mark
}

// Keeping the last of the doorways marks it, and spoils nothing that the cells' marks said before.
proof fn keeping_marks_doorway(
  layer: Layer,
  before: Layer,
  map: Grid,
  depth: Side?,
  doorways: [Rect],
) {
  require doorways.size > 0, layer.is_kept(before, doorways[doorways.size - 1])
  require before.sums_up(map, 0), before.protects_only_floor(map), before.marks_near(map, depth, 0)
  require before.marks_doorways(map, doorways[..doorways.size - 1], 0)
  claim layer.sums_up(map, 0) and layer.protects_only_floor(map) and layer.marks_near(map, depth, 0)
  claim layer.marks_doorways(map, doorways, 0)

  prove every y in 0..map.height {
    every x in 0..map.width {
      (was, now, cell) = (before.at(x, y), layer.at(x, y), map.cell(x, y))
      kept(was) & keeping_mark(cell) != 0
        and now & kind_marks == was & kind_marks
        and (was & near_mark == 0 or now & near_mark != 0)
        and (cell == :free or now & protected_mark == 0)
    }
  } by {
    kept_adds_keeping_mark(before.at(x, y), map.cell(x, y))
  }
}

proof fn protecting_keeps_near(
  layer: Layer,
  before: Layer,
  squares: Rect,
  map: Grid,
  depth: Side?,
  level: Level,
) {
  require before.marks_near(map, depth, level), layer.is_protected(before, squares)
  claim layer.marks_near(map, depth, level)

  prove every y in 0..map.height {
    every x in 0..map.width {
      if stays_unknown(map, depth, x, y) { layer.at(x >> level, y >> level) & near_mark != 0 }
    }
  } by {
    protected_mark_is_apart(before.at(x >> level, y >> level))
  }
}

proof fn protecting_keeps_kinds(
  layer: Layer,
  before: Layer,
  squares: Rect,
  map: Grid,
  level: Level,
) {
  require before.sums_up(map, level), layer.is_protected(before, squares)
  claim layer.sums_up(map, level)

  prove every y in 0..layer.height {
    every x in 0..layer.width { layer.at(x, y) & kind_marks == before.at(x, y) & kind_marks }
  } by {
    protected_mark_is_apart(before.at(x, y))
  }
}

proof fn shrunk_is_inside(layer: Layer, map: Grid, floor: Rect, level: Level) {
  require layer.sums_up(map, level), map.has_rect(floor), floor.width > 0, floor.height > 0
  claim layer.has_rect(shrunk(floor, level))
}

proof fn cell_is_protected(
  layer: Layer,
  before: Layer,
  map: Grid,
  floor: Rect,
  level: Level,
  x: Int,
  y: Int,
) {
  require before.sums_up(map, level), map.has_rect(floor), map.is_free(floor), map.has(x, y)
  require layer.is_protected(before, shrunk(floor, level))
  claim if floor.has(x, y)
      or before.at(x >> level, y >> level) & keeping_mark(map.cell(x, y)) != 0 {
    layer.at(x >> level, y >> level) & keeping_mark(map.cell(x, y)) != 0
  }

  protected_mark_is_apart(before.at(x >> level, y >> level))
}

proof fn kinds_have_cell(map: Grid, level: Level, x: Int, y: Int) {
  require 0 <= x < map.width, 0 <= y < map.height
  decreases level
  claim kinds(map, level, x >> level, y >> level) & mark_of(map.cell(x, y)) != 0

  if level > 0 {
    kinds_have_cell(map, level - 1, x, y)
    prove 2 * (x >> level) <= x >> (level - 1) <= 2 * (x >> level) + 1 by { cases level }
    prove 2 * (y >> level) <= y >> (level - 1) <= 2 * (y >> level) + 1
  }
}

proof fn square_has_same_column(square: Square, x: Int, y: Int) {
  require square.is_aligned(), square.has(x, y)
  claim x >> square.level == square.x >> square.level
  claim y >> square.level == square.y >> square.level
}

// Whether all of the map's cells in the tile have its value.
pub spec fn is_exact(map: Grid, tile: Tile) -> Bool {
  every y in 0..map.height {
    every x in 0..map.width {
      if tile.square.has(x, y) { map.cell(x, y) == tile.cell }
    }
  }
}

// Whether a cell may be sent as this one. Unless it's protected, floor may change, and hidden
// space may become wall.
pub spec fn Survey.allows_cell(self, x: Int, y: Int, cell: Cell) -> Bool {
  @map.cell(x, y) == cell
    or (@map.cell(x, y) == :free and not @protects(x, y))
    or (is_hidden(@map, @depth, x, y) and not @protects(x, y) and cell == :blocked)
}

pub spec fn Survey.allows(self, tile: Tile) -> Bool {
  every y in 0..@map.height {
    every x in 0..@map.width {
      if tile.square.has(x, y) { @allows_cell(x, y, tile.cell) }
    }
  }
}

pub proof fn marks_are_true(survey: Survey, square: Square) {
  require survey.layout.nests(square)

  spec marks = survey.marks(square)
  claim if uniform_cell(marks) is some(cell) { is_exact(survey.map, Tile { square, cell }) }
  claim if merged_cell(marks) is some(cell) { survey.allows(Tile { square, cell }) }
  claim square.level > 0 or uniform_cell(marks) is not none

  prove every y in 0..survey.map.height {
    every x in 0..survey.map.width {
      if square.has(x, y) {
        marks & mark_of(survey.map.cell(x, y)) != 0
          and (marks & keeping_mark(survey.map.cell(x, y)) != 0 or not survey.protects(x, y))
          and (marks & near_mark != 0 or not stays_unknown(survey.map, survey.depth, x, y))
      }
    }
  } by {
    square_has_same_column(square, x, y)
    kinds_have_cell(survey.map, square.level, x, y)
  }
}

// Whether the square has any cell of this kind.
pub spec fn holds(map: Grid, square: Square, cell: Cell) -> Bool {
  opaque

  kinds_in(map, square) & mark_of(cell) != 0
}

// The square has mixed cells, and the tile is a wall if any of them is, or else is unknown.
pub spec fn is_merged_kind(map: Grid, tile: Tile) -> Bool {
  has_floor = holds(map, tile.square, :free)
  has_unknown = holds(map, tile.square, :unknown)
  if holds(map, tile.square, :blocked) {
    tile.cell == :blocked and (has_floor or has_unknown)
  } else {
    tile.cell == :unknown and has_floor and has_unknown
  }
}

proof fn quarter_has_column(square: Square, index: Int) {
  require square.is_aligned(), square.level > 0, 0 <= index < 4
  claim square.part(index).x >> (square.level - 1) == 2 * (square.x >> square.level) + index % 2

  claim square.part(index).y >> (square.level - 1) == 2 * (square.y >> square.level) + index / 2
}

pub proof fn quarters_hold_the_same(map: Grid, square: Square, cell: Cell) {
  require square.is_aligned(), square.level > 0
  claim holds(map, square, cell)
    == (holds(map, square.part(0), cell)
      or holds(map, square.part(1), cell)
      or holds(map, square.part(2), cell)
      or holds(map, square.part(3), cell))

  prove every index in 0..4 {
    kinds_in(map, square.part(index)) == kinds(
      map,
      square.level - 1,
      2 * (square.x >> square.level) + index % 2,
      2 * (square.y >> square.level) + index / 2,
    )
  } by {
    quarter_has_column(square, index)
  }

  prove kinds_in(map, square)
    == kinds_in(map, square.part(0))
      | kinds_in(map, square.part(1))
      | kinds_in(map, square.part(2))
      | kinds_in(map, square.part(3))
}

pub proof fn nothing_is_held_off_the_map(map: Grid, square: Square) {
  require square.is_aligned(), square.x >= map.width or square.y >= map.height
  claim every cell: Cell { not holds(map, square, cell) }

  nothing_beyond_edges(map, square.level, square.x >> square.level, square.y >> square.level)
}

pub proof fn marks_say_what_is_held(survey: Survey, square: Square) {
  require survey.layout.nests(square)

  spec marks = survey.marks(square)
  claim if uniform_cell(marks) is some(only) {
    every cell: Cell { holds(survey.map, square, cell) == (cell == only) }
  }

  claim if merged_cell(marks) is some(cell) { is_merged_kind(survey.map, Tile { square, cell }) }
}
