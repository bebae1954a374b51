// What a survey's marks say about the cells of its map.

part of survey

spec fn Layer.at(self, x: Int, y: Int) -> Marks {
  if 0 <= x < @width and 0 <= y < @height { @marks[y * @width + x] } else { 0 }
}

spec fn Layer.has_rect(self, rect: Rect) -> Bool {
  0 <= rect.x <= rect.x + rect.width <= @width and 0 <= rect.y <= rect.y + rect.height <= @height
}

spec fn Layer.pair(self, x: Int, y: Int) -> Marks { @at(2 * x, y) | @at(2 * x + 1, y) }

spec fn Layer.is_half_of(self, below: Layer) -> Bool {
  @width == (below.width + 1) / 2 and @height == (below.height + 1) / 2 and every y in 0..@height {
    every x in 0..@width { @at(x, y) == below.pair(x, 2 * y) | below.pair(x, 2 * y + 1) }
  }
}

// The kinds of cell in the square at column x and row y of a level.
spec fn kinds(map: Grid, level: Int, x: Int, y: Int) -> Marks {
  decreases level
  claim result < protected_floor_mark

  if level <= 0 {
    return if 0 <= x < map.width and 0 <= y < map.height { mark_of(map.cell(x, y)) } else { 0 }
  }

  kinds(map, level - 1, 2 * x, 2 * y)
    | kinds(map, level - 1, 2 * x + 1, 2 * y)
    | kinds(map, level - 1, 2 * x, 2 * y + 1)
    | kinds(map, level - 1, 2 * x + 1, 2 * y + 1)
}

pub spec fn kinds_in(map: Grid, square: Square) -> Marks {
  kinds(map, square.level, square.x >> square.level, square.y >> square.level)
}

// How many squares of a level it takes to span this many cells.
spec fn span(cells: Side, level: Int) -> Int {
  if 0 <= level < 16 { ((cells - 1) >> level) + 1 } else { 1 }
}

spec fn Layer.sums_up(self, map: Grid, level: Int) -> Bool {
  @width == span(map.width, level)
    and @height == span(map.height, level)
    and every y in 0..@height {
      every x in 0..@width { @at(x, y) & kind_marks == kinds(map, level, x, y) }
    }
}

spec fn Layer.protects_only_floor(self, map: Grid) -> Bool {
  every y in 0..@height {
    every x in 0..@width {
      @at(x, y) & protected_floor_mark == 0 or map.cell(x, y) == :free
    }
  }
}

spec fn stays_unknown(map: Grid, depth: Side?, x: Int, y: Int) -> Bool {
  map.cell(x, y) == :unknown and not is_hidden(map, depth, x, y)
}

// The mark that stops a square from being merged into anything but this kind of cell.
spec fn protecting_mark(cell: Cell) -> Marks {
  match cell {
    :free => protected_floor_mark
    :blocked => blocked_mark
    :unknown => protected_unknown_mark
  }
}

// The square that holds this cell, in the layer of this level, has the mark that protects it.
spec fn Layer.protects(self, map: Grid, x: Int, y: Int, level: Int) -> Bool {
  0 <= level < 16 and @at(x >> level, y >> level) & protecting_mark(map.cell(x, y)) != 0
}

spec fn Layer.protects_all(self, map: Grid, rect: Rect, level: Int) -> Bool {
  every y in 0..map.height {
    every x in 0..map.width {
      if rect.has(x, y) { @protects(map, x, y, level) }
    }
  }
}

// Each unknown cell is protected, unless it's hidden.
spec fn Layer.protects_unhidden(self, map: Grid, depth: Side?, level: Int) -> Bool {
  every y in 0..map.height {
    every x in 0..map.width {
      if stays_unknown(map, depth, x, y) { @protects(map, x, y, level) }
    }
  }
}

// Each cell that the other layer protects is protected by this one too.
spec fn Layer.protects_as_much(
  self,
  level: Int,
  other: Layer,
  other_level: Int,
  map: Grid,
) -> Bool {
  every y in 0..map.height {
    every x in 0..map.width {
      if other.protects(map, x, y, other_level) { @protects(map, x, y, level) }
    }
  }
}

spec fn Layer.is_protected(self, before: Layer, squares: Rect) -> Bool {
  @width == before.width and @height == before.height and every y in 0..@height {
    every x in 0..@width {
      @at(x, y) == if squares.has(x, y) { protected(before.at(x, y)) } else { before.at(x, y) }
    }
  }
}

// The layer now protects these cells, and all that was true of it before still is.
spec fn Layer.has_added(self, before: Layer, map: Grid, cells: Rect, level: Int) -> Bool {
  @protects_all(map, cells, level)
    and @protects_as_much(level, before, level, map)
    and @sums_up(map, level)
    and if level == 0 and before.protects_only_floor(map) { @protects_only_floor(map) }
}

proof fn shift_keeps_order(a: Int, b: Int, level: Level) {
  claim if 0 <= a <= b { 0 <= a >> level <= b >> level }
}

proof fn nothing_beyond_edges(map: Grid, level: Level, x: Int, y: Int) {
  require x >= span(map.width, level) or y >= span(map.height, level)
  decreases level
  claim kinds(map, level, x, y) == 0

  if level > 0 {
    nothing_beyond_edges(map, level - 1, 2 * x, 2 * y)
    nothing_beyond_edges(map, level - 1, 2 * x + 1, 2 * y)
    nothing_beyond_edges(map, level - 1, 2 * x, 2 * y + 1)
    nothing_beyond_edges(map, level - 1, 2 * x + 1, 2 * y + 1)
  }
}

proof fn marks_are_kinds(layer: Layer, map: Grid, level: Level, x: Int, y: Int) {
  require layer.sums_up(map, level), x >= 0, y >= 0
  claim layer.at(x, y) & kind_marks == kinds(map, level, x, y)

  if x >= layer.width or y >= layer.height { nothing_beyond_edges(map, level, x, y) }
}

proof fn kinds_add_up(a: Marks, b: Marks, c: Marks, d: Marks) {
  spec mask = kind_marks
  claim ((a | b) | (c | d)) & mask == (a & mask) | (b & mask) | (c & mask) | (d & mask) by bits
}

proof fn halving_sums_up(below: Layer, layer: Layer, map: Grid, level: Level) {
  require level < 15, below.sums_up(map, level), layer.is_half_of(below)
  claim layer.sums_up(map, level + 1)

  prove every y in 0..layer.height {
    every x in 0..layer.width { layer.at(x, y) & kind_marks == kinds(map, level + 1, x, y) }
  } by {
    marks_are_kinds(below, map, level, 2 * x, 2 * y)
    kinds_add_up(
      below.at(2 * x, 2 * y),
      below.at(2 * x + 1, 2 * y),
      below.at(2 * x, 2 * y + 1),
      below.at(2 * x + 1, 2 * y + 1),
    )
  }
}

proof fn marks_add_up(mark: Marks, a: Marks, b: Marks, c: Marks, d: Marks) {
  claim (((a | b) | (c | d)) & mark != 0)
    == (a & mark != 0 or b & mark != 0 or c & mark != 0 or d & mark != 0) by bits
}

proof fn mark_goes_up(mark: Marks, below: Layer, layer: Layer, x: Int, y: Int) {
  require layer.is_half_of(below), below.at(x, y) & mark != 0
  claim layer.at(x >> 1, y >> 1) & mark != 0

  spec left = 2 * (x >> 1)
  spec top = 2 * (y >> 1)
  marks_add_up(
    mark,
    below.at(left, top),
    below.at(left + 1, top),
    below.at(left, top + 1),
    below.at(left + 1, top + 1),
  )
}

proof fn shifts_add_up(n: Int, level: Level) {
  require 0 <= n < 1 << 15
  claim (n >> level) >> 1 == n >> (level + 1)
}

proof fn halving_protects_as_much(below: Layer, layer: Layer, map: Grid, level: Level) {
  require level < 15, layer.is_half_of(below)
  claim layer.protects_as_much(level + 1, below, level, map)

  prove every y in 0..map.height {
    every x in 0..map.width {
      if below.protects(map, x, y, level) { layer.protects(map, x, y, level + 1) }
    }
  } by {
    mark_goes_up(protecting_mark(map.cell(x, y)), below, layer, x >> level, y >> level)

    // The square that the mark goes up to is the one that holds the cell, across.
    shifts_add_up(x, level)

    // The same is true going down.
    shifts_add_up(y, level)
  }
}

proof fn shrunk_is_inside(layer: Layer, map: Grid, cells: Rect, level: Level) {
  require layer.sums_up(map, level), map.has_rect(cells), cells.width > 0, cells.height > 0
  claim layer.has_rect(shrunk(cells, level))
}

proof fn protected_adds_marks(marks: Marks, cell: Cell) {
  claim protected(marks) & kind_marks == marks & kind_marks
  claim if marks & kind_marks & mark_of(cell) != 0 or marks & protecting_mark(cell) != 0 {
    protected(marks) & protecting_mark(cell) != 0
  }

  claim if marks & free_mark == 0 {
    protected(marks) & protected_floor_mark == marks & protected_floor_mark
  }
}

proof fn protecting_adds_cells(layer: Layer, before: Layer, map: Grid, cells: Rect, level: Level) {
  require before.sums_up(map, level), map.has_rect(cells)
  require layer.is_protected(before, shrunk(cells, level))
  claim layer.has_added(before, map, cells, level)

  prove every y in 0..layer.height {
    every x in 0..layer.width { layer.at(x, y) & kind_marks == before.at(x, y) & kind_marks }
  } by {
    protected_adds_marks(before.at(x, y), :free)
  }

  prove every y in 0..map.height {
    every x in 0..map.width {
      if cells.has(x, y) or before.protects(map, x, y, level) { layer.protects(map, x, y, level) }
    }
  } by {
    kinds_have_cell(map, level, x, y)
    protected_adds_marks(before.at(x >> level, y >> level), map.cell(x, y))
  }

  if level == 0 and before.protects_only_floor(map) {
    prove every y in 0..layer.height {
      every x in 0..layer.width {
        layer.at(x, y) & protected_floor_mark == 0 or map.cell(x, y) == :free
      }
    } by {
      protected_adds_marks(before.at(x, y), map.cell(x, y))
    }
  }
}

proof fn kinds_have_cell(map: Grid, level: Level, x: Int, y: Int) {
  require 0 <= x < map.width, 0 <= y < map.height
  decreases level
  claim kinds(map, level, x >> level, y >> level) & mark_of(map.cell(x, y)) != 0

  if level > 0 {
    kinds_have_cell(map, level - 1, x, y)
    prove 2 * (x >> level) <= x >> (level - 1) <= 2 * (x >> level) + 1 by { cases level }
    prove 2 * (y >> level) <= y >> (level - 1) <= 2 * (y >> level) + 1
  }
}

proof fn square_has_same_column(square: Square, x: Int, y: Int) {
  require square.is_aligned(), square.has(x, y)
  claim x >> square.level == square.x >> square.level
  claim y >> square.level == square.y >> square.level
}

// Whether all of the map's cells in the tile have its value.
pub spec fn is_exact(map: Grid, tile: Tile) -> Bool {
  every y in 0..map.height {
    every x in 0..map.width {
      if tile.square.has(x, y) { map.cell(x, y) == tile.cell }
    }
  }
}

// Whether a cell may be sent as this one. Unless it's protected, floor may change, and hidden
// space may become wall.
pub spec fn Survey.allows_cell(self, x: Int, y: Int, cell: Cell) -> Bool {
  @map.cell(x, y) == cell
    or (@map.cell(x, y) == :free and not @protects(x, y))
    or (is_hidden(@map, @depth, x, y) and not @protects(x, y) and cell == :blocked)
}

pub spec fn Survey.allows(self, tile: Tile) -> Bool {
  every y in 0..@map.height {
    every x in 0..@map.width {
      if tile.square.has(x, y) { @allows_cell(x, y, tile.cell) }
    }
  }
}

pub proof fn marks_are_true(survey: Survey, square: Square) {
  require survey.layout.nests(square)

  spec marks = survey.marks(square)
  claim if uniform_cell(marks) is some(cell) { is_exact(survey.map, Tile { square, cell }) }
  claim if merged_cell(marks) is some(cell) { survey.allows(Tile { square, cell }) }
  claim square.level > 0 or uniform_cell(marks) is not none

  prove every y in 0..survey.map.height {
    every x in 0..survey.map.width {
      if square.has(x, y) {
        marks & mark_of(survey.map.cell(x, y)) != 0
          and (marks & protecting_mark(survey.map.cell(x, y)) != 0
            or not survey.protects(x, y)
            or square.level == 0)
          and (marks & protected_unknown_mark != 0
            or not stays_unknown(survey.map, survey.depth, x, y))
      }
    }
  } by {
    square_has_same_column(square, x, y)
    kinds_have_cell(survey.map, square.level, x, y)
  }
}

// Whether the square has any cell of this kind.
pub spec fn holds(map: Grid, square: Square, cell: Cell) -> Bool {
  opaque

  kinds_in(map, square) & mark_of(cell) != 0
}

// The square has mixed cells, and the tile is a wall if any of them is, or else is unknown.
pub spec fn is_merged_kind(map: Grid, tile: Tile) -> Bool {
  has_floor = holds(map, tile.square, :free)
  has_unknown = holds(map, tile.square, :unknown)
  if holds(map, tile.square, :blocked) {
    tile.cell == :blocked and (has_floor or has_unknown)
  } else {
    tile.cell == :unknown and has_floor and has_unknown
  }
}

proof fn quarter_has_column(square: Square, index: Int) {
  require square.is_aligned(), square.level > 0, 0 <= index < 4
  claim square.part(index).x >> (square.level - 1) == 2 * (square.x >> square.level) + index % 2

  claim square.part(index).y >> (square.level - 1) == 2 * (square.y >> square.level) + index / 2
}

pub proof fn quarters_hold_the_same(map: Grid, square: Square, cell: Cell) {
  require square.is_aligned(), square.level > 0
  claim holds(map, square, cell)
    == (holds(map, square.part(0), cell)
      or holds(map, square.part(1), cell)
      or holds(map, square.part(2), cell)
      or holds(map, square.part(3), cell))

  prove every index in 0..4 {
    kinds_in(map, square.part(index)) == kinds(
      map,
      square.level - 1,
      2 * (square.x >> square.level) + index % 2,
      2 * (square.y >> square.level) + index / 2,
    )
  } by {
    quarter_has_column(square, index)
  }

  prove kinds_in(map, square)
    == kinds_in(map, square.part(0))
      | kinds_in(map, square.part(1))
      | kinds_in(map, square.part(2))
      | kinds_in(map, square.part(3))
}

pub proof fn nothing_is_held_off_the_map(map: Grid, square: Square) {
  require square.is_aligned(), square.x >= map.width or square.y >= map.height
  claim every cell: Cell { not holds(map, square, cell) }

  nothing_beyond_edges(map, square.level, square.x >> square.level, square.y >> square.level)
}

pub proof fn marks_say_what_is_held(survey: Survey, square: Square) {
  require survey.layout.nests(square)

  spec marks = survey.marks(square)
  claim if uniform_cell(marks) is some(only) {
    every cell: Cell { holds(survey.map, square, cell) == (cell == only) }
  }

  claim if merged_cell(marks) is some(cell) { is_merged_kind(survey.map, Tile { square, cell }) }
}
