// Slow and obvious versions of the spec's terms, which use only the package's data types.

import ../../core/grid { Cell, Grid, Rect }
import ../../core/route_plan { Place }

// Whether a robot whose top left cell is (x, y) covers only free cells.
pub fn fits(map: Grid, robot_width: Int, x: Int, y: Int) -> Bool {
  for row in y..y + robot_width {
    for column in x..x + robot_width {
      if map.at(column, row) != :free { return false }
    }
  }

  true
}

// Returns each pose that the robot can get to, if it starts anywhere that covers the cell (x, y).
pub fn reachable(map: Grid, robot_width: Int, x: Int, y: Int) -> Set<(Int, Int)> {
  reachable_from(map, robot_width, covering(robot_width, x, y))
}

pub fn reachable_from(map: Grid, robot_width: Int, poses: [(Int, Int)]) -> Set<(Int, Int)> {
  var found = Set<(Int, Int)>(), to_try = copy poses
  while to_try.pop() is some((left, top)) {
    if found.has((left, top)) or not fits(map, robot_width, left, top) { continue }
    found.add((left, top))
    to_try.extend([(left + 1, top), (left - 1, top), (left, top + 1), (left, top - 1)])
  }

  found
}

// Returns the names of each two places that the robot can travel between, in both orders.
pub fn connections(map: Grid, robot_width: Int, places: [Place]) -> Set<(Text, Text)> {
  var pairs = Set<(Text, Text)>()
  for from in places {
    poses = reachable(map, robot_width, from.x, from.y)
    for to in places {
      if from.name != to.name and poses.has_any(Set.of(covering(robot_width, to.x, to.y))) {
        pairs.add((from.name, to.name))
      }
    }
  }

  pairs
}

// Returns the poses that cover the cell (x, y), in sets that the robot can move within and go on
// covering it. There's more than one set if the cell is in a pinch.
pub fn sides(map: Grid, robot_width: Int, x: Int, y: Int) -> List<Set<(Int, Int)>> {
  var unseen = Set.of(covering(robot_width, x, y)), found = List<Set<(Int, Int)>>()
  unseen.retain(((left, top)) => fits(map, robot_width, left, top))
  while unseen.keys().first() is some(start) {
    var side = Set<(Int, Int)>(), to_try: List<(Int, Int)> = [start]
    while to_try.pop() is some((left, top)) {
      if not unseen.has((left, top)) { continue }
      _ = unseen.swap_remove((left, top))
      side.add((left, top))
      to_try.extend([(left + 1, top), (left - 1, top), (left, top + 1), (left, top - 1)])
    }

    found.push(side)
  }

  found
}

// Counts the cells across plus the cells down from (x, y) to the robot's nearest middle cell.
pub fn steps_to_middle(robot_width: Int, pose: (Int, Int), x: Int, y: Int) -> Int {
  side = 2 - robot_width % 2
  margin = (robot_width - side) / 2
  middle = Rect { x: pose.0 + margin, y: pose.1 + margin, width: side, height: side }
  cells_of(middle).map(cell => (cell.0 - x).abs() + (cell.1 - y).abs()).min()
    else panic("no middle")
}

fn covering(robot_width: Int, x: Int, y: Int) -> List<(Int, Int)> {
  List.filled_by(robot_width * robot_width, i => (x - i % robot_width, y - i / robot_width))
}

// Returns the unknown cells that can be reached from a free cell in at most `depth` steps.
pub fn near_cells(map: Grid, depth: Int) -> Set<(Int, Int)> {
  var near = Set<(Int, Int)>()
  for _ in 0..depth {
    var found = Set<(Int, Int)>()
    for y in 0..map.height {
      for x in 0..map.width {
        if map.at(x, y) != :unknown { continue }
        for from in [(x + 1, y), (x - 1, y), (x, y + 1), (x, y - 1)] {
          if map.at(from.0, from.1) == :free or near.has(from) { found.add((x, y)) }
        }
      }
    }

    if found == near { break }
    near = found
  }

  near
}

// Returns the unknown cells that aren't hidden, which with no depth is all of them.
pub fn kept_unknown(map: Grid, depth: Int?) -> List<(Int, Int)> {
  if depth is some(steps) { return near_cells(map, steps).keys() }
  cells_of_kind(map, :unknown)
}

// Fills with wall each nested square that has a wall and none of the kept cells.
pub fn walled_in(map: Grid, kept: Set<(Int, Int)>) -> Grid {
  var walled = copy map
  for square in nested_squares(map) {
    cells = cells_of(square)
    if cells.any(((x, y)) => map.at(x, y) == :blocked) and not cells.any(cell => kept.has(cell)) {
      walled.fill(square, :blocked)
    }
  }

  walled
}

// Fills each nested square with wall if it has any, or else with unknown space if it has any,
// unless that would change one of the kept cells.
pub fn coarsest(map: Grid, kept: Set<(Int, Int)>) -> Grid {
  var coarse = copy map
  for square in nested_squares(map) {
    cells = cells_of(square)
    kinds = cells.map(((x, y)) => map.at(x, y))
    kind: Cell = if kinds.has(:blocked) { :blocked } else { :unknown }
    if kinds.has(kind) and cells.all(((x, y)) => map.at(x, y) == kind or not kept.has((x, y))) {
      coarse.fill(square, kind)
    }
  }

  coarse
}

// Returns the part that's on the map of each nested square that can be split, smallest first.
fn nested_squares(map: Grid) -> List<Rect> {
  var squares = List<Rect>(), side = 1
  while side < max(map.width, map.height) {
    side *= 2
    for y in 0..map.height by side {
      for x in 0..map.width by side {
        (width, height) = (min(side, map.width - x), min(side, map.height - y))
        squares.push(Rect { x, y, width, height })
      }
    }
  }

  squares
}

pub fn cells_of(rect: Rect) -> List<(Int, Int)> {
  List.filled_by(rect.width * rect.height, i => (rect.x + i % rect.width, rect.y + i / rect.width))
}

// Returns each such cell of the map, in reading order.
pub fn cells_of_kind(map: Grid, kind: Cell) -> List<(Int, Int)> {
  whole = Rect { x: 0, y: 0, width: map.width, height: map.height }
  cells_of(whole).filter(((x, y)) => map.at(x, y) == kind)
}

pub fn floor_area(map: Grid) -> Int { map.cells.count(cell => cell == :free) }

// Returns a map of the same size whose only floor is these rectangles.
pub fn with_only_floor(map: Grid, rects: [Rect]) -> Grid {
  var walled = Grid.filled(map.width, map.height, :blocked)
  for rect in rects { walled.fill(rect, :free) }
  walled
}
