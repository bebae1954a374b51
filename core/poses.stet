// Finds where a robot can stand, and what it would cost to keep each such spot free.
//
// The robot is a square. Its pose is the position of its top left cell.

part proofs/poses

import ./grid { Grid, Point, Rect, Side, max_side }
import ./squares { Level, Square }
import ./survey { Survey, marks_are_true, uniform_cell }
import ./travel { covers, fits, has_way }

pub const max_toll = 16
pub const no_room: u8 = 255

// A toll for each pose, or `no_room` if the robot would cover anything but free cells.
//
// There's a row of `no_room` above and below the map, and some between each row and the next.
// So every pose that has room also has four neighbors, at 1 and `stride` on either side.
pub data Poses { robot_width: Side, stride: Stride, tolls: List<u8>, map: ProofOnly<Grid> }

type Stride = Int where 1 <= it <= max_side + 32

// Whether the robot fits at just those poses that aren't `no_room`.
pub spec fn Poses.shows_room(self) -> Bool {
  @stride > @map.width
    and @tolls.size == @stride * (@map.height + 2)
    and every index in 0..@tolls.size {
      (@tolls[index] != no_room) == fits(@map, @robot_width, @pose(index))
    }
}

pub spec fn are_tolls(tolls: [u8]) -> Bool {
  every toll in tolls { toll <= max_toll or toll == no_room }
}

// A route keeps every square that it touches from being merged, and it touches twice as many when
// they're half as wide. So the toll draws routes away from ragged walls, to where they cost few
// bits.
fn toll(level: Level) -> u8 { u8(max(max_toll >> level, 1)) }

pub fn Poses.new(survey: Survey, robot_width: Side) -> Poses {
  claim result.map == survey.map and result.robot_width == robot_width
  claim result.shows_room() and are_tolls(result.tolls)

  // A stride near a power of two would put all of a search's front in the same few cache sets.
  stride: Stride = survey.layout.width.round_up(64) + 32
  var tolls = List.filled(stride * (survey.layout.height + 2), no_room)
  add_tolls(survey, survey.layout.root(), stride, edit tolls)

  // A pose has the highest toll of the cells that it covers. Each pass doubles how far that looks.
  var spare = List.filled(tolls.size, u8(0))
  for pass, step in [1, stride] {
    invariant shows_floor(
      tolls,
      stride,
      survey.map,
      if pass > 0 { robot_width } else { 1 },
      if pass > 1 { robot_width } else { 1 },
    )

    var reach = 1
    while reach < robot_width {
      decreases robot_width - reach

      gain = min(reach, robot_width - reach)
      highest_of_pairs(tolls, gain * step, edit spare)
      proof if pass == 0 {
        pairs_look_across(tolls, spare, stride, survey.map, reach, gain)
      } else {
        pairs_look_down(tolls, spare, stride, survey.map, robot_width, reach, gain)
      }

      swap(edit tolls, edit spare)
      reach += gain
    }
  }

  poses = Poses { robot_width, stride, tolls, map: survey.map }
  proof floor_is_room(poses)
  poses
}

// Gives each free cell of the square the toll of the largest free square that holds it.
fn add_tolls(survey: Survey, square: Square, stride: Stride, edit tolls: [u8]) {
  proved require survey.layout.nests(square), has_rows(tolls, stride, survey.map), are_tolls(tolls)
  decreases square.level
  claim never panics except ["deep recursion"]
  claim are_tolls(tolls)
  claim every y in -1..survey.map.height + 1 {
    every x in 0..stride {
      has_room(tolls, stride, x, y)
        == (has_room(old tolls, stride, x, y)
          or (square.has(x, y) and survey.map.cell(x, y) == :free))
    }
  }

  proof marks_are_true(survey, square)
  if uniform_cell(survey.marks(square)) is some(cell) {
    if cell == :free {
      fill_tolls(survey.layout.clip(square), toll(square.level), stride, edit tolls, survey.map)
    }

    return
  }

  for index in 0..4 {
    invariant every y in -1..survey.map.height + 1 {
      every x in 0..stride {
        has_room(tolls, stride, x, y)
          == (has_room(old tolls, stride, x, y)
            or (is_in_first_quarters(square, index, x, y) and survey.map.cell(x, y) == :free))
      }
    }

    proof squares.quarter_is(square, index)
    quarter = square.quarter(index)
    if survey.layout.has(quarter) { add_tolls(survey, quarter, stride, edit tolls) }
  }
}

inline fn fill_tolls(
  rect: Rect,
  amount: u8,
  stride: Stride,
  edit tolls: [u8],
  map: ProofOnly<Grid>,
) {
  proved require map.has_rect(rect),
    amount <= max_toll,
    has_rows(tolls, stride, map),
    are_tolls(tolls)
  claim are_tolls(tolls)
  claim every y in -1..map.height + 1 {
    every x in 0..stride {
      has_room(tolls, stride, x, y) == (has_room(old tolls, stride, x, y) or rect.has(x, y))
    }
  }

  for row in rect.y..rect.y + rect.height {
    invariant every y in -1..map.height + 1 {
      every x in 0..stride {
        has_room(tolls, stride, x, y)
          == (has_room(old tolls, stride, x, y) or (rect.has(x, y) and y < row))
      }
    }

    start = (row + 1) * stride + rect.x
    tolls[start..start + rect.width].fill(amount)
  }
}

// Pairs each toll with the one that's `distance` further on. There's no room past the end.
simd fn highest_of_pairs(tolls: [u8], distance: Size, edit highest: [u8]) {
  require highest.size == tolls.size
  claim are_highest(highest, tolls, distance)

  further = tolls[min(distance, tolls.size)..]
  for i in 0..further.size { highest[i] = max(tolls[i], further[i]) }
  highest[further.size..].fill(no_room)
}

pub fn Poses.index(self, pose: Point) -> Int { (pose.y + 1) * @stride + pose.x }

pub fn Poses.pose(self, index: Int) -> Point {
  Point { x: index % @stride, y: index / @stride - 1 }
}

// The poses in one row whose columns are from `start` up to, but not including, `end`.
type Span { start: Int, end: Int }

fn Span.overlaps(self, other: Span) -> Bool { max(@start, other.start) < min(@end, other.end) }

// How many steps a cell is from the robot's nearest middle cell, and then, to settle ties, from its
// lower right one.
type OffCenter { from_nearest: Int, from_lower_right: Int }

OffCenter is Ordered

// Returns the poses from which the robot visits a cell of the map, which it does by covering it.
//
// Usually there's one, as nearly centered on the cell as there's room for. But a cell in a pinch
// between two corners can be covered from both sides, and then there's a pose for each side.
pub fn Poses.stops_at(self, cell: Point) -> List<Point> {
  proved require @shows_room(), @map.has(cell.x, cell.y)
  claim never panics
  claim result.size <= @robot_width
  claim every stop in result { @visits(stop, cell) }
  claim every pose: Point {
    if @visits(pose, cell) { @reaches_any(pose, result) }
  }

  left = max(cell.x - @robot_width + 1, 0)
  top = max(cell.y - @robot_width + 1, 0)

  // The pose that has its lower right middle cell on the cell, whether or not there's room for it.
  centered = Point { x: cell.x - @robot_width / 2, y: cell.y - @robot_width / 2 }

  // In any row, the poses that cover the cell and have room are side by side, since two of them
  // cover all that those in between do. So a side is a series of rows whose spans overlap.
  var stops = List<Point>(), span_above = Span { start: 0, end: 0 }
  var last_stop_offset = OffCenter { from_nearest: 0, from_lower_right: 0 }
  proof nothing_fits_above(self, cell)
  for y in top..cell.y + 1 {
    invariant stops.size <= y - top and every stop in stops {
      @visits(stop, cell) and 0 <= stop.x < max_side and 0 <= stop.y < max_side
    }

    invariant every pose: Point {
      if @visits(pose, cell) and pose.y < y { @reaches_any(pose, stops) }
    }

    invariant span_above.start == span_above.end
      or (stops.size > 0 and @span_reaches(span_above, y - 1, stops[stops.size - 1]))

    span = @span_at(cell, left, y)
    spec before = stops
    if span.start < span.end {
      nearest = Point { x: centered.x.clamp(span.start, span.end - 1), y }
      offset = @off_center(nearest, centered)
      proof span_is_joined(self, cell, span, nearest)
      if not span.overlaps(span_above) {
        stops.push(nearest)
        last_stop_offset = offset
      } else {
        proof spans_are_joined(self, span_above, span, before[before.size - 1], nearest)
        if offset < last_stop_offset {
          stops[stops.size - 1] = nearest
          last_stop_offset = offset
        }
      }
    }

    span_above = span
  }

  stops
}

// Whether the robot fits at this pose, and covers the cell.
pub spec fn Poses.visits(self, pose: Point, cell: Point) -> Bool {
  fits(@map, @robot_width, pose) and covers(@robot_width, pose, cell)
}

// Whether there's a way from this pose to one of the stops.
pub spec fn Poses.reaches_any(self, pose: Point, stops: [Point]) -> Bool {
  any stop in stops { has_way(@map, @robot_width, pose, stop) }
}

// Returns the columns, from `left` on, of the poses in row y that visit the cell.
fn Poses.span_at(self, cell: Point, left: Int, y: Int) -> Span {
  proved require @shows_room(), @map.has(cell.x, cell.y)
  proved require left == max(cell.x - @robot_width + 1, 0),
    max(cell.y - @robot_width + 1, 0) <= y <= cell.y
  claim never panics
  claim 0 <= result.start <= result.end <= @map.width
  claim every x: Int {
    @visits(Point { x, y }, cell) == (result.start <= x < result.end)
  }

  row = @tolls[@index(Point { x: left, y })..][..cell.x - left + 1]
  prove every x in left..cell.x + 1 { (row[x - left] != no_room) == @visits(Point { x, y }, cell) }

  proof nothing_fits_above(self, cell)
  first = row.find_where(toll => toll != no_room) else return Span { start: left, end: left }
  last = row.find_last_where(toll => toll != no_room) else first

  Span { start: left + first, end: left + last + 1 }
}

// Returns how far off center a cell is at this pose, given the pose that's centered on it.
inline fn Poses.off_center(self, pose: Point, centered: Point) -> OffCenter {
  proved require 0 <= pose.x < max_side, 0 <= pose.y < max_side
  proved require -max_side <= centered.x < max_side, -max_side <= centered.y < max_side

  steps = (pose.x - centered.x).abs() + (pose.y - centered.y).abs()
  if @robot_width % 2 == 1 {
    return OffCenter { from_nearest: steps, from_lower_right: steps }
  }

  // Once an even robot is right of that pose or below it, another middle cell is a step nearer.
  saved = Int(pose.x > centered.x) + Int(pose.y > centered.y)
  OffCenter { from_nearest: steps - saved, from_lower_right: steps }
}
