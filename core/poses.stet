// Finds where a robot can stand, and what it would cost to keep each such spot free.
//
// The robot is a square. Its pose is the position of its top left cell.

import ./grid { Point, Side }
import ./squares { Level }
import ./survey { Survey }

pub const max_toll = 16
pub const no_room: u8 = 255

// A toll for each pose, or `no_room` if the robot would cover anything but free cells.
//
// There's a row of `no_room` above and below the map, and some between each row and the next.
// So every pose that has room also has four neighbors, at 1 and `stride` on either side.
pub data Poses { robot_width: Side, stride: Int, tolls: List<u8> }

// A route keeps every square that it touches from being merged, and it touches twice as many when
// they're half as wide. So the toll draws routes away from ragged walls, to where they cost few
// bits.
fn toll(level: Level) -> u8 { u8(max(max_toll >> level, 1)) }

pub fn Poses.new(map: Survey, robot_width: Side) -> Poses {
  // A stride near a power of two would put all of a search's front in the same few cache sets.
  stride = map.layout.width.round_up(64) + 32
  var tolls = List.filled(stride * (map.layout.height + 2), no_room)
  map.each_tile(map.layout.root(), tile => {
    if tile.cell != :free { return }
    rect = map.layout.clip(tile.square)
    for y in rect.y..rect.y + rect.height {
      tolls[(y + 1) * stride + rect.x..][..rect.width].fill(toll(tile.square.level))
    }
  })

  // A pose has the highest toll of the cells that it covers. Each pass doubles how far that looks.
  var spare = List.filled(tolls.size, u8(0))
  for step in [1, stride] {
    var reach = 1
    while reach < robot_width {
      decreases robot_width - reach

      gain = min(reach, robot_width - reach)
      highest_of_pairs(tolls, gain * step, edit spare)
      swap(edit tolls, edit spare)
      reach += gain
    }
  }

  Poses { robot_width, stride, tolls }
}

// Pairs each toll with the one that's `distance` further on. There's no room past the end.
simd fn highest_of_pairs(tolls: [u8], distance: Size, edit highest: [u8]) {
  require highest.size == tolls.size

  further = tolls[min(distance, tolls.size)..]
  for i in 0..further.size { highest[i] = max(tolls[i], further[i]) }
  highest[further.size..].fill(no_room)
}

pub fn Poses.index(self, pose: Point) -> Int { (pose.y + 1) * @stride + pose.x }

pub fn Poses.pose(self, index: Int) -> Point {
  Point { x: index % @stride, y: index / @stride - 1 }
}

// Returns the poses from which the robot visits a cell of the map, which it does by covering it.
//
// Usually there's one, as nearly centered on the cell as there's room for. But a cell in a pinch
// between two corners can be covered from both sides, and then there's a pose for each side.
pub fn Poses.stops_at(self, cell: Point) -> List<Point> {
  left = max(cell.x - @robot_width + 1, 0)
  top = max(cell.y - @robot_width + 1, 0)
  center = Point { x: cell.x - @robot_width / 2, y: cell.y - @robot_width / 2 }

  // In any row, the poses that cover the cell and have room are side by side, since two of them
  // cover all that those in between do. So a side is a series of rows whose spans overlap.
  var stops = List<Point>(), previous = (0, 0)
  for y in top..=cell.y {
    row = @tolls[@index(Point { x: left, y })..][..cell.x - left + 1]
    start = left + (row.find_where(toll => toll != no_room) else 0)
    end = start + row.count(toll => toll != no_room)
    if start < end {
      nearest = Point { x: center.x.clamp(start, end - 1), y }
      if max(start, previous.0) >= min(end, previous.1) {
        stops.push(nearest)
      } else if distance(nearest, center) < distance(stops[stops.size - 1], center) {
        stops[stops.size - 1] = nearest
      }
    }

    previous = (start, end)
  }

  stops
}

fn distance(a: Point, b: Point) -> Int { (a.x - b.x).abs() + (a.y - b.y).abs() }
