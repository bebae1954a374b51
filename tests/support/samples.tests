// Maps for the tests to work on.

import random
import ../../core/grid { Cell, Grid, Rect, Side }
import ../../core/route_plan { Place }

// The cupboard is small enough to work out by hand.
pub fn cupboard() -> Grid {
  Grid.parse("""
    ........
    ........
    ........
    ........
    ....####
    ....#??#
    ....#??#
    ....####
    """)
}

// The door, on the east side, hasn't been explored.
pub fn round_room() -> Grid {
  var map = Grid.filled(256, 256, :unknown)
  for y in 0..256 {
    for x in 0..256 {
      squared = (x - 128) * (x - 128) + (y - 128) * (y - 128)
      is_door = x > 128 and 118 <= y <= 138
      if squared < 100 * 100 {
        map.set(x, y, :free)
      } else if squared < 102 * 102 and not is_door {
        map.set(x, y, :blocked)
      }
    }
  }

  map
}

// Returns a floor with walls, clutter and unexplored patches. It's mostly free, so that a robot can
// often get somewhere.
pub fn random_map(edit rng: random.Rng, max_side: Int) -> Grid {
  var map = Grid.filled(1 + rng.below(max_side), 1 + rng.below(max_side), :free)
  for _ in 0..rng.below(map.width * map.height / 12 + 3) {
    x = rng.below(map.width)
    y = rng.below(map.height)
    width = if rng.chance(0.5) { 1 } else { 1 + rng.below(min(map.width - x, 8)) }
    height = if rng.chance(0.5) { 1 } else { 1 + rng.below(min(map.height - y, 8)) }
    map.fill(Rect { x, y, width, height }, Cell.all[rng.below(3)])
  }

  map
}

// Returns unexplored space with rooms in it. Their walls have gaps, and there's clutter on both
// sides of them.
pub fn random_scan(edit rng: random.Rng, max_side: Int) -> Grid {
  var map = Grid.filled(1 + rng.below(max_side), 1 + rng.below(max_side), :unknown)
  for _ in 0..1 + rng.below(5) {
    (x, y) = (rng.below(map.width), rng.below(map.height))
    (width, height) = (1 + rng.below(map.width - x), 1 + rng.below(map.height - y))
    map.fill(Rect { x, y, width, height }, :blocked)
    if width > 2 and height > 2 {
      inside = Rect { x: x + 1, y: y + 1, width: width - 2, height: height - 2 }
      map.fill(inside, if rng.chance(0.8) { :free } else { :unknown })
    }
  }

  for _ in 0..rng.below(map.cells.size / 8 + 3) {
    map.set(rng.below(map.width), rng.below(map.height), Cell.all[rng.below(3)])
  }

  map
}

pub fn random_depth(edit rng: random.Rng) -> Side {
  if rng.chance(0.1) { 32_768 } else { 1 + rng.below(6) }
}

// Returns a floor with rows of identical pillars or shelves, so that many scraps cost the same.
pub fn random_warehouse(edit rng: random.Rng) -> Grid {
  var map = Grid.filled(16 + rng.below(49), 16 + rng.below(49), :free)
  (across, down) = (2 + rng.below(8), 2 + rng.below(8))
  (width, height) = (1 + rng.below(across), 1 + rng.below(down - 1))
  cell: Cell = if rng.chance(0.5) { :blocked } else { :unknown }
  for y in rng.below(down)..=map.height - height by down {
    for x in rng.below(across)..=map.width - width by across {
      map.fill(Rect { x, y, width, height }, cell)
    }
  }

  map
}

// Some of the places may be on the same cell, or on one that isn't free.
pub fn random_places(edit rng: random.Rng, map: Grid) -> List<Place> {
  List.filled_by(rng.below(7), i => Place {
    name: "place {i}",
    x: rng.below(map.width),
    y: rng.below(map.height),
  })
}

// Returns a floor with diagonal walls, and some places. The walls have gaps that are a cell too
// short for the robot to pass, and most of the places are in those. Some are on the same cell.
pub fn random_pinches(edit rng: random.Rng, robot_width: Side) -> (Grid, List<Place>) {
  var map = Grid.filled(8 + rng.below(12), 8 + rng.below(12), :free), gaps = List<(Int, Int)>()
  for _ in 0..1 + rng.below(3) {
    (left, top) = (rng.below(map.width), rng.below(map.height / 2))
    slope = if 2 * left < map.width { 1 } else { -1 }
    var gap_end = -1
    for i in 0..4 + rng.below(20) {
      (x, y) = (left + slope * i, top + i)
      if not map.has(x, y) { break }
      if i < gap_end {
        gaps.push((x, y))
      } else {
        map.set(x, y, :blocked)
        if rng.chance(0.5) { gap_end = i + robot_width }
      }
    }
  }

  share = if rng.chance(0.3) { 1.0 } else { 0.6 }
  places = List.filled_by(1 + rng.below(8), i => {
    anywhere = (rng.below(map.width), rng.below(map.height))
    (x, y) = if rng.chance(share) { rng.choice(gaps) else anywhere } else { anywhere }
    Place { name: "place {i}", x, y }
  })

  (map, places)
}

// Most are small, and they may overlap, or cover cells that aren't free.
pub fn random_doorways(edit rng: random.Rng, map: Grid) -> List<Rect> {
  List.filled_by(1 + rng.below(5), _ => {
    (x, y) = (rng.below(map.width), rng.below(map.height))
    longest = if rng.chance(0.1) { max(map.width, map.height) } else { 4 }
    width = 1 + rng.below(min(map.width - x, longest))
    Rect { x, y, width, height: 1 + rng.below(min(map.height - y, longest)) }
  })
}

// Returns a floor that thin walls divide into rooms, with doors from 3 to 12 cells wide. A row of
// tolls is padded to a multiple of 64 cells, so the width is often near one.
pub fn random_rooms(edit rng: random.Rng) -> Grid {
  width = if rng.chance(0.5) { 63 + rng.below(3) } else { 50 + rng.below(80) }
  var map = Grid.filled(width, 50 + rng.below(50), :free)
  for _ in 0..2 {
    x = rng.below(map.width)
    map.fill(Rect { x, y: 0, width: 1, height: map.height }, :blocked)
    map.fill(Rect { x, y: rng.below(map.height - 12), width: 1, height: 3 + rng.below(10) }, :free)
    y = rng.below(map.height)
    map.fill(Rect { x: 0, y, width: map.width, height: 1 }, :blocked)
    map.fill(Rect { x: rng.below(map.width - 12), y, width: 3 + rng.below(10), height: 1 }, :free)
  }

  for _ in 0..12 {
    map.set(rng.below(map.width), rng.below(map.height), :blocked)
  }

  map
}
