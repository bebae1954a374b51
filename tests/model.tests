// Slow and obvious versions of the spec's terms, which use nothing of the package but its Grid.

import ../core/grid { Grid }

// Whether a robot whose top left cell is (x, y) covers only free cells.
pub fn fits(map: Grid, robot_width: Int, x: Int, y: Int) -> Bool {
  for row in y..y + robot_width {
    for column in x..x + robot_width {
      if map.at(column, row) != :free { return false }
    }
  }

  true
}
