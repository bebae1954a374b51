// Coarsens a robot's obstacle map to fit small radio messages.

pub module

import ./core/grid

pub type Cell = grid.Cell
pub type Grid = grid.Grid
pub type GridError = grid.GridError
pub type Point = grid.Point
pub type Rect = grid.Rect
pub type Side = grid.Side
