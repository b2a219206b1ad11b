// The cells that a jar is divided into. A place in the jar is measured in cells from the grid's top
// left corner, with y running down. No vessel reaches the outermost cells, so every cell inside one
// has four neighbors.
import shading { Vec2, vec2 }

pub const columns = 64
pub const rows = 54
pub const cell_count = columns * rows

// The jar stands on this line, and turns about the middle of it.
pub const floor_row = rows - 1
pub const middle_column = columns / 2

pub type Column = Int where 0 <= it < columns
pub type Row = Int where 0 <= it < rows
pub type Cell = Int where 0 <= it < cell_count

pub fn cell(column: Column, row: Row) -> Cell { row * columns + column }

// A place beyond the grid gives the nearest cell.
pub fn cell_at(at: Vec2) -> Cell {
  cell(at.x.floor().to_int_clamped(0, columns - 1), at.y.floor().to_int_clamped(0, rows - 1))
}

pub fn center(of: Cell) -> Vec2 { vec2(F32(of % columns) + 0.5, F32(of / columns) + 0.5) }

// The cells whose centers are within a circle.
pub fn cells_near(at: Vec2, radius: F32) -> List<Cell> {
  (first, last) = (cell_at(at - radius), cell_at(at + radius))
  var found = List<Cell>()
  for row in first / columns..=last / columns {
    for column in first % columns..=last % columns {
      if (center(cell(column, row)) - at).length() <= radius { found.push(cell(column, row)) }
    }
  }

  found
}
