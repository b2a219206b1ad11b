// What each kind of plant needs.
import ./grid { Cell, Row, columns, middle_column }
import ./ground { Fill, Ground }
import ./water { Plot, Water }

// A plant suits moisture from `driest` to `wettest` percent. It's full-grown when it holds `grown`
// units of water, and lives for about `lifespan` seconds.
pub table Species | label: Str  | driest: Int | wettest: Int | grown: Int | lifespan: Int {
  moss            | "Moss"      | 14          | 46           | 10_000     | 600
  fern            | "Ferns"     | 40          | 60           | 30_000     | 400
  mushroom        | "Mushrooms" | 54          | 100          | 18_000     | 90
}

// The top of the ground in one plot. `moisture` is how full of water that cell is, in percent.
pub data Bed { cell: Cell, fill: Fill, moisture: Int }

// A plot has no bed if it has no ground, or no open air right above that.
pub fn bed(ground: Ground, water: Water, plot: Plot) -> Bed? {
  cell = try ground.surface(plot / 2)
  above = cell - columns
  if ground.fills[above] != :air or is_under_pond(above, ground, water) { return none }
  fill = ground.fills[cell]
  Bed { cell, fill, moisture: min(water.soil[cell], fill.capacity) * 100 / fill.capacity }
}

// A cell of air is in a pond, or is a bubble that's trapped under one. This looks along the way
// that a bubble would rise, which is straight up, and inward where the glass overhangs.
fn is_under_pond(start: Cell, ground: Ground, water: Water) -> Bool {
  claim result or not is_pond(start, ground, water)
  claim result or not is_flooded_above(start / columns, ground, water)
  claim not result
    or any cell in 0..(start / columns + 1) * columns { is_pond(cell, ground, water) }

  var cell = start
  for row in reverse 0..=start / columns {
    invariant every lower in 0..start / columns {
      lower <= row or not is_flooded(lower, ground, water)
    }

    invariant if row == start / columns { cell == start } else { not is_pond(start, ground, water) }

    cell = ground.first_inside(grid.cell(cell % columns, row))
    if ground.fills[cell] == :air and water.soil[cell] > Fill.air.capacity * 3 / 4 { return true }
  }

  false
}

// Moss can grow on stones and gravel, but the others need soil.
pub fn Species.suits(self, place: Bed) -> Bool {
  @driest <= place.moisture <= @wettest and (place.fill == :soil or self == :moss)
}

// Any soil that isn't nearly dry suits something, so the plants leave no gap in their map.
claim every moisture in 14..101 {
  any kind: Species { kind.suits(Bed { cell: 0, fill: :soil, moisture }) }
}

// The rule as README.md gives it. It has its own figures, so that a slip in the code above breaks a
// proof. It only needs `is_under_pond` for a bubble in a jar that's partly flooded.
pub spec fn may_start(kind: Species, plot: Plot, root: Cell, ground: Ground, water: Water) -> Bool {
  if root % columns != plot / 2 or root < columns or not ground.is_top(root) { return false }
  (fill, above) = (ground.fills[root], root - columns)
  percent = water.soil[root] * 100 / fill.capacity
  has_open_air = ground.fills[above] == :air
    and not is_pond(above, ground, water)
    and not is_flooded_above(above / columns, ground, water)
    and not is_under_pond(above, ground, water)
  has_open_air and match kind {
    :moss => 14 <= percent <= 46
    :fern => 40 <= percent <= 60 and fill == :soil
    :mushroom => 54 <= percent and fill == :soil
  }
}

spec fn is_pond(cell: Cell, ground: Ground, water: Water) -> Bool {
  ground.fills[cell] == :air and water.soil[cell] > 120_000
}

spec fn is_flooded_above(row: Row, ground: Ground, water: Water) -> Bool {
  any higher in 0..row { is_flooded(higher, ground, water) }
}

// A pond reaches from wall to wall.
spec fn is_flooded(row: Row, ground: Ground, water: Water) -> Bool {
  ground.fills[grid.cell(middle_column, row)] != :outside and every column in 0..columns {
    cell = grid.cell(column, row)
    ground.fills[cell] == :outside or is_pond(cell, ground, water)
  }
}
