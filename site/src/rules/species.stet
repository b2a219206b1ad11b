// What each kind of plant needs.
import ./grid { Cell, columns, middle_column }
import ./ground { Fill, Ground }
import ./water { Plot, Water }

// A plant suits moisture from `driest` to `wettest` percent. It's full-grown when it holds `grown`
// units of water, and lives for about `lifespan` seconds.
pub table Species | label: Str  | driest: Int | wettest: Int | grown: Int | lifespan: Int {
  moss            | "Moss"      | 14          | 46           | 10_000     | 600
  fern            | "Ferns"     | 40          | 60           | 30_000     | 400
  mushroom        | "Mushrooms" | 54          | 100          | 18_000     | 90
}

// The top of the ground in one plot. `moisture` is how full of water that cell is, in percent.
pub data Bed { cell: Cell, fill: Fill, moisture: Int }

// A plot has no bed if it has no ground, or is under a pond.
pub fn bed(ground: Ground, water: Water, plot: Plot) -> Bed? {
  cell = try ground.surface(plot / 2)
  if water.soil[cell - columns] > Fill.air.capacity * 3 / 4 { return none }
  fill = ground.fills[cell]
  Bed { cell, fill, moisture: min(water.soil[cell], fill.capacity) * 100 / fill.capacity }
}

// Moss can grow on stones and gravel, but the others need soil.
pub fn Species.suits(self, place: Bed) -> Bool {
  @driest <= place.moisture <= @wettest and (place.fill == :soil or self == :moss)
}

// Any soil that isn't nearly dry suits something, so the plants leave no gap in their map.
claim every moisture in 14..101 {
  any kind: Species { kind.suits(Bed { cell: 0, fill: :soil, moisture }) }
}

// The rule as README.md gives it. It has its own figures and uses none of the code above, so that a
// slip there breaks a proof.
pub spec fn may_start(kind: Species, plot: Plot, root: Cell, ground: Ground, water: Water) -> Bool {
  if root % columns != plot / 2 or root < columns or not ground.is_top(root) { return false }
  fill = ground.fills[root]
  percent = water.soil[root] * 100 / fill.capacity
  has_air = ground.fills[root - columns] == :air and water.soil[root - columns] <= 120_000
  has_air and not is_flooded_above(root / columns, ground, water) and match kind {
    :moss => 14 <= percent <= 46
    :fern => 40 <= percent <= 60 and fill == :soil
    :mushroom => 54 <= percent and fill == :soil
  }
}

// A pond reaches from wall to wall, somewhere higher up.
spec fn is_flooded_above(row: Int, ground: Ground, water: Water) -> Bool {
  require row <= grid.rows

  any higher in 0..row {
    ground.fills[higher * columns + middle_column] == :air and every column in 0..columns {
      cell = higher * columns + column
      ground.fills[cell] == :outside or (ground.fills[cell] == :air and water.soil[cell] > 120_000)
    }
  }
}
