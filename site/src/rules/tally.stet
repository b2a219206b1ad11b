// The water's four parts as the page shows them, in tenths of a milliliter.
import ./water { Water, units_per_ml }

const tenth = units_per_ml / 10

pub data Tally { air: Int, glass: Int, soil: Int, plants: Int, total: Int }

// Rounding each part by itself would let their sum wobble, so this rounds the running totals.
pub fn Tally.new(water: Water) -> Tally {
  claim result.air + result.glass + result.soil + result.plants == result.total
  claim result.total == water.total / tenth
  claim is_close(result.air, water.vapor.sum() + water.drips.sum())
  claim is_close(result.glass, water.dew.sum() + water.beads.sum())
  claim is_close(result.soil, water.soil.sum()) and is_close(result.plants, water.plants.sum())

  air = water.in_air()
  with_glass = air + water.on_glass()
  with_soil = with_glass + water.in_soil()
  total = with_soil + water.in_plants()
  Tally {
    air: air / tenth,
    glass: with_glass / tenth - air / tenth,
    soil: with_soil / tenth - with_glass / tenth,
    plants: total / tenth - with_soil / tenth,
    total: total / tenth,
  }
}

spec fn is_close(tenths: Int, units: Int) -> Bool { -tenth < tenths * tenth - units < tenth }
