// Warm, wet ground gives up vapor, the wind carries it, and cool glass takes it back as dew.
import shading { exp }
import ./glass { Glass }
import ./grid { Cell, cell_count, columns }
import ./ground { Fill, Ground }
import ./heat { Heat }
import ./water { Water }
import ./wind { Wind }

const evaporation: F32 = 0.05

// The lid is thinner than the walls, so it sheds the heat of its dew faster, and can make more.
const wall_condensation: F32 = 0.02
const lid_condensation: F32 = 0.04

// The most vapor that a cell of air keeps at this temperature.
pub fn saturation(degrees: F32) -> F32 { 6000 * exp((degrees - 20) * 0.06) }

pub fn evaporate(ground: Ground, heat: Heat, edit water: Water) {
  claim if ground.encloses(old water) { ground.encloses(water) }
  claim water.beads == old water.beads

  for cell in 0..cell_count - columns {
    (fill, below) = (ground.fills[cell], cell + columns)

    // Vapor that has been buried dampens whatever buried it.
    if fill.is_solid { water.move_all(:vapor(cell), :soil(cell)) }
    if fill != :air { continue }
    if water.soil[cell] > 0 {
      water.move(:soil(cell), :vapor(cell), given_up(heat.cells[below], water.vapor[cell], 1))
    } else if ground.fills[below].is_solid {
      wetness = min(F32(water.soil[below]) / F32(Fill.soil.capacity), 1)
      water.move(
        :soil(below),
        :vapor(cell),
        given_up(heat.cells[below], water.vapor[cell], wetness),
      )
    }
  }
}

fn given_up(degrees: F32, vapor: Size, wetness: F32) -> Int {
  ((saturation(degrees) - F32(vapor)) * wetness * evaporation).to_int_clamped()
}

pub fn drift(ground: Ground, wind: Wind, edit water: Water) {
  claim if ground.encloses(old water) { ground.encloses(water) }
  claim water.beads == old water.beads

  before = copy water.vapor
  for cell in 0..cell_count - columns {
    if ground.fills[cell] != :air { continue }
    (right, below) = (cell + 1, cell + columns)
    if ground.fills[right] == :air {
      water.flow(:vapor(cell), :vapor(right), carried(before, cell, right, wind.rightward(cell)))
    }

    if ground.fills[below] == :air {
      water.flow(:vapor(cell), :vapor(below), carried(before, cell, below, wind.downward(cell)))
    }
  }
}

fn carried(vapor: [Size], from: Cell, to: Cell, speed: F32) -> Int {
  upwind = if speed > 0 { vapor[from] } else { vapor[to] }
  (F32(vapor[from] - vapor[to]) * wind.mixing + F32(upwind) * speed).to_int_clamped()
}

// A pane fogs over if it's cooler than the air's dew point, and clears if it's warmer.
pub fn condense(jar_glass: Glass, ground: Ground, heat: Heat, edit water: Water) {
  claim if ground.encloses(old water) { ground.encloses(water) }
  claim water.beads == old water.beads

  for k, pane in jar_glass.panes {
    if ground.fills[pane.cell] != :air { continue }
    excess = F32(water.vapor[pane.cell]) - saturation(heat.panes[k])
    rate = if glass.is_lid(k) { lid_condensation } else { wall_condensation }
    water.flow(:vapor(pane.cell), :dew(k), (excess * pane.width * rate).to_int_clamped())
  }
}

// A gap in the ground, or between it and the glass, may have no pane to make dew on. Its vapor
// turns to liquid where it is, or the plants there would fill it without end.
pub fn clear_gaps(jar_glass: Glass, ground: Ground, edit water: Water) {
  claim if ground.encloses(old water) { ground.encloses(water) }
  claim water.beads == old water.beads

  var meets_pane = List.filled(cell_count, false)
  var to_visit: List<Int> = jar_glass.panes.map(pane => pane.cell)
  while to_visit.pop() is some(cell) {
    if meets_pane[cell] or ground.fills[cell] != :air { continue }
    meets_pane[cell] = true
    to_visit.extend([cell - 1, cell + 1, cell - columns, cell + columns])
  }

  for cell in 0..cell_count {
    if ground.fills[cell] == :air and not meets_pane[cell] {
      water.move_all(:vapor(cell), :soil(cell))
    }
  }
}

// Vapor that reaches the mouth leaves the jar, if the lid is open.
pub fn vent(jar_glass: Glass, edit water: Water) {
  claim water.soil == old water.soil and water.beads == old water.beads
  claim water.total <= old water.total
  claim every cell in 0..cell_count { water.vapor[cell] <= (old water).vapor[cell] }

  for k, pane in jar_glass.panes {
    if glass.is_lid(k) {
      water.escape(:vapor(pane.cell), water.vapor[pane.cell] / 128)
    }
  }
}
