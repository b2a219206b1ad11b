// How warm each part of the jar is. Light warms the ground, the room cools the glass, and the air
// carries heat from one to the other.
import json { Json }
import shading { Vec2, mix, vec2 }
import ./glass { Glass }
import ./grid { Cell, cell_count, columns }
import ./ground { Ground }
import ./room { Hour, Stance }
import ./water { pane_count }
import ./wind { Wind }

// Living soil is a little warmer than the room, and the thin lid a little cooler, so even a jar in
// the dark has some weather.
const soil_warmth: F32 = 3.5
const lid_chill: F32 = 3.5
const light_warmth: F32 = 7

// A pane takes on the warmth of what it faces, such as the window, from this far to its side.
const outlook = vec2(40, 0)

pub type Heat {
  pub readonly cells: List<F32> where it.size == cell_count,
  pub readonly panes: List<F32> where it.size == pane_count,
}

pub Heat is Json

// Nowhere in the room comes near these.
pub fn Heat.is_sound(self) -> Bool { (@cells + @panes).all(degrees => -50 < degrees < 100) }

pub fn Heat.new() -> Heat {
  Heat { cells: List.filled(cell_count, F32(19)), panes: List.filled(pane_count, F32(17)) }
}

pub fn Heat.mean_of_air(self, ground: Ground) -> F32 {
  var sum: F32 = 0
  for cell, fill in ground.fills {
    if fill == :air { sum += @cells[cell] }
  }

  sum / F32(ground.fills.count(fill => fill == :air))
}

pub fn Heat.step(edit self, glass: Glass, ground: Ground, wind: Wind, stance: Stance, hour: Hour) {
  @warm_ground(ground, stance, hour)
  @cool_glass(glass, stance, hour)
  @carry(ground, wind)
}

fn Heat.warm_ground(edit self, ground: Ground, stance: Stance, hour: Hour) {
  sunward = hour.beam * vec2(-stance.facing, -1)
  for column in 0..columns {
    top = ground.surface(column) else continue
    at = stance.to_room(grid.center(top))
    light = hour.sunlight(at) * openness(ground, top, sunward) + hour.lamplight(at)
    warmth = hour.temperature(at) + soil_warmth + light * light_warmth
    for cell in top..cell_count by columns { @cells[cell] = mix(@cells[cell], warmth, 0.03) }
  }
}

// Ground that's behind a stone or a hill only gets scattered light.
fn openness(ground: Ground, cell: Cell, sunward: Vec2) -> F32 {
  start = grid.center(cell) - vec2(0, 1.5)
  for k in 1..12 {
    if ground.fills[grid.cell_at(start + sunward * F32(k))].is_solid { return 0.3 }
  }

  1
}

fn Heat.cool_glass(edit self, jar_glass: Glass, stance: Stance, hour: Hour) {
  for k, pane in jar_glass.panes {
    faced = stance.to_room(pane.at - pane.inward * outlook)
    outside = hour.temperature(faced) - (if glass.is_lid(k) { lid_chill } else { 0 })
    @panes[k] = mix(@panes[k], outside, 0.04)
    @cells[pane.cell] = mix(@cells[pane.cell], @panes[k], 0.15)
  }
}

fn Heat.carry(edit self, ground: Ground, wind: Wind) {
  before = copy @cells
  for cell in columns..cell_count - columns {
    if ground.fills[cell] != :air { continue }
    @cells[cell] += gain(ground, before, cell, cell - 1, wind.rightward(cell - 1))
      + gain(ground, before, cell, cell + 1, -wind.rightward(cell))
      + gain(ground, before, cell, cell - columns, wind.downward(cell - columns))
      + gain(ground, before, cell, cell + columns, -wind.downward(cell))
  }
}

// A cell takes on some of a neighbor's temperature, and more if the wind blows in from there.
fn gain(ground: Ground, degrees: [F32], cell: Cell, neighbor: Cell, inflow: F32) -> F32 {
  if ground.fills[neighbor] == :outside { return 0 }
  (degrees[neighbor] - degrees[cell]) * (wind.mixing + max(inflow, 0))
}
