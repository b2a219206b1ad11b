// Drops that are falling through the air. The ledger says how much water each one has, and one
// with none isn't there.
import json { Json }
import shading { Vec2, vec2 }
import ./glass { Glass }
import ./grid
import ./ground { Fill, Ground }
import ./vessel { Vessel, lid_travel }
import ./water { DripId, Water, drip_count, pane_count }

// In cells and steps. A drip never moves by a whole cell, so it can't pass through anything.
const gravity: F32 = 0.018
const top_speed: F32 = 0.9

pub const splash_steps = 30

// One that's from a raised lid is still `above` its place in the vessel, and falls that far first.
// One that `is_mist` stands for a puff of fine specks, and makes no splash.
pub data Drip { at: Vec2 = Vec2.zero(), speed: F32 = 0, above: F32 = 0, is_mist: Bool = false }
pub data Splash { at: Vec2, age: Int = 0 }

pub type Drips {
  pub readonly all: List<Drip> where it.size == drip_count,
  pub readonly splashes: List<Splash> = [],
  latest: DripId = 0,
}

pub Drips is Json

pub fn Drips.is_sound(self, vessel: Vessel, water: Water) -> Bool {
  for id, drip in @all {
    if water.drips[id] > 0 and not drip.is_sound(vessel) { return false }
  }

  @splashes.size <= drip_count * splash_steps
    and @splashes.all(splash => splash.at.is_finite() and 0 <= splash.age < splash_steps)
}

// The glass is only known to the nearest cell, so a drip may graze it.
fn Drip.is_sound(self, vessel: Vessel) -> Bool {
  if not (0 <= @speed <= top_speed and 0 <= @above <= lid_travel and @at.is_finite()) {
    return false
  }

  for down in -4..=4 {
    for across in -4..=4 {
      if vessel.contains(@at + vec2(F32(across), F32(down)) / 4) { return true }
    }
  }

  false
}

pub fn Drips.new() -> Drips { Drips { all: List.filled(drip_count, Drip {}) } }

// Starts a drip, for the caller to put water in. It reuses the oldest, which has long since landed.
pub fn Drips.launch(edit self, at: Vec2, above: F32 = 0) -> DripId {
  @latest = (@latest + 1) % drip_count
  @all[@latest] = Drip { at, above }
  @latest
}

// The same for a puff of mist, which is sprayed down at full speed.
pub fn Drips.puff(edit self, at: Vec2) -> DripId {
  id = @launch(at)
  @all[id] = Drip { at, speed: top_speed, is_mist: true }
  id
}

pub fn Drips.step(edit self, glass: Glass, ground: Ground, edit water: Water) {
  proved require ground.reaches(glass)
  claim if ground.encloses(old water) { ground.encloses(water) }
  claim every pane in 0..pane_count { water.beads[pane] >= (old water).beads[pane] }

  for edit splash in @splashes { splash.age += 1 }
  @splashes.retain(splash => splash.age < splash_steps)
  for id in 0..drip_count {
    if water.drips[id] > 0 { @fall(id, glass, ground, edit water) }
  }
}

fn Drips.fall(edit self, id: DripId, glass: Glass, ground: Ground, edit water: Water) {
  proved require ground.reaches(glass)
  claim if ground.encloses(old water) { ground.encloses(water) }
  claim every pane in 0..pane_count { water.beads[pane] >= (old water).beads[pane] }

  edit drip = @all[id]
  from = grid.cell_at(drip.at)
  drip.speed = min(drip.speed + gravity, top_speed)
  drip.at += vec2(0, max(drip.speed - drip.above, 0))
  drip.above = max(drip.above - drip.speed, 0)
  if drip.above > 0 { return }
  to = grid.cell_at(drip.at)
  if ground.fills[to] == :air and water.soil[to] < Fill.air.capacity / 2 { return }

  is_on_floor = to / grid.columns == grid.floor_row
  if ground.fills[from] != :outside and (ground.fills[to] != :outside or is_on_floor) {
    water.move_all(:drip(id), :soil(from))
    if not drip.is_mist { @splashes.push(Splash { at: drip.at }) }
    return
  }

  nearest = glass.nearest(drip.at)
  if is_on_floor {
    water.move_all(:drip(id), :soil(glass.panes[nearest].cell))
    return
  }

  // A wall that slopes in catches the drip, and overhanging glass is only brushed past, as far as
  // the floor. At a waist or at the rim the two meet, and the nearest pane may be the wrong one.
  for pane in [nearest, glass.nearest(drip.at - vec2(0, drip.speed)), glass.downhill(nearest)] {
    if glass.panes[pane].inward.y < 0.1 { water.move_all(:drip(id), :bead(pane)) }
  }
}

// Drips that a moving lid has overtaken cling to it.
pub fn Drips.catch_overtaken(self, vessel: Vessel, glass: Glass, edit water: Water) {
  claim every pane in 0..pane_count { water.beads[pane] >= (old water).beads[pane] }

  for id in 0..drip_count {
    at = @all[id].at
    if water.drips[id] > 0 and not vessel.contains(at) {
      water.move_all(:drip(id), :bead(glass.nearest(at)))
    }
  }
}
