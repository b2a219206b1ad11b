import math { pi }
import random
import shading { Vec2, direction, vec2 }
import ./drips { Drips }
import ./grid { cell_count, center, columns }
import ./ground { Fill, Ground }
import ./jar { Jar, steps_a_second }
import ./room { Hour, Stance }
import ./vapor
import ./vessel { Vessel }
import ./water { Water }

// A vessel of any height whose walls zigzag, so that it has waists, shoulders and ledges.
pub fn any_vessel(edit rng: random.Rng) -> Vessel {
  (corners, height) = (2 + rng.below(8), F32(20 + rng.below(28)))
  var left = List<Vec2>(), right = List<Vec2>()
  for k in 0..corners {
    y = height * F32(k) / F32(corners - 1)
    left.push(vec2(-F32(5 + rng.below(26)), y))
    right.push(vec2(F32(5 + rng.below(26)), y))
  }

  Vessel.from_sketch(left + right.reversed()) else panic("it's large enough")
}

// The same, with up to three dips and domes in its lid.
pub fn any_vessel_and_lid(edit rng: random.Rng) -> Vessel {
  var vessel = any_vessel(edit rng)
  for _ in 0..rng.below(4) {
    toward = vec2(F32(rng.below(64)), F32(rng.below(40)))
    for _ in 0..10 { vessel.pull_lid(toward) }
  }

  vessel
}

// Fills all the air from the row `top` down.
pub fn lay_level(edit ground: Ground, top: Int, grain: Fill = :soil) {
  for cell in top * columns..cell_count { ground.add_grain(cell, grain) }
}

pub fn level_ground(vessel: Vessel, top: Int, grain: Fill = :soil) -> Ground {
  var ground = Ground(vessel)
  lay_level(edit ground, top, grain: grain)
  ground
}

pub const on_sill = Stance { foot: vec2(172, 162) }
pub const under_lamp = Stance { foot: vec2(275, 184) }

// Steps a jar as the room would. The clock starts from the first morning at each call.
pub fn run_steps(edit jar: Jar, steps: Int, stance: Stance = on_sill) {
  for k in 0..steps {
    jar.seal_after_mist()
    jar.step(stance, Hour.after(F64(k) / F64(steps_a_second)))
  }
}

pub fn run_seconds(edit jar: Jar, seconds: Int, stance: Stance = on_sill) {
  run_steps(edit jar, seconds * steps_a_second, stance: stance)
}

// The glass is only known to the nearest cell, so a drip may graze it by that much.
fn is_within_glass(vessel: Vessel, at: Vec2) -> Bool {
  for k in 0..16 {
    if vessel.contains(at + direction(F32(k) * pi / 8)) { return true }
  }

  vessel.contains(at)
}

pub fn expect_drips_within_glass(vessel: Vessel, drips: Drips, water: Water) {
  for id, weight in water.drips {
    if weight > 0 { expect is_within_glass(vessel, drips.all[id].at) }
  }
}

// No air in the room is as warm as 45 degrees, so that much vapor has had no way to become dew.
pub fn has_trapped_vapor(jar: Jar) -> Bool {
  jar.water.vapor.any(held => F32(held) > vapor.saturation(45))
}

pub fn plants_under_glass(jar: Jar) -> Int {
  roots = jar.garden.plants.filter_map(plant => plant?.root)
  roots.count(root => not jar.vessel.contains(center(root - columns)))
}

pub fn expect_same_jar(now: Jar, before: Jar) {
  expect now.vessel == before.vessel and now.glass == before.glass
  expect now.ground.fills == before.ground.fills and now.ground.stones == before.ground.stones
  expect now.water == before.water and now.to_pour == before.to_pour and now.mist == before.mist
  expect now.heat == before.heat and now.wind == before.wind
  expect now.beads == before.beads and now.drips == before.drips
  expect now.garden == before.garden and now.spores == before.spores
}
