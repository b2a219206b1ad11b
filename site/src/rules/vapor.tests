import random
import shading { vec2 }
import ./helpers { any_vessel_and_lid, level_ground }
import ./room { Hour, Perch, Stance }
import ./shapes { Shape }

// A minute or two of damp soil by the window, with nothing to clear the dew.
fn by_window(facing: F32, is_shut: Bool) -> Water {
  vessel = Shape.jar.vessel()
  (jar_glass, ground) = (Glass(vessel), level_ground(vessel, 42))
  var heat = Heat(), air = Wind(), water = Water()
  for column in 7..57 { water.pour(:soil(grid.cell(column, 42)), 400_000) }
  water.set_lid(is_shut)
  for _ in 0..1500 {
    heat.step(jar_glass, ground, air, Stance { foot: vec2(170, 162), facing }, Hour.after(0.0))
    air.step(ground, heat.cells)
    evaporate(ground, heat, edit water)
    drift(ground, air, edit water)
    condense(jar_glass, ground, heat, edit water)
    vent(jar_glass, edit water)
  }

  water
}

test "dew forms on the wall that faces the window, whichever that is" {
  (ahead, turned) = (by_window(1, true), by_window(-1, true))
  expect ahead.dew[..50].sum() > ahead.dew[91..].sum() * 2 and ahead.total == 20_000_000
  expect turned.dew[91..].sum() > turned.dew[..50].sum() * 2
}

test "in any vessel on any perch, the wind leaves evenly damp air even" (seed: u64, perch: Perch) {
  set_time_limit(120s)
  var rng = random.new(seed), heat = Heat(), air = Wind(), water = Water()
  vessel = any_vessel_and_lid(edit rng)
  (jar_glass, stance) = (Glass(vessel), Stance { foot: perch.spot(vec2(275, 0)) })
  var ground = Ground(vessel)

  // Each heap lands in a wind that's already blowing.
  for _ in 0..3 {
    for cell in grid.cells_near(vec2(F32(rng.below(64)), 53), F32(6 + rng.below(14))) {
      ground.add_grain(cell, :soil)
    }

    for _ in 0..60 {
      heat.step(jar_glass, ground, air, stance, Hour.after(0.0))
      air.step(ground, heat.cells)
    }
  }

  for cell, fill in ground.fills {
    if fill == :air { water.pour(:vapor(cell), 6000) }
  }

  for _ in 0..100 { drift(ground, air, edit water) }
  for cell, fill in ground.fills {
    if fill == :air { expect 5950 < water.vapor[cell] < 6050 }
  }
}

test "an open jar loses water" { expect by_window(1, false).total < 19_000_000 }

test "warm, wet ground gives up the most, and none to air that's already full" {
  expect given_up(30, 3000, 1) > given_up(20, 3000, 1) > given_up(20, 3000, 0.3) > 0
  expect given_up(20, 6000, 1) == 0
}
