// The jar that's on the windowsill when the page opens, planted and sealed some time ago.
import random
import shading { exp, sin, vec2 }
import ./garden { Garden }
import ./grid { cell_count }
import ./ground { Ground }
import ./jar { Jar }
import ./shapes { Shape }
import ./spores
import ./vessel { Vessel }
import ./water { Water }

// Where the lid dips, and so where it rains.
const dip_x: F32 = 27

pub fn planted_jar() -> Jar {
  var vessel = Shape.jar.vessel(), rng = random.new(3)
  for pull in [vec2(32, 4), vec2(dip_x, 17)] {
    for _ in 0..12 { vessel.pull_lid(pull) }
  }

  var ground = landscape(vessel), water = Water()
  for _ in 0..60 { ground.settle(edit water, edit rng) }
  dampen(ground, edit water)

  var garden = Garden()
  for _ in 0..600 {
    invariant garden.follows_from(Garden(), ground, water)

    garden.sprout(spores.dormant(edit rng), ground, water)
  }

  spec sown = water
  for plot, found in garden.plants {
    invariant ground.encloses(water) and water.soil == sown.soil

    plant = found else continue
    water.pour(:plant(plot), plant.kind.grown * min(30 + rng.below(130), 100) / 100)
  }

  water.set_lid(true)
  Jar(vessel, ground, water, garden)
}

// Gravel, and then soil that rises to a stony hill on the right.
fn landscape(vessel: Vessel) -> Ground {
  claim result.fits(vessel)

  var ground = Ground(vessel)
  for cell in 0..cell_count {
    at = grid.center(cell)
    if at.y > 49.5 + sin(at.x * 0.2) * 0.7 { ground.add_grain(cell, :gravel) }
    if at.y > 42.5 - bump(at.x, 50, 12) * 5 - bump(at.x, 12, 8) * 2 {
      ground.add_grain(cell, :soil)
    }
  }

  _ = ground.add_stone(vec2(47, 0), 4.6)
  _ = ground.add_stone(vec2(40.5, 0), 2.6)
  ground
}

fn dampen(ground: Ground, edit water: Water) {
  claim if ground.encloses(old water) { ground.encloses(water) }

  for cell, fill in ground.fills {
    x = grid.center(cell).x
    wetness = 0.38 + bump(x, dip_x, 7) * 0.3 + bump(x, 12, 24) * 0.22
    water.pour(:soil(cell), (F32(fill.holds) * wetness).to_int_clamped(0, fill.holds))
    if fill == :air { water.pour(:vapor(cell), 6300) }
  }

  for pane in 12..85 { water.pour(:dew(pane), 7000) }
}

fn bump(x: F32, center: F32, width: F32) -> F32 { exp(-((x - center) / width).powi(2)) }
