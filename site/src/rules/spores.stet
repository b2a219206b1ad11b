// Spores ride the wind, which lets a plant reach a patch that suits it across one that doesn't.
import json { Json }
import random
import shading { Vec2, sin, vec2 }
import ./garden { Garden, Seed }
import ./grid
import ./ground { Ground }
import ./species { Species }
import ./water { Water, plot_count }
import ./wind { Wind }

pub data Spore { kind: Species, at: Vec2, phase: F32, age: Int = 0 }

pub type Spores { pub readonly all: List<Spore> = [] }

pub Spores is Json

// Every spore has landed long before it's this old, so there are never many.
pub fn Spores.is_sound(self) -> Bool {
  @all.size <= grid.cell_count
    and @all.all(
      spore => spore.at.is_finite() and 0 <= spore.phase <= 100 and 0 <= spore.age < 100_000
    )
}

pub fn Spores.new() -> Spores { Spores {} }

// A spore that's sown by hand starts out old, so that it falls near the hand.
pub fn Spores.scatter(edit self, kind: Species, at: Vec2, edit rng: random.Rng) {
  @release(kind, at, edit rng, age: 3000)
}

pub fn Spores.release(edit self, kind: Species, at: Vec2, edit rng: random.Rng, age: Int = 0) {
  @all.push(Spore { kind, at, phase: F32(rng.float()) * 100, age })
}

// Now and then a plant lets one go.
pub fn Spores.shed(edit self, garden: Garden, water: Water, edit rng: random.Rng) {
  plant = garden.parent(water, rng.below(plot_count)) else return
  if rng.below(2) == 0 {
    @release(plant.kind, grid.center(plant.root) - vec2(0, 4), edit rng)
  }
}

// Returns the seeds of those that land. A spore sinks faster as it ages, so all land in the end.
pub fn Spores.drift(edit self, ground: Ground, wind: Wind, edit rng: random.Rng) -> List<Seed> {
  var seeds = List<Seed>()
  for edit spore in @all {
    spore.age += 1
    wobble = spore.phase + F32(spore.age) * 0.03
    spore.at += wind.at(grid.cell_at(spore.at)) * 0.4
      + vec2(sin(wobble) * 0.015, sin(wobble * 0.7) * 0.01 + F32(spore.age - 250) * 0.00006)
    if ground.fills[grid.cell_at(spore.at)].is_solid {
      seeds.push(Seed(spore.kind, (spore.at.x * 2).to_int_clamped(0, plot_count - 1), edit rng))
    }
  }

  @all.retain(spore => ground.fills[grid.cell_at(spore.at)] == :air)
  seeds
}

// All soil has a few spores asleep in it, so a kind that has died out can come back.
pub fn dormant(edit rng: random.Rng) -> Seed {
  (kind, plot) = (Species.all[rng.below(Species.all.size)], rng.below(plot_count))
  Seed(kind, plot, edit rng)
}
