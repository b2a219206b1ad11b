// The plants, one to a plot. A plant's size is the water that the ledger says it holds.
import random
import ./grid { Cell, columns }
import ./ground { Ground }
import ./species { Species, bed }
import ./water { Plot, Water, plot_count }

pub const steps_a_second = 5

const steps_to_grow = 22 * steps_a_second
const steps_to_wither = 18 * steps_a_second

// `look` makes each plant's shape its own. `wilt` is from 0, for a healthy plant, to 100.
pub data Plant { kind: Species, root: Cell, look: Int, age: Int = 0, wilt: Int = 0 }

// A try at starting a plant.
pub data Seed { kind: Species, plot: Plot, look: Int }

pub fn Seed.new(kind: Species, plot: Plot, edit rng: random.Rng) -> Seed {
  Seed { kind, plot, look: rng.below(100_000) }
}

pub type Garden { pub readonly plants: List<Plant?> where it.size == plot_count }

pub fn Garden.new() -> Garden { Garden { plants: List.filled(plot_count, none) } }

pub fn Garden.count(self, kind: Species) -> Int { @plants.count(plant => plant?.kind == kind) }

// From 0 for a seedling to 1 for a plant that's full-grown.
pub fn Plant.growth(self, held: Size) -> F32 { min(F32(held) / F32(@kind.grown), 1) }

// Every plant starts here, however its seed arrived.
pub fn Garden.sprout(edit self, seed: Seed, ground: Ground, water: Water) {
  spec takes = old @plants[seed.plot] is none
    and bed(ground, water, seed.plot) is some(place)
    and seed.kind.suits(place)
  claim if takes { @plants[seed.plot]?.kind == seed.kind } else { identical(self, old self) }
  claim every plot in 0..plot_count { plot == seed.plot or @plants[plot] == (old @plants)[plot] }

  // In the ledger's own terms, a new plant is never in midair, or in ground too dry or wet for it.
  claim if old @plants[seed.plot] is none and @plants[seed.plot] is some(plant) {
    (fill, liquid) = (ground.fills[plant.root], water.soil[plant.root])
    fill.is_solid
      and plant.root % columns == seed.plot / 2
      and liquid * 100 >= plant.kind.driest * fill.capacity
      and min(liquid, fill.capacity) * 100 < (plant.kind.wettest + 1) * fill.capacity
  }

  found = bed(ground, water, seed.plot) else return
  if @plants[seed.plot] is none and seed.kind.suits(found) {
    @plants[seed.plot] = Plant { kind: seed.kind, root: found.cell, look: seed.look }
  }
}

// A plant drinks and grows while its bed suits it. Otherwise it gives its water back, and dies.
pub fn Garden.grow(edit self, ground: Ground, edit water: Water) {
  claim if ground.encloses(old water) { ground.encloses(water) }
  claim every plot in 0..plot_count {
    @plants[plot] is none or @plants[plot]?.kind == (old @plants)[plot]?.kind
  }

  for plot in 0..plot_count {
    var plant = @plants[plot] else continue
    plant.live(plot, ground, edit water)
    @plants[plot] = if water.plants[plot] > 0 { plant } else { none }
  }
}

fn Plant.live(edit self, plot: Plot, ground: Ground, edit water: Water) {
  require ground.fills[@root] != :outside  // The lid can't be pulled down as far as the ground.
  claim if ground.encloses(old water) { ground.encloses(water) }

  if ground.surface(plot / 2) != @root {
    water.move_all(:plant(plot), :soil(@root))  // It has been buried or dug up.
    return
  }

  @age += 1
  is_young = @age < @kind.lifespan * steps_a_second * (50 + @look % 100) / 100
  if is_young and bed(ground, water, plot) is some(place) and @kind.suits(place) {
    thirst = min(@kind.grown - water.plants[plot], @kind.grown / steps_to_grow)
    water.move(:soil(@root), :plant(plot), min(thirst, water.soil[@root] / 100))
    breathe(plot, @root - columns, ground, edit water)
    @wilt = max(@wilt - 4, 0)
  } else {
    // A brief soaking or drought does little harm.
    water.move(:plant(plot), :soil(@root), @kind.grown * @wilt / (100 * steps_to_wither))
    @wilt = min(@wilt + 2, 100)
  }
}

// A plant gives off vapor into the cell above its root, unless the glass is there.
fn breathe(plot: Plot, above: Cell, ground: Ground, edit water: Water) {
  if ground.fills[above] != :air { return }
  water.move(:plant(plot), :vapor(above), water.plants[plot] / 600)
}

// Healthy plants that are half grown creep into the plots beside them.
pub fn Garden.runners(self, water: Water, edit rng: random.Rng) -> List<Seed> {
  var seeds = List<Seed>()
  for plot in 0..plot_count {
    if @parent(water, plot) is some(plant) and rng.below(12) == 0 {
      beside = Plot.of(plot + rng.below(5) - 2) else continue
      seeds.push(Seed(plant.kind, beside, edit rng))
    }
  }

  seeds
}

// The plant in a plot, if it's fit to spread.
pub fn Garden.parent(self, water: Water, plot: Plot) -> Plant? {
  plant = try @plants[plot]
  if plant.wilt == 0 and plant.growth(water.plants[plot]) > 0.5 { plant } else { none }
}
