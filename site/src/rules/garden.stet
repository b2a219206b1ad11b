// The plants, one to a plot. A plant's size is the water that the ledger says it holds.
import json { Json }
import random
import ./grid { Cell, columns }
import ./ground { Ground }
import ./species { Species, bed, may_start }
import ./water { Plot, Water, plot_count }

// Plants change slowly, so `grow` is only called this often, and not at each of a jar's steps.
pub const ticks_a_second = 5

const looks = 100_000
const ticks_to_grow = 22 * ticks_a_second
const ticks_to_wither = 18 * ticks_a_second

// `look` makes each plant's shape its own. `age` is in ticks, and `wilt` is from 0, for a healthy
// plant, to 100.
pub data Plant { kind: Species, root: Cell, look: Int, age: Int = 0, wilt: Int = 0 }

// A try at starting a plant.
pub data Seed { kind: Species, plot: Plot, look: Int }

pub fn Seed.new(kind: Species, plot: Plot, edit rng: random.Rng) -> Seed {
  Seed { kind, plot, look: rng.below(looks) }
}

pub type Garden { pub readonly plants: List<Plant?> where it.size == plot_count }

pub Garden is Json

// A plot only holds water if it has a plant, and no more than that does when it's full-grown.
pub fn Garden.is_sound(self, water: Water) -> Bool {
  for plot, found in @plants {
    if water.plants[plot] > (found?.kind.grown else 0) { return false }
    if found is some(plant) and not plant.is_sound(plot) { return false }
  }

  true
}

// Even the hardiest has withered away long before three times its lifespan.
fn Plant.is_sound(self, plot: Plot) -> Bool {
  @root % columns == plot / 2
    and 0 <= @look < looks
    and 0 <= @age < @kind.lifespan * ticks_a_second * 3
    and 0 <= @wilt <= 100
}

pub fn Garden.new() -> Garden { Garden { plants: List.filled(plot_count, none) } }

pub fn Garden.count(self, kind: Species) -> Int { @plants.count(plant => plant?.kind == kind) }

// From 0 for a seedling to 1 for a plant that's full-grown.
pub fn Plant.growth(self, held: Size) -> F32 { min(F32(held) / F32(@kind.grown), 1) }

// Every plant was there before, or else it stands where its kind may start.
pub spec fn Garden.follows_from(self, before: Garden, ground: Ground, water: Water) -> Bool {
  every plot in 0..plot_count {
    if @plants[plot] is some(plant) {
      plant.is_same_as(before.plants[plot])
        or may_start(plant.kind, plot, plant.root, ground, water)
    }
  }
}

spec fn Plant.is_same_as(self, before: Plant?) -> Bool {
  before is some(was)
    and @kind == was.kind
    and @root == was.root
    and @look == was.look
    and @age >= was.age
}

// Every root is inside the glass, and out of the lid's reach.
pub spec fn Garden.is_rooted_in(self, ground: Ground) -> Bool {
  every found in @plants {
    if found is some(plant) {
      ground.fills[plant.root] != :outside and plant.root >= ground.brim * columns
    }
  }
}

// Every plant starts here, however its seed arrived.
pub fn Garden.sprout(edit self, seed: Seed, ground: Ground, water: Water) {
  spec takes = old @plants[seed.plot] is none
    and any root in 0..grid.cell_count { may_start(seed.kind, seed.plot, root, ground, water) }
  claim if takes { @plants[seed.plot]?.kind == seed.kind } else { identical(self, old self) }
  claim every plot in 0..plot_count { plot == seed.plot or @plants[plot] == (old @plants)[plot] }
  claim @follows_from(old self, ground, water)

  found = bed(ground, water, seed.plot) else return
  if @plants[seed.plot] is none and seed.kind.suits(found) {
    @plants[seed.plot] = Plant { kind: seed.kind, root: found.cell, look: seed.look }
  }
}

// A plant drinks and grows while its bed suits it. Otherwise it gives its water back, and dies.
pub fn Garden.grow(edit self, ground: Ground, edit water: Water) {
  proved require @is_rooted_in(ground)
  claim if ground.encloses(old water) { ground.encloses(water) }
  claim every plot in 0..plot_count {
    if @plants[plot] is some(plant) { plant.is_same_as((old @plants)[plot]) }
  }

  claim water.beads == old water.beads

  for plot in 0..plot_count {
    var plant = @plants[plot] else continue
    plant.live(plot, ground, edit water)
    @plants[plot] = if water.plants[plot] > 0 { plant } else { none }
  }
}

fn Plant.live(edit self, plot: Plot, ground: Ground, edit water: Water) {
  proved require ground.fills[@root] != :outside
  claim if ground.encloses(old water) { ground.encloses(water) }
  claim @is_same_as(old self)
  claim water.beads == old water.beads

  if ground.surface(plot / 2) != @root {
    water.move_all(:plant(plot), :soil(@root))  // It has been buried or dug up.
    return
  }

  @age += 1
  is_young = @age < @kind.lifespan * ticks_a_second * (50 + @look % 100) / 100
  if is_young and bed(ground, water, plot) is some(place) and @kind.suits(place) {
    thirst = min(@kind.grown - water.plants[plot], @kind.grown / ticks_to_grow)
    water.move(:soil(@root), :plant(plot), min(thirst, water.soil[@root] / 100))
    water.move(:plant(plot), :vapor(@root - columns), water.plants[plot] / 600)  // It breathes.
    @wilt = max(@wilt - 4, 0)
  } else {
    // A brief soaking or drought does little harm.
    water.move(:plant(plot), :soil(@root), @kind.grown * @wilt / (100 * ticks_to_wither))
    @wilt = min(@wilt + 2, 100)
  }
}

// Healthy plants that are half grown creep into the plots beside them.
pub fn Garden.runners(self, water: Water, edit rng: random.Rng) -> List<Seed> {
  var seeds = List<Seed>()
  for plot in 0..plot_count {
    if @parent(water, plot) is some(plant) and rng.below(12) == 0 {
      beside = Plot.of(plot + rng.below(5) - 2) else continue
      seeds.push(Seed(plant.kind, beside, edit rng))
    }
  }

  seeds
}

// The plant in a plot, if it's fit to spread.
pub fn Garden.parent(self, water: Water, plot: Plot) -> Plant? {
  plant = try @plants[plot]
  if plant.wilt == 0 and plant.growth(water.plants[plot]) > 0.5 { plant } else { none }
}
