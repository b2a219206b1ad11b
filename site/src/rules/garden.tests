import shading { vec2 }
import ./grid { middle_column }
import ./ground { Fill }
import ./helpers { any_vessel_and_lid, level_ground, plants_under_glass, run_seconds }
import ./jar { Jar, SavedJar }
import ./shapes { Shape }
import ./spores { Spores }
import ./vessel { Vessel }
import ./wind { Wind }

// Level ground, whose moisture is twice each column's number, in percent.
fn slope_of_moisture(fill: Fill) -> (Ground, Water) {
  ground = level_ground(Shape.jar.vessel(), 42, grain: fill)
  var water = Water()
  for column in 3..=50 {
    water.pour(:soil(grid.cell(column, 42)), column * fill.capacity / 50)
  }

  (ground, water)
}

// The first and last columns where this kind takes, if it's sown everywhere.
fn range_of(kind: Species, ground: Ground, water: Water) -> (Int, Int)? {
  var garden = Garden()
  for plot in 0..plot_count { garden.sprout(Seed { kind, plot, look: 0 }, ground, water) }
  first = try garden.plants.find_where(plant => plant is not none)
  last = try garden.plants.find_last_where(plant => plant is not none)
  (first / 2, last / 2)
}

test "moss takes the drier soil, ferns the damp, and mushrooms the wet" {
  (ground, water) = slope_of_moisture(:soil)
  expect range_of(:moss, ground, water) == (7, 23)
  expect range_of(:fern, ground, water) == (20, 30)
  expect range_of(:mushroom, ground, water) == (27, 50)
}

test "only moss grows on gravel, and nothing under a pond" {
  (gravel, damp) = slope_of_moisture(:gravel)
  expect range_of(:moss, gravel, damp) == (7, 23) and range_of(:fern, gravel, damp) is none

  (soil, water) = slope_of_moisture(:soil)
  var flooded = copy water
  for column in 40..=50 { flooded.pour(:soil(grid.cell(column, 41)), 160_000) }
  expect range_of(:mushroom, soil, flooded) == (27, 39)
}

test "one fern creeps to both ends of the soil that suits it, and no further" {
  (ground, steady) = slope_of_moisture(:soil)
  var water = copy steady, garden = Garden(), rng = random.new(1)
  for plot in 0..plot_count { water.pour(:plant(plot), 30_000) }
  garden.sprout(Seed { kind: :fern, plot: 50, look: 0 }, ground, water)
  for _ in 0..1000 {
    for seed in garden.runners(water, edit rng) { garden.sprout(seed, ground, water) }
  }

  for plot, plant in garden.plants { expect (plant is not none) == (40 <= plot <= 61) }
}

test "a plant grows by drinking, and gives it all back when the soil dries" {
  (ground, damp) = slope_of_moisture(:soil)
  var water = copy damp, garden = Garden()
  garden.sprout(Seed { kind: :mushroom, plot: 98, look: 99 }, ground, water)
  for _ in 0..150 { garden.grow(ground, edit water) }
  expect water.plants[98] > 17_500 and water.soil[grid.cell(49, 42)] < 80_500

  water.escape(:soil(grid.cell(49, 42)), 100_000)
  for _ in 0..150 { garden.grow(ground, edit water) }
  expect garden.count(:mushroom) == 0 and water.in_plants() == 0
  expect water.soil[grid.cell(49, 42)] > 17_500
}

test "in still air, a spore lands under where it was let go" {
  ground = slope_of_moisture(:soil).0
  var adrift = Spores(), rng = random.new(1), seeds = List<Seed>()
  adrift.release(:fern, vec2(25, 35), edit rng)
  still = Wind()
  for _ in 0..2000 { seeds += adrift.drift(ground, still, edit rng) }
  expect seeds is [seed] and seed.kind == :fern and 47 <= seed.plot <= 52
  expect adrift.all.is_empty()
}

// ## Open air

// Heaps of soil, which may lie against the glass or shut off a gap under it.
fn any_heaps(vessel: Vessel, edit rng: random.Rng) -> Ground {
  var ground = Ground(vessel), water = Water()
  for _ in 0..1 + rng.below(3) {
    spout = grid.cells_near(vec2(F32(22 + rng.below(20)), F32(vessel.brim() + 2)), 3)
    for _ in 0..rng.below(90) {
      for cell in spout { ground.add_grain(cell, :soil) }
      ground.settle(edit water, edit rng)
    }
  }

  for _ in 0..60 { ground.settle(edit water, edit rng) }
  ground
}

// The cells of air that can be reached from the mouth.
fn reached(ground: Ground) -> Set<Int> {
  var found = Set<Int>(), to_visit: List<Int> = [(ground.brim - 1) * columns + middle_column]
  while to_visit.pop() is some(cell) {
    if found.has(cell) or ground.fills[cell] != :air { continue }
    _ = found.add(cell)
    to_visit.extend([cell - 1, cell + 1, cell - columns, cell + columns])
  }

  found
}

// Wet soil, and a pond from row `level` down. Gaps that the pond can't reach keep their air.
fn flooded(ground: Ground, level: Int) -> Water {
  var water = Water()
  open = reached(ground)
  for cell, fill in ground.fills {
    if fill == :soil or (open.has(cell) and cell / columns >= level) {
      water.pour(:soil(cell), fill.capacity)
    }
  }

  water
}

// Whether a root has open air. It gives none for a gap that's beside the pond, and not under it.
fn has_open_air(root: Cell, ground: Ground, water: Water, level: Int) -> Bool? {
  above = root - columns
  if ground.fills[above] == :outside { return false }
  if above / columns < level { return true }
  is_wet = [above, above - columns - 1, above - columns + 1].any(
    cell => ground.fills[cell] == :air and water.soil[cell] > 0
  )
  is_all_under = not ground.fills[..(level + 1) * columns].has(:soil)
  if is_wet or is_all_under { false } else { none }
}

// A full-grown mushroom on the top of the ground in every plot, whatever is above it.
fn overgrown(ground: Ground, edit water: Water) -> Garden {
  var garden = Garden()
  for plot in 0..plot_count {
    root = ground.surface(plot / 2) else continue
    garden.plants[plot] = Plant { kind: :mushroom, root, look: 99 }
    water.pour(:plant(plot), Species.mushroom.grown)
  }

  garden
}

test "in any vessel, at any depth of flood, plants start and last just where they have open air" (
  seed: u64,
  shape: Shape?,
) {
  set_time_limit(300s)
  var rng = random.new(seed)
  ground = any_heaps(shape?.vessel() else any_vessel_and_lid(edit rng), edit rng)
  level = ground.brim - 1 + rng.below(grid.rows - ground.brim)
  water = flooded(ground, level)

  var sown = Garden(), later = copy water
  for plot in 0..plot_count {
    sown.sprout(Seed { kind: :mushroom, plot, look: 0 }, ground, water)
  }

  var grown = overgrown(ground, edit later)
  for _ in 0..30 * ticks_a_second { grown.grow(ground, edit later) }

  for plot in 0..plot_count {
    root = ground.surface(plot / 2) else continue
    has_started = sown.plants[plot] is not none
    expect has_started == (has_open_air(root, ground, water, level) else has_started)
    expect has_started == (grown.plants[plot] is not none)
  }
}

test "an older save with plants under glass opens with all its water, and they soon wither" {
  ground = level_ground(Shape.flask.vessel(), 30)
  var water = flooded(ground, grid.rows)
  garden = overgrown(ground, edit water)
  water.set_lid(true)
  saved = SavedJar { ..Jar.empty(Shape.flask.vessel()).saved(), fills: ground.fills, water, garden }

  var opened = Jar.restore(saved) else panic("it was refused")
  expect plants_under_glass(opened) > 30

  // None is old enough to die of age by then.
  run_seconds(edit opened, 60)
  expect plants_under_glass(opened) == 0 and opened.garden.count(:mushroom) > 30
  expect opened.water.is_shut and opened.water.total == water.total
}
