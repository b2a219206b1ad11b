import shading { vec2 }
import ./ground { Fill }
import ./shapes { Shape }
import ./spores { Spores }
import ./wind { Wind }

// Level ground, whose moisture is twice each column's number, in percent.
fn slope_of_moisture(fill: Fill) -> (Ground, Water) {
  var ground = Ground(Shape.jar.vessel()), water = Water()
  for cell in 42 * columns..grid.cell_count { ground.add_grain(cell, fill) }
  for column in 3..=50 {
    water.pour(:soil(grid.cell(column, 42)), column * fill.capacity / 50)
  }

  (ground, water)
}

// The first and last columns where this kind takes, if it's sown everywhere.
fn range_of(kind: Species, ground: Ground, water: Water) -> (Int, Int)? {
  var garden = Garden()
  for plot in 0..plot_count { garden.sprout(Seed { kind, plot, look: 0 }, ground, water) }
  first = try garden.plants.find_where(plant => plant is not none)
  last = try garden.plants.find_last_where(plant => plant is not none)
  (first / 2, last / 2)
}

test "moss takes the drier soil, ferns the damp, and mushrooms the wet" {
  (ground, water) = slope_of_moisture(:soil)
  expect range_of(:moss, ground, water) == (7, 23)
  expect range_of(:fern, ground, water) == (20, 30)
  expect range_of(:mushroom, ground, water) == (27, 50)
}

test "only moss grows on gravel, and nothing under a pond" {
  (gravel, damp) = slope_of_moisture(:gravel)
  expect range_of(:moss, gravel, damp) == (7, 23) and range_of(:fern, gravel, damp) is none

  (soil, water) = slope_of_moisture(:soil)
  var flooded = copy water
  for column in 40..=50 { flooded.pour(:soil(grid.cell(column, 41)), 160_000) }
  expect range_of(:mushroom, soil, flooded) == (27, 39)
}

test "one fern creeps to both ends of the soil that suits it, and no further" {
  (ground, steady) = slope_of_moisture(:soil)
  var water = copy steady, garden = Garden(), rng = random.new(1)
  for plot in 0..plot_count { water.pour(:plant(plot), 30_000) }
  garden.sprout(Seed { kind: :fern, plot: 50, look: 0 }, ground, water)
  for _ in 0..1000 {
    for seed in garden.runners(water, edit rng) { garden.sprout(seed, ground, water) }
  }

  for plot, plant in garden.plants { expect (plant is not none) == (40 <= plot <= 61) }
}

test "a plant grows by drinking, and gives it all back when the soil dries" {
  (ground, damp) = slope_of_moisture(:soil)
  var water = copy damp, garden = Garden()
  garden.sprout(Seed { kind: :mushroom, plot: 98, look: 99 }, ground, water)
  for _ in 0..150 { garden.grow(ground, edit water) }
  expect water.plants[98] > 17_500 and water.soil[grid.cell(49, 42)] < 80_500

  water.escape(:soil(grid.cell(49, 42)), 100_000)
  for _ in 0..150 { garden.grow(ground, edit water) }
  expect garden.count(:mushroom) == 0 and water.in_plants() == 0
  expect water.soil[grid.cell(49, 42)] > 17_500
}

test "in still air, a spore lands under where it was let go" {
  ground = slope_of_moisture(:soil).0
  var adrift = Spores(), rng = random.new(1), seeds = List<Seed>()
  adrift.release(:fern, vec2(25, 35), edit rng)
  still = Wind()
  for _ in 0..2000 { seeds += adrift.drift(ground, still, edit rng) }
  expect seeds is [seed] and seed.kind == :fern and 47 <= seed.plot <= 52
  expect adrift.all.is_empty()
}
