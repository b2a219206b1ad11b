import random
import shading { vec2 }
import ./helpers { any_vessel_and_lid, lay_level, level_ground }
import ./shapes { Shape }
import ./vessel { Vessel }

// Soil from row 42, over gravel from row 50.
fn layers() -> Ground {
  var ground = level_ground(Shape.jar.vessel(), 50, grain: :gravel)
  lay_level(edit ground, 42)
  ground
}

fn soak(ground: Ground, amount: Size, steps: Int) -> Water {
  var water = Water()
  water.pour(:soil(grid.cell(20, 40)), amount)
  for _ in 0..steps { step(ground, edit water) }
  water
}

test "a splash soaks in, and dampens the soil near it the most" {
  water = soak(layers(), 900_000, 200)
  [under, near, far] =
    [20, 24, 50].map(column => water.soil[grid.cell(column, 42)]) else panic("three")
  expect under > near > far and water.soil[grid.cell(20, 41)] == 0
}

test "water that the ground has no room for stands in a level pond" {
  ground = layers()
  water = soak(ground, 80_000_000, 1500)
  for column in 5..59 {
    expect water.soil[grid.cell(column, 40)] > 150_000 and water.soil[grid.cell(column, 37)] == 0
  }

  for cell, fill in ground.fills { expect water.soil[cell] <= fill.capacity }
}

test "water that's forced into sodden soil under a shoulder comes up in the middle" {
  ground = level_ground(Shape.flask.vessel(), 36)
  var water = Water()
  for cell, fill in ground.fills {
    if fill == :soil { water.pour(:soil(cell), fill.capacity) }
  }

  for cell in 40 * columns..41 * columns {
    if ground.fills[cell] == :soil and ground.fills[cell - columns] == :outside {
      water.pour(:soil(cell), 2_000_000)
    }
  }

  for _ in 0..400 { step(ground, edit water) }
  for cell, fill in ground.fills { expect water.soil[cell] <= fill.capacity }
  expect water.soil[grid.cell(32, 35)] > 0
}

// Puts a few cells' worth of water wherever there's glass both above and below.
fn expect_cracks_to_drain(vessel: Vessel) {
  ground = Ground(vessel)
  var water = Water()
  for cell in columns..cell_count - columns {
    (above, below) = (ground.fills[cell - columns], ground.fills[cell + columns])
    if ground.fills[cell] == :air and above == :outside and below == :outside {
      water.pour(:soil(cell), 500_000)
    }
  }

  // When a pond is leveled, one cell gets the odd units that can't be shared out.
  for _ in 0..200 { step(ground, edit water) }
  for cell, fill in ground.fills { expect water.soil[cell] < fill.capacity + columns }
}

test "a crack between a dipped lid and a sloping wall holds no more than it has room for" {
  var funnel =
    Vessel.from_sketch([vec2(0, 0), vec2(22, 22), vec2(38, 22), vec2(60, 0)]) else panic("refused")
  hand = vec2(each(10, 14, 18, 50), 50)
  for _ in 0..50 { funnel.pull_lid(hand) }
  expect_cracks_to_drain(funnel)
}

test "no crack in any vessel holds more than it has room for" (seed: u64) {
  set_time_limit(120s)
  var rng = random.new(seed)
  expect_cracks_to_drain(any_vessel_and_lid(edit rng))
}
