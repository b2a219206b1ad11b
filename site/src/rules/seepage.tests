import ./shapes { Shape }

// Soil from row 42, over gravel from row 50.
fn layers() -> Ground {
  var ground = Ground(Shape.jar.vessel())
  for cell in 50 * columns..cell_count { ground.add_grain(cell, :gravel) }
  for cell in 42 * columns..cell_count { ground.add_grain(cell, :soil) }
  ground
}

fn soak(ground: Ground, amount: Size, steps: Int) -> Water {
  var water = Water()
  water.pour(:soil(grid.cell(20, 40)), amount)
  for _ in 0..steps { step(ground, edit water) }
  water
}

test "a splash soaks in, and dampens the soil near it the most" {
  water = soak(layers(), 900_000, 200)
  [under, near, far] =
    [20, 24, 50].map(column => water.soil[grid.cell(column, 42)]) else panic("three")
  expect under > near > far and water.soil[grid.cell(20, 41)] == 0
}

test "water that the ground has no room for stands in a level pond" {
  ground = layers()
  water = soak(ground, 80_000_000, 1500)
  for column in 5..59 {
    expect water.soil[grid.cell(column, 40)] > 150_000 and water.soil[grid.cell(column, 37)] == 0
  }

  for cell, fill in ground.fills { expect water.soil[cell] <= fill.capacity }
}
