import ./shapes { Shape }

fn settle_fully(edit ground: Ground, edit water: Water) {
  var rng = random.new(1)
  for _ in 0..200 { ground.settle(edit water, edit rng) }
  expect ground.is_at_rest
}

// A jar that's full of soil from this row down.
fn bed(top: Int) -> Ground {
  var ground = Ground(Shape.jar.vessel())
  for cell in top * columns..cell_count { ground.add_grain(cell, :soil) }
  ground
}

test "poured soil falls into a heap, and takes its water along" {
  var ground = Ground(Shape.jar.vessel()), water = Water()
  for row in 30..39 {
    ground.add_grain(grid.cell(32, row), :soil)
    water.pour(:soil(grid.cell(32, row)), 7)
  }

  settle_fully(edit ground, edit water)
  expect ground.fills.count(fill => fill == :soil) == 9
  expect ground.surface(32) == grid.cell(32, 51) and ground.surface(20) is none
  for cell, fill in ground.fills {
    expect water.soil[cell] == (if fill == :soil { 7 } else { 0 })
  }
}

test "nothing can be put outside the glass, or where the lid could reach" {
  var ground = Ground(Shape.flask.vessel())
  ground.add_grain(grid.cell(3, 30), :soil)
  ground.add_grain(grid.cell(32, 15), :soil)
  expect not ground.add_stone(vec2(3, 30), 3) and not ground.add_stone(vec2(-40, 300), 3)
  expect not ground.fills.any(fill => fill.is_solid)
}

test "a stone beds into the soil, sinks when it's undermined, and can be dug out" {
  var ground = bed(42), water = Water()
  expect ground.add_stone(vec2(30.5, 0), 4)
  settle_fully(edit ground, edit water)
  expect ground.stones[0].at.y == 40 and ground.surface(30) == grid.cell(30, 37)

  ground.dig(vec2(30.5, 47), 6)
  settle_fully(edit ground, edit water)
  expect ground.stones[0].at.y > 43

  ground.dig(ground.stones[0].at, 1)
  expect ground.stones.is_empty() and not ground.fills.has(:stone)
}

test "a stone by a bowl's wall slides to the floor when its soil is dug away" {
  var ground = Ground(Shape.bowl.vessel()), water = Water()
  for cell in 40 * columns..cell_count { ground.add_grain(cell, :soil) }
  expect ground.add_stone(vec2(10, 0), 3)
  settle_fully(edit ground, edit water)
  expect ground.stones[0].at.x == 10

  ground.dig(vec2(32, 50), 32)
  settle_fully(edit ground, edit water)
  expect ground.stones[0].at.y == 51
}

test "a stone that's undermined doesn't hang from the grains that it was bedded in" {
  var ground = bed(36), water = Water()
  expect ground.add_stone(vec2(30.5, 0), 5)
  settle_fully(edit ground, edit water)
  expect ground.stones[0].at.y == 34

  ground.dig(vec2(30.5, 57), 20)
  settle_fully(edit ground, edit water)
  expect ground.stones[0].at.y > 43
}
