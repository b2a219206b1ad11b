import math { pi }
import shading { direction, mix }
import ./helpers { any_vessel, any_vessel_and_lid, level_ground }
import ./shapes { Shape }

fn settle_fully(edit ground: Ground, edit water: Water) {
  var rng = random.new(1)
  for _ in 0..200 { ground.settle(edit water, edit rng) }
  expect ground.is_at_rest
}

test "poured soil falls into a heap, and takes its water along" {
  var ground = Ground(Shape.jar.vessel()), water = Water()
  for row in 30..39 {
    ground.add_grain(grid.cell(32, row), :soil)
    water.pour(:soil(grid.cell(32, row)), 7)
  }

  settle_fully(edit ground, edit water)
  expect ground.fills.count(fill => fill == :soil) == 9
  expect ground.surface(32) == grid.cell(32, 51) and ground.surface(20) is none
  for cell, fill in ground.fills {
    expect water.soil[cell] == (if fill == :soil { 7 } else { 0 })
  }
}

test "nothing can be put outside the glass, or where the lid could reach" {
  var ground = Ground(Shape.flask.vessel())
  ground.add_grain(grid.cell(3, 30), :soil)
  ground.add_grain(grid.cell(32, 15), :soil)
  expect not ground.add_stone(vec2(3, 30), 3) and not ground.add_stone(vec2(-40, 300), 3)
  expect not ground.fills.any(fill => fill.is_solid)
}

// How far a place is inside the chain of panes, which is the glass that's drawn. It's negative for
// a place that's outside.
fn depth_within(panes: Glass, at: Vec2) -> F32 {
  var nearest: F32 = 99, crossings = 0, from = panes.panes[panes.panes.size - 1].at
  for pane in panes.panes {
    span = pane.at - from
    along = ((at - from).dot(span) / span.length_squared()).clamp(0, 1)
    nearest = min(nearest, (at - from - span * along).length())
    if (from.y < at.y) != (pane.at.y < at.y) and from.x + span.x * (at.y - from.y) / span.y < at.x {
      crossings += 1
    }

    from = pane.at
  }

  if crossings % 2 == 1 { nearest } else { -nearest }
}

test "in any vessel, the cells that are marked as outside are those beyond the panes" (seed: u64) {
  set_time_limit(120s)
  var rng = random.new(seed)
  vessel = any_vessel_and_lid(edit rng)
  panes = Glass(vessel)
  for cell, fill in Ground(vessel).fills {
    // Panes are straight, so they cut the corners of a wall by a little.
    depth = depth_within(panes, grid.center(cell))
    if depth.abs() > 0.3 { expect (fill == :outside) == (depth < 0) }
  }
}

test "a stone beds into the soil, sinks when it's undermined, and can be dug out" {
  var ground = level_ground(Shape.jar.vessel(), 42), water = Water()
  expect ground.add_stone(vec2(30.5, 0), 4)
  settle_fully(edit ground, edit water)
  expect ground.stones[0].at.y == 40 and ground.surface(30) == grid.cell(30, 37)

  ground.dig(vec2(30.5, 47), 6)
  settle_fully(edit ground, edit water)
  expect ground.stones[0].at.y > 43

  ground.dig(ground.stones[0].at, 1)
  expect ground.stones.is_empty() and not ground.fills.has(:stone)
}

test "a stone by a bowl's wall slides to the floor when its soil is dug away" {
  var ground = level_ground(Shape.bowl.vessel(), 40), water = Water()
  expect ground.add_stone(vec2(10, 0), 3)
  settle_fully(edit ground, edit water)
  expect ground.stones[0].at.x == 10

  ground.dig(vec2(32, 50), 32)
  settle_fully(edit ground, edit water)
  expect ground.stones[0].at.y == 51
}

test "a stone that's undermined doesn't hang from the grains that it was bedded in" {
  var ground = level_ground(Shape.jar.vessel(), 36), water = Water()
  expect ground.add_stone(vec2(30.5, 0), 5)
  settle_fully(edit ground, edit water)
  expect ground.stones[0].at.y == 34

  ground.dig(vec2(30.5, 57), 20)
  settle_fully(edit ground, edit water)
  expect ground.stones[0].at.y > 43
}

// Points around the lower half of a stone, this far beyond its edge.
fn underside(stone: Stone, margin: F32) -> List<Vec2> {
  size = vec2(1, stone_height) * stone.radius + margin
  List.filled_by(33, k => stone.at + direction(F32(k) * pi / 32) * size)
}

// Whether a stone reaches the floor, both walls, or glass that's flatter than 30 degrees.
fn is_held_by_glass(stone: Stone, vessel: Vessel) -> Bool {
  var meets_left = false, meets_right = false
  for at in underside(stone, 1) {
    if at.y > F32(grid.floor_row) { return true }
    (is_left, is_right) = (at.x < vessel.left_at(at.y), at.x > vessel.right_at(at.y))
    for y in [at.y - 0.5, at.y, at.y + 0.5] {
      left_run = vessel.left_at(y) - vessel.left_at(y - 1)
      right_run = vessel.right_at(y - 1) - vessel.right_at(y)
      if (is_left and left_run > 1.733) or (is_right and right_run > 1.733) { return true }
    }

    meets_left = meets_left or is_left
    meets_right = meets_right or is_right
  }

  meets_left and meets_right
}

// Whether there'd be anything under a stone without it, since what it holds up can't hold it up.
fn is_held_by_ground(index: Int, ground: Ground) -> Bool {
  var without = copy ground, water = Water()
  stone = without.stones.remove(index)
  without.is_at_rest = false
  settle_fully(edit without, edit water)
  grid.cells_near(stone.at, stone.radius + 1).any(cell => {
    without.fills[cell].is_solid and grid.center(cell).y > stone.at.y
  })
}

test "in any vessel, stones stay inside the glass, and only stop where something holds them" (
  seed: u64,
) {
  set_time_limit(120s)
  var rng = random.new(seed), water = Water()
  vessel = any_vessel(edit rng)
  var ground = Ground(vessel)
  for _ in 0..12 {
    y = 20 + F32(rng.float()) * 33
    at = vec2(mix(vessel.left_at(y), vessel.right_at(y), F32(rng.float())), y)
    match rng.below(4) {
      0 => for cell in grid.cells_near(at, 6) { ground.add_grain(cell, :soil) }
      1 => ground.dig(at, 2.2 + F32(rng.below(3)) * 4)
      else => _ = ground.add_stone(at, 2.5 + F32(rng.float()) * 2.5)
    }

    for _ in 0..rng.below(40) {
      ground.settle(edit water, edit rng)
      for stone in ground.stones {
        expect underside(stone, -0.1)
          .all(edge => { vessel.left_at(edge.y) < edge.x < vessel.right_at(edge.y) })
      }
    }
  }

  settle_fully(edit ground, edit water)
  for index, stone in ground.stones {
    expect is_held_by_glass(stone, vessel) or is_held_by_ground(index, ground)
  }
}
