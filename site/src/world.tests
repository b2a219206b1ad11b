import shading { vec2 }

fn run_for(edit world: World, steps: Int) {
  for _ in 0..steps { world.step() }
}

fn in_window(world: World, place: Vec2) -> Vec2 {
  (place - world.view().top_left) / world.view().size
}

fn hold(edit world: World, tool: Tool, at: Vec2, steps: Int) {
  world.choose(tool)
  world.start_press(in_window(world, world.carriage.stance().to_room(at)))
  run_for(edit world, steps)
  _ = world.end_press()
}

test "a dragged jar shows the room, and settles on the perch where it's let go" {
  var world = World()
  world.start_press(vec2(0.5, 0.5))
  world.drag(vec2(0.6, 0.5))
  run_for(edit world, 60)
  expect world.camera.distance == 1

  world.drag(in_window(world, vec2(390, 50)))
  run_for(edit world, 5)
  _ = world.end_press()
  run_for(edit world, 200)
  expect (world.carriage.stance().foot - vec2(390, 92)).length() < 0.1
  expect world.camera.distance == 0 and world.jar.water.is_shut
}

test "a drag that begins beside the jar leaves it where it is" {
  var world = World()
  world.start_press(vec2(0.05, 0.5))
  world.drag(vec2(0.5, 0.5))
  run_for(edit world, 10)
  expect not world.carriage.is_traveling()
}

test "a tap shakes the dew into beads" {
  var world = World()
  hold(edit world, :hand, vec2(32, 30), 0)
  expect world.jar.water.beads.count(weight => weight > 0) > 20
}

test "tools work where they point, whichever way the jar faces" {
  var world = World()
  if each(false, true) { world.carriage.turn_around() }
  run_for(edit world, 60)
  hold(edit world, :lid, vec2(45, 18), 20)
  expect not world.jar.vessel.contains(vec2(45, 17)) and world.jar.water.is_shut

  hold(edit world, :stone, vec2(14, 28), 60)
  expect world.jar.ground.stones.count(stone => stone.at.x.is_near(14, 0.1)) == 1
  expect not world.jar.water.is_shut
}

test "a tool that misses the jar doesn't break its seal" {
  var world = World()
  hold(edit world, each(Tool.all), each(vec2(-9, 30), vec2(30, 58), vec2(30, 1)), 3)
  expect world.jar.water.is_shut
}

test "a tool that puts something in, or takes it out, opens the lid" {
  var world = World()
  hold(edit world, each(Tool.soil, Tool.gravel, Tool.stone, Tool.dig, Tool.sow), vec2(20, 28), 3)
  expect not world.jar.water.is_shut
}

test "sealing the jar puts the tool down, and stops a measure that's half poured" {
  var world = World()
  world.choose(:dig)
  expect world.run(:pour)
  world.start_press(vec2(0.5, 0.5))
  run_for(edit world, 5)
  expect world.run(:open_or_seal) and world.jar.to_pour == 0

  sealed = world.jar.water.total
  run_for(edit world, 60)
  expect world.tool == :hand and world.jar.water.is_shut and world.jar.water.total == sealed
}
