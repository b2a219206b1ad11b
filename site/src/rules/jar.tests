import shading { mix }
import ./ground { Stone, stone_height }
import ./helpers {
  any_vessel, any_vessel_and_lid, expect_drips_within_glass, has_trapped_vapor, lay_level, on_sill,
  run_seconds, run_steps, under_lamp,
}
import ./nursery { planted_jar }
import ./room { Perch }
import ./shapes { Shape }
import ./tally { Tally }

const day = 160

// An empty vessel, with level soil up to this many cells above its floor.
fn filled(vessel: Vessel, depth: Int) -> Jar {
  var jar = Jar.empty(vessel)
  lay_level(edit jar.ground, grid.floor_row - depth)
  jar
}

fn hold_soil(edit jar: Jar, at: Vec2, seconds: Int) {
  for _ in 0..seconds * steps_a_second {
    jar.add_grains(at, :soil)
    run_steps(edit jar, 1)
  }
}

fn finish_pouring(edit jar: Jar) {
  while jar.to_pour > 0 { run_steps(edit jar, 1) }
}

fn water_and_seal(edit jar: Jar) {
  expect jar.add_measure()
  finish_pouring(edit jar)
  jar.set_lid(true)
}

// A sealed jar of level soil with one measure of water, and nothing planted.
fn bare_jar() -> Jar {
  var jar = filled(Shape.jar.vessel(), 9)
  water_and_seal(edit jar)
  jar
}

// ## The weather

fn water_under(jar: Jar, from: Int, to: Int) -> Int {
  var sum = 0
  for cell, liquid in jar.water.soil {
    if from <= cell % columns < to { sum += liquid }
  }

  sum
}

fn growing(jar: Jar, kind: Species, from: Int, to: Int) -> Int {
  jar.garden.plants[from * 2..to * 2].count(plant => plant?.kind == kind)
}

test "the side that's turned to the window gets the rain" {
  var ahead = bare_jar(), turned = bare_jar()
  run_seconds(edit ahead, 240)
  run_seconds(edit turned, 240, stance: Stance { ..on_sill, facing: -1 })
  expect water_under(ahead, 0, 16) > water_under(ahead, 48, 64) * 5 / 4
  expect water_under(turned, 48, 64) > water_under(turned, 0, 16) * 5 / 4
}

test "mushrooms come up under a dip in the lid, and moss away from it" {
  (dip, away) = each((20, 44), (44, 20))
  var jar = bare_jar()
  for _ in 0..20 { jar.pull_lid(vec2(F32(dip), 21)) }
  run_seconds(edit jar, 280, stance: under_lamp)
  expect growing(jar, :mushroom, dip - 3, dip + 3) >= 4
  expect growing(jar, :fern, dip - 10, dip + 10) >= 4
  expect growing(jar, :moss, away - 3, away + 3) >= 8
}

test "spores that are sown come up under the hand, and plants creep into patches" {
  var jar = bare_jar()
  run_seconds(edit jar, 10, stance: under_lamp)
  jar.garden = Garden()
  for _ in 0..30 { jar.sow(vec2(32, 42)) }
  jar.set_lid(true)
  run_seconds(edit jar, 2, stance: under_lamp)
  expect jar.garden.plants[56..72].count(plant => plant is not none) >= 6

  // The spores that sleep in the soil come up one here and one there, and would make few pairs.
  run_seconds(edit jar, 60, stance: under_lamp)
  var pairs = 0
  for plot in 1..jar.garden.plants.size {
    if jar.garden.plants[plot - 1] is not none and jar.garden.plants[plot] is not none {
      pairs += 1
    }
  }

  expect pairs >= 18
}

test "the first jar still has weather, and all three plants, after five days" {
  set_time_limit(120s)
  var jar = planted_jar()
  run_seconds(edit jar, 880)
  for kind in Species.all { expect jar.garden.count(kind) >= 5 }
  expect jar.water.beads.any(weight => weight > 0)
  expect Tally(jar.water).total == 3748 and water_outside(jar) == 0
}

test "no air in the first jar holds more vapor than its warmest ground could give it" {
  var jar = planted_jar()
  run_seconds(edit jar, 40, stance: each(on_sill, under_lamp))
  expect F32(jar.water.vapor.max() else 0) < vapor.saturation(jar.heat.cells.max() else 0)
}

fn water_outside(jar: Jar) -> Int {
  var sum = 0
  for cell in 0..cell_count {
    if jar.vessel.contains(grid.center(cell)) { continue }
    sum += jar.water.vapor[cell] + jar.water.soil[cell]
  }

  sum
}

fn expect_to_keep_its_water(edit jar: Jar, days: Int) {
  sealed = jar.water.total
  for _ in 0..days {
    run_seconds(edit jar, day)
    expect water_outside(jar) == 0 and jar.water.total == sealed
  }

  expect jar.water.in_air() < 60 * units_per_ml
}

test "a flask with soil heaped against its shoulders keeps its water for fifteen days" {
  set_time_limit(300s)
  var jar = Jar.empty(Shape.flask.vessel())
  hold_soil(edit jar, vec2(32, 16), 8)
  water_and_seal(edit jar)
  expect_to_keep_its_water(edit jar, 15)
}

test "an hourglass keeps its water for fifteen days" {
  set_time_limit(300s)
  sketch = [vec2(-28, 0), vec2(-6, 20), vec2(-28, 42), vec2(28, 42), vec2(6, 20), vec2(28, 0)]
  var jar = Jar.empty(Vessel.from_sketch(sketch) else panic("refused"))
  hold_soil(edit jar, vec2(32, 24), 4)
  water_and_seal(edit jar)
  expect_to_keep_its_water(edit jar, 15)
}

test "a jar that's filled to its shoulders keeps its water for five days" {
  set_time_limit(120s)
  var jar = filled(Shape.jar.vessel(), 26)
  water_and_seal(edit jar)
  expect_to_keep_its_water(edit jar, 5)
}

test "plants in the gaps under a flat shoulder don't fill them with vapor" {
  left = [vec2(-6, 0), vec2(-6, 30), vec2(-28, 42), vec2(-28, 44)]
  sketch = left + left.reversed().map(point => point * vec2(-1, 1))
  var jar = Jar.empty(Vessel.from_sketch(sketch) else panic("refused"))
  hold_soil(edit jar, vec2(32, 16), 3)
  water_and_seal(edit jar)
  expect_to_keep_its_water(edit jar, 2)
  expect not has_trapped_vapor(jar)
}

test "in any vessel, however it's filled, all the water stays part of the weather" (seed: u64) {
  set_time_limit(300s)
  var rng = random.new(seed)
  var jar = filled(any_vessel(edit rng), rng.below(20))
  for _ in 0..rng.below(4) {
    hold_soil(edit jar, vec2(F32(27 + rng.below(10)), F32(20 + rng.below(30))), 1 + rng.below(3))
  }

  water_and_seal(edit jar)
  run_seconds(edit jar, day)
  expect water_outside(jar) == 0 and not has_trapped_vapor(jar)
}

test "an open flask loses water, and its total shows all of the loss" {
  set_time_limit(120s)
  var jar = Jar.empty(Shape.flask.vessel())
  hold_soil(edit jar, vec2(32, 16), 8)
  water_and_seal(edit jar)
  poured = jar.water.total
  jar.set_lid(false)
  run_seconds(edit jar, day)
  expect water_outside(jar) == 0 and jar.water.total < poured
}

test "a measure goes in whole, and a full jar refuses another" {
  var jar = Jar.empty(Shape.flask.vessel())
  expect jar.add_measure()
  run_steps(edit jar, 92)
  expect jar.water.total == 110 * units_per_ml and jar.to_pour == 0

  var measures = 1
  while jar.add_measure() { measures += 1 }
  expect 15 < measures < 30
}

test "a dry goblet with a stone in its stem takes a measure" {
  left = [vec2(-30, 0), vec2(-30, 6), vec2(-5, 7), vec2(-5, 20)]
  sketch = left + left.reversed().map(point => point * vec2(-1, 1))
  var jar = Jar.empty(Vessel.from_sketch(sketch) else panic("refused"))
  expect jar.add_stone(vec2(32, 45))
  run_seconds(edit jar, 1)
  hold_soil(edit jar, vec2(32, 44), 2)
  water_and_seal(edit jar)
  expect jar.water.total > 50 * units_per_ml
}

// A full cell may also have a drip that has only just landed.
fn expect_water_to_fit(jar: Jar) {
  for cell, fill in jar.ground.fills { expect jar.water.soil[cell] < fill.capacity + 100_000 }
  expect jar.water.soil[..jar.vessel.rim * columns].sum() == 0
}

test "soil that's poured into a full flask makes it overflow" {
  var jar = Jar.empty(Shape.flask.vessel())
  while jar.add_measure() {}
  finish_pouring(edit jar)
  hold_soil(edit jar, vec2(32, 16), 6)
  run_seconds(edit jar, 10)
  expect_water_to_fit(jar)
  expect jar.water.soil[grid.cell(32, jar.vessel.rim + 1)] > 150_000
}

test "however an open vessel is overfilled, it keeps only what fits under its rim" (seed: u64) {
  set_time_limit(300s)
  var rng = random.new(seed)
  var jar = Jar.empty(any_vessel_and_lid(edit rng))
  grain = if rng.below(2) == 0 { Fill.soil } else { :gravel }
  for cell in jar.vessel.brim() * columns..cell_count {
    jar.water.pour(:soil(cell), jar.ground.fills[cell].capacity)
  }

  lay_level(edit jar.ground, jar.vessel.brim() + rng.below(10), grain: grain)
  run_seconds(edit jar, 20)
  expect_water_to_fit(jar)
}

test "a lid that's pulled down past falling drips doesn't leave them above it" {
  var jar = Jar.empty(Shape.jar.vessel())
  expect jar.add_measure()
  run_steps(edit jar, 20)
  for _ in 0..10 { jar.pull_lid(vec2(32, 30)) }
  for id, weight in jar.water.drips {
    expect weight == 0 or jar.vessel.contains(jar.drips.all[id].at)
  }
}

// ## Mist

// The drips are checked after each step.
fn watch_steps(edit jar: Jar, steps: Int) {
  for _ in 0..steps {
    run_steps(edit jar, 1)
    expect_drips_within_glass(jar.vessel, jar.drips, jar.water)
  }
}

test "in any sealed vessel, each mist adds exactly 10 ml, and a second later it's sealed again" (
  seed: u64,
) {
  set_time_limit(120s)
  var rng = random.new(seed)
  var jar = filled(any_vessel_and_lid(edit rng), rng.below(8))
  jar.set_lid(true)
  presses = 1 + rng.below(4)
  for _ in 0..presses {
    watch_steps(edit jar, rng.below(60))
    expect jar.add_mist() and not jar.water.is_shut
  }

  watch_steps(edit jar, 60)
  expect jar.water.is_shut and jar.water.total == presses * 10 * units_per_ml
  watch_steps(edit jar, 60)

  // Beads may still be dripping from a ledge that caught the mist.
  for id, weight in jar.water.drips { expect weight == 0 or not jar.drips.all[id].is_mist }
}

test "none of a sealed jar's vapor escapes while it's misted" {
  var jar = planted_jar()
  expect jar.add_mist()
  watch_steps(edit jar, 60)
  expect jar.water.is_shut and jar.water.total == planted_jar().water.total + 10 * units_per_ml
}

test "a mist doesn't wait for a measure, and leaves an open jar open" {
  var jar = Jar.empty(Shape.jar.vessel())
  expect jar.add_measure() and jar.add_mist()
  watch_steps(edit jar, 60)
  expect jar.to_pour > 0 and not jar.mist.is_on() and not jar.water.is_shut
  expect jar.water.total + jar.to_pour == 160 * units_per_ml
}

test "in the tallest jar, every drip of a long mist and a measure lands before it's used again" {
  var jar = Jar.empty(Shape.flask.vessel())
  for _ in 0..20 { jar.pull_lid(vec2(32, 0)) }
  for _ in 0..3 { expect jar.add_measure() }
  for _ in 0..10 {
    expect jar.add_mist()
    watch_steps(edit jar, 20)
    expect jar.water.drips.all(weight => weight <= poured_drip)
  }
}

test "five presses at once go into an open jar within a second" {
  var jar = Jar.empty(Shape.jar.vessel())
  for _ in 0..5 { expect jar.add_mist() }
  watch_steps(edit jar, 60)
  expect not jar.mist.is_on() and jar.water.total == 50 * units_per_ml
}

// Drying takes far less than a milliliter at each step, and a spill takes more.
fn expect_no_spill(edit jar: Jar, steps: Int) {
  for _ in 0..steps {
    before = jar.water.total + jar.to_pour + jar.mist.left
    run_steps(edit jar, 1)
    expect before - (jar.water.total + jar.to_pour + jar.mist.left) < units_per_ml / 20
  }
}

fn expect_mists_not_to_spill(edit jar: Jar) {
  while jar.mist.is_on() or jar.water.drips.sum() > 0 { expect_no_spill(edit jar, 1) }
}

test "an open jar that's given all the mist it can take at once spills none of it" {
  var jar = Jar.empty(each(Shape.all).vessel())
  while jar.add_mist() {}
  expect_mists_not_to_spill(edit jar)
}

// A ledge just under the rim can overflow in a much longer shower, whether that's Mist or Water.
test "no open vessel spills any of five presses at once" (seed: u64) {
  set_time_limit(300s)
  var rng = random.new(seed)
  var jar = filled(any_vessel(edit rng), rng.below(8))
  for _ in 0..5 { expect jar.add_mist() }
  expect_mists_not_to_spill(edit jar)
}

test "while a measure waits at the brim, Water and Mist are refused, until that has soaked in" {
  vessel = each(Shape.all).vessel()
  var jar = filled(vessel, grid.floor_row - vessel.brim())
  expect jar.add_measure()
  expect_no_spill(edit jar, 5 * steps_a_second)
  while jar.to_pour > 0 {
    expect not jar.add_measure() and not jar.add_mist()
    expect jar.water.soil[grid.cell(32, vessel.brim() - 2)] < 160_000
    expect_no_spill(edit jar, 1)
  }

  expect_no_spill(edit jar, 5 * steps_a_second)
  expect jar.add_mist() and jar.add_measure()
}

test "none of a measure goes in while water is well over the brim, and it goes on once that falls" {
  var jar = Jar.empty(Shape.flask.vessel())
  expect jar.add_measure()
  for cell in (jar.vessel.brim() - 1) * columns..cell_count {
    jar.water.pour(:soil(cell), jar.ground.fills[cell].capacity)
  }

  // The air is dry, so the level soon falls.
  while jar.water.soil[grid.cell(32, jar.vessel.brim() - 1)] > 100_000 {
    expect jar.to_pour == 110 * units_per_ml
    expect_no_spill(edit jar, 1)
  }

  expect_no_spill(edit jar, steps_a_second)
  expect jar.to_pour < 110 * units_per_ml
}

type Lid = domed | funnel | sunken

// A ready-made vessel, whose ground is often right up to the brim.
fn any_deep_jar(shape: Shape, lid: Lid, edit rng: random.Rng) -> Jar {
  vessel = shape.vessel()
  var jar = filled(vessel, grid.floor_row - vessel.brim() - rng.below(1 + rng.below(16)))
  for _ in 0..rng.below(4) { _ = jar.add_stone(any_place_in(vessel, edit rng)) }
  hold_soil(edit jar, vec2(F32(24 + rng.below(16)), F32(vessel.brim())), rng.below(2))
  (first, last) = if lid == :sunken { (2, 62) } else { (24 + rng.below(16), 0) }
  for x in first..=max(first, last) {
    for _ in 0..8 {
      jar.pull_lid(vec2(F32(x), if lid == :domed { 0 } else { 50 }))
    }
  }

  jar
}

test "Water and Mist never make a ready-made vessel spill, whatever its ground and its lid" (
  shape: Shape,
  lid: Lid,
  seed: u64,
) {
  set_time_limit(300s)
  var rng = random.new(seed)
  var jar = any_deep_jar(shape, lid, edit rng)
  for _ in 0..4 {
    if jar.to_pour == 0 and rng.below(3) == 0 { jar.set_lid(true) }

    // A key that's held down presses at every other step.
    (pause, mists_in_ten) = ([2, 6, 12][rng.below(3)], [0, 9, 10][rng.below(3)])
    for _ in 0..rng.below(180 / pause) {
      _ = if rng.below(10) < mists_in_ten { jar.add_mist() } else { jar.add_measure() }
      expect_no_spill(edit jar, pause)
    }

    expect_no_spill(edit jar, rng.below(300))
  }
}

test "Seal stops a mist, whether the jar was open or sealed" {
  var jar = planted_jar()
  jar.set_lid(each(false, true))
  expect jar.add_mist()
  watch_steps(edit jar, 10)
  jar.set_lid(true)
  sealed = jar.water.total
  jar.set_lid(false)
  watch_steps(edit jar, 60)
  expect sealed < planted_jar().water.total + 5 * units_per_ml
  expect jar.water.total <= sealed and not jar.water.is_shut
}

test "Mist and Water are refused together, and each counts what the other has yet to put in" {
  var jar = Jar.empty(Shape.flask.vessel())
  for _ in 0..each(0, 1, 15) { expect jar.add_measure() }
  var has_room = true
  while has_room {
    var watered = copy jar
    has_room = jar.add_mist()
    expect watered.add_measure() == has_room
  }

  // The flask has room for 2358.4 ml under its brim.
  expect jar.to_pour + jar.mist.left == 2350 * units_per_ml
  jar = Jar.empty(Shape.flask.vessel())
  while jar.add_measure() {}
  expect jar.to_pour == 2350 * units_per_ml and not jar.add_mist() and not jar.mist.is_on()
}

test "four mists take the first jar to nearly 60 mushrooms by the fifth day, and spare its ferns" {
  set_time_limit(120s)
  var jar = planted_jar()
  for _ in 0..4 { expect jar.add_mist() }
  watch_steps(edit jar, 60)
  run_seconds(edit jar, 4 * day)
  expect jar.garden.count(:mushroom) > 50 and jar.garden.count(:fern) > 20
}

// ## Stones

// Drops a stone in an empty vessel, this far right of its middle and above its floor, and returns
// it ten seconds later.
fn dropped_stone(shape: Shape, right: F32, up: F32) -> Stone {
  var jar = Jar.empty(shape.vessel())
  expect jar.add_stone(vec2(F32(grid.middle_column) + right, F32(grid.floor_row) - up))
  run_seconds(edit jar, 10)
  [stone] = jar.ground.stones else panic("it didn't fit")
  expect is_clear_of_glass(stone, jar.vessel)
  stone
}

fn lies_on_floor(stone: Stone) -> Bool {
  not stone.is_falling and (stone.at.y + stone.radius * stone_height).is_near(53, 0.6)
}

test "a stone that's dropped by the wall of a bowl or a globe slides down to the floor" {
  (shape, up) = each((Shape.bowl, F32(23)), (Shape.globe, F32(25)))
  expect lies_on_floor(dropped_stone(shape, each(-23, 23), up))
}

test "in a bowl, a press just inside either wall drops one stone, which slides to the floor" {
  (inside, is_left) = (each(F32(1), F32(2), F32(3)), each(true, false))
  vessel = Shape.bowl.vessel()
  x = if is_left { vessel.left_at(37) + inside } else { vessel.right_at(37) - inside }

  // Each seed gives a stone of another size.
  for seed in 0..40 {
    var jar = Jar { ..Jar.empty(vessel), rng: random.new(seed) }
    expect jar.add_stone(vec2(x, 37))
    run_steps(edit jar, 60)
    expect jar.ground.stones is [stone] and lies_on_floor(stone)
  }
}

// Anywhere in the vessel, and as often within a cell or two of a wall as not.
fn any_place_in(vessel: Vessel, edit rng: random.Rng) -> Vec2 {
  loop {
    (y, gap) = (F32(rng.float()) * 53, F32(rng.float()) * 2)
    (left, right) = (vessel.left_at(y), vessel.right_at(y))
    x = [left + gap, right - gap, mix(left, right, gap / 2), mix(left, right, gap / 2)][rng.below(
      4
    )]
    if vessel.contains(vec2(x, y)) { return vec2(x, y) }
  }
}

test "in any vessel, a press in the air drops one stone, and one in the ground does nothing" (
  seed: u64,
) {
  var rng = random.new(seed)
  vessel = any_vessel_and_lid(edit rng)

  // The smallest stone needs four rows under the brim.
  depth = rng.below(grid.floor_row - vessel.brim() - 3)
  var sealed = filled(vessel, depth)
  sealed.set_lid(true)
  for k in 0..20 {
    at = any_place_in(vessel, edit rng)
    var jar = Jar { ..sealed, rng: random.new(k) }
    is_in_air = at.y < F32(grid.floor_row - depth)
    expect jar.add_stone(at) == is_in_air
    if is_in_air {
      expect jar.ground.stones is [stone] and is_clear_of_glass(stone, vessel)
      expect not jar.water.is_shut
    } else {
      expect jar.ground.stones.is_empty() and jar.water.is_shut
    }
  }
}

test "a stone isn't nudged through the ground, into a hollow beneath it" {
  var jar = filled(Shape.jar.vessel(), 33)
  jar.ground.dig(vec2(32, 26), 3)
  expect not jar.add_stone(vec2(32, 16)) and jar.add_stone(vec2(32, 26))
}

fn is_clear_of_glass(stone: Stone, vessel: Vessel) -> Bool {
  grid.cells_near(stone.at, stone.radius)
    .all(cell => vessel.contains(grid.center(cell)) or not stone.covers(grid.center(cell)))
}

test "a stone is only nudged, so its edge starts within two cells of the hand" (
  shape: Shape,
  seed: u64,
) {
  var rng = random.new(seed)
  var jar = Jar { ..Jar.empty(shape.vessel()), rng }
  at = any_place_in(jar.vessel, edit rng)
  expect jar.add_stone(at)
  [stone] = jar.ground.stones else panic("it didn't fit")

  // A stone starts under the brim, however high the hand is.
  hand = vec2(at.x, max(at.y, F32(jar.vessel.brim()) + stone.radius))
  expect (stone.at - hand).length() < stone.radius + 2
}

test "a stone that meets no wall falls straight to the floor" {
  stone = dropped_stone(:jar, 0, 30)
  expect lies_on_floor(stone) and stone.at.x == 32
}

// ## Any deeds

type Spot = Int where -4 <= it < 68

type Deed =
  | wait(Perch)
  | pull(Spot, Spot)
  | tap
  | shut
  | pour
  | mist
  | soil(Spot, Spot)
  | stone(Spot, Spot)
  | dig(Spot, Spot)
  | sow(Spot, Spot)

test "whatever is done, water stays inside the glass, and is kept while the lid is shut" (
  deeds: List<Deed>,
) {
  set_time_limit(120s)
  var jar = planted_jar()
  for deed in deeds {
    (was_shut, before) = (jar.water.is_shut, jar.water.total)
    match deed {
      :wait(perch) => run_seconds(edit jar, 2, stance: Stance { foot: perch.spot(vec2(0, 0)) })
      :pull(x, y) => for _ in 0..4 { jar.pull_lid(vec2(F32(x), F32(y))) }
      :tap => jar.tap()
      :shut => jar.set_lid(true)
      :pour => _ = jar.add_measure()
      :mist => _ = jar.add_mist()
      :soil(x, y) => jar.add_grains(vec2(F32(x), F32(y)), :soil)
      :stone(x, y) => _ = jar.add_stone(vec2(F32(x), F32(y)))
      :dig(x, y) => jar.dig(vec2(F32(x), F32(y)))
      :sow(x, y) => jar.sow(vec2(F32(x), F32(y)))
    }

    if was_shut and jar.water.is_shut { expect jar.water.total == before }
    for cell, fill in jar.ground.fills {
      if fill == :outside { expect jar.water.vapor[cell] + jar.water.soil[cell] == 0 }
    }

    expect_drips_within_glass(jar.vessel, jar.drips, jar.water)
  }
}
