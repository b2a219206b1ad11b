import codec
import random
import sha256 { sha256 }
import shading { mix }
import ./draw/drops
import ./draw/mist
import ./report { Report }
import ./rules/grid { columns }
import ./rules/helpers {
  any_vessel, any_vessel_and_lid, expect_drips_within_glass, expect_same_jar, has_trapped_vapor,
  plants_under_glass,
}
import ./rules/shapes { Shape }
import ./rules/vessel { Vessel }
import ./rules/water { pane_count, units_per_ml }

// ## Helpers, of which saving.tests and collection.tests use those that are pub

fn run_steps(edit world: World, steps: Int) {
  for _ in 0..steps { world.step() }
}

// The drips are checked after each step.
fn watch_steps(edit world: World, steps: Int) {
  for _ in 0..steps {
    world.step()
    expect_drips_within_glass(world.jar().vessel, world.jar().drips, world.jar().water)
  }
}

fn run_until(edit world: World, clock: Str) {
  while not Report(world).clock.starts_with(clock) { run_steps(edit world, 10) }
}

fn room_to_window(world: World, at: Vec2) -> Vec2 {
  (at - world.view().top_left) / world.view().size
}

fn jar_to_window(world: World, at: Vec2) -> Vec2 {
  room_to_window(world, world.carriage().stance().to_room(at))
}

// Presses at the first of these places in the window, drags to any others, and lets go after
// this many steps.
fn press(edit world: World, path: [Vec2], steps: Int) {
  _ = world.start_press(path[0])
  for at in path[1..] { world.drag(at) }
  run_steps(edit world, steps)
  _ = world.end_press()
}

// Presses with a tool at one place in the picked jar.
pub fn hold(edit world: World, tool: Tool, at: Vec2, steps: Int) {
  world.choose(tool)
  press(edit world, [jar_to_window(world, at)], steps)
}

// Lifts the picked jar from close up, and waits for the room to come into view.
fn start_carrying(edit world: World) {
  _ = world.start_press(vec2(0.5, 0.5))
  world.drag(vec2(0.6, 0.5))
  run_steps(edit world, 60)
}

fn drag_in_room(edit world: World, to: Vec2, steps: Int) {
  world.drag(room_to_window(world, to))
  run_steps(edit world, steps)
}

// There's nothing to undo.
pub fn with_copies(count: Int) -> World {
  var world = World()
  for _ in 0..count { world.make(:duplicate) }
  world.forget_history()
  world
}

pub fn text_of(world: World) -> Text { world.to_text() else panic("it can't be saved") }

pub fn reloaded(world: World) -> World {
  var next_visit = World()
  expect next_visit.load(text_of(world))
  next_visit
}

// ## Presses

test "a dragged jar shows the room, and settles on the perch where it's let go" {
  var world = World()
  start_carrying(edit world)
  expect world.camera.distance == 1

  drag_in_room(edit world, vec2(390, 50), 5)
  _ = world.end_press()
  run_steps(edit world, 200)
  expect (world.carriage().stance().foot - vec2(390, 92)).length() < 0.1
  expect world.camera.distance == 0 and world.jar().water.is_shut
}

test "a drag that begins beside the jar leaves it where it is" {
  var world = World()
  _ = world.start_press(vec2(0.05, 0.5))
  world.drag(vec2(0.5, 0.5))
  run_steps(edit world, 10)
  expect not world.carriage().is_traveling()
}

test "a tap shakes the dew into beads" {
  var world = World()
  hold(edit world, :hand, vec2(32, 30), 0)
  expect world.jar().water.beads.count(weight => weight > 0) > 20
}

test "tools work where they point, whichever way the jar faces" {
  var world = World()
  if each(false, true) { expect world.run(:turn) }
  run_steps(edit world, 60)
  hold(edit world, :lid, vec2(45, 18), 20)
  expect not world.jar().vessel.contains(vec2(45, 17)) and world.jar().water.is_shut

  hold(edit world, :stone, vec2(14, 28), 60)
  expect world.jar().ground.stones.count(stone => stone.at.x.is_near(14, 0.1)) == 1
  expect not world.jar().water.is_shut
}

// How high the lid is drawn, at its nearest point to x.
fn lid_seen_at(world: World, x: F32) -> F32 {
  points = List.filled_by(vessel.lid_points, k => world.jar().vessel.lid_point(k))
  nearest = points.min_by(point => (point.x - x).abs()) else panic("a lid has points")
  nearest.y - world.lift()
}

test "an open lid comes to the hand that pulls it" {
  var world = World()
  expect world.run(:open_or_seal)
  run_steps(edit world, 60)
  hold(edit world, :lid, vec2(42, 13), 30)
  expect lid_seen_at(world, 42).is_near(13, 0.5)
}

test "a drag past the jar's foot pulls a funnel, from its lid or from its air" {
  var world = World()
  world.choose(:lid)
  path = [vec2(40, each(lid_seen_at(world, 40), 28)), vec2(40, 60)]
  press(edit world, path.map(at => jar_to_window(world, at)), 30)
  expect lid_seen_at(world, 40).is_near(F32(world.jar().vessel.rim + 8), 0.5)
}

test "a press five cells above the lid pushes it up" {
  var world = World()
  before = lid_seen_at(world, 27)
  hold(edit world, :lid, vec2(27, before - 5), 30)
  expect lid_seen_at(world, 27).is_near(before - 5, 0.5)
}

type Across = Int where 18 <= it <= 46
type LidHeight = Int where 8 <= it <= 15

test "the lid comes to the hand, whether it's open or shut, and whichever way it faces" (
  x: Across,
  y: LidHeight,
  is_open: Bool,
  is_turned: Bool,
) {
  var world = World()
  world.make(:new_vessel(Shape.jar.vessel()))
  if not is_open { expect world.run(:open_or_seal) }
  if is_turned { expect world.run(:turn) }
  run_steps(edit world, 60)
  hold(edit world, :lid, vec2(F32(x), F32(y)), 30)
  expect lid_seen_at(world, F32(x)).is_near(F32(y), 0.5)
}

// How far a place is above the line that the lid is drawn along, if it's over the mouth at all.
fn height_over_lid(world: World, at: Vec2) -> F32? {
  for k in 1..vessel.lid_points {
    (left, right) = (world.jar().vessel.lid_point(k - 1), world.jar().vessel.lid_point(k))
    if left.x <= at.x < right.x {
      return mix(left.y, right.y, (at.x - left.x) / (right.x - left.x)) - world.lift() - at.y
    }
  }

  none
}

test "a press takes hold of any lid just if it starts in the jar, or up to ten cells over the lid" (
  seed: u64,
  is_open: Bool,
  is_turned: Bool,
) {
  set_time_limit(120s)
  var rng = random.new(seed), start = World()
  start.make(:new_vessel(any_vessel_and_lid(edit rng)))
  start.forget_history()
  if not is_open { expect start.run(:open_or_seal) }
  if is_turned { expect start.run(:turn) }
  run_steps(edit start, 60)
  start.choose(:lid)

  for _ in 0..20 {
    at = vec2(F32(rng.float()) * 72 - 4, F32(rng.float()) * 90 - 25)

    // An open lid is raised, and the gap under it counts too.
    is_by_lid = height_over_lid(start, at) is some(height) and -start.lift() <= height <= 10
    var world = copy start
    _ = world.start_press(jar_to_window(world, at))
    for y in [F32(-40), 80] {
      world.drag(jar_to_window(world, vec2(32, y)))
      world.step()
    }

    has_moved = world.jar().vessel != start.jar().vessel
    expect has_moved == (is_by_lid or start.jar().vessel.contains(at))
  }
}

// Where the beads are drawn, and where the drips are.
fn drops_seen(world: World) -> (List<Vec2>, List<Vec2>) {
  places = drops.in_jar(world.jar(), world.lift()).map(drop => drop.at)
  beads = world.jar().water.beads.count(weight => weight > 0)
  drips = world.jar().water.drips.count(weight => weight > 0)
  (copy places[..beads], copy places[beads..beads + drips])
}

test "a drip from the dip in a raised lid is first seen where its bead hung" {
  var world = World()
  expect world.run(:send_to(:chest)) and world.run(:open_or_seal)
  for _ in 0..60 * steps_a_second {
    (beads, _) = drops_seen(world)
    world.step()
    drip = drops_seen(world).1.first() else continue
    expect drip.x.is_near(27, 1) and world.lift() > 3.9
    expect beads.any(bead => (bead - drip).length() < 1)
    return
  }

  panic("nothing dripped")
}

test "under any lid, open or shut, each drip is within a cell of a drop of the frame before" (
  seed: u64,
  is_open: Bool,
) {
  set_time_limit(120s)
  var rng = random.new(seed), world = World()
  for _ in 0..rng.below(3) { stroke(edit world, :lid, edit rng) }
  if is_open { expect world.run(:open_or_seal) }
  run_steps(edit world, 60)
  hold(edit world, :hand, vec2(32, 30), 0)

  for _ in 0..5 * steps_a_second {
    (beads, drips) = drops_seen(world)
    world.step()
    for drip in drops_seen(world).1 {
      expect (beads + drips).any(before => (before - drip).length() < 1)
    }
  }
}

test "a tool that misses the jar doesn't break its seal" {
  var world = World()
  hold(edit world, each(Tool.all), each(vec2(-9, 30), vec2(30, 58), vec2(30, 1)), 3)
  expect world.jar().water.is_shut
}

test "a tool that puts something in, or takes it out, opens the lid" {
  var world = World()
  hold(edit world, each(Tool.soil, Tool.gravel, Tool.stone, Tool.dig, Tool.sow), vec2(20, 28), 3)
  expect not world.jar().water.is_shut
}

test "sealing the jar puts the tool down, and stops a measure that's half poured" {
  var world = World()
  world.choose(:dig)
  expect world.run(:pour)
  _ = world.start_press(vec2(0.5, 0.5))
  run_steps(edit world, 5)
  expect world.run(:open_or_seal) and world.jar().to_pour == 0

  sealed = world.jar().water.total
  run_steps(edit world, 60)
  expect world.tool == :hand and world.jar().water.is_shut and world.jar().water.total == sealed
}

// Anywhere in the jar, or a little way beyond its glass.
fn any_spot(vessel: Vessel, edit rng: random.Rng) -> Vec2 {
  y = mix(F32(vessel.rim - 8), 54, F32(rng.float()))
  vec2(mix(vessel.left_at(y) - 1, vessel.right_at(y) + 1, F32(rng.float())), y)
}

// Presses with a tool, and drags it to a second spot.
fn stroke(edit world: World, tool: Tool, edit rng: random.Rng) {
  world.choose(tool)
  (from, to) = (any_spot(world.jar().vessel, edit rng), any_spot(world.jar().vessel, edit rng))
  _ = world.start_press(jar_to_window(world, from))
  moves = rng.below(30)
  for k in 0..moves {
    at = from.mix(to, F32(k) / F32(moves))
    world.drag(jar_to_window(world, at))
    watch_steps(edit world, 3)
  }

  _ = world.end_press()
}

// A drawn vessel with soil and water, whose plants have had time to come up.
fn any_garden(edit rng: random.Rng) -> World {
  var world = World()
  world.make(:new_vessel(any_vessel(edit rng)))
  world.forget_history()
  for _ in 0..1 + rng.below(3) { hold(edit world, :soil, vec2(32, 34), 60) }
  expect world.run(:pour)
  while world.jar().to_pour > 0 { watch_steps(edit world, 1) }
  hold(edit world, :sow, vec2(32, 34), 60)
  watch_steps(edit world, 600)
  world
}

// These are the ways that water could drop out of the weather while it's still in the total.
fn expect_no_hoards(jar: Jar) {
  for cell, fill in jar.ground.fills { expect jar.water.soil[cell] < fill.capacity + 200_000 }
  for pane in 0..pane_count { expect jar.water.dew[pane] + jar.water.beads[pane] < 400_000 }
  for plot, plant in jar.garden.plants {
    expect jar.water.plants[plot] <= (plant?.kind.grown else 0)
  }
}

fn expect_to_have_settled(jar: Jar) {
  expect jar.spores.all.size < 150 and jar.heat.cells.all(degrees => 0 < degrees < 45)
  for stone in jar.ground.stones {
    expect not stone.is_falling and jar.vessel.contains(stone.at)
  }

  for plot, found in jar.garden.plants {
    if found is some(plant) { expect jar.ground.surface(plot / 2) == plant.root }
  }
}

// Seals the jar, and leaves it on a perch for a day.
fn expect_sound_weather(edit world: World, perch: Perch) {
  if not world.jar().water.is_shut { expect world.run(:open_or_seal) }
  if world.is_fast { expect world.run(:hurry) }
  expect world.run(:send_to(perch))
  sealed = world.jar().water.total
  for _ in 0..4 {
    watch_steps(edit world, 40 * steps_a_second)
    expect not has_trapped_vapor(world.jar())
  }

  expect world.jar().water.total == sealed and world.carriage().landing().perch == perch
  expect_no_hoards(world.jar())
  expect_to_have_settled(world.jar())
}

type Deed = stroke(Tool) | run(Command) | wait
type Deeds = List<Deed> where it.size <= 20

test "after any deeds in any vessel, a day on any perch leaves all the water in the weather" (
  seed: u64,
  perch: Perch,
  deeds: Deeds,
) {
  set_time_limit(300s)
  var rng = random.new(seed)
  var world = any_garden(edit rng)

  // Few lists of deeds would have both of these.
  for tool in [Tool.dig, :lid] { stroke(edit world, tool, edit rng) }
  for deed in deeds {
    match deed {
      :stroke(tool) => stroke(edit world, tool, edit rng)
      :run(command) => _ = world.run(command)
      :wait => watch_steps(edit world, rng.below(600))
    }

    expect_same_jar(reloaded(world).jar(), world.jar())
  }

  expect_sound_weather(edit world, perch)
  expect_same_jar(reloaded(world).jar(), world.jar())
}

// ## Saving

test "a drawn, planted jar comes back on day 3 as it was, with the tool and views as at first" {
  var rng = random.new(7)
  var world = any_garden(edit rng)
  hold(edit world, :stone, vec2(32, 28), 60)
  expect world.run(:open_or_seal)
  hold(edit world, :lid, vec2(32, 40), 30)
  for command in [Command.send_to(:shelf), :turn, :hurry, :show_climate, :look_around] {
    expect world.run(command)
  }

  while world.seconds < 345.0 { world.step() }
  expect world.jar().ground.stones.size == 1 and world.jar().garden.plants.any(it => it is not none)

  later = reloaded(world)
  expect_same_jar(later.jar(), world.jar())
  expect later.seconds == world.seconds and later.carriage().landing().perch == :shelf
  expect (later.carriage().stance().foot - world.carriage().stance().foot).length() < 0.01
  expect later.carriage().stance().facing == -1
  expect later.tool == :hand and not (later.is_fast or later.shows_climate or later.shows_room)
}

test "the rest of a measure that was being poured goes in once" {
  var world = World()
  expect world.run(:pour)
  run_steps(edit world, 60)
  var later = reloaded(world)
  expect later.jar().to_pour == world.jar().to_pour > 0
  run_steps(edit world, 600)
  run_steps(edit later, 600)

  // An open jar loses a little, and how much is a matter of luck.
  expect later.jar().to_pour == 0
    and (later.jar().water.total - world.jar().water.total).abs() < 100_000
}

test "a jar that's being carried comes back on the perch where it would have landed" {
  var world = World()
  start_carrying(edit world)
  drag_in_room(edit world, vec2(390, 50), 5)
  carriage = reloaded(world).carriage()
  expect (carriage.stance().foot - vec2(390, 92)).length() < 0.1 and not carriage.is_traveling()
}

test "while Undo is on offer, the jar that's saved is the first that was replaced" {
  var world = World()
  expect world.run(:pour)
  first = copy world.jar()
  for shape in [Shape.bowl, :flask] { world.make(:new_vessel(shape.vessel())) }
  expect_same_jar(reloaded(world).jar(), first)
  world.forget_history()
  expect reloaded(world).jar().vessel == Shape.flask.vessel()
}

// ## Several jars

fn foot_of(world: World, name: Name) -> Vec2 { world.jars.named(name).carriage.stance().foot }

test "New jar leaves Glass in hand, and picking, Copy and Remove leave Carry" {
  var world = World()
  world.make(:new_jar)
  expect world.tool == :glass and world.run(:pick(:jar_1)) and world.tool == :hand
  for change in [Change.duplicate, :remove] {
    world.choose(:dig)
    world.make(change)
    expect world.tool == :hand
  }
}

test "a copy that's made during a turn and a pour is exact, and is in its place at once" {
  var world = World()
  expect world.run(:pour) and world.run(:turn)
  run_steps(edit world, 10)
  world.make(:duplicate)
  first = world.jars.named(:jar_1)
  expect_same_jar(world.jar(), first.jar)
  expect world.jar().to_pour > 0 and world.lift() == first.lift
  expect world.carriage().stance().facing == first.carriage.stance().facing
  expect foot_of(world, :jar_2) == vec2(275, 184)
}

test "a jar that's carried past another moves nothing, and one that's put in its place swaps" {
  var world = with_copies(1)
  run_steps(edit world, 60)
  start_carrying(edit world)
  for hand in [vec2(172, 140), vec2(60, 140)] {
    drag_in_room(edit world, hand, 30)
    expect foot_of(world, :jar_1) == vec2(172, 162)
  }

  // The two wouldn't touch, but the sill only holds one.
  _ = world.end_press()
  run_steps(edit world, 5)
  expect 172 < foot_of(world, :jar_1).x < 220
  run_steps(edit world, 200)
  expect (foot_of(world, :jar_1) - vec2(275, 184)).length() < 0.1
  expect (foot_of(world, :jar_2) - vec2(60, 162)).length() < 0.1
}

// Jar 2 is in the hand, over the sill, where Jar 1 stands.
fn carrying_over_sill() -> World {
  var world = with_copies(1)
  run_steps(edit world, 60)
  start_carrying(edit world)
  drag_in_room(edit world, vec2(60, 140), 5)
  world
}

fn perches(world: World) -> List<Perch> {
  world.jars.names().map(name => world.jars.named(name).carriage.place.perch)
}

test "a second hand that picks, copies or removes makes the first let go, and Place does nothing" {
  var world = carrying_over_sill()
  expect world.run(:send_to(:shelf)) and perches(world) == [:sill, :desk]
  change = each(none, some(Change.duplicate), some(Change.remove))
  if change is some(made) { world.make(made) } else { expect world.run(:pick(:jar_1)) }

  // The first hand is still down, and no longer carries anything.
  drag_in_room(edit world, vec2(390, 50), 5)
  _ = world.end_press()
  expect perches(world) == match change {
    none => [:desk, :sill]
    some(:remove) => [:desk]
    else => [:desk, :sill, :shelf]
  }
}

// Two jars in Room view, with Jar 2 picked, and where the other is in the window.
fn looking_at_two() -> (World, Vec2) {
  var world = with_copies(1)
  expect world.run(:look_around)
  run_steps(edit world, 60)
  at = room_to_window(world, vec2(172, 140))
  (world, at)
}

test "a press with Carry picks a jar without shaking its dew, and the next one shakes it" {
  (start, at) = looking_at_two()
  var world = copy start
  press(edit world, [at], 0)
  expect world.jars.picked == :jar_1 and world.shows_room
  expect_same_jar(world.jar(), start.jars.named(:jar_1).jar)
  press(edit world, [at], 0)
  expect world.jar().water.beads.count(weight => weight > 0) > 20
  expect_same_jar(world.jars.named(:jar_2).jar, start.jar())
}

test "a drag that picks a jar goes on to carry it" {
  (start, at) = looking_at_two()
  var world = copy start
  press(edit world, [at, room_to_window(world, vec2(390, 50))], 5)
  expect perches(world) == [:shelf, :desk]
}

test "no other tool picks a jar, or touches one that isn't picked" {
  (start, at) = looking_at_two()
  var world = copy start
  world.choose(each(Tool.all[1..]))
  expect world.run(:look_around)
  press(edit world, [at], 0)
  expect world.jars.picked == :jar_2
  for name in [Name.jar_1, :jar_2] {
    expect_same_jar(world.jars.named(name).jar, start.jars.named(name).jar)
  }
}

test "on day 6, the first of four jars is just as it would be alone, and the shelf's has few mushrooms" {
  set_time_limit(600s)
  var alone = World(), world = World()
  run_steps(edit alone, 600)
  run_steps(edit world, 600)
  for _ in 0..3 { world.make(:duplicate) }
  expect alone.run(:hurry) and world.run(:hurry)
  while Report(world).clock != "Day 6, 09:00" {
    run_steps(edit alone, 10)
    run_steps(edit world, 10)
  }

  for name in Name.all {
    expect world.jars.named(name).jar.water.total == World().jar().water.total
  }

  expect_same_jar(world.jars.named(:jar_1).jar, alone.jar())
  expect alone.jar().garden.count(:mushroom) > 10
  expect world.jars.named(:jar_3).jar.garden.count(:mushroom) < 5
}

// The digest is that of the whole save, so any change to the weather or the saved form changes it.
test "three days after the first jar is copied to every place, the room is exactly as it always is" {
  set_time_limit(600s)
  var world = with_copies(3)
  expect world.run(:hurry)
  run_steps(edit world, 3 * 160 * steps_a_second / 6)
  report = Report(world)
  expect report.clock == "Day 4, 08:00" and perches(world) == [:sill, :desk, :shelf, :chest]
  expect report.jars.all(jar => jar.lid == "Sealed" and jar.water == "374.8 ml")
  expect report.jars.map(jar => (jar.moss, jar.ferns, jar.mushrooms))
    == [(23, 48, 18), (57, 52, 10), (44, 73, 0), (58, 54, 6)]
  expect codec.hex(sha256(text_of(world)))
    == "597bf6ae636463a69d99c783c4ab107ccbad482be283dfc2783fd51aa36401a6"
}

test "a jar that's carried over another's place comes back there, and the other in its own" {
  later = reloaded(carrying_over_sill())
  expect foot_of(later, :jar_1) == vec2(275, 184) and later.carriage().place.perch == :sill
}

// ## Mist

const first_total = World().jar().water.total

// Each of these jars is sealed, with this many ml more than the first jar has.
fn expect_sealed_with_more(world: World, more: [Int]) {
  expect world.jars.names().size == more.size
  for k, name in world.jars.names() {
    water = world.jars.named(name).jar.water
    expect water.is_shut and water.total == first_total + more[k] * 100_000
  }
}

test "a mist needs no other press, is sooner over with Faster, and leaves the tool and the view" {
  var world = World()
  (is_fast, tool) = (each(false, true), each(Tool.hand, Tool.soil))
  world.choose(tool)
  if is_fast { expect world.run(:hurry) }
  expect world.run(:look_around) and world.run(:show_climate) and world.run(:mist)
  run_steps(edit world, if is_fast { 10 } else { 60 })
  expect_sealed_with_more(world, [10])
  expect world.tool == tool and world.shows_room and world.shows_climate
  expect world.jars.history.is_empty()
}

test "a mist is drawn as puffs, with no drips or splashes, until it has landed" {
  var world = World()
  world.make(:new_jar)
  expect world.run(:mist)
  for step in 1..=120 {
    world.step()
    expect drops.in_jar(world.jar(), world.lift()).is_empty()
    if step <= 40 { expect not mist.in_jar(world.jar()).is_empty() }
  }

  expect mist.in_jar(world.jar()).is_empty()
}

test "a press adds to a mist at any moment of it, and the jar is sealed after both" {
  var world = World()
  expect world.run(:mist)
  run_steps(edit world, each(0..45))
  expect world.run(:mist)
  run_steps(edit world, 60)
  expect_sealed_with_more(world, [20])
}

test "the lid stays open after a mist if Water, or a tool that reaches inside, came meanwhile" {
  var world = World()
  expect world.run(:mist)

  // After 40 steps the mist is all in, and the lid is about to shut.
  run_steps(edit world, each(5, 40))
  tool =
    each(none, some(Tool.soil), some(Tool.gravel), some(Tool.stone), some(Tool.dig), some(Tool.sow))
  if tool is some(used) { hold(edit world, used, vec2(20, 28), 3) } else { expect world.run(:pour) }
  run_steps(edit world, 60)
  expect not world.jar().water.is_shut and not world.jar().mist.is_on()
}

test "a tap, a pull on the lid, a tool that misses or a stone with no room doesn't keep it open" {
  var world = World()
  expect world.run(:mist)
  (tool, at) = each(
    (Tool.hand, vec2(32, 30)),
    (Tool.lid, vec2(45, 18)),
    (Tool.soil, vec2(-9, 30)),
    (Tool.stone, vec2(32, 46)),
  )
  hold(edit world, tool, at, 10)
  run_steps(edit world, 50)
  expect_sealed_with_more(world, [10])
}

test "a mist stays with its jar when another is picked, and a copy gets the rest of it too" {
  var world = with_copies(1)
  expect world.run(:mist)
  run_steps(edit world, 10)
  world.make(:duplicate)
  expect world.run(:pick(:jar_1))
  run_steps(edit world, 50)
  expect_sealed_with_more(world, [0, 10, 10])
}

test "a mist leaves with a jar that's removed or replaced, and goes on when Undo brings that back" {
  var world = with_copies(1)
  expect world.run(:mist)
  run_steps(edit world, 10)
  world.make(each(Change.remove, Change.planted))
  run_steps(edit world, 60)
  expect world.jar().water.total == first_total
  world.undo()
  run_steps(edit world, 50)
  expect_sealed_with_more(world, [0, 10])
}

test "after a reload at any moment of a mist, the rest goes in once, and the jar is sealed" {
  var world = World()
  expect world.run(:mist)
  run_steps(edit world, each(0..45))
  var later = reloaded(world)
  run_steps(edit later, 60)
  expect_sealed_with_more(later, [10])
}

test "a sealed jar that's filled by mist alone keeps it all, and can be saved" {
  var world = World(), presses = 0
  pause = each(0, 2)
  while world.run(:mist) {
    presses += 1
    run_steps(edit world, pause)
  }

  world = reloaded(world)
  watch_steps(edit world, 300)
  expect presses == 197 and not world.run(:pour) and not world.run(:mist)
  expect_sealed_with_more(reloaded(world), [1970])
  expect_no_hoards(world.jar())
}

// ## Deep soil and deep water

fn flask_of_soil(seconds: Int) -> World {
  var world = World()
  world.make(:new_vessel(Shape.flask.vessel()))
  world.forget_history()
  hold(edit world, :soil, vec2(32, 16), seconds * steps_a_second)
  world
}

// Returns how many seconds it took.
fn finish_pouring(edit world: World) -> Int {
  var steps = 0
  while world.jar().to_pour > 0 {
    world.step()
    steps += 1
  }

  steps / steps_a_second
}

fn pour_and_seal(edit world: World, measures: Int) {
  for _ in 0..measures {
    expect world.run(:pour)
    _ = finish_pouring(edit world)
  }

  expect world.run(:open_or_seal)
}

fn sealed_flask(seconds_of_soil: Int, measures: Int) -> World {
  var world = flask_of_soil(seconds_of_soil)
  pour_and_seal(edit world, measures)
  expect world.run(:hurry)
  world
}

// A measure waits at the brim of this one.
fn brimming_flask() -> World {
  var world = flask_of_soil(15)
  expect world.run(:pour)
  run_steps(edit world, 12 * steps_a_second)
  world
}

test "from day 3 to day 5, nothing grows in a flask whose soil is all under water" {
  set_time_limit(300s)
  var world = sealed_flask(6, 3)
  run_until(edit world, "Day 3")
  while not Report(world).clock.starts_with("Day 6") {
    expect Report(world).plants == [0, 0, 0]
    run_steps(edit world, 2)
  }
}

test "a day after the first jar is drowned by three measures, its plants have given up their water" {
  set_time_limit(300s)
  var world = World()
  pour_and_seal(edit world, 3)
  sealed = Report(world).water.total
  run_steps(edit world, 160 * steps_a_second)
  report = Report(world)
  expect report.plants == [0, 0, 0] and report.water.plants == 0 and report.water.total == sealed
}

test "on day 3, a deep flask has at least 40 plants, and none has glass right above its root" {
  set_time_limit(300s)
  var world = sealed_flask(9, 1)
  run_until(edit world, "Day 3")
  expect Report(world).plants.sum() >= 40 and plants_under_glass(world.jar()) == 0
}

test "a flask with soil up to its neck keeps two measures and a mist, less a little drying" {
  set_time_limit(300s)
  var world = flask_of_soil(15)
  expect world.run(:pour) and finish_pouring(edit world) < 90
  expect world.jar().water.total > 680 * units_per_ml and world.run(:open_or_seal)

  run_steps(edit world, 60 * steps_a_second)
  sealed = world.jar().water.total
  expect world.run(:mist)
  run_steps(edit world, steps_a_second)
  expect world.jar().water.is_shut and world.jar().water.total == sealed + 10 * units_per_ml

  var refusals = 0
  for _ in 0..10 {
    if not world.run(:pour) { refusals += 1 }
    run_steps(edit world, steps_a_second / 5)
  }

  _ = finish_pouring(edit world)
  expect refusals > 0 and world.jar().water.total > 1400 * units_per_ml
}

test "a flask that's given soil once it's full of water has more than fits, and still comes back" {
  set_time_limit(300s)
  var world = World()
  world.make(:new_vessel(Shape.flask.vessel()))
  world.forget_history()
  while world.run(:pour) {}
  _ = finish_pouring(edit world)
  hold(edit world, :soil, vec2(32, 16), 6 * steps_a_second)
  run_steps(edit world, 10 * steps_a_second)
  expect world.run(:open_or_seal)

  under_brim = world.jar().ground.fills[world.jar().vessel.brim() * columns..]
  expect 1700 < under_brim.sum(fill => fill.capacity) / units_per_ml < 1800
  expect world.jar().water.total > 2000 * units_per_ml
  expect not world.run(:pour) and not world.run(:mist) and world.jar().water.is_shut
  expect_same_jar(reloaded(world).jar(), world.jar())
}

test "a measure that waits at the brim goes on in a copy too, and after a reload" {
  set_time_limit(300s)
  var world = brimming_flask()
  world.make(:duplicate)
  run_steps(edit world, 10 * steps_a_second)
  world.forget_history()
  world = reloaded(world)
  expect Report(world).status == "Pouring…" and not world.run(:pour) and not world.run(:mist)

  for name in [Name.jar_2, :jar_1] {
    expect world.run(:pick(name))
    _ = finish_pouring(edit world)
  }

  expect world.jars.names().all(name => world.jars.named(name).jar.water.total > 680 * units_per_ml)
}

test "Seal drops a measure that waits at the brim, and Mist is refused until the rest soaks in" {
  set_time_limit(300s)
  var world = brimming_flask()
  expect world.run(:open_or_seal)
  sealed = world.jar().water.total
  expect 300 * units_per_ml < sealed < 350 * units_per_ml
  expect not world.run(:mist) and world.jar().water.is_shut

  run_steps(edit world, 3 * steps_a_second)
  expect world.run(:mist)
  run_steps(edit world, steps_a_second)
  expect world.jar().water.is_shut and world.jar().water.total == sealed + 10 * units_per_ml
}
