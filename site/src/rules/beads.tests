import shading { vec2 }
import ./grid
import ./helpers { any_vessel, any_vessel_and_lid, expect_drips_within_glass }
import ./shapes { Shape }
import ./vessel { Vessel }

// A jar whose lid dips to a point at x = 44.
fn dipped() -> Vessel {
  var vessel = Shape.jar.vessel()
  for _ in 0..30 { vessel.pull_lid(vec2(44, 20)) }
  vessel
}

// Puts a bead on the glass of an empty vessel, and returns the column where it reaches the floor.
fn landing(vessel: Vessel, start: Vec2, weight: Size) -> Int {
  (glass, ground) = (Glass(vessel), Ground(vessel))
  var water = Water(), beads = Beads(), drips = Drips(), rng = random.new(1)
  water.pour(:bead(glass.nearest(start)), weight)
  for _ in 0..3000 {
    beads.step(glass, ground, edit water, edit drips, edit rng)
    drips.step(glass, ground, edit water)
  }

  cell = water.soil.find(weight) else panic("it didn't land in one piece")
  expect cell / grid.columns == grid.floor_row - 1 and ground.fills[cell] == :air
  cell % grid.columns
}

test "a bead on a wall runs down it to the floor" {
  expect landing(dipped(), vec2(2, 35), 30_000) < 8
}

fn steps_to_floor(start: Vec2, weight: Size) -> Int {
  vessel = Shape.bowl.vessel()
  (glass, ground) = (Glass(vessel), Ground(vessel))
  var water = Water(), beads = Beads(), drips = Drips(), rng = random.new(1), steps = 0
  water.pour(:bead(glass.nearest(start)), weight)
  while water.on_glass() > 0 {
    beads.step(glass, ground, edit water, edit drips, edit rng)
    steps += 1
  }

  steps
}

test "a bead takes as long to run down the right wall as the left" {
  weight = each(1, 30_000, 400_000)
  expect steps_to_floor(vec2(62, 24), weight) == steps_to_floor(vec2(2, 24), weight) > 40
}

test "a heavy bead runs down the lid, and drips from its low point" {
  expect 43 <= landing(dipped(), vec2(38, 15), 62_000) <= 44
}

test "a bead that's too heavy for a slope falls before the low point" {
  expect 36 <= landing(dipped(), vec2(38, 15), 400_000) <= 38
}

test "a light bead doesn't hang at the very top of a globe's or a flask's dome" {
  expect (landing(each(Shape.globe, Shape.flask).vessel(), vec2(32, 0), 30_000) - 32).abs() > 10
}

test "a drip that meets a wall runs on down it" {
  expect landing(Shape.bowl.vessel(), vec2(8, 16), 200_000) > 14
}

test "a drip from a wall that flares out along the floor reaches the floor" {
  sketch = [vec2(-6, 0), vec2(-6, 38), vec2(-30, 44), vec2(30, 44), vec2(6, 38), vec2(6, 0)]
  flared = Vessel.from_sketch(sketch) else panic("refused")
  expect landing(flared, Glass(flared).panes[1].at, 200_000) < 16
}

test "a bead at the foot of a leaning wall soaks in there, and not in the middle of the jar" {
  var rng = random.new(973)
  vessel = any_vessel(edit rng)  // Its right wall leans out to meet the floor at x = 57.
  expect landing(vessel, vec2(57, 53), 30_000) > 52
}

test "a heavy bead on any pane of any vessel gets to the floor, and stays inside on its way" (
  seed: u64,
) {
  set_time_limit(120s)
  var rng = random.new(seed)
  vessel = any_vessel_and_lid(edit rng)
  (glass, ground) = (Glass(vessel), Ground(vessel))
  for pane in 0..pane_count {
    var water = Water(), beads = Beads(), drips = Drips()
    water.pour(:bead(pane), 400_000)
    for _ in 0..3000 {
      beads.step(glass, ground, edit water, edit drips, edit rng)
      drips.step(glass, ground, edit water)
      expect_drips_within_glass(vessel, drips, water)
      if water.on_glass() + water.drips.sum() == 0 { break }
    }

    expect water.in_soil() == 400_000
  }
}

// Lets a drip go from each place, and follows them all to the floor.
fn expect_to_land(vessel: Vessel, places: [Vec2]) {
  (glass, ground) = (Glass(vessel), Ground(vessel))
  var water = Water(), beads = Beads(), drips = Drips(), rng = random.new(1)
  for at in places { water.pour(:drip(drips.launch(at)), 61_000) }
  for _ in 0..3000 {
    drips.step(glass, ground, edit water)
    expect_drips_within_glass(vessel, drips, water)
    beads.step(glass, ground, edit water, edit drips, edit rng)
    if water.in_soil() == water.total { break }
  }

  expect water.in_soil() == places.size * 61_000
}

test "a drip doesn't fall through the tip of a sharp waist" {
  var rng = random.new(8)
  vessel = any_vessel(edit rng)  // Its left wall comes to a point at (19, 44).
  height = 20 + F32(each(0..20)) / 20
  expect_to_land(vessel, List.filled_by(40, k => vec2(16 + F32(k) / 10, height)))
}

test "a drip from the very edge of the lid is caught by a wall that slopes in under it" {
  var rng = random.new(642)
  vessel = any_vessel(edit rng)
  (edge, next) = (vessel.lid_point(0), vessel.lid_point(1))
  expect_to_land(vessel, List.filled_by(20, k => edge.mix(next, F32(k) / 20) + vec2(0, 0.9)))
}

test "a drip from anywhere in any vessel gets to the floor, and stays inside on its way" (
  seed: u64,
) {
  set_time_limit(120s)
  var rng = random.new(seed), places = List<Vec2>()
  vessel = any_vessel_and_lid(edit rng)
  while places.size < 100 {
    at = vec2(F32(rng.float()) * 64, F32(rng.float()) * 53)
    if vessel.contains(at) { places.push(at) }
  }

  expect_to_land(vessel, places)
}

test "light beads hang at the low point until together they're too heavy" {
  vessel = dipped()
  (glass, ground) = (Glass(vessel), Ground(vessel))
  var water = Water(), beads = Beads(), drips = Drips(), rng = random.new(1)
  for hanging in [25_000, 50_000, 0] {
    water.pour(:bead(glass.nearest(vec2(38, 15))), 25_000)
    for _ in 0..600 { beads.step(glass, ground, edit water, edit drips, edit rng) }
    expect water.beads.max() == hanging
  }

  expect water.in_air() == 75_000
}
