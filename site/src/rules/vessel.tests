import random
import shading { direction }
import ./glass { Glass }
import ./helpers { any_vessel_and_lid }
import ./shapes { Shape }

test "a drawn circle becomes a round vessel that stands on the floor" {
  circle = List.filled_by(41, k => vec2(10, 5) + direction(F32(k) * pi / 20) * 20)
  vessel = Vessel.from_sketch(circle) else panic("refused")
  expect vessel.rim == 16
  expect vessel.right_at(34).is_near(52, 0.3) and vessel.left_at(34).is_near(12, 0.3)
  expect vessel.contains(vec2(32, 52.5)) and not vessel.contains(vec2(48, 52.5))
}

test "a lopsided sketch keeps its two sides" {
  vessel =
    Vessel.from_sketch([vec2(0, 0), vec2(0, 40), vec2(40, 40), vec2(26, 0)]) else panic("refused")
  expect vessel.left_at(17).is_near(12, 0.1) and vessel.right_at(17) < 40
}

test "a boot keeps its leg, which is all on one side of its middle" {
  boot = [vec2(0, 0), vec2(0, 40), vec2(50, 40), vec2(50, 25), vec2(16, 22), vec2(16, 0)]
  vessel = Vessel.from_sketch(boot) else panic("refused")
  expect vessel.contains(vec2(15, 25)) and vessel.contains(vec2(50, 48))
  expect not vessel.contains(vec2(50, 25))
}

type Wall = Int where -28 <= it <= 28
data Neck { left: Wall, right: Wall } where right - left >= 4

// No wall comes within five cells of the middle, which is at 32.
test "a vessel's walls are where they were drawn, or as near as they may go" (neck: Neck) {
  (left, right) = (F32(neck.left), F32(neck.right))
  base: List<Vec2> = [vec2(-28, 30), vec2(-28, 42), vec2(28, 42), vec2(28, 30)]
  sketch = [vec2(left, 0), vec2(left, 20)] + base + [vec2(right, 20), vec2(right, 0)]
  vessel = Vessel.from_sketch(sketch) else panic("refused")
  expect vessel.left_at(20).is_near(32 + min(left, -5), 0.01)
  expect vessel.right_at(20).is_near(32 + max(right, 5), 0.01)
}

test "where only one wall was drawn, even if it was gone over twice, the other mirrors it" {
  once: List<Vec2> = [vec2(-12, 0), vec2(-12, 20)]
  retraced = [vec2(-11, 20)] + once
  sketch = each(once, retraced) + [vec2(-20, 30), vec2(-20, 42), vec2(20, 42), vec2(20, 30)]
  side: F32 = each(1, -1)
  vessel = Vessel.from_sketch(sketch.map(point => point * vec2(side, 1))) else panic("refused")
  expect vessel.left_at(20).is_near(20, 0.01) and vessel.right_at(20).is_near(44, 0.01)
}

test "a dot, a line or nothing at all makes no vessel" {
  expect Vessel.from_sketch([]) is none
  expect Vessel.from_sketch([vec2(3, 3)]) is none
  expect Vessel.from_sketch([vec2(3, 3), vec2(4, 50)]) is none
}

test "any scribble, with any lid, fits the grid and has room inside" (
  scribble: List<(i8, i8)>,
  pulls: List<(u8, i8)>,
) {
  var vessel = Vessel.from_sketch(scribble.map(((x, y)) => vec2(F32(x), F32(y)))) else return
  for (x, y) in pulls { vessel.pull_lid(vec2(F32(x) / 4, F32(y))) }
  expect vessel.is_sound()
  for pane in Glass(vessel).panes {
    expect 1 < pane.at.x < 63 and 1 < pane.at.y <= 53
    expect vessel.contains(grid.center(pane.cell))
  }
}

test "pulling the lid down makes a low point there, and leaves its far side alone" {
  var vessel = Shape.jar.vessel()
  far = vessel.lid_point(5)
  for _ in 0..30 { vessel.pull_lid(vec2(44, 20)) }
  glass = Glass(vessel)

  // The dome slopes here, so the tip may be one pane to the side of the hand.
  tip = glass.downhill(glass.nearest(vec2(44, 24)))
  expect glass.downhill(tip) == tip and glass.panes[tip].at.y > 18
  expect glass.downhill(tip - 3) == tip - 2 and glass.downhill(tip + 3) == tip + 2
  expect (vessel.lid_point(5) - far).length() < 0.1
  expect not vessel.contains(vec2(44, 17)) and vessel.contains(vec2(20, 17))
}

test "the lid can't be pushed through a wall" {
  var funnel = Vessel.from_sketch([vec2(0, 0), vec2(30, 24), vec2(60, 0)]) else panic("refused")
  for _ in 0..50 { funnel.pull_lid(vec2(8, 50)) }
  expect_lid_between_walls(funnel)
}

fn expect_lid_between_walls(vessel: Vessel) {
  for k in 1..lid_points - 1 { expect vessel.is_between_walls(vessel.lid_point(k)) }
}

test "a deep dip doesn't drag the lid beside it through a wall" {
  var rng = random.new(each(419, 430, 664))
  expect_lid_between_walls(any_vessel_and_lid(edit rng))
}

test "all of a dome is inside the vessel, even over a flat shoulder" {
  sketch = [vec2(-8, 0), vec2(-28, 8), vec2(-28, 36), vec2(28, 36), vec2(28, 8), vec2(8, 0)]
  var vessel = Vessel.from_sketch(sketch) else panic("refused")
  for _ in 0..50 { vessel.pull_lid(vec2(32, 0)) }
  for k in 1..lid_points - 1 { expect vessel.contains(vessel.lid_point(k) + vec2(0, 0.1)) }
}

test "no lid goes through a wall of any vessel" (seed: u64) {
  var rng = random.new(seed)
  expect_lid_between_walls(any_vessel_and_lid(edit rng))
}

test "a pull beside the jar leaves the lid alone" {
  var vessel = Shape.flask.vessel()
  vessel.pull_lid(vec2(15, 50))
  expect vessel == Shape.flask.vessel()
}
