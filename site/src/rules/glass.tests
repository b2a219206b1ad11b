import random
import ./helpers { any_vessel_and_lid }

test "the panes of any vessel lie along its walls, each higher than the last" (seed: u64) {
  var rng = random.new(seed)
  vessel = any_vessel_and_lid(edit rng)
  panes = Glass(vessel).panes
  expect panes[0].at.y == 53 and panes[pane_count - 1].at.y == 53
  for k in 0..wall_panes {
    (left, right) = (panes[k], panes[pane_count - 1 - k])
    expect left.at.x.is_near(vessel.left_at(left.at.y), 0.01) and left.inward.x > 0
    expect right.at.x.is_near(vessel.right_at(right.at.y), 0.01) and right.inward.x < 0
    expect left.at.y > panes[k + 1].at.y and right.at.y > panes[pane_count - 2 - k].at.y
  }

  for k in wall_panes + 1..wall_panes + lid_points - 1 { expect panes[k].inward.y > 0 }
}

test "in any vessel, each pane trades its water with about the nearest cell inside" (seed: u64) {
  set_time_limit(120s)
  var rng = random.new(seed)
  vessel = any_vessel_and_lid(edit rng)
  for pane in Glass(vessel).panes {
    // The cell that's just in from a pane can have its center this much further off.
    nearer = grid.cells_near(pane.at, max((grid.center(pane.cell) - pane.at).length() - 1.4, 0))
    expect not nearer.any(cell => vessel.contains(grid.center(cell)))
  }
}

// Each wall is drawn straight, and goes this far outward for each cell that it goes down. The
// vessel comes out a little steeper, so a flare of 1 holds a little over 60,000 / cos³ 45°, or
// 170,000.
fn grips_halfway_up(flare: F32) -> List<Int> {
  (mouth, base) = (17 - flare * 10, 17 + flare * 10)
  sketch = [vec2(-mouth, 0), vec2(-base, 20), vec2(base, 20), vec2(mouth, 0)]
  panes = Glass(Vessel.from_sketch(sketch) else panic("refused")).panes
  [panes[wall_panes / 2].grip, panes[pane_count - 1 - wall_panes / 2].grip]
}

test "the more a wall overhangs the less it holds, and one that doesn't holds any bead" {
  expect grips_halfway_up(1).all(held => 180_000 < held < 200_000)
  expect grips_halfway_up(0.5).all(held => 750_000 < held < 850_000)
  expect grips_halfway_up(each(0, -1)).all(held => held == Int.max_value())
}
