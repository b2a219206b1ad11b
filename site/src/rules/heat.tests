import ./helpers { level_ground }
import ./shapes { Shape }

const morning = Hour.after(0.0)

// A jar with level soil, just to the right of the window.
fn settled(facing: F32, hour: Hour) -> (Heat, Wind) {
  vessel = Shape.jar.vessel()
  (jar_glass, ground) = (Glass(vessel), level_ground(vessel, 42))
  var heat = Heat(), air = Wind()
  for _ in 0..400 {
    heat.step(jar_glass, ground, air, Stance { foot: vec2(170, 162), facing }, hour)
    air.step(ground, heat.cells)
  }

  (heat, air)
}

test "the wall that faces the window is the cooler one, and the air sinks beside it" {
  (left_wall, right_wall) = (30, pane_count - 31)
  (heat, air) = settled(1, morning)
  expect heat.panes[left_wall] < heat.panes[right_wall] - 2
  expect air.at(grid.cell(5, 30)).y > 0.05

  (turned_heat, turned_air) = settled(-1, morning)
  expect turned_heat.panes[right_wall] < turned_heat.panes[left_wall] - 2
  expect turned_air.at(grid.cell(58, 30)).y > 0.05
}

test "sunlit soil is warmer than the air, and than the same soil at night" {
  (day, night) = (settled(1, morning).0, settled(1, Hour.after(100.0)).0)
  (soil, air) = (grid.cell(32, 42), grid.cell(32, 25))
  expect day.cells[soil] > day.cells[air] + 3 and day.cells[soil] > night.cells[soil] + 6
}
