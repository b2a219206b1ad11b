// What a press does with Glass, Stone and Lid.
import shading { vec2 }
import test_tabs { BrowserTab, css, wait }
import ./helpers {
  Meddling, draw_vessel, drying, feet, in_jar, jar_list, let_undo_lapse, look_around, meddle,
  needs_soil, open_jar, saved_vessel, sealed, stroke, total_shown, with_copies,
}
import ./pixels { along, color, draw }

with test_tabs

// A measure goes by the vessel's size, in steps of 10 ml, so it tells one vessel from another.
fn measure_of_drawn_vessel(tab: BrowserTab) -> Int {
  expect tab.is_visible(needs_soil)
  tab.click("Water")
  wait(1500ms)
  poured = total_shown(tab)
  tab.click("Undo")
  poured
}

test "a drawn vessel is empty, takes soil and water, and can be undone" {
  set_time_limit(300s)
  tab = open_jar()
  tab.click("Glass")
  stroke(tab, [in_jar(14, 20), in_jar(14, 53), in_jar(50, 53), in_jar(50, 20)], 20ms)
  stroke(tab, [in_jar(17, 40)], 200ms)
  wait(1s)
  draw(tab)
  expect color(tab, in_jar(18, 51)).is_soil() and not color(tab, in_jar(55, 46)).is_soil()
  expect color(tab, in_jar(50, 35)).brightness() > color(tab, in_jar(53, 35)).brightness() + 40
  expect not color(tab, in_jar(42, 52)).is_water()

  tab.click("Water")
  tab.click("Water")
  wait(1500ms)
  draw(tab)
  expect along(tab, vec2(22, 24), vec2(42, 28)).any(drip => drip.b > 150)
  wait(3s)
  draw(tab)
  expect color(tab, in_jar(42, 52)).is_water()

  tab.click("Undo")
  draw(tab)
  expect color(tab, in_jar(55, 46)).is_soil() and tab.is_visible("Open")
}

test "a sketch that's too small is refused, and the jar is kept" {
  set_time_limit(300s)
  tab = open_jar()
  tab.click("Glass")
  stroke(tab, [in_jar(30, 30), in_jar(33, 33)], 20ms)
  expect tab.has_text(css("main"), "That's too small for a garden.") and tab.is_visible("Open")
}

test "a palm that the browser rejects doesn't wipe out the vessel that's being drawn" {
  set_time_limit(300s)
  tab = open_jar()
  draw_vessel(tab, () => {
    tab.finger_down(css("canvas"), 500.0, 300.0)
    tab.cancel_touch()
  })

  expect tab.is_visible(needs_soil)
}

test "whatever a second pointer does, the first one draws the same vessel" {
  set_time_limit(300s)
  tab = open_jar()
  draw_vessel(tab, () => {})
  alone = measure_of_drawn_vessel(tab)
  for how in Meddling.all {
    draw_vessel(tab, () => meddle(tab, how))
    expect (measure_of_drawn_vessel(tab) - alone).abs() < 50
  }
}

test "a stone that's dropped by the bowl's wall ends up on its floor" {
  set_time_limit(300s)
  tab = open_jar()
  tab.click("Glass")
  tab.click("Bowl")
  tab.click("Stone")
  stroke(tab, [in_jar(9, 30)], 20ms)
  wait(2s)
  draw(tab)
  (on_floor, by_wall) = (color(tab, in_jar(18.5, 50.5)), color(tab, in_jar(9, 38)))
  expect on_floor.brightness() > 100 and (on_floor.r - on_floor.b).abs() < 35
  expect by_wall.brightness() < 90 and by_wall.g > by_wall.r + 10
}

test "a stone has no room in the soil, which the page says, and the jar stays sealed" {
  set_time_limit(300s)
  no_room = "There's no room for a stone there."
  tab = open_jar()
  tab.click("Stone")
  stroke(tab, [in_jar(-9, 30)], 20ms)
  expect not tab.is_visible(no_room)
  stroke(tab, [in_jar(32, 46)], 300ms)
  expect tab.is_visible(no_room) and tab.is_visible(sealed)

  wait(6s)
  stroke(tab, [in_jar(3, 30)], 300ms)
  expect not tab.is_visible(no_room) and tab.is_visible(drying)
}

test "a press with Lid on the hint's words leaves the lid as it was" {
  set_time_limit(300s)
  tab = open_jar()
  tab.click("Lid")
  wait(300ms)
  (before, hint) = (saved_vessel(tab, 1), tab.bounding_box(css(".hint span")))
  stroke(tab, [vec2(F32(hint.x + hint.width / 2), F32(hint.y + hint.height / 2))], 1s)
  expect saved_vessel(tab, 1) == before
}

test "in Room view, a press with Lid on another jar's lid changes neither jar" {
  set_time_limit(300s)
  tab = with_copies(3)
  let_undo_lapse(tab, out_of_sight: true)
  tab.type(jar_list, "Jar 3")
  tab.click("Lid")
  look_around(tab)
  before = saved_vessel(tab, 1)
  foot_to_lid = vec2(-15, -41) * (feet(tab)[1].x - feet(tab)[0].x) / 103
  stroke(tab, [feet(tab)[3] + foot_to_lid], 500ms)
  expect saved_vessel(tab, 3) == before and saved_vessel(tab, 4) == before

  // The same press on the picked jar takes hold.
  stroke(tab, [feet(tab)[2] + foot_to_lid], 500ms)
  expect saved_vessel(tab, 3) != before and saved_vessel(tab, 4) == before
}
