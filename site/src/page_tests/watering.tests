// Water and Mist.
import test_tabs { becomes_true, css, wait }
import ./helpers {
  ShownJar, begin, drying, first_jar, first_total, in_jar, jar_list, let_undo_lapse, look_around,
  misting, needs_soil, open_jar, picked, pouring, reload, row, stroke, too_full, total_shown,
}

with test_tabs

test "a full jar says that it can't take another measure, and is kept" {
  set_time_limit(300s)
  tab = open_jar()
  tab.type("Place", "By the stove")
  tab.click("Water")
  expect not tab.is_visible(too_full)
  for _ in 0..12 { tab.click("Water") }
  expect tab.has_text(css("main"), too_full)

  wait(5s)
  expect tab.value("Place") == "chest" and total_shown(tab) > first_total
}

test "once Water is refused, so is Mist" {
  set_time_limit(300s)
  tab = open_jar()
  tab.click("New jar")
  while not tab.is_visible(too_full) { tab.click("Water") }
  tab.click("Mist")
  expect tab.count(css(".toast"), showing: too_full) == 2
}

test "a measure that waits at a flask's brim is still pouring, and Water and Mist are refused" {
  set_time_limit(600s)
  tab = open_jar()
  begin(tab, "Flask")
  stroke(tab, [in_jar(32, 16)], 15s)
  tab.click("Water")
  wait(12s)
  for button in ["Water", "Mist"] { tab.click(button) }
  expect tab.count(css(".toast"), showing: too_full) == 2 and tab.is_visible(pouring)

  tab.click("Faster")
  expect becomes_true(13s, () => tab.is_visible(drying)) and total_shown(tab) > 6800
}

test "a mist goes into a jar of soil, which stays open, with Soil in hand" {
  set_time_limit(300s)
  tab = open_jar()
  tab.click("New jar")
  tab.click("Soil")
  wait(1s)
  stroke(tab, [in_jar(32, 30)], 2s)
  tab.click("Mist")
  expect tab.is_visible(misting)
  wait(3s)
  expect tab.is_visible(drying) and 98 <= total_shown(tab) <= 100
  expect tab.attribute("Soil", "aria-pressed") == "true"
}

test "three quick mists add up, and a jar with no soil still asks for that" {
  set_time_limit(300s)
  tab = open_jar()
  for button in ["New jar", "Mist", "Mist", "Mist"] { tab.click(button) }
  expect tab.is_visible(needs_soil)
  wait(5s)
  expect tab.is_visible(needs_soil) and 298 <= total_shown(tab) <= 300
}

test "a mist adds to a measure that's still pouring" {
  set_time_limit(300s)
  tab = open_jar()
  for button in ["New jar", "Water", "Mist"] { tab.click(button) }
  wait(5s)
  expect 1598 <= total_shown(tab) <= 1600
}

test "a sealed jar says that it's being misted, even with Faster, and is then sealed again" {
  set_time_limit(300s)
  tab = open_jar()
  is_fast = each(false, true)
  if is_fast { tab.click("Faster") }
  tab.click("Mist")
  expect tab.is_visible(misting) and tab.is_visible("Seal")
  wait(if is_fast { 200ms } else { 1s })
  expect picked(tab) == ShownJar { ..first_jar, total: first_total + 100 }
    and not tab.is_visible("Undo")

  // A measure has the last word, on the label and on the lid.
  for button in ["Mist", "Water"] { tab.click(button) }
  wait(300ms)
  expect tab.is_visible(pouring)
  wait(6s)
  expect tab.is_visible(drying)
}

test "a mist goes into the jar that was picked when it was pressed" {
  set_time_limit(300s)
  tab = open_jar()
  for button in ["New jar", "Mist"] { tab.click(button) }
  tab.type(jar_list, "Jar 1")
  wait(2300ms)
  look_around(tab)
  expect row(tab, 1)[..3] == ["Jar 1", "374.8 ml", "Sealed"]
  expect ["9.8 ml", "9.9 ml", "10.0 ml"].has(row(tab, 2)[1]) and row(tab, 2)[2] == "Open"
}

test "a mist goes on after a reload, and offers no Undo" {
  set_time_limit(300s)
  tab = open_jar()
  tab.click("New jar")
  let_undo_lapse(tab)
  tab.click("Mist")
  expect not tab.is_visible("Undo")
  reload(tab)
  wait(3s)
  expect tab.value(jar_list) == "jar_2" and 98 <= total_shown(tab) <= 100
  expect not tab.is_visible("Undo")
}
