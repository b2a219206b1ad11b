// What comes back after a reload. tabs.tests has what a hidden tab, or a second one, does.
import json
import shading { vec2 }
import test_tabs { css, wait }
import ./helpers {
  ShownJar, cannot_save, draw_vessel, drying, every_jar, expect_sealed_by_stove, first_jar,
  first_total, in_jar, is_turned, jar_list, let_undo_lapse, open_jar, pouring, reload, reload_with,
  saved_part, saved_text, sealed, stroke, total_shown, unreadable, water_and_seal, with_copies,
}
import ./pixels { Color, along, draw }

with test_tabs

test "a sealed jar comes back by the stove, turned, with the same water, at every reload" {
  set_time_limit(900s)
  tab = open_jar()
  total = water_and_seal(tab)
  reload(tab)
  expect_sealed_by_stove(tab, total)
  expect not tab.is_visible(unreadable)

  // The mossy hill was on the right.
  draw(tab)
  expect along(tab, vec2(12, 38), vec2(7, 39)).count(Color.is_moss) >= 5
  expect along(tab, vec2(45, 37), vec2(53, 37)).count(Color.is_fern) >= 3

  for _ in 0..5 {
    wait(10s)
    reload(tab)
    expect_sealed_by_stove(tab, total)
  }
}

test "a page that's closed for an hour opens at the same day and hour, and no longer faster" {
  set_time_limit(900s)
  tab = open_jar()
  draw_vessel(tab, () => {})
  let_undo_lapse(tab)
  stroke(tab, [in_jar(32, 40)], 500ms)
  tab.click("Water")
  wait(4s)
  tab.click("Seal")
  tab.click("Faster")
  while not tab.has_text(css(".conditions"), "Day 3, 12:00") { wait(500ms) }
  total = total_shown(tab)
  tab.close()
  wait(1h)

  later = open_jar()
  expect ["07", "08", "09", "10", "11", "12"].any(
    hour => later.has_text(css(".conditions"), "Day 3, {hour}:00")
  )
  expect total_shown(later) == total and 0 < total < first_total and later.is_visible(sealed)
  expect later.attribute("Faster", "aria-pressed") == "false"
}

test "a reload in the middle of a pour goes on with the rest of that measure" {
  set_time_limit(300s)
  tab = open_jar()
  tab.click("Water")
  wait(1s)
  reload(tab)
  expect tab.is_visible(pouring)
  wait(6s)

  // The measure is 390 ml, and a few have dried off.
  expect tab.is_visible(drying) and 3800 < total_shown(tab) - first_total < 3900
}

test "what a press did is saved as soon as it ends" {
  set_time_limit(300s)
  tab = open_jar()
  tab.click("Stone")
  stroke(tab, [in_jar(20, 28)], 20ms)
  reload(tab)
  expect tab.is_visible(drying)
  expect tab.attribute("Carry", "aria-pressed") == "true"
}

test "four jars come back as they were, unless the save has two in one place" {
  set_time_limit(600s)
  tab = with_copies(3)
  let_undo_lapse(tab)
  tab.type(jar_list, "Jar 2")
  tab.click("Water")
  wait(6s)
  tab.click("Seal")
  wait(250ms)
  before = every_jar(tab)
  expect before.map(jar => jar.total > 7000) == [false, true, false, false]
  reload(tab)
  expect tab.value(jar_list) == "jar_2" and every_jar(tab) == before

  text = saved_text(tab)
  reload_with(tab, text.replace(`{"x":275,"y":184}`, `{"x":60,"y":162}`))
  expect tab.is_visible(unreadable) and every_jar(tab) == [first_jar]
}

test "a jar that was saved when the room had only one opens as Jar 1" {
  set_time_limit(300s)
  tab = open_jar()
  total = water_and_seal(tab)
  jar = saved_part(tab, 1, "jar")
  rest = `"spot":{"x":410,"y":214},"is_turned":true,"seconds":345.5`
  reload_with(tab, "\{\"jar\":{jar},{rest}}")
  expect every_jar(tab) == [ShownJar { ..first_jar, place: "chest", total }] and is_turned(tab, 1)
  expect tab.has_text(css(".conditions"), "Day 3, 12:00") and not tab.is_visible(unreadable)
}

test "a saved jar that's cut in half, or has water outside its glass, gives way to the first jar" {
  set_time_limit(300s)
  tab = open_jar()
  tab.type("Place", "By the stove")
  text = saved_text(tab)

  // The first cell is in a corner of the grid. The total is edited too, so that it still adds up.
  total = json.decode<Int>(saved_part(tab, 1, "jar water total"))
  spilled = text
    .replace(`"vapor":[0,`, `"vapor":[500,`)
    .replace("\"total\":{total}", "\"total\":{total + 500}")

  for spoiled in [text[..text.size / 2], spilled[..]] {
    reload_with(tab, spoiled)
    expect tab.is_visible(unreadable) and total_shown(tab) == first_total
    expect tab.value("Place") == "sill"
  }
}

test "when storage is full, the page says so once in a minute's play, and the weather goes on" {
  set_time_limit(900s)
  tab = open_jar()
  tab.set_storage_full(true)
  var times_said = 0, was_showing = false
  for second in 0..60 {
    if second == 30 { tab.click("Turn") }
    wait(1s)
    showing = tab.count(css(".toast"), showing: cannot_save)
    times_said += showing - (if was_showing and showing > 0 { 1 } else { 0 })
    was_showing = showing > 0
  }

  expect times_said == 1 and not was_showing
  expect tab.has_text(css(".conditions"), "Day 1, 17:00")
}
