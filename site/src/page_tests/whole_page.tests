// The label, the GPU, and what holds of all the controls. The files beside this have the rest.
import json
import shading { Vec2, vec2 }
import test_tabs { BrowserTab, css, open_tab, wait }
import ../tools { Tool }
import ./helpers {
  ShownJar, begin, cannot_save, copy_of_first, draw_vessel, drying, every_jar,
  expect_sealed_by_stove, first_jar, first_total, hide_for, in_jar, in_room, is_turned, jar_list,
  let_undo_lapse, meddle, needs_soil, open_jar, picked, plants_shown, point, pouring, press_times,
  reload, reload_with, saved_part, saved_text, saved_vessel, sealed, stroke, tab_to_picture,
  total_shown, unreadable, water_and_seal, water_shown, with_copies,
}
import ./pixels { Color, along, draw }

with test_tabs

test "without WebGPU, the page says so" {
  expect open_tab("/").is_visible("This page needs WebGPU.")
}

test "the label's figures add up to the same total until the lid is opened" {
  set_time_limit(300s)
  tab = open_jar()
  first = water_shown(tab)
  expect first[2] > first[0] > first[3] > first[1] > 0
  expect tab.texts(css(".state")) == [sealed]
  expect not tab.texts(css(".census b")).has("0")

  tab.type("Place", "By the stove")
  tab.click("Faster")
  wait(3s)
  later = water_shown(tab)
  expect later[0] != first[0] and later[..4].sum() == later[4] == first[4]
  expect tab.has_text(css(".conditions"), "Day 1, 11:00 · glass 19 to 35 °C")

  tab.click("Open")
  wait(1s)
  expect total_shown(tab) < first[4] and tab.is_visible(drying)

  tab.click("Glass")
  tab.click("Globe")
  wait(300ms)
  expect water_shown(tab) == [0, 0, 0, 0, 0] and tab.is_visible(needs_soil)
  expect tab.texts(css(".census b")) == ["0", "0", "0"]
}

test "the jar outlasts the loss of the GPU" {
  set_time_limit(300s)
  tab = open_jar()
  tab.click("Turn")
  tab.lose_gpu(missing_for: 1s)
  wait(3500ms)
  draw(tab)
  expect along(tab, vec2(12, 38), vec2(7, 39)).count(Color.is_moss) >= 5
}

test "burying the mossy hill lowers the label's count of moss, and no other" {
  set_time_limit(300s)
  tab = open_jar()
  expect tab.texts(css(".census p span"))[..3] == ["Moss", "Ferns", "Mushrooms"]
  before = plants_shown(tab)
  tab.click("Gravel")
  stroke(tab, [in_jar(54, 30)], 300ms)
  wait(1s)
  after = plants_shown(tab)
  expect after[0] < before[0] - 10 and after[1] >= before[1] and after[2] >= before[2]
}

test "no button, tool or broken-off press replaces the jar" {
  set_time_limit(300s)
  tab = open_jar()
  tab.type("Place", "By the stove")
  tab.click("Water")
  wait(6s)
  for tool in Tool.all {
    tab.click(tool.label)
    for at in [in_jar(20, 28), in_jar(30, 47), in_jar(-9, 30)] { stroke(tab, [at], 20ms) }
    meddle(tab, :get_canceled)
    expect tab.value("Place") == "chest"
  }

  for button in ["Seal", "Open", "Mist", "Turn", "Room", "Climate", "Faster"] { tab.click(button) }
  wait(300ms)
  expect tab.value("Place") == "chest" and total_shown(tab) > 7000
}

test "a sealed jar comes back by the stove, turned, with the same water, at every reload" {
  set_time_limit(900s)
  tab = open_jar()
  total = water_and_seal(tab)
  reload(tab)
  expect_sealed_by_stove(tab, total)
  expect not tab.is_visible(unreadable)

  // The mossy hill was on the right.
  draw(tab)
  expect along(tab, vec2(12, 38), vec2(7, 39)).count(Color.is_moss) >= 5
  expect along(tab, vec2(45, 37), vec2(53, 37)).count(Color.is_fern) >= 3

  for _ in 0..5 {
    wait(10s)
    reload(tab)
    expect_sealed_by_stove(tab, total)
  }
}

test "a page that's closed for an hour opens at the same day and hour, and no longer faster" {
  set_time_limit(900s)
  tab = open_jar()
  draw_vessel(tab, () => {})
  let_undo_lapse(tab)
  stroke(tab, [in_jar(32, 40)], 500ms)
  tab.click("Water")
  wait(4s)
  tab.click("Seal")
  tab.click("Faster")
  while not tab.has_text(css(".conditions"), "Day 3, 12:00") { wait(500ms) }
  total = total_shown(tab)
  tab.close()
  wait(1h)

  later = open_jar()
  expect ["07", "08", "09", "10", "11", "12"].any(
    hour => later.has_text(css(".conditions"), "Day 3, {hour}:00")
  )
  expect total_shown(later) == total and 0 < total < first_total and later.is_visible(sealed)
  expect later.attribute("Faster", "aria-pressed") == "false"
}

test "a reload in the middle of a pour goes on with the rest of that measure" {
  set_time_limit(300s)
  tab = open_jar()
  tab.click("Water")
  wait(1s)
  reload(tab)
  expect tab.is_visible(pouring)
  wait(6s)

  // The measure is 390 ml, and a few have dried off.
  expect tab.is_visible(drying) and 3800 < total_shown(tab) - first_total < 3900
}

test "what a press did is saved as soon as it ends" {
  set_time_limit(300s)
  tab = open_jar()
  tab.click("Stone")
  stroke(tab, [in_jar(20, 28)], 20ms)
  reload(tab)
  expect tab.is_visible(drying)
  expect tab.attribute("Carry", "aria-pressed") == "true"
}

test "a saved jar that's cut in half, or has water outside its glass, gives way to the first jar" {
  set_time_limit(300s)
  tab = open_jar()
  tab.type("Place", "By the stove")
  text = saved_text(tab)

  // The first cell is in a corner of the grid. The total is edited too, so that it still adds up.
  total = json.decode<Int>(saved_part(tab, 1, "jar water total"))
  spilled = text
    .replace(`"vapor":[0,`, `"vapor":[500,`)
    .replace("\"total\":{total}", "\"total\":{total + 500}")

  for spoiled in [text[..text.size / 2], spilled[..]] {
    reload_with(tab, spoiled)
    expect tab.is_visible(unreadable) and total_shown(tab) == first_total
    expect tab.value("Place") == "sill"
  }
}

test "when storage is full, the page says so once in a minute's play, and the weather goes on" {
  set_time_limit(900s)
  tab = open_jar()
  tab.set_storage_full(true)
  var times_said = 0, was_showing = false
  for second in 0..60 {
    if second == 30 { tab.click("Turn") }
    wait(1s)
    showing = tab.count(css(".toast"), showing: cannot_save)
    times_said += showing - (if was_showing and showing > 0 { 1 } else { 0 })
    was_showing = showing > 0
  }

  expect times_said == 1 and not was_showing
  expect tab.has_text(css(".conditions"), "Day 1, 17:00")
}

test "a hidden tab doesn't save, and takes up another tab's jar when it's shown again" {
  set_time_limit(600s)
  first = open_jar()
  first.hide()
  second = open_jar()
  total = water_and_seal(second)
  second.close()
  saved = saved_text(first)
  wait(1m)
  expect saved_text(first) == saved

  first.show()
  expect_sealed_by_stove(first, total)
  wait(4s)
  reload(first)
  expect_sealed_by_stove(first, total)
}

test "a tab's Undo can't bring back a jar in place of another tab's newer one" {
  set_time_limit(600s)
  first = open_jar()
  begin(first, "Bowl")

  // With nothing newer saved, a tab that's shown again carries on.
  first.hide()
  first.show()
  wait(300ms)
  expect first.is_visible(needs_soil) and first.is_visible("Undo")

  first.hide()
  second = open_jar()
  total = water_and_seal(second)
  second.hide()
  first.show()
  wait(300ms)
  expect_sealed_by_stove(first, total)
  expect not first.is_visible("Undo")
}

test "a new jar whose Undo ends in a hidden tab is saved when that's shown again" {
  set_time_limit(300s)
  tab = open_jar()
  begin(tab, "Bowl")
  wait(9500ms)
  tab.hide()
  wait(1s)
  tab.show()
  expect not tab.is_visible("Undo")
  reload(tab)
  expect tab.is_visible(needs_soil)
}

// Makes a bowl, fills it and seals it, all before its Undo lapses. Returns its total.
fn seal_new_bowl(tab: BrowserTab) -> Int {
  begin(tab, "Bowl")
  stroke(tab, [in_jar(32, 30)], 2s)
  tab.click("Water")
  wait(5s)
  tab.click("Seal")
  wait(250ms)
  expect tab.is_visible("Undo") and 2500 < total_shown(tab) < 3000
  total_shown(tab)
}

test "a new bowl is kept if its Undo lapses in a hidden tab, which is then closed" {
  set_time_limit(600s)
  tab = open_jar()
  total = seal_new_bowl(tab)
  hide_for(tab, 1m)
  tab.close()
  later = open_jar()
  expect total_shown(later) == total and later.is_visible(sealed)
}

test "a new bowl whose Undo lapses in a hidden tab gives way to another tab's newer jar" {
  set_time_limit(600s)
  first = open_jar()
  _ = seal_new_bowl(first)
  first.hide()
  second = open_jar()
  total = water_and_seal(second)
  second.close()
  wait(1m)
  first.close()
  expect_sealed_by_stove(open_jar(), total)
}

test "if a hidden tab can't save when its Undo lapses, it says so once it's shown" {
  set_time_limit(300s)
  tab = open_jar()
  begin(tab, "Bowl")
  tab.set_storage_full(true)
  hide_for(tab, 1m)
  tab.show()
  expect tab.is_visible(cannot_save)
}

test "of two tabs in view, each keeps its own jar, and the last to save wins" {
  set_time_limit(600s)
  (first, second) = (open_jar(), open_jar())
  first.type("Place", "By the stove")
  second.click("Open")
  wait(4s)
  expect first.is_visible(sealed) and second.value("Place") == "sill"

  first.click("Turn")
  reload(second)
  expect_sealed_by_stove(second, first_total)
}

test "four jars come back as they were, unless the save has two in one place" {
  set_time_limit(600s)
  tab = with_copies(3)
  let_undo_lapse(tab)
  tab.type(jar_list, "Jar 2")
  tab.click("Water")
  wait(6s)
  tab.click("Seal")
  wait(250ms)
  before = every_jar(tab)
  expect before.map(jar => jar.total > 7000) == [false, true, false, false]
  reload(tab)
  expect tab.value(jar_list) == "jar_2" and every_jar(tab) == before

  text = saved_text(tab)
  reload_with(tab, text.replace(`{"x":275,"y":184}`, `{"x":60,"y":162}`))
  expect tab.is_visible(unreadable) and every_jar(tab) == [first_jar]
}

test "a jar that was saved when the room had only one opens as Jar 1" {
  set_time_limit(300s)
  tab = open_jar()
  total = water_and_seal(tab)
  jar = saved_part(tab, 1, "jar")
  rest = `"spot":{"x":410,"y":214},"is_turned":true,"seconds":345.5`
  reload_with(tab, "\{\"jar\":{jar},{rest}}")
  expect every_jar(tab) == [ShownJar { ..first_jar, place: "chest", total }] and is_turned(tab, 1)
  expect tab.has_text(css(".conditions"), "Day 3, 12:00") and not tab.is_visible(unreadable)
}

test "a hidden tab takes up the whole room that another tab saved" {
  set_time_limit(300s)
  first = with_copies(2)
  first.hide()
  second = with_copies(1)
  let_undo_lapse(second)
  second.type("Place", "By the stove")
  second.close()
  first.show()
  expect first.value(jar_list) == "jar_2" and not first.is_visible("Undo")
  expect every_jar(first) == [first_jar, copy_of_first("jar_2", "chest")]
}

type Leaving = before_lapse | after_lapse | after_another_saved

test "however a hidden tab is closed, the page opens on the newest room that Undo can't take back" {
  set_time_limit(900s)
  (buttons, leaving) = (each("Glass,Bowl", "Remove", "New jar,Flask,Copy"), each(Leaving.all))
  tab = with_copies(1)
  let_undo_lapse(tab, out_of_sight: true)
  before = every_jar(tab)
  for button in buttons.split(',') { tab.click(button) }
  after = every_jar(tab)
  expect after != before

  saved = saved_text(tab)
  hide_for(tab, 9s)
  expect saved_text(tab) == saved
  if leaving == :after_another_saved {
    other = open_jar()
    other.type("Place", "By the stove")
    other.close()
  }

  if leaving != :before_lapse { wait(1m) }
  tab.close()
  expect every_jar(open_jar()) == match leaving {
    :before_lapse => before
    :after_lapse => after
    :after_another_saved => [before[0], copy_of_first("jar_2", "chest")]
  }
}

// The release happens in another tab, so this one never hears it.
fn leave_and_return(tab: BrowserTab) {
  hide_for(tab, 1s)
  tab.show()
}

test "soil stops pouring when the tab is hidden, and a new press pours as usual" {
  set_time_limit(300s)
  tab = open_jar()
  before = plants_shown(tab).sum()
  tab.click("Soil")
  point(tab, in_jar(32, 28))
  tab.pointer_down()
  wait(200ms)
  leave_and_return(tab)
  for x in [12, 22, 32, 42, 52] {
    point(tab, in_jar(F32(x), 28))
    wait(1s)
  }

  left = plants_shown(tab).sum()
  expect left >= before / 2

  tab.pointer_up()
  stroke(tab, [in_jar(12, 28), in_jar(52, 28)], 1s)
  expect plants_shown(tab).sum() < left / 2
}

test "half of a vessel is dropped when the tab is hidden" {
  set_time_limit(300s)
  tab = open_jar()
  draw_vessel(tab, () => leave_and_return(tab))
  expect picked(tab) == first_jar and not tab.is_visible("Undo")
}

type Means = mouse | finger | keyboard

// Both places are in the jar, from close up.
fn move_by(tab: BrowserTab, means: Means, from: Vec2, to: Vec2) {
  (pixel, way) = (in_jar(to.x, to.y), to - from)
  match means {
    :mouse => point(tab, pixel)
    :finger => tab.finger_move(css("canvas"), F64(pixel.x), F64(pixel.y))
    :keyboard => {
      press_times(tab, if way.x < 0 { "left" } else { "right" }, way.x.abs().to_int_clamped())
      press_times(tab, if way.y < 0 { "up" } else { "down" }, way.y.abs().to_int_clamped())
    }
  }
}

// `from` is where the keyboard's ring is.
fn press_by(tab: BrowserTab, means: Means, from: Vec2, at: Vec2) {
  pixel = in_jar(at.x, at.y)
  if means == :keyboard { tab_to_picture(tab) }
  if means != :finger { move_by(tab, means, from, at) }
  match means {
    :mouse => tab.pointer_down()
    :finger => tab.finger_down(css("canvas"), F64(pixel.x), F64(pixel.y))
    :keyboard => tab.key_down("space")
  }
}

fn release_by(tab: BrowserTab, means: Means) {
  match means {
    :mouse => tab.pointer_up()
    :finger => tab.finger_up()
    :keyboard => tab.key_up("space")
  }
}

test "after the tab has been hidden, no tool acts for a press from before, however it was made" {
  set_time_limit(900s)
  (tab, means) = (open_jar(), each(Means.all))
  var hand = vec2(38, 33)
  for tool in Tool.all {
    tab.press_in(tool.label, "enter")

    // These two take hold of something. The others act wherever they're dragged to.
    start = vec2(if tool is :hand | :lid { 40 } else { 64 }, 28)
    press_by(tab, means, hand, start)
    leave_and_return(tab)
    vessel = saved_vessel(tab, 1)

    hand = vec2(24, 44)
    move_by(tab, means, start, hand)
    if means == :keyboard { tab.key_repeat("space") }
    wait(700ms)
    release_by(tab, means)
    expect picked(tab) == first_jar and tab.is_visible("Open")
    expect saved_vessel(tab, 1) == vessel and not tab.is_visible("Undo")
  }
}

test "a carried jar is let go when the tab is hidden" {
  set_time_limit(300s)
  tab = open_jar()
  point(tab, in_jar(32, 30))
  tab.pointer_down()
  point(tab, in_room(302, 154))
  wait(1s)
  expect tab.is_visible(css(".label.faded"))

  leave_and_return(tab)
  point(tab, in_room(411, 190))
  wait(300ms)
  expect tab.value("Place") == "desk" and not tab.is_visible(css(".label.faded"))
}
