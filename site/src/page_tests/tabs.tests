// A tab that's hidden, and two tabs that share one save.
import shading { Vec2, vec2 }
import test_tabs { BrowserTab, css, wait }
import ../tools { Tool }
import ./helpers {
  begin, cannot_save, copy_of_first, draw_vessel, every_jar, expect_sealed_by_stove, first_jar,
  first_total, hide_for, in_jar, in_room, jar_list, let_undo_lapse, needs_soil, open_jar, picked,
  plants_shown, point, press_times, reload, saved_text, saved_vessel, sealed, stroke,
  tab_to_picture, total_shown, water_and_seal, with_copies,
}

with test_tabs

// Makes a bowl, fills it and seals it, all before its Undo lapses. Returns its total.
fn seal_new_bowl(tab: BrowserTab) -> Int {
  begin(tab, "Bowl")
  stroke(tab, [in_jar(32, 30)], 2s)
  tab.click("Water")
  wait(5s)
  tab.click("Seal")
  wait(250ms)
  expect tab.is_visible("Undo") and 2500 < total_shown(tab) < 3000
  total_shown(tab)
}

type Leaving = before_lapse | after_lapse | after_another_saved

// The release happens in another tab, so this one never hears it.
fn leave_and_return(tab: BrowserTab) {
  hide_for(tab, 1s)
  tab.show()
}

type Means = mouse | finger | keyboard

// Both places are in the jar, from close up.
fn move_by(tab: BrowserTab, means: Means, from: Vec2, to: Vec2) {
  (pixel, way) = (in_jar(to.x, to.y), to - from)
  match means {
    :mouse => point(tab, pixel)
    :finger => tab.finger_move(css("canvas"), F64(pixel.x), F64(pixel.y))
    :keyboard => {
      press_times(tab, if way.x < 0 { "left" } else { "right" }, way.x.abs().to_int_clamped())
      press_times(tab, if way.y < 0 { "up" } else { "down" }, way.y.abs().to_int_clamped())
    }
  }
}

// `from` is where the keyboard's ring is.
fn press_by(tab: BrowserTab, means: Means, from: Vec2, at: Vec2) {
  pixel = in_jar(at.x, at.y)
  if means == :keyboard { tab_to_picture(tab) }
  if means != :finger { move_by(tab, means, from, at) }
  match means {
    :mouse => tab.pointer_down()
    :finger => tab.finger_down(css("canvas"), F64(pixel.x), F64(pixel.y))
    :keyboard => tab.key_down("space")
  }
}

fn release_by(tab: BrowserTab, means: Means) {
  match means {
    :mouse => tab.pointer_up()
    :finger => tab.finger_up()
    :keyboard => tab.key_up("space")
  }
}

// ## When a hidden tab saves

test "a new bowl is kept if its Undo lapses in a hidden tab, which is then closed" {
  set_time_limit(600s)
  tab = open_jar()
  total = seal_new_bowl(tab)
  hide_for(tab, 1m)
  tab.close()
  later = open_jar()
  expect total_shown(later) == total and later.is_visible(sealed)
}

test "a new jar is kept if its Undo lapses in a hidden tab, which is then shown and reloaded" {
  set_time_limit(300s)
  tab = open_jar()
  begin(tab, "Bowl")
  wait(9500ms)
  tab.hide()
  wait(1s)
  tab.show()
  expect not tab.is_visible("Undo")
  reload(tab)
  expect tab.is_visible(needs_soil)
}

test "a new bowl whose Undo lapses in a hidden tab gives way to another tab's newer jar" {
  set_time_limit(600s)
  first = open_jar()
  _ = seal_new_bowl(first)
  first.hide()
  second = open_jar()
  total = water_and_seal(second)
  second.close()
  wait(1m)
  first.close()
  expect_sealed_by_stove(open_jar(), total)
}

test "however a hidden tab is closed, the page opens on the newest room that Undo can't take back" {
  set_time_limit(900s)
  (buttons, leaving) = (each("Glass,Bowl", "Remove", "New jar,Flask,Copy"), each(Leaving.all))
  tab = with_copies(1)
  let_undo_lapse(tab, out_of_sight: true)
  before = every_jar(tab)
  for button in buttons.split(',') { tab.click(button) }
  after = every_jar(tab)
  expect after != before

  saved = saved_text(tab)
  hide_for(tab, 9s)
  expect saved_text(tab) == saved
  if leaving == :after_another_saved {
    other = open_jar()
    other.type("Place", "By the stove")
    other.close()
  }

  if leaving != :before_lapse { wait(1m) }
  tab.close()
  expect every_jar(open_jar()) == match leaving {
    :before_lapse => before
    :after_lapse => after
    :after_another_saved => [before[0], copy_of_first("jar_2", "chest")]
  }
}

test "if a hidden tab can't save when its Undo lapses, it says so once it's shown" {
  set_time_limit(300s)
  tab = open_jar()
  begin(tab, "Bowl")
  tab.set_storage_full(true)
  hide_for(tab, 1m)
  tab.show()
  expect tab.is_visible(cannot_save)
}

// ## Another tab's room

test "a hidden tab with no Undo to lapse saves nothing, and takes up another's jar when it's shown" {
  set_time_limit(600s)
  first = open_jar()
  first.hide()
  second = open_jar()
  total = water_and_seal(second)
  second.close()
  saved = saved_text(first)
  wait(1m)
  expect saved_text(first) == saved

  first.show()
  expect_sealed_by_stove(first, total)
  wait(4s)
  reload(first)
  expect_sealed_by_stove(first, total)
}

test "a hidden tab takes up the whole room that another tab saved" {
  set_time_limit(300s)
  first = with_copies(2)
  first.hide()
  second = with_copies(1)
  let_undo_lapse(second)
  second.type("Place", "By the stove")
  second.close()
  first.show()
  expect first.value(jar_list) == "jar_2" and not first.is_visible("Undo")
  expect every_jar(first) == [first_jar, copy_of_first("jar_2", "chest")]
}

test "a tab's Undo can't bring back a jar in place of another tab's newer one" {
  set_time_limit(600s)
  first = open_jar()
  begin(first, "Bowl")

  // With nothing newer saved, a tab that's shown again carries on.
  first.hide()
  first.show()
  wait(300ms)
  expect first.is_visible(needs_soil) and first.is_visible("Undo")

  first.hide()
  second = open_jar()
  total = water_and_seal(second)
  second.hide()
  first.show()
  wait(300ms)
  expect_sealed_by_stove(first, total)
  expect not first.is_visible("Undo")
}

test "of two tabs in view, each keeps its own jar, and the last to save wins" {
  set_time_limit(600s)
  (first, second) = (open_jar(), open_jar())
  first.type("Place", "By the stove")
  second.click("Open")
  wait(4s)
  expect first.is_visible(sealed) and second.value("Place") == "sill"

  first.click("Turn")
  reload(second)
  expect_sealed_by_stove(second, first_total)
}

// ## Leaving in the middle of a press

test "soil stops pouring when the tab is hidden, and a new press pours as usual" {
  set_time_limit(300s)
  tab = open_jar()
  before = plants_shown(tab).sum()
  tab.click("Soil")
  point(tab, in_jar(32, 28))
  tab.pointer_down()
  wait(200ms)
  leave_and_return(tab)
  for x in [12, 22, 32, 42, 52] {
    point(tab, in_jar(F32(x), 28))
    wait(1s)
  }

  left = plants_shown(tab).sum()
  expect left >= before / 2

  tab.pointer_up()
  stroke(tab, [in_jar(12, 28), in_jar(52, 28)], 1s)
  expect plants_shown(tab).sum() < left / 2
}

test "half of a vessel is dropped when the tab is hidden" {
  set_time_limit(300s)
  tab = open_jar()
  draw_vessel(tab, () => leave_and_return(tab))
  expect picked(tab) == first_jar and not tab.is_visible("Undo")
}

test "a carried jar is let go when the tab is hidden" {
  set_time_limit(300s)
  tab = open_jar()
  point(tab, in_jar(32, 30))
  tab.pointer_down()
  point(tab, in_room(302, 154))
  wait(1s)
  expect tab.is_visible(css(".label.faded"))

  leave_and_return(tab)
  point(tab, in_room(411, 190))
  wait(300ms)
  expect tab.value("Place") == "desk" and not tab.is_visible(css(".label.faded"))
}

test "after the tab has been hidden, no tool acts for a press from before, however it was made" {
  set_time_limit(900s)
  (tab, means) = (open_jar(), each(Means.all))
  var hand = vec2(38, 33)
  for tool in Tool.all {
    tab.press_in(tool.label, "enter")

    // These two take hold of something. The others act wherever they're dragged to.
    start = vec2(if tool is :hand | :lid { 40 } else { 64 }, 28)
    press_by(tab, means, hand, start)
    leave_and_return(tab)
    vessel = saved_vessel(tab, 1)

    hand = vec2(24, 44)
    move_by(tab, means, start, hand)
    if means == :keyboard { tab.key_repeat("space") }
    wait(700ms)
    release_by(tab, means)
    expect picked(tab) == first_jar and tab.is_visible("Open")
    expect saved_vessel(tab, 1) == vessel and not tab.is_visible("Undo")
  }
}
