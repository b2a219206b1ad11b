// What Undo takes back, and for how long.
import test_tabs { BrowserTab, css, wait }
import ./helpers {
  begin, copy_of_first, drying, empty_jar, every_jar, expect_sealed_by_stove, first_jar,
  first_total, is_turned, jar_list, let_undo_lapse, needs_soil, open_jar, picked, plants_shown,
  reload, sealed, total_shown, water_and_seal, with_copies,
}

with test_tabs

const lowest_undo = css(".toast:last-of-type button", text: "Undo")

fn expect_to_undo(tab: BrowserTab, shapes: [Str], pause: Duration, undo: Str) {
  for shape in shapes {
    begin(tab, shape)
    wait(pause)
  }

  for _ in shapes {
    wait(300ms)
    expect total_shown(tab) == 0
    tab.click(undo)
  }

  wait(300ms)
  expect total_shown(tab) == first_total and not tab.is_visible("Undo")
}

// The one toast that shows has these words.
fn expect_offer(tab: BrowserTab, news: Str) {
  expect tab.count(css(".toast")) == 1 and tab.is_visible(news) and tab.is_visible("Undo")
}

test "after trying two vessels, pressing each Undo in turn brings the garden back" {
  set_time_limit(300s)
  tab = open_jar()
  begin(tab, "Bowl")
  begin(tab, "Flask")
  for _ in 0..2 {
    tab.click(lowest_undo)
    wait(500ms)
  }

  expect total_shown(tab) == first_total
}

test "while any Undo is on offer, it leads back to the garden, one jar at a time" {
  set_time_limit(1200s)
  tab = open_jar()
  for undo in [lowest_undo, css(".toast:first-of-type button", text: "Undo")] {
    expect_to_undo(tab, ["Bowl"], 0s, undo)
    expect_to_undo(tab, ["Bowl", "Flask", "Globe"], 0s, undo)
    expect_to_undo(tab, ["Bowl", "Flask"], 6s, undo)
  }

  // Once an Undo has lapsed, a later one goes no further back than its own jar.
  begin(tab, "Bowl")
  let_undo_lapse(tab)
  begin(tab, "Flask")
  tab.click("Undo")
  wait(300ms)
  expect not tab.is_visible("Undo")
}

test "Planted gives the first jar where the present one stands, and offers Undo" {
  set_time_limit(300s)
  tab = open_jar()
  tab.type("Place", "By the stove")
  tab.click("Water")
  wait(1s)
  tab.click("Seal")
  wait(300ms)
  watered = total_shown(tab)

  begin(tab, "Planted")
  wait(300ms)
  expect total_shown(tab) == first_total and tab.value("Place") == "chest"
  expect tab.is_visible(sealed) and not plants_shown(tab).has(0)
  expect tab.attribute("Carry", "aria-pressed") == "true"

  tab.click("Undo")
  wait(300ms)
  expect total_shown(tab) == watered and watered > 4000
}

test "the only jar can't be removed, and Undo brings another back to the first free place" {
  set_time_limit(300s)
  tab = open_jar()
  tab.click("Remove")
  expect tab.is_visible("The room needs one jar.") and not tab.is_visible("Undo")
  tab.click("Copy")
  let_undo_lapse(tab)
  tab.click("Remove")
  expect tab.is_visible("You've removed Jar 2.") and every_jar(tab) == [first_jar]
  tab.type("Place", "Under the lamp")
  tab.click("Open")
  tab.click("Undo")
  expect picked(tab) == copy_of_first("jar_2", "sill")
  tab.type(jar_list, "Jar 1")
  expect tab.value("Place") == "desk" and tab.is_visible(drying)
}

test "the toast tells of a copy, a bowl and a removal, and of each again as Undo goes back" {
  set_time_limit(300s)
  tab = with_copies(1)
  expect_offer(tab, "You've added Jar 2.")
  begin(tab, "Bowl")
  expect_offer(tab, "You've begun a new jar.")
  tab.click("Remove")
  expect_offer(tab, "You've removed Jar 2.")

  tab.click("Undo")
  expect_offer(tab, "You've begun a new jar.")
  expect picked(tab) == empty_jar("jar_2", "desk")
  tab.click("Undo")
  expect_offer(tab, "You've added Jar 2.")
  expect picked(tab) == copy_of_first("jar_2", "desk")
  tab.click("Undo")
  expect tab.count(css(".toast")) == 0 and every_jar(tab) == [first_jar]

  begin(tab, "Planted")
  expect_offer(tab, "You've begun a new jar.")
}

test "Undo tells a new jar from the removed one whose name it took" {
  set_time_limit(300s)
  tab = with_copies(1)
  for button in ["Remove", "New jar"] { tab.click(button) }
  expect_offer(tab, "You've added Jar 2.")
  tab.click("Undo")
  expect_offer(tab, "You've removed Jar 2.")
  expect picked(tab) == first_jar
  tab.click("Undo")
  expect_offer(tab, "You've added Jar 2.")
  expect picked(tab) == copy_of_first("jar_2", "desk")
}

test "Undo takes back Bowl, New jar and Remove, whichever jar is picked, and so does a reload" {
  set_time_limit(300s)
  tab = with_copies(1)
  let_undo_lapse(tab)
  for button in ["Remove", "New jar", "Bowl"] { tab.click(button) }
  tab.type(jar_list, "Jar 1")
  tab.click("Turn")
  if each(false, true) {
    reload(tab)
  } else {
    tab.click("Undo")
    expect picked(tab) == empty_jar("jar_2", "desk") and tab.is_visible("You've added Jar 2.")
    tab.click("Undo")
    expect every_jar(tab) == [first_jar]
    tab.click("Undo")
  }

  expect picked(tab) == copy_of_first("jar_2", "desk") and not tab.is_visible("Undo")
  expect is_turned(tab, 1) and not is_turned(tab, 2)
}

test "a reload undoes every new jar while Undo is on offer, and none once it has lapsed" {
  set_time_limit(600s)
  tab = open_jar()
  total = water_and_seal(tab)
  for shape in ["Bowl", "Flask"] { begin(tab, shape) }
  wait(9s)
  reload(tab)
  expect_sealed_by_stove(tab, total)

  begin(tab, "Planted")
  wait(300ms)
  expect_sealed_by_stove(tab, first_total)
  tab.click("Undo")
  wait(300ms)
  expect_sealed_by_stove(tab, total)

  begin(tab, "Bowl")
  let_undo_lapse(tab)
  reload(tab)
  expect tab.is_visible(needs_soil)
}
