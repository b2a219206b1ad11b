// Several jars in the room.
import shading { vec2 }
import test_tabs { BrowserTab, css, wait }
import ./helpers {
  copy_of_first, empty_jar, every_jar, feet, first_jar, in_jar, is_turned, jar_list, let_undo_lapse,
  look_around, needs_soil, no_place, picked, pouring, row, stroke, too_full, with_copies,
}

with test_tabs

fn marked(tab: BrowserTab) -> List<Text> {
  tab.texts(css(".comparison [aria-current=true], .name-tag.picked"))
}

test "three copies fill the room in order, and then it has no place for another" {
  set_time_limit(300s)
  tab = with_copies(3)
  expect tab.is_visible("You've added Jar 4.") and not tab.is_visible(no_place)
  wait(4s)
  for button in ["Copy", "New jar"] { tab.click(button) }
  expect tab.count(css(".toast"), showing: no_place) == 2
  expect tab.value(jar_list) == "jar_4" and tab.attribute("Carry", "aria-pressed") == "true"
  expect every_jar(tab) == [
    first_jar,
    copy_of_first("jar_2", "desk"),
    copy_of_first("jar_3", "shelf"),
    copy_of_first("jar_4", "chest"),
  ]

  // A refusal doesn't put off the end of Undo.
  wait(6500ms)
  expect not tab.is_visible("Undo")
}

test "Room view gives each jar's own figures, and marks the picked one" {
  set_time_limit(300s)
  tab = with_copies(1)
  tab.click("Gravel")
  wait(500ms)
  stroke(tab, [in_jar(54, 30)], 300ms)
  tab.click("New jar")
  expect tab.count(css(".comparison")) == 0
  look_around(tab)
  expect tab.texts(css(".comparison th"))
    == ["Name", "All water", "Lid", "Moss", "Ferns", "Mushrooms"]
  expect row(tab, 1)[..3] == ["Jar 1", "374.8 ml", "Sealed"]
  expect row(tab, 3) == ["Jar 3", "0.0 ml", "Open", "0", "0", "0"] and row(tab, 4).is_empty()
  expect marked(tab) == ["Jar 3", "Jar 3"]

  // The gravel buried some of the second jar's moss.
  tab.type(jar_list, "Jar 2")
  expect row(tab, 2)
    == ["Jar 2", tab.texts(css(".water dd"))[4], "Open"] + tab.texts(css(".census b"))
  expect row(tab, 1)[3] != row(tab, 2)[3] and marked(tab) == ["Jar 2", "Jar 2"]
}

test "a jar's pour goes on while another is picked, and a press in Room view picks it again" {
  set_time_limit(300s)
  tab = with_copies(1)
  let_undo_lapse(tab)
  while not tab.is_visible(too_full) { tab.click("Water") }
  tab.type(jar_list, "Jar 1")
  wait(4300ms)
  look_around(tab)
  expect picked(tab) == first_jar and not tab.is_visible("Undo")
  expect row(tab, 2)[2] == "Open" and (row(tab, 2)[1].replace(" ml", "").to_float() else 0) > 600

  stroke(tab, [feet(tab)[1] - vec2(0, 25)], 20ms)
  expect tab.value(jar_list) == "jar_2" and tab.is_visible(pouring)
}

test "a jar that's put in a taken place swaps with the other, and one that's carried past doesn't" {
  set_time_limit(300s)
  tab = with_copies(1)
  look_around(tab)
  (sill, desk) = (feet(tab)[0], feet(tab)[1])
  tab.click("Turn")
  tab.type("Place", "On the windowsill")
  let_undo_lapse(tab)
  expect (feet(tab)[0] - desk).length() < 1 and (feet(tab)[1] - sill).length() < 1
  expect is_turned(tab, 2) and not is_turned(tab, 1)

  stroke(tab, [sill, desk, desk + vec2(175, 40)].map(foot => foot - vec2(0, 30)), 500ms)
  expect tab.value("Place") == "chest" and (feet(tab)[0] - desk).length() < 1
  tab.click("New jar")
  expect tab.is_visible(needs_soil) and tab.attribute("Glass", "aria-pressed") == "true"
  expect every_jar(tab) == [
    copy_of_first("jar_1", "desk"),
    copy_of_first("jar_2", "chest"),
    empty_jar("jar_3", "sill"),
  ]
}
