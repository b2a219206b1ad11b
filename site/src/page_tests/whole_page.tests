// The label, the GPU, and what holds of all the controls. The files beside this have the rest.
import shading { vec2 }
import test_tabs { css, open_tab, wait }
import ../tools { Tool }
import ./helpers {
  drying, first_jar, first_total, in_jar, meddle, needs_soil, open_jar, picked, plants_shown,
  sealed, stroke, total_shown, water_shown,
}
import ./pixels { Color, along, draw }

with test_tabs

test "without WebGPU, the page says so" {
  expect open_tab("/").is_visible("This page needs WebGPU.")
}

test "the jar outlasts the loss of the GPU" {
  set_time_limit(300s)
  tab = open_jar()
  tab.click("Turn")
  tab.lose_gpu(missing_for: 1s)
  wait(3500ms)
  draw(tab)
  expect along(tab, vec2(12, 38), vec2(7, 39)).count(Color.is_moss) >= 5
}

test "the label's figures add up to the same total until the lid is opened" {
  set_time_limit(300s)
  tab = open_jar()
  first = water_shown(tab)
  expect first[2] > first[0] > first[3] > first[1] > 0
  expect tab.texts(css(".state")) == [sealed]
  expect not tab.texts(css(".census b")).has("0")

  tab.type("Place", "By the stove")
  tab.click("Faster")
  wait(3s)
  later = water_shown(tab)
  expect later[0] != first[0] and later[..4].sum() == later[4] == first[4]
  expect tab.has_text(css(".conditions"), "Day 1, 11:00 · glass 19 to 35 °C")

  tab.click("Open")
  wait(1s)
  expect total_shown(tab) < first[4] and tab.is_visible(drying)

  tab.click("Glass")
  tab.click("Globe")
  wait(300ms)
  expect water_shown(tab) == [0, 0, 0, 0, 0] and tab.is_visible(needs_soil)
  expect tab.texts(css(".census b")) == ["0", "0", "0"]
}

test "README.md's first experiment gives the figures that it says" {
  set_time_limit(600s)
  tab = open_jar()
  expect picked(tab) == first_jar and water_shown(tab)[0] < 1000

  tab.type("Place", "By the stove")
  tab.click("Faster")
  wait(10s)
  expect water_shown(tab)[0] > 1100 and total_shown(tab) == first_total

  tab.click("Mist")
  wait(500ms)
  expect tab.is_visible(sealed) and total_shown(tab) == first_total + 100
}

test "burying the mossy hill lowers the label's count of moss, and no other" {
  set_time_limit(300s)
  tab = open_jar()
  expect tab.texts(css(".census p span"))[..3] == ["Moss", "Ferns", "Mushrooms"]
  before = plants_shown(tab)
  tab.click("Gravel")
  stroke(tab, [in_jar(54, 30)], 300ms)
  wait(1s)
  after = plants_shown(tab)
  expect after[0] < before[0] - 10 and after[1] >= before[1] and after[2] >= before[2]
}

test "no button, tool or broken-off press replaces the jar" {
  set_time_limit(300s)
  tab = open_jar()
  tab.type("Place", "By the stove")
  tab.click("Water")
  wait(6s)
  for tool in Tool.all {
    tab.click(tool.label)
    for at in [in_jar(20, 28), in_jar(30, 47), in_jar(-9, 30)] { stroke(tab, [at], 20ms) }
    meddle(tab, :get_canceled)
    expect tab.value("Place") == "chest"
  }

  for button in ["Seal", "Open", "Mist", "Turn", "Room", "Climate", "Faster"] { tab.click(button) }
  wait(300ms)
  expect tab.value("Place") == "chest" and total_shown(tab) > 7000
}
