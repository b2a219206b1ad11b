// Using the page with only a keyboard.
import test_tabs { BrowserTab, css, wait }
import ../tools { Tool }
import ./helpers {
  draw_vessel, first_jar, in_jar, jar_list, needs_soil, open_jar, picked, press_times,
  tab_to_picture, total_shown,
}
import ./pixels { color, draw }

with test_tabs

fn hold_space(tab: BrowserTab, moves: [(Str, Int)], pause: Duration) {
  tab.key_down("space")
  for (key, times) in moves { press_times(tab, key, times) }
  wait(pause)
  tab.key_up("space")
  wait(300ms)
}

test "with only a keyboard, a new vessel can be given soil" {
  set_time_limit(300s)
  tab = open_jar()
  for button in ["Glass", "Bowl"] { tab.press_in(button, "enter") }
  tab_to_picture(tab)
  tab.key_down("space")
  wait(300ms)
  tab.key_up("space")
  expect tab.is_visible("It needs a measure of water.")
}

test "every tool can be used with only a keyboard" {
  set_time_limit(1200s)
  tab = open_jar()

  // Carrying comes last, since it changes the light.
  for tool in Tool.all.reversed() {
    tab.press_in(tool.label, "enter")
    tab_to_picture(tab)
    match tool {
      :soil | :gravel | :stone | :dig | :sow => {
        hold_space(tab, [], 20ms)
        tab.press_in("Seal", "enter")
      }
      :glass => {
        hold_space(tab, [("down", 15), ("right", 12), ("up", 15)], 20ms)
        expect tab.is_visible(needs_soil)
        tab.press_in("Undo", "enter")
      }
      :lid => {
        press_times(tab, "up", 15)  // After the vessel was drawn, this comes to (50, 18).
        draw(tab)
        air = color(tab, in_jar(50, 18))
        hold_space(tab, [], 300ms)
        draw(tab)
        expect color(tab, in_jar(50, 18)).brightness() > air.brightness() + 60
      }
      :hand => {
        press_times(tab, "down", 15)
        hold_space(tab, [("left", 14)], 1s)
        expect tab.value("Place") == "desk"
      }
    }
  }
}

test "with only a keyboard, a jar can be copied, and the other picked, removed and brought back" {
  set_time_limit(300s)
  tab = open_jar()
  press_times(tab, "tab", 5)
  expect tab.is_focused("Copy")
  tab.press("enter")
  press_times(tab, "shift+tab", 3)
  tab.press("up")
  expect picked(tab) == first_jar
  press_times(tab, "tab", 4)
  tab.press("space")
  expect tab.count(css("select[aria-label=Jar] option")) == 1 and tab.value(jar_list) == "jar_2"
  tab.press("f8")
  tab.press("enter")
  expect picked(tab) == first_jar and tab.is_focused("Remove")
}

test "with only a keyboard, a new jar can be added and misted" {
  set_time_limit(300s)
  tab = open_jar()
  (width, height) = each((320, 568), (667, 360))
  tab.resize(width, height)
  press_times(tab, "tab", 4)
  tab.press("enter")

  // Copy, Remove, five vessels, eight tools and Water come between.
  press_times(tab, "tab", 17)
  expect tab.is_focused("Mist")
  tab.press("space")
  wait(1s)
  expect tab.value(jar_list) == "jar_2" and total_shown(tab) == 100
}

test "a press from the keyboard ends when the focus leaves the picture" {
  set_time_limit(300s)
  tab = open_jar()
  tab.click("Glass")
  expect not tab.is_visible(css(".aim"))
  tab_to_picture(tab)
  expect tab.is_visible(css(".aim"))
  tab.key_down("space")
  tab.press("tab")
  tab.key_up("space")
  draw_vessel(tab, () => {})
  expect tab.is_visible(needs_soil)
}
