// What's drawn, going by the colors of the canvas.
import shading { vec2 }
import test_tabs { wait }
import ./helpers { begin, feet, in_jar, in_room, look_around, open_jar, point, stroke, with_copies }
import ./pixels { Color, along, color, draw, mean_brightness, patch }

with test_tabs

test "the first screen has a bright window, dark wallpaper and a wooden sill" {
  set_time_limit(300s)
  tab = open_jar()
  draw(tab)
  (window, wall, sill) =
    (color(tab, in_jar(-4, 15)), color(tab, in_jar(66, 48)), color(tab, in_jar(-8, 55)))
  expect window.brightness() > 170 and wall.g > wall.r and wall.brightness() < 110
  expect sill.r > sill.g > sill.b + 20
}

test "the jar has glass, a stone, gravel, and soil that's darker where it's wet" {
  set_time_limit(300s)
  tab = open_jar()
  draw(tab)
  expect color(tab, in_jar(62, 32)).brightness() > color(tab, in_jar(64, 32)).brightness() + 40

  (wet, dry) = (color(tab, in_jar(27, 46)), color(tab, in_jar(50, 44)))
  expect dry.r > dry.b + 40 and dry.r > wet.r + 50 and wet.r > wet.g

  stone = color(tab, in_jar(47, 35.5))
  expect stone.brightness() > 100 and (stone.r - stone.b).abs() < 35
  expect along(tab, vec2(24, 51), vec2(30, 51)).any(pebble => pebble.b > 80)
}

test "dew fogs the glass on the window's side, and a drop swells and falls from the lid" {
  set_time_limit(600s)
  tab = open_jar()
  draw(tab)
  (cool, warm) = (along(tab, vec2(10, 16), vec2(9, 21)), along(tab, vec2(54, 16), vec2(55, 21)))
  expect mean_brightness(cool) > mean_brightness(warm) + 20

  var under_tip = List<Int>()
  for _ in 0..8 {
    under_tip.push(color(tab, in_jar(27.2, 18.2)).b)
    wait(900ms)
    draw(tab)
  }

  // Between drops there's only dew here, which is dimmer.
  expect under_tip.any(drop => drop > 190 and under_tip.any(dew => dew < drop - 50))

  // A drip that's passing would only be seen once, but a bead hangs there for seconds.
  expect under_tip.count(drop => drop > 190) >= 3
}

test "ferns, mushrooms and moss each grow in their own part of the first jar" {
  set_time_limit(300s)
  tab = open_jar()
  draw(tab)
  expect along(tab, vec2(11, 37), vec2(19, 37)).count(Color.is_fern) >= 3
  expect along(tab, vec2(22, 38), vec2(30, 38)).any(Color.is_cap)
  expect along(tab, vec2(52, 38), vec2(57, 39)).count(Color.is_moss) >= 5
}

test "vapor pales the air in the first jar, and not in a dry one" {
  set_time_limit(300s)
  tab = open_jar()
  draw(tab)
  damp = mean_brightness(patch(tab, vec2(46, 25), vec2(52, 29), 7))
  begin(tab, "Jar")
  draw(tab)
  dry = mean_brightness(patch(tab, vec2(46, 25), vec2(52, 29), 7))
  expect damp > dry + 12
}

test "the climate view shows cool air under the dip, warm air over the stone, and what each soil suits" {
  set_time_limit(300s)
  tab = open_jar()
  tab.click("Climate")
  wait(20s)
  draw(tab)
  (cool, warm) = (color(tab, in_jar(28, 25)), color(tab, in_jar(46, 29)))
  expect cool.b > cool.r + 50 and warm.r > warm.b + 50
  expect color(tab, in_jar(52, 44)).is_moss() and color(tab, in_jar(27, 45)).is_cap()

  // White streaks show the wind.
  expect patch(tab, vec2(18, 21), vec2(36, 29), 3).count(seen => min(seen.r, seen.g) > 170) >= 6
}

test "turning shows the jar's other side, and carrying it to the shelf makes its mushrooms glow" {
  set_time_limit(300s)
  tab = open_jar()
  tab.click("Turn")
  wait(1s)
  draw(tab)
  expect along(tab, vec2(12, 38), vec2(7, 39)).count(Color.is_moss) >= 5
  expect not along(tab, vec2(33, 37), vec2(42, 38)).any(Color.is_foxfire)

  stroke(tab, [in_jar(32, 30), in_room(389, 64)], 700ms)
  wait(2500ms)
  draw(tab)
  expect color(tab, in_jar(-4, 15)).brightness() < 50  // This was the window.
  expect along(tab, vec2(33, 37), vec2(42, 38)).any(Color.is_foxfire)
}

test "sowing lifts the lid, and golden and blue spores fall under the hand" {
  set_time_limit(300s)
  tab = open_jar()
  begin(tab, "Jar")
  tab.click("Sow")
  stroke(tab, [in_jar(40, 22)], 1500ms)
  draw(tab)
  under_hand = patch(tab, vec2(38.5, 23), vec2(41.5, 31), 2)
  expect under_hand.count(Color.is_golden) > 0 and under_hand.count(Color.is_foxfire) > 0
  expect patch(tab, vec2(22.5, 23), vec2(25.5, 31), 4).all(air => air.brightness() < 90)
  expect color(tab, in_jar(32, 2.8)).brightness() > color(tab, in_jar(32, 6.8)).brightness() + 40
}

test "the last drips of a measure throw up spray, which soon settles" {
  set_time_limit(300s)
  tab = open_jar()
  begin(tab, "Jar")
  tab.click("Water")
  wait(3450ms)
  draw(tab)
  expect patch(tab, vec2(14, 45), vec2(50, 47), 7).all(air => air.brightness() < 120)
  expect patch(tab, vec2(14, 49), vec2(50, 49.6), 2).count(spray => spray.brightness() > 120) >= 10
  wait(600ms)
  draw(tab)
  expect patch(tab, vec2(14, 49), vec2(50, 49.6), 2).all(air => air.brightness() <= 120)
}

test "a mist is seen as fine specks, which are gone once they have landed" {
  set_time_limit(300s)
  tab = open_jar()
  begin(tab, "Jar")
  tab.click("Mist")
  wait(600ms)
  draw(tab)
  air = patch(tab, vec2(24, 22), vec2(40, 24), 2).map(seen => seen.brightness())
  expect 10 <= air.count(speck => speck > 120) < air.size / 4
  wait(1s)
  draw(tab)
  expect patch(tab, vec2(24, 22), vec2(40, 50), 14).all(seen => seen.brightness() < 90)
}

test "a glowing line follows the hand that draws a vessel, and the old jar fades behind it" {
  set_time_limit(300s)
  tab = open_jar()
  tab.click("Glass")
  point(tab, in_jar(14, 20))
  tab.pointer_down()
  for corner in [in_jar(14, 30), in_jar(44, 30)] {
    wait(20ms)
    point(tab, corner)
  }

  draw(tab)
  expect along(tab, vec2(14, 21), vec2(14, 29)).all(Color.is_molten)
  expect along(tab, vec2(15, 30), vec2(43, 30)).all(Color.is_molten)
  expect not along(tab, vec2(16, 21), vec2(42, 28)).any(Color.is_molten)
  expect not color(tab, in_jar(50, 44)).is_soil()
}

test "while the jar is carried, the perch that it would land on glows" {
  set_time_limit(300s)
  (desk, chest) = (in_room(235, 184), in_room(366, 214))
  tab = open_jar()
  point(tab, in_jar(32, 30))
  tab.pointer_down()
  wait(50ms)
  point(tab, in_room(302, 154))
  wait(1500ms)
  draw(tab)
  expect color(tab, desk).is_molten() and not color(tab, chest).is_molten()

  point(tab, in_room(411, 190))
  wait(300ms)
  draw(tab)
  expect color(tab, chest).is_molten() and not color(tab, desk).is_molten()
}

test "Room view draws every jar in its place, and Climate shows in each" {
  set_time_limit(300s)
  tab = with_copies(3)
  look_around(tab)
  draw(tab)
  expect feet(tab).size == 4
  for foot in feet(tab) {
    (soil, air) = (color(tab, foot + vec2(18, -10)), color(tab, foot + vec2(0, -37)))
    expect soil.r > soil.g and soil.r > soil.b and air.b < air.g + 40
  }

  tab.click("Climate")
  draw(tab)
  for foot in feet(tab) {
    air = color(tab, foot + vec2(0, -37))
    expect air.b > air.g + 40
  }
}
