// What covers what, in windows of many sizes.
import shading { Vec2, vec2 }
import test_tabs { BoundingBox, BrowserTab, css, role, wait }
import ./helpers { feet, jar_list, look_around, open_jar, stroke, with_copies }

with test_tabs

fn expect_label_to_be_clear(tab: BrowserTab, width: Int, height: Int) {
  tab.resize(width, height)
  controls = tab.bounding_boxes(css(".tray, .hint"))
  for part in tab.bounding_boxes(css(".label header, .choices, .water, .state, .census")) {
    expect part.y + part.height <= F64(height) and not controls.any(other => other.overlaps(part))
  }
}

const windows = [(320, 568), (390, 660), (570, 568), (667, 360), (760, 480), (1024, 768)]

// Each control is whole in the window, and neither another control nor a toast is over it.
fn expect_controls_to_be_whole(tab: BrowserTab, width: Int, height: Int) {
  controls = tab.bounding_boxes(css(".label :is(button, select), .toolbar button"))
  toasts = tab.bounding_boxes(css(".toast"))
  for part in controls + toasts {
    expect part.x >= 0 and part.x + part.width <= F64(width) and part.width >= 24
    expect part.y >= 0 and part.y + part.height <= F64(height) and part.height >= 24
    expect (controls + toasts).count(other => other.overlaps(part)) == 1
  }

  // The gap between two buttons' words is wider than a space.
  words = tab.bounding_boxes(css(".tray button span"))
  expect words.size == 15
  for word in words {
    padded = BoundingBox { ..word, width: word.width + 5 }
    expect words.count(other => other.overlaps(padded)) == 1
  }
}

// The first two jars are 103 cells apart, and any jar is within 31 of its middle and 55 high.
fn spaces_of_jars(tab: BrowserTab) -> List<BoundingBox> {
  cell = F64(feet(tab)[1].x - feet(tab)[0].x) / 103
  feet(tab).map(foot => BoundingBox {
    x: F64(foot.x) - cell * 31,
    y: F64(foot.y) - cell * 55,
    width: cell * 62,
    height: cell * 55,
  })
}

// Digging anywhere in the jar opens it, so this feels for the jar along the edges of the label
// and the hint.
fn expect_jar_to_be_clear(tab: BrowserTab, width: Int, height: Int) {
  tab.resize(width, height)
  wait(34ms)
  var edges: List<Vec2> = [vec2(1, 1)]
  for part in tab.bounding_boxes(css(".label, .census")) {
    x = (F64(width) / 2).clamp(part.x - 2, part.x + part.width + 2)
    for k in 1..=5 {
      edges.push(vec2(F32(x), F32(part.y + (part.height + 2) * F64(k) / 5)))
    }
  }

  hint = tab.bounding_box(css(".hint"))
  for k in 1..=4 { edges.push(vec2(F32(width * k / 5), F32(hint.y))) }

  stroke(tab, edges, 17ms)
  expect tab.is_visible(role(:button, "Open"))
}

test "on a phone that's held sideways, the controls don't cover the label" {
  set_time_limit(300s)
  expect_label_to_be_clear(open_jar(), 760, 360)
}

test "in a window of any size from a small phone's up, the controls don't cover the label" {
  set_time_limit(300s)
  tab = open_jar()
  tab.click(each("Carry", "Glass"))  // Glass has the longest hint.
  for long in [667, 760, 900, 1400] {
    for short in [360, 420, 480, 540, 660] {
      expect_label_to_be_clear(tab, long, short)
      expect_label_to_be_clear(tab, short, long)
    }
  }
}

test "from 320 by 568 up, and 667 by 360 sideways, every control is whole on screen" {
  set_time_limit(600s)
  tab = with_copies(4)
  tab.click("Glass")
  wait(300ms)
  expect tab.count(css(".toast")) == 2
  for (width, height) in windows {
    expect_label_to_be_clear(tab, width, height)
    expect_controls_to_be_whole(tab, width, height)
  }
}

test "in Room view, four jars, their figures and the controls are all on screen and uncovered" {
  set_time_limit(600s)
  tab = with_copies(4)
  look_around(tab)
  for (width, height) in windows {
    tab.resize(width, height)
    wait(34ms)
    expect_controls_to_be_whole(tab, width, height)
    parts = tab.bounding_boxes(css(".label, .hint, .tray, .comparison table")) + spaces_of_jars(tab)
    expect parts.size == 10 and not tab.overflows_horizontally(css(".comparison"))
    for part in parts {
      expect part.x >= 0 and part.x + part.width <= F64(width) and part.width > 36
      expect part.y >= 0 and parts.count(other => other.overlaps(part)) == 1
    }

    // The jars are where their names say.
    for k, foot in feet(tab) {
      stroke(tab, [foot - vec2(0, 5)], 0s)
      expect tab.value(jar_list) == "jar_{k + 1}"
    }
  }
}

test "at 1024 by 768, 667 by 360 and 840 by 490, the label doesn't cover the jar" {
  set_time_limit(300s)
  tab = open_jar()
  tab.click("Dig")
  expect_jar_to_be_clear(tab, 1024, 768)
  expect_jar_to_be_clear(tab, 667, 360)
  expect_jar_to_be_clear(tab, 840, 490)

  // The jar's right wall is just short of the label, and not shrunk or out of sight.
  stroke(tab, [vec2(575, 230)], 17ms)
  expect tab.is_visible("Seal")
}

test "in a window of any size from a small phone's up, neither the label nor the hint covers the jar" {
  set_time_limit(600s)
  tab = open_jar()
  tab.click("Dig")
  for long in [568, 667, 900, 1400] {
    for short in [320, 420, 480, 560] {
      expect_jar_to_be_clear(tab, long, short)
      expect_jar_to_be_clear(tab, short, long)
    }
  }
}
