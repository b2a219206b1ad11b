import shading { Vec2, vec2 }
import test_tabs { BrowserTab, css, open_blank_tab, open_tab, wait }

with test_tabs

// From close up, this window has ten pixels to a cell.
fn open_jar() -> BrowserTab {
  tab = open_blank_tab()
  tab.add_gpu()
  tab.resize(1200, 700)
  tab.set_gpu_drawing(false)
  tab.visit("/")
  wait(100ms)
  tab
}

// Drawing in software is slow, so it's only on for the frames that a test looks at.
fn draw(tab: BrowserTab) {
  tab.set_gpu_drawing(true)
  wait(34ms)
  tab.set_gpu_drawing(false)
}

data Color { r: Int, g: Int, b: Int }

fn Color.brightness(self) -> Int { (@r + @g + @b) / 3 }

fn color(tab: BrowserTab, pixel: Vec2) -> Color {
  seen = tab.color_at(css("canvas"), F64(pixel.x), F64(pixel.y))
  Color { r: seen.r, g: seen.g, b: seen.b }
}

test "the first screen has a bright window, dark wallpaper and a wooden sill" {
  set_time_limit(120s)
  tab = open_jar()
  draw(tab)
  (window, wall, sill) =
    (color(tab, vec2(200, 100)), color(tab, vec2(1100, 480)), color(tab, vec2(200, 575)))
  expect window.brightness() > 170 and wall.g > wall.r and wall.brightness() < 110
  expect sill.r > sill.g > sill.b + 20
}

test "without WebGPU, the page says so" {
  expect open_tab("/").is_visible("This page needs WebGPU.")
}
