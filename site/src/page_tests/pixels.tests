// How the page tests look at the picture.
import shading { Vec2, vec2 }
import test_tabs { BrowserTab, css, wait }
import ./helpers { in_jar }

// Drawing in software is slow, so it's only on for the frames that a test looks at.
pub fn draw(tab: BrowserTab) {
  tab.set_gpu_drawing(true)
  wait(34ms)
  tab.set_gpu_drawing(false)
}

pub data Color { r: Int, g: Int, b: Int }

pub fn Color.brightness(self) -> Int { (@r + @g + @b) / 3 }

pub fn Color.is_fern(self) -> Bool { @g > @r + 35 and @g > @b + 35 }
pub fn Color.is_moss(self) -> Bool { @g > @r and @r > @b + 40 }
pub fn Color.is_cap(self) -> Bool { @r > 150 and @r > @g + 45 }
pub fn Color.is_soil(self) -> Bool { @r > @g > @b }
pub fn Color.is_water(self) -> Bool { @b > @r + 50 }
pub fn Color.is_foxfire(self) -> Bool { @b > 140 and @b > @r + 40 and @g > @b }
pub fn Color.is_golden(self) -> Bool { @r > 150 and @r > @b + 40 }
pub fn Color.is_molten(self) -> Bool { @r > 235 and @g > 170 and @r > @b + 60 }

pub fn color(tab: BrowserTab, pixel: Vec2) -> Color {
  seen = tab.color_at(css("canvas"), F64(pixel.x), F64(pixel.y))
  Color { r: seen.r, g: seen.g, b: seen.b }
}

// The colors along a line between two places in the jar.
pub fn along(tab: BrowserTab, from: Vec2, to: Vec2) -> List<Color> {
  var colors = List<Color>()
  for k in 0..8 {
    at = from.mix(to, F32(k) / 7)
    colors.push(color(tab, in_jar(at.x, at.y)))
  }

  colors
}

// The colors in a box between two places in the jar, this many pixels apart.
pub fn patch(tab: BrowserTab, from: Vec2, to: Vec2, spacing: F32) -> List<Color> {
  var colors = List<Color>()
  (corner, steps) = (in_jar(from.x, from.y), (to - from) * 7 / spacing)
  for down in 0..=steps.y.to_int_clamped() {
    for across in 0..=steps.x.to_int_clamped() {
      colors.push(color(tab, corner + vec2(F32(across), F32(down)) * spacing))
    }
  }

  colors
}

pub fn mean_brightness(colors: [Color]) -> Int {
  colors.sum(seen => seen.brightness()) / colors.size
}
