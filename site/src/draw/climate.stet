// The climate view: the air's warmth and wind, and which plant each part of the soil would suit.
import shading { Quad, Rgb, Rgba, Vec2, abs, fract, rgb, saturate, smoothstep, transparent, white }
import ../rules/grid { columns, rows }
import ../rules/jar { Jar }
import ../rules/species { Species }
import ./figures { cover, line_distance }
import ./maps { Maps }

// `middle` is the temperature that's shown as neither cool nor warm.
pub fn color_at(at: Vec2, middle: F32, maps: Maps) -> Rgba {
  if maps.outline_at(at).edge > 0 { return transparent }
  (earth, degrees) = (maps.earth_at(at), maps.air_at(at).degrees)
  isotherm = 1 - 0.3 * smoothstep(0.08, 0, abs(fract(degrees) - 0.5))
  air = rgb(0.02, 0.2, 1)
    .mix(rgb(0.3, 0.08, 0.3), smoothstep(-4, 0, degrees - middle))
    .mix(rgb(1.5, 0.35, 0.03), smoothstep(0, 5, degrees - middle))
  (air * isotherm).mix(habitat(earth.wetness * 100), smoothstep(0.4, 0.6, earth.soil)).opaque()
    * (0.7 * smoothstep(0.6, 0.3, earth.gravel))
}

// These are the colors of the label's moisture bars, blended where two plants' ranges overlap.
fn habitat(moisture: F32) -> Rgb {
  (moss, fern, mushroom) = (Species.moss, Species.fern, Species.mushroom)
  rgb(0.3, 0.25, 0.18)
    .mix(rgb(0.45, 0.58, 0.04), smoothstep(-1, 1, moisture - F32(moss.driest)))
    .mix(rgb(0.05, 0.48, 0.17), smoothstep(F32(fern.driest), F32(moss.wettest), moisture))
    .mix(rgb(0.87, 0.16, 0.05), smoothstep(F32(mushroom.driest), F32(fern.wettest), moisture))
}

// A streak that slides along the wind, and fades before it starts again.
pub data Gust { tail: Vec2, head: Vec2, strength: F32 }

pub fn gusts(jar: Jar, time: F32) -> List<Gust> {
  var found = List<Gust>()
  for row in 1..rows by 3 {
    for column in 1..columns by 3 {
      cell = grid.cell(column, row)
      if jar.ground.fills[cell] != :air { continue }
      (wind, phase) = (jar.wind.at(cell) * 8, fract(time * 0.6 + shading.random(cell)))
      tail = grid.center(cell) + wind * (phase * 2 - 1.5)
      found.push(Gust { tail, head: tail + wind, strength: phase * (1 - phase) * 3 })
    }
  }

  found
}

pub fn Gust.quad(self) -> Quad { Quad.square(@head, (@head - @tail).length() + 0.3) }

pub fn Gust.color_at(self, at: Vec2) -> Rgba {
  fade = saturate((at - @tail).length() / 2)
  white.opaque() * (cover(line_distance(at, @tail, @head) - 0.1, 0.06) * fade * @strength)
}
