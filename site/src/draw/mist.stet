// The fine spray that Mist gives. Each of its drips is seen as a puff of specks.
import shading { Quad, Rgba, Vec2, fract, rgb, smoothstep, vec2 }
import ../rules/jar { Jar }
import ./figures { cover, scatter }
import ./stage { Stage }

const spray_color = rgb(0.75, 0.92, 1.1)

// `pattern` gives each puff its own specks.
pub data Puff { at: Vec2, radius: F32, pattern: F32 }

// A puff spreads as it falls.
pub fn in_jar(jar: Jar) -> List<Puff> {
  var found = List<Puff>()
  for k, drip in jar.drips.all {
    if not drip.is_mist or jar.water.drips[k] == 0 { continue }
    fallen = max(drip.at.y - F32(jar.vessel.rim), 0)
    found.push(Puff { at: drip.at, radius: 5 + fallen * 0.1, pattern: F32(k * 20) })
  }

  found
}

pub fn Puff.quad(self) -> Quad { Quad.square(@at, @radius) }

// A faint haze, with a speck somewhere in each square of a lattice.
pub fn Puff.color_at(self, at: Vec2, stage: Stage) -> Rgba {
  offset = (at - @at) / @radius
  lattice = offset * 4 + vec2(@pattern + 4, 4)
  from_speck = (lattice.map(fract) - 0.15 - scatter(lattice) * 0.7).length() * @radius / 4
  thickness = 0.025 + cover(from_speck - 0.1, stage.pixel * 0.7) * 0.8
  (spray_color * (stage.jar_light(at) + 0.2)).opaque()
    * (thickness * smoothstep(1, 0.3, offset.length()))
}
