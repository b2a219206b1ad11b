// Spores, which are seen as specks of light.
import shading { Quad, Rgb, Rgba, Vec2, rgb, smoothstep }
import ../rules/spores { Spore }
import ./mushrooms { foxfire }

const radius: F32 = 0.6

pub data Mote { at: Vec2, color: Rgb }

pub fn Mote.new(spore: Spore) -> Mote {
  color = if spore.kind == :mushroom { foxfire } else { rgb(0.9, 0.8, 0.25) }
  twinkle = 0.7 + (F32(spore.age) * 0.06 + spore.phase).sin() * 0.3
  Mote { at: spore.at, color: color * (twinkle * smoothstep(0, 60, F32(spore.age))) }
}

pub fn Mote.quad(self) -> Quad { Quad.square(@at, radius) }

pub fn Mote.color_at(self, at: Vec2) -> Rgba {
  nearness = smoothstep(radius, 0, (at - @at).length())
  (@color * (nearness.powi(8) * 1.3 + nearness * 0.08)).with_alpha(0)
}
