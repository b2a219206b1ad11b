// Moss grows in cushions that run together. A few of them send up stalks with spore capsules.
import shading { Quad, Rgb, Rgba, Vec2, abs, noise, rgb, saturate, smoothstep, vec2 }
import ./figures { cover, over }
import ./foliage { Sprig }
import ./stage { Stage }

// `stalk` reaches from the cushion's center to its capsule.
pub data Cushion { at: Vec2, radius: F32, stalk: Vec2, color: Rgb }

pub fn Cushion.new(sprig: Sprig, time: F32) -> Cushion {
  height = if sprig.quirk(0) < 0.4 { 2.4 + sprig.quirk(1) * 1.6 } else { 0 }
  lean = sprig.quirk(2) - 0.5 + (time * 1.3 + sprig.base.x).sin() * 0.05 + sprig.breeze * 0.5
  Cushion {
    at: sprig.base + vec2(0, 0.9 - sprig.depth * 1.3),
    radius: (1 + sprig.quirk(3) * 0.9) * sprig.growth.sqrt() + 0.01,
    stalk: vec2(lean * 0.7, -1) * (height * smoothstep(0.6, 1, sprig.growth) + 0.01),
    color: sprig.tinted(rgb(0.16, 0.36, 0.015).mix(rgb(0.4, 0.5, 0.03), sprig.quirk(4))),
  }
}

pub fn Cushion.quad(self) -> Quad { Quad.stroke(@at, @at + @stalk, @radius * 1.3) }

pub fn Cushion.color_at(self, at: Vec2, stage: Stage) -> Rgba {
  local = (at - @at) / (vec2(1, 0.8) * @radius)
  tufts = noise(at * vec2(5.5, 4) + @at * 9)
  shade = 0.4 + saturate(0.3 - local.y) * 0.6 + (tufts - 0.5) * 0.55
  mound =
    (@color * shade).opaque() * cover(local.length() - 0.8 - tufts * 0.35, stage.pixel / @radius)
  over(mound, @capsule(at - @at, stage.pixel)) * stage.jar_light(at).opaque()
}

fn Cushion.capsule(self, at: Vec2, pixel: F32) -> Rgba {
  up = saturate(at.y / @stalk.y)
  thread = vec2(at.x - @stalk.x * up * up, at.y - @stalk.y * up).length() - 0.035
  shown = cover(min(thread, (at - @stalk).length() - 0.17), pixel * 0.7) * saturate(abs(@stalk.y))
  rgb(0.6, 0.3, 0.06).opaque() * shown
}
