// A mushroom comes up as a button, and opens its cap as it grows. Its gills glow in the dark.
import shading {
  Quad, Rgb, Rgba, Vec2, abs, direction, exp, fract, mix, rgb, saturate, sin, smoothstep, vec2,
}
import ./figures { cover, over, scatter }
import ./foliage { Sprig }
import ./stage { Stage }

const flesh = rgb(0.85, 0.72, 0.5)
pub const foxfire = rgb(0.15, 1.1, 0.85)

// `top` is where the stem meets the cap, and `cap` is the cap's half width and its height.
pub data Mushroom { base: Vec2, top: Vec2, cap: Vec2, color: Rgb, stem_color: Rgb, glow: F32 }

pub fn Mushroom.new(sprig: Sprig, stage: Stage) -> Mushroom {
  size =
    (0.8 + sprig.depth.powi(2) * 1.1 + sprig.quirk(0).powi(3) * 0.9) * sprig.growth.sqrt() + 0.01
  lean = (sprig.quirk(1) - 0.5) * (0.8 + sprig.wilt)
  pulse = 0.8 + sin(stage.time * 0.8 + sprig.quirk(4) * 9) * 0.2
  Mushroom {
    base: sprig.base + vec2(0, 0.8),
    top: sprig.base
      + vec2(0, 0.4)
      + direction(lean - 1.571) * (size * (2 + sprig.quirk(2) * 1.4 + sprig.depth)),
    cap: vec2(mix(0.7, 1, sprig.growth), mix(1, 0.72, sprig.growth)) * size,
    color: sprig.tinted(rgb(0.95, 0.07, 0.03).mix(rgb(1.1, 0.4, 0.05), sprig.quirk(3).powi(2))),
    stem_color: sprig.tinted(flesh),
    glow: smoothstep(0.55, 0.35, stage.jar_light(sprig.base).g) * (1 - sprig.wilt) * pulse,
  }
}

pub fn Mushroom.quad(self) -> Quad { Quad.stroke(@base, @top, @cap.x * 3) }

pub fn Mushroom.color_at(self, at: Vec2, stage: Stage) -> Rgba {
  tilt = (@top - @base).normalize_or_zero().perpendicular()
  on_cap = (at - @top).rotate(vec2(tilt.x, -tilt.y)) / @cap
  halo = foxfire * (@glow * 0.12 * smoothstep(3, 0, (at - @top).length() / @cap.x).powi(2))
  (blur, light) = (stage.pixel / @cap.y, stage.jar_light(at))
  over(@dome(on_cap, blur, light), over(@stem(at, stage), @gills(on_cap, blur, light)))
    + halo.with_alpha(0)
}

fn Mushroom.stem(self, at: Vec2, stage: Stage) -> Rgba {
  up = (@base.y - at.y) / (@base.y - @top.y)
  width = @cap.x * (0.22 - saturate(up) * 0.09)
  across = at.x - mix(@base.x, @top.x, up * (0.6 + up * 0.4))
  shade = (0.85 + across / width * stage.lightward().x * 0.45) * (1 - 0.5 * smoothstep(0.7, 1, up))
  color = @stem_color * stage.jar_light(at) * shade + foxfire * (@glow * up * up * 0.5)
  color.opaque()
    * cover(max(abs(across) - width, max(@top.y - at.y, at.y - @base.y)), stage.pixel * 0.7)
}

fn Mushroom.gills(self, at: Vec2, blur: F32, light: Rgb) -> Rgba {
  pleats = 0.75 + sin(at.x * 14 / (abs(at.y) + 0.6)) * 0.25
  color = (@stem_color * light * 0.5 + foxfire * (@glow * 2)) * pleats
  color.opaque() * cover((at / vec2(0.95, 0.26)).length() - 1, blur * 2)
}

fn Mushroom.dome(self, at: Vec2, blur: F32, light: Rgb) -> Rgba {
  lattice = at * vec2(2.6, 2.2) + @base.x * 7
  luck = scatter(lattice)
  spot = cover((lattice.map(fract) - 0.3 - luck * 0.4).length() - 0.1 - luck.y * 0.13, blur * 2)
  sheen = exp(-(at - vec2(0, -0.75)).length_squared() * 3)
  color =
    (@color * light * (0.5 + sheen * 0.8)).mix(@stem_color * light * 1.3 + foxfire * @glow, spot)
  color.opaque() * cover(max(at.length() - 1, at.y + 0.08 - at.x * at.x * 0.12), blur * 0.7)
}
