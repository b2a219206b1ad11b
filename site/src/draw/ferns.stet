// A fern's frond is an arc with leaflets on both sides. It starts as a tight curl, and unrolls.
import shading {
  Quad, Rgb, Rgba, Vec2, abs, cos, direction, fract, mix, rgb, saturate, sin, smoothstep, vec2,
}
import ./figures { cover }
import ./foliage { Sprig }
import ./stage { Stage }

// The frond leaves `base` toward `up`, and turns by `bend` radians toward `side`.
pub data Frond { base: Vec2, up: Vec2, side: Vec2, length: F32, bend: F32, spread: F32, color: Rgb }

// Tall fronds stand at the back, so that they don't hide the rest.
pub fn Frond.new(sprig: Sprig, time: F32) -> Frond {
  hand: F32 = if sprig.quirk(0) < 0.5 { -1 } else { 1 }
  sway = sin(time * 0.9 + sprig.base.x * 0.3) * 0.025 + sprig.breeze * 0.3
  up = direction(-1.571 + hand * sprig.quirk(1) * (0.6 - sprig.depth * 0.5) + sway)
  spread = smoothstep(0.15, 0.8, sprig.growth)
  Frond {
    base: sprig.base + vec2(0, 1),
    up,
    side: up.perpendicular() * hand,
    length: (6.5 + sprig.depth.powi(2) * 18) * sprig.growth.sqrt() + 0.1,
    bend: mix(2.4, 0.85 + sprig.quirk(2) * 0.7 + (1 - sprig.depth) * 0.3, spread)
      + sprig.wilt * 0.4,
    spread,
    color: sprig.tinted(rgb(0.03, 0.3, 0.1).mix(rgb(0.13, 0.42, 0.07), sprig.quirk(3))),
  }
}

fn Frond.point(self, part: F32) -> Vec2 {
  @base + (@up * sin(@bend * part) + @side * (1 - cos(@bend * part))) * (@length / @bend)
}

pub fn Frond.quad(self) -> Quad {
  bulge = (@point(0.5) - @base.mix(@point(1), 0.5)) / 2
  Quad.stroke(@base + bulge, @point(1) + bulge, bulge.length() + @width() + 0.6)
}

fn Frond.width(self) -> F32 { (0.6 + @length * 0.095) * (0.15 + @spread * 0.85) }

pub fn Frond.color_at(self, at: Vec2, stage: Stage) -> Rgba {
  // `along` and `across` are measured as though the stalk were straight.
  radius = @length / @bend
  from_center = at - @base - @side * radius
  along = from_center.dot(@up).atan2(-from_center.dot(@side)) * radius
  across = from_center.length() - radius

  // Leaflets sweep forward, and shorten toward the tip.
  part = (along - abs(across) * 0.4) / @length
  reach = @width() * smoothstep(0.1, 0.3, part) * saturate((1 - part) * 1.5).pow(0.8) + 0.001
  (spacing, outward) = (0.42 + @length * 0.026, abs(across) / reach)
  from_vein = abs(fract(part * @length / spacing + across.sign() * 0.25) - 0.5)
  lobes = 1 + sin(abs(across) * 15) * 0.14
  leaflet =
    cover((from_vein - 0.46 * (1 - min(outward, 2).powi(3)) * lobes) * spacing, stage.pixel * 0.7)
  stalk =
    cover(max(abs(across) - 0.11 + part * 0.06, max(-along, along - @length)), stage.pixel * 0.7)
  fiddlehead = cover((at - @point(1)).length() - 0.55 + @spread * 0.7, stage.pixel)

  shade = 0.45 + saturate(part) * 0.8 + min(outward, 1) * 0.35 + across.sign() * 0.14
  color = (@color * shade).mix(@color * rgb(1.8, 1.1, 0.8), max(stalk, fiddlehead))
  (color * stage.jar_light(at)).opaque() * max(leaflet, max(stalk, fiddlehead))
}
