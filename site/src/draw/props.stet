// The furniture is built of rounded blocks, which one shader draws.
import shading {
  Quad, Rgb, Rgba, Vec2, abs, black, direction, noise, rgb, saturate, smoothstep, srgb, vec2,
}
import ./figures { box_distance, clouds, cover }
import ./stage { Stage, lamp_color }

pub type Finish = paint | wood | bulb | fire

// `taper` narrows the top by that share of its width, and widens the bottom as much.
pub data Prop {
  center: Vec2,
  half: Vec2,
  color: Rgb,
  finish: Finish,
  rounding: F32,
  lean: F32,
  taper: F32,
}

// A block that stands with the middle of its base at (x, y).
pub fn block(
  x: F32,
  y: F32,
  width: F32,
  height: F32,
  color: u32,
  finish: Finish = :paint,
  rounding: F32 = 0.6,
  lean: F32 = 0,
  taper: F32 = 0,
) -> Prop {
  Prop {
    center: vec2(x, y - height / 2),
    half: vec2(width, height) / 2,
    color: srgb(color),
    finish,
    rounding,
    lean,
    taper,
  }
}

const shadow_reach: F32 = 3

pub fn Prop.quad(self) -> Quad {
  Quad.rectangle(@center, (@half * vec2(1 + abs(@taper), 1) + shadow_reach) * 2, @lean)
}

pub fn Prop.color_at(self, at: Vec2, stage: Stage) -> Rgba {
  local = (at - @center).rotate(direction(-@lean))
  within = local / @half
  edge = box_distance(local, @half * vec2(1 + @taper * within.y.clamp(-1, 1), 1), @rounding)
  relief = 1 + 0.55 * smoothstep(1.3, 0.5, local.y + @half.y) - within.x * 0.14 - within.y * 0.2
  lit = @color * stage.light(at) * relief
  color = match @finish {
    :paint => lit
    :wood => lit * (0.6 + clouds(local * vec2(0.05, 1.1) + @center) * 0.7)
    :bulb => lamp_color * (stage.hour.lamp * 4)
    :fire => flames(within, stage.time)
  }

  (solid, shadow) = (cover(edge, stage.blur * 0.6), smoothstep(shadow_reach, -1, edge) * 0.25)
  (color.opaque() * solid) + black.with_alpha(shadow * (1 - solid))
}

fn flames(within: Vec2, time: F32) -> Rgb {
  tongues =
    noise(within * vec2(4, 1.5) + vec2(0, time * 2.2)) + noise(within * 7 + vec2(0, time * 4)) * 0.4
  heat = saturate(within.y * 0.55 + tongues * 0.7 - within.x * within.x * 0.45)
  rgb(0.06, 0.01, 0) + rgb(3.5 * heat.powi(2), 1.5 * heat.powi(4), 0.3 * heat.powi(8))
}
