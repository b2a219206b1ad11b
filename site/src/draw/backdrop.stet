// The room's wall and floor, and the window with the hills beyond it.
import math { tau }
import shading {
  Rgb, Vec2, abs, cos, exp, floor, fract, modulo, noise, rgb, sin, smoothstep, srgb, vec2,
}
import ../rules/room { floor_y, window_at, window_half }
import ./figures { box_distance, clouds, cover, scatter }
import ./stage { Stage }

const paper = srgb(0x26454b)
const sprig = srgb(0x35595a)
const panelling = srgb(0x1b3138)
const boards = srgb(0x5c3d28)
const sash = srgb(0xd5d6cf)
const linen = srgb(0xb4683c)

const dado_y: F32 = 172

pub fn color_at(at: Vec2, stage: Stage) -> Rgb {
  inside = at - window_at
  edge = max(abs(inside.x) - window_half.x, abs(inside.y) - window_half.y)
  var color = wall(at, stage.blur) * (1 - 0.5 * smoothstep(12, 3, edge)) * stage.light(at)
  if edge < 7 {
    bars = min(abs(modulo(inside.x, 36) - 18), abs(modulo(inside.y, 48) - 24)) - 1
    frame = sash * stage.light(at) * (0.2 + 0.14 * smoothstep(1.5, 2.5, edge))
    color = color
      .mix(frame, cover(edge - 5, stage.blur))
      .mix(outdoors(inside, stage), cover(max(edge, -bars), stage.blur))
  }

  with_curtain(color, at, stage) + sunbeams(at, stage)
}

fn wall(at: Vec2, blur: F32) -> Rgb {
  if at.y > floor_y {
    plank = (at.y - floor_y + 2).sqrt() * 1.1
    grain = noise(vec2(at.x * 0.02 + floor(plank) * 9, plank * 5))
    return boards * (0.5 + grain * 0.4) * (0.5 + 0.5 * smoothstep(0, 0.12, fract(plank)))
  }

  panel = box_distance(vec2(modulo(at.x, 45) - 22.5, at.y - 208), vec2(17, 27), 1)
  wainscot =
    panelling * (1 - 0.4 * cover(abs(panel) - 0.6, blur) + 0.6 * cover(at.y - dado_y - 3, blur))
  paper
    .mix(sprig, cover(sprig_distance(at), blur * 2) * 0.5)
    .mix(wainscot, cover(dado_y - at.y, blur))
}

// The wallpaper has a sprig of three leaves, in staggered rows.
fn sprig_distance(at: Vec2) -> F32 {
  tile = vec2(abs(modulo(at.x + floor(at.y / 13) * 7, 14) - 7), modulo(at.y, 13) - 7.5)
  side = (tile - vec2(1.5, 0)).rotate(vec2(0.66, -0.75))
  min(leaf_distance(tile + vec2(0, 1.6)), leaf_distance(side))
}

fn leaf_distance(at: Vec2) -> F32 { vec2(abs(at.x) + 1.7, at.y).length() - 2.35 }

// `at` is measured from the middle of the window.
fn outdoors(at: Vec2, stage: Stage) -> Rgb {
  (day, low) = (stage.hour.daylight, smoothstep(-60, 42, at.y))
  sky = rgb(0.004, 0.008, 0.035)
    .mix(rgb(0.025, 0.05, 0.15), low)
    .mix(rgb(0.16, 0.12, 0.34).mix(rgb(1.6, 0.5, 0.16), low * low), smoothstep(0, 0.5, day))
    .mix(rgb(0.2, 0.5, 1.2).mix(rgb(0.95, 1.25, 1.45), low * low), smoothstep(0.6, 1, day))
  orbit = (stage.hour.phase - 0.25) * tau
  swing = vec2(-cos(orbit) * 40, -sin(orbit) * 58)
  (to_sun, to_moon) = ((at - vec2(0, 22) - swing).length(), (at - vec2(0, 40) + swing).length())
  star = scatter(at / 5)
  twinkle = cover(((at / 5).map(fract) - 0.2 - star * 0.6).length() * 5 - 0.15, stage.blur)
    * fract(star.x * 31).powi(5)
  cloud = smoothstep(0.5, 0.8, clouds(at * vec2(0.025, 0.08) + vec2(stage.time * 0.02, 0)))
  var color = sky
    + stage.sun_color() * (day * (cover(to_sun - 5, 1) * 4 + exp(-to_sun / 14)))
    + rgb(0.9, 1, 1.2) * (
      (1 - day).powi(2) * (twinkle + cover(to_moon - 4.5, stage.blur) + exp(-to_moon / 9) * 0.2)
    )
  color = color.mix(sky * 0.6 + stage.sun_color() * day + 0.02, cloud * 0.7)
  for k in 0..3 {
    near = F32(k)
    ridge = 24
      + near * 11
      + noise(vec2(at.x * 0.035 + near * 7, near)) * 12
      - noise(vec2(at.x * 0.45, near)) * near * 1.4
    hill = (rgb(0.1, 0.26, 0.07) * (day * day + 0.02)).mix(sky, 0.3 - near * 0.14)
    color = color.mix(hill, cover(ridge - at.y, stage.blur * 1.5))
  }

  color
}

// One curtain hangs on the window's left, gathered by a tie.
fn with_curtain(behind: Rgb, at: Vec2, stage: Stage) -> Rgb {
  width = 14 + 26 * smoothstep(125, 20, at.y) + 5 * smoothstep(120, 160, at.y)
  across = (at.x - 14) / width
  edge = max(max(14 - at.x, (across - 1) * width), abs(at.y - 93) - 66)
  cloth = linen * (0.4 + sin(across * 26) * 0.13) * stage.light(at)
  behind.mix(cloth, cover(edge, stage.blur))
}

// Dust in the air shows the light from the window and the lamp.
fn sunbeams(at: Vec2, scene: Stage) -> Rgb {
  rays = noise(vec2((at - window_at).cross(scene.hour.beam) * 0.14, scene.time * 0.08))
  scene.sun_color() * (scene.hour.sunlight(at) * (0.004 + rays * rays * 0.05))
    + stage.lamp_color * (scene.hour.lamplight(at) * 0.035)
}
