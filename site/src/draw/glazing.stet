// The glass itself: how it bends the room behind it, and how it catches the light.
import graphics { Texture }
import shading { Rgba, Vec2, abs, black, exp, noise, rgb, saturate, smoothstep, vec2 }
import ./figures { cover, line_distance, over }
import ./maps { Maps }
import ./stage { Stage }

const tint = rgb(0.6, 0.95, 0.88)
const brass = rgb(0.75, 0.45, 0.13)

// The two ends of the rim, and how far the lid has been lifted off it.
pub data Rim { left: Vec2, right: Vec2, lift: F32 }

// `place` is in the room. Outside the glass, there's only its shadow.
pub fn seen_through(room: Texture, place: Vec2, maps: Maps, stage: Stage) -> Rgba {
  at = stage.stance.to_jar(place)
  edge = maps.outline_at(at).edge
  under = (place - stage.stance.foot) / vec2(27, 1.6)
  shadow = exp(-under.x.powi(4) - under.y * under.y) * 0.7
  if edge > 0 { return black.with_alpha(shadow) }

  // The flat base bends nothing, or the wood beneath it would muddy a pond.
  bend = maps.outward(at).min(vec2(1, 0)) * (exp(edge / 2.2) * 5)
  bent = stage.stance.to_room(at + bend)
  (room.sample(stage.on_screen(bent)).rgb() * rgb(0.4, 0.48, 0.52)).opaque()
}

pub fn color_at(at: Vec2, rim: Rim, maps: Maps, stage: Stage) -> Rgba {
  (outline, light) = (maps.outline_at(at), stage.jar_light(at))
  to_glass = min(outline.to_body, maps.outline_at(at + vec2(0, rim.lift)).to_lid)
  glint = noise(at * 0.13 + stage.stance.foot * 0.03).powi(3)
  gleam = 0.2 + glint * 1.3 + smoothstep(0.18, 0.4, to_glass) * 0.4
  wall = (tint * light * gleam).with_alpha(0.6) * cover(to_glass - 0.4, stage.pixel)
  shine = (light * reflection(at, maps, stage)).with_alpha(0)
  over(band(at, rim, stage), over(wall, shine))
}

// The window is reflected in two long streaks that follow the nearer wall.
fn reflection(at: Vec2, maps: Maps, stage: Stage) -> F32 {
  depth = -maps.outline_at(at).edge
  if depth < 0 { return 0 }
  facing = maps.outward(at).x * -stage.stance.facing
  streaks = smoothstep(1, 0.6, abs(depth - 3)) + smoothstep(0.35, 0.15, abs(depth - 4.8)) * 0.7
  streaks * (saturate(facing).powi(8) * 0.08 + saturate(-facing).powi(14) * 0.025)
    + exp(-depth / 1.3) * 0.04
}

// A thin brass band runs round the mouth, for the lid to sit in.
fn band(at: Vec2, rim: Rim, stage: Stage) -> Rgba {
  to_end = min((at - rim.left).length(), (at - rim.right).length())
  wire =
    cover(line_distance(at, rim.left, rim.right) - 0.14, stage.pixel) * smoothstep(9, 0, to_end)
  shade = 0.7 - (at.y - rim.left.y) * 0.6
  (brass * stage.jar_light(at) * shade).opaque() * max(cover(to_end - 0.8, stage.pixel), wire)
}
