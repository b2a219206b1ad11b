// Shapes and patterns for shaders. A distance is negative inside its shape.
import shading { Rgba, Vec2, floor, fract, noise, saturate, smoothstep, vec2 }

pub fn box_distance(at: Vec2, half: Vec2, rounding: F32) -> F32 {
  corner = at.abs() - half + rounding
  corner.max(Vec2.zero()).length() + min(max(corner.x, corner.y), 0) - rounding
}

pub fn line_distance(at: Vec2, from: Vec2, to: Vec2) -> F32 {
  along = saturate((at - from).dot(to - from) / max((to - from).length_squared(), 0.0001))
  (at - from.mix(to, along)).length()
}

// How much of a pixel a shape covers, if its edge fades over `blur` on each side.
pub fn cover(distance: F32, blur: F32) -> F32 { smoothstep(blur, -blur, distance) }

// Two numbers from 0 to 1 that look random, and are the same all over each unit square.
pub fn scatter(at: Vec2) -> Vec2 {
  seed = (at.map(floor) * vec2(0.1031, 0.0973) + 0.37).map(fract)
  mixed = seed + seed.dot(vec2(seed.y, seed.x) + 33.33)
  vec2(fract((mixed.x + mixed.y) * mixed.x), fract(mixed.x * mixed.y * 3))
}

// Noise from 0 to 1, with finer noise on top.
pub fn clouds(at: Vec2) -> F32 {
  noise(at) * 0.58 + noise(at * 2.3 + 7) * 0.28 + noise(at * 5.1 + 3) * 0.14
}

// Lays one premultiplied color on another.
pub fn over(front: Rgba, back: Rgba) -> Rgba { front + back * (1 - front.a) }
