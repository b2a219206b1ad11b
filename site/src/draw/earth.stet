// Soil, gravel, stones and standing water. Soil is darker where it's wet.
import shading {
  Quad, Rgb, Rgba, Vec2, abs, floor, fract, noise, rgb, sin, smoothstep, srgb, transparent, vec2,
}
import ../rules/ground { Stone, stone_height }
import ./figures { clouds, cover, over, scatter }
import ./maps { Maps }
import ./stage { Stage }

const dry_soil = srgb(0xa07d57)
const damp_soil = srgb(0x5b3d28)
const wet_soil = srgb(0x30231f)
const slate = srgb(0x626a72)
const sandstone = srgb(0xb09c80)
const pond_color = srgb(0x2f8fa3)

pub fn color_at(at: Vec2, maps: Maps, stage: Stage) -> Rgba {
  edge = maps.outline_at(at).edge
  if edge > 0 { return transparent }
  layers =
    over(pond(at, maps, stage), over(pebbles(at, maps, stage.pixel), soil(at, maps, stage.pixel)))
  layers * (stage.jar_light(at) * (0.55 + 0.45 * smoothstep(0, -4, edge))).opaque()
}

fn soil(at: Vec2, maps: Maps, pixel: F32) -> Rgba {
  earth = maps.earth_at(at)
  if earth.soil + earth.gravel < 0.1 { return transparent }
  crumbs = clouds(at * 1.3)
  relief = (noise(at * 2.6) - noise(at * 2.6 - 0.45)) * 0.4
  wetness = earth.wetness + (crumbs - 0.5) * 0.1
  loam = dry_soil
    .mix(damp_soil, smoothstep(0.05, 0.48, wetness))
    .mix(wet_soil, smoothstep(0.4, 0.8, wetness))
  luck = scatter(at * 0.9)
  grit = cover(
    ((at * 0.9).map(fract) - 0.2 - luck * 0.6).length() - fract(luck.x * 17) * 0.4 + 0.26,
    pixel,
  )
  color =
    (loam * (0.6 + crumbs * 0.7 + relief)).mix(sandstone * 0.6, grit) * (1 - earth.gravel * 0.9)
  color.opaque() * cover(0.85 - crumbs * 0.6 - earth.soil - earth.gravel * 0.75, pixel * 0.6)
}

// Each square of a lattice has a pebble, which shows if there's gravel where its center is.
fn pebbles(at: Vec2, maps: Maps, pixel: F32) -> Rgba {
  if maps.earth_at(at).gravel < 0.01 { return transparent }
  var nearest = vec2(9, 9), luck = Vec2.zero()
  for k in 0..9 {
    square = (at / 1.3).map(floor) + vec2(F32(k % 3 - 1), F32(k / 3 - 1))
    chance = scatter(square)
    offset = at - (square + 0.15 + chance * 0.7) * 1.3
    if offset.length() < nearest.length() { (nearest, luck) = (offset, chance) }
  }

  if maps.earth_at(at - nearest).gravel < 0.4 { return transparent }
  round = nearest / vec2(0.68 + luck.x * 0.2, 0.62)
  shade = 0.85 - round.y * 0.35 - round.length_squared() * 0.35
  (slate.mix(sandstone, fract(luck.y * 13)) * shade).opaque()
    * cover(round.length() - 1, pixel * 1.5)
}

fn pond(at: Vec2, maps: Maps, stage: Stage) -> Rgba {
  y = at.y + sin(at.x * 1.1 + stage.time * 2) * 0.04
  (here, above) =
    (maps.earth_at(vec2(at.x, floor(y) + 0.5)), maps.earth_at(vec2(at.x, floor(y) - 0.5)))
  depth = fract(y) - 1 + here.flood + smoothstep(0.03, 0.15, above.flood) * 1.3
  sheen = smoothstep(0.25, 0, abs(depth))
  shown = cover(-depth, stage.pixel) * smoothstep(0.03, 0.15, here.flood)
    * smoothstep(0.9, 0.5, maps.earth_at(at).soil)
  (pond_color + rgb(0.5, 0.6, 0.6) * sheen).opaque() * (shown * 0.5)
}

pub data Boulder { at: Vec2, radius: F32 }

pub fn Boulder.new(stone: Stone) -> Boulder {
  Boulder { at: stone.at, radius: stone.radius + 0.35 }
}

pub fn Boulder.quad(self) -> Quad { Quad.square(@at, @radius * 1.2) }

pub fn Boulder.color_at(self, at: Vec2, stage: Stage) -> Rgba {
  (local, pattern) = ((at - @at) / vec2(1, stone_height) / @radius, at - @at + @radius * 40)
  reach = local.length() + (noise(pattern * 0.35) - 0.5) * 0.16
  vein = smoothstep(0.06, 0, abs(local.y + local.x * sin(@radius * 9) + noise(pattern * 0.5) * 0.3))
  rock = slate.mix(sandstone, fract(@radius * 7) * 0.6)
    * (0.65 + clouds(pattern * 1.4) * 0.7 + vein * 0.5)
  shade = 0.75 + local.dot(stage.lightward()) * 0.5 - reach.powi(4) * 0.2
  (rock * stage.jar_light(at) * max(shade, 0.1)).opaque()
    * cover((reach - 1) * @radius, stage.pixel)
}
