// Vapor in the air, and dew on the glass.
import shading { Rgba, Vec2, fract, noise, rgb, saturate, smoothstep, transparent, vec2 }
import ./drops { droplet }
import ./figures { clouds, over, scatter }
import ./maps { Maps }
import ./stage { Stage }

const fog = rgb(0.62, 0.8, 0.9)

// Wisps rise through air that's nearly saturated.
pub fn vapor_at(at: Vec2, maps: Maps, stage: Stage) -> Rgba {
  if maps.outline_at(at).edge > 0 { return transparent }
  curl = noise(at * 0.12 + vec2(stage.time * 0.05, stage.time * 0.1)) * 2
  wisps = smoothstep(0.35, 0.85, clouds(at * vec2(0.15, 0.07) + vec2(curl, stage.time * 0.16)))
  thickness = smoothstep(0.6, 1.25, maps.air_at(at).humidity)
  (fog * stage.jar_light(at)).opaque() * (thickness * (0.008 + wisps * 0.09))
}

// Dew begins as a bloom on the glass, and coarsens into droplets as it thickens.
pub fn dew_at(at: Vec2, maps: Maps, stage: Stage) -> Rgba {
  earth = maps.earth_at(at)
  dew = saturate(maps.air_at(at).dew).sqrt()
    * smoothstep(0.4, 0, earth.soil + earth.gravel + earth.flood)
  if maps.outline_at(at).edge > 0 or dew < 0.02 { return transparent }
  bloom = fog.opaque() * (dew * dew * 0.17)
  fine = droplets(at, 0.6, dew * 1.2, stage)
  coarse = droplets(at + 40, 1.45, dew * 1.2 - 0.35, stage)
  over(coarse, over(fine * 0.6, bloom)) * stage.jar_light(at).opaque()
}

// A slanted lattice, with a droplet in more of its squares as the dew thickens.
fn droplets(at: Vec2, spacing: F32, dew: F32, stage: Stage) -> Rgba {
  lattice = at.rotate(vec2(0.8, 0.6)) / spacing
  luck = scatter(lattice)
  radius = saturate(dew - fract(luck.x * 23 + luck.y * 7)).sqrt() * 0.36
  if radius < 0.02 { return transparent }
  offset = (lattice.map(fract) - 0.3 - luck * 0.4).rotate(vec2(0.8, -0.6))
  droplet(offset / radius, stage.pixel / (radius * spacing), stage) * smoothstep(0, 0.25, radius)
}
