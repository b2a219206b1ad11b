// Beads on the glass, drips in the air, and the spray where they land.
import shading { Quad, Rgba, Vec2, rgb, saturate, smoothstep, vec2, white }
import ../rules/drips { Splash, splash_steps }
import ../rules/glass { level_grip }
import ../rules/jar { Jar }
import ./figures { cover }
import ./stage { Stage }

// A drop is drawn out by `stretch`, with its tail toward `up`.
pub data Drop { at: Vec2, radius: F32, up: Vec2 = vec2(0, -1), stretch: F32 = 1 }

// `lift` is how far the lid is raised.
pub fn in_jar(jar: Jar, lift: F32) -> List<Drop> {
  var found = List<Drop>()
  for k, weight in jar.water.beads {
    if weight > 0 { found.push(bead(jar, k, lift)) }
  }

  for k, weight in jar.water.drips {
    drip = jar.drips.all[k]
    if weight > 0 and not drip.is_mist {
      at = drip.at - vec2(0, min(drip.above, lift))  // A lid that's closing pushes it down.
      found.push(Drop { at, radius: radius_of(weight) * 0.7, stretch: 1.3 + drip.speed })
    }
  }

  found + jar.drips.splashes.flat_map(spray)
}

fn radius_of(weight: Size) -> F32 { min((F32(weight) / level_grip).cbrt() * 0.95, 1.3) }

// A bead trails back along the glass while it runs, and sags while it hangs.
fn bead(jar: Jar, k: Int, lift: F32) -> Drop {
  (pane, radius) = (jar.glass.panes[k], radius_of(jar.water.beads[k]))
  uphill = (pane.at - jar.glass.panes[jar.glass.downhill(k)].at).normalize()
  at = jar.beads.position(jar.glass, k) - vec2(0, if glass.is_lid(k) { lift } else { 0 })
  match uphill {
    some(up) => Drop { at: at + pane.inward * (0.35 + radius * 0.5), radius, up, stretch: 1.4 }
    none => Drop {
      at: at + vec2(0, 0.35 + min(radius * radius, 1)),
      radius,
      stretch: 0.8 + radius * 0.55,
    }
  }
}

fn spray(splash: Splash) -> List<Drop> {
  time = F32(splash.age) / splash_steps
  List.filled_by(4, k => {
    sideways = F32(k) - 1.5
    flight = vec2(sideways * 2 * time, (time - 1) * time * (15 - sideways.abs() * 5))
    Drop { at: splash.at + flight, radius: 0.3 - time * 0.2 }
  })
}

pub fn Drop.quad(self) -> Quad { Quad.square(@at, @radius * max(@stretch, 1) + 0.3) }

pub fn Drop.color_at(self, at: Vec2, stage: Stage) -> Rgba {
  (along, across) = ((at - @at).dot(@up) / (@radius * @stretch), (at - @at).cross(@up) / @radius)
  taper = 1 + saturate(along + 0.2) * (@stretch - 1) * 1.5
  round = @up * along - @up.perpendicular() * (across * taper)
  droplet(round, stage.pixel / @radius, stage) * (stage.jar_light(at) * 1.5 + 0.15).opaque()
}

// A ball of water of radius 1. It glints on the side of the light, and glows on the other.
pub fn droplet(at: Vec2, blur: F32, stage: Stage) -> Rgba {
  glow = smoothstep(-0.2, 1, -at.dot(stage.lightward())).powi(2) + at.length_squared().powi(3) * 0.2
  glint = smoothstep(0.34, 0.12, (at - stage.lightward() * 0.45).length())
  color = rgb(0.03, 0.09, 0.14) + rgb(0.35, 0.65, 0.9) * min(glow, 1.2) + white * (glint * 1.6)
  color.with_alpha(0.6) * cover(at.length() - 1, blur * 0.7)
}
