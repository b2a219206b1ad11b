// The jar in its room, as time goes by.
import shading { Camera2d, vec2 }
import ./camera { Camera }
import ./rules/jar { Jar, steps_a_second }
import ./rules/nursery
import ./rules/room { Hour, Perch, Stance }

// `seconds` is the time in the jar, and `aspect` is the window's width over its height.
pub type World {
  pub jar: Jar,
  pub aspect: F32 = 1.6,
  pub readonly stance: Stance,
  pub readonly camera: Camera,
  pub readonly seconds: F64 = 0.0,
}

pub fn World.new() -> World {
  foot = Perch.sill.spot(vec2(172, 0))
  World { jar: nursery.planted_jar(), stance: Stance { foot }, camera: Camera(foot) }
}

pub fn World.hour(self) -> Hour { Hour.after(@seconds) }

pub fn World.view(self) -> Camera2d { @camera.view(@aspect) }

// Moves on by a sixtieth of a second.
pub fn World.step(edit self) {
  @camera.step(@stance.foot, false)
  @seconds += 1.0 / F64(steps_a_second)
  @jar.step(@stance, @hour())
}
