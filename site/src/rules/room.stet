// The room that the jar stands in, and how warm and bright it is at each place and hour. Its unit
// is one cell of the jar. Shaders call these functions too, so the light that's seen is the light
// that warms the soil.
import math { tau }
import shading { Vec2, direction, exp, sin, smoothstep, vec2 }
import ./grid

pub const size = vec2(540, 270)
pub const floor_y: F32 = 250

pub const window_at = vec2(84, 98)
pub const window_half = vec2(54, 58)
pub const lamp_at = vec2(275, 104)
pub const stove_at = vec2(488, 208)

pub const day_seconds = 160.0

// The places where a jar can stand.
pub table Perch | label: Str          | left: F32 | right: F32 | top: F32 {
  sill          | "On the windowsill" | 16        | 208        | 162
  desk          | "Under the lamp"    | 228       | 322        | 184
  shelf         | "On the dark shelf" | 346       | 432        | 92
  chest         | "By the stove"      | 358       | 446        | 214
}

// The nearest place on this perch for the foot of a jar.
pub fn Perch.spot(self, near: Vec2) -> Vec2 { vec2(near.x.clamp(@left + 30, @right - 30), @top) }

pub fn nearest_perch(to: Vec2) -> Perch {
  Perch.all.min_by(perch => (perch.spot(to) - to).length()) else panic("there are perches")
}

// Where the middle of a jar's base is. `facing` is 1, or -1 once the jar has been turned around,
// and is between them during the turn.
pub data Stance { foot: Vec2, facing: F32 = 1 }

const jar_foot = vec2(F32(grid.middle_column), F32(grid.floor_row))

pub fn Stance.to_room(self, at: Vec2) -> Vec2 { @foot + (at - jar_foot) * vec2(@facing, 1) }

pub fn Stance.to_jar(self, at: Vec2) -> Vec2 {
  width = max(@facing.abs(), 0.01)  // Halfway through a turn, the jar is seen edge on.
  jar_foot + (at - @foot) / vec2(if @facing < 0 { -width } else { width }, 1)
}

// `phase` runs from 0 to 1 between midnights. `daylight` and `lamp` are from 0 to 1, and `beam` is
// the way that the sun shines in.
pub data Hour { phase: F32, daylight: F32, lamp: F32, beam: Vec2 }

// The clock starts in the morning.
pub fn days_after(seconds: F64) -> F64 { seconds / day_seconds + 0.36 }

pub fn Hour.after(seconds: F64) -> Hour {
  phase = F32(days_after(seconds).floor_mod(1.0))
  sun_height = sin((phase - 0.25) * tau)
  Hour {
    phase,
    daylight: smoothstep(-0.55, 0.35, sun_height),
    lamp: 0.45 + 0.55 * smoothstep(0.1, -0.3, sun_height),
    beam: direction(0.34 + sun_height * 0.26),
  }
}

pub fn Hour.sunlight(self, at: Vec2) -> F32 {
  (along, across) = ((at - window_at).dot(@beam), (at - window_at).cross(@beam))
  @daylight * smoothstep(62, 40, across.abs()) * smoothstep(-90, -30, along)
    * smoothstep(300, 60, along)
}

// The shade throws the lamp's light down in a cone.
pub fn Hour.lamplight(self, at: Vec2) -> F32 {
  away = at - lamp_at
  cone = smoothstep(1, 0.35, away.x.abs() / (14 + max(away.y, 0) * 0.5)) * smoothstep(-1, 3, away.y)
  @lamp * cone * exp(-away.length() / 150)
}

// In degrees Celsius. The window is cold, and colder still at night.
pub fn Hour.temperature(self, at: Vec2) -> F32 {
  to_window = ((at - window_at).abs() - window_half * 0.6).max(Vec2.zero()).length()
  draft = (14 - @daylight * 1.5) * exp(-to_window / 50)
  19 + @daylight * 1.5 - draft + 16 * exp(-(at - stove_at).length() / 70)
}
