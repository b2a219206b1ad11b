// What every shader needs to know about a frame, and the light that they all share.
import shading { Camera2d, Rgb, Vec2, black, exp, noise, rgb, smoothstep, vec2 }
import ../rules/grid
import ../rules/room { Hour, Stance }

// `pixel` is a pixel's width in the room's units, and `blur` is how far out of focus the room is.
// `on_left` and `on_right` are the light on the jar's own two sides.
pub data Stage {
  view: Camera2d,
  pixel: F32,
  blur: F32,
  time: F32,
  hour: Hour,
  stance: Stance,
  on_left: Rgb = black,
  on_right: Rgb = black,
}

// `height` is the picture's, in pixels.
pub fn Stage.new(view: Camera2d, height: Int, time: F32, hour: Hour, stance: Stance) -> Stage {
  pixel = view.size.y / F32(height)
  var stage = Stage { view, pixel, blur: max(pixel, 0.4), time, hour, stance }
  stage.on_left = flattering(stage.light(stance.to_room(vec2(8, 32))))
  stage.on_right = flattering(stage.light(stance.to_room(vec2(56, 32))))
  stage
}

// The eye adapts to the jar, so it's never quite dark, and never dazzling.
fn flattering(light: Rgb) -> Rgb { light * 0.72 + rgb(0.13, 0.16, 0.21) }

pub const lamp_color = rgb(1.9, 1.15, 0.48)
const fire_color = rgb(2.2, 0.75, 0.2)
const moon_color = rgb(0.16, 0.25, 0.5)

pub fn Stage.sun_color(self) -> Rgb {
  rgb(1.9, 0.62, 0.25).mix(rgb(1.15, 0.98, 0.66), smoothstep(0.6, 1, @hour.daylight))
}

pub fn Stage.light(self, at: Vec2) -> Rgb {
  by_window = exp(-(at - room.window_at).length() / 170)
  sky = moon_color.mix(rgb(0.62, 0.66, 0.66), @hour.daylight) * (0.3 + by_window)
  flicker = 0.75 + noise(vec2(@time * 4, 0)) * 0.4
  sky
    + @sun_color() * @hour.sunlight(at)
    + lamp_color * (
      @hour.lamplight(at) + @hour.lamp * 0.3 * exp(-(at - room.lamp_at).length() / 70)
    )
    + fire_color * (flicker * exp(-(at - room.stove_at).length() / 58))
}

// Lets bright colors fade gently to white.
pub fn develop(light: Rgb) -> Rgb {
  light.map(amount => (1 - exp(-max(amount, 0) * 1.5)).pow(1.15))
}

pub fn Stage.on_screen(self, place: Vec2) -> Vec2 { (place - @view.top_left) / @view.size }

// ## In the jar's own units

pub fn Stage.jar_view(self) -> Camera2d {
  top_left = @stance.to_jar(@view.top_left)
  Camera2d { top_left, size: @stance.to_jar(@view.top_left + @view.size) - top_left }
}

pub fn Stage.jar_light(self, at: Vec2) -> Rgb { @on_left.mix(@on_right, at.x / F32(grid.columns)) }

// Highlights face up, and toward the window.
pub fn Stage.lightward(self) -> Vec2 { vec2(@stance.facing * -0.6, -0.8) }
