// What every shader needs to know about a frame, and the light that they all share.
import shading { Camera2d, Rgb, Vec2, exp, noise, rgb, smoothstep, vec2 }
import ../rules/room { Hour, Stance }

// `pixel` is a pixel's width in the room's units, and `blur` is how far out of focus the room is.
pub data Stage { view: Camera2d, pixel: F32, blur: F32, time: F32, hour: Hour, stance: Stance }

pub const lamp_color = rgb(1.9, 1.15, 0.48)
const fire_color = rgb(2.2, 0.75, 0.2)
const moon_color = rgb(0.16, 0.25, 0.5)

pub fn Stage.sun_color(self) -> Rgb {
  rgb(1.9, 0.62, 0.25).mix(rgb(1.15, 0.98, 0.66), smoothstep(0.6, 1, @hour.daylight))
}

pub fn Stage.light(self, at: Vec2) -> Rgb {
  by_window = exp(-(at - room.window_at).length() / 170)
  sky = moon_color.mix(rgb(0.62, 0.66, 0.66), @hour.daylight) * (0.3 + by_window)
  flicker = 0.75 + noise(vec2(@time * 4, 0)) * 0.4
  sky
    + @sun_color() * @hour.sunlight(at)
    + lamp_color * (
      @hour.lamplight(at) + @hour.lamp * 0.3 * exp(-(at - room.lamp_at).length() / 70)
    )
    + fire_color * (flicker * exp(-(at - room.stove_at).length() / 42))
}

// Lets bright colors fade gently to white.
pub fn develop(light: Rgb) -> Rgb {
  light.map(amount => (1 - exp(-max(amount, 0) * 1.5)).pow(1.15))
}
