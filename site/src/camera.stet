// What the window shows: the jar from close up, the whole room, or somewhere between.
import shading { Camera2d, Vec2, mix, smoothstep, vec2 }
import ./rules/room

// `distance` is 0 when the camera is close on `focus`, and 1 when it shows the whole room.
pub type Camera { focus: Vec2, pub readonly distance: F32 = 0 }

pub fn Camera.new(foot: Vec2) -> Camera { Camera { focus: foot } }

pub fn Camera.step(edit self, foot: Vec2, shows_room: Bool) {
  @focus = @focus.mix(foot, 0.15)
  @distance = (@distance + (if shows_room { 0.03 } else { -0.018 })).clamp(0, 1)
}

// `aspect` is the window's width over its height.
pub fn Camera.view(self, aspect: F32) -> Camera2d {
  away = smoothstep(0, 1, @distance)
  height = mix(max(70, 70 / aspect), max(room.size.y + 30, room.size.x / aspect), away)
  center = (@focus - vec2(0, 20)).mix(room.size * vec2(0.5, 0.56), away)
  size = vec2(aspect, 1) * height
  Camera2d { top_left: center - size / 2, size }
}
