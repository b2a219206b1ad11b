// What the window shows: the jar from close up, the whole room, or somewhere between.
import shading { Camera2d, Vec2, mix, smoothstep, vec2 }
import ./rules/room

// `distance` is 0 when the camera is close on `focus`, and 1 when it shows the whole room.
pub type Camera { focus: Vec2, pub readonly distance: F32 = 0 }

pub fn Camera.new(foot: Vec2) -> Camera { Camera { focus: foot } }

pub fn Camera.step(edit self, foot: Vec2, shows_room: Bool) {
  @focus = @focus.mix(foot, 0.15)
  @distance = (@distance + (if shows_room { 0.03 } else { -0.018 })).clamp(0, 1)
}

// How far the label reaches in from each edge, as a share of the window.
pub data Margins { left: F32 = 0, right: F32 = 0, top: F32 = 0 }

// Any jar fits in this, even with its lid pushed up and raised.
const largest_jar = vec2(64, 56)

// `aspect` is the window's width over its height.
pub fn Camera.view(self, aspect: F32, margins: Margins) -> Camera2d {
  away = smoothstep(0, 1, @distance)
  (near_center, near_height) = @close_up(aspect, margins)
  height = mix(near_height, max(room.size.y + 30, room.size.x / aspect), away)
  center = near_center.mix(room.size * vec2(0.5, 0.56), away)
  size = vec2(aspect, 1) * height
  Camera2d { top_left: center - size / 2, size }
}

// The center and the height of the view from close up. The jar moves aside and shrinks by as little
// as will clear the label. Its foot stays level, so that it doesn't sink behind the controls.
fn Camera.close_up(self, aspect: F32, margins: Margins) -> (Vec2, F32) {
  var height = max(70, 70 / aspect)
  foot_y = 0.5 + 20 / height

  // A window that's far smaller than a phone's may have no room at all.
  spare = vec2(1 - margins.left - margins.right, foot_y - margins.top).max(vec2(0.1, 0.1))
  height = max(height, largest_jar.x / (spare.x * aspect))
  if margins.top > 0 { height = max(height, largest_jar.y / spare.y) }

  size = vec2(aspect, 1) * height
  reach = largest_jar.x / 2 / size.x
  foot_x = min(max(0.5, margins.left + reach), 1 - margins.right - reach)
  (@focus + (vec2(0.5, 0.5) - vec2(foot_x, foot_y)) * size, height)
}
