// What the window shows: the picked jar from close up, the whole room, or somewhere between.
import shading { Camera2d, Vec2, smoothstep, vec2 }
import ./rules/room { Perch }

// `distance` is 0 when the camera is close on `focus`, and 1 when it shows the whole room.
pub type Camera { focus: Vec2, pub readonly distance: F32 = 0 }

pub fn Camera.new(foot: Vec2) -> Camera { Camera { focus: foot } }

pub fn Camera.step(edit self, foot: Vec2, shows_room: Bool) {
  @focus = @focus.mix(foot, 0.15)
  @distance = (@distance + (if shows_room { 0.03 } else { -0.018 })).clamp(0, 1)
}

// How far the label and the controls reach in from each edge, as a share of the window.
pub data Margins { right: F32 = 0, top: F32 = 0, bottom: F32 = 0 }

// Moves a frame's worth, so that the picture doesn't jump when a hint takes another line.
pub fn Margins.toward(self, goal: Margins) -> Margins {
  Margins {
    right: approach(@right, goal.right),
    top: approach(@top, goal.top),
    bottom: approach(@bottom, goal.bottom),
  }
}

fn approach(from: F32, goal: F32) -> F32 { goal.clamp(from - 0.01, from + 0.01) }

// Any jar is between these corners, measured from its foot, even with its lid pushed up and raised.
const jar_first = vec2(-32, -55.5)
const jar_last = vec2(32, 0.5)

// So are all the jars, wherever they stand, with space for their names beneath them.
const jars_first = vec2(Perch.sill.spot(Vec2.zero()).x, Perch.shelf.top) + jar_first
const jars_last = Perch.chest.spot(room.size) + jar_last + vec2(0, 24)

// `aspect` is the window's width over its height.
pub fn Camera.view(self, aspect: F32, margins: Margins) -> Camera2d {
  // With no label above it, the very tip of the highest lid may leave the window.
  first = @focus + jar_first + vec2(0, if margins.top > 0 { 0 } else { 0.5 })
  near =
    framing(@focus - vec2(0, 20), vec2(70, 70), aspect).clearing(first, @focus + jar_last, margins)
  far = framing(room.size * vec2(0.5, 0.56), room.size + vec2(0, 30), aspect)
    .clearing(jars_first, jars_last, margins)
  away = smoothstep(0, 1, @distance)
  size = near.size.mix(far.size, away)
  Camera2d { top_left: near.center.mix(far.center, away) - size / 2, size }
}

data Framing { center: Vec2, size: Vec2 }

fn framing(center: Vec2, least: Vec2, aspect: F32) -> Framing {
  Framing { center, size: vec2(aspect, 1) * max(least.y, least.x / aspect) }
}

// What's between two corners shrinks and moves aside by as little as will clear the margins.
fn Framing.clearing(self, first: Vec2, last: Vec2, margins: Margins) -> Framing {
  (clear_from, clear_to) = (vec2(0, margins.top), vec2(1 - margins.right, 1 - margins.bottom))

  // A window that's far smaller than a phone's may have no room at all.
  spare = (clear_to - clear_from).max(vec2(0.1, 0.1))
  excess = (last - first) / (spare * @size)
  size = @size * max(1, max(excess.x, excess.y))
  top_left = (@center - size / 2).max(last - clear_to * size).min(first - clear_from * size)
  Framing { center: top_left + size / 2, size }
}
