import ./rules/room { Stance }

type Percent = Int where 0 <= it <= 40
type Tenths = Int where 4 <= it <= 30

// The glass is 0.4 thick. A lid that's pushed up and raised is 2 above the grid.
fn expect_to_be_clear(foot: Vec2, view: Camera2d, margins: Margins) {
  stance = Stance { foot }
  first = (stance.to_room(vec2(1.6, -2.4)) - view.top_left) / view.size
  last = (stance.to_room(vec2(62.4, 53.4)) - view.top_left) / view.size
  expect first.x > 0 and last.x < 1 - margins.right and last.y < 1 - margins.bottom
  expect margins.top == 0 or first.y > margins.top
}

fn margins_of(right: Percent, top: Percent, bottom: Percent) -> Margins {
  Margins { right: F32(right) / 100, top: F32(top) / 100, bottom: F32(bottom) / 100 }
}

test "from close up, the largest jar is all in the window, and clear of any margins" (
  right: Percent,
  top: Percent,
  bottom: Percent,
  tenths: Tenths,
) {
  (foot, margins) = (vec2(172, 162), margins_of(right, top, bottom))
  expect_to_be_clear(foot, Camera(foot).view(F32(tenths) / 10, margins), margins)
}

test "in Room view, so is a jar at either end of any perch" (
  right: Percent,
  top: Percent,
  bottom: Percent,
  tenths: Tenths,
) {
  var camera = Camera(vec2(172, 162))
  for _ in 0..60 { camera.step(vec2(172, 162), true) }
  margins = margins_of(right, top, bottom)
  view = camera.view(F32(tenths) / 10, margins)
  for perch in Perch.all {
    for end in [perch.left, perch.right] {
      expect_to_be_clear(perch.spot(vec2(end, 0)), view, margins)
      expect view.top_left.y < perch.top - 55.4
    }
  }
}

test "a label that's clear of the jar doesn't move it" {
  camera = Camera(vec2(172, 162))
  expect camera.view(2, Margins { right: 0.2 }) == camera.view(2, Margins {})
  expect camera.view(0.4, Margins { top: 0.2 }) == camera.view(0.4, Margins {})
  expect camera.view(2, Margins { bottom: 0.2 }) == camera.view(2, Margins {})
  expect camera.view(2, Margins {}).size == vec2(140, 70)
}
