import ./rules/room { Stance }

type Percent = Int where 0 <= it <= 40
type Tenths = Int where 4 <= it <= 30

test "from close up, the largest jar is all in the window, and clear of any margins" (
  left: Percent,
  right: Percent,
  top: Percent,
  tenths: Tenths,
) {
  margins = Margins { left: F32(left) / 100, right: F32(right) / 100, top: F32(top) / 100 }
  stance = Stance { foot: vec2(172, 162) }
  view = Camera(stance.foot).view(F32(tenths) / 10, margins)

  // The glass is 0.4 thick. A lid that's pushed up and raised is 2 above the grid.
  first = (stance.to_room(vec2(1.6, -2.4)) - view.top_left) / view.size
  last = (stance.to_room(vec2(62.4, 53.4)) - view.top_left) / view.size
  expect first.x > margins.left and last.x < 1 - margins.right and last.y < 0.8
  expect top == 0 or first.y > margins.top
}

test "a label that's clear of the jar doesn't move it" {
  camera = Camera(vec2(172, 162))
  expect camera.view(2, Margins { right: 0.2 }) == camera.view(2, Margins {})
  expect camera.view(0.4, Margins { top: 0.2 }) == camera.view(0.4, Margins {})
  expect camera.view(2, Margins {}).size == vec2(140, 70)
}
