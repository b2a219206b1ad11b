// Runs the page. It steps the world 60 times a second, draws it on each frame, and passes it
// whatever the person does.
import browser
import gpu
import graphics
import page
import shading { Vec2, vec2 }
import widgets/toasts
import ./camera { Margins }
import ./collection { Change }
import ./draw/painter { Painter }
import ./keeper
import ./report { Report }
import ./rules/jar { steps_a_second }
import ./rules/vessel { Vessel }
import ./world { Command }

const step_seconds = 1.0 / F64(steps_a_second)
const seconds_between_saves = 3.0

pub var latest = Report(keeper.world)
pub var has_gpu: Bool? = none
var screen: HTMLCanvasElement? = none

// Whatever is pressing on the picture. Any others are ignored until it lets go.
type Presser = pointer(id: Int) | keyboard

var presser: Presser? = none

// The place in the window where the keyboard presses.
pub var aim = vec2(0.5, 0.5)

pub fn attach(canvas: HTMLCanvasElement) { @screen = canvas }

task follow_tab {
  loop {
    keeper.follow_tab()

    // A press that's let go in another tab is never reported.
    if @presser is some(by) { cancel_press(by) }
    @latest = Report(keeper.world)
    await Window.wait_for(["visibilitychange"])
  }
}

// A browser may take its GPU away, as after a long sleep. The jar is kept on the CPU, and waits.
task find_gpu {
  loop {
    @has_gpu = await gpu.start()
    if @has_gpu == true {
      await gpu.lost()
      @has_gpu = none
    }

    await sleep(2s)
  }
}

task play {
  run while @has_gpu == true and @screen is some(canvas)

  var painter = Painter()
  var last_frame = await Window.next_frame(), unspent = step_seconds / 4.0
  var last_save = last_frame
  loop {
    now = await Window.next_frame()

    // Steps are all the same length. A hidden tab gets no frames, so the gap is limited.
    unspent = min(unspent + (now - last_frame) / 1000.0, 4.25 * step_seconds)
    last_frame = now
    graphics.resize_to_display(canvas, most_pixels: 3_000_000)
    keeper.set_window(F32(canvas.width) / F32(max(canvas.height, 1)), margins())
    while unspent >= step_seconds {
      keeper.step()
      unspent -= step_seconds
    }

    painter.draw(keeper.world, canvas)
    if (now - last_save) / 1000.0 >= seconds_between_saves {
      keeper.save(:watching)
      last_save = now
    }
  }
}

// The style sheet puts the label across the top, or else on the right.
fn margins() -> Margins {
  (some(picture), some(label), some(toolbar)) = (
    page.rect("canvas"),
    page.rect(".label"),
    page.rect(".toolbar"),
  ) else return Margins {}
  bottom = F32(1 - toolbar.y / picture.height)
  if label.width > picture.width * 0.75 {
    Margins { top: F32((label.y + label.height) / picture.height), bottom }
  } else {
    Margins { right: F32(1 - label.x / picture.width), bottom }
  }
}

// Figures that changed on every frame would be too quick to read. But they mustn't be another
// jar's, or miss a mist, which can be over between two readings.
task take_readings {
  restart on keeper.world.jars.picked,
    keeper.world.jars.history.size,
    keeper.world.jar().mist.is_on()

  loop {
    @latest = Report(keeper.world)
    await sleep(250ms)
  }
}

// ## Presses

fn start_press(by: Presser, at: Vec2) {
  if (@presser else by) != by { return }
  @presser = by
  if not keeper.start_press(at) { toasts.show("There's no room for a stone there.") }
}

fn move_press(by: Presser, to: Vec2) {
  if @presser == by { keeper.drag(to) }
}

fn end_press(by: Presser) {
  if @presser != by { return }
  @presser = none
  sketch = keeper.end_press() else return
  match Vessel.from_sketch(sketch) {
    some(vessel) => make(:new_vessel(vessel))
    none => toasts.show("That's too small for a garden. Try a large U, or a circle.")
  }
}

fn cancel_press(by: Presser) {
  if @presser != by { return }
  @presser = none
  keeper.cancel_press()
}

// ## The pointer

fn place_of(event: PointerEvent) -> Vec2 {
  vec2(F32(event.x / max(event.width, 1.0)), F32(event.y / max(event.height, 1.0)))
}

pub fn press(event: PointerEvent) {
  if event.button == 0 { start_press(:pointer(event.id), place_of(event)) }
}

pub fn drag(event: PointerEvent) { move_press(:pointer(event.id), place_of(event)) }
pub fn release(event: PointerEvent) { end_press(:pointer(event.id)) }
pub fn cancel(event: PointerEvent) { cancel_press(:pointer(event.id)) }

// ## The keyboard

// From close up in a wide window, that's one cell of the jar.
const key_stride: F32 = 1.0 / 70.0

pub fn key_down(event: KeyEvent) {
  if event.ctrl or event.alt or event.meta { return }
  match event.key {
    " " => if not event.repeat { start_press(:keyboard, @aim) }
    "ArrowLeft" => move_aim(-1, 0)
    "ArrowRight" => move_aim(1, 0)
    "ArrowUp" => move_aim(0, -1)
    "ArrowDown" => move_aim(0, 1)
    else => return
  }

  event.prevent_default()
}

fn move_aim(right: F32, down: F32) {
  moved = @aim + vec2(right / keeper.world.aspect, down) * key_stride
  @aim = vec2(moved.x.clamp(0, 1), moved.y.clamp(0, 1))
  move_press(:keyboard, @aim)
}

pub fn key_up(event: KeyEvent) {
  if event.key == " " { end_press(:keyboard) }
}

// A key that's let go after the focus has left is never reported.
pub fn lose_focus() { cancel_press(:keyboard) }

// ## The controls

pub fn run(command: Command) {
  if not keeper.run(command) { toasts.show("The jar can't hold any more.") }
}

pub fn make(change: Change) {
  if keeper.make(change) { return }
  toasts.show(
    if change is :remove {
      "The room needs one jar."
    } else {
      "There's no free place for another jar."
    }
  )
}
