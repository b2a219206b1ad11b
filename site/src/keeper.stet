// Holds the world. Only this file can assign to it, so a handler elsewhere can do no more than the
// functions below, and none of them puts another world in its place.
import shading { Vec2 }
import widgets/toasts
import ./camera { Margins }
import ./world { Command, NewJar, World }

pub var world = first_world()

// A claim can't make an exception of a var, so its first value comes from here.
fn first_world() -> World { World() }

// ## What keeps the jar

pub fn set_aspect(aspect: F32) { @world.aspect = aspect }
pub fn set_margins(margins: Margins) { @world.margins = margins }
pub fn step() { @world.step() }
pub fn run(command: Command) -> Bool { @world.run(command) }
pub fn start_press(at: Vec2) -> Bool { @world.start_press(at) }
pub fn drag(to: Vec2) { @world.drag(to) }
pub fn end_press() -> List<Vec2>? { @world.end_press() }
pub fn cancel_press() { @world.cancel_press() }

// ## What replaces it

// There's one Undo at a time, which goes back by one jar.
pub action start_over(new_jar: NewJar) {
  restart if running

  @world.start_over(new_jar)
  while not @world.earlier.is_empty() {
    if not await toasts.show_with_button("You've begun a new jar.", "Undo") { break }
    @world.bring_back()
  }

  @world.forget_earlier()
}
