// Holds the world, and saves it in the browser. Only this file can assign to it, so a handler
// elsewhere can do no more than the functions below, and none of them puts another world in its
// place.
import shading { Vec2 }
import widgets/toasts
import ./camera { Margins }
import ./world { Command, NewJar, World }

pub var world = first_world()

// A claim can't make an exception of a var, so its first value comes from here.
fn first_world() -> World { World() }

// ## What keeps the jar

pub fn set_aspect(aspect: F32) { @world.aspect = aspect }
pub fn set_margins(margins: Margins) { @world.margins = margins }
pub fn step() { @world.step() }
pub fn start_press(at: Vec2) -> Bool { @world.start_press(at) }
pub fn drag(to: Vec2) { @world.drag(to) }

// These finish something that the person did, so it's saved at once.

pub fn end_press() -> List<Vec2>? {
  sketch = @world.end_press()
  save()
  sketch
}

pub fn cancel_press() {
  @world.cancel_press()
  save()
}

pub fn run(command: Command) -> Bool {
  was_done = @world.run(command)
  save()
  was_done
}

// ## What replaces it

// There's one Undo at a time, which goes back by one jar.
pub action start_over(new_jar: NewJar) {
  restart if running

  @world.start_over(new_jar)
  save()
  while not @world.earlier.is_empty() {
    if not await toasts.show_with_button("You've begun a new jar.", "Undo") { break }
    @world.bring_back()
  }

  @world.forget_earlier()
  save()
}

pub fn load() {
  text = Storage.get(:local, storage_key) else return
  if not @world.load(text) { toasts.show("Your saved jar couldn't be read.") }
}

// ## Saving

const storage_key = "jar"

var has_warned = false

pub fn save() {
  if @world.to_text() is some(text) and Storage.set(:local, storage_key, text) { return }
  if not @has_warned { toasts.show("This jar can't be saved.") }
  @has_warned = true
}
