// Holds the world, and saves it in the browser. Only this file can assign to it, so a handler
// elsewhere can do no more than the functions below, and none of them puts another world in its
// place.
import shading { Vec2 }
import widgets/toasts
import ./camera { Margins }
import ./collection { Change }
import ./report
import ./world { Command, World }

pub var world = first_world()

// A claim can't make an exception of a var, so its first value comes from here.
fn first_world() -> World { World() }

// ## What keeps the jars

pub fn set_window(aspect: F32, margins: Margins) { @world.set_window(aspect, margins) }
pub fn step() { @world.step() }
pub fn start_press(at: Vec2) -> Bool { @world.start_press(at) }
pub fn drag(to: Vec2) { @world.drag(to) }

// These finish something that the person did, so it's saved at once.

pub fn end_press() -> List<Vec2>? {
  sketch = @world.end_press()
  save(:deed)
  sketch
}

pub fn cancel_press() {
  @world.cancel_press()
  save(:deed)
}

pub fn run(command: Command) -> Bool {
  was_done = @world.run(command)
  save(:deed)
  was_done
}

// ## What adds, removes or replaces a jar

// Returns false if the room can't have another jar, or one fewer. Any Undo then runs on as it was.
pub fn make(change: Change) -> Bool {
  if not @world.jars.allows(change) { return false }
  make_with_undo(change)
  true
}

// There's one Undo at a time, which takes back one change.
action make_with_undo(change: Change) {
  restart if running

  @world.make(change)
  save(:deed)
  while report.latest_change(@world.jars) is some(news) {
    if not await toasts.show_with_button(news, "Undo") { break }
    @world.undo()
  }

  @world.forget_history()
  save(:end_of_undo)
}

// ## When a tab saves

// A tab tries to save when it's opened or shown, after each thing that the person does, every few
// seconds while they watch, and when Undo ends.
pub type Occasion = showing | deed | watching | end_of_undo

fn may_save(occasion: Occasion) -> Bool {
  match occasion {
    :showing | :deed | :watching => is_in_use()

    // A hidden tab may never be shown again, so it saves now, unless another has saved since.
    :end_of_undo => is_in_use() or newer_text() is none
  }
}

// A tab that's shown first takes up any newer room, so that it can't save over one.
var has_caught_up = false

fn is_in_use() -> Bool { @has_caught_up and Window.is_visible() }

// For when the page opens, and whenever its tab is hidden or shown.
pub fn follow_tab() {
  @has_caught_up = Window.is_visible()
  if not @has_caught_up { return }
  load()
  save(:showing)
}

// ## Saving and loading

const storage_key = "jar"

var last_text: Text? = none
var has_warned = false

pub fn save(occasion: Occasion) {
  if not may_save(occasion) { return }
  was_written = write()

  // Nobody would see a warning in a hidden tab. It tries again when it's shown.
  if not (was_written or @has_warned) and is_in_use() {
    @has_warned = true
    toasts.show("This jar can't be saved.")
  }
}

fn write() -> Bool {
  text = @world.to_text() else return false
  if not Storage.set(:local, storage_key, text) { return false }
  @last_text = text
  true
}

// The saved room, unless it's one that this tab has already read or saved.
fn newer_text() -> Text? {
  text = Storage.get(:local, storage_key)
  if text == @last_text { none } else { text }
}

fn load() {
  text = newer_text() else return
  @last_text = text
  if @world.load(text) {
    make_with_undo.stop()
  } else {
    toasts.show("Your saved jar couldn't be read.")
  }
}
