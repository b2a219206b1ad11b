// The jars in their room as time goes by, and what the pointer does to the one that's picked.
import shading { Camera2d, Vec2, vec2 }
import ./camera { Camera, Margins }
import ./carriage { Carriage, Place }
import ./collection { Change, Collection, Name }
import ./resident { Resident }
import ./rules/jar { Jar, steps_a_second }
import ./rules/nursery
import ./rules/room { Hour, Perch }
import ./saving { Saved }
import ./tools { Tool }

const fast_forward = 6

// A press that began at `start`, and has lasted for `steps`. Its places are in the window, which
// runs from (0, 0) to (1, 1). `has_picked` is true if it picked the jar that it's on.
data Press {
  start: Vec2,
  at: Vec2,
  is_on_jar: Bool,
  reaches_lid: Bool,
  has_picked: Bool,
  steps: Int = 0,
}

// `seconds` is the time in the room, and `aspect` is the window's width over its height.
pub type World {
  pub readonly jars: Collection,
  pub readonly aspect: F32 = 1.6,
  margins: Margins = Margins {},
  pub readonly is_fast: Bool = false,
  pub readonly shows_room: Bool = false,
  pub readonly shows_climate: Bool = false,
  pub readonly tool: Tool = :hand,
  pub readonly camera: Camera,
  pub readonly seconds: F64 = 0.0,
  pub readonly sketch: List<Vec2> = [],
  press: Press? = none,
}
  // The page can only reach the jars through these methods, and three of them swap one for another.
  claim every pub method except [make, undo, load] { @jars.respects_lids(old @jars) }
  claim every pub method except [make, undo, load, run, step, start_press] {
    @jars.keeps_seals(old @jars)
  }
  claim every pub method except [make, undo, load, step] {
    @jars.has_jars_of(old @jars, but: old @jars.picked)
  }
  claim every pub method except [make, undo, load, forget_history] {
    identical(@jars.history, old @jars.history)
  }

// A shut lid only opens by itself for a tool that has to get past it.
spec fn reaches_inside(tool: Tool) -> Bool { tool is :soil | :gravel | :stone | :dig | :sow }

pub fn World.new() -> World {
  sill = Place.usual(:sill)
  first = Resident(nursery.planted_jar(), Carriage.standing(sill))
  World { jars: Collection(first), camera: Camera(sill.spot) }
}

// These three are the picked jar's.
pub fn World.jar(self) -> read Jar { @jars.resident().jar }
pub fn World.carriage(self) -> Carriage { @jars.resident().carriage }
pub fn World.lift(self) -> F32 { @jars.resident().lift }

pub fn World.hour(self) -> Hour { Hour.after(@seconds) }

pub fn World.view(self) -> Camera2d { @camera.view(@aspect, @margins) }

// The picture fits a new window at once, and gives way to the controls by degrees.
pub fn World.set_window(edit self, aspect: F32, margins: Margins) {
  is_new = aspect != @aspect or @margins == Margins {}
  (@aspect, @margins) = (aspect, if is_new { margins } else { @margins.toward(margins) })
}

fn World.in_room(self, at: Vec2) -> Vec2 { @view().top_left + at * @view().size }

fn World.in_jar(self, at: Vec2) -> Vec2 { @carriage().stance().to_jar(@in_room(at)) }

pub fn World.foot_in_window(self, name: Name) -> Vec2? {
  foot = try @jars.slots[Int(name)]?.carriage.stance().foot
  (foot - @view().top_left) / @view().size
}

fn World.jar_at(self, at: Vec2) -> Name? {
  @jars.back_to_front().last_where(name => @jars.named(name).contains(@in_room(at)))
}

// Moves on by a sixtieth of a second.
pub fn World.step(edit self) {
  claim (old @press is not none and reaches_inside(old @tool)) or @jars.keeps_seals(old @jars)

  @use_tool()
  var hours = List<Hour>()
  for _ in 0..(if @is_fast { fast_forward } else { 1 }) {
    @seconds += 1.0 / F64(steps_a_second)
    hours.push(@hour())
  }

  @jars.step(hours)
  @camera.step(@carriage().stance().foot, @shows_room or @carriage().is_traveling())
}

pub fn World.choose(edit self, tool: Tool) {
  @cancel_press()
  @tool = tool
  if tool != :hand { @shows_room = false }
}

fn World.pick(edit self, name: Name) {
  @choose(:hand)
  @jars.pick(name)
}

// Returns false if the press is in the jar, and there's no room there for the stone that it'd drop.
pub fn World.start_press(edit self, at: Vec2) -> Bool {
  claim reaches_inside(old @tool) or @jars.keeps_seals(old @jars)
  claim @tool != :hand or @jars.has_jars_of(old @jars, but: none)
  claim result or (@tool == :stone and identical(@jar().water, old @jar().water))

  @cancel_press()
  was_picked = @jars.picked
  if @tool == :hand and @jar_at(at) is some(name) { @jars.pick(name) }
  is_on_jar = @jars.resident().contains(@in_room(at))
  reaches_lid = @jars.resident().is_in_reach_of_lid(@in_room(at))
  @press = Press { start: at, at, is_on_jar, reaches_lid, has_picked: @jars.picked != was_picked }
  @drag(at)
  @use_tool()

  // However long it lasts, a press drops one stone.
  if @tool == :stone and is_on_jar { @jars.jar().add_stone(@in_jar(at)) } else { true }
}

pub fn World.drag(edit self, at: Vec2) {
  if edit @press is some(press) { press.at = at } else { return }
  if @tool == :glass { @sketch.push(@in_jar(at)) }
}

// Returns the sketch that the press drew, if it drew one.
pub fn World.end_press(edit self) -> List<Vec2>? {
  press = try @press
  is_tap = press.is_on_jar and not (press.has_picked or @carriage().is_held())
  if @tool == :hand and is_tap { @jars.jar().tap() }
  drawn = replace(edit @sketch, [])
  @cancel_press()
  if @tool == :glass { drawn } else { none }
}

pub fn World.cancel_press(edit self) {
  claim @jars.has_jars_of(old @jars, but: none) and @jars.picked == old @jars.picked

  (@press, @sketch) = (none, [])
  @jars.let_go()
}

fn World.use_tool(edit self) {
  claim @jars.respects_lids(old @jars) and @jars.has_jars_of(old @jars, but: old @jars.picked)
  claim not @jar().mist.will_seal or @jar().has_contents_of(old @jar())
  claim if @tool is :hand | :stone { @jars.has_jars_of(old @jars, but: none) }
  claim @jars.picked == old @jars.picked
  claim (old @press is not none and reaches_inside(old @tool)) or @jars.keeps_seals(old @jars)

  press = @press else return
  @press = Press { ..press, steps: press.steps + 1 }
  at = @in_jar(press.at)
  has_moved = @carriage().is_held() or (press.at - press.start).length() > 0.02
  match @tool {
    :hand => if press.is_on_jar and has_moved { @jars.hold_at(@in_room(press.at)) }
    :lid => if press.reaches_lid { @jars.jar().pull_lid(at + vec2(0, @lift())) }
    :glass | :stone => {}
    :soil => @jars.jar().add_grains(at, :soil)
    :gravel => @jars.jar().add_grains(at, :gravel)
    :dig => @jars.jar().dig(at)
    :sow => if press.steps % 6 == 0 { @jars.jar().sow(at) }
  }
}

// What the page's controls can ask for.
pub type Command =
  | choose(Tool)
  | pick(Name)
  | send_to(Perch)
  | pour
  | mist
  | open_or_seal
  | turn
  | look_around
  | show_climate
  | hurry

// Returns false if the jar has no room for the water that was to be poured or sprayed.
pub fn World.run(edit self, command: Command) -> Bool {
  claim match command {
    :pour | :mist => if result { not @jar().water.is_shut } else { identical(@jar(), old @jar()) }
    :open_or_seal => result and @jar().water.is_shut != old @jar().water.is_shut
    else => result and @jars.has_jars_of(old @jars, but: none)
  }

  // Mist leaves the tool, the view and the pick as they were.
  claim if command is :mist {
    identical(self, World { ..old self, jars: @jars })
      and @jars.picked == old @jars.picked
      and (not result or @jar().is_misted_from(old @jar()))
  }

  match command {
    :choose(tool) => @choose(tool)
    :pick(name) => @pick(name)
    :send_to(perch) => if not @carriage().is_held() { @jars.put_in(Place.usual(perch)) }
    :pour => return @jars.jar().add_measure()
    :mist => return @jars.jar().add_mist()
    :open_or_seal => {
      @jars.jar().set_lid(not @jar().water.is_shut)

      // Any other tool might open the jar again at the next touch.
      if @jar().water.is_shut { @choose(:hand) }
    }
    :turn => @jars.turn_around()
    :look_around => @shows_room = not @shows_room
    :show_climate => @shows_climate = not @shows_climate
    :hurry => @is_fast = not @is_fast
  }

  true
}

table tool_after(change: Change) -> Tool {
  :new_vessel(_) => :soil
  :new_jar       => :glass
  else           => :hand
}

pub fn World.make(edit self, change: Change) {
  require @jars.allows(change)
  claim @jars.history.last() is some(last)
    and identical(@jars.history, old @jars.history + [last])
    and identical(last.jar_before(), (old @jars).jar_named(last.name))
    and @jars.has_jars_of(old @jars, but: last.name)
  claim if change is :new_vessel(_) | :new_jar {
    @jar().water.total == 0 and not @jar().water.is_shut
  }

  @choose(tool_after(change))
  @jars.make(change)
}

pub fn World.undo(edit self) {
  require not @jars.history.is_empty()
  claim (old @jars.history).last() is some(last)
    and identical(@jars.history + [last], old @jars.history)
    and identical(@jars.jar_named(last.name), last.jar_before())
    and @jars.has_jars_of(old @jars, but: last.name)

  @choose(:hand)
  @jars.undo()
}

pub fn World.forget_history(edit self) { @jars.forget_history() }

// ## Saving

// While Undo is on offer, the room that's saved is the one that it leads back to in the end.
fn World.saved(self) -> Saved { Saved(@jars.undone(), @seconds) }

pub fn World.to_text(self) -> Text? {
  claim if result is some(text) { @saved().is_written_as(text) }

  @saved().to_text()
}

// Takes up a saved room, with nothing to undo. Returns false if the text isn't one.
pub fn World.load(edit self, text: Str) -> Bool {
  claim if result { @jars.history.is_empty() } else { identical(self, old self) }
  claim every saved: Saved {
    if saved.is_written_as(text) {
      result and saved.gives(@jars) and identical(@seconds, saved.seconds)
    }
  }

  saved = Saved.from_text(text) else return false
  jars = saved.restore() else return false
  @choose(:hand)
  (@jars, @seconds) = (jars, saved.seconds)
  @camera = Camera(@carriage().place.spot)
  true
}

// Each jar comes back by its name, sealed if it was, and with the same water in the same places.
pub proof fn keeps_its_water(world: World, next_visit: World, name: Name) {
  claim if world.to_text() is some(text) {
    if after_loading(next_visit, text) returns loaded {
      loaded is some(later)
        and identical(later.jars.jar_named(name)?.water, world.jars.earliest(name)?.water)
    }
  }
}

fn after_loading(take world: World, text: Str) -> World? {
  if world.load(text) { world } else { none }
}
