// The jar in its room as time goes by, and what the pointer does to it.
import shading { Camera2d, Vec2, mix, vec2 }
import ./camera { Camera, Margins }
import ./carriage { Carriage }
import ./rules/jar { Jar, is_sealed_with, steps_a_second }
import ./rules/nursery
import ./rules/room { Hour, Perch }
import ./rules/vessel { Vessel }
import ./saving { Saved }
import ./tools { Tool }

const fast_forward = 6

// A press that began at `start`, and has lasted for `steps`. Its places are in the window, which
// runs from (0, 0) to (1, 1).
data Press { start: Vec2, at: Vec2, is_on_jar: Bool, steps: Int = 0 }

// `seconds` is the time in the jar, `aspect` is the window's width over its height, and `lift` is
// how far the lid is raised. `earlier` has the jars that Undo can bring back, with the newest last.
pub type World {
  pub readonly jar: Jar,
  pub readonly earlier: List<Jar> = [],
  pub readonly carriage: Carriage,
  pub aspect: F32 = 1.6,
  pub margins: Margins = Margins {},
  pub readonly is_fast: Bool = false,
  pub readonly shows_room: Bool = false,
  pub readonly shows_climate: Bool = false,
  pub readonly tool: Tool = :hand,
  pub readonly camera: Camera,
  pub readonly seconds: F64 = 0.0,
  pub readonly lift: F32 = 0,
  pub readonly sketch: List<Vec2> = [],
  press: Press? = none,
}
  // The page can only reach the jar through these methods, and three of them swap it for another.
  claim every pub method except [start_over, bring_back, load] { @jar.respects_lid(old @jar) }
  claim every pub method except [start_over, bring_back, load, run, step, start_press] {
    is_sealed_with(@jar.water, old @jar.water)
  }
  claim every pub method except [start_over, bring_back, load, forget_earlier] {
    identical(@earlier, old @earlier)
  }

// A shut lid only opens by itself for a tool that has to get past it.
spec fn reaches_inside(tool: Tool) -> Bool { tool is :soil | :gravel | :stone | :dig | :sow }

pub fn World.new() -> World {
  carriage = Carriage()
  World { jar: nursery.planted_jar(), carriage, camera: Camera(carriage.stance().foot) }
}

pub fn World.hour(self) -> Hour { Hour.after(@seconds) }

pub fn World.view(self) -> Camera2d { @camera.view(@aspect, @margins) }

fn World.in_room(self, at: Vec2) -> Vec2 { @view().top_left + at * @view().size }

fn World.in_jar(self, at: Vec2) -> Vec2 { @carriage.stance().to_jar(@in_room(at)) }

fn World.resting_lift(self) -> F32 {
  if @jar.water.is_shut { 0 } else { 4 }
}

// Moves on by a sixtieth of a second.
pub fn World.step(edit self) {
  claim (old @press is not none and reaches_inside(old @tool))
    or is_sealed_with(@jar.water, old @jar.water)

  @use_tool()
  @carriage.step()
  @camera.step(@carriage.stance().foot, @shows_room or @carriage.is_traveling())
  @lift = mix(@lift, @resting_lift(), 0.15)
  for _ in 0..(if @is_fast { fast_forward } else { 1 }) {
    @seconds += 1.0 / F64(steps_a_second)
    @jar.step(@carriage.stance(), @hour(), lift: @lift)
  }
}

pub fn World.choose(edit self, tool: Tool) {
  @cancel_press()
  @tool = tool
  if tool != :hand { @shows_room = false }
}

// Returns false if the press is in the jar, and there's no room there for the stone that it'd drop.
pub fn World.start_press(edit self, at: Vec2) -> Bool {
  claim reaches_inside(old @tool) or is_sealed_with(@jar.water, old @jar.water)
  claim result or (@tool == :stone and identical(@jar.water, old @jar.water))

  @cancel_press()
  is_on_jar = @jar.vessel.contains(@in_jar(at))
  @press = Press { start: at, at, is_on_jar }
  @drag(at)
  @use_tool()

  // However long it lasts, a press drops one stone.
  if @tool == :stone and is_on_jar { @jar.add_stone(@in_jar(at)) } else { true }
}

pub fn World.drag(edit self, at: Vec2) {
  if edit @press is some(press) { press.at = at } else { return }
  if @tool == :glass { @sketch.push(@in_jar(at)) }
}

// Returns the sketch that the press drew, if it drew one.
pub fn World.end_press(edit self) -> List<Vec2>? {
  press = try @press
  if @tool == :hand and press.is_on_jar and not @carriage.is_held { @jar.tap() }
  drawn = replace(edit @sketch, [])
  @cancel_press()
  if @tool == :glass { drawn } else { none }
}

pub fn World.cancel_press(edit self) {
  (@press, @sketch) = (none, [])
  @carriage.let_go()
}

fn World.use_tool(edit self) {
  claim @jar.respects_lid(old @jar)
  claim (old @press is not none and reaches_inside(old @tool))
    or is_sealed_with(@jar.water, old @jar.water)

  press = @press else return
  @press = Press { ..press, steps: press.steps + 1 }
  at = @in_jar(press.at)
  has_moved = @carriage.is_held or (press.at - press.start).length() > 0.02
  match @tool {
    :hand => if press.is_on_jar and has_moved { @carriage.hold_at(@in_room(press.at)) }
    :lid => @jar.pull_lid(at + vec2(0, @lift))
    :glass | :stone => {}
    :soil => @jar.add_grains(at, :soil)
    :gravel => @jar.add_grains(at, :gravel)
    :dig => @jar.dig(at)
    :sow => if press.steps % 6 == 0 { @jar.sow(at) }
  }
}

// What the page's controls can ask for.
pub type Command =
  | choose(Tool)
  | send_to(Perch)
  | pour
  | open_or_seal
  | turn
  | look_around
  | show_climate
  | hurry

// Returns false if the jar has no room for the water that was to be poured.
pub fn World.run(edit self, command: Command) -> Bool {
  claim match command {
    :pour => if result { not @jar.water.is_shut } else { identical(@jar, old @jar) }
    :open_or_seal => result and @jar.water.is_shut != old @jar.water.is_shut
    else => result and identical(@jar, old @jar)
  }

  match command {
    :choose(tool) => @choose(tool)
    :send_to(perch) => @carriage.send_to(perch)
    :pour => return @jar.add_measure()
    :open_or_seal => {
      @jar.set_lid(not @jar.water.is_shut)

      // Any other tool might open the jar again at the next touch.
      if @jar.water.is_shut { @choose(:hand) }
    }
    :turn => @carriage.turn_around()
    :look_around => @shows_room = not @shows_room
    :show_climate => @shows_climate = not @shows_climate
    :hurry => @is_fast = not @is_fast
  }

  true
}

// `planted` is the jar of a first visit.
pub type NewJar = empty(Vessel) | planted

// Starts again, where the present jar stands.
pub fn World.start_over(edit self, new_jar: NewJar) {
  claim identical(@earlier, old @earlier + [old @jar])
  claim if new_jar is :empty(_) { @jar.water.total == 0 and not @jar.water.is_shut }

  (jar, tool) = match new_jar {
    :empty(vessel) => (Jar.empty(vessel), Tool.soil)
    :planted => (nursery.planted_jar(), Tool.hand)
  }

  @choose(tool)
  @earlier.push(replace(edit @jar, jar))
}

// Undoes the latest `start_over`.
pub fn World.bring_back(edit self) {
  require not @earlier.is_empty()
  claim identical(@earlier + [@jar], old @earlier)

  @jar = @earlier.pop() else panic("there's an earlier jar")
  @choose(:hand)
}

pub fn World.forget_earlier(edit self) { @earlier.clear() }

// ## Saving

// While Undo is on offer, the jar that's saved is the one that it leads back to in the end.
fn World.saved(self) -> Saved {
  jar = @earlier.first() else @jar
  Saved {
    jar: jar.saved(),
    spot: @carriage.landing(),
    is_turned: @carriage.is_turned,
    seconds: @seconds,
  }
}

pub fn World.to_text(self) -> Text? {
  claim if result is some(text) { @saved().is_written_as(text) }

  @saved().to_text()
}

// Takes up a saved jar, with nothing to undo. Returns false if the text isn't one.
pub fn World.load(edit self, text: Str) -> Bool {
  claim if result { @earlier.is_empty() } else { identical(self, old self) }
  claim every saved: Saved {
    if saved.is_written_as(text) {
      result
        and identical(@jar.saved(), saved.jar)
        and identical(@carriage, Carriage.standing(saved.spot, saved.is_turned))
        and identical(@seconds, saved.seconds)
    }
  }

  saved = Saved.from_text(text) else return false
  @jar = Jar.restore(saved.jar) else return false
  @earlier.clear()
  @choose(:hand)
  (@carriage, @camera) = (Carriage.standing(saved.spot, saved.is_turned), Camera(saved.spot))
  (@seconds, @lift) = (saved.seconds, @resting_lift())
  true
}

// A sealed jar comes back sealed, with the same water in the same places.
pub proof fn keeps_its_water(world: World, next_visit: World) {
  claim if world.to_text() is some(text) {
    if after_loading(next_visit, text) returns loaded {
      loaded is some(later)
        and identical(later.jar.water, (world.earlier.first() else world.jar).water)
    }
  }
}

fn after_loading(take world: World, text: Str) -> World? {
  if world.load(text) { world } else { none }
}
