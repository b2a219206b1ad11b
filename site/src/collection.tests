import shading { mix }
import ./rules/helpers { expect_same_jar }
import ./world { World, reloaded }

// ## A plain model, written from the rules in README.md

// `number` is from 1 to 4, and `place` is a position in the Place list. `was_sealed` is true if
// it was a mist that opened the lid, and nothing else has touched it since.
data Entry {
  number: Int,
  place: Int,
  jar: Jar,
  is_turned: Bool = false,
  lift: F32,
  was_sealed: Bool = false,
}

type Done = added(number: Int, picked: Int) | removed(Entry) | replaced(Entry)
data Model { entries: List<Entry>, picked: Int, done: List<Done> = [], seconds: F64 = 0.0 }

fn Model.entry(self, number: Int) -> edit Entry {
  @entries[@entries.find_where(entry => entry.number == number) else panic("no such jar")]
}

fn Model.free_places(self) -> List<Int> {
  [0, 1, 2, 3].filter(place => not @entries.any(entry => entry.place == place))
}

fn Model.add(edit self, entry: Entry) -> Bool {
  if @entries.size == 4 { return false }
  number = [1, 2, 3, 4].filter(free => not @entries.any(other => other.number == free))[0]
  @entries.push(Entry { ..entry, number, place: @free_places()[0] })
  @done.push(:added(number, @picked))
  @picked = number
  true
}

fn Model.remove(edit self) -> Bool {
  if @entries.size == 1 { return false }
  gone = @picked
  @done.push(:removed(@entry(gone)))
  @entries.retain(entry => entry.number != gone)
  @picked = @entries.map(entry => entry.number).sorted()[0]
  true
}

fn Model.replace(edit self, jar: Jar) -> Bool {
  @done.push(:replaced(@entry(@picked)))
  @entry(@picked).jar = jar
  @entry(@picked).was_sealed = false
  true
}

fn Model.undo(edit self) {
  match @done.pop() else return {
    :added(number, picked) => {
      @entries.retain(entry => entry.number != number)
      @picked = picked
    }
    :removed(entry) => {
      free = @free_places()
      @entries.push(Entry {
        ..entry,
        place: if free.has(entry.place) { entry.place } else { free[0] },
      })

      @picked = entry.number
    }
    :replaced(entry) => {
      @entry(entry.number).jar = entry.jar
      @entry(entry.number).was_sealed = entry.was_sealed
      @picked = entry.number
    }
  }
}

fn Model.move_to(edit self, place: Int) {
  left = @entry(@picked).place
  for edit entry in @entries {
    if entry.place == place { entry.place = left }
  }

  @entry(@picked).place = place
}

fn Entry.set_lid(edit self, is_shut: Bool) {
  @jar.set_lid(is_shut)
  @was_sealed = false
}

fn Entry.pour(edit self) -> Bool {
  if not @jar.add_measure() { return false }
  @was_sealed = false
  true
}

fn Entry.mist(edit self) -> Bool {
  is_sealed = @jar.water.is_shut
  if not @jar.add_mist() { return false }
  if is_sealed { @was_sealed = true }
  true
}

// Each jar has its weather by itself, wherever the world has got it to.
fn Model.step(edit self, world: World) {
  @seconds += 1.0 / 60.0
  hour = Hour.after(@seconds)
  for edit entry in @entries {
    stance = world.jars.slots[entry.number - 1]?.carriage.stance() else panic("no such jar")
    if entry.was_sealed and entry.jar.mist.left == 0 { entry.set_lid(true) }
    entry.lift = mix(entry.lift, if entry.jar.water.is_shut { 0 } else { 4 }, 0.15)
    entry.jar.step(stance, hour, lift: entry.lift)
  }
}

fn expect_to_agree(jars: Collection, model: Model) {
  expect jars.names().size == model.entries.size and jars.picked.label == "Jar {model.picked}"
  expect jars.history.size == model.done.size
  for entry in model.entries {
    resident = jars.slots[entry.number - 1] else panic("a jar is missing")
    expect resident.carriage.place.perch == Perch.all[entry.place]
    expect resident.carriage.is_turned == entry.is_turned
    expect_same_jar(resident.jar, entry.jar)
  }
}

type Deed =
  | new_jar
  | duplicate
  | remove
  | bowl
  | undo
  | lapse
  | pick(Name)
  | move(Perch)
  | turn
  | pour
  | mist
  | open_or_seal
  | wait
  | wait_longer

type Deeds = List<Deed> where it.size <= 40

fn try_to_make(edit world: World, change: Change) -> Bool {
  is_allowed = world.jars.allows(change)
  if is_allowed { world.make(change) }
  is_allowed
}

fn do_in_both(deed: Deed, edit world: World, edit model: Model) {
  match deed {
    :new_jar => {
      empty = Entry { number: 0, place: 0, jar: Jar.empty(Shape.jar.vessel()), lift: 4 }
      expect try_to_make(edit world, :new_jar) == model.add(empty)
    }
    :duplicate =>
      expect try_to_make(edit world, :duplicate) == model.add(copy model.entry(model.picked))
    :remove => expect try_to_make(edit world, :remove) == model.remove()
    :bowl => {
      bowl = Shape.bowl.vessel()
      expect try_to_make(edit world, :new_vessel(bowl)) == model.replace(Jar.empty(bowl))
    }
    :undo => {
      if not model.done.is_empty() { world.undo() }
      model.undo()
    }
    :lapse => {
      world.forget_history()
      model.done = []
    }
    :pick(name) => {
      expect world.run(:pick(name))
      if model.entries.any(entry => entry.number == Int(name) + 1) { model.picked = Int(name) + 1 }
    }
    :move(perch) => {
      expect world.run(:send_to(perch))
      model.move_to(Int(perch))
    }
    :turn => {
      expect world.run(:turn)
      model.entry(model.picked).is_turned = not model.entry(model.picked).is_turned
    }
    :pour => expect world.run(:pour) == model.entry(model.picked).pour()
    :mist => expect world.run(:mist) == model.entry(model.picked).mist()
    :open_or_seal => {
      expect world.run(:open_or_seal)
      edit entry = model.entry(model.picked)
      entry.set_lid(not entry.jar.water.is_shut)
    }
    :wait | :wait_longer => for _ in 0..(if deed == :wait { 4 } else { 40 }) {
      world.step()
      model.step(world)
    }
  }
}

test "after any deeds, the room agrees with a plain list of jars that each live alone" (
  deeds: Deeds,
) {
  set_time_limit(120s)
  var world = World()
  var model = Model {
    entries: [Entry { number: 1, place: 0, jar: world.jar(), lift: 0 }],
    picked: 1,
  }

  for deed in deeds {
    do_in_both(deed, edit world, edit model)
    expect_to_agree(world.jars, model)
  }

  // A reload acts as Undo, all the way back.
  while not model.done.is_empty() { model.undo() }
  expect_to_agree(reloaded(world).jars, model)
}
