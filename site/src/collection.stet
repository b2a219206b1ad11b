// The jars in the room: which there are, where each stands, which is picked, and what Undo would
// take back.
import shading { Vec2 }
import ./carriage { Carriage, Place }
import ./resident { Resident }
import ./rules/jar { Jar, is_sealed_with }
import ./rules/nursery
import ./rules/room { Hour, Perch }
import ./rules/shapes { Shape }
import ./rules/vessel { Vessel }

pub table Name | label: Str {
  jar_1        | "Jar 1"
  jar_2        | "Jar 2"
  jar_3        | "Jar 3"
  jar_4        | "Jar 4"
}

pub const most_jars = 4

// What a change did to one jar, with what it takes to put that back.
pub type Effect = added | replaced(Jar) | removed(Resident)

// Something that Undo can take back. `name` is the jar that it concerned, and `picked` is the one
// that was picked before it.
pub data PastChange { name: Name, effect: Effect, picked: Name }

// The jar that had the name before the change, if any did.
pub spec fn PastChange.jar_before(self) -> Jar? {
  match @effect {
    :added => none
    :replaced(jar) => jar
    :removed(resident) => resident.jar
  }
}

// `slots` has an item for each name, and `history` has the newest last.
pub type Collection {
  pub readonly slots: List<Resident?> where it.size == most_jars,
  pub readonly picked: Name,
  pub readonly history: List<PastChange> = [],
}
  claim is_room(@slots, @picked)

// There's a jar to be the picked one, and no two have the same perch.
spec fn is_room(slots: [Resident?], picked: Name) -> Bool {
  slots[Int(picked)] is not none and every later in 0..most_jars {
    every earlier in 0..later { stand_apart(slots[earlier], slots[later]) }
  }
}

spec fn stand_apart(one: Resident?, other: Resident?) -> Bool {
  if one is some(a) and other is some(b) {
    a.carriage.place.perch != b.carriage.place.perch
  } else {
    true
  }
}

pub fn Collection.new(take only: Resident) -> Collection {
  Collection { slots: [only, none, none, none], picked: :jar_1 }
}

pub fn Collection.of(take slots: List<Resident?>, picked: Name) -> Collection {
  proved require slots.size == most_jars and is_room(slots, picked)

  Collection { slots, picked }
}

// The same jars are in the room, and nothing has gone in or out of one unless its lid is left open.
pub spec fn Collection.respects_lids(self, before: Collection) -> Bool {
  every k in 0..most_jars {
    match (@slots[k], before.slots[k]) {
      (some(now), some(was)) => now.jar.respects_lid(was.jar)
      (none, none) => true
      else => false
    }
  }
}

// Each jar that was sealed still is, with as much water.
pub spec fn Collection.keeps_seals(self, before: Collection) -> Bool {
  every k in 0..most_jars {
    if before.slots[k] is some(was) {
      @slots[k] is some(now) and is_sealed_with(now.jar.water, was.jar.water)
    }
  }
}

// Nothing inside any jar has changed, and none has come or gone, apart from the one that's `but`.
pub spec fn Collection.has_jars_of(self, before: Collection, but: Name?) -> Bool {
  every name: Name {
    name == but or identical(@jar_named(name), before.jar_named(name))
  }
}

pub spec fn Collection.jar_named(self, name: Name) -> Jar? { @slots[Int(name)]?.jar }

spec fn Collection.perch_of(self, name: Name) -> Perch? { @slots[Int(name)]?.carriage.place.perch }

spec fn Collection.is_free(self, perch: Perch) -> Bool {
  every name: Name { @perch_of(name) != perch }
}

spec fn Collection.is_first_free(self, perch: Perch) -> Bool {
  @is_free(perch) and every other: Perch { Int(other) >= Int(perch) or not @is_free(other) }
}

// ## The picked jar

pub fn Collection.resident(self) -> read Resident { @named(@picked) }

pub fn Collection.jar(self) -> edit Jar { @picked_resident().jar }

fn Collection.picked_resident(self) -> edit Resident {
  @slots[Int(@picked)] else panic("the picked jar is in the room")
}

pub fn Collection.turn_around(edit self) { @picked_resident().carriage.turn_around() }

pub fn Collection.hold_at(edit self, hand: Vec2) { @picked_resident().carriage.hold_at(hand) }

pub fn Collection.let_go(edit self) { @put_in(@resident().carriage.landing()) }

// Any jar that's there glides to the spot that this one leaves.
pub fn Collection.put_in(edit self, place: Place) {
  claim @has_jars_of(old self, but: none)
    and @picked == old @picked
    and @perch_of(@picked) == place.perch
  claim every name: Name {
    spec was = (old self).perch_of(name)
    name == @picked
      or @perch_of(name) == (if was == place.perch { (old self).perch_of(@picked) } else { was })
  }

  left = @resident().carriage.place
  if @standing_on(place.perch) is some(name) and edit @slots[Int(name)] is some(other) {
    other.carriage.send_to(left)
  }

  @picked_resident().carriage.send_to(place)
}

// ## All of them

pub fn Collection.has(self, name: Name) -> Bool { @slots[Int(name)] is not none }

pub fn Collection.names(self) -> List<Name> { Name.all.filter(name => @has(name)) }

pub fn Collection.named(self, name: Name) -> read Resident {
  @slots[Int(name)] else panic("it's in the room")
}

// The picked jar passes in front of the others.
pub fn Collection.back_to_front(self) -> List<Name> {
  @names().filter(name => name != @picked) + [@picked]
}

fn Collection.standing_on(self, perch: Perch) -> Name? {
  Name.all.first_where(name => @slots[Int(name)]?.carriage.place.perch == perch)
}

fn Collection.free_place(self) -> Place {
  claim @is_first_free(result.perch)

  perch = Perch.all.first_where(perch => @standing_on(perch) is none)
  Place.usual(perch else panic("there's a perch for each name"))
}

// A jar that has just left the room can't be picked.
pub fn Collection.pick(edit self, name: Name) {
  if @has(name) { @picked = name }
}

pub fn Collection.step(edit self, hours: [Hour]) {
  claim @respects_lids(old self) and @keeps_seals(old self)
  claim every k in 0..most_jars {
    @slots[k]?.jar.water.is_shut == (old @slots)[k]?.jar.is_to_be_shut()
  }

  // Each jar goes just as it would alone, whether or not it's picked.
  claim every k in 0..most_jars {
    if alone((old @slots)[k], hours) returns later { identical(@slots[k], later) }
  }

  for edit slot in @slots {
    if edit slot is some(resident) { resident.step(hours) }
  }
}

fn alone(take slot: Resident?, hours: [Hour]) -> Resident? {
  var resident = try slot
  resident.step(hours)
  resident
}

// ## What Undo takes back

// `planted` is the jar of a first visit. It and `new_vessel` replace the picked jar.
pub type Change = new_vessel(Vessel) | planted | new_jar | duplicate | remove

pub fn Collection.allows(self, change: Change) -> Bool {
  match change {
    :new_vessel(_) | :planted => true
    :new_jar | :duplicate => Name.all.any(name => not @has(name))
    :remove => Name.all.any(name => name != @picked and @has(name))
  }
}

spec fn Collection.effect_of(self, change: Change) -> Effect {
  match change {
    :new_vessel(_) | :planted => :replaced(@resident().jar)
    :new_jar | :duplicate => :added
    :remove => :removed(@resident())
  }
}

pub fn Collection.make(edit self, change: Change) {
  require @allows(change)
  claim @history.last() is some(last)
    and identical(@history, old @history + [last])
    and identical(last.effect, (old self).effect_of(change))
    and identical(last.jar_before(), (old self).jar_named(last.name))
    and last.picked == old @picked
    and @has_jars_of(old self, but: last.name)
    and last.name == (if change is :new_jar | :duplicate { @picked } else { old @picked })
  claim if change is :new_jar | :duplicate {
    not (old self).has(@picked)
      and (every name: Name { Int(name) >= Int(@picked) or (old self).has(name) })
      and (old self).is_first_free(@resident().carriage.place.perch)
  }

  claim if change is :duplicate { identical(@jar(), (old self).jar()) }
  claim if change is :remove {
    not @has(old @picked) and every name: Name { Int(name) >= Int(@picked) or not @has(name) }
  }

  claim if change is :new_vessel(_) | :new_jar {
    @jar().water.total == 0 and not @jar().water.is_shut
  }

  match change {
    :new_vessel(vessel) => @replace(Jar.empty(vessel))
    :planted => @replace(nursery.planted_jar())
    :new_jar => @add(Resident(Jar.empty(Shape.jar.vessel()), Carriage.standing(@free_place())))
    :duplicate => @add(@resident().standing_in(@free_place()))
    :remove => @remove()
  }
}

fn Collection.record(edit self, name: Name, take effect: Effect) {
  @history.push(PastChange { name, effect, picked: @picked })
}

fn Collection.replace(edit self, take jar: Jar) {
  @record(@picked, :replaced(@resident().jar))
  @jar() = jar
}

fn Collection.add(edit self, take resident: Resident) {
  proved require @is_free(resident.carriage.place.perch)

  name = Name.all.first_where(name => not @has(name)) else panic("a name is free")
  @record(name, :added)
  (@slots[Int(name)], @picked) = (resident, name)
}

fn Collection.remove(edit self) {
  next = Name.all.first_where(name => name != @picked and @has(name)) else panic("one is left")
  @record(@picked, :removed(@resident()))
  @slots[Int(@picked)] = none
  @picked = next
}

pub fn Collection.undo(edit self) {
  require not @history.is_empty()
  claim (old @history).last() is some(last)
    and identical(@history + [last], old @history)
    and identical(@jar_named(last.name), last.jar_before())
    and @has_jars_of(old self, but: last.name)
    and @picked == last.picked

  past = @history.pop() else panic("there's a change")
  @slots[Int(past.name)] = match past.effect {
    :added => none
    :replaced(jar) => Resident { ..@named(past.name), jar }
    :removed(removed) => {
      place = removed.carriage.place
      removed.standing_in(if @standing_on(place.perch) is none { place } else { @free_place() })
    }
  }

  // Changes are undone newest first, so the room has the names that it had before this one.
  if @slots[Int(past.picked)] is none { panic("the jar that was picked is in the room") }
  @picked = past.picked
}

pub fn Collection.forget_history(edit self) { @history.clear() }

// The room as it would be if any carried jar were let go, and every change were undone.
pub fn Collection.undone(self) -> Collection {
  claim every name: Name { identical(result.jar_named(name), @earliest(name)) }

  var jars = self
  jars.let_go()
  while not jars.history.is_empty() {
    invariant every name: Name { identical(jars.earliest(name), @earliest(name)) }

    jars.undo()
  }

  jars
}

// The jar that had this name before any of the changes.
pub spec fn Collection.earliest(self, name: Name) -> Jar? {
  if @history.first_where(past => past.name == name) is some(past) {
    past.jar_before()
  } else {
    @jar_named(name)
  }
}
