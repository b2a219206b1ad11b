// The jars in the room: which there are, where each stands, which is picked, and what Undo would
// take back.
import shading { Vec2 }
import ./carriage { Carriage, Place }
import ./resident { Resident }
import ./rules/jar { Jar, is_sealed_with }
import ./rules/nursery
import ./rules/room { Hour }
import ./rules/vessel { Vessel }

pub table Name | label: Str {
  jar_1        | "Jar 1"
  jar_2        | "Jar 2"
  jar_3        | "Jar 3"
  jar_4        | "Jar 4"
}

pub const most_jars = 4

// Something that Undo can take back: what had the `name` before it, and which jar was picked.
pub data Step { name: Name, before: Resident, picked: Name }

// `slots` has an item for each name, and `steps` has the newest last.
pub type Collection {
  pub readonly slots: List<Resident?> where it.size == most_jars,
  pub readonly picked: Name,
  pub readonly steps: List<Step> = [],
}
  claim @slots[Int(@picked)] is not none

pub fn Collection.new(take only: Resident) -> Collection {
  Collection { slots: [only, none, none, none], picked: :jar_1 }
}

// The same jars are in the room, and nothing has gone in or out of one unless its lid is left open.
pub spec fn Collection.respects_lids(self, before: Collection) -> Bool {
  every k in 0..most_jars {
    match (@slots[k], before.slots[k]) {
      (some(now), some(was)) => now.jar.respects_lid(was.jar)
      (none, none) => true
      else => false
    }
  }
}

// Each jar that was sealed still is, with as much water.
pub spec fn Collection.keeps_seals(self, before: Collection) -> Bool {
  every k in 0..most_jars {
    if before.slots[k] is some(was) {
      @slots[k] is some(now) and is_sealed_with(now.jar.water, was.jar.water)
    }
  }
}

// ## The picked jar

pub fn Collection.resident(self) -> read Resident { @picked_resident() }

pub fn Collection.jar(self) -> edit Jar { @picked_resident().jar }

fn Collection.picked_resident(self) -> edit Resident {
  @slots[Int(@picked)] else panic("the picked jar is in the room")
}

pub fn Collection.turn_around(edit self) { @picked_resident().carriage.turn_around() }

pub fn Collection.hold_at(edit self, hand: Vec2) { @picked_resident().carriage.hold_at(hand) }

pub fn Collection.let_go(edit self) { @put_in(@resident().carriage.landing()) }

pub fn Collection.put_in(edit self, place: Place) { @picked_resident().carriage.send_to(place) }

// ## All of them

pub fn Collection.step(edit self, hours: [Hour]) {
  for edit slot in @slots {
    if edit slot is some(resident) { resident.step(hours) }
  }
}

// ## What Undo takes back

// `planted` is the jar of a first visit.
pub type Change = new_vessel(Vessel) | planted

pub fn Collection.make(edit self, change: Change) {
  claim identical(
    @steps,
    old @steps + [Step { name: @picked, before: (old self).resident(), picked: @picked }],
  )
  claim if change is :new_vessel(_) { @jar().water.total == 0 and not @jar().water.is_shut }

  jar = match change {
    :new_vessel(vessel) => Jar.empty(vessel)
    :planted => nursery.planted_jar()
  }

  @steps.push(Step { name: @picked, before: @resident(), picked: @picked })
  @jar() = jar
}

pub fn Collection.undo(edit self) {
  require not @steps.is_empty()
  claim (old @steps).last() is some(last)
    and identical(@steps + [last], old @steps)
    and identical(@jar(), last.before.jar)

  step = @steps.pop() else panic("there's a step")
  @jar() = step.before.jar
}

pub fn Collection.forget_steps(edit self) { @steps.clear() }

// The room as it would be if any carried jar were let go, and every step were undone.
pub fn Collection.undone(self) -> Collection {
  var jars = self
  jars.let_go()
  while not jars.steps.is_empty() { jars.undo() }
  jars
}
