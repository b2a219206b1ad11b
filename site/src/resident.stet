// A jar as it lives in the room. It knows nothing of any other jar.
import shading { Vec2, mix }
import ./carriage { Carriage, Place }
import ./rules/jar { Jar, is_sealed_with }
import ./rules/room { Hour }

// How far above a lid a press can take hold of it.
const lid_reach = 10

// `lift` is how far the lid is raised.
pub data Resident { jar: Jar, carriage: Carriage, lift: F32 }

pub fn Resident.new(take jar: Jar, carriage: Carriage) -> Resident {
  Resident { lift: resting_lift(jar), jar, carriage }
}

fn resting_lift(jar: Jar) -> F32 {
  if jar.water.is_shut { 0 } else { 4 }
}

pub fn Resident.standing_in(self, place: Place) -> Resident {
  Resident { ..self, carriage: @carriage.standing_in(place) }
}

// `at` is in the room.
pub fn Resident.contains(self, at: Vec2) -> Bool {
  @jar.vessel.contains(@carriage.stance().to_jar(at))
}

// A press at `at`, which is in the room, could take hold of the lid.
pub fn Resident.is_in_reach_of_lid(self, at: Vec2) -> Bool {
  @contains(at) or @jar.vessel.is_over_lid(@carriage.stance().to_jar(at), @lift + lid_reach)
}

// Moves on by a sixtieth of a second, in which the weather takes a step for each of `hours`.
pub fn Resident.step(edit self, hours: [Hour]) {
  claim @jar.respects_lid(old @jar) and is_sealed_with(@jar.water, old @jar.water)
  claim @jar.water.is_shut == (old @jar).is_to_be_shut()
  claim @jar.mist.will_seal == (old @jar.mist.will_seal and old @jar.mist.left > 0)
  claim hours.is_empty() or @jar.mist.is_further_on(old @jar.mist)
  claim if (old @jar).counts_as_sealed() { @jar.promised() == (old @jar).promised() }

  claim @carriage.place.perch == old @carriage.place.perch

  @carriage.step()
  @jar.seal_after_mist()
  @lift = mix(@lift, resting_lift(@jar), 0.15)
  for k, hour in hours {
    invariant if k == 0 {
      @jar.mist.left == old @jar.mist.left and (@jar.mist.left == 0 or @jar.mist == old @jar.mist)
    } else {
      @jar.mist.is_further_on(old @jar.mist)
    }

    @jar.step(@carriage.stance(), hour, lift: @lift)
  }
}

// `frames` has the hours for each sixtieth of a second, so this holds at any speed. In an open jar,
// it holds of up to five presses at once.
pub proof fn mists_within_a_second(resident: Resident, frames: [List<Hour>]) {
  require frames.size == 60 and every hours in frames { not hours.is_empty() }
  require resident.jar.counts_as_sealed() or resident.jar.mist.left <= 4_000_000
  claim if a_second_after_mist(resident, frames) returns found {
    if found is some(jar) { has_had_mist(jar, resident.jar) }
  }
}

// It has all gone in, and the lid is as it was. A sealed jar has exactly 10 ml more.
spec fn has_had_mist(now: Jar, before: Jar) -> Bool {
  now.mist.left == 0
    and now.water.is_shut == before.counts_as_sealed()
    and (not now.water.is_shut or now.water.total == before.promised() + 1_000_000)
}

fn a_second_after_mist(take resident: Resident, frames: [List<Hour>]) -> Jar? {
  proved require frames.size == 60 and every hours in frames { not hours.is_empty() }
  proved require resident.jar.counts_as_sealed() or resident.jar.mist.left <= 4_000_000
  spec before = (old resident).jar
  claim if result is some(jar) { has_had_mist(jar, before) }

  if not resident.jar.add_mist() { return none }
  for frame, hours in frames {
    invariant resident.jar.counts_as_sealed() == before.counts_as_sealed()
    invariant not before.counts_as_sealed()
      or resident.jar.promised() == before.promised() + 1_000_000
    invariant resident.jar.mist.left == 0 or resident.jar.mist.steps + frame < 59
    invariant not resident.jar.mist.is_backed_up()
    invariant frame < 60 or not resident.jar.mist.will_seal

    resident.step(hours)
  }

  resident.jar
}
