// A jar as it lives in the room. It knows nothing of any other jar.
import shading { Vec2, mix }
import ./carriage { Carriage, Place }
import ./rules/jar { Jar, is_sealed_with }
import ./rules/room { Hour }

// `lift` is how far the lid is raised.
pub data Resident { jar: Jar, carriage: Carriage, lift: F32 }

pub fn Resident.new(take jar: Jar, carriage: Carriage) -> Resident {
  Resident { lift: resting_lift(jar), jar, carriage }
}

fn resting_lift(jar: Jar) -> F32 {
  if jar.water.is_shut { 0 } else { 4 }
}

pub fn Resident.standing_in(self, place: Place) -> Resident {
  Resident { ..self, carriage: @carriage.standing_in(place) }
}

// `at` is in the room.
pub fn Resident.contains(self, at: Vec2) -> Bool {
  @jar.vessel.contains(@carriage.stance().to_jar(at))
}

// Moves on by a sixtieth of a second, in which the weather takes a step for each of `hours`.
pub fn Resident.step(edit self, hours: [Hour]) {
  claim @jar.respects_lid(old @jar) and is_sealed_with(@jar.water, old @jar.water)
  claim @jar.water.is_shut == (old @jar).is_to_be_shut()
  claim @carriage.place.perch == old @carriage.place.perch

  @carriage.step()
  @jar.seal_after_mist()
  @lift = mix(@lift, resting_lift(@jar), 0.15)
  for hour in hours { @jar.step(@carriage.stance(), hour, lift: @lift) }
}
