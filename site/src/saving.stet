// What's kept from one visit to the next, as text.
import json { Json }
import shading { Vec2 }
import ./carriage { Carriage, Place }
import ./collection { Collection, Name, most_jars }
import ./resident { Resident }
import ./rules/jar { Jar, SavedJar }
import ./rules/room { nearest_perch }

// `spot` is where the jar's foot is in the room.
pub data SavedResident { jar: SavedJar, spot: Vec2, is_turned: Bool }

// `slots` has an item for each name, and `seconds` is the time in the room.
pub data Saved {
  slots: List<SavedResident?> where it.size == most_jars,
  picked: Name,
  seconds: F64,
}

Saved is Json {
  is_saved = true
  version = 2
  fn upgrade(take old: SavedV1) -> Saved {
    only = SavedResident { jar: old.jar, spot: old.spot, is_turned: old.is_turned }
    Saved { slots: [only, none, none, none], picked: :jar_1, seconds: old.seconds }
  }
}

// This is from when the room had one jar.
data SavedV1 { jar: SavedJar, spot: Vec2, is_turned: Bool, seconds: F64 }
SavedV1 is Json

pub fn Saved.new(jars: Collection, seconds: F64) -> Saved {
  slots = jars.slots.map(slot => slot.map(resident => SavedResident {
    jar: resident.jar.saved(),
    spot: resident.carriage.place.spot,
    is_turned: resident.carriage.is_turned,
  }))

  Saved { slots, picked: jars.picked, seconds }
}

// The jars are those that were written, with the same names and places, and the same one picked.
pub spec fn Saved.gives(self, jars: Collection) -> Bool {
  jars.picked == @picked and every k in 0..most_jars { is_restored(jars.slots[k], @slots[k]) }
}

spec fn is_restored(now: Resident?, written: SavedResident?) -> Bool {
  match (now, written) {
    (some(resident), some(saved)) => identical(resident.jar.saved(), saved.jar)
      and identical(
        resident.carriage,
        Carriage.standing(Place.nearest(saved.spot), saved.is_turned),
      )
    (none, none) => true
    else => false
  }
}

// Gives none if a jar would break its claims.
pub fn Saved.restore(self) -> Collection? {
  proved require @is_sound()

  var slots = List<Resident?>()
  for slot in @slots {
    slots.push(if slot is some(saved) { try saved.restore() } else { none })
  }

  Collection.of(slots, @picked)
}

fn SavedResident.restore(self) -> Resident? {
  Resident(try Jar.restore(@jar), Carriage.standing(Place.nearest(@spot), @is_turned))
}

// Beyond this, a sixtieth of a second would be lost in rounding.
const most_seconds = 1e13

pub fn Saved.is_sound(self) -> Bool {
  0 <= @seconds < most_seconds
    and @slots[Int(@picked)] is not none
    and @slots.all(slot => slot?.is_sound() else true)
    and every later in 0..most_jars {
      every earlier in 0..later { stand_apart(@slots[earlier], @slots[later]) }
    }
}

fn stand_apart(one: SavedResident?, other: SavedResident?) -> Bool {
  (some(a), some(b)) = (one, other) else return true
  nearest_perch(a.spot) != nearest_perch(b.spot)
}

fn SavedResident.is_sound(self) -> Bool {
  @spot.is_finite() and Place.nearest(@spot).spot == @spot and @jar.is_sound()
}

pub spec fn Saved.is_written_as(self, text: Str) -> Bool {
  json.spells(text, self) and @is_sound() and every slot in @slots {
    if slot is some(saved) { saved.jar.fits_together() }
  }
}

// Gives none for what wouldn't be read back, so that it can't take the place of a good room.
pub fn Saved.to_text(self) -> Text? {
  if @is_sound() { json.encode(self) } else { none }
}

pub fn Saved.from_text(text: Str) -> Saved? {
  claim if result is some(saved) { saved.is_sound() }
  claim every saved: Saved {
    if saved.is_written_as(text) { identical(result, some(saved)) }
  }

  saved = try json.try_decode<Saved>(text)
  if saved.is_sound() { saved } else { none }
}
