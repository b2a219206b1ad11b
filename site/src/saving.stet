// What's kept from one visit to the next, as text.
import json { Json }
import shading { Vec2 }
import ./rules/jar { SavedJar }
import ./rules/room { nearest_perch }

// `spot` is where the jar's foot is in the room, and `seconds` is the time in the jar.
pub data Saved { jar: SavedJar, spot: Vec2, is_turned: Bool, seconds: F64 }
Saved is Json { is_saved = true }

// Beyond this, a sixtieth of a second would be lost in rounding.
const most_seconds = 1e13

fn Saved.is_sound(self) -> Bool {
  0 <= @seconds < most_seconds
    and @spot.is_finite()
    and nearest_perch(@spot).spot(@spot) == @spot
    and @jar.is_sound()
}

pub spec fn Saved.is_written_as(self, text: Str) -> Bool {
  json.spells(text, self) and @is_sound() and @jar.fits_together()
}

// Gives none for what wouldn't be read back, so that it can't take the place of a good jar.
pub fn Saved.to_text(self) -> Text? {
  if @is_sound() { json.encode(self) } else { none }
}

pub fn Saved.from_text(text: Str) -> Saved? {
  claim every saved: Saved {
    if saved.is_written_as(text) { identical(result, some(saved)) }
  }

  saved = try json.try_decode<Saved>(text)
  if saved.is_sound() { saved } else { none }
}
