// What's kept from one visit to the next, as text.
import json { Json }
import shading { Vec2 }
import ./rules/jar { SavedJar }

// `spot` is where the jar's foot is in the room, and `seconds` is the time in the jar.
pub data Saved { jar: SavedJar, spot: Vec2, is_turned: Bool, seconds: F64 }
Saved is Json { is_saved = true }

pub fn Saved.to_text(self) -> Text { json.encode(self) }

pub fn Saved.from_text(text: Str) -> Saved? { json.try_decode<Saved>(text) }
