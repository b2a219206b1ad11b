// How a jar gets about the room: it glides toward the hand that carries it, or else to its spot.
import math { pi }
import shading { Vec2, cos, vec2 }
import ./rules/room { Perch, Stance, nearest_perch }

// A perch, and where on it a jar's foot goes.
pub data Place { perch: Perch, spot: Vec2 }

// On the sill that's beside the window, and on the chest it's beside the stove.
pub fn Place.usual(perch: Perch) -> Place {
  near = if perch == :desk { room.lamp_at } else { vec2(perch.right - 36, 0) }
  Place { perch, spot: perch.spot(near) }
}

pub fn Place.nearest(to: Vec2) -> Place {
  perch = nearest_perch(to)
  Place { perch, spot: perch.spot(to) }
}

// A jar keeps its `place` while it's carried. `turn` goes from 0 to 1 as it's turned around.
pub type Carriage {
  pub readonly place: Place,
  foot: Vec2,
  held_at: Vec2? = none,
  turn: F32 = 0,
  pub readonly is_turned: Bool = false,
}

pub fn Carriage.standing(place: Place, is_turned: Bool = false) -> Carriage {
  Carriage { place, foot: place.spot, turn: if is_turned { 1 } else { 0 }, is_turned }
}

// It's there at once, and faces as it did.
pub fn Carriage.standing_in(self, place: Place) -> Carriage {
  Carriage { ..self, place, foot: place.spot, held_at: none }
}

pub fn Carriage.stance(self) -> Stance { Stance { foot: @foot, facing: cos(@turn * pi) } }

pub fn Carriage.is_held(self) -> Bool { @held_at is not none }

// Where the jar stands, or would if it were let go.
pub fn Carriage.landing(self) -> Place {
  if @held_at is some(at) { Place.nearest(at) } else { @place }
}

pub fn Carriage.is_traveling(self) -> Bool { @is_held() or (@place.spot - @foot).length() > 4 }

pub fn Carriage.hold_at(edit self, hand: Vec2) { @held_at = hand + vec2(0, 22) }

pub fn Carriage.send_to(edit self, place: Place) { (@place, @held_at) = (place, none) }

pub fn Carriage.turn_around(edit self) { @is_turned = not @is_turned }

pub fn Carriage.step(edit self) {
  @foot = @foot.mix(@held_at else @place.spot, if @is_held() { 0.25 } else { 0.06 })
  @turn = (@turn + (if @is_turned { 0.025 } else { -0.025 })).clamp(0, 1)
}
