// How the jar gets about the room: it glides toward the hand that carries it, or else to its perch.
import math { pi }
import shading { Vec2, cos, vec2 }
import ./rules/room { Perch, Stance, nearest_perch }

// `turn` goes from 0 to 1 as the jar is turned around.
pub type Carriage {
  foot: Vec2,
  goal: Vec2,
  turn: F32 = 0,
  pub readonly is_turned: Bool = false,
  pub readonly is_held: Bool = false,
}

pub fn Carriage.new() -> Carriage {
  Carriage { foot: usual_spot(:sill), goal: usual_spot(:sill) }
}

pub fn Carriage.standing(spot: Vec2, is_turned: Bool) -> Carriage {
  Carriage { foot: spot, goal: spot, turn: if is_turned { 1 } else { 0 }, is_turned }
}

// On the sill that's beside the window, and on the chest it's beside the stove.
fn usual_spot(perch: Perch) -> Vec2 {
  perch.spot(if perch == :desk { room.lamp_at } else { vec2(perch.right - 36, 0) })
}

pub fn Carriage.stance(self) -> Stance { Stance { foot: @foot, facing: cos(@turn * pi) } }

// Where the jar stands, or would if it were let go.
pub fn Carriage.perch(self) -> Perch { nearest_perch(@goal) }
pub fn Carriage.landing(self) -> Vec2 { @perch().spot(@goal) }

pub fn Carriage.is_traveling(self) -> Bool { @is_held or (@goal - @foot).length() > 4 }

pub fn Carriage.hold_at(edit self, hand: Vec2) { (@goal, @is_held) = (hand + vec2(0, 22), true) }

pub fn Carriage.let_go(edit self) { (@goal, @is_held) = (@landing(), false) }

pub fn Carriage.send_to(edit self, perch: Perch) { @goal = usual_spot(perch) }

pub fn Carriage.turn_around(edit self) { @is_turned = not @is_turned }

pub fn Carriage.step(edit self) {
  @foot = @foot.mix(@goal, if @is_held { 0.25 } else { 0.06 })
  @turn = (@turn + (if @is_turned { 0.025 } else { -0.025 })).clamp(0, 1)
}
