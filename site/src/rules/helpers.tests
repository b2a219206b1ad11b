import random
import shading { Vec2, vec2 }
import ./vessel { Vessel }

// A vessel of any height whose walls zigzag, so that it has waists, shoulders and ledges.
pub fn any_vessel(edit rng: random.Rng) -> Vessel {
  (corners, height) = (2 + rng.below(8), F32(20 + rng.below(28)))
  var left = List<Vec2>(), right = List<Vec2>()
  for k in 0..corners {
    y = height * F32(k) / F32(corners - 1)
    left.push(vec2(-F32(5 + rng.below(26)), y))
    right.push(vec2(F32(5 + rng.below(26)), y))
  }

  Vessel.from_sketch(left + right.reversed()) else panic("it's large enough")
}
