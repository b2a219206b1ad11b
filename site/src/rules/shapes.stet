// Ready-made vessels, for someone who'd rather not draw one.
import shading { Vec2, vec2 }
import ./vessel { Vessel }

pub table Shape | label: Str | height: F32 {
  jar           | "Jar"      | 45
  globe         | "Globe"    | 46
  flask         | "Flask"    | 48
  bowl          | "Bowl"     | 35
}

// Half the shape's width, at even steps from its rim down to its base.
fn Shape.profile(self) -> List<F32> {
  match self {
    :jar => [24, 23, 24.5, 28, 29.5, 30, 30, 30, 29.5, 28.5, 24]
    :globe => [14, 20, 24.5, 27.5, 29, 29.5, 29, 27.5, 25, 21, 15]
    :flask => [11, 10, 10, 12, 16, 20, 24, 27.5, 30, 30, 25]
    :bowl => [30, 30, 29.7, 29.3, 28.6, 27.6, 26.2, 24.4, 22, 19, 14]
  }
}

pub fn Shape.vessel(self) -> Vessel {
  profile = @profile()
  step = @height / F32(profile.size - 1)
  right: List<Vec2> = List.filled_by(profile.size, k => vec2(profile[k], F32(k) * step))
  left = right.reversed().map(point => vec2(-point.x, point.y))
  Vessel.from_sketch(right + left) else panic("every shape is large enough")
}
