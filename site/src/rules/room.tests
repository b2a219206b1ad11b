const noon = Hour.after(day_seconds * 0.14)
const midnight = Hour.after(day_seconds * 0.64)

fn over(perch: Perch) -> Vec2 { perch.spot(vec2(275, 0)) - vec2(0, 15) }

test "the sill is the coldest perch, and the chest by the stove is the warmest" {
  for hour in [noon, midnight] {
    expect Perch.all.min_by(perch => hour.temperature(over(perch))) == :sill
    expect Perch.all.max_by(perch => hour.temperature(over(perch))) == :chest
  }
}

test "the sun reaches the sill by day, the lamp lights the desk, and neither reaches the shelf" {
  expect noon.sunlight(over(:sill)) > 0.8 and midnight.sunlight(over(:sill)) == 0
  expect midnight.lamplight(over(:desk)) > 0.5
  expect noon.sunlight(over(:shelf)) + noon.lamplight(over(:shelf)) == 0
}

test "a turned jar has its left side on the right" {
  turned = Stance { foot: vec2(100, 162), facing: -1 }
  expect turned.to_room(vec2(2, 43)) == vec2(130, 152)
  expect turned.to_jar(vec2(130, 152)) == vec2(2, 43)
}
