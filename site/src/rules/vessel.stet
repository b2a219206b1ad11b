// The shape of a jar: two walls that stand on a flat floor, and a lid that spans their rims.
import json { Json }
import math { pi }
import shading { Vec2, mix, sin, vec2 }
import ./grid { Row, floor_row, middle_column }

pub const lid_points = 41

// How far the lid may rise above the rim, or hang below it.
pub const lid_travel = 8

const middle = F32(middle_column)
const highest_rim = lid_travel + 2
const lowest_rim = floor_row - 20

// Each wall keeps to its own side of the middle, so the inside is always one connected space.
const least_reach: F32 = 5
const most_reach = middle - 2

// `left` and `right` say how far each wall is from the middle, at the top edge of each row. `lid`
// has heights above the rim, evenly spaced from the left rim to the right.
pub type Vessel {
  pub readonly rim: Row,
  left: List<F32> where it.size == grid.rows,
  right: List<F32> where it.size == grid.rows,
  lid: List<F32> where it.size == lid_points,
}
  // However it's pulled, the lid stays above the brim.
  claim every height in @lid { not (height < -lid_travel) }

pub Vessel is Json

pub fn Vessel.is_sound(self) -> Bool {
  rounding: F32 = 0.001
  highest_rim <= @rim <= lowest_rim
    and is_sound_wall(@left, @rim)
    and is_sound_wall(@right, @rim)
    and @lid.all(height => height < lid_travel + rounding)
    and @lid[0].abs() + @lid[lid_points - 1].abs() < rounding
    and List.filled_by(lid_points - 2, k => @lid_point(k + 1)).all(at => @is_between_walls(at))
}

fn is_sound_wall(wall: [F32], rim: Row) -> Bool {
  wall.all(reach => least_reach <= reach <= most_reach)
    and wall[..rim].all(reach => reach == wall[rim])
}

// Blows a vessel around whatever was drawn, stands it on the floor and gives it a domed lid. A
// sketch that's too small to hold a garden gives none.
pub fn Vessel.from_sketch(sketch: [Vec2]) -> Vessel? {
  (xs, ys) = (sketch.map(point => point.x), sketch.map(point => point.y))
  (low, high) = (vec2(try xs.min(), try ys.min()), vec2(try xs.max(), try ys.max()))
  size = high - low
  if not (size.x >= 10 and size.y >= 12 and sketch.all(point => point.is_finite())) { return none }

  // The very top and bottom are left out, so that a loop has a mouth and a base to stand on.
  (top, bottom) = (low.y + size.y * 0.05, high.y - size.y * 0.03)
  scale = min(1, min(most_reach * 2 / size.x, F32(floor_row - highest_rim) / (bottom - top)))
  rim = (F32(floor_row) - (bottom - top) * scale).round().to_int_clamped(highest_rim, lowest_rim)
  axis = low.x + size.x / 2
  var left = List<F32>(), right = List<F32>()
  for row in 0..=floor_row {
    down = F32(max(row - rim, 0)) / F32(floor_row - rim)
    (to_left, to_right) = reaches(sketch, axis, mix(top, bottom, down))
    left.push(within_reach(to_left * scale))
    right.push(within_reach(to_right * scale))
  }

  (left, right) = (smoothed(left), smoothed(right))
  left[..rim].fill(left[rim])  // Smoothing mustn't pinch the space under a dome.
  right[..rim].fill(right[rim])
  dome = min((left[rim] + right[rim]) * 0.11, lid_travel)
  lid = List.filled_by(lid_points, k => (sin(F32(k) / F32(lid_points - 1) * pi) * dome).abs())
  Vessel { rim, left, right, lid }
}

fn within_reach(reach: F32) -> F32 { min(reach.max_ignoring_nan(least_reach), most_reach) }

// Lines that are closer together than this are one wall that was gone over again.
const least_gap: F32 = 3

// How far the sketch goes to the left and right of its axis at this height. Where only one wall was
// drawn, the other mirrors it.
fn reaches(sketch: [Vec2], axis: F32, y: F32) -> (F32, F32) {
  var crossings = List<F32>()
  for k in 1..sketch.size {
    (from, to) = (sketch[k - 1], sketch[k])
    if (from.y < y) == (to.y < y) { continue }
    crossings.push(mix(from.x, to.x, (y - from.y) / (to.y - from.y)) - axis)
  }

  (left, right) = (-(crossings.min() else 0), crossings.max() else 0)
  if left + right < least_gap { (max(left, right), max(left, right)) } else { (left, right) }
}

// Takes the tremble out of a hand-drawn line.
fn smoothed(take values: List<F32>) -> List<F32> {
  for _ in 0..3 {
    values = List.filled_by(values.size, k => if 0 < k < values.size - 1 {
      (values[k - 1] + values[k] * 2 + values[k + 1]) / 4
    } else {
      values[k]
    })
  }

  values
}

// Reads a list between its items.
fn between(values: [F32], position: F32) -> F32 {
  before = position.floor().to_int_clamped(0, values.size - 2)
  mix(values[before], values[before + 1], (position - F32(before)).clamp(0, 1))
}

pub fn Vessel.left_at(self, y: F32) -> F32 { middle - between(@left, y) }
pub fn Vessel.right_at(self, y: F32) -> F32 { middle + between(@right, y) }
fn Vessel.mouth(self) -> F32 { @left[@rim] + @right[@rim] }

pub fn Vessel.lid_point(self, k: Int) -> Vec2 {
  vec2(@left_at(F32(@rim)) + @mouth() * F32(k) / F32(lid_points - 1), F32(@rim) - @lid[k])
}

pub fn Vessel.is_between_walls(self, at: Vec2) -> Bool { @left_at(at.y) < at.x < @right_at(at.y) }

// From this row down, the jar is out of the lid's reach.
pub fn Vessel.brim(self) -> Int { @rim + lid_travel + 2 }

// The two are the same from the brim down.
pub spec fn Vessel.differs_only_in_lid(self, other: Vessel) -> Bool {
  @rim == other.rim and every cell in 0..grid.cell_count {
    cell < @brim() * grid.columns
      or @contains(grid.center(cell)) == other.contains(grid.center(cell))
  }
}

pub fn Vessel.contains(self, at: Vec2) -> Bool {
  claim never panics

  at.y < F32(floor_row) and @is_between_walls(at) and (at.y > F32(@brim()) or at.y > @lid_at(at.x))
}

fn Vessel.lid_at(self, x: F32) -> F32 {
  across = (x - @left_at(F32(@rim))) / @mouth()
  F32(@rim) - between(@lid, across * F32(lid_points - 1))
}

fn Vessel.mouth_spans(self, x: F32) -> Bool { @is_between_walls(vec2(x, F32(@rim))) }

// A place is on the lid, or no more than `height` above it.
pub fn Vessel.is_over_lid(self, at: Vec2, height: F32) -> Bool {
  @mouth_spans(at.x) and 0 <= @lid_at(at.x) - at.y <= height
}

// Draws the lid part of the way to a point, as if the glass were soft. Pulling down makes a wide
// funnel, which gathers drops from far around, and pushing up makes a dome.
pub fn Vessel.pull_lid(edit self, toward: Vec2) {
  claim @differs_only_in_lid(old self)

  if not @mouth_spans(toward.x) { return }
  height = (F32(@rim) - toward.y).clamp(-lid_travel, lid_travel)
  for k in 1..lid_points - 1 {
    x = @lid_point(k).x
    spread = (x - toward.x).powi(2)
    (funnel, dome) = (height + ((spread + 1).pow(0.27) - 1) * 2.2, height - spread * 0.03)
    slack = min(F32(min(k, lid_points - 1 - k)).sqrt() * 2.5, lid_travel)  // The edges are fixed.
    goal = max(min(@lid[k], funnel), dome).clamp(-min(slack, @room_to_dip(x)), slack)
    @lid[k] = max(mix(@lid[k], goal, 0.3), -lid_travel)
  }

  for _ in 0..6 { @round_peaks() }
  proof only_the_walls_matter_below(self, old self)
}

proof fn only_the_walls_matter_below(now: Vessel, before: Vessel) {
  require identical(now, Vessel { ..before, lid: now.lid })
  claim now.differs_only_in_lid(before)

  prove every cell in now.brim() * grid.columns..grid.cell_count {
    grid.center(cell).y > F32(now.brim())
  }
}

// Soft glass can hang in a point, but it can't stand up in one.
fn Vessel.round_peaks(edit self) {
  claim identical(self, Vessel { ..old self, lid: @lid })

  for k in 1..lid_points - 1 {
    rounded = (@lid[k - 1] + @lid[k + 1]) / 2 + 0.11
    if rounded < @lid[k] { @lid[k] = max(rounded, -@room_to_dip(@lid_point(k).x)) }
  }
}

// How far the lid can hang at x without meeting a wall that slopes in beneath it.
fn Vessel.room_to_dip(self, x: F32) -> F32 {
  for dip in 0..lid_travel {
    if not @is_between_walls(vec2(x, F32(@rim + dip + 1))) { return F32(max(dip - 1, 0)) }
  }

  lid_travel
}
