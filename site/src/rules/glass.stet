// A vessel's glass, as a chain of small panes: up the left wall, across the lid, and down the
// right.
import shading { Vec2, vec2 }
import ./grid { Cell, floor_row }
import ./vessel { Vessel, lid_points }
import ./water { PaneId, pane_count }

pub const wall_panes = (pane_count - lid_points) / 2

// The heaviest bead that can hang from level glass, or from a low point.
pub const level_grip = 60_000

// `inward` points into the jar, and `cell` is the one that the pane touches. `grip` is the heaviest
// bead that the pane can hold.
pub data Pane { at: Vec2, inward: Vec2, width: F32, cell: Cell, grip: Int }

// In fiftieths of a cell. Glass that's any steeper makes a bead run no faster.
pub type Fall = Int where 0 <= it <= 40

pub fn Pane.fall_to(self, next: Pane) -> Fall { ((next.at.y - @at.y) * 50).to_int_clamped(0, 40) }

pub type Glass { pub readonly panes: List<Pane> where it.size == pane_count }
  // No pane lets a light bead fall, and none where a bead has to stop can hold a heavy one.
  claim every pane in @panes { pane.grip >= 60_000 }
  claim every k, pane in @panes { not is_low_point(@panes, k) or pane.grip == 60_000 }
  // On its way there, a bead can only fall from glass that overhangs.
  claim every k, pane in @panes {
    is_low_point(@panes, k) or not (pane.inward.y <= 0) or pane.grip == Int.max_value()
  }

// Neither of a pane's neighbors is lower than it.
spec fn is_low_point(panes: [Pane], k: Int) -> Bool {
  every other in max(k - 1, 0)..min(k + 2, panes.size) { not (panes[other].at.y > panes[k].at.y) }
}

// The panes run along this vessel's lid, and each has a cell inside it.
pub spec fn Glass.lines(self, vessel: Vessel) -> Bool {
  (every k in 0..lid_points { identical(@panes[wall_panes + k].at, vessel.lid_point(k)) })
    and every pane in @panes { vessel.contains(grid.center(pane.cell)) }
}

pub fn Glass.new(vessel: Vessel) -> Glass {
  claim result.lines(vessel)

  points = wall(vessel, y => vessel.left_at(y))
    + List.filled_by(lid_points, k => vessel.lid_point(k))
    + wall(vessel, y => vessel.right_at(y)).reversed()
  panes = List.filled_by(pane_count, k => {
    (before, at, after) = (points[max(k - 1, 0)], points[k], points[min(k + 1, pane_count - 1)])
    along = after - before
    inward = along.normalize_or_zero().perpendicular()
    Pane {
      at,
      inward,
      width: along.length() / 2,
      cell: cell_within(vessel, at, inward),
      grip: if before.y > at.y or after.y > at.y { grip(inward) } else { level_grip },
    }
  })

  Glass { panes }
}

// Points that are evenly spaced along a wall, from the floor to just under the rim.
fn wall(vessel: Vessel, x_at: fn(F32) -> F32) -> List<Vec2> {
  claim result.size == wall_panes

  var corners = List<Vec2>(), lengths = List<F32>(), length: F32 = 0
  for row in reverse vessel.rim..=floor_row {
    corner = vec2(x_at(F32(row)), F32(row))
    length += (corner - (corners.last() else corner)).length()
    corners.push(corner)
    lengths.push(length)
  }

  List.filled_by(wall_panes, k => {
    along = length * F32(k) / F32(wall_panes)
    next = lengths.partition_point(so_far => so_far <= along)
    part = (along - lengths[next - 1]) / (lengths[next] - lengths[next - 1])
    corners[next - 1].mix(corners[next], part)
  })
}

// A fold of glass can be too tight to have a cell of its own, and then it borrows one nearby.
fn cell_within(vessel: Vessel, at: Vec2, inward: Vec2) -> Cell {
  claim vessel.contains(grid.center(result))

  own = grid.cell_at(at + inward * 0.6)
  if vessel.contains(grid.center(own)) { return own }
  for radius in 1..grid.columns {
    for cell in grid.cells_near(at, F32(radius)) {
      if vessel.contains(grid.center(cell)) { return cell }
    }
  }

  panic("neither the walls nor the lid can reach the heart of a vessel")
}

// The more that glass overhangs, the less it can hold. A bead can't fall off glass that's under it.
fn grip(inward: Vec2) -> Int {
  if inward.y < 0.1 { return Int.max_value() }
  (level_grip / inward.y.powi(3)).to_int_clamped(level_grip, Int.max_value())
}

pub fn is_lid(pane: PaneId) -> Bool { wall_panes <= pane < wall_panes + lid_points }

// The lowest of a pane and its two neighbors. At a low point, that's the pane itself.
pub fn Glass.downhill(self, pane: PaneId) -> PaneId {
  claim pane - 1 <= result <= pane + 1
  claim result == pane or @panes[result].at.y > @panes[pane].at.y
  claim every other in max(pane - 1, 0)..min(pane + 2, pane_count) {
    not (@panes[other].at.y > @panes[result].at.y)
  }

  var lowest: PaneId = pane
  if pane > 0 and @panes[pane - 1].at.y > @panes[lowest].at.y { lowest = pane - 1 }
  if pane + 1 < pane_count and @panes[pane + 1].at.y > @panes[lowest].at.y { lowest = pane + 1 }
  lowest
}

pub fn Glass.nearest(self, to: Vec2) -> PaneId {
  var nearest: PaneId = 0
  for pane in 1..pane_count {
    if (@panes[pane].at - to).length() < (@panes[nearest].at - to).length() { nearest = pane }
  }

  nearest
}
