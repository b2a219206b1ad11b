// Dew gathers into beads, which run down the glass until they reach the ground or grow too heavy.
// A pane has one bead at most, so beads that meet become one.
import json { Json }
import random
import shading { Vec2, vec2 }
import ./drips { Drips }
import ./fates { is_so_far, start_of }
import ./glass { Fall, Glass, is_lid, level_grip }
import ./grid
import ./ground { Ground }
import ./water { PaneId, Water, pane_count }

// Dew that's thicker than this may run together at any moment.
pub const heavy_dew = 7000

pub const pane_length = 1000

// How far each pane's bead has crept toward the next pane down, out of `pane_length`.
pub type Beads { pub readonly progress: List<Int> where it.size == pane_count }
  claim every crept in @progress { 0 <= crept < pane_length }

pub Beads is Json

pub fn Beads.new() -> Beads { Beads { progress: List.filled(pane_count, 0) } }

pub fn Beads.position(self, glass: Glass, pane: PaneId) -> Vec2 {
  next = glass.panes[glass.downhill(pane)]
  glass.panes[pane].at.mix(next.at, F32(@progress[pane]) / pane_length)
}

// `lift` is how far the lid is raised.
pub fn Beads.step(
  edit self,
  glass: Glass,
  ground: Ground,
  edit water: Water,
  edit drips: Drips,
  edit rng: random.Rng,
  lift: F32 = 0,
) {
  proved require ground.reaches(glass)
  claim if ground.encloses(old water) { ground.encloses(water) }

  // Each pane ends up with what it kept and what ran down to it, and the air with what fell.
  spec starts = fates.starts(old self, glass, ground, old water)
  claim every pane in 0..pane_count {
    water.dew[pane] + water.beads[pane] == fates.due(starts, pane)
  }

  claim water.drips.sum() == (old water).drips.sum() + starts.sum(start => start.dropped())
  claim every start in starts { start.has_crept(self, water) }

  soaking = List.filled_by(pane_count, pane => meets_ground(pane, glass, ground, water))

  // Lower panes go first, or a bead could be moved again as soon as it had arrived.
  for pane in reverse 0..pane_count {
    invariant every k in 0..pane_count { is_so_far(starts, k, pane, 0, self, water) }
    invariant water.drips.sum()
      == (old water).drips.sum() + starts[pane..].sum(start => start.dropped_going(true))
    invariant if ground.encloses(old water) { ground.encloses(water) }

    if glass.downhill(pane) >= pane {
      @tend(pane, soaking[pane], glass, lift, edit water, edit drips, edit rng)
    }
  }

  for pane in 0..pane_count {
    invariant every k in 0..pane_count { is_so_far(starts, k, 0, pane, self, water) }
    invariant water.drips.sum()
      == (old water).drips.sum()
        + starts.sum(start => start.dropped_going(true))
        + starts[..pane].sum(start => start.dropped_going(false))
    invariant if ground.encloses(old water) { ground.encloses(water) }

    if glass.downhill(pane) < pane {
      @tend(pane, soaking[pane], glass, lift, edit water, edit drips, edit rng)
    }
  }
}

// The pane is on the floor, under the ground or in a pond.
fn meets_ground(pane: PaneId, glass: Glass, ground: Ground, water: Water) -> Bool {
  cell = glass.panes[pane].cell
  ground.fills[cell] != :air or water.soil[cell] > level_grip or pane == 0 or pane == pane_count - 1
}

fn Beads.tend(
  edit self,
  pane: PaneId,
  is_soaking: Bool,
  glass: Glass,
  lift: F32,
  edit water: Water,
  edit drips: Drips,
  edit rng: random.Rng,
) {
  spec start = start_of(pane, is_soaking, old self, glass, old water)
  claim water.dew[pane] + water.beads[pane] == start.kept() and start.has_crept(self, water)
  claim water.drips.sum() == (old water).drips.sum() + start.dropped()
  claim every other in 0..pane_count {
    other == pane
      or (water.dew[other] == (old water).dew[other]
        and water.beads[other] == (old water).beads[other] + start.passed(other)
        and (@progress[other] == (old @progress)[other]
          or (start.passed(other) > 0 and (old water).beads[other] == 0)))
  }

  claim water.vapor == (old water).vapor
  claim every cell in 0..grid.cell_count {
    cell == glass.panes[pane].cell or water.soil[cell] == (old water).soil[cell]
  }

  if is_soaking {
    water.move_all(:dew(pane), :soil(glass.panes[pane].cell))
    water.move_all(:bead(pane), :soil(glass.panes[pane].cell))
  } else if water.beads[pane] > 0 {
    // A bead mops up the dew that it passes over, and leaves a clear track.
    water.move(:dew(pane), :bead(pane), water.dew[pane] / 8)
    @run(pane, glass, lift, edit water, edit drips)
  } else if water.dew[pane] > heavy_dew and rng.below(200) == 0 {
    @gather(pane, edit water)
  }
}

pub fn Beads.gather(edit self, pane: PaneId, edit water: Water) {
  if water.beads[pane] == 0 { @progress[pane] = 0 }
  water.move(:dew(pane), :bead(pane), water.dew[pane] / 4)
}

fn Beads.run(
  edit self,
  pane: PaneId,
  glass: Glass,
  lift: F32,
  edit water: Water,
  edit drips: Drips,
) {
  spec weight = old water.beads[pane]
  spec is_too_heavy = weight > glass.panes[pane].grip

  // A bead that's too heavy leaves the glass whole, and any other stays on it.
  claim water.on_glass() == old water.on_glass() - (if is_too_heavy { weight } else { 0 })
  claim if is_too_heavy {
    water.beads[pane] == 0 and water.in_air() == old water.in_air() + weight
  }

  // It never climbs, and never jumps over a pane.
  claim every other in 0..pane_count {
    if water.beads[other] > (old water).beads[other] {
      (other - pane).abs() == 1 and glass.panes[other].at.y > glass.panes[pane].at.y
    }
  }

  (here, next) = (glass.panes[pane], glass.downhill(pane))
  if water.beads[pane] > here.grip {
    drip = drips.launch(
      @position(glass, pane) + vec2(0, 0.9),
      above: if is_lid(pane) { lift } else { 0 },
    )
    water.move_all(:bead(pane), :drip(drip))
    return
  }

  @progress[pane] += speed(water.beads[pane], here.fall_to(glass.panes[next]))
  if @progress[pane] >= pane_length {
    @progress[pane] = 0
    if water.beads[next] == 0 { @progress[next] = 0 }
    water.move_all(:bead(pane), :bead(next))
  }
}

// Heavy beads on steep glass run fastest.
fn speed(weight: Size, fall: Fall) -> Int { (10 + fall) * (weight + 12_000) / 9000 }
