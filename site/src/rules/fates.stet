// What one step has to do with the water on each pane. It's only used by claims, and beads.stet is
// proved to follow it.
import ./beads { Beads, pane_length }
import ./glass { Fall, Glass }
import ./ground { Ground }
import ./water { PaneId, Water, pane_count }

// A pane that has no bead counts as `stays`, unless it meets the ground.
pub type Fate = soaks_in | falls | runs_on | stays

// One pane as the step begins. `next` is the way down from it, which is `fall` lower.
pub spec data Start {
  pane: PaneId,
  is_soaking: Bool,
  dew: Size,
  bead: Size,
  progress: Int,
  grip: Int,
  next: PaneId,
  fall: Fall,
}

pub spec fn start_of(
  pane: PaneId,
  is_soaking: Bool,
  beads: Beads,
  glass: Glass,
  water: Water,
) -> Start {
  (here, next) = (glass.panes[pane], glass.downhill(pane))
  Start {
    pane,
    is_soaking,
    dew: water.dew[pane],
    bead: water.beads[pane],
    progress: beads.progress[pane],
    grip: here.grip,
    next,
    fall: here.fall_to(glass.panes[next]),
  }
}

pub spec fn starts(beads: Beads, glass: Glass, ground: Ground, water: Water) -> [Start] {
  List.filled_by(
    pane_count,
    pane => start_of(pane, soaks(pane, glass, ground, water), beads, glass, water),
  )
}

// Glass gives its water to the floor, to the ground that covers it, or to a pond.
spec fn soaks(pane: PaneId, glass: Glass, ground: Ground, water: Water) -> Bool {
  cell = glass.panes[pane].cell
  pane == 0 or pane == pane_count - 1 or ground.fills[cell].is_solid or water.soil[cell] > 60_000
}

// A bead weighs this much once it has mopped up its share of the dew.
pub spec fn Start.weight(self) -> Int {
  if @bead > 0 { @bead + @dew / 8 } else { 0 }
}

spec fn Start.stride(self) -> Int { (10 + @fall) * (@weight() + 12_000) / 9000 }

pub spec fn Start.fate(self) -> Fate {
  if @is_soaking { return :soaks_in }
  if @bead == 0 { return :stays }
  if @weight() > @grip { return :falls }
  if @next != @pane and @progress + @stride() >= pane_length { :runs_on } else { :stays }
}

// What's left of the pane's own dew and bead.
pub spec fn Start.kept(self) -> Int {
  opaque
  match @fate() {
    :soaks_in => 0
    :falls | :runs_on => @dew + @bead - @weight()
    :stays => @dew + @bead
  }
}

// What runs from this pane onto another.
pub spec fn Start.passed(self, to: PaneId) -> Int {
  opaque

  claim result >= 0 and (result == 0 or (to == @next and to != @pane))

  if @fate() == :runs_on and to == @next { @weight() } else { 0 }
}

pub spec fn Start.dropped(self) -> Int {
  opaque
  if @fate() == :falls { @weight() } else { 0 }
}

// All that a pane should have on it when the step is over.
pub spec fn due(all: [Start], pane: PaneId) -> Int {
  require all.size == pane_count

  all[pane].kept()
    + (if pane > 0 { all[pane - 1].passed(pane) } else { 0 })
    + (if pane < pane_count - 1 { all[pane + 1].passed(pane) } else { 0 })
}

// A bead that the glass can hold is still on it, whole. Unless it's at a low point, it has reached
// the next pane down, or crept at least a hundredth of the way further.
pub spec fn Start.has_crept(self, beads: Beads, water: Water) -> Bool {
  if @is_soaking or @bead == 0 or @weight() > @grip { return true }
  if @next == @pane or @fate() == :runs_on { return water.beads[@next] >= @weight() }
  water.beads[@pane] >= @weight() and beads.progress[@pane] >= @progress + pane_length / 100
}

// ## Partway through a step

// Of the panes that drain to the left, those before `leftward` have been tended. Of the others,
// those from `rightward` on have.
spec fn is_tended(all: [Start], pane: Int, rightward: Int, leftward: Int) -> Bool {
  0 <= pane < all.size and (if all[pane].next < pane { pane < leftward } else { pane >= rightward })
}

// The panes that have been tended have what they're due so far, and the rest are untouched.
pub spec fn is_so_far(
  all: [Start],
  pane: PaneId,
  rightward: Int,
  leftward: Int,
  beads: Beads,
  water: Water,
) -> Bool {
  require all.size == pane_count

  start = all[pane]
  if is_tended(all, pane, rightward, leftward) {
    start.has_crept(beads, water)
      and water.dew[pane] + water.beads[pane]
        == start.kept()
          + (if is_tended(all, pane - 1, rightward, leftward) {
            all[pane - 1].passed(pane)
          } else {
            0
          })
          + (if is_tended(all, pane + 1, rightward, leftward) {
            all[pane + 1].passed(pane)
          } else {
            0
          })
  } else {
    water.dew[pane] == start.dew
      and water.beads[pane] == start.bead
      and beads.progress[pane] == start.progress
  }
}

// What the pane drops, if it's tended in this pass.
pub spec fn Start.dropped_going(self, is_rightward: Bool) -> Int {
  if (@next >= @pane) == is_rightward { @dropped() } else { 0 }
}
