// All the water in a jar, in whole units. Other modules can only change it through these methods,
// so whatever the weather does, none is made or lost while the lid is shut.
import json { Json }
import ./grid { Cell, cell_count }

pub const units_per_ml = 100_000

pub const pane_count = 141
pub const drip_count = 256
pub const plot_count = grid.columns * 2

pub type PaneId = Int where 0 <= it < pane_count
pub type DripId = Int where 0 <= it < drip_count
pub type Plot = Int where 0 <= it < plot_count

// `dew` is the film on a pane of glass, a `bead` is a drop that clings to it, and a `drip` is one
// that's falling. `soil` is all the liquid in a cell, so it includes puddles.
pub type Reservoir =
  | vapor(Cell)
  | drip(DripId)
  | dew(PaneId)
  | bead(PaneId)
  | soil(Cell)
  | plant(Plot)

pub type Water {
  pub readonly vapor: List<Size> where it.size == cell_count,
  pub readonly drips: List<Size> where it.size == drip_count,
  pub readonly dew: List<Size> where it.size == pane_count,
  pub readonly beads: List<Size> where it.size == pane_count,
  pub readonly soil: List<Size> where it.size == cell_count,
  pub readonly plants: List<Size> where it.size == plot_count,
  pub readonly total: Int = 0,
  pub readonly is_shut: Bool = false,
}
  claim @total
    == @vapor.sum() + @drips.sum() + @dew.sum() + @beads.sum() + @soil.sum() + @plants.sum()

pub Water is Json

// A dry jar, with its lid open.
pub fn Water.new() -> Water {
  Water {
    vapor: List.filled(cell_count, 0),
    drips: List.filled(drip_count, 0),
    dew: List.filled(pane_count, 0),
    beads: List.filled(pane_count, 0),
    soil: List.filled(cell_count, 0),
    plants: List.filled(plot_count, 0),
  }
}

pub fn Water.in_air(self) -> Int { @vapor.sum() + @drips.sum() }
pub fn Water.on_glass(self) -> Int { @dew.sum() + @beads.sum() }
pub fn Water.in_soil(self) -> Int { @soil.sum() }
pub fn Water.in_plants(self) -> Int { @plants.sum() }

pub fn Water.at(self, reservoir: Reservoir) -> Size { @store(reservoir) }

fn Water.store(self, reservoir: Reservoir) -> edit Size {
  match reservoir {
    :vapor(cell) => @vapor[cell]
    :drip(drip) => @drips[drip]
    :dew(pane) => @dew[pane]
    :bead(pane) => @beads[pane]
    :soil(cell) => @soil[cell]
    :plant(plot) => @plants[plot]
  }
}

// Moves as much of `wanted` as there is. If that's negative, nothing moves.
pub fn Water.move(edit self, from: Reservoir, to: Reservoir, wanted: Int) {
  spec due = if from == to { 0 } else { min(max(wanted, 0), old @at(from)) }
  claim @total == old @total and @is_shut == old @is_shut
  claim @at(from) == old @at(from) - due and @at(to) == old @at(to) + due
  claim every other: Reservoir {
    other == from or other == to or @at(other) == (old self).at(other)
  }

  amount = min(wanted, @at(from))
  if amount <= 0 { return }
  @store(from) -= amount
  @store(to) += amount
}

pub fn Water.move_all(edit self, from: Reservoir, to: Reservoir) { @move(from, to, @at(from)) }

// Like `move`, but a negative amount flows the other way.
pub fn Water.flow(edit self, from: Reservoir, to: Reservoir, amount: Int) {
  if amount > 0 { @move(from, to, amount) } else if amount < 0 { @move(to, from, -amount) }
}

pub fn Water.set_lid(edit self, is_shut: Bool) { @is_shut = is_shut }

// This is the only way in.
pub fn Water.pour(edit self, to: Reservoir, amount: Size) {
  claim @total == old @total + (if @is_shut { 0 } else { amount })
  claim @is_shut == old @is_shut

  if @is_shut { return }
  @store(to) += amount
  @total += amount
}

// This is the only way out.
pub fn Water.escape(edit self, from: Reservoir, wanted: Size) {
  claim @total == old @total - (if @is_shut { 0 } else { min(wanted, old @at(from)) })
  claim @is_shut == old @is_shut

  if @is_shut { return }
  amount = min(wanted, @at(from))
  @store(from) -= amount
  @total -= amount
}
