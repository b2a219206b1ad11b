// How liquid moves through the ground. What a cell can't hold drains and finds its level, and what
// it does hold wicks slowly toward drier ground.
import ./glass { Glass }
import ./grid { Cell, Row, cell_count, columns, middle_column }
import ./ground { Fill, Ground }
import ./vessel { lid_travel }
import ./water { Water }

// Each step evens out one part in this many of the difference between two damp neighbors.
const wicking = 14

pub fn step(ground: Ground, edit water: Water) {
  claim if ground.encloses(old water) { ground.encloses(water) }
  claim water.beads == old water.beads

  for cell in reverse columns..cell_count - columns {
    fill = ground.fills[cell]
    if fill == :outside { continue }
    below = cell + columns
    if water.soil[cell] > fill.holds {
      drain(ground, edit water, cell, below)
      excess = water.soil[cell] - fill.capacity
      if excess > 0 and outlet(ground, cell) is some(to) {
        water.move(:soil(cell), :soil(to), excess)
      }
    }

    level(ground, edit water, cell, cell + 1)
    wick(ground, edit water, cell, below)
    wick(ground, edit water, cell, cell + 1)
  }

  level_ponds(ground, edit water)
}

// Water that's pressed against an open lid goes round it, to the lowest room that's left between
// the brim and the rim.
pub fn go_round_lid(rim: Row, jar_glass: Glass, ground: Ground, edit water: Water) {
  claim if ground.encloses(old water) { ground.encloses(water) }
  claim water.beads == old water.beads

  for k, pane in jar_glass.panes {
    if not glass.is_lid(k) { continue }
    for cell in reverse rim * columns..ground.brim * columns {
      excess = water.soil[pane.cell] - ground.fills[pane.cell].capacity
      if excess <= 0 { break }
      space = room(ground.fills[cell], water.soil[cell])
      water.move(:soil(pane.cell), :soil(cell), min(excess, space))
    }
  }
}

// An open jar overflows at its rim, or wherever water is still pressed against a lid that dips
// below that.
pub fn spill(rim: Row, jar_glass: Glass, ground: Ground, edit water: Water) {
  claim water.vapor == old water.vapor and water.beads == old water.beads
  claim water.total <= old water.total
  claim every cell in 0..cell_count { water.soil[cell] <= (old water).soil[cell] }

  for cell in 0..rim * columns { water.escape(:soil(cell), water.soil[cell]) }
  for k, pane in jar_glass.panes {
    excess = water.soil[pane.cell] - ground.fills[pane.cell].capacity
    if glass.is_lid(k) and excess > 0 { water.escape(:soil(pane.cell), excess) }
  }
}

fn loose(fill: Fill, liquid: Size) -> Int { max(liquid - fill.holds, 0) }

fn room(fill: Fill, liquid: Size) -> Int { max(fill.capacity - liquid, 0) }

fn drain(ground: Ground, edit water: Water, cell: Cell, below: Cell) {
  claim if ground.encloses(old water) { ground.encloses(water) }

  free = loose(ground.fills[cell], water.soil[cell])
  falling = if ground.fills[below] == :soil { free.ceil_div(6) } else { free }
  water.move(:soil(cell), :soil(below), min(falling, room(ground.fills[below], water.soil[below])))
}

// What a cell has no room for wells up. Under overhanging glass it's pushed toward the middle of
// the jar instead, and from a crack between the lid and a wall it's squeezed out downward.
fn outlet(ground: Ground, cell: Cell) -> Cell? {
  claim if result is some(to) { ground.fills[to] != :outside }

  inward = if cell % columns < middle_column { 1 } else { -1 }
  for to in [cell - columns, cell + inward] {
    if ground.fills[to] != :outside { return to }
  }

  for down in 1..=lid_travel {
    to = try Cell.of(cell + down * (columns + inward))
    if ground.fills[to] != :outside { return to }
  }

  none
}

fn level(ground: Ground, edit water: Water, left: Cell, right: Cell) {
  claim if ground.encloses(old water) { ground.encloses(water) }

  (left_fill, right_fill) = (ground.fills[left], ground.fills[right])
  (in_left, in_right) = (water.soil[left], water.soil[right])
  rightward = (loose(left_fill, in_left) - loose(right_fill, in_right)) / 3
  limited = min(max(rightward, -room(left_fill, in_left)), room(right_fill, in_right))
  water.flow(:soil(left), :soil(right), limited)
}

// Water wicks no faster than the poorer of the two cells can carry it.
fn wick(ground: Ground, edit water: Water, from: Cell, to: Cell) {
  claim if ground.encloses(old water) { ground.encloses(water) }

  (source, sink) = (ground.fills[from].holds, ground.fills[to].holds)
  if source == 0 or sink == 0 { return }
  difference = min(water.soil[from], source) * sink - min(water.soil[to], sink) * source
  water.flow(:soil(from), :soil(to), difference / (max(source, sink) * wicking))
}

// Open water finds its level at once. A pond is a run of cells that have nowhere to drain to.
fn level_ponds(ground: Ground, edit water: Water) {
  claim if ground.encloses(old water) { ground.encloses(water) }

  var start = 0
  for cell in 0..cell_count - columns {
    invariant start <= cell and every within in start..cell { ground.fills[within] == :air }

    below = cell + columns
    is_full = water.soil[below] > 0 and room(ground.fills[below], water.soil[below]) < 2000
    if ground.fills[cell] == :air and is_full { continue }
    if cell - start > 1 {
      share = water.soil[start..cell].sum() / (cell - start)
      for from in start..cell - 1 {
        water.move(:soil(from), :soil(from + 1), water.soil[from] - share)
      }

      for from in reverse start + 1..cell {
        water.move(:soil(from), :soil(from - 1), water.soil[from] - share)
      }
    }

    start = cell + 1
  }
}
