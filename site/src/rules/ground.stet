// What fills each cell of a jar. Soil and gravel tumble as grains, and a stone drops in one piece.
import random
import shading { Vec2, vec2 }
import ./glass { Glass }
import ./grid { Cell, Column, cell_count, columns }
import ./vessel { Vessel }
import ./water { Water }

// A cell has room for `capacity` units of liquid, and `holds` that many against gravity.
pub table Fill | capacity: Int | holds: Int | is_solid: Bool {
  outside      | 0             | 0          | false
  air          | 160_000       | 0          | false
  soil         | 100_000       | 85_000     | true
  gravel       | 80_000        | 12_000     | true
  stone        | 12_000        | 12_000     | true
}

// A stone is an ellipse that's this much as high as it's wide.
pub const stone_height: F32 = 0.75

pub const least_radius: F32 = 2.5
pub const most_radius: F32 = 5

pub data Stone { at: Vec2, radius: F32, is_falling: Bool = true }

pub fn Stone.covers(self, at: Vec2) -> Bool {
  ((at - @at) / vec2(1, stone_height)).length() < @radius
}

// How far left and right a stone's center can go at its present height. This tries each tenth of a
// row, which takes in the walls' corners and the cells' centers.
fn Stone.leeway(self, vessel: Vessel) -> (F32, F32) {
  height = @radius * stone_height
  (top, bottom) = (@at.y - height, @at.y + height)
  var leftmost: F32 = 0, rightmost = F32(columns)
  for tenths in (top * 10).to_int_clamped()..=(bottom * 10).to_int_clamped() {
    y = F32(tenths) / 10
    rise = (y - @at.y) / height
    if rise.abs() > 1 { continue }
    reach = @radius * (1 - rise * rise).sqrt()
    leftmost = max(leftmost, vessel.left_at(y) + reach)
    rightmost = min(rightmost, vessel.right_at(y) - reach)
  }

  (leftmost, rightmost)
}

fn Stone.crosses_wall(self, vessel: Vessel) -> Bool {
  (leftmost, rightmost) = @leeway(vessel)
  not (leftmost <= @at.x <= rightmost)
}

// It's under the brim and inside the glass, and beds no more than a cell into the floor.
pub fn Stone.is_sound(self, vessel: Vessel) -> Bool {
  least_radius <= @radius <= most_radius
    and F32(vessel.brim()) + @radius <= @at.y
    and @at.y + @radius * stone_height < grid.floor_row + 1
    and not @crosses_wall(vessel)
}

// Nothing is put above the row `brim`, so the lid never meets the ground. `is_at_rest` saves
// looking for loose grains when nothing has changed.
pub type Ground {
  pub readonly fills: List<Fill> where it.size == cell_count,
  pub readonly stones: List<Stone> = [],
  pub readonly brim: Int,
  vessel: Vessel,
  is_at_rest: Bool = true,
}
  claim @brim == @vessel.brim()
  claim every cell in 0..cell_count { not @fills[cell].is_solid or cell >= @brim * columns }

pub fn Ground.new(vessel: Vessel) -> Ground {
  claim result.fits(vessel)

  fills = List.filled_by(cell_count, cell => when_empty(cell, vessel))
  Ground { fills, brim: vessel.brim(), vessel }
}

// Gives none if the cells don't follow the vessel, or any is solid above the brim. It starts out
// unsettled, so whatever has nothing under it falls.
pub fn Ground.restore(vessel: Vessel, take fills: List<Fill>, take stones: List<Stone>) -> Ground? {
  require fills.size == cell_count
  claim (result is not none) == could_fill(fills, vessel)
  claim if result is some(ground) {
    ground.fits(vessel) and ground.fills == fills and identical(ground.stones, stones)
  }

  for cell, fill in fills {
    if (fill == :outside) == vessel.contains(grid.center(cell)) { return none }
    if fill.is_solid and cell < vessel.brim() * columns { return none }
  }

  Ground { fills, stones, brim: vessel.brim(), vessel, is_at_rest: false }
}

pub spec fn could_fill(fills: [Fill], vessel: Vessel) -> Bool {
  require fills.size == cell_count

  every cell, fill in fills {
    (fill == :outside) == not vessel.contains(grid.center(cell))
      and (not fill.is_solid or cell >= vessel.brim() * columns)
  }
}

fn when_empty(cell: Cell, vessel: Vessel) -> Fill {
  if vessel.contains(grid.center(cell)) { :air } else { :outside }
}

// Makes the air follow a lid that has been reshaped.
pub fn Ground.fit(edit self, vessel: Vessel) {
  proved require @fits(@vessel) and vessel.differs_only_in_lid(@vessel)
  claim @fits(vessel) and @has_contents_of(old self)

  @vessel = vessel
  for cell in 0..cell_count {
    if not @fills[cell].is_solid { @fills[cell] = when_empty(cell, vessel) }
  }
}

// No vapor or liquid is in a cell that's outside the glass.
pub spec fn Ground.encloses(self, water: Water) -> Bool {
  every cell in 0..cell_count {
    @fills[cell] != :outside or (water.vapor[cell] == 0 and water.soil[cell] == 0)
  }
}

// Every pane has a cell inside the jar to give its water to.
pub spec fn Ground.reaches(self, glass: Glass) -> Bool {
  every pane in glass.panes { @fills[pane.cell] != :outside }
}

// The vessel is the same, and so are the cells that are outside it.
spec fn Ground.has_outline_of(self, other: Ground) -> Bool {
  identical(@vessel, other.vessel) and every cell in 0..cell_count {
    (@fills[cell] == :outside) == (other.fills[cell] == :outside)
  }
}

// There's as much soil and gravel, and there are as many stones.
pub spec fn Ground.has_contents_of(self, other: Ground) -> Bool {
  @grains(:soil) == other.grains(:soil)
    and @grains(:gravel) == other.grains(:gravel)
    and @stones.size == other.stones.size
}

spec fn Ground.grains(self, kind: Fill) -> Int { @fills.count(fill => fill == kind) }

// A cell is marked as outside exactly when the vessel doesn't contain its center.
pub spec fn Ground.fits(self, vessel: Vessel) -> Bool {
  identical(@vessel, vessel) and every cell in 0..cell_count {
    (@fills[cell] == :outside) == not vessel.contains(grid.center(cell))
  }
}

// A cell is solid, and nothing above it is.
pub spec fn Ground.is_top(self, cell: Cell) -> Bool {
  @fills[cell].is_solid
    and every row in 0..cell / columns { not @fills[row * columns + cell % columns].is_solid }
}

// The highest solid cell of a column, which is where a plant would stand.
pub fn Ground.surface(self, column: Column) -> Cell? {
  claim if result is some(top) { top >= columns and top % columns == column and @is_top(top) }
  claim every cell in 0..cell_count {
    cell % columns != column or not @is_top(cell) or result == cell
  }

  for row in 1..grid.rows {
    if @fills[grid.cell(column, row)].is_solid { return grid.cell(column, row) }
  }

  none
}

// Puts a grain in a cell, if that's empty and below the brim.
pub fn Ground.add_grain(edit self, cell: Cell, grain: Fill) {
  require grain.is_solid

  if @fills[cell] != :air or cell / columns < @brim { return }
  @fills[cell] = grain
  @is_at_rest = false
}

// Puts a stone as near to `at` as it fits, under the brim. It's nudged up or down by no more than
// its radius, and never through the ground. Returns false if there's no such place.
pub fn Ground.add_stone(edit self, at: Vec2, radius: F32) -> Bool {
  if not @vessel.is_between_walls(at) { return false }
  highest = F32(@brim) + radius
  wanted = vec2(at.x, max(at.y, highest))
  most_halves = (radius * 2).to_int_clamped()
  var places = List<Stone>()
  for halves in -most_halves..=most_halves {
    var stone = Stone { at: vec2(at.x, max(wanted.y + F32(halves) / 2, highest)), radius }
    (leftmost, rightmost) = stone.leeway(@vessel)
    if leftmost > rightmost { continue }
    stone.at.x = at.x.clamp(leftmost, rightmost)
    if @has_room_for(stone) and not @lies_between(at, stone.at) { places.push(stone) }
  }

  @stones.push(places.min_by(stone => (stone.at - wanted).length()) else return false)
  @is_at_rest = false
  true
}

// Whether there's ground on the line from one place to another.
fn Ground.lies_between(self, from: Vec2, to: Vec2) -> Bool {
  strides = ((to - from).length() * 2).to_int_clamped() + 1
  for k in 0..=strides {
    if @is_solid_at(from.mix(to, F32(k) / F32(strides))) { return true }
  }

  false
}

// The ground goes right up to a wall, so a cell that's outside counts as the next one in.
fn Ground.is_solid_at(self, at: Vec2) -> Bool { @fills[@first_inside(grid.cell_at(at))].is_solid }

// Goes along a row toward the middle, until it's inside the glass.
pub fn Ground.first_inside(self, from: Cell) -> Cell {
  claim result / columns == from / columns and (result == from or @fills[from] == :outside)
  claim @fills[result] != :outside or result % columns == grid.middle_column

  var cell = from
  while @fills[cell] == :outside and cell % columns != grid.middle_column {
    cell += if cell % columns < grid.middle_column { 1 } else { -1 }
  }

  cell
}

// A stone beds itself a little way into the ground, but never into the glass.
fn Ground.has_room_for(self, stone: Stone) -> Bool {
  @fills[grid.cell_at(stone.at + vec2(0, stone.radius * 0.25))] == :air
    and cells_under(stone).all(cell => @fills[cell] != :outside)
}

// A stone that meets a wall slides aside, by as little as will clear it. Two cells for each row
// that it falls is enough for any wall that's steeper than 27 degrees.
fn Ground.place_for(self, stone: Stone) -> Stone? {
  if not stone.crosses_wall(@vessel) {
    return if @has_room_for(stone) { stone } else { none }
  }

  for quarters in 1..=8 {
    for side in [-1, 1] {
      slid = Stone { ..stone, at: stone.at + vec2(F32(quarters * side) / 4, 0) }
      if @has_room_for(slid) and not slid.crosses_wall(@vessel) { return slid }
    }
  }

  none
}

fn cells_under(stone: Stone) -> List<Cell> {
  grid.cells_near(stone.at, stone.radius).filter(cell => stone.covers(grid.center(cell)))
}

// Takes out grains and stones. They come out dry, since their water stays in the cell.
pub fn Ground.dig(edit self, at: Vec2, radius: F32) {
  claim @has_outline_of(old self)

  @lift_stones()
  @stones.retain(stone => not stone.covers(at))
  for cell in grid.cells_near(at, radius) {
    if @fills[cell].is_solid { @fills[cell] = :air }
  }

  @lower_stones()
  @is_at_rest = false
}

// Lets everything that's loose fall by one cell.
pub fn Ground.settle(edit self, edit water: Water, edit rng: random.Rng) {
  claim @has_outline_of(old self) and @has_contents_of(old self)
  claim if (old self).encloses(old water) { @encloses(water) }
  claim water.beads == old water.beads

  if @is_at_rest { return }
  before = copy @fills
  for row in reverse 1..grid.floor_row {
    for column in 1..columns - 1 {
      cell = grid.cell(column, row)
      if @fills[cell] is :soil | :gravel { @tumble(cell, rng.below(2) * 2 - 1, edit water) }
    }
  }

  @lift_stones()
  @lower_stones()
  @is_at_rest = @fills == before and not @stones.any(stone => stone.is_falling)
}

// A grain falls straight down if it can, or else rolls up to two cells aside. It trades places with
// whatever water was there.
fn Ground.tumble(edit self, cell: Cell, side: Int, edit water: Water) {
  proved require @fills[cell].is_solid and side.abs() == 1
  claim @has_outline_of(old self) and @has_contents_of(old self)
  claim if (old self).encloses(old water) { @encloses(water) }
  claim water.beads == old water.beads

  for offset in [0, side, -side, side * 2, -side * 2] {
    to = cell + columns + offset
    if @fills[to] != :air or (offset.abs() == 2 and @fills[cell + offset / 2] != :air) { continue }
    @fills.swap(cell, to)
    water.flow(:soil(cell), :soil(to), water.soil[cell] - water.soil[to])
    return
  }
}

fn Ground.lift_stones(edit self) {
  claim @has_outline_of(old self) and @has_contents_of(old self)

  for edit fill in @fills {
    if fill == :stone { fill = :air }
  }
}

// The lowest stones go first, so that others can rest on them. A stone only takes up cells of air,
// and leaves the grains that it's bedded in to hold it up.
fn Ground.lower_stones(edit self) {
  claim @has_outline_of(old self) and @has_contents_of(old self)

  @stones.sort_by(stone => (stone.at.y * -100).to_int_clamped())
  for k in 0..@stones.size {
    lower = Stone { at: @stones[k].at + vec2(0, 1), radius: @stones[k].radius }
    if @place_for(lower) is some(placed) {
      @stones[k] = placed
    } else {
      @stones[k].is_falling = false
      for cell in @taken_up_by(@stones[k]) { @add_grain(cell, :stone) }
    }
  }
}

// A stone doesn't close under a grain that it's bedded in, or each could hold the other in midair.
fn Ground.taken_up_by(self, stone: Stone) -> List<Cell> {
  cells_under(stone).filter(cell => {
    above = cell - columns
    not (@fills[above] is :soil | :gravel and stone.covers(grid.center(above)))
  })
}
