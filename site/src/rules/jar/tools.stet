// What a hand can do to a jar. Water and Mist are in watering.stet.
part of jar

// ## What can be done with the lid shut

pub fn Jar.pull_lid(edit self, toward: Vec2) {
  claim is_sealed_with(@water, old @water)

  @vessel.pull_lid(toward)
  @glass = Glass(@vessel)
  @ground.fit(@vessel)
  @drips.catch_overtaken(@vessel, @glass, edit @water)
  push_inside(@glass, @ground, edit @water)
}

// The lid pushes water ahead of it, and leaves none outside.
fn push_inside(glass: Glass, ground: Ground, edit water: Water) {
  proved require ground.reaches(glass)
  claim ground.encloses(water) and water.beads == old water.beads

  for cell in 0..cell_count {
    invariant every done in 0..cell {
      ground.fills[done] != :outside or (water.vapor[done] == 0 and water.soil[done] == 0)
    }

    if ground.fills[cell] == :outside and water.vapor[cell] + water.soil[cell] > 0 {
      inside = glass.panes[glass.nearest(grid.center(cell))].cell
      water.move_all(:vapor(cell), :vapor(inside))
      water.move_all(:soil(cell), :soil(inside))
    }
  }
}

// A tap on the glass shakes the dew into beads.
pub fn Jar.tap(edit self) {
  claim is_sealed_with(@water, old @water)

  for pane in 0..pane_count {
    if @water.dew[pane] > beads.heavy_dew / 5 and @rng.below(2) == 0 {
      @beads.gather(pane, edit @water)
    }
  }
}

// ## What opens the lid

pub fn Jar.set_lid(edit self, is_shut: Bool) {
  claim @water.is_shut == is_shut

  @water.set_lid(is_shut)
  if is_shut { (@to_pour, @mist) = (0, Mist {}) } else { @mist.will_seal = false }
}

pub fn Jar.add_grains(edit self, at: Vec2, grain: Fill) {
  claim if @vessel.contains(at) { not @water.is_shut } else { identical(self, old self) }

  if not @vessel.contains(at) { return }
  @set_lid(false)
  for cell in grid.cells_near(vec2(at.x, max(at.y, F32(@ground.brim + 2))), 3) {
    if @rng.below(3) == 0 { @ground.add_grain(cell, grain) }
  }
}

// Drops a stone of any size, or the smallest if that one won't fit. Returns false if neither does.
pub fn Jar.add_stone(edit self, at: Vec2) -> Bool {
  claim if result {
    @ground.stones.size == old @ground.stones.size + 1 and not @water.is_shut
  } else {
    identical(self, Jar { ..old self, rng: @rng })
  }

  if not @vessel.contains(at) { return false }
  radius = least_radius + F32(@rng.float()) * (most_radius - least_radius)
  if not (@ground.add_stone(at, radius) or @ground.add_stone(at, least_radius)) { return false }
  @set_lid(false)
  true
}

pub fn Jar.dig(edit self, at: Vec2) {
  claim if @vessel.contains(at) { not @water.is_shut } else { identical(self, old self) }

  if not @vessel.contains(at) { return }
  @set_lid(false)
  @ground.dig(at, 2.2)
}

// Lets go of a spore of each kind. Only those that land in the right moisture come up.
pub fn Jar.sow(edit self, at: Vec2) {
  claim if @vessel.contains(at) { not @water.is_shut } else { identical(self, old self) }

  if not @vessel.contains(at) { return }
  @set_lid(false)
  for kind in Species.all {
    @spores.scatter(kind, at + vec2(F32(@rng.normal()), F32(@rng.normal())), edit @rng)
  }
}
