// A terrarium: the weather's whole round, and all that a person can do to it.
import random
import shading { Vec2, vec2 }
import ./beads { Beads }
import ./drips { Drips }
import ./fates
import ./garden { Garden }
import ./glass { Glass }
import ./grid { cell_count, columns }
import ./ground { Fill, Ground, Stone, could_fill, least_radius, most_radius }
import ./heat { Heat }
import ./room { Hour, Stance }
import ./seepage
import ./species { Species }
import ./spores { Spores }
import ./vapor
import ./vessel { Vessel, lid_points }
import ./water { Water, pane_count, units_per_ml }
import ./wind { Wind }

part jar/watering

pub const steps_a_second = 60

// `to_pour` is the part of a measure that hasn't gone in yet.
pub type Jar {
  pub readonly vessel: Vessel,
  pub readonly glass: Glass,
  pub readonly ground: Ground,
  pub readonly water: Water,
  pub readonly heat: Heat = Heat(),
  pub readonly wind: Wind = Wind(),
  pub readonly beads: Beads = Beads(),
  pub readonly drips: Drips = Drips(),
  pub readonly garden: Garden,
  pub readonly spores: Spores = Spores(),
  pub readonly to_pour: Size = 0,
  pub readonly mist: Mist = Mist {},
  rng: random.Rng = random.new(1),
  beat: Int = 0,
}
  // Whatever is done to a jar, open or shut, none of its water is left outside the glass.
  claim @ground.fits(@vessel) and @ground.encloses(@water)
  claim @glass.lines(@vessel) and @ground.reaches(@glass)
  claim @garden.is_rooted_in(@ground)
  claim (@to_pour == 0 or not @water.is_shut) and @mist.is_sound(@water, @to_pour)
  // These cover any tool that's added later too. Only the weather sheds spores in a shut jar.
  claim every pub method { @respects_lid(old self) }
  claim every pub method except [step] { not @mist.will_seal or @has_contents_of(old self) }
  claim every pub method { @garden.follows_from(old @garden, @ground, @water) }
  claim every pub method except [step] { not @water.is_shut or identical(@spores, old @spores) }
  // No tool cuts a mist short.
  claim every pub method except [step, set_lid, add_mist] { @mist.left == old @mist.left }
  // No tool knocks a bead off the glass.
  claim every pub method except [step] {
    every pane in 0..pane_count { @water.beads[pane] >= (old @water).beads[pane] }
  }

// This holds of every jar, and goes by the vessel's own shape, whatever the cells are marked as.
pub proof fn has_no_water_outside(jar: Jar, cell: grid.Cell) {
  claim jar.vessel.contains(grid.center(cell)) or jar.water.vapor[cell] + jar.water.soil[cell] == 0
}

// Unless the lid is left open, nothing has gone in or come out: no water, grain or stone.
pub spec fn Jar.respects_lid(self, before: Jar) -> Bool {
  not @water.is_shut or @has_contents_of(before)
}

pub spec fn Jar.has_contents_of(self, before: Jar) -> Bool {
  parts_added_up(@water) == parts_added_up(before.water) and @ground.has_contents_of(before.ground)
}

pub fn Jar.new(
  take vessel: Vessel,
  take ground: Ground,
  take water: Water,
  take garden: Garden,
) -> Jar {
  proved require ground.fits(vessel) and ground.encloses(water)
  proved require garden.follows_from(Garden(), ground, water)

  Jar { glass: Glass(vessel), vessel, ground, water, garden }
}

pub fn Jar.empty(vessel: Vessel) -> Jar { Jar(vessel, Ground(vessel), Water(), Garden()) }

// All of a jar that can't be worked out again, apart from its luck.
pub data SavedJar {
  vessel: Vessel,
  fills: List<Fill> where it.size == cell_count,
  stones: List<Stone>,
  water: Water,
  heat: Heat,
  wind: Wind,
  beads: Beads,
  drips: Drips,
  garden: Garden,
  spores: Spores,
  to_pour: Size,
  mist: Mist = Mist {},
}

pub fn Jar.saved(self) -> SavedJar {
  claim result.fits_together()

  SavedJar {
    vessel: @vessel,
    fills: @ground.fills,
    stones: @ground.stones,
    water: @water,
    heat: @heat,
    wind: @wind,
    beads: @beads,
    drips: @drips,
    garden: @garden,
    spores: @spores,
    to_pour: @to_pour,
    mist: @mist,
  }
}

// The ground follows the vessel, and neither water nor a root is outside it.
pub spec fn SavedJar.fits_together(self) -> Bool {
  could_fill(@fills, @vessel)
    and (every cell, fill in @fills {
      fill != :outside or (@water.vapor[cell] == 0 and @water.soil[cell] == 0)
    })
    and every found in @garden.plants {
      if found is some(plant) {
        @fills[plant.root] != :outside and plant.root >= @vessel.brim() * columns
      }
    }
}

// What else is true of any jar that the page has made, besides its claims. The weather relies on
// it, and a text can say anything.
pub fn SavedJar.is_sound(self) -> Bool {
  if not @vessel.is_sound() { return false }
  space = @fills[@vessel.brim() * columns..].count(fill => fill != :outside) * Fill.air.capacity
  @water.total <= space - @to_pour - @mist.left
    and (@to_pour == 0 or not @water.is_shut)
    and @mist.is_sound(@water, @to_pour)
    and @stones.size <= cell_count
    and @stones.all(stone => stone.is_sound(@vessel))
    and @heat.is_sound()
    and @wind.is_sound()
    and @drips.is_sound(@vessel, @water)
    and @garden.is_sound(@water)
    and @spores.is_sound()
}

// Gives none for what isn't sound, or would break the claims of a jar.
pub fn Jar.restore(take saved: SavedJar) -> Jar? {
  claim if result is some(jar) { identical(jar.saved(), saved) }
  claim (result is not none) == (saved.is_sound() and saved.fits_together())

  if not saved.is_sound() { return none }
  SavedJar {
    vessel,
    fills,
    stones,
    water,
    heat,
    wind,
    beads,
    drips,
    garden,
    spores,
    to_pour,
    mist,
  } = take saved

  ground = try Ground.restore(vessel, fills, stones)
  for cell, fill in ground.fills {
    if fill == :outside and (water.vapor[cell] > 0 or water.soil[cell] > 0) { return none }
  }

  for found in garden.plants {
    plant = found else continue
    if ground.fills[plant.root] == :outside or plant.root < ground.brim * columns { return none }
  }

  Jar {
    glass: Glass(vessel),
    vessel,
    ground,
    water,
    heat,
    wind,
    beads,
    drips,
    garden,
    spores,
    to_pour,
    mist,
  }
}

// What the eye follows moves at every step, and the slower work takes turns. `lift` is how far
// the lid is raised.
pub fn Jar.step(edit self, stance: Stance, hour: Hour, lift: F32 = 0) {
  claim is_sealed_with(@water, old @water)
  claim @water.is_shut == old @water.is_shut

  // No more goes in than was asked for, and a jar that was sealed keeps all of its mist.
  claim @promised() <= (old self).promised()
  claim if old @mist.will_seal { @promised() == (old self).promised() }
  claim @mist.will_seal == old @mist.will_seal and @mist.is_further_on(old @mist)

  // No other part of the weather takes a bead off the glass, or holds it back.
  claim every start in fates.starts(old @beads, old @glass, old @ground, old @water) {
    start.has_crept(@beads, @water)
  }

  @beat = (@beat + 1) % steps_a_second
  @beads.step(@glass, @ground, edit @water, edit @drips, edit @rng, lift)
  @drips.step(@glass, @ground, edit @water)
  if @beat % 2 == 0 { @ground.settle(edit @water, edit @rng) } else { @move_vapor() }
  match @beat % 4 {
    0 => @heat.step(@glass, @ground, @wind, stance, hour)
    1 => @wind.step(@ground, @heat.cells)
    2 => seepage.step(@ground, edit @water)
    else => {}
  }

  if @beat == 0 { vapor.clear_gaps(@glass, @ground, edit @water) }
  if not @water.is_shut {
    @sprinkle()
    @spray()

    // A lid that's only open for a mist lets nothing out, or the jar would gain less than 10 ml.
    if not @mist.will_seal {
      vapor.vent(@glass, edit @water)
      seepage.go_round_lid(@vessel.rim, @glass, @ground, edit @water)
      seepage.spill(@vessel.rim, @glass, @ground, edit @water)
    }
  }

  // Plants come last, so that a new one is judged by the moisture that the step leaves.
  @tend_garden()
}

// If the lid was shut, it still is, and the four parts of the water add up to what they did.
pub spec fn is_sealed_with(now: Water, before: Water) -> Bool {
  if before.is_shut {
    now.is_shut and parts_added_up(now) == parts_added_up(before)
  } else {
    true
  }
}

spec fn parts_added_up(water: Water) -> Int {
  opaque

  claim result == water.total

  (in_air, on_glass) = (water.vapor.sum() + water.drips.sum(), water.dew.sum() + water.beads.sum())
  in_air + on_glass + water.soil.sum() + water.plants.sum()
}

fn Jar.move_vapor(edit self) {
  claim @water.beads == old @water.beads

  vapor.evaporate(@ground, @heat, edit @water)
  vapor.drift(@ground, @wind, edit @water)
  vapor.condense(@glass, @ground, @heat, edit @water)
}

fn Jar.tend_garden(edit self) {
  claim @water.beads == old @water.beads
  claim @garden.follows_from(old @garden, @ground, @water)

  var seeds = @spores.drift(@ground, @wind, edit @rng)
  if @beat % (steps_a_second / garden.steps_a_second) == 0 {
    @garden.grow(@ground, edit @water)
    @spores.shed(@garden, @water, edit @rng)
    seeds += @garden.runners(@water, edit @rng)
    if @rng.below(4) == 0 { seeds.push(spores.dormant(edit @rng)) }
  }

  for seed in seeds {
    invariant @garden.follows_from(old @garden, @ground, @water)

    @garden.sprout(seed, @ground, @water)
  }
}

// ## What can be done with the lid shut

pub fn Jar.pull_lid(edit self, toward: Vec2) {
  claim is_sealed_with(@water, old @water)

  @vessel.pull_lid(toward)
  @glass = Glass(@vessel)
  @ground.fit(@vessel)
  @drips.catch_overtaken(@vessel, @glass, edit @water)
  push_inside(@glass, @ground, edit @water)
}

// The lid pushes water ahead of it, and leaves none outside.
fn push_inside(glass: Glass, ground: Ground, edit water: Water) {
  proved require ground.reaches(glass)
  claim ground.encloses(water) and water.beads == old water.beads

  for cell in 0..cell_count {
    invariant every done in 0..cell {
      ground.fills[done] != :outside or (water.vapor[done] == 0 and water.soil[done] == 0)
    }

    if ground.fills[cell] == :outside and water.vapor[cell] + water.soil[cell] > 0 {
      inside = glass.panes[glass.nearest(grid.center(cell))].cell
      water.move_all(:vapor(cell), :vapor(inside))
      water.move_all(:soil(cell), :soil(inside))
    }
  }
}

// A tap on the glass shakes the dew into beads.
pub fn Jar.tap(edit self) {
  claim is_sealed_with(@water, old @water)

  for pane in 0..pane_count {
    if @water.dew[pane] > beads.heavy_dew / 5 and @rng.below(2) == 0 {
      @beads.gather(pane, edit @water)
    }
  }
}

// ## What opens the lid

pub fn Jar.set_lid(edit self, is_shut: Bool) {
  claim @water.is_shut == is_shut

  @water.set_lid(is_shut)
  if is_shut { (@to_pour, @mist) = (0, Mist {}) } else { @mist.will_seal = false }
}

pub fn Jar.add_grains(edit self, at: Vec2, grain: Fill) {
  claim if @vessel.contains(at) { not @water.is_shut } else { identical(self, old self) }

  if not @vessel.contains(at) { return }
  @set_lid(false)
  for cell in grid.cells_near(vec2(at.x, max(at.y, F32(@ground.brim + 2))), 3) {
    if @rng.below(3) == 0 { @ground.add_grain(cell, grain) }
  }
}

// Drops a stone of any size, or the smallest if that one won't fit. Returns false if neither does.
pub fn Jar.add_stone(edit self, at: Vec2) -> Bool {
  claim if result {
    @ground.stones.size == old @ground.stones.size + 1 and not @water.is_shut
  } else {
    identical(self, Jar { ..old self, rng: @rng })
  }

  if not @vessel.contains(at) { return false }
  radius = least_radius + F32(@rng.float()) * (most_radius - least_radius)
  if not (@ground.add_stone(at, radius) or @ground.add_stone(at, least_radius)) { return false }
  @set_lid(false)
  true
}

pub fn Jar.dig(edit self, at: Vec2) {
  claim if @vessel.contains(at) { not @water.is_shut } else { identical(self, old self) }

  if not @vessel.contains(at) { return }
  @set_lid(false)
  @ground.dig(at, 2.2)
}

// Lets go of a spore of each kind. Only those that land in the right moisture come up.
pub fn Jar.sow(edit self, at: Vec2) {
  claim if @vessel.contains(at) { not @water.is_shut } else { identical(self, old self) }

  if not @vessel.contains(at) { return }
  @set_lid(false)
  for kind in Species.all {
    @spores.scatter(kind, at + vec2(F32(@rng.normal()), F32(@rng.normal())), edit @rng)
  }
}
