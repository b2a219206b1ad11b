// A terrarium, and what's always true of one. Its parts in jar/ have all that happens to it, and
// the claims here cover their methods too.
import random
import shading { Vec2, vec2 }
import ./beads { Beads }
import ./drips { Drips }
import ./fates
import ./garden { Garden }
import ./glass { Glass }
import ./grid { cell_count, columns }
import ./ground { Fill, Ground, Stone, could_fill, least_radius, most_radius }
import ./heat { Heat }
import ./room { Hour, Stance }
import ./seepage
import ./species { Species }
import ./spores { Spores }
import ./vapor
import ./vessel { Vessel, lid_points }
import ./water { Water, pane_count, units_per_ml }
import ./wind { Wind }

part jar/saved, jar/tools, jar/watering, jar/weather

pub const steps_a_second = 60

// `to_pour` is the part of a measure that hasn't gone in yet.
pub type Jar {
  pub readonly vessel: Vessel,
  pub readonly glass: Glass,
  pub readonly ground: Ground,
  pub readonly water: Water,
  pub readonly heat: Heat = Heat(),
  pub readonly wind: Wind = Wind(),
  pub readonly beads: Beads = Beads(),
  pub readonly drips: Drips = Drips(),
  pub readonly garden: Garden,
  pub readonly spores: Spores = Spores(),
  pub readonly to_pour: Size = 0,
  pub readonly mist: Mist = Mist {},
  rng: random.Rng = random.new(1),
  beat: Int = 0,
}
  // Whatever is done to a jar, open or shut, none of its water is left outside the glass.
  claim @ground.fits(@vessel) and @ground.encloses(@water)
  claim @glass.lines(@vessel) and @ground.reaches(@glass)
  claim @garden.is_rooted_in(@ground)
  claim (@to_pour == 0 or not @water.is_shut) and @mist.is_sound(@water, @to_pour)
  // These cover any tool that's added later too. Only the weather sheds spores in a shut jar.
  claim every pub method { @respects_lid(old self) }
  claim every pub method except [step] { not @mist.will_seal or @has_contents_of(old self) }
  claim every pub method { @garden.follows_from(old @garden, @ground, @water) }
  claim every pub method except [step] { not @water.is_shut or identical(@spores, old @spores) }
  // No tool cuts a mist short.
  claim every pub method except [step, set_lid, add_mist] { @mist.left == old @mist.left }
  // No tool knocks a bead off the glass.
  claim every pub method except [step] {
    every pane in 0..pane_count { @water.beads[pane] >= (old @water).beads[pane] }
  }

// This holds of every jar, and goes by the vessel's own shape, whatever the cells are marked as.
pub proof fn has_no_water_outside(jar: Jar, cell: grid.Cell) {
  claim jar.vessel.contains(grid.center(cell)) or jar.water.vapor[cell] + jar.water.soil[cell] == 0
}

// Unless the lid is left open, nothing has gone in or come out: no water, grain or stone.
pub spec fn Jar.respects_lid(self, before: Jar) -> Bool {
  not @water.is_shut or @has_contents_of(before)
}

pub spec fn Jar.has_contents_of(self, before: Jar) -> Bool {
  parts_added_up(@water) == parts_added_up(before.water) and @ground.has_contents_of(before.ground)
}

// If the lid was shut, it still is, and the four parts of the water add up to what they did.
pub spec fn is_sealed_with(now: Water, before: Water) -> Bool {
  if before.is_shut {
    now.is_shut and parts_added_up(now) == parts_added_up(before)
  } else {
    true
  }
}

spec fn parts_added_up(water: Water) -> Int {
  opaque

  claim result == water.total

  (in_air, on_glass) = (water.vapor.sum() + water.drips.sum(), water.dew.sum() + water.beads.sum())
  in_air + on_glass + water.soil.sum() + water.plants.sum()
}

pub fn Jar.new(
  take vessel: Vessel,
  take ground: Ground,
  take water: Water,
  take garden: Garden,
) -> Jar {
  proved require ground.fits(vessel) and ground.encloses(water)
  proved require garden.follows_from(Garden(), ground, water)

  Jar { glass: Glass(vessel), vessel, ground, water, garden }
}

pub fn Jar.empty(vessel: Vessel) -> Jar { Jar(vessel, Ground(vessel), Water(), Garden()) }
