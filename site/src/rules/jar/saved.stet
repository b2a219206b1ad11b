// The form that a jar is saved in, and what's checked when one is loaded.
part of jar

// All of a jar that can't be worked out again, apart from its luck.
pub data SavedJar {
  vessel: Vessel,
  fills: List<Fill> where it.size == cell_count,
  stones: List<Stone>,
  water: Water,
  heat: Heat,
  wind: Wind,
  beads: Beads,
  drips: Drips,
  garden: Garden,
  spores: Spores,
  to_pour: Size,
  mist: Mist = Mist {},
}

pub fn Jar.saved(self) -> SavedJar {
  claim result.fits_together()

  SavedJar {
    vessel: @vessel,
    fills: @ground.fills,
    stones: @ground.stones,
    water: @water,
    heat: @heat,
    wind: @wind,
    beads: @beads,
    drips: @drips,
    garden: @garden,
    spores: @spores,
    to_pour: @to_pour,
    mist: @mist,
  }
}

// The ground follows the vessel, and neither water nor a root is outside it.
pub spec fn SavedJar.fits_together(self) -> Bool {
  could_fill(@fills, @vessel)
    and (every cell, fill in @fills {
      fill != :outside or (@water.vapor[cell] == 0 and @water.soil[cell] == 0)
    })
    and every found in @garden.plants {
      if found is some(plant) {
        @fills[plant.root] != :outside and plant.root >= @vessel.brim() * columns
      }
    }
}

// What else is true of any jar that the page has made, besides its claims. The weather relies on
// it, and a text can say anything.
pub fn SavedJar.is_sound(self) -> Bool {
  if not @vessel.is_sound() { return false }
  @water.total <= @room_without_ground() - @to_pour - @mist.left
    and (@to_pour == 0 or not @water.is_shut)
    and @mist.is_sound(@water, @to_pour)
    and @stones.size <= cell_count
    and @stones.all(stone => stone.is_sound(@vessel))
    and @heat.is_sound()
    and @wind.is_sound()
    and @drips.is_sound(@vessel, @water)
    and @garden.is_sound(@water)
    and @spores.is_sound()
}

// This is more than `Jar.spare` allows, since it counts each cell under the brim as air. Soil
// that's added to a full jar takes up room that the water was given, and such a jar has to load
// too.
fn SavedJar.room_without_ground(self) -> Int {
  @fills[@vessel.brim() * columns..].count(fill => fill != :outside) * Fill.air.capacity
}

// Gives none for what isn't sound, or would break the claims of a jar.
pub fn Jar.restore(take saved: SavedJar) -> Jar? {
  claim if result is some(jar) { identical(jar.saved(), saved) }
  claim (result is not none) == (saved.is_sound() and saved.fits_together())

  if not saved.is_sound() { return none }
  SavedJar {
    vessel,
    fills,
    stones,
    water,
    heat,
    wind,
    beads,
    drips,
    garden,
    spores,
    to_pour,
    mist,
  } = take saved

  ground = try Ground.restore(vessel, fills, stones)
  for cell, fill in ground.fills {
    if fill == :outside and (water.vapor[cell] > 0 or water.soil[cell] > 0) { return none }
  }

  for found in garden.plants {
    plant = found else continue
    if ground.fills[plant.root] == :outside or plant.root < ground.brim * columns { return none }
  }

  Jar {
    glass: Glass(vessel),
    vessel,
    ground,
    water,
    heat,
    wind,
    beads,
    drips,
    garden,
    spores,
    to_pour,
    mist,
  }
}
