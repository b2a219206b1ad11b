// Water and Mist: when they're refused, how they start, and how they go in.
part of jar

const poured_drip = 60_000

// A mist is one of these, and a measure is several.
const spoon = 10 * units_per_ml

const mist_steps = 40

// This is about as fast as a measure pours. Much more would heap up, and spill from an open jar.
const heaviest_puff = 125_000

// `left` has yet to go in, and does so over this many `steps`. `will_seal` is true while the lid
// is only open for the mist.
pub data Mist {
  left: Size = 0,
  steps: Int where 0 <= it <= mist_steps = 0,
  will_seal: Bool = false,
}

pub fn Mist.is_on(self) -> Bool { @left > 0 or @will_seal }

// In an open jar, more than five presses at once have to wait their turn.
pub fn Mist.is_backed_up(self) -> Bool { not @will_seal and @left > @steps * heaviest_puff }

fn Mist.is_sound(self, water: Water, to_pour: Size) -> Bool {
  (@left == 0 or @steps > 0)
    and not (@is_on() and water.is_shut)
    and not (@will_seal and to_pour > 0)
}

// It has all gone in, or it has fewer steps to go than it had. One that was backed up may have had
// to wait.
pub spec fn Mist.is_further_on(self, before: Mist) -> Bool {
  if before.is_backed_up() {
    @left <= before.left
  } else {
    @left == 0 or (@left <= before.left and @steps < before.steps and not @is_backed_up())
  }
}

// The lid is shut, or only open for a mist.
pub spec fn Jar.counts_as_sealed(self) -> Bool { @water.is_shut or @mist.will_seal }

// ## How full it is

// The water that it has, and all that has yet to go in.
pub spec fn Jar.promised(self) -> Int { @water.total + @to_pour + @mist.left }

// How much liquid the cells under the brim can hold, with the ground that they have now.
spec fn Jar.under_brim(self) -> Int {
  @ground.fills[@ground.brim * columns..].sum(fill => fill.capacity)
}

// How much more would fit under the brim, once all that's on its way has gone in.
fn Jar.spare(self) -> Int {
  space = @ground.fills[@ground.brim * columns..].sum(fill => fill.capacity)
  space - @water.total - @to_pour - @mist.left
}

// How much liquid is in the row of cells that's just over the brim, and how much would fill it.
fn Jar.standing_water(self) -> (Int, Int) {
  (from, to) = ((@ground.brim - 1) * columns, @ground.brim * columns)
  (@water.soil[from..to].sum(), @ground.fills[from..to].sum(fill => fill.capacity))
}

// Water stands at the brim. Under a quarter of a cell of it is only a splash.
fn Jar.is_brimming(self) -> Bool {
  claim not result or any cell in 0..@ground.brim * columns { @water.soil[cell] > 0 }

  (liquid, room) = @standing_water()
  liquid > room / 4
}

// It's within 10 ml of all that would fit under the brim, or water stands there.
spec fn Jar.is_full(self) -> Bool { @promised() > @under_brim() - 1_000_000 or @is_brimming() }

// ## A press

fn Jar.must_refuse(self) -> Bool { @spare() < spoon or @is_brimming() }

// Starts pouring enough to dampen the ground and the air, or as much of that as there's room for.
// Returns false if the jar is full.
pub fn Jar.add_measure(edit self) -> Bool {
  claim if result { not @water.is_shut } else { identical(self, old self) }

  // It never gives the jar more than would fit under the brim.
  claim result == not (old self).is_full()
  claim not result or @promised() <= (old self).under_brim()

  // Any mist goes on, and the lid stays open after it.
  claim not result or (@mist.left == old @mist.left and not @mist.will_seal)

  if @must_refuse() { return false }
  thirst = @ground.fills.sum(fill => if fill == :air { 6000 } else { fill.holds * 3 / 5 })
  spoons = min(thirst.ceil_div(spoon), @spare() / spoon)
  @set_lid(false)
  @to_pour += spoons * spoon
  true
}

// Starts a mist of 10 ml, which takes along the rest of any earlier one. Returns false if the jar
// is full.
pub fn Jar.add_mist(edit self) -> Bool {
  claim result == not (old self).is_full()
  claim if result { @is_misted_from(old self) } else { identical(self, old self) }
  claim not result or @promised() <= (old self).under_brim()

  if @must_refuse() { return false }
  will_seal = @water.is_shut or @mist.will_seal
  @water.set_lid(false)
  @mist = Mist { left: @mist.left + spoon, steps: mist_steps, will_seal }
  true
}

// There's 10 ml more on its way, and the lid is to end up as it would have.
pub spec fn Jar.is_misted_from(self, before: Jar) -> Bool {
  @mist.left == before.mist.left + 1_000_000
    and @promised() == before.promised() + 1_000_000
    and @mist.will_seal == before.counts_as_sealed()
    and (@mist.left > 5_000_000 or not @mist.is_backed_up())
}

// ## Going in, a step at a time

// Water at the brim is only topped up to half a cell, counting the drips that are on their way. So
// a shower goes on just as fast as that soaks in, and the jar is brimming until it's over.
fn Jar.must_wait(self) -> Bool {
  claim not result or @is_brimming()

  (liquid, room) = @standing_water()
  @is_brimming() and liquid + @water.drips.sum() > room / 2
}

// A measure goes in as a shower across the mouth.
fn Jar.sprinkle(edit self) {
  proved require not @water.is_shut
  claim @water.beads == old @water.beads
  claim @water.total + @to_pour == old @water.total + old @to_pour
  claim (@to_pour < old @to_pour) == (old @to_pour > 0 and not (old self).must_wait())

  if @to_pour == 0 or @must_wait() { return }
  for _ in 0..2 {
    if @to_pour == 0 { return }
    from = anywhere_in_mouth(@vessel, edit @rng)
    amount = min(@to_pour, poured_drip)
    @water.pour(:drip(@drips.launch(from)), amount)
    @to_pour -= amount
  }
}

// So does a mist. It's one puff at each step, however much there is, so that there are enough
// drips for it and a measure together.
fn Jar.spray(edit self) {
  proved require not @water.is_shut
  claim @water.beads == old @water.beads
  claim @water.total + @mist.left == old @water.total + old @mist.left
  claim @mist.is_further_on(old @mist)
  claim if old @mist.is_backed_up() { (@mist.left == old @mist.left) == (old self).must_wait() }

  if @mist.left == 0 or (@mist.is_backed_up() and @must_wait()) { return }
  (amount, steps) = if @mist.is_backed_up() {
    (heaviest_puff, @mist.steps)
  } else {
    (@mist.left / @mist.steps, @mist.steps - 1)
  }

  @water.pour(:drip(@drips.puff(anywhere_in_mouth(@vessel, edit @rng))), amount)
  @mist = Mist { ..@mist, left: @mist.left - amount, steps }
}

fn anywhere_in_mouth(vessel: Vessel, edit rng: random.Rng) -> Vec2 {
  vessel.lid_point(2 + rng.below(lid_points - 4)) + vec2(F32(rng.float()) - 0.5, 1)
}

// It's no part of `step`, so that water never goes in during a call that leaves the lid shut.
pub fn Jar.seal_after_mist(edit self) {
  if @mist.will_seal and @mist.left == 0 { @set_lid(true) }
}

// The lid is shut, or was only open for a mist that has now all gone in.
pub spec fn Jar.is_to_be_shut(self) -> Bool {
  @water.is_shut or (@mist.will_seal and @mist.left == 0)
}
