// The weather's whole round.
part of jar

// What the eye follows moves at every step, and the slower work takes turns. `lift` is how far
// the lid is raised.
pub fn Jar.step(edit self, stance: Stance, hour: Hour, lift: F32 = 0) {
  claim is_sealed_with(@water, old @water)
  claim @water.is_shut == old @water.is_shut

  // No more goes in than was asked for, and a jar that was sealed keeps all of its mist.
  claim @promised() <= (old self).promised()
  claim if old @mist.will_seal { @promised() == (old self).promised() }
  claim @mist.will_seal == old @mist.will_seal and @mist.is_further_on(old @mist)

  // No other part of the weather takes a bead off the glass, or holds it back.
  claim every start in fates.starts(old @beads, old @glass, old @ground, old @water) {
    start.has_crept(@beads, @water)
  }

  @beat = (@beat + 1) % steps_a_second
  @beads.step(@glass, @ground, edit @water, edit @drips, edit @rng, lift)
  @drips.step(@glass, @ground, edit @water)
  if @beat % 2 == 0 { @ground.settle(edit @water, edit @rng) } else { @move_vapor() }
  match @beat % 4 {
    0 => @heat.step(@glass, @ground, @wind, stance, hour)
    1 => @wind.step(@ground, @heat.cells)
    2 => seepage.step(@ground, edit @water)
    else => {}
  }

  if @beat == 0 { vapor.clear_gaps(@glass, @ground, edit @water) }
  if not @water.is_shut {
    @sprinkle()
    @spray()

    // A lid that's only open for a mist lets nothing out, or the jar would gain less than 10 ml.
    if not @mist.will_seal {
      vapor.vent(@glass, edit @water)
      seepage.go_round_lid(@vessel.rim, @glass, @ground, edit @water)
      seepage.spill(@vessel.rim, @glass, @ground, edit @water)
    }
  }

  // Plants come last, so that a new one is judged by the moisture that the step leaves.
  @tend_garden()
}

fn Jar.move_vapor(edit self) {
  claim @water.beads == old @water.beads

  vapor.evaporate(@ground, @heat, edit @water)
  vapor.drift(@ground, @wind, edit @water)
  vapor.condense(@glass, @ground, @heat, edit @water)
}

fn Jar.tend_garden(edit self) {
  claim @water.beads == old @water.beads
  claim @garden.follows_from(old @garden, @ground, @water)

  var seeds = @spores.drift(@ground, @wind, edit @rng)
  if @beat % (steps_a_second / garden.ticks_a_second) == 0 {
    @garden.grow(@ground, edit @water)
    @spores.shed(@garden, @water, edit @rng)
    seeds += @garden.runners(@water, edit @rng)
    if @rng.below(4) == 0 { seeds.push(spores.dormant(edit @rng)) }
  }

  for seed in seeds {
    invariant @garden.follows_from(old @garden, @ground, @water)

    @garden.sprout(seed, @ground, @water)
  }
}
