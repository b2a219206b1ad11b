// Turns the garden's plants into things to draw.
import shading { Rgb, Vec2, mix, random, rgb, vec2 }
import ../rules/grid { columns }
import ../rules/jar { Jar }
import ../rules/species { Species }
import ../rules/water { plot_count }

// One plant as it's seen. `growth`, `wilt` and `depth` are from 0 to 1, and a plant of depth 1
// stands at the back of the jar. `breeze` is the wind across it.
pub data Sprig { base: Vec2, look: i32, depth: F32, growth: F32, wilt: F32, breeze: F32 }

// Plants grow in small jumps, and `growths` follows them smoothly.
pub type Foliage { growths: List<F32> = List.filled(plot_count, F32(0)) }

pub fn Foliage.new() -> Foliage { Foliage {} }

pub fn Foliage.follow(edit self, jar: Jar) {
  for plot, plant in jar.garden.plants {
    growth = plant?.growth(jar.water.plants[plot]) else 0
    is_small_change = (growth - @growths[plot]).abs() < 0.1
    @growths[plot] = if is_small_change { mix(@growths[plot], growth, 0.08) } else { growth }
  }
}

// The plants of one kind, from back to front.
pub fn Foliage.sprigs(self, jar: Jar, kind: Species) -> List<Sprig> {
  var sprigs = List<Sprig>()
  for plot, found in jar.garden.plants {
    plant = found else continue
    if plant.kind != kind { continue }
    base = vec2(F32(plot) / 2 + 0.25, F32(plant.root / columns))
    sprigs.push(Sprig {
      base,
      look: i32(plant.look),
      depth: random(plant.look),
      growth: @growths[plot],
      wilt: F32(plant.wilt) / 100 * min((1 - @growths[plot]) * 3, 1),
      breeze: jar.wind.at(grid.cell_at(base - vec2(0, 4))).x,
    })
  }

  sprigs.sorted_by(sprig => (sprig.depth * -10_000).to_int_clamped())
}

// The plant's own nth random number, from 0 to 1.
pub fn Sprig.quirk(self, n: Int) -> F32 { random(Int(@look) * 31 + n + 1) }

// A plant browns as it wilts, and is in deeper shade toward the back.
pub fn Sprig.tinted(self, color: Rgb) -> Rgb {
  color.mix(rgb(0.26, 0.15, 0.04), @wilt * 0.85) * (1.1 - @depth * 0.7)
}
