// Small textures of what's in the jar, which shaders read smoothly from one cell to the next.
import gpu
import graphics { Frame, Texture }
import shading { Camera2d, Rgba, Vec2, abs, exp, rgba, transparent, vec2 }
import ../rules/beads { heavy_dew }
import ../rules/glass { Glass, wall_panes }
import ../rules/grid { Cell, cell_count, columns, rows }
import ../rules/jar { Jar }
import ../rules/vapor
import ../rules/water { pane_count }
import ./figures { line_distance }

pub const extent = vec2(F32(columns), F32(rows))
const whole_grid = Camera2d { top_left: Vec2.zero(), size: extent }

pub type Maps { outline: Texture, earth: Texture, air: Texture }

// Distances to the glass. `edge` is negative inside the jar.
pub data Outline { edge: F32, to_body: F32, to_lid: F32 }

// Each is from 0 to 1. `flood` is how much of the cell's height is under standing water.
pub data Earth { soil: F32, gravel: F32, wetness: F32, flood: F32 }

// `humidity` is 1 in saturated air, and `dew` is 1 where it's thick enough to bead.
pub data Air { degrees: F32, humidity: F32, dew: F32 }

pub fn Maps.outline_at(self, at: Vec2) -> Outline {
  texel = @outline.sample(at / extent)
  Outline { edge: texel.r, to_body: texel.g, to_lid: texel.b }
}

pub fn Maps.earth_at(self, at: Vec2) -> Earth {
  texel = @earth.sample(at / extent)
  Earth { soil: texel.r, gravel: texel.g, wetness: texel.b, flood: texel.a }
}

pub fn Maps.air_at(self, at: Vec2) -> Air {
  texel = @air.sample(at / extent)
  Air { degrees: texel.r, humidity: texel.g, dew: texel.b }
}

// The way out of the jar. Its length falls toward 0 where two walls are about equally near.
pub fn Maps.outward(self, at: Vec2) -> Vec2 {
  (right, down) = (vec2(1, 0), vec2(0, 1))
  vec2(
    @outline_at(at + right).edge - @outline_at(at - right).edge,
    @outline_at(at + down).edge - @outline_at(at - down).edge,
  ) / 2
}

fn trace_outline(edit frame: Frame, glass: Glass) -> Texture {
  corners = gpu.Buffer.of(glass.panes.map(pane => pane.at))
  frame.render_to_texture(columns * 4, rows * 4, transparent, (edit pass) => {
    pass.camera = whole_grid
    pass.fill_with_alpha(:replace, pixel => outline_texel(pixel.position_2d(), corners.items()))
  })
}

fn outline_texel(at: Vec2, corners: [Vec2]) -> Rgba {
  var to_body: F32 = 99, to_lid: F32 = 99, side: F32 = 1, from = corners[pane_count - 1]
  for k in 0..pane_count {
    to = corners[k]
    distance = line_distance(at, from, to)
    if wall_panes < k < pane_count - wall_panes {
      to_lid = min(to_lid, distance)
    } else {
      to_body = min(to_body, distance)
    }

    // A place is inside if a line from it crosses the glass an odd number of times.
    spans = (from.y < at.y) != (to.y < at.y)
    if spans and (to - from).cross(at - from) * (to.y - from.y) > 0 { side = -side }
    from = to
  }

  rgba(min(to_body, to_lid) * side, to_body, to_lid, 1)
}

data Reading { earth: Earth, degrees: F32, humidity: F32 }
data DewyPane { at: Vec2, dew: F32 }

pub fn Maps.new(edit frame: Frame, jar: Jar) -> Maps {
  cells = gpu.Buffer.of(List.filled_by(cell_count, cell => reading(jar, cell)))
  panes = gpu.Buffer.of(List.filled_by(pane_count, k => DewyPane {
    at: jar.glass.panes[k].at,
    dew: F32(jar.water.dew[k]) / heavy_dew,
  }))

  earth = frame.render_to_texture(columns, rows, transparent, (edit pass) => {
    pass.fill_with_alpha(:replace, pixel => earth_texel(pixel.position_2d(), cells.items()))
  })

  air = frame.render_to_texture(columns, rows, transparent, (edit pass) => {
    pass.fill_with_alpha(:replace, pixel => {
      cell = cells.items()[grid.cell_at(pixel.position_2d())]
      rgba(cell.degrees, cell.humidity, dew_near(pixel.position_2d(), panes.items()), 1)
    })
  })

  Maps { outline: trace_outline(edit frame, jar.glass), earth, air }
}

fn reading(jar: Jar, wanted: Cell) -> Reading {
  cell = stand_in(jar, wanted)
  (fill, liquid, degrees) = (jar.ground.fills[cell], jar.water.soil[cell], jar.heat.cells[cell])
  earth = Earth {
    soil: if fill == :soil { 1 } else { 0 },
    gravel: if fill == :gravel { 1 } else { 0 },
    wetness: share(liquid, fill.capacity),
    flood: if fill == :stone { 0 } else { share(liquid - fill.holds, fill.capacity - fill.holds) },
  }

  Reading { earth, degrees, humidity: F32(jar.water.vapor[cell]) / vapor.saturation(degrees) }
}

fn share(part: Int, whole: Int) -> F32 { (F32(part) / F32(max(whole, 1))).clamp(0, 1) }

// A cell that's just outside the glass copies one inside, so that soil reaches right up to a wall.
fn stand_in(jar: Jar, cell: Cell) -> Cell {
  (column, row) = (cell % columns, min(cell / columns, grid.floor_row - 1))
  for steps in 0..5 {
    inner =
      grid.cell(if column < grid.middle_column { column + steps } else { column - steps }, row)
    if jar.ground.fills[inner] != :outside { return inner }
  }

  cell
}

// The ground is blurred, which rounds off the steps between its cells.
fn earth_texel(at: Vec2, cells: [Reading]) -> Rgba {
  var soil: F32 = 0, gravel: F32 = 0, water: F32 = 0, flood: F32 = 0
  for k in 0..15 {
    offset = vec2(F32(k % 5 - 2), F32(k / 5 - 1))
    near = cells[grid.cell_at(at + offset)].earth
    weight = (3 - abs(offset.x)) * (3 - abs(offset.y) * 2) / 45
    soil += near.soil * weight
    gravel += near.gravel * weight
    water += near.wetness * near.soil * weight
    if k / 5 == 1 { flood = max(flood, near.flood * (1 - near.soil)) }
  }

  rgba(soil, gravel, water / max(soil, 0.001), flood)
}

// The glass curves round toward the viewer, so a pane's dew is seen for some way in from its edge.
fn dew_near(at: Vec2, panes: [DewyPane]) -> F32 {
  var dew: F32 = 0, weights: F32 = 0.12
  for pane in panes {
    weight = exp(-(pane.at - at).length() / 1.7)
    dew += pane.dew * weight
    weights += weight
  }

  dew / weights
}
