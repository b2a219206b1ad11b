// Draws a frame, and keeps what lasts on the GPU from one frame to the next. Every layer's color is
// premultiplied by its alpha.
import browser
import gpu
import graphics { Frame, RenderPass, Texture }
import shading { Camera2d, Quad, Rgba, Vec2, black, transparent }
import ../collection { Name }
import ../resident { Resident }
import ../rules/jar { Jar }
import ../rules/room { Stance }
import ../rules/vessel { lid_points }
import ../world { World }
import ./backdrop
import ./climate { Gust }
import ./dampness
import ./drops
import ./earth { Boulder }
import ./ferns { Frond }
import ./figures { cover }
import ./foliage { Foliage }
import ./furniture
import ./glazing { Rim }
import ./guides { Guide }
import ./maps { Maps, extent }
import ./mist { Puff }
import ./moss { Cushion }
import ./motes { Mote }
import ./mushrooms { Mushroom }
import ./props { Prop }
import ./stage { Stage, develop }

// `foliages` has an item for each name.
pub type Painter { furniture: gpu.Buffer<Prop>, foliages: List<Foliage> }

pub fn Painter.new() -> Painter {
  Painter { furniture: gpu.Buffer.of(furniture.all), foliages: Name.all.map(_ => Foliage()) }
}

pub fn Painter.draw(edit self, world: World, canvas: HTMLCanvasElement) {
  for name in world.jars.names() { @foliages[Int(name)].follow(world.jars.named(name).jar) }
  var frame = Frame(canvas)
  (width, height) = (frame.width, frame.height)
  stage = stage_of(world, world.carriage().stance(), height)
  seen = world.jars.back_to_front().filter(name => is_in_view(world.jars.named(name), stage.view))
  var maps = List<Maps>()
  for name in seen { maps.push(Maps(edit frame, world.jars.named(name).jar)) }
  room =
    frame.render_to_texture(width, height, transparent, (edit pass) => @draw_room(edit pass, stage))
  scene = frame.render_to_texture(width, height, transparent, (edit pass) => {
    pass.fill(pixel => room.sample(pixel.uv).rgb())
    for k, name in seen {
      resident = world.jars.named(name)
      own = stage_of(world, resident.carriage.stance(), height)
      draw_behind(edit pass, room, maps[k], own)
      pass.camera = own.jar_view()
      draw_contents(edit pass, resident.jar, @foliages[Int(name)], maps[k], own)
      if world.shows_climate { draw_climate(edit pass, resident.jar, maps[k], own) }
      draw_glass(edit pass, resident, maps[k], own)
    }

    // The old jar fades while a new one is being drawn.
    if not world.sketch.is_empty() {
      draw_around(edit pass, stage, at => room.sample(stage.on_screen(at)).rgb().opaque() * 0.92)
    }

    pass.camera = stage.view
    draw_each(edit pass, guides.in_world(world), Guide.quad, Guide.color_at)
  })

  frame.render_to_screen(black, (edit pass) => pass.fill(pixel => {
    vignette = 1.1 - (pixel.uv - 0.5).length_squared() * 0.9
    develop(scene.sample(pixel.uv).rgb() * vignette)
  }))
}

fn stage_of(world: World, stance: Stance, height: Int) -> Stage {
  // An F32 would lose its fractions of a second if it counted for days.
  time = F32(world.seconds.floor_mod(3600.0))
  Stage(world.view(), height, time, world.hour(), stance)
}

// A jar and its shadow are within this distance of its middle, across and down.
const reach: F32 = 44

fn middle_of(stance: Stance) -> Vec2 { stance.to_room(extent / 2) }

fn is_in_view(resident: Resident, view: Camera2d) -> Bool {
  away = (middle_of(resident.carriage.stance()) - view.top_left - view.size / 2).abs()
  away.x < view.size.x / 2 + reach and away.y < view.size.y / 2 + reach
}

fn Painter.draw_room(self, edit pass: RenderPass, stage: Stage) {
  pass.camera = stage.view
  pass.fill(pixel => backdrop.color_at(pixel.position_2d(), stage))
  pass.draw_quads(
    @furniture,
    :premultiplied,
    prop => prop.quad(),
    (pixel, prop) => prop.color_at(pixel.position_2d(), stage),
  )
}

fn draw_behind(edit pass: RenderPass, room: Texture, maps: Maps, stage: Stage) {
  draw_around(edit pass, stage, at => glazing.seen_through(room, at, maps, stage))
}

fn draw_contents(edit pass: RenderPass, jar: Jar, foliage: Foliage, maps: Maps, stage: Stage) {
  fronds = foliage.sprigs(jar, :fern).map(sprig => Frond(sprig, stage.time))
  stones = jar.ground.stones.map(stone => Boulder(stone))
  caps = foliage.sprigs(jar, :mushroom).map(sprig => Mushroom(sprig, stage))
  cushions = foliage.sprigs(jar, :moss).map(sprig => Cushion(sprig, stage.time))
  spores = jar.spores.all.map(spore => Mote(spore))

  draw_layer(edit pass, at => dampness.vapor_at(at, maps, stage))
  draw_inside(edit pass, maps, fronds, Frond.quad, (frond, at) => frond.color_at(at, stage))
  draw_inside(edit pass, maps, stones, Boulder.quad, (stone, at) => stone.color_at(at, stage))
  draw_inside(edit pass, maps, caps, Mushroom.quad, (cap, at) => cap.color_at(at, stage))
  draw_inside(edit pass, maps, mist.in_jar(jar), Puff.quad, (puff, at) => puff.color_at(at, stage))
  draw_layer(edit pass, at => earth.color_at(at, maps, stage))
  draw_inside(edit pass, maps, cushions, Cushion.quad, (cushion, at) => cushion.color_at(at, stage))
  draw_inside(edit pass, maps, spores, Mote.quad, Mote.color_at)
}

fn draw_climate(edit pass: RenderPass, jar: Jar, maps: Maps, stage: Stage) {
  middle = jar.heat.mean_of_air(jar.ground)
  draw_layer(edit pass, at => climate.color_at(at, middle, maps))
  draw_inside(edit pass, maps, climate.gusts(jar, stage.time), Gust.quad, Gust.color_at)
}

fn draw_glass(edit pass: RenderPass, resident: Resident, maps: Maps, stage: Stage) {
  vessel = resident.jar.vessel
  rim = Rim {
    left: vessel.lid_point(0),
    right: vessel.lid_point(lid_points - 1),
    lift: resident.lift,
  }

  draw_layer(edit pass, at => dampness.dew_at(at, maps, stage))
  draw_each(
    edit pass,
    drops.in_jar(resident.jar, resident.lift),
    drop => drop.quad(),
    (drop, at) => drop.color_at(at, stage),
  )
  draw_layer(edit pass, at => glazing.color_at(at, rim, maps, stage))
}

inline fn draw_each<T: Plain>(
  edit pass: RenderPass,
  items: [T],
  quad: pure fn(T) -> Quad,
  color: pure fn(T, Vec2) -> Rgba,
) {
  pass.draw_quads(
    gpu.Buffer.of(items),
    :premultiplied,
    item => quad(item),
    (pixel, item) => color(item, pixel.position_2d()),
  )
}

// Covers the jar and its shadow, in the room's units.
inline fn draw_around(edit pass: RenderPass, stage: Stage, color: pure fn(Vec2) -> Rgba) {
  pass.camera = stage.view
  draw_each(
    edit pass,
    [middle_of(stage.stance)],
    center => Quad.square(center, reach),
    (_, at) => color(at),
  )
}

// Covers the jar, and enough above it for a lifted lid.
inline fn draw_layer(edit pass: RenderPass, color: pure fn(Vec2) -> Rgba) {
  draw_each(edit pass, [extent / 2], center => Quad.square(center, center.x), (_, at) => color(at))
}

// Cuts each item off where it meets the glass.
inline fn draw_inside<T: Plain>(
  edit pass: RenderPass,
  maps: Maps,
  items: [T],
  quad: pure fn(T) -> Quad,
  color: pure fn(T, Vec2) -> Rgba,
) {
  draw_each(
    edit pass,
    items,
    quad,
    (item, at) => color(item, at) * cover(maps.outline_at(at).edge, 0.1),
  )
}
