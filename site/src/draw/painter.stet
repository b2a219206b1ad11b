// Draws a frame, and keeps what lasts on the GPU from one frame to the next.
import browser
import gpu
import graphics { Frame, RenderPass }
import shading { black, transparent }
import ../world { World }
import ./backdrop
import ./furniture
import ./props { Prop }
import ./stage { Stage, develop }

pub type Painter { furniture: gpu.Buffer<Prop> }

pub fn Painter.new() -> Painter { Painter { furniture: gpu.Buffer.of(furniture.all) } }

pub fn Painter.draw(edit self, world: World, canvas: HTMLCanvasElement) {
  var frame = Frame(canvas)
  (width, height) = (frame.width, frame.height)
  stage = stage_of(world, height)
  room =
    frame.render_to_texture(width, height, transparent, (edit pass) => @draw_room(edit pass, stage))
  frame.render_to_screen(black, (edit pass) => pass.fill(pixel => {
    vignette = 1.1 - (pixel.uv - 0.5).length_squared() * 0.9
    develop(room.sample(pixel.uv).rgb() * vignette)
  }))
}

fn stage_of(world: World, height: Int) -> Stage {
  view = world.view()
  pixel = view.size.y / F32(height)

  // An F32 would lose its fractions of a second if it counted for days.
  time = F32(world.seconds.floor_mod(3600.0))
  Stage { view, pixel, blur: max(pixel, 0.3), time, hour: world.hour(), stance: world.stance }
}

fn Painter.draw_room(self, edit pass: RenderPass, stage: Stage) {
  pass.camera = stage.view
  pass.fill(pixel => backdrop.color_at(pixel.position_2d(), stage))
  pass.draw_quads(
    @furniture,
    :premultiplied,
    prop => prop.quad(),
    (pixel, prop) => prop.color_at(pixel.position_2d(), stage),
  )
}
