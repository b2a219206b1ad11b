// The page: a canvas that fills the window, with the controls laid over it.
import browser
import widgets/toasts
import ./comparison { NameTags }
import ./keeper
import ./label { Label }
import ./session
import ./toolbar { Toolbar }
import ./world { World }

// No handler or task makes a second world, and apart from loading the saved room, none adds,
// removes or replaces a jar without offering Undo.
claim never uses World.new except [keeper.first_world]
claim never uses World.load except [keeper.load]
claim never uses World.make except [keeper.make_with_undo]
claim never uses World.undo except [keeper.make_with_undo]
claim never uses World.forget_history except [keeper.make_with_undo]

view Page() {
  live tool = keeper.world.tool
  live shows_room = keeper.world.shows_room

  <main class="dark" class.shows-room={@shows_room}>
    <canvas
      role="application"
      tabindex="0"
      aria-describedby="keys"
      aria-label="Planted glass jars in a room. Dew gathers on the glass, and drips on moss, ferns and mushrooms."
      class="using-{@tool.name}"
      on.mount={session.attach(element)}
      on.pointerdown={session.press(event)}
      on.pointermove={session.drag(event)}
      on.pointerup={session.release(event)}
      on.pointercancel={session.cancel(event)}
      on.keydown={session.key_down(event)}
      on.keyup={session.key_up(event)}
      on.blur={session.lose_focus()}
    ></canvas>
    <div class="aim" style.left="{session.aim.x * 100}%" style.top="{session.aim.y * 100}%">
      <span id="keys">"Arrow keys move. Hold Space to press."</span>
    </div>
    if session.has_gpu == false {
      <p class="apology">"This page needs WebGPU."</p>
    } else {
      if @shows_room { <NameTags/> }
      <Label/>
      <Toolbar/>
    }
    <toasts.ToastList/>
  </main>
}
