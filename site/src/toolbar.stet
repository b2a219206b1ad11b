// The controls along the bottom of the window.
import icons { Drawing, Icon }
import ./comparison { Comparison }
import ./keeper
import ./rules/shapes { Shape }
import ./session
import ./tools { Tool }
import ./world { Command }

table icon_of(tool: Tool) -> Drawing {
  :hand   => icons.hand
  :lid    => icons.spline
  :glass  => icons.pencil
  :soil   => icons.mountain
  :gravel => icons.grip
  :stone  => icons.pentagon
  :dig    => icons.shovel
  :sow    => icons.sprout
}

pub view Toolbar() {
  live tool = keeper.world.tool
  live is_shut = keeper.world.jar().water.is_shut
  live shows_room = keeper.world.shows_room
  live shows_climate = keeper.world.shows_climate
  live is_fast = keeper.world.is_fast

  <footer class="toolbar">
    if @shows_room { <Comparison/> }
    <p class="hint">
      <span>
        if @shows_climate and @tool == :hand {
          "Blue air is cool, and orange is warm. Soil has the color of the plant that it suits."
        } else {
          {@tool.hint}
        }
      </span>
      if @tool == :glass {
        for shape in Shape.all {
          <button class="small" on.click={session.make(:new_vessel(shape.vessel()))}>
            {shape.label}
          </button>
        }
        <button class="small" on.click={session.make(:planted)}>"Planted"</button>
      }
    </p>
    <div class="trays">
      <div class="tray" role="group" aria-label="Tools">
        for choice in Tool.all {
          <Control
            label={choice.label}
            icon={icon_of(choice)}
            command={:choose(choice)}
            is_on={@tool == choice}
          />
        }
      </div>
      <div class="tray" role="group" aria-label="The jar">
        <Control label="Water" icon={icons.droplet} command={:pour}/>
        <Control label="Mist" icon={icons.spray_can} command={:mist}/>
        <Control
          label={if @is_shut { "Open" } else { "Seal" }}
          icon={if @is_shut { icons.lock_open } else { icons.lock }}
          command={:open_or_seal}
        />
        <Control label="Turn" icon={icons.arrow_left_right} command={:turn}/>
      </div>
      <div class="tray" role="group" aria-label="The view">
        <Control label="Room" icon={icons.armchair} command={:look_around} is_on={@shows_room}/>
        <Control
          label="Climate"
          icon={icons.thermometer}
          command={:show_climate}
          is_on={@shows_climate}
        />
        <Control label="Faster" icon={icons.fast_forward} command={:hurry} is_on={@is_fast}/>
      </div>
    </div>
  </footer>
}

view Control(label: Str, icon: Drawing, command: Command, is_on: Bool? = none) {
  <button class="ghost" aria-pressed={is_on} on.click={session.run(command)}>
    <Icon name={icon}/>
    <span>{label}</span>
  </button>
}
