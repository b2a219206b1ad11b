// The jar's label: where it stands, where its water is, and what grows in it.
import ./keeper
import ./report { milliliters }
import ./rules/room { Perch }
import ./rules/species { Species }
import ./session

pub view Label() {
  live water = session.latest.water
  live perch = keeper.world.carriage().landing().perch
  live is_carried = keeper.world.carriage().is_held()
  live is_open = not keeper.world.jar().water.is_shut

  <aside class="label" class.faded={@is_carried}>
    <header>
      <h1>"Weather in a Jar"</h1>
      <p class="conditions">"{session.latest.clock} · glass {session.latest.glass}"</p>
      <select aria-label="Place" value={@perch} on.change={session.run(:send_to(value))}>
        for choice in Perch.all {
          <option value={choice.name}>{choice.label}</option>
        }
      </select>
    </header>
    <div>
      <dl class="water">
        <Figure name="In the air" amount={milliliters(@water.air)}/>
        <Figure name="On the glass" amount={milliliters(@water.glass)}/>
        <Figure name="In the soil" amount={milliliters(@water.soil)}/>
        <Figure name="In plants" amount={milliliters(@water.plants)}/>
        <Figure name="All water" amount={milliliters(@water.total)}/>
      </dl>
      <p class="state" class.open={@is_open} role="status">{session.latest.status}</p>
    </div>
    <div class="census">
      for kind in Species.all {
        <p><span>{kind.label}</span><b>{session.latest.plants[Int(kind)]}</b></p>
        <div class="moisture" role="img" aria-label="{kind.driest} to {kind.wettest}% moisture">
          <span
            class="kind-{kind.name}"
            style.left="{kind.driest}%"
            style.right="{100 - kind.wettest}%"
          ></span>
        </div>
      }
      <p class="ends"><span>"dry soil"</span><span>"wet soil"</span></p>
    </div>
  </aside>
}

view Figure(name: Str, amount: Str) {
  <div><dt>{name}</dt><dd>{amount}</dd></div>
}
