// The picked jar's label: which it is, where it stands, where its water is, and what grows in it.
import ./keeper
import ./report { milliliters }
import ./rules/room { Perch }
import ./rules/species { Species }
import ./session

pub view Label() {
  live water = session.latest.water
  live is_carried = keeper.world.carriage().is_held()
  live is_open = not keeper.world.jar().water.is_shut

  <aside class="label" class.faded={@is_carried}>
    <header>
      <h1>"Weather in a Jar"</h1>
      <p class="conditions">"{session.latest.clock} · glass {session.latest.glass}"</p>
    </header>
    <Choices/>
    <div class="readings">
      <dl class="water">
        <Figure name="In the air" amount={milliliters(@water.air)}/>
        <Figure name="On the glass" amount={milliliters(@water.glass)}/>
        <Figure name="In the soil" amount={milliliters(@water.soil)}/>
        <Figure name="In plants" amount={milliliters(@water.plants)}/>
        <Figure name="All water" amount={milliliters(@water.total)}/>
      </dl>
      <p class="state" class.open={@is_open} role="status">{session.latest.status}</p>
    </div>
    <div class="census">
      for kind in Species.all {
        <p><span>{kind.label}</span><b>{session.latest.plants[Int(kind)]}</b></p>
        <div class="moisture" role="img" aria-label="{kind.driest} to {kind.wettest}% moisture">
          <span
            class="kind-{kind.name}"
            style.left="{kind.driest}%"
            style.right="{100 - kind.wettest}%"
          ></span>
        </div>
      }
      <p class="ends"><span>"dry soil"</span><span>"wet soil"</span></p>
    </div>
  </aside>
}

view Choices() {
  live names = keeper.world.jars.names()
  live picked = keeper.world.jars.picked
  live perch = keeper.world.carriage().landing().perch

  <div class="choices">
    <select aria-label="Jar" value={@picked} on.change={session.run(:pick(value))}>
      for name in @names {
        <option value={name.name}>{name.label}</option>
      }
    </select>
    <select aria-label="Place" value={@perch} on.change={session.run(:send_to(value))}>
      for choice in Perch.all {
        <option value={choice.name}>{choice.label}</option>
      }
    </select>
    <div role="group" aria-label="The room's jars">
      <button class="small" on.click={session.make(:new_jar)}>"New jar"</button>
      <button class="small" on.click={session.make(:duplicate)}>"Copy"</button>
      <button class="small" on.click={session.make(:remove)}>"Remove"</button>
    </div>
  </div>
}

view Figure(name: Str, amount: Str) {
  <div><dt>{name}</dt><dd>{amount}</dd></div>
}
