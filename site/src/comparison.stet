// What Room view says of all the jars at once.
import extra/data_table
import ./collection { Name }
import ./keeper
import ./session

const columns = [
  data_table.column("name", "Name", sortable: false),
  data_table.column("water", "All water", sortable: false, numeric: true),
  data_table.column("lid", "Lid", sortable: false),
  data_table.column("moss", "Moss", sortable: false, numeric: true),
  data_table.column("ferns", "Ferns", sortable: false, numeric: true),
  data_table.column("mushrooms", "Mushrooms", sortable: false, numeric: true),
]

pub view Comparison() {
  live picked = keeper.world.jars.picked
  live table = data_table.table(session.latest.jars, jar => jar.name, columns)

  <data_table.Table table={@table} label="The jars compared" cards={false} class="comparison">
    view cell(jar, field) {
      <span aria-current={field == "name" and jar.name == @picked.label}>
        {@table.cell_text(jar, field)}
      </span>
    }
  </data_table.Table>
}

// Each jar's name is under its foot, wherever that is.
pub view NameTags() {
  live names = keeper.world.jars.names()

  for name in @names { <NameTag name={name}/> }
}

view NameTag(name: Name) {
  live foot = keeper.world.foot_in_window(name)
  live is_picked = keeper.world.jars.picked == name

  at = @foot else return

  <span
    class="name-tag"
    class.picked={@is_picked}
    aria-hidden="true"
    style.left="{at.x * 100}%"
    style.top="{at.y * 100}%"
  >
    {name.label}
  </span>
}
