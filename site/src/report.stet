// What the page says about the world.
import fields
import ./collection { Collection, Name }
import ./rules/jar { Jar }
import ./rules/room
import ./rules/species { Species }
import ./rules/tally { Tally }
import ./world { World }

// `plants` has a count for each species. Only `jars` tells of those that aren't picked.
pub data Report {
  clock: Text,
  status: Text,
  water: Tally,
  glass: Text,
  plants: List<Int>,
  jars: List<Summary>,
}

pub data Summary { name: Text, water: Text, lid: Text, moss: Int, ferns: Int, mushrooms: Int }
pub Summary is fields.Fields

pub fn Report.new(world: World) -> Report {
  degrees = world.jar().heat.panes
  Report {
    clock: clock(world.seconds),
    status: status(world),
    water: Tally(world.jar().water),
    glass: "{(degrees.min() else 0).to_fixed(0)} to {(degrees.max() else 0).to_fixed(0)} °C",
    plants: Species.all.map(kind => world.jar().garden.count(kind)),
    jars: world.jars.names().map(name => summary(name, world.jars.named(name).jar)),
  }
}

fn summary(name: Name, jar: Jar) -> Summary {
  Summary {
    name: name.label,
    water: milliliters(Tally(jar.water).total),
    lid: if jar.water.is_shut { "Sealed" } else { "Open" },
    moss: jar.garden.count(:moss),
    ferns: jar.garden.count(:fern),
    mushrooms: jar.garden.count(:mushroom),
  }
}

fn clock(seconds: F64) -> Text {
  hours = (room.days_after(seconds) * 24.0).floor().to_int_clamped()
  "Day {hours / 24 + 1}, {(hours % 24).zero_pad(2)}:00"
}

// While a jar is being made, this says what it needs next.
fn status(world: World) -> Text {
  jar = world.jar()
  if not jar.ground.fills.has(:soil) { return "It needs soil." }
  if jar.to_pour > 0 { return "Pouring…" }
  if jar.mist.is_on() { return "Misting…" }
  if jar.water.total == 0 { return "It needs a measure of water." }
  if jar.water.is_shut { "Sealed. No water gets in or out." } else { "Open, and drying. Seal it." }
}

// What Undo would take back.
pub fn latest_change(jars: Collection) -> Text? {
  past = try jars.history.last()
  match past.effect {
    :added => "You've added {past.name.label}."
    :replaced(_) => "You've begun a new jar."
    :removed(_) => "You've removed {past.name.label}."
  }
}

pub fn milliliters(tenths: Int) -> Text { "{tenths / 10}.{tenths % 10} ml" }

expect clock(0.0) == "Day 1, 08:00" and clock(110.0) == "Day 2, 01:00"
expect milliliters(4_207) == "420.7 ml" and milliliters(3) == "0.3 ml"
