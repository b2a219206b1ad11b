import random
import shading { vec2 }
import ./draw/drops
import ./draw/foliage { Foliage }
import ./report { Report }
import ./rules/grid
import ./rules/helpers { expect_same_jar }
import ./rules/species { Species }
import ./tools { Tool }
import ./world { World, hold, text_of, with_copies }

const in_the_air = vec2(26.4, 29.5)

// The first jar, with drips, mist, splashes, spores and a stone in its air.
fn busy_text() -> Text {
  var world = World()
  expect world.run(:pour)
  hold(edit world, :sow, in_the_air, 90)
  expect world.run(:mist)
  hold(edit world, :stone, in_the_air, 2)
  text_of(world)
}

// Replaces the first number or word after `from`.
fn with_value(text: Str, from: Int, value: Str) -> Text {
  var start = from
  while text[start] is '[' | '{' or (text[start] == '"' and is_name_at(text, start)) {
    start += if text[start] == '"' { (text[start..].find(':') else 0) + 1 } else { 1 }
  }

  end = start + (text[start..].find_in(ends) else 0)
  "{text[..start]}{value}{text[end..]}"
}

const ends = ascii_set(",]}")

fn is_name_at(text: Str, start: Int) -> Bool {
  (text[start..].find(':') else text.size) < (text[start..].find_in(ends) else 0)
}

// Where the value of the last of these names starts, each being looked for after the one before.
fn place_of(text: Str, names: Str) -> Int {
  var at = 0
  for name in names.words() {
    at += (text[at..].find_bytes("\"{name}\":") else panic("no such name")) + name.size + 3
  }

  at
}

fn expect_to_be_refused(text: Str) {
  var world = World()
  expect not world.load(text) and world.to_text() == World().to_text()
}

test "a text that's empty, cut short or something else is refused" {
  text = busy_text()
  for other in ["", "null", "\{}", "[1]", text[..text.size / 2], text[text.size / 2..]] {
    expect_to_be_refused(other)
  }
}

test "a jar with water outside its glass is refused, even if its total adds up" {
  text = text_of(World())
  total = World().jar().water.total
  for part in ["vapor", "soil", "drips"] {
    spilled = with_value(text, place_of(text, "water {part}"), "500")
    expect_to_be_refused(with_value(spilled, place_of(spilled, "total"), "{total + 500}"))
  }

  // The same edit is harmless on the glass.
  with_dew = with_value(text, place_of(text, "dew"), "500")
  var world = World()
  expect world.load(with_value(with_dew, place_of(with_dew, "total"), "{total + 500}"))
}

test "a room is refused if two jars share a place, or the picked one isn't there" {
  var world = with_copies(1)
  text = text_of(world)
  desk = `"spot":{"x":275,"y":184}`
  expect world.load(text.replace(desk, `"spot":{"x":390,"y":92}`))
  expect world.carriage().place.perch == :shelf

  for edited in [
    text.replace(desk, `"spot":{"x":172,"y":162}`),
    text.replace(desk, `"spot":{"x":50,"y":162}`),
    text.replace("jar_2", "jar_3"),
    text.replace("jar_2", "jar_5"),
    text.replace("null,null],\"picked", "null],\"picked"),
    text.replace("null,null],\"picked", "null,null,null],\"picked"),
    `{"stet_version":2,"slots":[null,null,null,null],"picked":"jar_1","seconds":0}`,
  ] {
    _ = json.parse(edited)
    expect_to_be_refused(edited)
  }
}

test "a room is refused if a jar that isn't picked breaks a rule" {
  text = text_of(with_copies(1))
  expect_to_be_refused(with_value(text, place_of(text, "rim"), "53"))
  expect_to_be_refused(with_value(text, place_of(text, "root"), "0"))
}

test "a save from when the room had one jar opens as Jar 1, with nothing lost" {
  var before = World(), world = World()
  expect before.load(busy_text())
  jar = json.parse(text_of(before)).at("slots").item(0).at("jar").json()
  rest = `"spot":{"x":410,"y":214},"is_turned":true,"seconds":345.5`
  expect world.load("\{\"jar\":{jar},{rest}}")
  expect world.jars.names() == [:jar_1] and world.jars.picked == :jar_1 and world.seconds == 345.5
  expect world.carriage().place == Place.usual(:chest) and world.carriage().is_turned
  expect_same_jar(world.jar(), before.jar())
}

test "a save from before there was mist opens with nothing lost" {
  var before = World(), world = World()
  expect before.run(:pour)
  hold(edit before, :sow, in_the_air, 90)
  text = text_of(before)
    .replace(`,"mist":{"left":0,"steps":0,"will_seal":false}`, "")
    .replace(`,"is_mist":false`, "")
  expect not text.contains("mist") and world.load(text)
  expect_same_jar(world.jar(), before.jar())
}

test "a sealed jar that still has mist to go in is refused" {
  var world = World()
  expect world.run(:open_or_seal) and world.run(:mist)
  text = text_of(world)
  expect_to_be_refused(with_value(text, place_of(text, "is_shut"), "true"))
}

test "a jar that breaks any other rule is refused" {
  text = busy_text()
  for (names, value) in [
    ("rim", "53"),
    ("left", "31"),
    ("right", "\"NaN\""),
    ("lid", "-9"),
    ("lid", "3"),
    ("fills", "\"air\""),
    ("fills", "\"soil\""),
    ("stones x", "2"),
    ("stones y", "3"),
    ("stones y", "60"),
    ("radius", "1e9"),
    ("total", "1"),
    ("is_shut", "true"),
    ("cells", "1e30"),
    ("panes", "\"NaN\""),
    ("stream", "\"Infinity\""),
    ("progress", "1000"),
    ("latest", "256"),
    ("splashes age", "-1"),
    ("root", "0"),
    ("look", "4000000000"),
    ("wilt", "101"),
    ("spores age", "9223372036854775807"),
    ("to_pour", "900000000"),
    ("mist left", "900000000"),
    ("mist steps", "0"),
    ("mist steps", "41"),
    ("will_seal", "true"),
    ("spot y", "30"),
    ("seconds", "-1"),
  ] {
    edited = with_value(text, place_of(text, names), value)
    _ = json.parse(edited)
    expect_to_be_refused(edited)
  }
}

const odd_values: List<Text> = [
  "0",
  "-1",
  "1",
  "7",
  "30",
  "99",
  "3000",
  "0.5",
  "-7.5",
  "50000000",
  "9223372036854775807",
  "-9223372036854775808",
  "3e38",
  "-3e38",
  "\"NaN\"",
  "\"Infinity\"",
  "\"air\"",
  "\"stone\"",
  "\"fern\"",
  "true",
  "false",
  "null",
]

// Each name is as likely as any other, and so is each item of a list of numbers.
fn any_place(text: Str, edit rng: random.Rng) -> Int {
  var places = Map<Text, List<Int>>(), at = 0
  for before in text.split(':') {
    at += before.size + 1
    if at > text.size { break }
    name = before[..before.size - 1].cut_last('"').1 else panic("a name is in quotes")
    places.get_or_insert(name, []).push(at)
  }

  start = rng.choice(rng.choice(places.values()) else []) else panic("there are names")
  if text[start] != '[' or text[start + 1] == '{' { return start }
  within = start + rng.below(text[start..].find(']') else 1)
  start + (text[start..within].find_last(',') else 0) + 1
}

// Does what the page would with the world, short of the GPU.
fn play(edit world: World) {
  for tool in [Tool.hand, :lid, :stone, :soil, :dig, :sow] {
    hold(edit world, tool, in_the_air, 11)
    _ = Report(world)
    expect drops.in_jar(world.jar(), world.lift()).all(drop => drop.at.is_finite())
    for kind in Species.all { _ = Foliage().sprigs(world.jar(), kind) }
  }

  _ = world.run(:pour)
  _ = world.run(:mist)
}

test "however a text is edited, it's either refused or gives a jar that goes on as any would" (
  seed: u64,
) {
  set_time_limit(300s)
  var rng = random.new(seed)
  text = busy_text()
  for _ in 0..20 {
    var world = World()
    value = rng.choice(odd_values) else panic("there are values")
    if not world.load(with_value(text, any_place(text, edit rng), value)) { continue }
    play(edit world)
    for cell in 0..grid.cell_count {
      is_dry = world.jar().water.vapor[cell] + world.jar().water.soil[cell] == 0
      expect is_dry or world.jar().vessel.contains(grid.center(cell))
    }

    expect world.jar().heat.cells.all(degrees => degrees.is_finite())
  }
}
