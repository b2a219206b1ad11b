// What the page tests share: the page's words, ways to act on it, and ways to read it back.
import json
import shading { Vec2, vec2 }
import test_tabs { BrowserTab, becomes_true, css, open_blank_tab, role, wait }
import ../app  // Without this, `stet test` lists the modules that only a tab runs as untested.

// What the label says of a jar.
pub const sealed = "Sealed. No water gets in or out."
pub const drying = "Open, and drying. Seal it."
pub const needs_soil = "It needs soil."
pub const pouring = "Pouring…"
pub const misting = "Misting…"

// What the toasts say.
pub const too_full = "The jar can't hold any more."
pub const no_place = "There's no free place for another jar."
pub const unreadable = "Your saved jar couldn't be read."
pub const cannot_save = "This jar can't be saved."

// The water in the jar of a first visit, in tenths of a milliliter.
pub const first_total = 3748

// ## The tab

// From close up, this window has seven pixels to a cell.
pub fn open_jar() -> BrowserTab {
  tab = open_blank_tab()
  tab.add_gpu()
  tab.resize(840, 490)
  tab.set_gpu_drawing(false)
  tab.visit("/")
  wait(100ms)
  tab
}

pub fn with_copies(count: Int) -> BrowserTab {
  tab = open_jar()
  for _ in 0..count { tab.click("Copy") }
  tab
}

pub fn reload(tab: BrowserTab) {
  tab.reload()
  wait(100ms)
}

// Time passes quickly in a hidden tab, since it has no frames.
pub fn hide_for(tab: BrowserTab, time: Duration) {
  tab.hide()
  wait(time)
}

// ## The pointer and the keyboard

// The pixel that shows a place in the jar from close up. The label moves the jar 44 pixels left.
pub fn in_jar(x: F32, y: F32) -> Vec2 { vec2(28 + x, 2 + y) * 7 - vec2(44, 0) }

// The pixel that shows a place in the room from afar, when its perches fit beside the label.
pub fn in_room(x: F32, y: F32) -> Vec2 { vec2(x - 14, y + 26) * 600 / 434 }

pub fn point(tab: BrowserTab, pixel: Vec2) {
  tab.point_at(css("canvas"), F64(pixel.x), F64(pixel.y))
}

// Presses at the first pixel, and stops at each for a while.
pub fn stroke(tab: BrowserTab, pixels: [Vec2], pause: Duration) {
  for k, pixel in pixels {
    point(tab, pixel)
    if k == 0 { tab.pointer_down() }
    wait(pause)
  }

  tab.pointer_up()
}

// Draws a U, and lets something else happen halfway through.
pub fn draw_vessel(tab: BrowserTab, meanwhile: fn()) {
  tab.click("Glass")
  point(tab, in_jar(14, 20))
  tab.pointer_down()
  point(tab, in_jar(14, 45))
  meanwhile()
  point(tab, in_jar(50, 45))
  point(tab, in_jar(50, 20))
  tab.pointer_up()
  wait(300ms)
}

pub type Meddling = tap | swipe | get_canceled

pub fn meddle(tab: BrowserTab, how: Meddling) {
  tab.finger_down(css("canvas"), 500.0, 300.0)
  if how == :swipe { tab.finger_move(css("canvas"), 580.0, 20.0) }
  if how == :get_canceled { tab.cancel_touch() } else { tab.finger_up() }
}

pub fn press_times(tab: BrowserTab, key: Str, times: Int) {
  for _ in 0..times { tab.press(key) }
}

// The picture comes just before the label's first menu.
pub fn tab_to_picture(tab: BrowserTab) { tab.press_in(jar_list, "shift+tab") }

// ## The controls

pub const jar_list = css("select[aria-label=Jar]")

pub fn begin(tab: BrowserTab, shape: Str) {
  tab.click("Glass")
  tab.click(role(:button, shape))
}

pub fn look_around(tab: BrowserTab) {
  tab.click("Room")
  wait(700ms)
}

// It's much quicker `out_of_sight`, in a hidden tab, but then no time passes for the jars.
pub fn let_undo_lapse(tab: BrowserTab, out_of_sight: Bool = false) {
  expect tab.is_visible("Undo")
  if out_of_sight {
    hide_for(tab, 11s)
    tab.show()
  } else {
    _ = becomes_true(11s, () => not tab.is_visible("Undo"))
  }

  expect not tab.is_visible("Undo")
}

// Gives the jar a measure by the stove, turned, and seals it. Returns its total.
pub fn water_and_seal(tab: BrowserTab) -> Int {
  tab.type("Place", "By the stove")
  tab.click("Turn")
  tab.click("Water")
  wait(6s)
  expect tab.is_visible(drying)
  tab.click("Seal")
  wait(250ms)
  expect total_shown(tab) > 7000
  total_shown(tab)
}

// ## What the page shows

// The label's five figures, in tenths of a milliliter.
pub fn water_shown(tab: BrowserTab) -> List<Int> {
  tab.texts(css(".water dd")).map(text => text.replace(".", "").replace(" ml", "").to_int() else -1)
}

pub fn total_shown(tab: BrowserTab) -> Int { water_shown(tab)[4] }

pub fn plants_shown(tab: BrowserTab) -> List<Int> {
  tab.texts(css(".census b")).map(text => text.to_int() else -1)
}

// A jar as the label gives it. `name` and `place` are the values of its two lists.
pub data ShownJar { name: Text, place: Text, total: Int, is_sealed: Bool }

pub const first_jar = ShownJar { name: "jar_1", place: "sill", total: first_total, is_sealed: true }

pub fn copy_of_first(name: Str, place: Str) -> ShownJar { ShownJar { ..first_jar, name, place } }

pub fn empty_jar(name: Str, place: Str) -> ShownJar {
  ShownJar { name, place, total: 0, is_sealed: false }
}

pub fn picked(tab: BrowserTab) -> ShownJar {
  ShownJar {
    name: tab.value(jar_list),
    place: tab.value("Place"),
    total: total_shown(tab),
    is_sealed: tab.is_visible(sealed),
  }
}

// The same for each jar in the list. It picks them in turn, and then the one that was picked.
pub fn every_jar(tab: BrowserTab) -> List<ShownJar> {
  first = tab.value(jar_list)
  var jars = List<ShownJar>()
  for name in tab.texts(css("select[aria-label=Jar] option")) {
    tab.type(jar_list, name)
    jars.push(picked(tab))
  }

  tab.type(jar_list, first)
  jars
}

pub fn expect_sealed_by_stove(tab: BrowserTab, total: Int) {
  expect total_shown(tab) == total and tab.value("Place") == "chest" and tab.is_visible(sealed)
}

// The pixel at the foot of each jar in Room view, going by its name.
pub fn feet(tab: BrowserTab) -> List<Vec2> {
  tab.bounding_boxes(css(".name-tag")).map(tag => vec2(F32(tag.x + tag.width / 2), F32(tag.y - 2)))
}

pub fn row(tab: BrowserTab, number: Int) -> List<Text> {
  tab.texts(css(".comparison tbody tr:nth-child({number}) td"))
}

// ## What's saved

const storage_key = "jar"

pub fn saved_text(tab: BrowserTab) -> Text {
  tab.stored(:local, storage_key) else panic("nothing was saved")
}

// The JSON that a path of names, such as "jar vessel", leads to in the save of Jar `number`.
pub fn saved_part(tab: BrowserTab, number: Int, path: Str) -> Text {
  tree = json.parse(saved_text(tab))
  var part = tree.at("slots").item(number - 1)
  for name in path.words() { part = part.at(name) }
  part.json()
}

pub fn saved_vessel(tab: BrowserTab, number: Int) -> Text { saved_part(tab, number, "jar vessel") }

pub fn is_turned(tab: BrowserTab, number: Int) -> Bool {
  json.decode<Bool>(saved_part(tab, number, "is_turned"))
}

pub fn reload_with(tab: BrowserTab, saved: Str) {
  tab.store(:local, storage_key, saved)
  reload(tab)
}
