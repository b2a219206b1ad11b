#!/usr/bin/env python3
"""Plants one mistake at a time in a copy of the page, and checks that it's caught.

Run it from the project's top, when the page tests pass. It takes about ten minutes. Give it words
to plant only the mistakes whose names have one of them.
"""
import shutil
import subprocess
import sys
import tempfile
from concurrent.futures import ThreadPoolExecutor
from pathlib import Path


def without(items):
    return f"edit pass, maps, {items},", f"edit pass, maps, {items}[..0],"


def faded(call):
    return f"at => {call}", f"at => transparent * {call}"


# A name, a file, what to replace and with what, and some of the title of the test that should fail.
# A mistake that has no title shouldn't compile.
MISTAKES = [
    ("no vapor", "draw/painter", *faded("dampness.vapor_at"), "vapor pales"),
    ("no dew", "draw/painter", *faded("dampness.dew_at"), "dew fogs"),
    ("no earth", "draw/painter", *faded("earth.color_at"), "has glass"),
    ("no glass", "draw/painter", *faded("glazing.color_at"), "has glass"),
    ("no climate", "draw/painter", *faded("climate.color_at"), "climate view"),
    ("no stones", "draw/painter", *without("stones"), "has glass"),
    ("no ferns", "draw/painter", *without("fronds"), "each grow"),
    ("no mushrooms", "draw/painter", *without("caps"), "each grow"),
    ("no moss", "draw/painter", *without("cushions"), "each grow"),
    ("no spores", "draw/painter", *without("spores"), "sowing"),
    ("no gusts", "draw/painter", *without("climate.gusts(jar, stage.time)"), "climate view"),
    ("no furniture", "draw/painter", "of(furniture.all)", "of(furniture.all[..1])", "first screen"),
    ("no fading", "draw/painter", "opaque() * 0.92", "opaque() * 0", "glowing line"),
    ("lid stays on", "draw/painter", "lift: resident.lift", "lift: 0", "sowing"),
    ("spores all gold", "draw/motes", "{ foxfire }", "{ foxfire * 0 + rgb(1, 1, 0) }", "sowing"),
    ("no beads", "draw/drops", "if weight > 0 { found", "if weight > 9_000_000 { found", "dew fogs"),
    ("no drips", "draw/drops", "if weight > 0 and", "if weight > 9_000_000 and", "drawn vessel"),
    ("no spray", "draw/drops", "splashes.flat_map", "splashes[..0].flat_map", "spray"),
    ("spray stays", "rules/drips", "splash.age += 1", "splash.age = 15", "spray"),
    ("no pond", "draw/maps", "max(soil, 0.001), flood)", "max(soil, 0.001), flood * 0)", "drawn vessel"),
    ("no sketch", "draw/guides", "radius: 0.7", "radius: 0.7, strength: 0", "glowing line"),
    ("all perches glow", "draw/guides", "else { 0.12 }", "else { 0.8 }", "is carried"),
    ("no perch glows", "draw/guides", "{ 0.8 }", "{ 0.12 }", "is carried"),
    ("wrong figure", "label", "(@water.glass)", "(@water.plants)", "label's figures"),
    ("wrong census", "label", "plants[Int(kind)]", "plants[2 - Int(kind)]", "mossy hill"),
    ("no undo", "keeper", "@world.undo()", "@world.forget_history()", "drawn vessel"),
    ("no refusal", "session", "if not keeper.run(command)", "if keeper.run(command)", "full jar"),
    ("full jar lost", "session", 'any more.") }', 'any more."); keeper.world = keeper.world }', None),
    ("second world", "keeper", "@world.drag(to)", "@world = World()", None),
    ("first world again", "keeper", "@world.cancel_press()", "@world = first_world()", "replaces the jar"),
    ("no stone refusal", "session", "if not keeper.start_press", "if keeper.start_press", "no room"),
    ("no margins", "keeper", "(aspect, margins)", "(aspect, Margins { ..margins, right: 0 })", "840 by 490"),
    ("press not saved", "keeper", "  save(:deed)\n  sketch", "  sketch", "as soon as it ends"),
    ("watching not saved", "session", "between_saves = 3.0", "between_saves = 60.0", "closed for an hour"),
    ("always warns", "keeper", "@has_warned = true", "@has_warned = false", "storage is full"),
    ("hint on the jar", "keeper", "(aspect, margins)", "(aspect, Margins { ..margins, bottom: 0 })", "840 by 490"),
    ("table on the jars", "session", '".toolbar"', '".hint"', "in Room view, four"),
    ("one jar drawn", "draw/painter", "back_to_front()", "names()[..1]", "Room view draws"),
    ("one climate", "draw/painter", "if world.shows_climate", "if world.shows_climate and k == 0", "Room view draws"),
    ("wrong column", "report", "count(:fern)", "count(:moss)", "Room view gives"),
    ("wrong jar's row", "report", "world.jars.named(name).jar", "world.jar()", "Room view gives"),
    ("wrong mark", "comparison", "jar.name == @picked.label", "jar.name != @picked.label", "Room view gives"),
    ("stale label", "session", "keeper.world.jars.picked,\n    ", "", "Room view gives"),
    ("copy is empty", "label", "make(:duplicate)", "make(:new_jar)", "three copies"),
    ("removed for good", "keeper", "  make_with_undo(change)\n", "  @world.make(change)\n", None),
    ("no mist drawn", "draw/painter", *without("mist.in_jar(jar)"), "fine specks"),
    ("mist pours", "toolbar", "command={:mist}", "command={:pour}", "three quick mists"),
    ("mist missed", "session", ",\n    keeper.world.jar().mist.is_on()", "", "being misted"),
    ("mist over pour", "report", "jar.to_pour > 0", "jar.to_pour > 0 and not jar.mist.is_on()", "being misted"),
    ("mist not saved", "rules/jar/saved", "mist: @mist,", "mist: Mist {},", "goes on after a reload"),
    ("lapse not saved", "keeper", " or newer_text() is none", "", "a new bowl is kept"),
    ("lapse saves over", "keeper", "is_in_use() or newer_text() is none", "true", "however a hidden tab"),
    ("press outlasts tab", "session", "some(by) { cancel_press(by) }", "some(by) { move_press(by, @aim) }", "half of a vessel"),
    ("lid from afar", "world", "if press.reaches_lid {", "if press.reaches_lid or press.steps > 0 {", "the hint's words"),
    ("brim not refused", "rules/jar/watering", "if @must_refuse()", "if @spare() < spoon", "waits at a flask"),
]


def outcome(mistake):
    _, module, right, wrong, title = mistake
    with tempfile.TemporaryDirectory() as folder:
        shutil.copy("package.stet", folder)
        shutil.copytree("site", f"{folder}/site")
        file = Path(folder, "site/src", f"{module}.stet")
        source = file.read_text()
        if right not in source:
            return "out of date"
        file.write_text(wrong.join(source.rsplit(right, 1)))
        command = ["stet", "test", "site/src/page_tests", "--only", title] if title else ["stet", "check"]
        run = subprocess.run(command, cwd=folder, capture_output=True, text=True)
    if run.returncode == 0:
        return "missed"
    signs = ["| expect"] if title else ["Only a var's own file", "other-route"]
    return "caught" if any(sign in run.stdout + run.stderr for sign in signs) else "didn't run"


words = sys.argv[1:] or [""]
chosen = [mistake for mistake in MISTAKES if any(word in mistake[0] for word in words)]
all_caught = True
with ThreadPoolExecutor(4) as pool:
    for mistake, result in zip(chosen, pool.map(outcome, chosen)):
        print(f"{mistake[0]}: {result}", flush=True)
        all_caught = all_caught and result == "caught"
sys.exit(0 if all_caught else 1)
