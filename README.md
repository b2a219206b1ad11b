# Weather in a Jar

A sealed terrarium that waters itself, though rarely evenly. Warm soil gives up vapor, which beads on the coolest glass and runs down to drip from the low points. Moss takes the drier ground, ferns the damp and mushrooms the wet, so the plants slowly draw a map of the rain. It's written in Stet, and drawn in the browser by WebGPU. A day lasts 160 seconds.

- **Carry** the jar to the cold window, the lamp, the stove or the dark shelf, where the mushrooms glow. **Turn** it, and the other side gets the rain. Tap it to shake down the dew.
- Pull the **lid** into a funnel, and it drips there. A press takes hold of it if it starts in the picked jar, on its lid, or at most ten cells above that. Any other does nothing.
- Draw your own **glass**, fill it with **gravel**, **soil** and **stones**, add a measure of **water**, and **seal** it. Plants come up by themselves, or you can **sow** them. More water makes a swamp, and then a pond.
- **Mist** sprays in just 10 ml more, and seals the jar again if it was sealed.
- **Climate** shows the air's warmth and wind, and what each part of the soil would suit. **Faster** runs at six times the speed.
- With a keyboard, Tab to the picture, move the ring with the arrow keys, and hold Space to press there.
- Hiding the tab cancels any press. A carried jar is let go, a half-drawn vessel is dropped, and no tool acts until the next press.

While water stands at the brim, as it does over deep soil in a Flask, a measure waits, and goes on as fast as the water soaks in. The label still says "Pouring…", and Water and Mist are both refused meanwhile. Seal drops the rest of the measure.

A mist is in the jar within a second, or sooner with Faster, and its last specks then settle. The tool and the view stay as they were, and there's no Undo.

- Presses add up, with each other and with a measure that's pouring, and go in together. But an open jar only takes mist about as fast as a measure pours, since much more would spill, so over five presses at once take longer there, and wait at the brim as a measure does. The label says "Misting…" where it would say "Pouring…", unless a measure is pouring too.
- A sealed jar's lid lifts for the mist, and nothing escapes meanwhile, so it gains exactly 10 ml. If Water or a tool reaches inside before the mist is over, the lid stays open.
- Mist is refused just when Water would be. Both count the measures and the mist that have yet to go in.
- As with a pour, Seal stops a mist, and a copy gets the rest of it too. It goes on while another jar is picked, after a reload, and when Undo brings its jar back.

The room holds one to four jars, one in each place, and they share one clock. One of them is always picked, and the label, the close-up and the tools concern it alone.

- **New jar** adds an empty one, and **Copy** an exact copy of the picked one. Either takes the first free place and the lowest free name. **Remove** takes the picked jar away, unless it's the only one.
- Pick a jar from the **Jar** list, or press on it with Carry.
- Put a jar in a place that's taken, and the other glides to the spot that yours left. A carried jar keeps its own place until it's let go, and Place does nothing meanwhile. Picking another jar, or any step that Undo covers, lets go of it.
- **Room** shows every jar, with its name under it and a table that compares them. On an upright phone that's 640 pixels high or less, the table takes the place of the label's figures.

New jar, Copy, Remove and a new vessel each offer **Undo** for ten seconds. It takes those steps back one at a time, and picks the jar that was picked before each. Whatever has happened to the other jars stays. A removed jar returns as it was, to its place, or to the first free one if that's taken. **Planted**, beside the ready-made vessels, gives the jar of a first visit where the present one stands.

The page saves the room in the browser, and opens on it. All of each jar comes back, with its name, where it stands and which way it faces, and so do the day and hour, and which jar is picked. The tool and the views start afresh, and no time passes while the page is closed. A save from when the room had only one jar opens as Jar 1.

- A reload loses nothing that you finished doing, and five seconds of watching at most. While Undo is on offer, it acts as Undo, all the way back.
- If what's saved can't be read, or breaks a rule, as two jars in one place would, the page says so and starts as on a first visit. If the browser won't save, it says so once, and play goes on.
- A hidden tab only saves when its Undo lapses, and not if another tab has saved a newer room. When it's shown again, it takes up any newer room that another tab saved, and its Undo ends. If that can't be read, it says so and keeps its own.

    stet run      # serves it at http://127.0.0.1:8080
    stet prove    # proves the claims
    stet test     # runs the tests, which need Chromium

## Its limits

Of saving:

- Of two tabs in view, the last to save wins, whole. So an idle second window can wipe out work, with no message.
- A saved room that can't be read is written over at once, with all its jars, and no copy is kept.
- A tab that still has the one-jar page open can't read a room, and saves its own jar over it when it's shown.
- A tab from before Mist drops a mist that was saved halfway, and leaves its lid open.
- A browser that's killed, and not closed, can lose several minutes of saves.
- If a browser freezes a hidden tab before Undo lapses, the new jar isn't saved until that tab wakes, and closing it acts as Undo.
- Undo doesn't lapse while the mouse rests on its toast, so none of a new jar is saved meanwhile.

Of the controls:

- At 320 by 568 in Room view, three or more toasts cover the label's controls until they lapse or are dismissed.
- Each arrow key in the Place list is a swap, so going down the list moves the jars in between.
- Over five presses of Mist at once may take more than a second in an open jar.

Of the jar:

- Nothing grows under a ledge that holds soil or a stone. Only the highest ground in a plot counts, so the plants beneath it die, and that patch stays bare.
- Soil heaps to the right of the hand, except with Faster.
- A pond counts as air. "In the air" includes vapor that's under water, and Climate draws wind through a pond, and colors the drowned soil as suiting mushrooms.
- A shut lid can be pulled into a flood, which packs the water in tighter.
- A drawn vessel with a wide ledge just under its rim can overflow before it's full, in a long shower of Water or Mist.
- A measure can wait for minutes where the water hardly soaks in.
- Hanging beads don't dry up, even in an open jar.

The page hasn't been run on a real GPU or a real phone.

## The rules that it keeps

The proofs are about the world behind the page. So for every rule below, it's only tested that each button gives the right command and the jar is asked to carry it out, that time passes for every jar at the right pace, that the label and the table show the right jar's figures and words, and that nothing panics.

A vessel's *rim* is its top edge. Its *brim* is a line ten cells lower, which the lid can't reach. The glass is a chain of small *panes*, and the ground is divided into narrow *plots*, with room for one plant each.

**While the lid is shut, the water in air, glass, soil and plants adds up to the same number** (`world.stet`, `jar.stet`, `tally.stet`).

- Proved: whatever step, press or command leaves a lid shut, that jar has as much water, soil and gravel as before, and as many stones, and no tool has sown anything in it. That covers any tool that's added later.
- Proved: a shut lid only opens for Open, Water, Mist, or a press with a tool that reaches inside.
- Proved: the label's four rounded figures are each within 0.1 ml, and add up to the total.

**Jars never affect each other's insides** (`world.stet`, `collection.stet`).

- Proved: no tool, press or command changes anything inside a jar that isn't picked, and the Jar list and Place change nothing inside any. When the jars take a step, each ends up exactly as it would by itself.
- Only tested: a press that picks or carries a jar doesn't shake its dew.

**The room has one to four jars, and never two in one place** (`collection.stet`).

- Proved: that holds of every room, loaded or not, and one jar is always picked. A jar that's put in a taken place swaps with the other, and moves no third.
- Proved: a new jar or a copy takes the lowest free name and the first free place, a copy's insides are exact, and Remove picks the lowest jar left.
- Only tested: when those are refused, which way a copy faces, and that each jar glides to its place and is drawn there.

**Only a new vessel, Remove, Undo or loading takes away or replaces a jar** (`collection.stet`, `app.stet`). Those, with New jar and Copy, are the exceptions to the rule about the lid.

- Proved: a new vessel, New jar, Copy or Remove leaves the insides of all jars but one as they were. Undo brings back just what the last step replaced or removed, or takes away what it added. It leaves the other jars' insides alone, and picks the jar that was picked before.
- Checked by the compiler: apart from loading, only the code that offers Undo adds, removes or replaces a jar. Nothing makes a second world, and only `keeper.stet` can assign to the one there is.
- Checked on every call: the jar that Undo picks is still in the room.
- Only tested: where a removed jar comes back, and that `keeper.stet` doesn't put the first world back.

**A sealed jar comes back sealed, with exactly the water that it had** (`world.stet`, `saving.stet`).

- Proved: any save that's written can be loaded. Each jar then has the same water in the same places, and is sealed if it was. While Undo is on offer, that's the jar which Undo would lead back to. Everything else comes back as it was written.
- Checked before each save: a room that wouldn't be read back isn't written.
- Only tested: that the rest of the room is written correctly, such as the time, the pick, and where each jar stands and which way it faces. So is that every room which play can make can be saved, that an older save opens, when the page saves and loads, and what its tabs do, including that closing one doesn't take away a new jar once Undo has lapsed.

**A saved jar that breaks a rule is never loaded** (`jar.stet`, `saving.stet`).

- Proved: a loaded jar keeps the rules that are proved of every jar, such as that its water adds up. A save that's refused leaves the world as it was.
- Checked on every load: the other rules, such as that stones are between the walls and drips are within a cell of the inside.
- Only tested, by editing saves: that those checks are enough to keep the page from stopping.

**No water is left outside the glass, in any vessel, open or shut** (`jar.stet`, `ground.stet`).

- Proved: no vapor, liquid or root is in a cell whose center is outside the vessel. The lid stays above the brim, and the ground below it.
- Checked whenever the glass is shaped: each pane has a cell inside the jar to give its water to.
- Only tested: that this is about the nearest such cell, that the vessel's inside matches the glass that's drawn to within 0.3 of a cell, and that the lid doesn't go through a wall. So is that a falling drip stays within a cell of the inside and reaches the ground, and that an open jar's total shows its loss.

**No water drops out of the weather.** This is only tested. Vapor in a gap that has no glass to make dew on turns back to liquid, and a drip that the lid overtakes clings to it. The wind doesn't heap up vapor, except for a moment after the ground or the lid has moved. Liquid that a cell has no room for wells up, or is pushed out from under the glass, and goes round an open lid that dips into it, until the jar overflows at its rim.

**Water and Mist are only refused when the jar is full, or water stands at its brim** (`jar.stet`). That's when it's a quarter of a cell deep over the brim, on average. A measure keeps it topped up to half a cell.

- Proved: the jar refuses each exactly when there's less than 10 ml of room under the brim, counting what has yet to go in, or when it finds water standing there. It's then as it was. Neither gives it more than would fit under the brim.
- Proved: a measure only waits while the jar finds water standing at the brim, and it never finds that unless there's some liquid above the brim.
- Only tested: that standing water is found, that a measure then waits, and the size of a measure.

**Water and Mist, pressed by hand, never make a ready-made vessel spill.** This is only tested, with deep ground, domed and sunken lids, and presses as fast as a held key gives them.

**A mist that runs to its end puts in exactly 10 ml, and only into the jar that was picked** (`world.stet`, `jar.stet`, `resident.stet`).

- Proved: a press that isn't refused adds 10 ml to what the picked jar has yet to take. It changes no other jar, nor the tool, the view or Undo, and no tool cuts it short.
- Proved of a sealed jar: if it's then left alone for a second, at any speed, it's sealed again, with exactly 10 ml more.
- Proved of an open jar: after that second, up to five presses at once are over, no more has gone in than was asked for, and the lid is still open. That it gets the whole 10 ml, and only dries a little meanwhile, is only tested. It loses more if it's overflowing.
- Proved: the lid doesn't shut by itself once a measure has been started, or a tool has changed how much soil or gravel there is, or how many stones.
- Only tested: that Sow keeps the lid open too, and that a tap or a pull on the lid doesn't.

**No stone comes to rest held up only by one steep wall.** A stone slides down any wall that's steeper than about 27 degrees, and stays between the walls as it goes. It stops on the floor, the ground, another stone or a flatter ledge, or where it's wedged, and moves on if its support is dug away. A press in the jar's air drops one stone, nudged clear of the glass and the ground, and a small one if a large one won't fit. Where none fits, the page says so, though not for a press outside the jar.

- Proved: when a stone is refused, the water and the lid are as they were (`world.stet`).
- Only tested, in ready-made and drawn vessels: all the rest.

**Drops follow the glass until they grow too heavy** (`beads.stet`, `fates.stet`, `glass.stet`).

- Proved: a bead leaves the glass where it meets the ground or a pond. Anywhere else, it falls, whole, exactly when it's heavier than its pane can hold. No tool knocks one off.
- Proved: any other bead stays whole, and at each step creeps at least a hundredth of the way to a lower pane beside it. It never skips a pane, and only stops at a low point.
- Proved: every pane can hold 0.6 ml, and a low point no more. Elsewhere, only overhanging glass drops a bead. The lid's panes follow the lid as it's pulled.
- Only tested: that the other panes are on the walls, which way each faces, and how much a sloping one holds. So is that dew gathers into beads, that a drip is seen to fall from where its bead hung, and where drips and soaked-up beads end up.

**Each plant spreads only into moisture that suits it, and never starts under water or glass** (`jar.stet`, `garden.stet`, `species.stet`). Moss needs 14 to 46%, ferns 40 to 60% and mushrooms 54% or more, and only moss grows on stone or gravel. A plant also needs open air right above its root: not glass, a pond, or a bubble that's trapped under one. One that loses that withers away, as do any such in an older save. Water counts as a pond once it's over three quarters of a cell deep, and a dry gap between the soil and the glass counts as open air.

- Proved: each new plant, and each in the first jar, stands on the top of the ground in its plot, in such moisture. It has neither glass nor a pond right above it, nor a pond from wall to wall anywhere higher up.
- Proved: a seed takes exactly when its plot is free and suits it, and isn't found to be under a pond. That's never found unless there is a pond, as high as the plant or higher.
- Only tested: finding a bubble in a jar that's partly flooded, that runners and spores bring seeds, and that plants grow and wither.

**Neither the label nor the hint covers the picked jar, or in Room view any jar.** The picture moves aside, or shrinks, by as little as will clear them. That's only tested, from close up in 32 sizes of window, and in Room view in six, from 320 by 568 and 667 by 360 up. In those six, it's also tested that every control is whole on screen and clear of two toasts, and that no two words in the trays run together.

The rest is only tested: that the side by the window gets the rain, that mushrooms come up under a dip in the lid, which presses take hold of the lid and that it comes to the hand, that hiding the tab cancels a press, and that a scribble makes a sound vessel whose walls are where they were drawn. No wall comes within five cells of the middle, so a neck that's drawn to one side is widened to there. One test plants a drawn vessel, digs it, pulls its lid, gives it any strokes and commands, and then leaves it for a day in any place (`world.tests`).

No claim covers the picture. Page tests run the shaders on a software GPU, and read the label. They look for the glass, ground, stones, vapor, dew, beads, drips, spray, mist, pond, spores, each kind of plant, the climate view, the guide lines and each of four jars. They also use every tool from the keyboard, and check that the controls don't cover the label. `slow/plant_mistakes.py` plants 55 mistakes in the page, one at a time, and checks that those tests or the compiler catch each.

## The code

It's all in `site/src`.

- `rules/` is the jar and its room, on the CPU. Start with `jar.stet`.
- `draw/` has the shaders. Start with `painter.stet`. There are no images, since each shape is cut out of a quad.
- `resident.stet` is one jar with its carriage, and `collection.stet` is all of them, with the pick and Undo.
- `world.stet` joins those to presses, the commands and the camera, `keeper.stet` holds it and saves it, in the form that `saving.stet` gives, `session.stet` runs the page, and `app.stet`, `toolbar.stet`, `label.stet` and `comparison.stet` are its views.

The page uses Stet's look, icons, toasts and data_table. It leaves out tooltips, since each button has a word and the tool's hint is always shown; shortcuts, since every command is one visible button; dialog, since a new jar offers Undo in place of a question; and extra/undo, since it puts back a whole value, and the other jars have to stay as they are. It saves with `Storage` and not `storage.slot`, since a slot follows every other tab's saves as they're made.

`saved/` records the saved types. After changing one, run `stet accept`.
