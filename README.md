# Weather in a Jar

This page is a sealed terrarium to play with. It waters itself, though rarely evenly. Warm soil gives up vapor, which beads on the coolest glass and runs down to drip from the low points. Moss takes the drier ground, ferns the damp and mushrooms the wet, so the plants slowly draw a map of the rain. You move the rain by carrying the jar around a room, turning it and reshaping its lid.

## Try it

The page is written in Stet, and needs a browser with WebGPU.

    stet run      # serves it at http://127.0.0.1:8080

1. On a first visit, a sealed jar stands on the windowsill. Its label gives **374.8 ml** for "All water", and under 100 ml of that is "In the air".
2. Choose **By the stove** in the label's Place list, press **Faster**, and wait ten seconds. "In the air" rises past **110 ml** as the soil warms, but "All water" is still **374.8 ml**.
3. Press **Mist**. The lid lifts and shuts again, and "All water" is **384.8 ml**.

## What is proved, and what is only tested

    stet prove    # proves the claims, for every input
    stet test     # runs the tests, which need Chromium

The brief, SPEC.md, gives three rules. Each is proved, and its section below says just how far.

1. While the lid is shut, the water in air, glass, soil and plants adds up to the same number.
2. Drops follow the glass until they grow too heavy.
3. Each plant spreads only into moisture that suits it.

The proofs are about the world behind the page. For every rule in this file, it's only tested that each button gives the right command, that the jar is asked to carry it out, that time passes for every jar at the right pace, that the label and the table show the right jar's figures and words, and that nothing panics. Any rule that isn't called proved or checked is only tested.

A vessel's *rim* is its top edge. Its *brim* is a line ten cells lower, which the lid can't reach. The glass is a chain of small *panes*, and the ground is divided into narrow *plots*, with room for one plant each.

### 1. A shut jar keeps its water

The claims in `world.stet`, `jar.stet` and `tally.stet` prove the following.

- After any step, press or command that leaves a lid shut, that jar has as much water, soil and gravel as before, and as many stones, and no tool has sown anything in it. That covers any tool that's added later. The exceptions are loading, Undo and the changes that Undo covers, which add, remove or replace a whole jar.
- A shut lid only opens for Open, Water, Mist, or a press with a tool that reaches inside.
- The label's four rounded figures are each within 0.1 ml, and add up to the total.

### 2. Drops follow the glass

The claims in `beads.stet`, `fates.stet` and `glass.stet` prove the following.

- A bead leaves the glass where it meets the ground or a pond. Anywhere else, it falls, whole, exactly when it's heavier than its pane can hold. No tool knocks one off.
- Any other bead stays whole, and at each step creeps at least a hundredth of the way to a lower pane beside it. It never skips a pane, and only stops at a low point.
- Every pane can hold 0.6 ml, and a low point no more. Elsewhere, only overhanging glass drops a bead. The lid's panes follow the lid as it's pulled.

It's only tested that the other panes are on the walls, which way each faces, and how much a sloping one holds. It's also only tested that dew gathers into beads, that a drip is seen to fall from where its bead hung, and where drips and soaked-up beads end up.

### 3. Plants spread only where it suits them

Moss needs 14 to 46% moisture, ferns 40 to 60% and mushrooms 54% or more, and only moss grows on stone or gravel. A plant also needs open air right above its root, and not glass, a pond, or a bubble that's trapped under one. A plant that loses its open air withers away, as does one that has none in an older save. Water counts as a pond once it's over three quarters of a cell deep, and a dry gap between the soil and the glass counts as open air.

The claims in `jar.stet`, `garden.stet` and `species.stet` prove the following.

- Each new plant, and each in the first jar, stands on the top of the ground in its plot, in moisture that suits it. It has neither glass nor a pond right above it, nor a pond from wall to wall anywhere higher up.
- A seed takes exactly when its plot is free and suits it, and isn't found to be under a pond. That's never found unless there is a pond, as high as the plant or higher.

It's only tested that a bubble is found in a jar that's partly flooded, that runners and spores bring seeds, and that plants grow and wither.

## The other rules

### The controls

- **Carry** takes the jar to the cold window, the lamp, the stove or the dark shelf, where the mushrooms glow. A tap on the jar shakes down its dew. The side by the window gets the rain, and **Turn** gives it to the other side.
- **Lid** pulls the lid to the hand. It drips under a dip, and mushrooms come up there. A press takes hold if it starts in the picked jar, on its lid, or at most ten cells above that. Any other does nothing.
- **Glass** draws a new vessel, or offers ready-made ones. A scribble makes a sound vessel whose walls are where they were drawn. But no wall comes within five cells of the middle, so a neck that's drawn to one side is widened to there. **Planted** gives the jar of a first visit, where the present one stands.
- Fill a vessel with **Gravel**, **Soil** and **Stone**, add **Water**, and **Seal** it. Plants come up by themselves, or you can **Sow** them. More water makes a swamp, and then a pond.
- **Climate** shows the air's warmth and wind, and what each part of the soil would suit. A day lasts 160 seconds, and **Faster** runs at six times the speed.
- With a keyboard, Tab to the picture, move the ring with the arrow keys, and hold Space to press there.

### Water and Mist

**Water** pours one measure. **Mist** sprays in 10 ml within a second, or sooner with Faster, and its last specks then settle. Presses of Mist add up, with each other and with a measure that's pouring, and go in together. The label says "Pouring…" during a measure, and otherwise "Misting…" during a mist. Seal drops the rest of either. Both go on in a copy, while another jar is picked, after a reload, and when Undo brings their jar back.

A sealed jar's lid lifts for a mist, lets nothing escape, and shuts again. If Water or a tool reaches inside before the mist is over, the lid stays open.

Water *stands at the brim* once it's a quarter of a cell deep over it, on average, as happens over deep soil in a Flask. A measure then waits, still "Pouring…", and keeps the level topped up to half a cell as the water soaks in. Where it hardly soaks in, that can take minutes.

An open jar only takes mist about as fast as a measure pours, since much more would spill. So over five presses at once may take more than a second there, and they wait at the brim as a measure does.

The claims in `jar/watering.stet`, `world.stet` and `resident.stet` prove the following.

- The jar refuses Water and Mist exactly when it finds water standing at the brim, or has less than 10 ml of room under it, counting what has yet to go in. It's then as it was. Neither gives it more than would fit under the brim.
- A measure only waits while the jar finds water standing, and it never finds that unless there's some liquid above the brim.
- A mist which isn't refused adds 10 ml to what the picked jar has yet to take. It changes no other jar, nor the tool, the view or Undo, and no tool cuts it short.
- A sealed jar that's then left alone for a second, at any speed, is sealed again with exactly 10 ml more.
- In an open jar, a mist of up to five presses is over after that second, no more has gone in than was asked for, and the lid is still open.
- The lid doesn't shut by itself once a measure has been started, or a tool has changed how much soil or gravel there is, or how many stones.

It's only tested that standing water is found, that a measure then waits, and how large a measure is. It's also only tested that Sow keeps the lid open too, and that a tap or a pull on the lid doesn't. An open jar gets the whole 10 ml of a mist and only dries a little meanwhile, unless it's overflowing, but that's only tested too.

Tests alone also show that Water and Mist, pressed by hand, never make a ready-made vessel spill. They use deep ground, domed and sunken lids, and presses as fast as a held key gives them.

### Water stays inside, and in the weather

No water is left outside the glass, in any vessel, open or shut. The claims in `jar.stet` and `ground.stet` prove that no vapor, liquid or root is in a cell whose center is outside the vessel, and that the lid stays above the brim and the ground below it.

Whenever the glass is shaped, it's checked that each pane has a cell inside the jar to give its water to. It's only tested that this is about the nearest such cell, that the vessel's inside matches the drawn glass to within 0.3 of a cell, that the lid doesn't go through a wall, that a falling drip stays within a cell of the inside and reaches the ground, and that an open jar's total shows its loss.

No water drops out of the weather, though that's only tested. Vapor in a gap that has no glass to make dew on turns back to liquid, and a drip that the lid overtakes clings to it. The wind doesn't heap up vapor, except for a moment after the ground or the lid has moved. Liquid that a cell has no room for wells up, or is pushed out from under the glass, and goes round an open lid that dips into it, until the jar overflows at its rim.

### Stones

A press in the jar's air drops one stone, nudged clear of the glass and the ground, and a small one if a large one won't fit. Where none fits, the page says so, though not for a press outside the jar.

No stone comes to rest held up only by one steep wall. It slides down any wall that's steeper than about 27 degrees, and stays between the walls as it goes. It stops on the floor, the ground, another stone or a flatter ledge, or where it's wedged, and moves on if its support is dug away.

It's proved, in `world.stet`, that a refused stone leaves the water and the lid as they were. The rest is only tested, in ready-made and drawn vessels.

### Several jars

The jars in the room share one clock. The label, the close-up and the tools concern only the one that's picked.

- Pick a jar from the **Jar** list, or press on it with Carry. A press that picks or carries a jar doesn't shake its dew.
- **New jar** adds an empty jar, and **Copy** a copy of the picked one. **Remove** takes the picked jar away, unless it's the only one.
- When you put a jar in another's place, the other glides to the spot that yours left. A carried jar keeps its own place until it's let go, and the Place list does nothing meanwhile. Picking another jar, or any change that Undo covers, lets go of it.
- **Room** shows every jar, with its name under it and a table that compares them. On an upright phone that's 640 pixels high or less, the table takes the place of the label's figures.

The claims in `collection.stet` and `world.stet` prove the following.

- Every room, loaded or not, has one to four jars, never two in one place, and always one that's picked. A jar that's put in a taken place swaps with the other, and moves no third.
- Jars never affect each other's insides. No tool, press or command changes anything inside a jar that isn't picked, and the Jar and Place lists change nothing inside any. When the jars take a step, each ends up exactly as it would by itself.
- A new jar or a copy takes the lowest free name and the first free place. A copy's insides are exact, and Remove picks the lowest jar left.

It's only tested when those three are refused, which way a copy faces, and that each jar glides to its place and is drawn there.

### Undo

New jar, Copy, Remove and a new vessel each offer **Undo** for ten seconds. It takes those changes back one at a time, and whatever has happened to the other jars stays. A removed jar returns as it was, to its place, or to the first free one if that's taken.

The claims in `collection.stet` and `app.stet` prove the following.

- Each of those changes leaves the insides of all jars but one as they were.
- Undo brings back just what the last change replaced or removed, or takes away what it added. It leaves the other jars' insides alone, and picks the jar that was picked before.

The compiler checks that, apart from loading, only the code that offers Undo adds, removes or replaces a jar. Nothing makes a second world, and only `keeper.stet` can assign to the one there is. Every Undo checks that the jar that it picks, and any that it puts an older jar back into, is still in the room. It's only tested where a removed jar comes back, and that `keeper.stet` doesn't put the first world back.

### Saving

The page saves the room in the browser, and opens on it. All of each jar comes back, with its name, where it stands and which way it faces, and so do the day and hour, and which jar is picked. The tool and the views start afresh, and no time passes while the page is closed. A save from when the room had only one jar opens as Jar 1.

A reload loses nothing that you finished doing, and five seconds of watching at most. But while Undo is on offer, a reload acts as Undo, all the way back.

If what's saved can't be read, or breaks a rule, as two jars in one place would, the page says so and starts as on a first visit. If the browser won't save, the page says so once, and play goes on.

The claims in `saving.stet`, `jar/saved.stet` and `world.stet` prove the following.

- Any save that's written can be loaded. Each jar then has the same water in the same places, and is sealed if it was. While Undo is on offer, that's the jar which Undo would lead back to. Everything else comes back as it was written.
- A loaded jar keeps the rules that are proved of every jar, such as that its water adds up. A save that's refused leaves the world as it was.

Each save is checked first, so a room that wouldn't be read back isn't written. Each load checks the other rules, such as that stones are between the walls and drips are within a cell of the inside. It's only tested, by editing saves, that those checks are enough to keep the page from stopping. It's only tested that the rest of the room is written correctly, such as the time, the pick, and where each jar stands and faces. It's also only tested that every room which play can make can be saved, that an older save opens, and when the page saves and loads.

### Hidden tabs

All of this is only tested.

- Hiding the tab cancels any press. A carried jar is let go, a half-drawn vessel is dropped, and no tool acts until the next press.
- A hidden tab only saves when its Undo lapses, and not if another tab has saved a newer room. So closing it doesn't take away a new jar once Undo has lapsed. If a browser freezes the tab before then, the new jar isn't saved until the tab wakes, and closing it acts as Undo.
- When a tab is shown again, it takes up any newer room that another tab saved, and its Undo ends. If that room can't be read, the tab says so and keeps its own.

### The picture

Neither the label nor the hint covers the picked jar, or in Room view any jar. The picture moves aside, or shrinks, by as little as will clear them.

No claim covers the picture or the layout. That rule is tested from close up in 32 sizes of window, and in Room view in six, from 320 by 568 and 667 by 360 up. In those six, it's also tested that every control is whole on screen and clear of two toasts, and that no two words in the trays run together. Other tests check that the controls don't cover the label.

## Its limits

The page hasn't been run on a real GPU or a real phone.

Saving can lose work in these ways:

- Of two tabs in view, the last to save wins, whole. So an idle second window can wipe out work, with no message.
- A saved room that can't be read is written over at once, with all its jars, and no copy is kept.
- A tab that still has the one-jar page open can't read a room, and saves its own jar over it when it's shown.
- A tab from before Mist drops a mist that was saved halfway, and leaves its lid open.
- A browser that's killed, and not closed, can lose several minutes of saves.
- Undo doesn't lapse while the mouse rests on its toast, so none of a new jar is saved meanwhile.

The controls have two flaws:

- At 320 by 568 in Room view, three or more toasts cover the label's controls until they lapse or are dismissed.
- Each arrow key in the Place list is a swap, so going down the list moves the jars in between.

The jar differs from a real one in these ways:

- Nothing grows under a ledge that holds soil or a stone. Only the highest ground in a plot counts, so the plants beneath it die, and that patch stays bare.
- Soil heaps to the right of the hand, except with Faster.
- A pond counts as air. "In the air" includes vapor that's under water, and Climate draws wind through a pond, and colors the drowned soil as suiting mushrooms.
- A shut lid can be pulled into a flood, which packs the water in tighter.
- A drawn vessel with a wide ledge just under its rim can overflow before it's full, in a long shower of Water or Mist.
- Hanging beads don't dry up, even in an open jar.

## The code

It's all in `site/src`.

- `rules/` is the jar and its room, on the CPU. Start with `jar.stet`, whose parts in `jar/` are the weather, the watering, the tools and the saved form.
- `draw/` has the shaders. Start with `painter.stet`. There are no images, since each shape is cut out of a quad.
- `resident.stet` is one jar with its carriage, and `collection.stet` is all of them, with the pick and Undo.
- `world.stet` joins those to presses, the commands and the camera. `keeper.stet` holds the world and decides when to save it, in the form that `saving.stet` gives.
- `session.stet` runs the page, and `app.stet`, `toolbar.stet`, `label.stet` and `comparison.stet` are its views.
- A module's tests are beside it. One in `world.tests` plants a drawn vessel, digs it, pulls its lid, gives it any strokes and commands, and then leaves it for a day in any place.
- `page_tests/` opens the page, runs the shaders on a software GPU, and reads the label. Its tests use every tool from the keyboard, and look for the glass, ground, stones, vapor, dew, beads, drips, spray, mist, pond, spores, each kind of plant, the climate view, the guide lines and each of four jars.

`slow/plant_mistakes.py` plants 55 mistakes in the page, one at a time, and checks that the page tests or the compiler catch each. `saved/` records the saved types, so after changing one, run `stet accept`.

The page uses Stet's look, icons, toasts and data_table. It leaves out tooltips, since each button has a word and the tool's hint is always shown; shortcuts, since every command is one visible button; dialog, since a new jar offers Undo in place of a question; and extra/undo, since it puts back a whole value, and the other jars have to stay as they are. It saves with `Storage` and not `storage.slot`, since a slot follows every other tab's saves as they're made.
