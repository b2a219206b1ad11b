# Weather in a Jar

A sealed terrarium that waters itself, though rarely evenly. Warm soil gives up vapor, which beads on the coolest glass and runs down to drip from the low points. Moss takes the drier ground, ferns the damp and mushrooms the wet, so the plants slowly draw a map of the rain. It's written in Stet, and drawn in the browser by WebGPU. A day lasts 160 seconds.

- **Carry** the jar to the cold window, the lamp, the stove or the dark shelf, where the mushrooms glow. **Turn** it, and the other side gets the rain. Tap it to shake down the dew.
- Pull the **lid** into a funnel, and it drips there.
- Draw your own **glass**, fill it with **gravel**, **soil** and **stones**, add a measure of **water**, and **seal** it. Plants come up by themselves, or you can **sow** them. More water makes a swamp, and then a pond.
- **Mist** sprays in just 10 ml more, and seals the jar again if it was sealed.
- **Climate** shows the air's warmth and wind, and what each part of the soil would suit. **Faster** runs at six times the speed.
- With a keyboard, Tab to the picture, move the ring with the arrow keys, and hold Space to press there.

A mist is in the jar within a second, or sooner with Faster, and its last specks then settle. The tool and the view stay as they were, and there's no Undo.

- Presses add up, with each other and with a measure that's pouring, and go in together. But an open jar only takes mist about as fast as a measure pours, since much more would spill, so over five presses at once take longer there. The label says "Misting…" where it would say "Pouring…", unless a measure is pouring too.
- A sealed jar's lid lifts for the mist, and nothing escapes meanwhile, so it gains exactly 10 ml. If Water or a tool reaches inside before the mist is over, the lid stays open.
- Mist is refused just when Water would be. Both count the measures and the mist that have yet to go in.
- As with a pour, Seal stops a mist, and a copy gets the rest of it too. It goes on while another jar is picked, after a reload, and when Undo brings its jar back.

The room holds one to four jars, one in each place, and they share one clock. One of them is always picked, and the label, the close-up and the tools concern it alone.

- **New jar** adds an empty one, and **Copy** an exact copy of the picked one. Either takes the first free place and the lowest free name. **Remove** takes the picked jar away, unless it's the only one.
- Pick a jar from the **Jar** list, or press on it with Carry.
- Put a jar in a place that's taken, and the other glides to the spot that yours left. A carried jar keeps its own place until it's let go, and Place does nothing meanwhile. Picking another jar, or any step that Undo covers, lets go of it.
- **Room** shows every jar, with its name under it and a table that compares them. On an upright phone that's 640 pixels high or less, the table takes the place of the label's figures.

New jar, Copy, Remove and a new vessel each offer **Undo** for ten seconds. It takes those steps back one at a time, and picks the jar that was picked before each. Whatever has happened to the other jars stays. A removed jar returns as it was, to its place, or to the first free one if that's taken. **Planted**, beside the ready-made vessels, gives the jar of a first visit where the present one stands.

The page saves the room in the browser, and opens on it. All of each jar comes back, with its name, where it stands and which way it faces, and so do the day and hour, and which jar is picked. The tool and the views start afresh, and no time passes while the page is closed. A save from when the room had only one jar opens as Jar 1.

- A reload loses nothing that you finished doing, and five seconds of watching at most. While Undo is on offer, it acts as Undo, all the way back.
- If what's saved can't be read, or breaks a rule, as two jars in one place would, the page says so and starts as on a first visit. If the browser won't save, it says so once, and play goes on.
- A hidden tab doesn't save. When it's shown again, it takes up any newer room that another tab saved, and its Undo ends. If that can't be read, it says so and keeps its own.

    stet run      # serves it at http://127.0.0.1:8080
    stet prove    # proves the claims
    stet test     # runs the tests, which need Chromium

## Its limits

- Of two tabs in view, the last to save wins, whole.
- A saved room that can't be read is written over, and a tab that still has the one-jar page open can't read one. A tab from before Mist drops a mist that was saved halfway, and leaves its lid open. A browser that's killed, and not closed, may lose its last minute of saves.
- Nothing grows under a ledge that holds soil or a stone. Only the highest ground in a plot counts, so the plants beneath it die, and that patch stays bare.
- A shut lid can be pulled into a flood, which packs the water in tighter.
- A drawn vessel with a wide ledge just under its rim can overflow there in a long shower of Water or Mist.
- Hanging beads don't dry up, even in an open jar.

## The rules that it keeps

**While the lid is shut, the water in air, glass, soil and plants adds up to the same number.** This is proved of every jar in the room, for every step, press and command that the page can give the world (`world.stet`), and of every public method of a jar (`jar.stet`), including any that's added later. If the lid is shut afterward, there's as much water, soil and gravel as before, there are as many stones, and no tool has sown anything. It's also proved that a shut lid only opens for Open, Water, Mist, or a press with a tool that reaches inside. The label's four rounded figures are each proved to be within 0.1 ml of its part, and to add up to the total (`tally.stet`).

**Jars never affect each other's insides.** It's proved that no tool, press or command changes anything inside a jar that isn't picked, that the Jar list and Place change nothing inside any, and that when the jars take a step, each ends up exactly as it would by itself (`world.stet`, `collection.stet`). It's only tested that they're given the same hours as a lone jar would be: against a plain model, and over five days. So is that a press which picks or carries a jar doesn't shake its dew.

**The room has one to four jars, and never two in one place.** That's proved of every room, loaded or not, and so is that one of them is picked (`collection.stet`). It's proved that a jar which is put in a taken place swaps with the other and moves no third, that a new jar or a copy takes the lowest free name and the first free place, that a copy's insides are exact, and that Remove picks the lowest one left. It's only tested when those are refused, which way a copy faces, that each jar glides to its place and is drawn there, and that the table's figures are its own.

**Only a new vessel, Remove, Undo or loading takes away or replaces a jar.** Those, with New jar and Copy, are the exceptions to the rule about the lid. The compiler checks that only the action that offers Undo does any but loading, that one function does that, that no handler or task makes a second world (`app.stet`), and that no file but `keeper.stet` assigns to the world. It's only tested that this file doesn't put the first world back, and that each button gives the right command. Each step is proved to leave the insides of all jars but one as they were. Undo is proved to bring back just what the last step replaced or removed, or to take away what it added, to leave the other jars' insides alone, and to pick the jar that was picked before. That this jar is still in the room is checked on every call. Where a removed jar comes back is only tested.

**A sealed jar comes back sealed, with exactly the water that it had.** It's proved that any text which a world writes is taken up again, and that each name then has the same water in the same places as it did, or as it did before the first step that Undo could take back for it. So are the vessels, ground, plants, heat, wind, pours, mists, places, pick and time that were written (`world.stet`, `saving.stet`). A room is checked before each save, and one that wouldn't be read back isn't written. It's only tested that every room which play can make passes that check, that the places and the pick which are written are those that Undo would leave, that an older save opens, with a lone jar as Jar 1, when the page saves and loads, and what its tabs do.

**A saved jar that breaks a rule is never loaded.** The rules that are proved of every jar, such as that its water adds up and none is in a cell outside the glass, are proved of a loaded one too. A text that's refused is proved to leave the world as it was. The other rules are checked on every load, such as that stones are between the walls and drips within a cell of the inside (`SavedJar.is_sound`). It's only tested, by editing saved texts, that those checks are enough to keep the page from stopping.

**No water is left outside the glass, in any vessel, open or shut.** It's proved that no jar has vapor or liquid in a cell whose center is outside its vessel, that the cells which are marked as outside are exactly those, and that every root is inside (`jar.stet`, `ground.stet`). The lid is proved to stay above the brim, and the ground below it. That each pane has a cell inside is checked whenever the glass is shaped. It's only tested that this is about the nearest such cell, that the vessel's inside matches the panes that are drawn, to within 0.3 of a cell, that the lid doesn't go through a wall, that a falling drip stays within a cell of the inside and reaches the ground, and that an open jar's total shows its loss.

The water also stays part of the weather, which is only tested. A plant that's pressed against the glass gives off no vapor. Vapor in a gap that has no glass to make dew on turns back to liquid, and a drip that the lid overtakes clings to it. The wind only carries air round, so it doesn't heap up vapor, except for a moment after the ground or the lid has moved. Liquid that a cell has no room for wells up, or is pushed out from under the glass, and an open jar overflows at its rim.

**Water and Mist are only refused when the jar is full.** It's proved that each is refused exactly when there's less than 10 ml of room under the brim, counting what has yet to go in, that the jar is then as it was, and that neither fills it past the brim (`jar.stet`). The brim is ten cells under the rim, out of the lid's reach. The size of a measure is only tested.

**A mist that runs to its end puts in exactly 10 ml, and only into the jar that was picked.** It's proved that a press which isn't refused adds 10 ml to what that jar has yet to take, and changes nothing in any other, nor the tool, the view or Undo (`world.stet`). It's proved that each puff adds just what it takes off that amount, and that no tool cuts it short (`jar.stet`). If the jar is then left alone for a second, at any speed, it's proved that the mist has all gone in, that the lid is as it was, and that a sealed jar has exactly 10 ml more (`resident.stet`). In an open jar, that covers up to five presses at once. It's also proved that a lid doesn't shut by itself once a measure has been started, or a tool has changed how much soil or gravel there is, or how many stones. It's only tested that Sow keeps it open too, that a tap or a pull on the lid doesn't, that an open jar only dries a little meanwhile and doesn't spill it, and what the label says.

**No stone comes to rest held up only by one steep wall.** A stone slides down any wall that's steeper than about 27 degrees, and stays between the walls as it goes. It stops on the floor, the ground, another stone or a flatter ledge, or where it's wedged, and moves on if its support is dug away. A press in the jar's air drops one stone, nudged clear of the glass and the ground, and a small one if a large one won't fit. Where none fits, the page says so, though not for a press outside the jar. It's proved that the water and the lid are then as they were (`world.stet`). The rest is only tested, in ready-made and drawn vessels.

**Drops follow the glass until they grow too heavy.** It's proved what the beads' step leaves on every pane (`beads.stet`, with the rule in `fates.stet`). A bead leaves the glass where it meets the ground or a pond. Otherwise it falls, whole, exactly when it outweighs its pane's grip, or else stays whole, and moves by one pane at most, to a lower one. It's proved of the jar's whole step that such a bead gets at least a hundredth of the way to the next pane, unless it's at a low point, and that no tool knocks a bead off the glass.

It's proved that a bead only stops where no pane beside it is lower, that the lid's panes are on the jar's present lid, that every pane can hold 0.6 ml and a low point no more, and that elsewhere only overhanging glass drops a bead (`glass.stet`). It's only tested that the other panes are on the walls, which way each faces, how the grip varies with the slope, that dew gathers into beads, that a drip is seen to fall from where its bead hung, even under a raised lid, and where drips and soaked-up beads end up.

**Each plant spreads only into moisture that suits it.** Moss needs 14 to 46%, ferns 40 to 60% and mushrooms 54% or more, and only moss grows on stone or gravel. It's proved that after any step or tool, and in the first jar, each new plant stands on the top of the ground in its plot, not under a pond, in such moisture (`jar.stet`). The claim has its own copy of those figures (`species.stet`). A seed is proved to take exactly when its plot is free and suits it (`garden.stet`). It's only tested that runners and spores bring seeds, and that plants grow and wither.

The rest is only tested: that the side by the window gets the rain, that mushrooms come up under a dip in the lid, that the lid comes to the hand, and that a scribble makes a sound vessel whose walls are where they were drawn. No wall comes within five cells of the middle, so a neck that's drawn to one side is widened to there. One test plants a drawn vessel, digs it, pulls its lid, gives it any strokes and commands, and then leaves it for a day on any perch (`world.tests`). The proofs are about calls that return, so it's only tested that nothing panics.

**Neither the label nor the hint covers the picked jar, or in Room view any jar.** The picture moves aside, or shrinks, by as little as will clear them. That's tested from close up in 32 sizes of window, and in Room view in six, from 320 by 568 and 667 by 360 up. In those six, it's also tested that every control is whole on screen, with no toast over it, and that no two words in the trays run together.

No claim covers the picture. Page tests run the shaders on a software GPU, and read the label. They look for the glass, ground, stones, vapor, dew, beads, drips, spray, mist, pond, spores, each kind of plant, the climate view, the guide lines and each of four jars. They also use every tool from the keyboard, and check that the controls don't cover the label. `slow/plant_mistakes.py` plants 50 mistakes in the page, one at a time, and checks that those tests or the compiler catch each. The page hasn't been run on a real GPU.

## The code

It's all in `site/src`.

- `rules/` is the jar and its room, on the CPU. Start with `jar.stet`.
- `draw/` has the shaders. Start with `painter.stet`. There are no images, since each shape is cut out of a quad.
- `resident.stet` is one jar with its carriage, and `collection.stet` is all of them, with the pick and Undo.
- `world.stet` joins those to presses, the commands and the camera, `keeper.stet` holds it and saves it, in the form that `saving.stet` gives, `session.stet` runs the page, and `app.stet`, `toolbar.stet`, `label.stet` and `comparison.stet` are its views.

The page uses Stet's look, icons, toasts and data_table. It leaves out tooltips, since each button has a word and the tool's hint is always shown; shortcuts, since every command is one visible button; dialog, since a new jar offers Undo in place of a question; and extra/undo, since it puts back a whole value, and the other jars have to stay as they are. It saves with `Storage` and not `storage.slot`, since a slot follows every other tab's saves as they're made.

`saved/` records the saved types. After changing one, run `stet accept`.
