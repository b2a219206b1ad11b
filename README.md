# Weather in a Jar

A sealed terrarium that waters itself, though rarely evenly. Warm soil gives up vapor, which beads on the coolest glass and runs down to drip from the low points. Moss takes the drier ground, ferns the damp and mushrooms the wet, so the plants slowly draw a map of the rain. It's written in Stet, and drawn in the browser by WebGPU. A day lasts 160 seconds.

- **Carry** the jar to the cold window, the lamp, the stove or the dark shelf, where the mushrooms glow. **Turn** it, and the other side gets the rain. Tap it to shake down the dew.
- Pull the **lid** into a funnel, and it drips there.
- Draw your own **glass**, fill it with **gravel**, **soil** and **stones**, add a measure of **water**, and **seal** it. Plants come up by themselves, or you can **sow** them. More water makes a swamp, and then a pond.
- **Climate** shows the air's warmth and wind, and what each part of the soil would suit. **Faster** runs at six times the speed.

The jar isn't saved, so a reload starts again.

    stet run      # serves it at http://127.0.0.1:8080
    stet prove    # proves the claims
    stet test     # runs the tests, which need Chromium

## The rules that it keeps

**While the lid is shut, the water in air, glass, soil and plants adds up to the same number.** This is proved of each step of the weather, wherever the jar stands, and of reshaping the lid and tapping the glass (`jar.stet`). Water is kept in whole units, in a ledger whose ways in and out are proved to leave the total alone while the lid is shut (`water.stet`). The four rounded figures for the label are proved to add up to its total (`tally.stet`). The tools that put things in or dig them out open the lid, which is only tested.

**No water is left outside the glass, in any vessel, open or shut.** It's proved that no step or tool leaves vapor or liquid in a cell that's marked as outside (`jar.stet`). That a plant's root and each pane's cell are inside is checked as the jar runs. It's only tested that the marks match the vessel, that a falling drip stays within a cell of the inside and reaches the ground, and that an open jar's total shows its loss.

The water also stays part of the weather, which is only tested. A plant that's pressed against the glass gives off no vapor. Vapor in a gap that has no glass to make dew on turns back to liquid, and a drip that the lid overtakes clings to it.

**No stone comes to rest held up only by one steep wall.** A stone slides down any wall that's steeper than about 27 degrees, and stays between the walls as it goes. It stops on the floor, the ground, another stone or a flatter ledge, or where it's wedged, and moves on if its support is dug away. One that's put down just touching a wall is nudged clear of it. All this is only tested, in ready-made and drawn vessels.

**Drops follow the glass until they grow too heavy.** It's proved that a bead's move takes it off the glass, whole, exactly when it outweighs its pane's grip, and that otherwise it can only go to a lower pane next to its own (`beads.stet`). It's only tested that the panes' heights and grips match the vessel, that beads keep moving, that they soak in where the glass meets the ground, and that drips land in the right place.

**Each plant spreads only into moisture that suits it.** Moss needs 14 to 46%, ferns 40 to 60% and mushrooms 54% or more, and only moss grows on stone or gravel. Runners and spores all start plants through one function. It's proved to start one exactly when the plot is free and suits it, and only in a solid cell of that plot whose water is in the plant's range. Growing is proved to start none (`garden.stet`). Finding the top of the ground, drowning and withering are only tested.

The rest is only tested: that the side by the window gets the rain, that mushrooms come up under a dip in the lid, and that a scribble makes a sound vessel. No claim covers the picture. Page tests run the shaders on a software GPU, look for the glass, ground, stones, dew, drops, pond and each kind of plant, and read the label. It hasn't been run on a real GPU.

## The code

It's all in `site/src`.

- `rules/` is the jar and its room, on the CPU. Start with `jar.stet`.
- `draw/` has the shaders. Start with `painter.stet`. There are no images, since each shape is cut out of a quad.
- `world.stet` joins the jar to the pointer and the camera, `session.stet` has the page's state, and `app.stet`, `toolbar.stet` and `label.stet` are its views.

The page uses Stet's look, icons and toasts. It leaves out tooltips, since each button has a word and the tool's hint is always shown; shortcuts, since every command is one visible button; and dialog, since a new jar offers Undo in place of a question.
