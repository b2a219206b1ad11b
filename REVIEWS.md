# Reviews

## 2027-01-09, at b5fccf3 (after Mist)

### Bugs, worst first

All three were seen in the page, in a test's tab.

**1. A Flask with deep soil spills Water and Mist long before it's full, and the page doesn't say so.**

- Input: press Glass, then Flask. Hold Soil in its neck for 15 seconds, and press Water once. A second after "Pouring…" ends, press Mist four times, a fifth of a second apart, and wait two seconds.
- Right answer: the jar keeps the 740 ml measure and the 40 ml of mist, less a little drying, or else it refuses them. The ticket says that a mist puts in exactly 10 ml. README.md said that neither fills a jar past the brim, that an open jar doesn't spill a mist, and that overflowing takes a drawn vessel with a ledge. The same steps in the Jar keep 793.9 of 800 ml, and three mists add 27.7.
- What it did: water stood up to the rim, over soil that was mostly dry. "All water" was 602.1 ml after the measure, and the four mists added 23.5. A second Water was accepted, and added 148 of its 740 ml. There was no message, and no spill is drawn.
- With ten seconds of soil, the first measure stays in, and the second adds about 250 of its 710 ml. The Jar, Globe and Bowl didn't spill at any depth that was tried.

**2. A new jar is lost if its tab is left within ten seconds and never shown again, though Undo has ended.**

- Input: on a first visit, press Glass, then Bowl. Hold Soil for two seconds, press Water, and five seconds later Seal. Switch to another tab, close the jar's tab an hour later without showing it, and open the page again.
- Right answer: the sealed bowl, with 279.9 ml. README.md says that a reload loses nothing that you finished doing, unless Undo is on offer, and the hidden tab had stopped offering it. It also says that a hidden tab doesn't save, but not that this loses finished work.
- What it did: it opened on the first jar, with 374.8 ml, and no message. The bowl was gone.

**3. At 320 by 568 in Room view, three toasts cover the label's controls.**

- Input: press New jar and Room, then Water until it's refused, and then Mist. That's the ticket's case 6, in Room view.
- Right answer: every control is whole on screen, as the ticket says that it must be.
- What it did: the third toast hid the Jar and Place lists. After one more press of Mist, New jar, Copy and Remove were hidden too. They come back as the toasts lapse or are dismissed. From close up, four toasts covered no control, at that size or at 667 by 360.

### For the owner to decide

Each was tried. The first five are gaps that README.md names.

- **An idle second window wipes out work.** With two in view, press Copy in the first, let Undo lapse, and mist the copy. Hide that one for four seconds, and show it again. The copy is gone, with no message.
- **A save that can't be read is written over at once.** With one jar's place spoiled in a four-jar save, all four were replaced by the first jar, and no copy was kept.
- **A little soil on a ledge kills what's under it.** In a drawn hourglass, a quarter of a second of Soil on the upper ledge took the plants beneath it from 34 to 4 in two seconds.
- **A burst of mist into an open jar takes more than the ticket's second.** Twenty presses at once took 2.7 seconds.
- **A drawn vessel can overflow at a ledge.** Filled with Water, 3 of 1,000 empty ones spilled, by 6 to 17 ml.
- **Undo doesn't lapse while the mouse rests on its toast.** Someone who plays on by keyboard has none of the new jar saved meanwhile. A reload 40 seconds later lost it.
- **Arrow keys in the Place list move the jars in between.** Each key press is a swap, so taking Jar 1 from the sill to the stove with three presses of Down moved all three other jars.

### What else was tried, and held

- 4,000 random sessions of 40 deeds, in ready-made, zigzag and scribbled vessels, with every tool that works on a jar, Water and bursts of Mist. None panicked, and each could be saved and loaded.
- One mist in each of 1,500 empty drawn vessels, and in a new jar in every place at both speeds. None spilled.
- Four misted jars for 60 days. Each kept exactly 414.8 ml, and the room could always be saved.
- Digging under 600 heaps of stones and soil. Nothing was left in midair.
- Over 100 sizes of window with four jars, from close up and in Room view. No control was cut off or under another, and no words ran together.
- A lid pulled into a flood, and beads left in an open jar for ten days. Neither matters: under 1 ml each.

It wasn't run on a real GPU or a real phone.

### What's called proved

In a scratch copy, every claim was still proved with all of these slips in it: Water and Mist are refused whenever Faster is on; an open jar throws its mist away; no jar takes a step while Climate is on; and the time and the way each jar faces are saved wrongly. README.md now says that those parts are only tested, and that the brim limits the amount of water and not its level.

## 2027-01-09, at 99a9fa2 (a second look)

The program is the same as above, so those three bugs still stand. This review looked at the plants, ponds and picture, and drove the built page in headless Chromium, in real time.

### Bugs, worst first

**1. Mushrooms come up at the bottom of a flooded Flask, and the label counts ones that can't be seen.** This was seen in a test's tab.

- Input: press Glass, then Flask. Hold Soil in the middle of its neck for six seconds. Press Water three times, 15 seconds apart, and 15 seconds later press Seal and Faster. All the soil is now under water.
- Right answer: no plants. README.md calls it proved that each new plant is "not under a pond", and a Jar or Globe whose soil is all under water has none.
- What it did: the label gave 15 mushrooms on day 2, and 16 on day 5. The picture has only two or three stalks, where the soil meets the right wall, about 11 cells under the surface. The claims allow this, so they say less than README.md does.
- Without a flood, the count is still more than the picture shows. With nine seconds of soil and one measure, the label gave 20 mushrooms on day 3, and there were a few stalks and no caps. In a like run, 12 of 24 mushrooms and 26 of 55 mosses had glass right on top of their soil.

**2. With four jars, a browser that's killed loses over two minutes of finished work.** This was seen in Chromium.

- Input: in a new profile, press Copy three times. Three and a half minutes later, give Jar 4 a measure and seal it, at 755.3 ml. Watch for two and a half minutes more, kill the browser with SIGKILL, and open the page again.
- Right answer: Jar 4 with 755.3 ml. README.md says that a killed browser "may lose its last minute of saves".
- What it did: Jar 4 had 374.8 ml, and the clock had gone back a whole day, with no message. The timing matters: the browser's storage was written to disk 3, 57 and 208 seconds in, and not again by 369.

### For the owner to decide

Each was tried. The last is a gap that README.md names.

- **Lid reshapes the picked jar from anywhere above or below it, with no Undo.** A click on the hint's words pulled a full funnel. In Room view with Jar 3 picked, a press on Jar 4's lid put a funnel in Jar 3, on the shelf above it.
- **A press that's let go in another tab goes on.** Press Soil in the first jar, switch tabs, and let go there. Back on the page, soil poured under the mouse with no button down, and in five seconds took about 100 plants to one. The input was emulated, so a desktop may differ.
- **Soil heaps to the right of the hand.** Held in the middle of the Jar for four seconds, it put 419 grains on the right and 295 on the left. In the Flask, six seconds left it about eight cells higher at the right wall. With Faster it lies evenly.
- **A pond counts as air.** In a Jar that's filled to the brim, over half of the 100 ml or so "In the air" is under water. Climate draws wind through the pond, and colors the drowned soil as suiting mushrooms.
- **A tab that still has the one-jar page wipes out the room.** Showing it replaced a three-jar save with its own jar.

### What else was tried, and held

- Rooms that were saved in the middle of a pour by real builds of the one-jar page and the page before Mist. Both opened, and finished their measures.
- Leaving the page and coming Back, a frozen tab, and real switches of tab. Saving went on after each.
- Undo by touch and by F8, and under a dozen other toasts. It was never pushed out, and lapsed after a touch or a key.
- 500 random sessions of lid pulls, tools, Water and Mist. The jar passed the checks for a save at every one of their 560,000 steps.
- Each ready-made vessel in each place for ten days, with and without gravel. All 32 had all three kinds of plant at the end.
- A funnel at five points of each ready-made lid, in each place. Most of the drips fell under it in all 80.
- Four jars with Faster, with the drawing turned off. The page kept 38 frames a second or more, and the save was 500 KB.
- Room view with Glass in hand, in six small windows, and windows down to one pixel. The label, table and hint didn't overlap in the six, and the page ran on after the rest.

It wasn't run on a real GPU or a real phone. README.md's list of what's proved wasn't gone through again.
