# Everybody Wipes the Pole

Twenty thousand neighbors have six minutes to get somebody up a greased pole that's hung with bicycles, kettles and rice. They heap onto one another's shoulders, touch fresh grease, and slither off across the square with some of it on their shirts. Then they get up, laughing, and try again.

    stet run    # serves it at http://127.0.0.1:8080, for a browser that has WebGPU

- **Drag toward the pole** to lay a white lane, which brings people in to climb. Lanes fade after half a minute.
- **Drag away from the pole** to lay a yellow exit, which only the greasy take. It has to start within about 40 meters of the pole's foot, or it's a white lane. Without one they go back for another try, and the tower flops before it reaches anything to wipe.
- **Scroll or pinch** to zoom, and use the right button or two fingers to look around. The spyglass in the corner follows the top climber all the way down.
- **With a keyboard,** the arrows move the ring, and it lays a lane while Shift is held. Push it against the window's edge to look around.
- **Ask Auntie,** or press H, and she lays one way in and one exit for you.
- **Or just watch.** Auntie steers until you do, with the same sweeps that you have, and goes on to a new square after each party.

The toolbar also pauses, starts over, rubs out the lanes, lists the squares and turns on the band. "Show all" fits the whole square in the window, even on a phone.

## Lanes, walls, kettles and records

**Taking over.** A sweep takes over from Auntie, and rubs out the lanes if the day has moved on with her steering. If it hasn't, as when it's paused, they stay. They always stay when she's turned off by her button.

**Rubbing out** the lanes in mid-sweep makes the rest a new sweep, whoever is sweeping. So its color is decided afresh, and the rest of an exit may be white.

**Hints.** "Ask Auntie" lays one whole way in and one whole exit at once, as she would plan them for the square as it stands. The way in is white, the exit is yellow, and no wall breaks either. It works on every square, as often as the player likes, and while paused. It does nothing while she's steering, or once the day is won or lost.

- They're ordinary lanes, which fade or can be rubbed out, and the player's next sweep doesn't clear them. The player's own lanes stay, except where hers are drawn over them. As ever, a sweep leaves at most a kilometer of lanes, and the oldest go first. A hint takes none away on that account.
- A hint after the first ten seconds costs the day its kettles.
- A hint counts as the last sweep, so a sweep from the tip of its exit carries that exit on.
- "Let Auntie steer" stays off, and she lays nothing more until she's asked again.
- If the player is in the middle of a sweep, the rest of it is a new sweep from the same place, whose color is decided afresh.
- In a very messy square, her plan's way in could start off yellow, or be cut by its exit. Then the hint goes by the streets alone, as if they were empty.

**Jams.** A crowd takes up room, in open squares as well as walled ones. No square meter holds more than 40 people, not counting the tower and its slides. Somebody who would step or be elbowed into a full spot stays where they were, so a jam backs up along the street. It clears once its lanes are gone.

**Walls.** Nos. 1 to 4 are open. From No. 5 on, four walled plans take turns: Cloister Court, Windmill Wards, Zigzag Alleys and Long Terraces. The square's number mirrors its plan, and moves its gateways. Those are 13 meters wide, between green lanterns, and from No. 9 on they're 8 meters wide and there are fewer. A green mat marks each real opening on the ground. It's drawn over the crowd, who show through faintly, and under the lanes.

- Nobody gets through or over a wall, or is ever inside one. A slide that meets one ends in laughter on its own side.
- Nobody is smeared, bowled over or handed a prize across a wall. The prizes go out by the gateways.
- A lane moves nobody who's across a wall from it, and the greasy don't make for an exit that a wall hides. Somebody who's keen to climb gives up once a wall hides the pole.
- Onlookers don't notice how full the next street is, so it takes a lane to refill the pole's yard.
- A sweep across a wall is broken there by a red cross, and the announcer says why. Each piece is still a lane on its own side.
- Following the streets never turns a way in yellow, or a way out white, since a sweep only changes color inside the pole's yard. An exit has to start in that yard, or in sight of the pole, or where the last sweep left an exit.

**Kettles.** A win earns one kettle, or two or three if the time to spare, as displayed, reaches the square's two marks. On Nos. 1 to 4 those are 1:00 and 2:00, and in a walled square they're 0:45 and 1:30. A day earns nothing if Auntie steered or gave a hint after its first ten seconds, and the scoreboard says so from that moment. Handing over to her after the win costs nothing.

**The end of a day.** In any window from 320 by 480 upright or 568 by 320 on its side, the panel for a win or a loss covers no other control, and takes at most a third of the window's height. A win's panel, even Auntie's, has a button that puts it away for the rest of that day. The party goes on, and the toolbar still has "Next square".

**Records.** The browser keeps each square's best time to spare, from which its kettles follow. A record never gets worse, and only the player's own win sets one. A reload starts the morning of the square that the player last chose or steered. Starting over counts as choosing, and Auntie's moving on doesn't. Getting a hint counts as steering. If saved progress can't be read or written, the game still plays, and "Squares" says when it isn't being saved.

- A saved entry that can't be read, or can't be true, is left out, and the others are kept. Of two entries for one square, the better is kept. Saved text that isn't a JSON list of records at all has no entries to keep.
- "Squares" says so while anything in the saved records is unreadable. The next saved win keeps the good entries and drops the bad. A win that sets no record isn't saved.

**Squares** lists Nos. 1 to 12 and any other with a record, and takes any whole number from 1 to 4,294,967,295, with or without those commas. None is locked, and the square after the last is No. 1. The sun stands still while the list is open.

## Its rules

Each rule below says what's *proved*, which holds for every square and every way of playing, and what's *only tested*. A few things are *checked* as the game runs, which panics if the check fails.

These gaps are shared by all the rules:

- The proofs cover the game that the page calls. Nothing about the page or the picture is proved, nor are the numbers on the scoreboard.
- They don't rule out a panic, or a step that never ends.
- They take the game's own measures on trust. What counts as touching, what's in reach, and whether a wall is in the line of sight are only tested.
- Where a sweep's arrows go, what color they are and where a wall breaks them are only tested, and so is how people follow them.

It's proved that steering, whether by the player, by Auntie or with a hint, changes nothing in the square but its lanes. It's only tested that taking over keeps them until Auntie has had a tick.

Many of the tests use a *referee*, which watches every tick of whole days and takes its own measurements. `test/whole_days.stet` has it watch three days: Auntie on Nos. 1 and 10, and a player who scribbles on No. 9. `slow/more_days.sh` has it watch 97, with several kinds of player.

**The total grease never changes.**

- Proved: the drops on the pole, the people and the ground always add up to the same, and no level of the pole ever gets greasier.

**Grease only moves by touch.**

- Proved: it moves in just three ways, and each changes only the two things involved. Somebody wipes a level of the pole that they can reach, or treads on the tile under them, or brushes against somebody whom they're touching at that moment. A brush with a greasy person leaves neither spotless.
- Only tested: that every two people who touch are found, and so do smear each other.

**Each slide leaves the pole cleaner, and its climbers filthier between them.**

- This is only tested, of slides before the day is won or lost. So is that a player who feeds the pole from one side, with no exit, loses Nos. 1 and 2.
- A *flop* doesn't count as a slide, and may wipe nothing. That's a tower whose greasy footing gives way before it reaches fresh grease.
- Footing goes by the tower's average. So a tower in which two shirts in five are greasy can still reach the top, if they aren't soaked.

**Nobody rises without somebody underneath.**

- Proved: everybody is on the ground, sliding, or in exactly one place in the tower. After every step, each climber who's off the ground has somebody else beneath them, no more than a level lower and less than a body's width to the side. A slide never goes upward.

**Everybody gets up laughing.**

- Proved: the only way out of a tower is to slide, and the only way out of a slide is to laugh, on the ground. That includes a bystander who's bowled over.
- Only tested: that they do get up. The referee sees every slide end within 6 seconds, and every laugh last from about 2 seconds to 4.

**Every seeded square has enough clean shirts to win.**

- Proved: every day starts with 20,000 people in clean shirts, inside the square and outside every wall, stall, tree and fountain. Nobody is ever added or lost. That's enough to build a fresh tower for each armful of grease, and one more for the prizes, without using anybody twice. This is only a count, and says nothing about traffic or time.
- Checked: that the street plan has room for them all.
- Only tested: that everybody has a way to walk to the pole, on the first 40 squares and on random ones.
- Only tested: that a square can be won before sunset. Auntie wins the first 40, No. 1000 and No. 4,294,967,295. She wins the walled ones among those in time for the higher mark, and Nos. 1 to 4 at the same ticks as before there were walls.
- Only tested: that Nos. 5 to 12 take some skill. Repeating one straight sweep through the pole loses in all four directions, and random sweeps toward it win two of them at most.

**It takes somebody at the top by sunset to win.**

- Proved: a day is won just when somebody first gets to the top. By sunset it's either won or lost, and it stays so.
- Only tested: that a day is never lost before sunset.

**The prizes go from hand to hand.**

- Proved: a prize is only untied once the day is won, and starts within reach of somebody at the top. From then on somebody always holds it, and it only passes to somebody within two arms' length, both sideways and up or down.
- Only tested: that the prizes do come down, find the gateways and go out over the crowd.

**Nothing crosses a wall.**

- Proved: nobody is ever inside a wall, or gets across one, even in the air. Nobody is smeared, elbowed, bowled over or handed a prize across one, and no grease gets under one.
- Proved: when the lanes' pull is worked out, none reaches across a wall or comes from a broken arrow. The greasy never pick an exit that's out of sight.
- Only tested: that the lanes go by this square's own walls, and that their pull is kept up to date.
- Checked: that no climber meets a wall. It's tested that no plan has one within 24 meters of the pole.

**A crowd takes up room.**

- Proved: nobody who's standing or laughing ever moves into a patch of two tiles by two that then has more than 40 such people. Any square meter that's square to the paving lies inside one of those patches. That leaves out somebody whose slide ends in the patch that they were already in.
- Only tested: that no square meter holds more than 40 even so. The proof takes the game's word for who's on which tile, so the referee counts them for itself on every tick, including those who lie laughing.
- Only tested: that people do move where there's room, that a jam shows in the street, and that no square meter holds more than 10 a minute after its lanes are rubbed out. So is that a tick in a jam of two lanes takes at most four times as long as in the morning, which is timed natively. `test/jams.stet` tries 12 jams, and `slow/more_days.sh` tries 64.

**A hint lays only lanes that a player could have swept.**

- Proved: asking lays all of the hint's arrows and no others, takes away no arrow that's more than 3 meters from them, and leaves the player steering. It changes nothing while Auntie steers, or once the day is won or lost.
- Checked, for every hint: its way in is white, its exit is yellow, and neither is broken. If her plan fails, she plans for empty streets instead, and the game only panics if that fails too. It's tested on random squares that it doesn't.
- Only tested: that the hint is the pair she'd sweep, that each lane reaches the pole with no gap, that a tower then slides, and that a drag goes on afterward. Its arrows come from the same code as a player's sweep.

**Only the player's own win sets a record, and no record gets worse.**

- Proved: an undecided day stops being the player's own just when Auntie steers it or gives a hint after its first ten seconds, and then for good. Only the player's own win earns kettles or sets a record, and only on its own square. A better win always replaces a record, and no win lowers or removes one.
- Only tested: that the time to spare is worked out rightly, and that records are saved and loaded. The tests try another tab's record, nonsense and full storage.
- Only tested: that a bad entry never costs good records, on drawn mixes of good and bad ones, and that "Squares" warns of it.
- A browser has no lock on its storage, so if two tabs save wins within a few milliseconds, one may be lost.

**The page's tests** draw it on a software GPU, and look for the crowd, the tower, the grease, the lanes, the prizes, the laughter and the fireworks. They look for the walls, the gateways, their mats and a broken lane too. They watch Auntie win a day, win one by hand and reload, lose one and try again, pick squares, ask Auntie, pinch, pan with two fingers and with Shift, sweep while zoomed in, play by keyboard, and lose the GPU while hidden or paused. They check the panels for overlaps, and the announcer's height, in about 160 windows down to 320 by 480. That's during play and after each kind of ending, with a mouse and with touch. They put the win's panel away by touch and by keyboard. Panning with the right button has no test. The page hasn't been timed on a real GPU, and the sound hasn't been listened to.

## The code

It's all in site/src, and the referee is in test/referee.

- `rules/` is the world, and knows nothing of the page. Start with `day.stet`, which has the claims about a whole day. `masonry.stet` has the plans of the walls, and `barrier.stet` stops people at them. `room.stet` stops them at a full spot. `hint.stet` turns Auntie's plan into a hint.
- `game.stet` runs a day as Wasm, 30 times a second, and hands the page a snapshot and a report.
- `records.stet` has the rules of the records, and `progress.stet` keeps them in the browser.
- `picture/` draws a snapshot. Start with `scene.stet`. There are no images, since each shape is cut out by a shader.
- `app.stet` is the page, `session.stet` its loop, and `controls.stet` its pointer.

The page uses Stet's look, icons, dialog, tooltips and shortcuts, along with extra/data_table, extra/gestures and the rules and buttons of extra/zoomable. It leaves out the `Zoomable` view, because a drag has to steer and the canvas has to be drawn again at each scale. It leaves out toasts, because the announcer is one line that's always there. It leaves out the combobox, because a square's number is typed in full and isn't picked from suggestions.
