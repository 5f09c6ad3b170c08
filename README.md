# Everybody Wipes the Pole

This is a game for the browser, in which twenty thousand neighbors have six minutes to get somebody up a greased pole that's hung with bicycles, kettles and rice. They heap onto one another's shoulders, touch fresh grease, and slide off with some of it on their shirts. Each slide leaves the pole cleaner, but nobody can stand on greasy people. So you direct the traffic, bringing clean shirts in along one lane and leading the greasy out along another.

## Play your first square

1. Run this in the project's folder:

       stet run

2. Open http://127.0.0.1:8080 in a browser that has WebGPU. Square No. 1 starts, with Auntie steering to show how it's done.
3. Press A to turn her off, and then Shift+R to start the square over.
4. Drag once from the right edge of the crowd, straight through the foot of the pole, to the left edge. White arrows lead in to the pole, and yellow ones lead out.
5. Watch a tower rise. Within twenty seconds it slides, and the announcer calls "The Peacock!"

To win, keep sweeping clean shirts in until the pole is wiped to the top.

Scroll or pinch to zoom, and look around with the right button or two fingers. "Show all" fits the whole square in the window, and the spyglass follows the top climber. With a keyboard, the arrows move the ring, which lays a lane while Shift is held, and looks around at the window's edge. The toolbar rubs out the lanes, pauses, starts over, goes to the next square and turns on the band, and "How to play" lists its keys.

## The rules, and how sure we are of them

What's *proved* holds for every square and every way of playing. What's *only tested* has been tried on examples, and that goes for any rule here that isn't said to be proved. What's *checked* is tested as the game runs, and the game panics if it fails.

The proofs don't cover the page, the picture or the scoreboard, and they don't rule out a panic or a step that never ends. They also trust the game's own measures of what's touching, in reach or in sight.

### Lanes

A sweep toward the pole lays a white lane, which brings people in to climb. A sweep away from it lays a yellow exit, which only the greasy take. An exit has to start within about 40 meters of the pole's foot, or it's white. Without one, the greasy go back for another try, and the tower flops.

Lanes fade after half a minute. A sweep leaves at most a kilometer of them, and the oldest go first. If they're rubbed out or a hint is given in mid-sweep, whoever is sweeping, the rest is a new sweep from the same place, and its color is decided afresh.

It's proved that steering, by the player, by Auntie or with a hint, changes nothing in the square but its lanes. Where the arrows go, their colors and how people follow them are only tested.

### Grease

The total grease never changes, and it only moves by touch. Each slide leaves the pole cleaner, and its climbers filthier between them. A tower whose greasy footing gives way first is a *flop*, and may wipe nothing. Footing goes by the tower's average, so two shirts in five can be greasy if they aren't soaked.

- It's proved that the drops on the pole, the people and the ground always add up to the same, and that no level of the pole gets greasier.
- It's proved that grease moves in just three ways, each of which changes only the two things involved. Somebody wipes a level that they can reach, treads on the tile under them, or brushes somebody whom they're touching. A brush with a greasy person leaves neither spotless.
- It's only tested that every two people who touch are found, and that each slide before the day's end does its wiping.

### Towers

Nobody rises without somebody underneath, and everybody gets up laughing.

- It's proved that everybody is on the ground, sliding, or in exactly one place in the tower. Each climber who's off the ground has somebody beneath them, no more than a level lower and less than a body's width to the side. A slide never goes upward.
- It's proved that the only way out of a tower is to slide, and the only way out of a slide is to laugh on the ground, even for a bystander who's bowled over.
- It's only tested that they do get up. A slide ends within 6 seconds, and a laugh lasts from about 2 seconds to 4.

### Jams

No square meter holds more than 40 people, not counting the tower and its slides. Somebody who would step or be elbowed into a full spot stays where they were, so a jam backs up along the street. It clears once its lanes are gone.

- It's proved that nobody who's standing or laughing moves into a patch of 2 meters by 2 that then holds more than 40 such people. That leaves out somebody whose slide ends in the patch that they were already in, and it trusts the game's count of who's on each tile.
- So the limit for a square meter is only tested. So is that people move where there's room, that a jam shows, and that it thins to 10 on a square meter within a minute of losing its lanes. A tick in a jam of two lanes is tested, natively, to take at most four times as long as in the morning.

### Walls

Nos. 1 to 4 are open. From No. 5 on, four walled plans take turns: Cloister Court, Windmill Wards, Zigzag Alleys and Long Terraces. The square's number mirrors its plan and moves its gateways. Those are 13 meters wide, and from No. 9 on they're fewer and 8 meters wide. Each has green lanterns, and a green mat that marks its opening, over the crowd and under the lanes.

A wall stops people, grease, prizes and the pull of a lane, and a slide that meets one ends on its own side. Somebody who's keen to climb gives up once a wall hides the pole. Onlookers don't notice how full the next street is, so it takes a lane to refill the pole's yard.

A sweep across a wall is broken there by a red cross, and the announcer says why. Each piece is still a lane. A sweep only changes color inside the yard, so it can follow the streets however they wind. Here an exit also has to start in the yard, in sight of the pole, or where the last sweep or hint left an exit.

- It's proved that nobody is ever inside a wall or gets across one, even in the air. Nobody is smeared, elbowed, bowled over or handed a prize across one, and no grease gets under one.
- It's proved that when the lanes' pull is worked out, none reaches across a wall or comes from a broken arrow, and that the greasy never pick an exit that's out of sight. It's only tested that the lanes go by this square's own walls, and that their pull is kept up to date.
- It's checked that no climber meets a wall, and tested that no plan has one within 24 meters of the pole.

### Winning

A day is won when somebody gets to the top by sunset. The prizes then pass from hand to hand, and go out over the crowd by the gateways. Every square has enough clean shirts to win.

- It's proved that a day is won just when somebody first gets to the top, and that by sunset it's won or lost for good. It's only tested that a day is never lost sooner.
- It's proved that a prize is only untied after a win, within reach of somebody at the top. From then on somebody always holds it, and it only passes to somebody within two arms' length, both sideways and up or down. It's only tested that the prizes come down and go out.
- It's proved that every day starts with 20,000 clean shirts, inside the square and outside every wall, stall, tree and fountain, and that nobody is added or lost. That's enough for a fresh tower for each armful of grease and one for the prizes, which says nothing about traffic or time. It's checked that the plan has room for them, and only tested that they can all walk to the pole.
- It's only tested that a square can be won in time. Auntie wins the first 40, No. 1000 and No. 4,294,967,295, and reaches the higher mark in the walled ones.
- It's only tested that winning takes skill. Feeding the pole with no exit loses Nos. 1 and 2. On Nos. 5 to 12, repeating one straight sweep loses in all four directions, and random sweeps win two of them at most.

The panel for a win or a loss covers no other control, and takes at most a third of the window's height, down to 320 by 480 upright or 568 by 320 on its side. Any win's panel can be put away for the rest of the day, while the party goes on.

### Auntie and her hints

Auntie steers until you do, with the same sweeps that you have, and goes on to a new square after each party. A sweep takes over from her, and rubs out the lanes if the day has moved on with her steering. They stay if it hasn't, as when it's paused, or if she's turned off by her button.

"Ask Auntie", or H, lays the way in and the exit that she would plan for the square as it stands, and leaves you steering. In a very messy square, where that pair would be the wrong color or cut itself, she plans for empty streets instead. You can ask on any square, as often as you like and while paused, but not while she's steering or once the day is over. Her lanes are ordinary ones, which your next sweep doesn't clear. Yours stay too, even beyond the kilometer, except where hers are drawn over them.

- It's proved that asking lays all of the hint's arrows and no others, takes away no arrow that's more than 3 meters from them, and leaves you steering. While she steers, or once the day is over, it changes nothing.
- It's checked that every hint's way in is white, its exit is yellow, and neither is broken. It's only tested that empty streets always give such a pair.
- It's only tested that a hint is the pair that she'd sweep, that its lanes reach the pole with no gap, and that a tower then slides.

### Kettles and records

A win earns one kettle, or two or three if the time to spare, as displayed, reaches the square's two marks. Those are 1:00 and 2:00 in an open square, and 0:45 and 1:30 in a walled one. A win is your own unless Auntie steered or gave a hint after the day's first ten seconds, which the scoreboard shows from that moment. Handing over to her after the win costs nothing.

The browser keeps each square's best time to spare, from which its kettles follow. A saved entry that can't be read, or can't be true, is left out, and so is the worse of two for one square. Text that isn't a JSON list of records has no entries to keep. "Squares" warns of any of these until a new record is saved, which drops the bad entries. A win that sets no record saves nothing. If progress can't be read or saved, the game still plays, and "Squares" says when it isn't being saved. A browser has no lock on its storage, so if two tabs save wins within a few milliseconds, one may be lost.

- It's proved that an undecided day stops being your own just when Auntie steers it or gives a hint after ten seconds, and then for good. Only your own win earns kettles or sets a record, and only on its own square. A better win always replaces a record, and no win lowers or removes one.
- Working out the time to spare, saving, loading and the warning are only tested.

### Choosing a square

"Squares" lists Nos. 1 to 12 and any other with a record, and the sun stands still while it's open. It also takes any whole number from 1 to 4,294,967,295, with or without those commas. None is locked, and the square after the last is No. 1.

A reload starts the morning of the square that you last chose or steered. Starting over counts as choosing and a hint counts as steering, but Auntie's moving on is neither.

## The code

The game is in site/src.

- `rules/` is the world, and knows nothing of the page. Start with `day.stet`, which has the claims about a whole day. Auntie plans an open square in `pinwheel.stet`, and a walled one in `scout.stet`.
- `game.stet` runs a day as Wasm, 30 times a second, and hands the page a snapshot and a report.
- `records.stet` has the rules of the records, and `progress.stet` keeps them in the browser.
- `picture/` draws a snapshot with shaders, and has no images. Start with `scene.stet`.
- `app.stet` is the page, `session.stet` is its loop, and `controls.stet` is its pointer.

The page uses Stet's look, icons, dialog, tooltips and shortcuts, along with extra/data_table, extra/gestures and the rules and buttons of extra/zoomable. It leaves out the `Zoomable` view, because a drag has to steer and the canvas has to be drawn again at each scale. It leaves out toasts, because the announcer is one line that's always there, and the combobox, because a square's number is typed in full.

## The checks

`stet prove --thorough` proves the claims, and `stet test --thorough --scripts` runs these tests.

- Each module's tests are beside it.
- site/src/page_tests plays the page on a software GPU, with a file for each subject.
- test/whole_days.stet plays three whole days, and test/jams.stet makes 12 jams. The *referee* in test/referee watches them with its own measurements, so that it can't share the game's mistakes.

slow/more_days.sh is run by hand, and tries 97 days and 64 jams. Among those are Auntie's wins on Nos. 1 to 12, which have to come at exact ticks. Panning with the right button has no test, the page hasn't been timed on a real GPU, and nobody has listened to the sound.
