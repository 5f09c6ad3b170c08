# Everybody Wipes the Pole

Twenty thousand neighbors have six minutes to get somebody up a greased pole that's hung with bicycles, kettles and rice. They heap onto one another's shoulders, touch fresh grease, and slither off across the square with some of it on their shirts. Then they get up, laughing, and try again.

    stet run    # serves it at http://127.0.0.1:8080, for a browser that has WebGPU

- **Drag toward the pole** to lay a white lane, which brings people in to climb. Lanes fade after half a minute.
- **Drag away from the pole** to lay a yellow exit, which only the greasy take. It has to start within about 40 meters of the pole's foot, or it's a white lane. Without one they go back for another try, and the tower flops before it reaches anything to wipe.
- **Scroll or pinch** to zoom, and use the right button or two fingers to look around. The spyglass in the corner follows the top climber all the way down.
- **With a keyboard,** the arrows move the ring, and it lays a lane while Shift is held. Push it against the window's edge to look around.
- **Ask Auntie,** or press H, and she lays one way in and one exit for you.
- **Or just watch.** Auntie steers until you do, with the same sweeps that you have, and goes on to a new square after each party.

The toolbar also pauses, starts over, rubs out the lanes, lists the squares and turns on the band. "Show all" fits the whole square in the window, even on a phone.

## A question for the owner

**Should a hint cost the day its kettles?** The ticket for "Ask Auntie" doesn't say. Only the player's own win may set a record, and somebody who does nothing but ask wins with her lanes alone. So for now, asking after the first ten seconds counts as her steering. A record that was set wrongly could never be taken back.

## Hints, walls, kettles and records

**Hints.** "Ask Auntie" lays one whole way in and one whole exit at once, as she would plan them for the square as it stands. The way in is white, the exit is yellow, and no wall breaks either. It works on every square, as often as the player likes, and while paused. It does nothing while she's steering, or once the day is won or lost.

- They're ordinary lanes, which fade or can be rubbed out, and the player's next sweep doesn't clear them. The player's own lanes stay, except where hers are drawn over them. As ever, a sweep leaves at most a kilometer of lanes, and the oldest go first. A hint takes none away on that account.
- "Let Auntie steer" stays off, and she lays nothing more until she's asked again.
- If the player is in the middle of a sweep, the rest of it is a new sweep from the same place, whose color is decided afresh.
- In a very messy square, her plan's way in could start off yellow, or be cut by its exit. Then the hint goes by the streets alone, as if they were empty.

**Walls.** Nos. 1 to 4 are open. From No. 5 on, four walled plans take turns: Cloister Court, Windmill Wards, Zigzag Alleys and Long Terraces. The square's number mirrors its plan, and moves its gateways. Those are 13 meters wide, between green lanterns, and from No. 9 on they're 8 meters wide and there are fewer. A green mat marks each real opening on the ground. It's drawn over the crowd, who show through faintly, and under the lanes.

- Nobody gets through or over a wall, or is ever inside one. A slide that meets one ends in laughter on its own side.
- Nobody is smeared, bowled over or handed a prize across a wall. The prizes go out by the gateways.
- A lane moves nobody who's across a wall from it, and the greasy don't make for an exit that a wall hides. Somebody who's keen to climb gives up once a wall hides the pole.
- Onlookers don't notice how full the next street is, so it takes a lane to refill the pole's yard.
- A sweep across a wall is broken there by a red cross, and the announcer says why. Each piece is still a lane on its own side.
- Following the streets never turns a way in yellow, or a way out white, since a sweep only changes color inside the pole's yard. An exit has to start in that yard, or in sight of the pole, or where the last sweep left an exit.

**Kettles.** A win earns one kettle, or two or three if the time to spare, as displayed, reaches the square's two marks. On Nos. 1 to 4 those are 1:00 and 2:00, and in a walled square they're 0:45 and 1:30. A day earns nothing if Auntie steered or gave a hint after its first ten seconds, and the scoreboard says so from that moment. Handing over to her after the win costs nothing.

**Records.** The browser keeps each square's best time to spare, from which its kettles follow. A record never gets worse, and only the player's own win sets one. A reload starts the morning of the square that the player last chose or steered. Starting over counts as choosing, and Auntie's moving on doesn't. Getting a hint counts as steering. If saved progress can't be read or written, the game still plays, and "Squares" says when it isn't being saved.

**Squares** lists Nos. 1 to 12 and any other with a record, and takes any whole number from 1 to 4,294,967,295, with or without those commas. None is locked, and the square after the last is No. 1. The sun stands still while the list is open.

## Its rules

The proofs reach up to the game that the page calls. It's proved that an order, such as asking for a hint, changes nothing in the day but its lanes, and that apart from Auntie's lanes, a step of the game is exactly one step of the day. They say nothing about a call that panics or never ends.

Where they stop, a *referee* takes over. That's a test which watches every tick of whole days, with its own measurements and without seeing the ladders. In `test/whole_days.stet` it watches Auntie on Nos. 1 and 10, and a wild player on No. 9. In `slow/more_days.sh` it watches 96 days, of those two, of a player who only asks for hints, and of players who don't read the streets.

**Nothing crosses a wall.** It's proved that nobody starts a day on a tile that a wall stands on, and that in each step, the rectangle of tiles from where somebody was to where they end up has no such tile. That holds in the air too. For climbers it's checked on every step, which panics otherwise, and it's tested that no plan has a wall within 24 meters of the pole. The same is proved of the tiles between two people who smear, elbow or bowl each other over, and between a prize's giver and taker. Grease only reaches a tile that somebody is on, so none gets under a wall. The referee measures moves, first smears, tumbles and passes against the walls as they're drawn.

It's also proved that when the lanes are charted, each tile that follows an arrow follows an unbroken one, with no wall between, and that nobody picks an exit which the test of sight calls hidden. That test itself is only tested, and so are the lanes' colors and breaks, and the way that the prizes find the gateways.

**A hint lays only lanes that a player could have swept.** Its arrows come from the same code as a player's sweep, run on a square with no other lanes. That its way in is white, its exit is yellow and neither is broken is checked on every call, which panics if even the plan for empty streets fails. It's proved that no hint gets past that check, and tested on generated squares that the plan for empty streets passes. It's proved that asking lays all of the hint's arrows and no others, takes away none that's more than 3 meters from them, and leaves the player steering, and that it changes nothing while Auntie steers or once the day is decided. These are only tested: that the hint is the pair she'd sweep, that each lane reaches the pole with no gap, which the referee tries every 2 seconds, that a tower slides, and that a drag goes on afterward.

**Everybody has a way to walk to the pole.** This is only tested, from every open tile of the first 40 squares and of generated ones.

**Only the player's own win sets a record, and no record gets worse.** It's proved that a day stops counting just when Auntie steers it or gives a hint after ten seconds, and for good, and that only a win which counts earns kettles. It's proved that noting a day never loses or lowers a record, and only changes that square's, to the time of such a win. Saving and loading them is only tested, with another tab's record, with nonsense and with full storage. A browser has no lock on its storage, so if two tabs save wins within a few milliseconds, one may be lost.

**The total grease never changes.** This is proved of every step and every order, in whole drops, of the pole, the people and the ground together. So is that no level of the pole ever gets greasier.

**Grease only moves by touch.** There are three ways to move it, and it's proved that each changes only the two things involved. These are proved of a running day's own bodies:

- A tile only changes if somebody is on the ground there at the end of the step.
- Wiping only changes a level that's in somebody's reach, and the shirts of those who can reach the pole.
- When two people jostle, nothing passes unless they touch at that moment. They may be elbowed apart later in the step.

It's also proved that a brush with a greasy person leaves nobody spotless. What counts as touching, and finding all the pairs who do, are only tested. The referee looks for a touch behind every shirt, tile and level that changes, with an allowance for the elbowing.

**Nobody rises without somebody underneath.** It's proved that everybody is always on the ground, sliding, or in exactly one place in the tower. After every step, a climber who's off the ground is touching the body that holds them up, which is somebody else's: they're no more than a level above it, and less than a body's width to its side. Whoever rises in a step has somebody lower down by no more than a level, and a slide never goes upward. What counts as a body's width is only tested: the referee finds somebody below every raised climber and within 0.66 meters sideways.

**Every seeded square has enough clean shirts to win.** It's proved for every seed that a day starts with 20,000 bodies in clean shirts, inside the square and outside every fixture and wall, and that it always has that many. That the street plan leaves room for them is checked each time a day is made, which panics otherwise, and is tested on generated seeds. It's proved that 20,000 is enough to build a fresh tower for each armful of grease, and one more for the prizes, without using anybody twice. That's a count, and says nothing about traffic or time. Winning before sunset is only tested: in `slow/more_days.sh` Auntie wins the first 40 squares, No. 1000 and No. 4,294,967,295. She wins Nos. 1 to 4 at the same ticks as before there were walls, and the walled ones in time for the higher mark. On Nos. 5 to 12, one straight sweep through the pole loses in all four directions, and random sweeps toward it win two at most.

**It takes somebody at the top by sunset to win.** It's proved that a day is won or lost by sunset and stays so, that it's never lost any sooner, that it's only won in a step that ends with somebody at the top, and that nobody gets there without winning it.

**The prizes go from hand to hand.** It's proved that a prize is only untied once the day is won and while somebody is at the top, and that it always has a holder from then on. The prizes are passed once everybody has moved, and each stays with its holder or goes to somebody within two arms' length, both sideways and up or down, starting from the top. That they do come down and go out over the crowd is only tested, and the referee measures every pass.

**Everybody gets up laughing.** It's proved that the only way out of a tower is to slide, and that the only way out of a slide is to laugh, on the ground. That includes a bystander who's bowled over. How long it takes is only tested: the referee sees every slide end within 6 seconds, and every laugh last from about 2 seconds to 4.

These are only tested too: each slide before the day is decided leaves the pole cleaner and its climbers filthier between them, and a player who feeds the pole from one side with no exit loses.

**A flop may wipe nothing.** A *flop* is a tower whose greasy footing gives way before it reaches fresh grease. It's the price of that footing, and doesn't count as a slide.

**Footing goes by the tower's average.** So a tower in which two shirts in five are greasy can still reach the top, if they aren't soaked.

Nothing about the page or the picture is proved. The page's tests draw it on a software GPU, and look for the crowd, the tower, the grease, the lanes, the prizes, the laughter and the fireworks. They look for the walls, the gateways, their mats and a broken lane too. They watch Auntie win a day, win one by hand and reload, lose one and try again, pick squares, ask Auntie, pinch, pan with two fingers and with Shift, sweep while zoomed in, play by keyboard, and lose the GPU while hidden or paused. They check the panels for overlaps in windows as small as 320 by 480. Panning with the right button has no test. It hasn't been timed on a real GPU, and the sound hasn't been listened to.

## The code

It's all in site/src, and the referee is in test/referee.

- `rules/` is the world, and knows nothing of the page. Start with `day.stet`, which has the claims about a whole day. `masonry.stet` has the plans of the walls, and `barrier.stet` stops people at them. `hint.stet` turns Auntie's plan into a hint.
- `game.stet` runs a day as Wasm, 30 times a second, and hands the page a snapshot and a report.
- `records.stet` has the rules of the records, and `progress.stet` keeps them in the browser.
- `picture/` draws a snapshot. Start with `scene.stet`. There are no images, since each shape is cut out by a shader.
- `app.stet` is the page, `session.stet` its loop, and `controls.stet` its pointer.

The page uses Stet's look, icons, dialog, tooltips and shortcuts, along with extra/data_table, extra/gestures and the rules and buttons of extra/zoomable. It leaves out the `Zoomable` view, because a drag has to steer and the canvas has to be drawn again at each scale. It leaves out toasts, because the announcer is one line that's always there. It leaves out the combobox, because a square's number is typed in full and isn't picked from suggestions.
