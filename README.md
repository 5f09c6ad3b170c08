# Everybody Wipes the Pole

Twenty thousand neighbors have six minutes to get somebody up a greased pole that's hung with bicycles, kettles and rice. They heap onto one another's shoulders, touch fresh grease, and slither off across the square with some of it on their shirts. Then they get up, laughing, and try again.

    stet run    # serves it at http://127.0.0.1:8080, for a browser that has WebGPU

- **Drag toward the pole** to lay a white lane, which brings people in to climb. Lanes fade after half a minute.
- **Drag away from the pole** to lay a yellow exit, which only the greasy take. It has to start within about 40 meters of the pole's foot, or it's a white lane. Without one they go back for another try, and the tower flops before it reaches anything to wipe.
- **Scroll or pinch** to zoom, and use the right button or two fingers to look around. The spyglass in the corner follows the top climber all the way down.
- **With a keyboard,** the arrows move the ring, and it lays a lane while Shift is held. Push it against the window's edge to look around.
- **Or just watch.** Auntie steers until you do, with the same sweeps that you have, and goes on to a new square after each party. There are four kinds of street plan.

The toolbar also pauses, starts over, rubs out the lanes and turns on the band.

## Walls, kettles and records

**Walls.** Nos. 1 to 4 are open. From No. 5 on, a square has walls with open gateways, in one of four plans, and from No. 9 on the gateways are tighter.

- Nobody gets through or over a wall, or is ever inside one. A slide that meets one ends in laughter on its own side.
- Nobody is smeared, bowled over or handed a prize across a wall. The prizes go out by the gateways.
- A lane moves nobody who's across a wall from it, and the greasy don't make for an exit that a wall hides.
- A sweep across a wall is broken there, and the announcer says why.
- Following the streets never turns a way in yellow, or a way out white.
- Everybody has a way to walk to the pole, and Auntie wins with only a player's sweeps.

**Kettles.** A win earns one kettle, or two or three if the time to spare, as displayed, reaches the square's two marks. On Nos. 1 to 4 those are 1:00 and 2:00. A day earns nothing if Auntie steered after its first ten seconds, and the page says so from that moment.

**Records.** The browser keeps each square's best time to spare, and its kettles. A record never gets worse, and only the player's own win sets one. A reload starts the morning of the square that the player last chose or steered. If saved progress can't be read or written, the game still plays.

**Squares** lists Nos. 1 to 12 and any other with a record, and takes any whole number from 1 to 4,294,967,295. None is locked, and the square after the last is No. 1. The sun stands still while the list is open.

## Its rules

The proofs reach up to the game that the page calls. It's proved that an order changes nothing in the day but its lanes, and that apart from Auntie's lanes, a step of the game is exactly one step of the day. They say nothing about a call that panics or never ends.

Where they stop, a *referee* takes over. That's a test which watches every tick of whole days, with its own measurements and without seeing the ladders. It watches Auntie and a careless player for a day each in `test/whole_days.stet`, and those two and a wild one for 49 days in `slow/more_days.sh`.

**The total grease never changes.** This is proved of every step and every order, in whole drops, of the pole, the people and the ground together. So is that no level of the pole ever gets greasier.

**Grease only moves by touch.** There are three ways to move it, and it's proved that each changes only the two things involved. These are proved of a running day's own bodies:

- A tile only changes if somebody is on the ground there at the end of the step.
- Wiping only changes a level that's in somebody's reach, and the shirts of those who can reach the pole.
- When two people jostle, nothing passes unless they touch at that moment. They may be elbowed apart later in the step.

It's also proved that a brush with a greasy person leaves nobody spotless. What counts as touching, and finding all the pairs who do, are only tested. The referee looks for a touch behind every shirt, tile and level that changes, with an allowance for the elbowing.

**Nobody rises without somebody underneath.** It's proved that everybody is always on the ground, sliding, or in exactly one place in the tower. After every step, a climber who's off the ground is touching the body that holds them up, which is somebody else's: they're no more than a level above it, and less than a body's width to its side. Whoever rises in a step has somebody lower down by no more than a level, and a slide never goes upward. What counts as a body's width is only tested: the referee finds somebody below every raised climber and within 0.66 meters sideways.

**Every seeded square has enough clean shirts to win.** It's proved for every seed that a day starts with 20,000 bodies in clean shirts, inside the walls and outside every fixture, and that it always has that many. That the street plan leaves room for them is checked each time a day is made, which panics otherwise, and is tested on generated seeds. It's proved that 20,000 is enough to build a fresh tower for each armful of grease, and one more for the prizes, without using anybody twice. That's a count, and says nothing about traffic or time. Winning before sunset is only tested: Auntie wins the first square in `test/whole_days.stet`, and the first 40 in `slow/more_days.sh`.

**It takes somebody at the top by sunset to win.** It's proved that a day is won or lost by sunset and stays so, that it's never lost any sooner, that it's only won in a step that ends with somebody at the top, and that nobody gets there without winning it.

**The prizes go from hand to hand.** It's proved that a prize is only untied once the day is won and while somebody is at the top, and that it always has a holder from then on. The prizes are passed once everybody has moved, and each stays with its holder or goes to somebody within two arms' length, both sideways and up or down, starting from the top. That they do come down and go out over the crowd is only tested, and the referee measures every pass.

**Everybody gets up laughing.** It's proved that the only way out of a tower is to slide, and that the only way out of a slide is to laugh, on the ground. That includes a bystander who's bowled over. How long it takes is only tested: the referee sees every slide end within 6 seconds, and every laugh last from about 2 seconds to 4.

These are only tested too: each slide before the day is decided leaves the pole cleaner and its climbers filthier between them, and a player who feeds the pole from one side with no exit loses.

**A flop may wipe nothing.** A *flop* is a tower whose greasy footing gives way before it reaches fresh grease. It's the price of that footing, and doesn't count as a slide.

**Footing goes by the tower's average.** So a tower in which two shirts in five are greasy can still reach the top, if they aren't soaked.

Nothing about the page or the picture is proved. The page's tests draw it on a software GPU, and look for the crowd, the tower, the grease, the lanes, the prizes, the laughter and the fireworks. They win a day, lose one and try again, pinch, pan with two fingers and with Shift, sweep while zoomed in, play by keyboard, and lose the GPU while hidden or paused. They check the panels for overlaps in windows as small as 320 by 480. Panning with the right button has no test. It hasn't been timed on a real GPU, and the sound hasn't been listened to.

## The code

It's all in site/src, and the referee is in test/referee.

- `rules/` is the world, and knows nothing of the page. Start with `day.stet`, which has the claims about a whole day.
- `game.stet` runs a day as Wasm, 30 times a second, and hands the page a snapshot and a report.
- `picture/` draws a snapshot. Start with `scene.stet`. There are no images, since each shape is cut out by a shader.
- `app.stet` is the page, `session.stet` its loop, and `controls.stet` its pointer.

The page uses Stet's look, icons, dialog, tooltips and shortcuts, along with extra/gestures and the rules and buttons of extra/zoomable. It leaves out the `Zoomable` view, because a drag has to steer and the canvas has to be drawn again at each scale. It leaves out toasts, because the announcer is one line that's always there.
