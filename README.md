# Everybody Wipes the Pole

Twenty thousand neighbors have six minutes to get somebody up a greased pole that's hung with bicycles, kettles and rice. They heap onto one another's shoulders, touch fresh grease, and slither off across the square with some of it on their shirts. Then they get up, laughing, and try again.

    stet run    # serves it at http://127.0.0.1:8080, for a browser that has WebGPU

- **Drag toward the pole** to lay a white lane, which brings people in to climb. Lanes fade after half a minute.
- **Drag away from the pole** to lay a yellow exit, which only the greasy take. Without one they go back for another try, and the tower flops before it reaches anything to wipe.
- **Scroll or pinch** to zoom, and use the right button or two fingers to look around. The spyglass in the corner follows the top climber all the way down.
- **Or just watch.** Auntie steers until you do, with the same sweeps that you have, and goes on to a new square after each party. There are four kinds of street plan.

The toolbar also pauses, starts over, rubs out the lanes and turns on the band.

## Its rules

**The total grease never changes.** This is proved, in whole drops, of the pole, the people and the ground together.

**Grease only moves by touch.** There are three ways to move it. It's proved that each changes only the two things involved, and only if they touch: two people, a person and the tile that they're standing on, or a person and the level of the pole that's in their reach. It's also proved that the pole never gets greasier, and that a brush with a greasy person leaves nobody spotless. What counts as touching, and finding the pairs who do, are only tested.

**Nobody rises without somebody underneath.** It's proved that everybody who's above the ground in a tower's ladders has somebody on the level below, that a step up is one level and needs shoulders to be in place, and that a slide never goes upward. That the bodies follow the ladders is only tested, by looking under everybody who rises while one tower is built.

**Every seeded square has enough clean shirts to win.** It's proved for every seed that there are 20,000 clean shirts, and that this is enough to build a fresh tower for each armful of grease, and one more for the prizes, without using anybody twice. That's a count, and says nothing about traffic or time. Winning before sunset is only tested: Auntie wins the first 4 squares in `test/whole_days.stet`, and the first 40 in `slow/more_days.sh`.

**The prizes go from hand to hand.** It's proved that the next holder who's chosen is within two arms' length of the last. That they come down and go out over the crowd is only tested.

These are only tested too: each slide leaves the pole cleaner, everybody gets up laughing, and a player who feeds the pole from one side with no exit loses. A *flop* is a tower whose greasy footing gives way before it reaches fresh grease, and that wipes nothing.

Nothing about the picture is proved. The page's tests draw it on a software GPU, and look for the crowd, the tower, the grease, the lanes, the prizes, the laughter and the fireworks. It hasn't been timed on a real GPU, and the sound hasn't been listened to.

## The code

It's all in site/src.

- `rules/` is the world, and knows nothing of the page. Start with `day.stet`. Most of the claims are in `grease.stet`, `ladder.stet`, `tower.stet` and `supply.stet`.
- `game.stet` runs a day as Wasm, 30 times a second, and hands the page a snapshot and a report.
- `picture/` draws a snapshot. Start with `scene.stet`. There are no images, since each shape is cut out by a shader.
- `app.stet` is the page, `session.stet` its loop, and `controls.stet` its pointer.

The page uses Stet's look, icons, dialog, tooltips and shortcuts, along with extra/gestures and the rules and buttons of extra/zoomable. It leaves out the `Zoomable` view, because a drag has to steer and the canvas has to be drawn again at each scale. It leaves out toasts, because the announcer is one line that's always there.
