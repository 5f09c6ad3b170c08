# Reviews

## 2027-01-08, of 3a69433

### Bug

**On a phone held sideways, the win's panel hides half the finale and runs under the zoom buttons.**

- *Input:* a touch screen of 844 by 390, which is a common phone on its side. Win a square without Auntie. I won No. 2 with three kettles, by one sweep from right to left through the pole every 20 seconds.
- *Right answer:* a few lines of text in a panel that's clear of the other controls, as at 812 by 375 (94 pixels tall) or 932 by 430 (122). SPEC.md's reward for a win is seeing the prizes pass over the crowd, and README.md expects panels not to overlap.
- *What it did:* the message was set one or two words to a line, in 12 lines. The panel was 232 of the window's 390 pixels tall, from (424, 148) to (763, 380). It hid nearly all the right half of the square and half the foot of the tower, and it can't be closed. "Zoom in" lay over its corner. It was as tall at 844 by 340, 852 by 393, 896 by 414 and a tablet's 834 by 1112, where "Zoom out" overlapped it too. At 915 by 412 it was 177 pixels tall.

I found no bug in the rules of the world, the hints or the records.

### For the owner to decide

1. **A way in goes yellow if it starts at the end of a hint's exit.** On No. 5, pause at once, take over, rub out the lanes and press H. Her exit ends in the street just in front of the yard. Sweep from 5 meters in front of that tip, left around the yard, and through the left gateway to the pole. It's yellow as far as the yard, so clean shirts won't take it, and it replaces her white lane at the gateway. README.md lets an exit carry on "where the last sweep left an exit", but here that sweep was hers. Should a hint count as the last sweep?
2. **One unreadable record hides them all, with no warning.** With `{"best":[[1,100],[7,95],[3,361]]}` saved, "Squares" showed no records and no message, and the next win saved only its own. The game doesn't write such a value itself. Should it keep the good ones, or say that it couldn't read them?
3. **Even where it's laid out as meant, the win's panel covers much of a small phone's square:** about half at 320 by 480, and more at 568 by 320. Should it shrink, or have a way to close it?

### A false alarm in the referee

With the "careless" player on No. 2, which no script runs, the referee says "at tick 10800, neighbor 14788 has nobody underneath". The game is right. That neighbor joined the tower on the tick of sunset, and rose over neighbor 18271, who was 0.61 meters to the side.

### What I tried

- **The built page, in Chromium with a software GPU.** Mouse, touch and keys. Keys inside both dialogs, a dialog opened in mid-drag, a drag let go over the toolbar, panning with the right button, and turning a zoomed phone. Wins, a loss and "Try again", Auntie's win and moving on, and 300 squares in a row. The win's panel in 17 windows, and hints and mats on Nos. 5, 8 and 11.
- **Records.** Blocked storage, a worse win after a better one with storage full and then freed, a bad entry, and 300 records in the list.
- **The rules, natively.** Auntie won all of 120 random walled squares, with at least 1:32 to spare and no broken lane. Every prize left the yard, everybody got up, and a hint planned every second never panicked. One hint brought a slide within 30 seconds on each of Nos. 1 to 100. On Nos. 5 to 12, the shortest way in from every junction stayed white, with or without a hint, and none of 24,000 random sweeps crossed a wall without a red cross. The referee watched eight more days, with only the alarm above.
- **The claims.** In a scratch copy, `Day.step` still proved with the day lost 30 seconds early, and `Game.report` with the clock halved. So README.md shouldn't call either the moment of losing or the time to spare proved.
- **Not tried:** a real GPU or phone, listening to the sound, and two tabs saving in the same instant.

## 2027-01-08, a second look, of 99384d7

The code is as it was for the review above, so its bug and its questions still stand.

### Bug

**Thousands of neighbors vanish into a corner of the walls, and the game slows to a crawl.**

- *Input:* No. 5 at 1280 by 760, from the start of its morning. Drag through the pixels (314, 613), (911, 613) and (977, 636), and again every 20 seconds. That's one unbroken white lane along the street in front of the yard, ending in its right corner. In meters it's (-60, 35), (50, 35), (62, 42).
- *Right answer:* a jam that backs up along the street, in a game that keeps its pace. People have bodies and elbow each other apart, and the game is in the traffic. A like sweep into a corner of No. 1 left at most 31 people on a square meter.
- *What it did:* the street drained into the corner, where hardly anybody could be seen. Counted natively, the one square meter at (63.5, 43.5) held over 500 people after 20 seconds, and over 2,000 after 100. In the page, with drawing off, a tick went from 7 ms to 38, where 33 is all that there's time for. The people came back out once the lanes were rubbed out.
- *With two lanes* into that corner, the whole street around the yard emptied, and 5,300 people stood on that square meter after 160 seconds. A tick took 172 ms. Already at 80 seconds, ten real seconds moved the clock by four. The lanes were (-55, -35), (-50, 35), (50, 35), (62, 42) and (-50, -35), (50, -35), (50, 30), (62, 42).
- *It happens in ordinary play too,* in all four walled plans. On No. 6, one unbroken sweep from (-55, -26) through the pole to (55, 26), every 20 seconds, put 939 people on the square meter at the end of its exit in 100 seconds. Left to herself, Auntie put 324 on one in No. 8, 448 in No. 11 and 385 in No. 12. On Nos. 1 to 4 her most was 7. So the crowd shows less of the player's mess than there is.

### For the owner to decide

1. **Should the rest of an exit stay yellow after "Rub out the lanes"?** On No. 1, press X after 1.6 seconds, while Auntie is sweeping her exit. The rest of it is white, and so leads clean shirts away. That fits the rule for a new sweep, but README.md only says that a hint starts one.
2. **Should handing over to Auntie cost the player's lanes before she has swept anything?** Pause, sweep a way in, press A, and sweep an exit to take over again. The way in is gone. Taking over by a second A keeps it.

### What I tried

- **Other ways to play, natively, in 48 whole days.** A straight sweep from corner to corner lost on each of Nos. 5 to 12 in all four directions, even where it goes through both of the yard's gateways. Three players who lay no exit lost each of Nos. 1 to 4. Four days drove the crowd at a corner. Every slide wiped the pole and left its climbers filthier, no flop wiped anything, and nothing panicked.
- **Crushes.** 26 patterns of sweeps that end in or near a corner, and Auntie on Nos. 1 to 12, with a count of the fullest square meter every second.
- **Long parties.** Every prize for two minutes after Auntie's wins on Nos. 1 to 12. Only two stayed put for over 15 seconds, both on No. 7, and they moved on within 35. In the page, a sweep during the party, and seven more minutes of it.
- **The built page, in Chromium with a software GPU.** Destroying the GPU's device in mid-day. Memory over four minutes of play, which stayed level. The band's notes being started all through a day, and 18 quick presses of M. Keys with Caps Lock, a Cyrillic layout, and the focus on a button that's then disabled. Thirteen odd ways to type a square's number. The broken lane's message in 19 windows by mouse and by touch, a phone with three pixels to the point in dark mode, and a window 3,440 wide. I found no bug in these.
- **Not tried:** a real GPU or phone, another browser, listening to the sound, and two tabs saving in the same instant.
