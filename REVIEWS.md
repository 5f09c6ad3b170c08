# Reviews

## 2027-01-08, of 3a69433

### Bug

**On a phone held sideways, the win's panel hides half the finale and runs under the zoom buttons.**

- *Input:* a touch screen of 844 by 390, which is a common phone on its side. Win a square without Auntie. I won No. 2 with three kettles, by one sweep from right to left through the pole every 20 seconds.
- *Right answer:* a few lines of text in a panel that's clear of the other controls, as at 812 by 375 (94 pixels tall) or 932 by 430 (122). SPEC.md's reward for a win is seeing the prizes pass over the crowd, and README.md expects panels not to overlap.
- *What it did:* the message was set one or two words to a line, in 12 lines. The panel was 232 of the window's 390 pixels tall, from (424, 148) to (763, 380). It hid nearly all the right half of the square and half the foot of the tower, and it can't be closed. "Zoom in" lay over its corner. It was as tall at 844 by 340, 852 by 393, 896 by 414 and a tablet's 834 by 1112, where "Zoom out" overlapped it too. At 915 by 412 it was 177 pixels tall.

I found no bug in the rules of the world, the hints or the records.

### For the owner to decide

1. **A way in goes yellow if it starts at the end of a hint's exit.** On No. 5, pause at once, take over, rub out the lanes and press H. Her exit ends in the street just in front of the yard. Sweep from 5 meters in front of that tip, left around the yard, and through the left gateway to the pole. It's yellow as far as the yard, so clean shirts won't take it, and it replaces her white lane at the gateway. README.md lets an exit carry on "where the last sweep left an exit", but here that sweep was hers. Should a hint count as the last sweep?
2. **One unreadable record hides them all, with no warning.** With `{"best":[[1,100],[7,95],[3,361]]}` saved, "Squares" showed no records and no message, and the next win saved only its own. The game doesn't write such a value itself. Should it keep the good ones, or say that it couldn't read them?
3. **Even where it's laid out as meant, the win's panel covers much of a small phone's square:** about half at 320 by 480, and more at 568 by 320. Should it shrink, or have a way to close it?

### A false alarm in the referee

With the "careless" player on No. 2, which no script runs, the referee says "at tick 10800, neighbor 14788 has nobody underneath". The game is right. That neighbor joined the tower on the tick of sunset, and rose over neighbor 18271, who was 0.61 meters to the side.

### What I tried

- **The built page, in Chromium with a software GPU.** Mouse, touch and keys. Keys inside both dialogs, a dialog opened in mid-drag, a drag let go over the toolbar, panning with the right button, and turning a zoomed phone. Wins, a loss and "Try again", Auntie's win and moving on, and 300 squares in a row. The win's panel in 17 windows, and hints and mats on Nos. 5, 8 and 11.
- **Records.** Blocked storage, a worse win after a better one with storage full and then freed, a bad entry, and 300 records in the list.
- **The rules, natively.** Auntie won all of 120 random walled squares, with at least 1:32 to spare and no broken lane. Every prize left the yard, everybody got up, and a hint planned every second never panicked. One hint brought a slide within 30 seconds on each of Nos. 1 to 100. On Nos. 5 to 12, the shortest way in from every junction stayed white, with or without a hint, and none of 24,000 random sweeps crossed a wall without a red cross. The referee watched eight more days, with only the alarm above.
- **The claims.** In a scratch copy, `Day.step` still proved with the day lost 30 seconds early, and `Game.report` with the clock halved. So README.md shouldn't call either the moment of losing or the time to spare proved.
- **Not tried:** a real GPU or phone, listening to the sound, and two tabs saving in the same instant.
