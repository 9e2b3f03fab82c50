# Reviews

## 2027-01-06, at c209f12
One small bug, in what's drawn. I found none in the odds, the wave, the scores or stepping back.

### Bug: the help and the scorecard leave parts of numbers showing
- **Input.** Press `5`, `l` and ↑ four times, putt, and pause at moment 73, where the meter reads
  28.04% and Beyond is 34.27%. Then press `?` or `c`.
- **Right answer.** Each number is whole or hidden. NOTES.md says that no part of the screen shows
  part of a number, and the lab's ticket says "No number is ever cut short."
- **What it did.** At 98 by 24, the lab reads `8.04%  34.27%` beside the help, which looks like a
  whole reading, and the meter reads `In the cup  2`. At 80 by 24, the help leaves `.27%` and `.04%`.
  At 80 by 16, the scorecard leaves `In the cup  28`. No stroke is at risk, since `m` does nothing
  until the box is closed.

### For the owner to decide
NOTES.md or README.md names each of these, so they aren't counted as bugs.
- **The peak can be one that the putt can no longer reach.** On hole 1 at strength 9, I went to moment
  100, back to 10, missed, and stepped on. At moment 12 it still gave a peak of 65.68% at moment 89,
  which belongs to the wave before the miss. A miss at higher odds changes the wave much more, and a
  student could wait for a peak that won't come. Should a miss forget a peak that's later than it?
- **On a stalled terminal, `m` uses odds that I haven't seen.** With that putt at 62.41%, I pressed
  Space, stopped reading the output for two seconds, and pressed `m`. It measured at 63.98%, one moment
  on, or without color at 62.83%, seven moments on. SPEC.md says "exactly the odds shown". Is
  README.md's advice to pause first enough?

### What I tried
All of it was on the built program, on a real terminal device.
- About 93,000 random presses in the lab, with 540 measurements, against a model that I wrote of the
  same method. The meter, the peak, Beyond, the kept putt, the limits of `,` and the scores all agreed.
- That model against an exact solution on the same grid, with a good putt on each hole. The meters
  were within about 1 percentage point for 200 moments. They were still so at 1,000, except on hole 9,
  where they were up to 4 points apart.
- 200 measurements at 65.68%, each after stepping back to it. 129 hit, where 131 are expected.
- 400 presses of `,` on a rolling putt. Each paused one moment before the last frame that was sent.
- Two putts of 20,000 moments. 100 steps back took 0.2 s, 100 forward gave the same screen, and the
  program used 53 MB at most.
- Resizing while it rolled, from 0 by 0 to 500 by 140, with three kinds of color. Pasted text, odd
  keys, keys behind the help, stopping and resuming the process, and closing the terminal.
- Holding keys down. `,` keeps up as `.` does, even at 400 by 110. In a window that large, holding `]`
  nearly stops a rolling wave (6 moments in three seconds, against 88). At 240 by 65 it barely slows.

## 2027-01-06, at 981b548
A second look at the same code, where the review above didn't look: the holes' notes, the lab's
charts, the colors and a whole round. One small bug, in a note. The bug above is still there.

### Bug: hole 3's note teaches something that the lab contradicts
- **Input.** Press `3`, `-` three times, `k`, and `+` three times. Putt, and pause at moment 150. That
  compares spread 6 with a kept putt of spread 3, at the usual strength.
- **Right answer.** The note and the lab agree, since SPEC.md has the notes say what a hole teaches.
  This one says "a tighter ball fits through better".
- **What it did.** Less of the tighter ball got through: Beyond is 48.28%, against 56.47%. Its peak
  is lower too, 16.51% against 21.22%. At strength 1, every step tighter is worse, from 48.50% at
  spread 9 to 27.87% at spread 3, at moment 333. The note does hold at strengths 8 and 9, down to
  spread 4, but spread 3 is worse than 4 at every strength. I saw nothing wrong with the wave.

### For the owner to decide
- **In 256 colors, a dip's rings show through the wave, and look like fringes.** At 80 by 24, press
  `8`, putt, and pause at moment 90. The wave has light and dark bands, where in full color it's one
  smooth hump. In row 11, column 34 is darker than column 33, though the ball is likelier there. The
  lab's ticket asked for clear rings, but the help says that brighter is likelier. Should the wave
  hide them?
- **A replay that's given up keeps its strokes, and the scorecard doesn't show them.** I finished
  hole 1, went back, missed three times, and left. The scorecard gave only my best, with no "3 so
  far". On my return I had 3 strokes, so a hit at the first try was a double bogey. NOTES.md says
  that a finished hole "can be played again from no strokes". Is it unfinished once a replay begins?
- **In a short window, nothing says how to see the rest of the help.** At 80 by 16 it ends at `r`, so
  the lab's keys and "Esc close" are out of sight. Page Down scrolls it, but ↓, End and Tab don't.

### What I tried
All of it was on the built program.
- Every strength and spread at aim 0°, on holes 1 and 3 to 8, reading the peak and Beyond against each
  hole's note. Only hole 3's was contradicted.
- 816 screens of the lab, from 108 random pairs of putts on all nine holes, with misses, hits, steps
  back and the line moved, in random windows from 74 by 22 up and four kinds of color. Every profile
  bar, graph column and mark of a miss agreed with a model that I wrote of the same method.
- Hole 4 with the upper slit closed against the lower. They read the same at 500, 1,000, 1,500 and
  2,000 moments, as mirror images should.
- A whole round out of order, with strokes left on a hole, and then a worse replay. Enter's order, the
  verdicts, the best scores and the total were right.
- The first measurement of 30 fresh starts, at 48.31%. 13 hit, so a start doesn't repeat the draw.
- Six scenes as pictures, in full color beside 256 colors.
- `q`, Ctrl-C and four signals while it rolled. Each put the terminal back. It starts with an odd or
  missing `TERM`, and with no terminal it says so and exits with 1.
