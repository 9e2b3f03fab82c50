# Reviews

## 2027-01-06, at c209f12
One small bug, in what's drawn. I found none in the odds, the wave, the scores or stepping back.

### Bug: the help and the scorecard leave parts of numbers showing
- **Input.** Press `5`, `l` and ↑ four times, putt, and pause at moment 73, where the meter reads
  28.04% and Beyond is 34.27%. Then press `?` or `c`.
- **Right answer.** Each number is whole or hidden. NOTES.md says that no part of the screen shows
  part of a number, and the lab's ticket says "No number is ever cut short."
- **What it did.** At 98 by 24, the lab reads `8.04%  34.27%` beside the help, which looks like a
  whole reading, and the meter reads `In the cup  2`. At 80 by 24, the help leaves `.27%` and `.04%`.
  At 80 by 16, the scorecard leaves `In the cup  28`. No stroke is at risk, since `m` does nothing
  until the box is closed.

### For the owner to decide
NOTES.md or README.md names each of these, so they aren't counted as bugs.
- **The peak can be one that the putt can no longer reach.** On hole 1 at strength 9, I went to moment
  100, back to 10, missed, and stepped on. At moment 12 it still gave a peak of 65.68% at moment 89,
  which belongs to the wave before the miss. A miss at higher odds changes the wave much more, and a
  student could wait for a peak that won't come. Should a miss forget a peak that's later than it?
- **On a stalled terminal, `m` uses odds that I haven't seen.** With that putt at 62.41%, I pressed
  Space, stopped reading the output for two seconds, and pressed `m`. It measured at 63.98%, one moment
  on, or without color at 62.83%, seven moments on. SPEC.md says "exactly the odds shown". Is
  README.md's advice to pause first enough?

### What I tried
All of it was on the built program, on a real terminal device.
- About 93,000 random presses in the lab, with 540 measurements, against a model that I wrote of the
  same method. The meter, the peak, Beyond, the kept putt, the limits of `,` and the scores all agreed.
- That model against an exact solution on the same grid, with a good putt on each hole. The meters
  were within about 1 percentage point for 200 moments. They were still so at 1,000, except on hole 9,
  where they were up to 4 points apart.
- 200 measurements at 65.68%, each after stepping back to it. 129 hit, where 131 are expected.
- 400 presses of `,` on a rolling putt. Each paused one moment before the last frame that was sent.
- Two putts of 20,000 moments. 100 steps back took 0.2 s, 100 forward gave the same screen, and the
  program used 53 MB at most.
- Resizing while it rolled, from 0 by 0 to 500 by 140, with three kinds of color. Pasted text, odd
  keys, keys behind the help, stopping and resuming the process, and closing the terminal.
- Holding keys down. `,` keeps up as `.` does, even at 400 by 110. In a window that large, holding `]`
  nearly stops a rolling wave (6 moments in three seconds, against 88). At 240 by 65 it barely slows.
