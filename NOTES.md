# Notes

## Open questions
- Does a putt cost a stroke? SPEC.md only says that a measurement does, so putts are free, and a
  student can try a setting or close a slit without spoiling the score. The pars assume this.
- Should `m` wait for the screen to catch up? It uses the odds last sent to the terminal, and a slow
  link can hold seconds of frames that the student hasn't seen. A `.` typed just before it counts
  too, painted or not. Having the terminal confirm each frame would close both gaps, but would slow
  the wave to one moment for each round trip, and would drop an `m` that came too early.
- Should a small window trade detail for a truer picture? A pixel is two cells wide at 80 columns,
  so the stripes where a hard putt meets a wall head-on look wider than they are. Hole 6's two
  barriers touch at some widths up to 102, and without color, hole 4's open slits can look shut in
  18 rows or fewer. The odds aren't affected.

## Rules that must always hold
1. A measurement succeeds at exactly the odds on the meter.
2. The meter shows the probability that's inside the cup right now.
3. After a miss the cup is empty, and the rest of the wave keeps its shape and rolls on.
4. The total probability is 1, however long the wave runs and however often I miss.
5. What I see is real quantum mechanics: the wave obeys Schrödinger's equation, so it tunnels
   through thin barriers but never through walls, and closing a slit takes the fringes away.
6. Each measurement costs me one stroke, nothing else does, and a hit finishes the hole.
7. While the game is paused, the wave moves only when I step it.

## Other rules
- The odds are rounded to 0.01% before they're shown or used, so 0.00% never hits and 100.00% never
  misses.
- Keys that are typed ahead act in order, so `.` and then `m` measures the stepped wave, even if it
  hasn't been painted yet.
- The ball can't be measured or stepped on the tee, and the settings change only there.
- A miss while the game is paused leaves it paused. A hit collapses the wave into the cup, and stops it.
- Switching a slit sends the ball back to the tee.
- The meter's peak is the best chance that the current putt has had.
- Strokes on an unfinished hole are kept when I leave it, but its settings and slits are reset. A
  finished hole can be played again from no strokes, and the scorecard keeps the best.
- Nothing is saved when the program ends.
- Time stands still behind the help and the scorecard.
- The window's size changes only the picture. A slow terminal slows the wave, and skips no moments.
- A narrow window leaves out the meter's bar, then its peak and then its words, and never shows part
  of a number.
- Brightness is relative to the wave as it is now, so colors from two moments can't be compared.
