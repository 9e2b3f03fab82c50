# Notes

## Open questions
None.

## Rules that must always hold
1. A measurement succeeds at exactly the odds on the meter.
2. The meter shows the probability that's inside the cup right now.
3. After a miss the cup is empty, and the rest of the wave keeps its shape and rolls on.
4. The total probability is 1, however long the wave runs and however often I miss.
5. What I see is real quantum mechanics: the wave obeys Schrödinger's equation, so it tunnels
   through thin barriers but never through walls, and closing a slit takes the fringes away.
6. Each measurement costs me one stroke, nothing else does, and a hit finishes the hole.
7. While the game is paused, the wave moves only when I step it.
8. In any window of 80 by 16 or larger, I see every opening and every barrier that the hole has, and
   none that it hasn't.
9. The window's size and colors change only the picture, and never the odds.

## Other rules
- The odds are rounded to 0.01% before they're shown or used, so 0.00% never hits and 100.00% never
  misses.
- Putts are free, and the pars assume that.
- `m` doesn't wait for the terminal, and uses the odds last sent to it. Keys that are typed ahead act
  in order, so `.` and then `m` measures the stepped wave, even if it hasn't been painted yet.
- The ball can't be measured or stepped on the tee, and the settings change only there.
- A miss while the game is paused leaves it paused. A hit collapses the wave into the cup, and stops it.
- Switching a slit sends the ball back to the tee.
- The meter's peak is the best chance that the current putt has had.
- Strokes on an unfinished hole are kept when I leave it, but its settings and slits are reset. A
  finished hole can be played again from no strokes, and the scorecard keeps the best.
- Nothing is saved when the program ends.
- Time stands still behind the help and the scorecard.
- A slow terminal slows the wave, and skips no moments.
- From 80 by 16 up, with any number of colors, an opening has wall on both sides, and barriers have
  at least one character of green between them. Equal barriers are drawn equally thick, and equal
  spaces between them differ by one character at most. An edge may be up to one character from its
  true place, and for that hole 6's picture is a column narrower than the others' in 17 rows.
- The aiming dots cover whatever they cross, even a wall or a barrier.
- Stripes that are too fine for the window aren't smoothed, so they can look wider than they are.
- A narrow window leaves out the meter's bar, then its peak and then its words, and never shows part
  of a number.
- Brightness is relative to the wave as it is now, so colors from two moments can't be compared.
