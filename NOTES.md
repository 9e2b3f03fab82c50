# Notes

## Open questions
None.

## Rules that must always hold
1. The meter shows the probability that's inside the cup right now, and a measurement succeeds at
   exactly those odds. They're rounded to 0.01% before they're shown or used, so 0.00% never hits and
   100.00% never misses.
2. After a miss the cup is empty, and the rest of the wave keeps its shape and rolls on.
3. The total probability is 1, however long the wave runs and however often I miss.
4. What I see is real quantum mechanics: the wave obeys Schrödinger's equation, so it tunnels
   through thin barriers but never through walls, and closing a slit takes the fringes away.
5. Each measurement costs me one stroke, and a hit finishes the hole. Nothing else changes a score:
   not a putt, a step back, the lab or leaving the hole.
6. The scorecard shows every stroke that will count toward my next hit on a hole, as "so far". A
   finished hole's replay starts from no strokes, and its own take the place of the verdict beside my
   best. The hole still counts as finished, for Enter too, and the total counts only the bests. Below
   43 columns the rows lose words from the right, so there may be no room for "so far".
7. While the game is paused, the wave moves only when I step it, forward or back.
8. Stepping back and then forward by as many moments leaves every reading as it was.
9. The peak is the best chance that this putt has had, and its moment is the first at which the meter
   read it. It survives a step back and a hit. A miss does away with any later moments, so the peak
   is never one of those: it becomes the best from moment 0 up to the odds that I measured at.
10. The kept putt is always at my moment, and reads exactly what that putt would read if I played it
    there without measuring, whatever I do to mine. So it steps back with mine, stops at a hit, and
    starts again at `r` or `s`. It lasts until `k` replaces it, `x` forgets it or I go to a hole, even
    the same one.
11. The lab only watches. It never changes the odds, and its readings never disturb the wave. Opened
    partway through a putt, it shows what it would if it had been open all along.
12. In any window of 80 by 16 or larger, with any number of colors and the lab open or closed, I see
    every opening and every barrier that the hole has, and none that it hasn't. An opening has wall on
    both sides, and barriers have at least one character of green between them.
13. The window's size and colors change only the picture, and never the odds.
14. No part of the screen shows part of a number, whatever is open.

## Other rules
**Playing**
- The ball can't be measured or stepped on the tee or after a hit. The settings change only on the
  tee, so they stay locked if I step back to moment 0.
- `m` doesn't wait for the terminal. Keys that are typed ahead act in order, so `.` and then `m`
  measures the stepped wave, even if it hasn't been painted yet.
- A slow terminal slows the wave, and skips no moments.
- A miss while the game is paused leaves it paused. A hit collapses the wave into the cup, and stops it.
- Switching a slit sends the ball back to the tee. While one is closed, the words under the meter say
  which, in place of the start of the note.
- Going to a hole resets its settings and slits.
- The help and the scorecard hide all the rest of the screen, and time stands still behind them.
- Nothing is saved when the program ends.

**Stepping back**
- `,` goes back from the moment last shown, and keeps up as well as `.` does, however long the putt
  has run. At the moment of a miss, the wave is the one that the miss left.
- A `,` that can go no further pauses the putt where it is. The words under the meter then say why
  until the wave next changes, and still tell of a miss or a closed slit.

**The picture**
- From 80 by 16 up, equal barriers are drawn equally thick, and equal spaces between them differ by
  one character at most. To keep its edges in place, hole 6's picture is a column narrower than the
  others' in 17 rows.
- The aiming dots pass behind walls and barriers.
- In 256 colors the grass is green, and a dip's rings are a lighter green. Wherever the wave is bright
  enough to tint plain grass, it hides the rings.
- Stripes that are too fine for the window aren't smoothed, so they can look wider than they are.
- Brightness is relative to the wave as it is now, so colors from two moments can't be compared.
- A narrow window leaves out the meter's bar, then its peak and then its words.

**The lab**
- It starts closed, and stays open or closed from hole to hole. After a hit, `k` does nothing, and
  doesn't even open the lab.
- The moment counts from 0 on the tee.
- Beyond is rounded as the meter is. After a measurement, it and the profile are those of the
  collapsed wave. The profile's strips are equally deep, and add up to Beyond.
- The line starts just behind the hole's last wall or barrier, or else at 80, and stops at 2 and 158.
  Going to a hole, even the same one, resets it, but `r` and `s` don't.
- The line is an arrow above the green and dashes across it. Inside a wall or a barrier it's only the
  arrow, so that it can't seem to close an opening.
- The graph ends at the moment that's shown, and each column shows its highest reading. A column with
  more than nine misses is marked `+`. A moment keeps the reading that it was measured at, so my graph
  doesn't jump at a hit or a miss.
- The profiles share a scale, and so do the graphs. Each is a round number that fits what's showing.
