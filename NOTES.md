# Notes

## Open questions
None.

## Rules that must always hold
1. A measurement succeeds at exactly the odds on the meter.
2. The meter shows the probability that's inside the cup right now.
3. After a miss the cup is empty, and the rest of the wave keeps its shape and rolls on.
4. The total probability is 1, however long the wave runs and however often I miss.
5. What I see is real quantum mechanics: the wave obeys Schrödinger's equation, so it tunnels
   through thin barriers but never through walls, and closing a slit takes the fringes away.
6. Each measurement costs me one stroke, nothing else does, and a hit finishes the hole.
7. While the game is paused, the wave moves only when I step it, forward or back.
8. In any window of 80 by 16 or larger, I see every opening and every barrier that the hole has, and
   none that it hasn't, with the lab open or closed.
9. The window's size and colors change only the picture, and never the odds.
10. The kept putt reads exactly what that putt would read if I played it to the same moment without
    measuring, whatever I do to mine.
11. The lab only watches. It never changes the odds or a score, and its readings never disturb the
    wave.
12. Stepping back and then forward by as many moments leaves every reading as it was.
13. Stepping back never changes a score.
14. After a miss, the peak is never one from a moment that the miss has done away with.
15. The scorecard shows every stroke that will count toward my next hit on a hole.
16. No part of the screen shows part of a number, whatever is open.

## Other rules
- The odds are rounded to 0.01% before they're shown or used, so 0.00% never hits and 100.00% never
  misses.
- Putts are free, and the pars assume that.
- `m` doesn't wait for the terminal, and uses the odds last sent to it. Keys that are typed ahead act
  in order, so `.` and then `m` measures the stepped wave, even if it hasn't been painted yet.
- The ball can't be measured or stepped on the tee, and the settings change only there.
- A miss while the game is paused leaves it paused. A hit collapses the wave into the cup, and stops it.
- Switching a slit sends the ball back to the tee.
- The meter's peak is the best chance that the current putt has had. A miss forgets any moments after
  it, so the peak becomes the best from moment 0 up to the miss, counting the odds that I measured at.
  A hit leaves the peak alone.
- Strokes on an unfinished hole are kept when I leave it, but its settings and slits are reset.
- A finished hole's replay starts from no strokes, and keeps them in the same way until its hit. The
  scorecard gives my best, with those strokes "so far" in place of the verdict. The total counts only
  the bests, and the hole still counts as finished, for Enter too.
- Nothing is saved when the program ends.
- The help and the scorecard hide all the rest of the screen, and time stands still behind them.
- A slow terminal slows the wave, and skips no moments.
- From 80 by 16 up, with any number of colors, an opening has wall on both sides, and barriers have
  at least one character of green between them. Equal barriers are drawn equally thick, and equal
  spaces between them differ by one character at most. An edge may be up to one character from its
  true place, and for that hole 6's picture is a column narrower than the others' in 17 rows.
  Beside the lab the green is narrower, and an edge may be up to two characters from its place.
- The aiming dots pass behind walls and barriers.
- In 256 colors the grass is green, and a dip's rings are a lighter green. Wherever the wave is bright
  enough to tint plain grass, it hides the rings.
- While a slit is closed, the words under the meter say which, in place of the start of the note.
- Stripes that are too fine for the window aren't smoothed, so they can look wider than they are.
- A narrow window leaves out the meter's bar, then its peak and then its words. Below 43 columns
  the scorecard's rows lose words from the right, so it may not have room for the strokes so far.
- Brightness is relative to the wave as it is now, so colors from two moments can't be compared.

## Stepping back
- `,` takes my putt back one moment from the one last shown, and pauses it. It's free, and keeps up
  as well as `.` does, however long the putt has run. On the tee and after a hit it does nothing.
- It goes at most 100 moments behind the furthest that the putt has reached, and never before moment
  0 or the latest miss. At the moment of a miss, the wave is the one that the miss left.
- At moment 0 the putt is still under way, so the settings stay locked.
- A `,` that can go no further pauses the putt where it is. The words under the meter then say why
  until the wave next changes, and still tell of a miss or a closed slit.
- The peak and its moment stay as they were, unless I then miss.

## The lab's other rules
- It starts closed, and stays open or closed from hole to hole. Opened partway through a putt, it
  shows what it would if it had been open all along.
- The moment counts from 0 on the tee. The peak's moment is the one at which the meter first read it.
- Beyond is the probability to the right of the line, rounded as the meter is. After a measurement,
  it and the profile are those of the collapsed wave.
- The line starts just behind the hole's last wall or barrier, or else at 80, and stops at 2 and 158.
- The line is an arrow above the green and dashes across it. Inside a wall or a barrier it's only the
  arrow, so that it can't seem to close an opening.
- The profile has one strip for each row of the green. They're equally deep, and add up to Beyond.
- The graph covers the latest 200 moments up to the one that's shown, and each column shows its
  highest reading. A column with a miss is marked `x`, or with their number if it has several, or `+`
  for more than nine.
- A moment keeps the reading that it was measured at, so my graph doesn't jump at a hit or a miss.
- The profiles share a scale, and so do the graphs. Each is a round number that fits what's showing.
- `k` replaces any kept putt, and goes back to the tee. After a hit it doesn't even open the lab.
- The kept putt is always at my moment, so it steps back with mine, it stops at a hit, and `r` and
  `s` restart it.
- `r` and `s` leave the line and the kept putt. Going to a hole, even the same one, resets the line
  and forgets the kept putt.
- Everything fits at 80 by 24. In a smaller window the graph gives way first, and then the profile.
  From 80 by 16 up the numbers always show.
