# Quantum Mini Golf

Nine holes of mini golf on the terminal, in which the ball is a wave. Putt it, watch it spread,
bounce, tunnel and interfere, and choose the moment to measure whether it's in the cup. Each
measurement costs a stroke. A hit finishes the hole, and after a miss the rest of the wave rolls on.

    stet build -o tmp/quantum-golf
    tmp/quantum-golf

It looks best at 80 by 24 or larger, with 256 colors or more. With fewer, or with `NO_COLOR` set,
the wave is shaded with characters. The finest ripples need 160 by 45 to be drawn at their true size.

From 80 by 16 up, with any number of colors, it shows every opening and barrier that a hole has, each
edge within one character of its true place. A smaller window still plays. It keeps them all down to
20 by 12, or 20 by 9 with 256 colors, but may move them further to make room. Below that, slits can
look shut and barriers can merge. The window never changes the odds.

| Key | What it does |
|-|-|
| ← → | Turn the aim |
| ↑ ↓ | Putt harder or softer |
| `-` `+` | Start the ball tighter or wider |
| Space | Putt, pause or resume |
| `,` `.` | Go back one moment, or advance one, and pause there |
| `m` | Measure, at the odds on the meter |
| `r` | Go back to the tee |
| `s` | On hole 4, close one slit, then the other, then neither |
| `l` | Open or close the lab |
| `k` `x` | Keep this putt to compare with, and go back to the tee, or forget it |
| `[` `]` | Move the lab's line one cell |
| `1` to `9` | Go to a hole. After a hit, Enter goes to the next unfinished one |
| `c` `?` `q` | Scorecard, help and quit |

For a first experiment, press `4` and Space, and watch the fringes form. Then press `s` and Space.

If the meter peaks before you can pause, step back to the peak with `,`. That's free, and goes up to
100 moments behind the furthest that the putt has reached, but never past its start or a miss. If
you miss there, the wave takes another course, so the meter forgets any later peak.

The holes teach spreading, reflection, diffraction, two-slit interference, tunneling, resonant
tunneling, band gaps, refraction and the harmonic oscillator. All of it comes from solving
Schrödinger's equation on a grid of 160 by 80 cells, as the top of src/wave.stet explains.

## The lab
The lab compares two putts by numbers. Try `4`, `k`, `s` and Space: the kept putt takes both slits,
and yours takes one. The kept putt rolls on a green of its own, always at your moment, and is never
measured. Beside the green, the lab shows:
- The moment, and the first moment at which the meter read its peak.
- Each putt's chance in the cup, and **Beyond**, its probability to the right of the dashed line.
- A profile of each, which splits Beyond into one bar for each row of the green. The number under the
  bars is what a full one stands for.
- A graph of each one's meter over the latest 200 moments. An `x` on the axis is a miss, and a digit
  counts several in one column.

It all fits at 80 by 24. The graphs give way below 74 columns or 22 rows, and the profiles below 68 or
14. The numbers always show from 80 by 16 up, and below 47 columns there's no room for the lab. Beside
it the green is narrower. From 80 by 16 up it still has every opening and barrier, but an edge may be
up to two characters from its true place.

## What's proved
The proofs cover the game's rules, and what a key can't do. That each key does its job, and that the
screen shows the result, are only tested. The proofs don't rule out a panic, and they trust the
terminal library to report each key and each tick of the clock once.

**Measuring**
- A measurement draws one of 10,000 tickets, and the odds at that instant say how many of them sink
  the ball: 2,804 at 28.04%. The system's random numbers are trusted to make them equally likely.
- Those odds are the probability in the cup, rounded to the nearest 0.01%, and the meter is given the
  same odds. Adding up that probability is only tested.
- A miss empties the cup, and scales all the rest of the wave by one number, so it keeps its shape.
  That the total is then 1 is only tested.
- After a miss, the peak's moment is never later than the miss, and the peak is at least as high as
  any reading in the graph. A hit leaves the peak alone. That a miss leaves exactly the first best
  reading since moment 0 is only tested.
- Only `m` measures. Measuring a putt that's under way costs one stroke, and only that can finish a
  hole. Nothing else changes any hole's score, not even leaving it and coming back.

**Rolling and pausing**
- The wave is always zero inside walls, and rolls on this hole's green, with its slits as they are
  now. Laying out that green, and that none of the wave turns up behind a wall, are only tested.
- The clock doesn't move a wave that's paused, on the tee or in the hole.
- A paused wave stays as it is until you step it, measure it or give it up. Only Space resumes it,
  only `.` and `,` step it, and a step is one moment.
- The clock moves the wave one moment at a time, and waits while the terminal is busy with a frame.
  Noticing that it's busy is only tested.
- The game can take back the clock's latest moment, so that a key doesn't act on one that was never
  drawn. That puts the wave and the meter back by just that moment, and never undoes a measurement.
  That it happens at the right times is only tested.

**Stepping back**
- A step back takes a putt that's under way to the moment before, and pauses it there. It never undoes
  a measurement, or changes a score, a setting, the peak or the peak's moment.
- It's refused at moment 0, at the latest miss, and 100 moments behind the furthest that the putt has
  reached, and nowhere else. The wave then stays as it is.
- Stepping back and then forward by as many moments, within those limits, leaves exactly the same
  wave, moment, peak and readings for the graph.
- A putt remembers at most 101 earlier waves, however long it runs. That comes to about 20 MB, and as
  much again for a kept putt.

**The lab and the picture**
- The kept putt is always at your moment. It has exactly the wave that you'd get by playing its
  settings to that moment without measuring. Working out Beyond, the profiles and the graphs is only
  tested.
- Its settings stay as they were until you replace it, forget it or go to a hole.
- The lab's keys leave your putt as it was, except that `k` sends it back to the tee. The green is
  drawn from your putt, and never the kept one.
- The picture gives each stretch of wall, barrier and green at least one row or column, in the right
  order, if it finds room for them all. Finding the stretches, and the room, is only tested.

## What's checked as it runs
Every moment, the total probability must still be within 1e-10 of 1, or the moment panics. What
rounding has added is then divided out, so it can't build up. It's proved that no moment skips this
check or uses a looser limit, and tested that a leak just over the limit sets it off.

## What's only tested
- That the wave stays whole and the odds match a plain sum over the cup, on every hole.
- The physics. It's compared with a separate plain solver on every hole, with the textbook's speed,
  spreading and tunneling, and with where two slits should put their fringes. Nothing gets through a
  wall, and there's no way around a barrier or a closed slit.
- That each hole can be played in par on average, and shows the effect that it's there for.
- The picture, whose pixels are compared with the wave and the green in windows of three sizes.
- That the screen shows each hole's openings and barriers and no others, with equal barriers equal
  and each edge within one character. That's tried at every width from 80 to 180 and every height
  from 16 to 50, with color and without, and in random windows up to 500 by 140.
- That the same holds beside the lab, with each edge within two characters, at 80 by 16 to 28, at 80
  to 110 by 24, and in random windows. The line is tried at every place, and hides nothing solid.
- Beyond and the profile, which are compared with plain sums, and the lab's numbers, bars and graphs
  as they're read off the screen.
- That the kept putt steps back without being played again from the tee, which is what lets `,` keep
  up in a long putt.
- That the aiming dots cover no wall or barrier, and that in 256 colors the grass is green and the
  wave hides a dip's rings.
- That the odds are the same in any window.
- That no number is cut short by a narrow or short window, the help or the scorecard.
- The meter's number and bar, and the keys.
- That the scorecard gives each hole's best, and the strokes that its next hit will count.
- That a slow or stalled terminal is sent every moment, and that the odds last sent are the ones
  that decide. A terminal that lags may still be showing older ones, so on a slow link, pause and let
  the picture stop before you measure.
