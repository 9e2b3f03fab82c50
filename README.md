# Quantum Mini Golf

Nine holes of mini golf on the terminal, in which the ball is a wave. Putt it, watch it spread,
bounce, tunnel and interfere, and choose the moment to measure whether it's in the cup. Each
measurement costs a stroke. A hit finishes the hole, and after a miss the rest of the wave rolls on.

    stet build -o tmp/quantum-golf
    tmp/quantum-golf

It looks best at 80 by 24 or larger, with 256 colors or more. With fewer, or with `NO_COLOR` set,
the wave is shaded with characters. The finest ripples need 160 by 45 to be drawn at their true size.

From 80 by 16 up, with any number of colors, it shows every opening and barrier that a hole has, each
edge within one character of its true place. A smaller window still plays. It keeps them all down to
20 by 12, or 20 by 9 with 256 colors, but may move them further to make room. Below that, slits can
look shut and barriers can merge. The window never changes the odds.

| Key | What it does |
|-|-|
| ← → | Turn the aim |
| ↑ ↓ | Putt harder or softer |
| `-` `+` | Start the ball tighter or wider |
| Space | Putt, pause or resume |
| `,` `.` | Go back one moment, or advance one, and pause there |
| `m` | Measure, at the odds on the meter |
| `r` | Go back to the tee |
| `s` | On hole 4, close one slit, then the other, then neither |
| `l` | Open or close the lab |
| `k` `x` | Keep this putt to compare with, and go back to the tee, or forget it |
| `[` `]` | Move the lab's line one cell |
| `1` to `9` | Go to a hole. After a hit, Enter goes to the next unfinished one |
| `c` `?` `q` | Scorecard, help and quit |

For a first experiment, press `4` and Space, and watch the fringes form. Then press `s` and Space.

If the meter peaks before you can pause, step back to the peak with `,`. That's free, and goes up to
100 moments behind the furthest that the putt has reached, but never past its start or a miss.

The holes teach spreading, reflection, diffraction, two-slit interference, tunneling, resonant
tunneling, band gaps, refraction and the harmonic oscillator. All of it comes from solving
Schrödinger's equation on a grid of 160 by 80 cells, as the top of src/wave.stet explains.

## The lab
The lab compares two putts by numbers. Try `4`, `k`, `s` and Space: the kept putt takes both slits,
and yours takes one. The kept putt rolls on a green of its own, always at your moment, and is never
measured. Beside the green, the lab shows:
- The moment, and the first moment at which the meter read its peak.
- Each putt's chance in the cup, and **Beyond**, its probability to the right of the dashed line.
- A profile of each, which splits Beyond into one bar for each row of the green. The number under the
  bars is what a full one stands for.
- A graph of each one's meter over the latest 200 moments. An `x` on the axis is a miss, and a digit
  counts several in one column.

It all fits at 80 by 24. The graphs give way below 74 columns or 22 rows, and the profiles below 68 or
14. The numbers always show from 80 by 16 up, and below 47 columns there's no room for the lab. Beside
it the green is narrower. From 80 by 16 up it still has every opening and barrier, but an edge may be
up to two characters from its true place.

## What's proved
- A measurement draws one of 10,000 tickets, and sinks the ball exactly when the ticket is below the
  odds at that instant, in hundredths of a percent. That the tickets are equally likely is assumed
  of the system's random numbers.
- Those odds are the sum over the cup, rounded to the nearest 0.01%, and the meter is handed the
  same odds. The sum itself, and what the meter draws, are only tested.
- A miss leaves the wave zero in every cell of the cup, and multiplies all the rest by one real
  number, so it keeps its shape. That the total is then 1 is only tested.
- The wave is always zero inside walls, and rolls on this hole's green with the slit that's closed
  now. Laying out that green, and that none of the wave turns up behind a wall, are only tested.
- Only `m` measures. Measuring a wave that's been putted costs one stroke, and only that can finish a
  hole. No other key and no timer changes any hole's score, even by leaving and coming back.
- The clock doesn't move a wave that's paused, on the tee or in the hole. A paused wave stays as it
  is until it's stepped, measured or given up, and only Space resumes it. Only `.` and `,` step
  it, and a step or a tick is one moment of the solver.
- A step back pauses a putt that's under way, at the wave that one moment of the solver turns into
  the one that it had. It's refused just at moment 0, at the latest miss, and 100 moments behind the
  furthest, and then the wave stays as it is. It never undoes a measurement, or changes a score, a
  setting, the peak or the peak's moment. Which reason the screen gives, and for how long, is only
  tested.
- Stepping back and then forward by as many moments, within those limits, leaves exactly the same
  wave, moment, peak and readings for the graph. That the screen is then the same is only tested.
- The clock adds at most one moment for each event, and none while the view is told that the terminal
  is still taking a frame. Telling it so is only tested.
- Taking back a tick only puts the wave and the meter's history back by one moment, and never undoes
  a measurement. That the view does so just when a key comes before the tick is painted is only tested.
- A putt holds at most 101 earlier waves, about 20 MB, however long it runs.
- The kept putt is always at your moment, and has exactly the wave of any putt with its settings
  that's played to that moment without measuring. Its settings are the ones it was kept with, until
  it's replaced or forgotten, or you go to a hole. Turning that wave into the lab's numbers and charts
  is only tested.
- The lab's keys change no score, and leave your putt as it was, except that `k` sends it back to the
  tee. The green is only ever drawn with your putt.
- When the picture shares out its rows or columns among the stretches of wall, barrier and green,
  they stay in order and each gets at least one. Finding those stretches, that there's room for them
  all, and drawing them are only tested.

The proofs are about calls that return. They trust term_ui to report each key and tick once, and only
say what a key can't do. That each key does its job is tested.

## What's checked as it runs
Every moment, the total probability must still be within 1e-10 of 1, or the moment panics. What
rounding has added is then divided out, so it can't build up. It's proved that no moment skips this
check or uses a looser limit, and tested that a leak just over the limit sets it off.

## What's only tested
- That the wave stays whole and the odds match a plain sum over the cup, on every hole.
- The physics. It's compared with a separate plain solver on every hole, with the textbook's speed,
  spreading and tunneling, and with where two slits should put their fringes. Nothing gets through a
  wall, and there's no way around a barrier or a closed slit.
- That each hole can be played in par on average, and shows the effect that it's there for.
- The picture, whose pixels are compared with the wave and the green in windows of three sizes.
- That the screen shows each hole's openings and barriers and no others, with equal barriers equal
  and each edge within one character. That's tried at every width from 80 to 180 and every height
  from 16 to 50, with color and without, and in random windows up to 500 by 140.
- That the same holds beside the lab, with each edge within two characters, at 80 by 16 to 28, at 80
  to 110 by 24, and in random windows. The line is tried at every place, and hides nothing solid.
- Beyond and the profile, which are compared with plain sums, and the lab's numbers, bars and graphs
  as they're read off the screen.
- That the kept putt steps back without being played again from the tee, which is what lets `,` keep
  up in a long putt.
- That the aiming dots cover no wall or barrier, and that the grass is green in 256 colors.
- That the odds are the same in any window, and that no number is cut short.
- The meter's number and bar, the scorecard and the keys.
- That a slow or stalled terminal is sent every moment, and that the odds last sent are the ones
  that decide. A terminal that lags may still be showing older ones, so on a slow link, pause and let
  the picture stop before you measure.
