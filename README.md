# Quantum Mini Golf

This is a game for a physics student who wants to see how a quantum wave behaves. It has nine holes
of mini golf, played in the terminal, and the ball is a wave. You putt it, watch it spread, bounce,
tunnel and interfere, and choose the moment to measure whether it's in the cup.

The holes teach spreading, reflection, diffraction, two-slit interference, tunneling, resonant
tunneling, band gaps, refraction and the harmonic oscillator. All of it comes from solving
Schrödinger's equation on a grid of 160 by 80 cells, as the top of src/wave.stet explains.

Build it and start it, in a window of 80 by 24 or larger if you can:

    stet build -o tmp/quantum-golf
    tmp/quantum-golf

## Playing a hole
On the tee, you set the aim, the strength and the spread, and then putt. The brighter the wave is,
the likelier the ball is to be found there. The meter under the green gives the chance that it's in
the cup, which is the red ring. When you like those odds, you measure. A hit finishes the hole. A miss
empties the cup, and the rest of the wave rolls on. Each measurement costs a stroke, but putts are
free, and the pars assume that.

Try it on the first hole:
1. Press `l` to open the lab, which counts the moments. Press ↑ four times, for strength 9.
2. Press Space to putt. The wave reaches the cup in about three seconds. Press Space again to pause.
3. Step back with `,` or forward with `.` until the lab says "Moment 89". The meter reads 65.68%,
   which is this putt's peak. If you paused too late to get back there, press `r` and putt again.
4. Press `m` to measure. About two times in three, it says "In the hole! You measured at 65.68%."
   Enter then takes you to hole 2.
5. If it says "Miss.", the meter falls to 0.00% and you've spent a stroke. Press `r` to go back to the
   tee, and repeat from step 2.

| Key | What it does |
|-|-|
| ← → | Turn the aim |
| ↑ ↓ | Putt harder or softer |
| `-` `+` | Start the ball tighter or wider. `=` works as `+` |
| Space | Putt, pause or resume |
| `,` `.` | Go back one moment, or advance one, and pause there |
| `m` | Measure, at the odds on the meter |
| `r` | Go back to the tee |
| `s` | On hole 4, close one slit, then the other, then neither |
| `l` | Open or close the lab |
| `k` `x` | Keep this putt to compare with, and go back to the tee, or forget it |
| `[` `]` | Move the lab's line one cell |
| `1` to `9` | Go to a hole. After a hit, Enter goes to the next unfinished one |
| `c` `?` | Show the scorecard or the help. Esc closes it, and Page Down scrolls it in a short window |
| `q` | Quit |

Stepping back is free. It goes up to 100 moments behind the furthest that the putt has reached, but
never past its start or a miss.

## The lab
The lab compares your putt with one that you've kept. The kept putt rolls on a green of its own,
always at your moment, and is never measured. Beside the green, the lab shows four things:
- It counts the moments, and gives the one at which your meter peaked.
- It gives each putt's chance in the cup, and **Beyond**, its probability to the right of the dashed
  line.
- A profile splits each putt's Beyond into one bar for each row of the green. The number under the
  bars is what a full one stands for.
- A graph shows each putt's meter over the latest 200 moments. An `x` on the axis is a miss, and a
  digit counts several in one column.

To compare one slit with two, press `4`, ↑ four times and `+` twice. Press `k` to keep that putt, and
`s` to close the upper slit. Then putt, pause and step to moment 88. The kept putt's profile has three
fringes, yours has one hump, and the lab reads:

          In cup  Beyond
    Mine  10.92%  27.48%
    Kept  21.08%  55.24%

## Windows and terminals
The window never changes the odds. The game looks best with 256 colors or more. With fewer, or with
`NO_COLOR` set, it shades the wave with characters. The finest ripples need 160 by 45 to be drawn at
their true size.

From 80 by 16 up, you see every opening and barrier. Each edge is within one character of its true
place, or two with the lab open. With the lab closed they all still show down to 20 by 12, or 20 by 9
with 256 colors, but may move further. Below that, slits can look shut and barriers can merge.

The whole lab fits at 80 by 24. Its graphs give way below 74 columns or 22 rows, and its profiles
below 68 or 14. Its numbers always show from 80 by 16 up, and below 47 columns there's no room for it.

A measurement uses the odds that were last sent to the terminal. A slow link may still be showing
older ones, so pause there, and let the picture stop before you measure.

## What's proved
The proofs cover the game's rules, and what a key can't do. They don't rule out a panic. They trust
the system's random numbers to be fair, and the terminal library to report each key and tick once.
- A measurement draws one of 10,000 tickets, and at odds of 28.04%, exactly 2,804 of them hit. The
  meter is given those same odds, which are the game's sum over the cup, rounded to 0.01%.
- Only `m` measures. That costs one stroke, and nothing else changes a score or finishes a hole.
- A miss empties the cup, and scales all the rest of the wave by one number. It leaves no peak from a
  later moment.
- The wave is always zero inside walls.
- A paused wave stays as it is until you step it, measure it, resume it or give it up.
- A step back is refused at the limits above, and nowhere else in a putt. It never undoes a
  measurement, and as many steps forward restore the wave, the peak and the graph's readings exactly.
  A putt holds at most 101 earlier waves for that, however long it runs.
- The kept putt is always at your moment, with exactly the wave that its settings give there. The
  lab's keys leave your putt alone, except that `k` sends it back to the tee.

That the total probability stays whole is checked as the game runs. A moment panics unless the total
is within 1e-10 of 1, and it's proved that no moment skips that check.

## What's only tested
- The physics is compared with a separate plain solver on every hole, and with the textbook's speed,
  spreading, tunneling and fringes. Nothing gets through a wall, or around a barrier or a closed slit.
- The sum over the cup, the total after a miss, Beyond and the profiles are compared with plain sums.
  The peak is compared with a plain list of the meter's readings.
- Each hole is laid out so that it shows its effect, and can be played in par on average.
- Each key does its job, and acts on the wave that was last sent, even to a slow or stalled terminal.
- The picture, the meter, the lab and the scorecard show what they should, in many windows and with
  any colors, and no number is cut short.
- The two examples on this page give the readings shown.

`stet prove` runs the proofs, and `stet test --scripts` runs the tests. The screen's tests have a file
for each subject in src/, and share the helpers in src/helpers.tests.
