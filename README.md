# Quantum Mini Golf

Nine holes of mini golf on the terminal, in which the ball is a wave. Putt it, watch it spread,
bounce, tunnel and interfere, and choose the moment to measure whether it's in the cup. Each
measurement costs a stroke. A hit finishes the hole, and after a miss the rest of the wave rolls on.

    stet build -o tmp/quantum-golf
    tmp/quantum-golf

It looks best at 80 by 24 or larger, with 256 colors or more. With fewer, or with `NO_COLOR` set,
the wave is shaded with characters.

| Key | What it does |
|-|-|
| ← → | Turn the aim |
| ↑ ↓ | Putt harder or softer |
| `-` `+` | Start the ball tighter or wider |
| Space | Putt, pause or resume |
| `.` | Advance one moment |
| `m` | Measure, at the odds on the meter |
| `r` | Go back to the tee |
| `s` | On hole 4, close one slit, then the other, then neither |
| `1` to `9` | Go to a hole. After a hit, Enter goes to the next unfinished one |
| `c` `?` `q` | Scorecard, help and quit |

For a first experiment, press `4` and Space, and watch the fringes form. Then press `s` and Space.

The holes teach spreading, reflection, diffraction, two-slit interference, tunneling, resonant
tunneling, band gaps, refraction and the harmonic oscillator. All of it comes from solving
Schrödinger's equation on a grid of 160 by 80 cells, as the top of src/wave.stet explains.

## What's proved
- A measurement draws one of 10,000 tickets, and sinks the ball exactly when the ticket is below the
  odds at that instant, in hundredths of a percent. That the tickets are equally likely is assumed
  of the system's random numbers.
- Turning a probability into odds rounds it to the nearest 0.01%.
- A miss leaves the wave zero in every cell of the cup.
- Measuring a wave that's been putted costs one stroke. Aiming, putting, pausing, stepping, waiting,
  closing a slit and going back to the tee cost none.
- Leaving an unfinished hole and coming back keeps its strokes.
- The clock doesn't move a wave that's paused, on the tee or in the hole.

## What's checked as it runs
Every moment, the total probability must still be within 1e-10 of 1. What rounding has added is then
divided out, so it can't build up.

## What's only tested
- Adding up the probability in the cup, and rescaling the rest evenly after a miss.
- The physics. It's compared with a separate plain solver, with the textbook's speed, spreading and
  tunneling, and with where two slits should put their fringes. Nothing gets through a wall.
- That each hole can be played in par on average, and shows the effect that it's there for.
- The scorecard, the screen and the keys, including that the odds last painted are the ones that decide.
