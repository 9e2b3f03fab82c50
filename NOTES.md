# Notes

## Open questions
- Does a putt cost a stroke? SPEC.md only says that a measurement does, so putts are free, and a
  student can try a setting or close a slit without spoiling the score. The pars assume this.

## Rules that must always hold
1. A measurement succeeds at exactly the odds on the meter.
2. The meter shows the probability that's inside the cup right now.
3. After a miss the cup is empty, and the rest of the wave keeps its shape and rolls on.
4. The total probability is 1, however long the wave runs and however often I miss.
5. What I see is real quantum mechanics: the wave obeys Schrödinger's equation, so it tunnels
   through thin barriers but never through walls, and closing a slit takes the fringes away.
6. Each measurement costs me one stroke, nothing else does, and a hit finishes the hole.
7. While the game is paused, the wave moves only when I step it.
