# Notes

## Open questions about the spec
- **Is a "reversal" one turn, or a whole backward stretch?** We take each turn, so a loop has two
  numbered marks: one where the planet turns backward, and one where it turns forward again.
- **Backward compared with what?** We measure along the home planet's own orbital plane, and
  "forward" is the way that the Sun moves through the home planet's sky.

## Rules that must always hold
1. Every planet is where Kepler's equation puts it.
2. Every reversal is found, and nothing else is called one.
3. A planet that crosses the sky map's edge isn't taken to reverse, and never streaks back across
   the map.
4. The overhead view and the sky always show the same instant.
5. Each numbered mark on an orbit has exactly one twin on the sky map, for the same reversal.
6. Playback slows around every reversal, and time never stops or runs backward on the way.
7. The same orbits, options and seed give the same picture, and the seed changes only the stars.
