# Why Planets Go Backward

`backward` writes an animated SVG that shows why planets sometimes drift backward among the stars.
An orrery turns on the left. On the right, the neighbors leave looping trails across the home
planet's sky, above a close-up of the nearest loop. Each reversal gets the same number in both
views, and playback slows around it. Open the file in a web browser.

    stet build && cp tmp/main tmp/backward
    tmp/backward examples/solar-system.csv --home Earth --watch Mars --from -150 -o tmp/mars.svg
    tmp/backward examples/solar-system.csv --home Mars --watch Earth --watch Venus -o tmp/from-mars.svg
    tmp/backward examples/invented.csv --home Hearth --seed 7 --seconds 90 --slow 8 -o tmp/invented.svg
    tmp/backward examples/solar-system.csv --home Earth --watch Mars --days 365 --list

The last prints the reversals in place of the picture, and `--help` lists the options.

    1. Day 9.53: Mars stops and turns backward
    2. Day 90.51: Mars stops and turns forward

Day 0 of examples/solar-system.csv is 1 January 2027. One to three neighbors make the clearest
picture, since the orbits are drawn to scale. Mars's two loops take 300 KB, and a century of all
five neighbors takes 130 MB, so use `--watch` and `--days` to keep a film small.

## The orbits
They're a CSV file with a row for each planet. The first five columns are required.

| Column | Meaning |
|-|-|
| name | What to call it |
| size | Half of the ellipse's long axis, in any one unit |
| shape | Its eccentricity, from 0 for a circle up to just under 1 |
| tilt | Its inclination in degrees. Past 90, the planet orbits the other way |
| period | The days that one orbit takes |
| node | The longitude, in degrees, at which it rises through the reference plane (default 0) |
| perihelion | The longitude at which it's nearest to the Sun (default 0) |
| start | Its mean longitude on day 0 (default 0) |
| color | As in `#ff8266` (default: one from a palette) |

The exit code is 2 if the input or an option is refused, and 3 if the output can't be written.

## What's proved
These are about the numbers from which the picture is drawn.
- **Reversals.** Each one is at an instant where the computed heading changes, a neighbor's turns
  alternate between backward and forward, and no change that the sampled instants show is missed.
  Computing a heading, and sampling often enough, are only tested.
- **The map's edge.** A step of under half a circle keeps its size and direction across the edge.
  A path that's cut at the edge keeps to the planet's own longitudes and steps, so it never jumps
  back across the map, and each of its frames is on the map.
- **Marks.** Every turn gets one number, from 1 in order of time. Laying out a view's marks drops
  none and adds none, however crowded it is.
- **Pace.** The steps into and out of a reversal play `--slow` times slower than full speed, steps
  that are over 4% of the days from every reversal play at full speed, and each frame comes later
  than the one before.

## What's only tested
- Positions, against published solutions of Kepler's equation and against Newton's law.
- Finding every reversal, against almanac dates, the formula for round orbits, and watching the sky
  night by night on generated orbits.
- Everything in the SVG itself. The tests play it back, to see that both views show the same instant,
  that twin marks appear together under the planet, that trails cross the edge cleanly, and that
  playback slows.
- That a picture repeats exactly, and that the seed changes only its stars.

That each reversal has a frame of its own is checked at run time. Playback in a real browser was
checked by hand, in Chromium only.
