# Why Planets Go Backward

Now and then a planet seems to stop among the stars, drift backward for some weeks, and then go on.
`backward` is a command that draws an animated picture to show why. You give it some orbits and pick
a home planet, and it writes an SVG file that plays in a web browser.

On the left of the picture, the planets go around the Sun, and a sight line runs from home through
each neighbor. On the right, the neighbors leave looping trails among invented stars in home's sky,
above a close-up of the nearest loop. A loop has two reversals, or turns: one where the planet turns
backward, and one where it turns forward again. Each gets the same number in both views, and the
film slows down around it.

## Drawing a loop
Run these commands in the project's folder. They build the program and draw Mars's next loop, as
it's seen from Earth. Then open tmp/mars.svg in a web browser.

    stet build && cp tmp/main tmp/backward
    tmp/backward examples/solar-system.csv --home Earth --loop Mars --epoch 2027-01-01 -o tmp/mars.svg

With `--list`, the program tells what happens in words, in place of the picture.

    tmp/backward examples/solar-system.csv --home Earth --loop Mars --epoch 2027-01-01 --list

That command prints these lines.

    1. 10 Jan 2027 (day 9.53): Mars stops and turns backward
    19 Feb 2027 (day 49.62): Earth passes Mars
    2. 1 Apr 2027 (day 90.51): Mars stops and turns forward
    Mars goes backward for 80.98 days, across 19.5 degrees

Without `-o`, the picture or the list goes to standard output. The exit code is 2 if the input or an
option is refused, and 3 if the output can't be written.

## The orbits file
The orbits are a CSV file with a row for each planet. A small one looks like this.

    name,  size,  shape, tilt, period
    Earth, 1,     0.017, 0,    365.26
    Mars,  1.524, 0.093, 1.85, 686.98

Those five columns are required, and the other four are optional.

| Column | Meaning |
|-|-|
| name | What to call the planet |
| size | Half of the ellipse's long axis, in any one unit |
| shape | Its eccentricity, from 0 for a circle up to just under 1 |
| tilt | Its inclination in degrees. Past 90, the planet orbits the other way |
| period | The days that one orbit takes |
| node | The longitude, in degrees, at which it rises through the reference plane (default 0) |
| perihelion | The longitude at which it's nearest to the Sun (default 0) |
| start | Its mean longitude on day 0 (default 0) |
| color | Its color, as in `#ff8266` (default: one from a palette) |

As in an almanac, `perihelion` and `start` are the node's longitude plus an angle along the orbit,
the way that the planet goes. So with a tilt of 180 and a node of 0, a `perihelion` of 90 points to
longitude 270. If your source gives an "argument of perihelion", add the node to it.

In a file of up to twelve rows, a planet without a `color` gets one that no other row has. Given
colors are used as they are, even if they repeat.

Two files come with the program. examples/solar-system.csv has the planets from Mercury to Saturn,
and its day 0 is 1 January 2027. examples/invented.csv has some odder orbits.

## The options
`--help` lists them all. Only `--home` is required.

### Choosing the planets and the days
The film shows every other planet in the file, unless you name some with `--watch`. One to three
neighbors make the clearest picture, since the orbits are drawn to scale. The film starts on the day
that `--from` gives, or else on day 0, and covers `--days` days. Without `--days`, it's long enough
for each neighbor to turn backward and then forward again, unless that takes over eight orbits.

    tmp/backward examples/solar-system.csv --home Mars --watch Earth --watch Venus -o tmp/from-mars.svg
    tmp/backward examples/solar-system.csv --home Earth --watch Mars --from -150 --days 365 --list

### Showing one loop
`--loop Mars` chooses the days, in place of `--days`. It finds the first whole loop that turns
backward after `--from`, so one that's under way is skipped, and adds that loop's length before and
after it. The loop has to end within eight orbits of the faster of Mars and home. The film shows
Mars and any neighbor that `--watch` names, and the close-up stays on that loop.

A pass is when home and that neighbor lie in the same direction from the Sun, and the one that pulls
ahead, counterclockwise, passes the other. Each pass between the loop's turns is listed, and gets a
line from the Sun in the overhead view and a diamond on the trail. A loop may have none or several.

### Showing dates
`--epoch 2027-01-01` says that day 0 is the start of that date, so day 9.53 is 10 Jan 2027 and day
-0.2 is 31 Dec 2026. The list, the captions and the timeline then have dates, and `--from` may be a
date too. The calendar is Gregorian throughout.

    tmp/backward examples/solar-system.csv --home Earth --loop Venus --epoch 2027-01-01 --from 2028-01-01 -o tmp/venus.svg

A turn or a pass has the date on which it happens. Its day number is rounded, so that can differ
from its date: a century's list has `15 Jul 2047 (day 7501)` for day 7500.997, though day 7501 is
16 Jul.

Every picture has a running date at its top right, or without `--epoch` a day number. In a film of
over 2,000 days it counts more coarsely.

### Zooming in
With Saturn on show, the inner orbits are a small knot. This command keeps every planet in the sky,
and zooms the overhead view in to where Earth can be seen to overtake Mars.

    tmp/backward examples/solar-system.csv --home Earth --fit Mars --days 200 -o tmp/inner.svg

`--fit Mars` takes the scale from Mars's orbit and home's alone, so it's the one that `--watch Mars`
has for the same days. It takes a neighbor that the film shows, or home, to fit just that orbit. It
changes only the overhead view, and nothing at all if the other orbits fit at that scale anyway.

Larger orbits run off the view's edge. A planet out there keeps its sight line, and its numbers and
a pass's diamond go just inside the edge, on the line that points to it.

### Setting the pace and the stars
`--seconds` says how long the film plays, `--slow` says how many times slower it goes at a reversal,
and `--seed` chooses the stars.

    tmp/backward examples/invented.csv --home Hearth --seed 7 --seconds 90 --slow 8 -o tmp/invented.svg

Each turn gets a caption, which stays for at least three seconds. Up to three show at once, so a
fourth pushes the oldest out early. If that happens often, try more `--seconds`.

## Limits
- A picture can have at most 200 reversals. One that would have more is refused, and nothing is
  written, so use `--watch` and `--days` to keep a film small. `--list` has no such limit.
- Only reversals limit a picture, so many neighbors or very many days can write 100 MB.
- Near 200 turns, later numbers cover earlier ones.
- Showing hundreds of neighbors at once is slow, even with `--list`. Rows that aren't shown are
  cheap.
- A planet that moves too fast to follow for so many days is refused, and so is a neighbor that runs
  into home.
- Angles run from -360 to 360, so subtract 360 if adding the node goes past that.
- With `--epoch`, the days must be in the years 1 to 9999. A turn or a pass within a minute of
  midnight may have either date.
- A dark given color is hard to read, and past twelve rows many planets can get the very same color.
- A name of up to 30 characters is always whole in the title, the headings, the captions and the
  timeline. Where it needs more room, its line is written smaller, or the timeline starts farther
  right. A longer name that doesn't fit there is first cut to 30 characters and "…".
- The views and `--list` never shorten a name, and names in the views may overlap each other. A
  pass's words are never shortened either, so two very long names can spill out of the overhead view.

## What's proved
A proof holds for every input, where a test only tries some. The proofs cover the middle of the job:
from the computed positions to the plan of the film, for any orbits that aren't refused. What comes
before and after is only tested: reading the orbits and the options, the astronomy and the calendar,
and writing the SVG and the list. So below, a heading, a position or a date is the one that the
program computed.
- **Reversals.** Each neighbor's heading is sampled from the first day to the last, and no change
  that the samples plainly show is missed. Each reversal is at an instant when that heading changes,
  and a neighbor's turns alternate between backward and forward. Only a plainly moving neighbor
  shows a turn: after each one, a sample has it going the new way by more than the allowance for
  rounding. That the samples are close enough to catch every turn, and that the allowance is large
  enough, are only tested.
- **One clock.** The frames run in order from the first day to the last. In each, every neighbor's
  place in the sky is worked out for that frame's instant. That the overhead view shows the same
  instant is only tested.
- **The map's edge.** A step of under half a circle keeps its size and direction across the edge. A
  trail that's cut there loses no step, and never jumps back across the map.
- **Marks.** Every turn gets one number, from 1 in order of time, and has a frame at its instant.
  Laying out a view's marks drops none and adds none, though in a crowd one may cover another. That
  both views get every mark, in the right place, is only tested.
- **Pace.** Playback is `--slow` times slower at each reversal, and at least halfway slowed within 2%
  of the film's days from one. Steps that are over 4% from every reversal play at full speed. With
  over eight reversals, both distances shrink as their number grows. Turning the pace into seconds
  is only tested.
- **The limit.** Drawing refuses a film exactly when it has over 200 reversals. After any refusal,
  the output isn't saved or printed.
- **Captions.** A caption appears at its reversal, and stays for at least three seconds unless three
  later ones have appeared or the film starts again. It's gone once three later ones have. That the
  last captions get their three seconds before the film starts again is only tested.
- **The chosen loop.** It runs from one of its neighbor's turns backward to that neighbor's very
  next turn. That it's the first after `--from`, the days around it and its degrees are only tested.
- **Passes.** Each is within the chosen loop, at an instant when the planet that passes has just got
  ahead, with both on the same side of the Sun. None that's found there is dropped or repeated. A
  loop's list has each turn and pass once, with a pass in its place among the turns. Finding every
  pass is only tested.
- **The running date.** It changes only at an instant when the day, month or year that it counts
  does. Its words, and showing them on time, are only tested.
- **The planet to fit.** `--fit` gets the planet of that name, and is refused exactly when that's
  neither home nor a neighbor in the film. The scale is only tested.

Marks and captions look up their reversal's frame. That they get the right one is checked on every
call, and the program would stop if they didn't.

The compiler also checks that making the output reads no clock, file or system randomness, so it
depends only on the orbits and the options.

## What's only tested
These are tried on sample orbits, and most of them on generated ones too.
- **The astronomy.** Positions agree with published solutions of Kepler's equation, and with a
  textbook model that shares no code with the program. Every reversal and pass is found that
  watching day by day would show, and the real planets turn on the dates that almanacs give.
- **Dates.** Each turn and pass has the date on which it happens, in lists of up to 7,000 years.
- **The picture.** The tests play finished films frame by frame, and compare every planet, trail,
  mark, caption and date with that model. They also check that each close-up has at least 40 stars.
- **The options.** Each does what this page says. The seed changes only the stars, `--epoch` moves
  nothing, and `--fit` changes only the overhead view.
- **The orbits file.** Mistakes in it are refused, colors are chosen as above, and 200,000 rows that
  aren't shown add no more than a few seconds.
- **A real browser.** A few films are played in Chromium, to see that the views agree and that names
  and captions can be read. No other browser is tried, and these tests are skipped where Chromium
  doesn't run.

Nothing checks that the picture is pleasant to look at.

To run the proofs and the tests, use `stet prove --thorough` and then
`stet test --thorough --scripts`. NOTES.md has the finer rules, for anyone who changes the program.
