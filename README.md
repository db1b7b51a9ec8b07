# Why Planets Go Backward

`backward` writes an animated SVG that shows why planets sometimes drift backward among the stars.
An orrery turns on the left. On the right, the neighbors leave looping trails across the home
planet's sky, above a close-up of the nearest loop. Each reversal gets the same number in both
views, and playback slows around it. Open the file in a web browser.

    stet build && cp tmp/main tmp/backward
    tmp/backward examples/solar-system.csv --home Earth --loop Mars --epoch 2027-01-01 -o tmp/mars.svg
    tmp/backward examples/solar-system.csv --home Earth --loop Mars --epoch 2027-01-01 --list

The first draws Mars's next loop. The second prints it in place of the picture:

    1. 10 Jan 2027 (day 9.53): Mars stops and turns backward
    19 Feb 2027 (day 49.62): Earth passes Mars
    2. 1 Apr 2027 (day 90.51): Mars stops and turns forward
    Mars goes backward for 80.98 days, across 19.5 degrees

Here are some more, and `--help` lists the options.

    tmp/backward examples/solar-system.csv --home Earth --loop Venus --epoch 2027-01-01 --from 2028-01-01 -o tmp/venus.svg
    tmp/backward examples/solar-system.csv --home Mars --watch Earth --watch Venus -o tmp/from-mars.svg
    tmp/backward examples/invented.csv --home Hearth --seed 7 --seconds 90 --slow 8 -o tmp/invented.svg
    tmp/backward examples/solar-system.csv --home Earth --watch Mars --from -150 --days 365 --list

Day 0 of examples/solar-system.csv is 1 January 2027. One to three neighbors make the clearest
picture, since the orbits are drawn to scale. With more, try `--fit`.

A picture can have at most 200 reversals. One that would have more is refused, and nothing is
written, so use `--watch` and `--days` to keep a film small. `--list` has no such limit.

Each turn gets a caption, which stays for at least three seconds. Up to three show at once, so a
fourth pushes the oldest out early. If that happens often, try more `--seconds`.

## Dates
`--epoch 2027-01-01` says that day 0 is the start of that date, so day 9.53 is 10 Jan 2027 and day
-0.2 is 31 Dec 2026. The list, the captions and the timeline then have dates, and `--from` may be a
date too. The calendar is Gregorian throughout, and the days must be in the years 1 to 9999.

A turn or a pass has the date on which it happens, however many days are shown. Only one within a
minute of midnight may have either date. Its day number is rounded, so that can differ from its
date: a century's list has `15 Jul 2047 (day 7501)` for day 7500.997, though day 7501 is 16 Jul.

Every picture has a running date at its top right, or without `--epoch` a day number. In a film of
over 2,000 days it counts more coarsely.

## One loop
`--loop Mars` chooses the days, in place of `--days`. It finds the first whole loop that turns
backward after `--from`, so one that's under way is skipped, and adds that loop's length before and
after it. The loop has to end within eight orbits of the faster of Mars and home. The film shows
Mars and any neighbor that `--watch` names, and the close-up stays on that loop.

A pass is when home and that neighbor lie in the same direction from the Sun, and the one that pulls
ahead, counterclockwise, passes the other. Each pass between the loop's turns is listed, and gets a
line from the Sun in the overhead view and a diamond on the trail. A loop may have none or several.

## Zooming in
With Saturn on show, the inner orbits are a small knot. This keeps every planet in the sky, and
zooms the overhead view in to where Earth can be seen to overtake Mars:

    tmp/backward examples/solar-system.csv --home Earth --fit Mars --days 200 -o tmp/inner.svg

`--fit Mars` takes the scale from Mars's orbit and home's alone, so it's the one that `--watch Mars`
has for the same days. It takes a neighbor that the film shows, or home, to fit just that orbit. It
changes only the overhead view.

Larger orbits run off the view's edge. A planet out there keeps its sight line, and its numbers and
a pass's diamond go just inside the edge, on the line that points to it.

## The orbits
They're a CSV file with a row for each planet. The first five columns are required.

| Column | Meaning |
|-|-|
| name | What to call it |
| size | Half of the ellipse's long axis, in any one unit |
| shape | Its eccentricity, from 0 for a circle up to just under 1 |
| tilt | Its inclination in degrees. Past 90, the planet orbits the other way |
| period | The days that one orbit takes |
| node | The longitude, in degrees, at which it rises through the reference plane (default 0) |
| perihelion | The longitude at which it's nearest to the Sun (default 0) |
| start | Its mean longitude on day 0 (default 0) |
| color | As in `#ff8266` (default: one from a palette) |

In a file of up to twelve rows, a planet without a `color` gets one that no other row has. Past
twelve rows they may repeat. Given colors are used as they are, even if they repeat.

A name of up to 30 characters is always whole in the title, the headings, the captions and the
timeline. Where it needs more room, its line is written smaller, or the timeline starts farther
right. A longer name that doesn't fit is first cut to 30 characters and "…". The views and `--list`
never shorten a name.

As in an almanac, `perihelion` and `start` are the node's longitude plus an angle along the orbit,
the way that the planet goes. So with a tilt of 180 and a node of 0, a `perihelion` of 90 points to
longitude 270. If your source gives an "argument of perihelion", add the node to it.

The exit code is 2 if the input or an option is refused, and 3 if the output can't be written.

## What's proved
The proofs cover the middle of the job: from the computed positions to the plan of the film, for any
orbits that aren't refused. What comes before and after is only tested: reading the orbits and the
options, the astronomy and the calendar, and writing the SVG and the list. So below, a heading, a
position or a date is the one that the program computed.
- **Reversals.** Each neighbor's heading is sampled from the first day to the last, and no change
  that the samples show is missed. Each reversal is at an instant when that heading changes, and a
  neighbor's turns alternate between backward and forward. That the samples are close enough to
  catch every turn is only tested.
- **One clock.** The frames run in order from the first day to the last. In each, every neighbor's
  place in the sky is worked out for that frame's instant. That the overhead view shows the same
  instant is only tested.
- **The map's edge.** A step of under half a circle keeps its size and direction across the edge. A
  trail that's cut there loses no step, and never jumps back across the map.
- **Marks.** Every turn gets one number, from 1 in order of time, and has a frame at its instant.
  Laying out a view's marks drops none and adds none, though in a crowd one may cover another. That
  both views get every mark, in the right place, is only tested.
- **Pace.** Playback is `--slow` times slower at each reversal, and at least halfway slowed within 2%
  of the film's days from one. Steps that are over 4% from every reversal play at full speed. With
  over eight reversals, both distances shrink as their number grows. Turning the pace into seconds
  is only tested.
- **The limit.** Drawing refuses a film exactly when it has over 200 reversals. After any refusal,
  the output isn't saved or printed.
- **Captions.** A caption appears at its reversal, and stays for at least three seconds unless three
  later ones have appeared or the film starts again. It's gone once three later ones have. That the
  last captions get their three seconds before the film starts again is only tested.
- **The chosen loop.** It runs from one of its neighbor's turns backward to that neighbor's very
  next turn. That it's the first after `--from`, the days around it and its degrees are only tested.
- **Passes.** Each is within the chosen loop, at an instant when the planet that passes has just got
  ahead, with both on the same side of the Sun. None that's found there is dropped or repeated. A
  loop's list has each turn and pass once, with a pass in its place among the turns. Finding every
  pass is only tested.
- **The running date.** It changes only at an instant when the day, month or year that it counts
  does. Its words, and showing them on time, are only tested.
- **The planet to fit.** `--fit` gets the planet of that name, and is refused exactly when that's
  neither home nor a neighbor in the film. The scale is only tested.

Marks and captions look up their reversal's frame. That they get the right one is checked on every
call, and the program would stop if they didn't.

The compiler also checks that making the output reads no clock, file or system randomness, so it
depends only on the orbits and the options.

## What's only tested
- Positions, against published solutions of Kepler's equation, Newton's law, and a textbook model
  that shares no code with the program (src/almanac.tests).
- Finding every reversal, against almanac dates, the formula for round orbits, and watching the sky
  night by night on generated orbits.
- Everything in the SVG itself. The tests play sample and generated films frame by frame, read the
  charts by their own labeled grids, and hold what they see against that model:
  - Overhead, each planet is in its place and on its orbit, and each sight line passes through its
    neighbor and is bold while that goes backward. A turn's dashed line passes through its mark.
  - On the map and in the close-ups, each neighbor has its true longitude and height, its arrow
    points the way it goes, and its trail ends under it. The map has the Sun in its place, and
    nothing streaks across it.
  - Twin marks appear together under the planet, at each turn and nowhere else, and playback slows
    there.
  - In a crowded view, a new number doesn't appear under an older one.
  - Each name travels with its planet, and is drawn under the numbers.
  - The timeline's needle, bars and captions are on their days.
  - A viewer that doesn't animate gets the last frame.
  - The running date is the needle's, and the timeline's dates are at their starts.
  - Each pass appears at its instant in all three views, under the numbers, with its line through
    both planets and its sign on the trail. It adds no number or caption, and changes no time.
  - The close-up of a chosen loop is always on show, and has all of that loop in view.
  - A name is whole while its planet is on the sky map.
  - With `--fit`, the two orbits are drawn as if they were alone, and the rest to the same scale.
    Nothing shows beyond the edge. A turn or a pass out there is marked at the edge, on its line,
    and a planet is named only while it's in view.
- That `--fit` changes nothing outside the overhead view, and nothing in `--list`.
- Dates, against counting the years and months, and that `--epoch` moves no planet, turn or number.
- That each turn and pass has the date on which it happens, against that model, in generated lists
  of up to 7,000 years.
- Finding every pass, against watching from the Sun day by day on generated orbits.
- That a film without `--days` holds a whole loop of each neighbor, within NOTES.md's limit.
- That every close-up has at least 40 stars, scattered over it.
- That the seed changes only the stars, and that each option reaches the picture.
- That a name hops clear of the numbers where there's room. Its width is estimated for Arial.
- That in up to twelve rows a chosen color is the row's own, and that the palette's are far apart.
- That 200,000 rows which aren't shown add no more than a few seconds, however they're named or
  colored.
- Playback in a real browser, for a few films and in Chromium alone. That also measures captions
  against what's around them, names against numbers and the map's sides, and a pass's words against
  numbers, and checks that a zoomed view keeps inside its edge. Outside the views, it checks that
  long names are inside the picture and clear of other words. test/browser.py and test/long_names.py
  are skipped where Chromium doesn't run.

Nothing checks that the picture is pleasant to look at, or that names in the views don't overlap each
other.
