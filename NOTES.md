# Notes

## Rules that must always hold
1. Every planet is where Kepler's equation puts it, and the orbits are drawn to one scale.
2. Every reversal is found, and nothing else is called one. A planet that crosses the sky map's edge
   isn't taken to reverse, and never streaks back across the map.
3. The overhead view and the sky always show the same instant.
4. Each numbered mark on an orbit has exactly one twin on the sky map, for the same reversal.
5. Playback slows around every reversal, and time never stops or runs backward on the way.
6. The same orbits, options and seed give the same picture.
7. The seed changes only the stars. `--epoch` moves no planet, turn or number. `--fit` changes only
   the overhead view, and nothing in that spills onto the rest of the picture.
8. A picture has every one of its reversals, at most 200, or it's refused and nothing is written.
   What limits a picture never limits or changes `--list`.
9. Each turn's caption appears with its marks and stays for at least three seconds, unless three
   later ones have appeared.
10. Every date or day shown, the running one included, is that of the instant it stands for, however
    many days are shown. Only a turn or a pass within a minute of midnight may have either date.
11. Each pass in the chosen loop is shown once, at the same instant in every view, and is never
    counted as a reversal.
12. Every close-up has at least 40 stars.
13. Rows that aren't shown cost time only in proportion to their number.
14. Outside the views, a name is inside the picture and clear of other words.

## Other rules

### The input
- Names of planets and columns ignore the case of ASCII letters. A repeated name, an unknown column
  and an `--out` that would overwrite the orbits are refused.
- Periods are used as given, even if they don't fit Kepler's third law.
- A row without a `color` gets the palette's color for its position in the file. If that looks like
  a given color, it gets the one that's least like any other row's.
- A bad name for `--fit` is refused with `--list` too.

### Turns and passes
- Backward is measured in home's orbital plane, and forward is the way that the Sun moves through
  home's sky.
- A neighbor that only pauses doesn't reverse. One that's already going backward on the first day
  gets no mark until it turns.
- Time is cut into ten million ticks, about as fine as a browser's animation clock, and reversals
  are located to one tick. So a planet that goes more than about a quarter of a degree around the
  Sun in a tick is refused, as is a neighbor that passes home within one tick's travel. A turn or a
  pass is drawn at the first tick after it, and has that tick's day number, but its own date.
- Reversals in the same tick, and on the same side of midnight, are numbered in the order of the
  file's rows.
- `--loop` always means a backward stretch, even for a neighbor that orbits the wrong way.
- A pass at the very instant of one of the loop's turns counts. Planets that draw level and fall
  back don't pass, and nor does a neighbor that goes straight over the Sun's pole. They count as
  level until one is 1e-12 radians ahead.

### Days and dates
- Without `--days` or `--loop`, no neighbor asks for more than eight orbits of the faster of itself
  and home, and the search for its loop ends where the two become too fast to follow.
- There's no year 0, so a date in it is impossible. With `--loop`, it's the film's days that have to
  be in the years 1 to 9999, and not those that were searched. A film that ends just as the year
  9999 does is refused, since its last frame is in the year 10000.
- The running day is rounded down, as a date is, so day -0.2 reads `Day -1`. Past 2,000 days it's a
  range, such as `Days 120 to 129`, or with `--epoch` the month, and past 60,000 days the year.
- A date, month or year on the timeline is at its start. A film in which no date starts has its one
  date at the timeline's left end.

### The views
- The overhead view looks straight down on the home planet's orbit, in which home goes
  counterclockwise. Sky latitudes are measured from that plane too.
- A sight line is bold while its neighbor goes backward, and each turn leaves a dashed one through
  its mark.
- East is to the left in the sky, and the map's edge is at longitude 0. Heights are stretched to
  fit, and each chart says by how much: to one place, or under 1 to two significant digits.
- A neighbor that passes straight over home's pole jumps half a circle in longitude, so its trail
  runs along the top or the bottom of the map.
- A close-up shows up to 160 of the sky's stars. Where its patch has fewer than 40, fainter ones make
  up that number. They keep still, but they're its own, so no other chart has them.
- A chosen loop's close-up has all of that loop in view. It has that neighbor throughout, and any
  other turns of its that are in that part of the sky.
- A turn beyond the overhead view's edge is marked where its dashed sight line meets the edge, and a
  pass's sign is where its line from the Sun does. The planet itself is never moved into view.

### Numbers, signs and names
- Where there's no room left near a mark for its number, that and the later ones go on top of older
  numbers, clear of the latest six. None is left out.
- A pass's sign is a yellow diamond, which the overhead view has too. Its sign, line and words are
  under the numbers, and clear of them where there's room. Its words are its whole line in the list.
  It has no caption, and doesn't slow the film.
- A name is always under the numbers. It's above its planet, but hops to another side or a little
  farther off when a number is about to be in the way. Where none of those has room, the numbers
  cover it. A planet itself passes over the numbers, so that it's never lost in a crowd of them.
- On the sky map a name also hops to stay whole, even if that puts it under a number. Only one that's
  wider than the map is cut off.
- When `--fit` zooms in, a planet is named overhead only while it's in view. Names and a pass's words
  then keep inside the edge, and are only cut off if they're wider than the view.
- Outside the views, whether a name fits is judged by Arial's widths, with two pixels to spare.
  Letters that aren't Latin, Greek or Cyrillic are taken to be wide, so their names may get more room
  than they need.
- A name is only shortened in a line that it doesn't fit. The title and the running date shrink
  together, as do a heading and the note beside it.

### Playback
- The film rests on its last frame for three seconds after `--seconds`, and then starts again. A
  viewer that doesn't animate shows that last frame. Only captions change during the rest, as
  their three seconds run out.
- Once it's had its three seconds, a caption goes at the next turn, or when a twelfth of the days
  have passed since its own. The newest is at the bottom. Of four or more turns at one instant,
  only the last three have their captions shown.
