# Notes

## Open questions about the spec
- A pass's words are taken to be part of the overhead view, so they name planets as they did, whole.
  With two very long names they're wider than that view. Should they be shortened too?

## Rules that must always hold
1. Every planet is where Kepler's equation puts it.
2. Every reversal is found, and nothing else is called one.
3. A planet that crosses the sky map's edge isn't taken to reverse, and never streaks back across
   the map.
4. The overhead view and the sky always show the same instant.
5. Each numbered mark on an orbit has exactly one twin on the sky map, for the same reversal.
6. Playback slows around every reversal, and time never stops or runs backward on the way.
7. The same orbits, options and seed give the same picture, and the seed changes only the stars.
8. A picture has every one of its reversals, at most 200, or it's refused and nothing is written.
9. Each turn's caption appears with its marks and stays for at least three seconds, unless three
   later ones have appeared.
10. What limits a picture never limits or changes `--list`.
11. Every date or day shown, the running one included, is that of the instant it stands for.
12. Each pass in the chosen loop is shown once, at the same instant in every view, and is never
    counted as a reversal.
13. `--epoch` moves no planet, turn or number.
14. The orbits are always drawn to one scale.
15. `--fit` changes only the overhead view, and nothing in that spills onto the rest of the picture.
16. A turn's or a pass's date doesn't depend on how many days are shown, unless it's within a minute
    of midnight.
17. Every close-up has at least 40 stars.
18. Rows that aren't shown cost time only in proportion to their number.
19. Outside the views, a name is inside the picture and clear of other words.

## Other rules
- A reversal is each turn, so a loop has two numbered marks: one where the planet turns backward,
  and one where it turns forward again.
- Backward is measured in home's orbital plane, and forward is the way that the Sun moves through
  home's sky.
- The overhead view looks straight down on the home planet's orbit, in which home goes
  counterclockwise. Sky latitudes are measured from that plane too.
- East is to the left in the sky, and the map's edge is at longitude 0. Heights are stretched to
  fit, and each chart says by how much: to one place, or under 1 to two significant digits. The
  stars are invented.
- A close-up shows up to 160 of the sky's stars. Where its patch has fewer than 40, fainter ones make
  up that number. They keep still, but they're its own, so no other chart has them.
- A neighbor that passes straight over home's pole jumps half a circle in longitude, so its trail
  runs along the top or the bottom of the map.
- A row without a `color` gets the palette's color for its position in the file. If that looks like
  a given color, it gets the one that's least like any other row's.
- Periods are used as given, even if they don't fit Kepler's third law.
- A neighbor that only pauses doesn't reverse. One that's already going backward on the first day
  gets no mark until it turns.
- Reversals in the same tick, and on the same side of midnight, are numbered in the order of the
  file's rows.
- Without `--days` or `--loop`, the film is long enough for each neighbor to turn backward and then
  forward again. But no neighbor asks for more than eight orbits of the faster of itself and home,
  and the search for its loop ends where the two become too fast to follow.
- There's no year 0, so a date in it is impossible. With `--loop`, it's the film's days that have to
  be in the years 1 to 9999, and not those that were searched. A film that ends just as the year
  9999 does is refused, since its last frame is in the year 10000.
- The running day is rounded down, as a date is, so day -0.2 reads `Day -1`. Past 2,000 days it's a
  range, such as `Days 120 to 129`, or with `--epoch` the month, and past 60,000 days the year.
- A date, month or year on the timeline is at its start. A film in which no date starts has its one
  date at the timeline's left end.
- `--loop` always means a backward stretch, even for a neighbor that orbits the wrong way. Its
  close-up has that neighbor throughout, and any other turns of its that are in that part of the sky.
- A pass at the very instant of one of the loop's turns counts. Planets that draw level and fall
  back don't pass, and nor does a neighbor that goes straight over the Sun's pole. They count as
  level until one is 1e-12 radians ahead.
- A pass's sign is a yellow diamond, which the overhead view has too. Its sign, line and words are
  under the numbers, and clear of them where there's room. Its words are its whole line in the list.
- A bad name for `--fit` is refused with `--list` too.
- A `--fit` that leaves the scale as it was leaves the whole picture as it was.
- A turn beyond the overhead view's edge is marked where its dashed sight line meets the edge, and a
  pass's sign is where its line from the Sun does. The planet itself is never moved into view.
- When `--fit` zooms in, a planet is named overhead only while it's in view. Names and a pass's words
  then keep inside the edge, and are only cut off if they're wider than the view.
- The film rests on its last frame for three seconds after `--seconds`, and then starts again. A
  viewer that doesn't animate shows that last frame. Only captions change during the rest, as
  their three seconds run out.
- Once it's had its three seconds, a caption goes at the next turn, or when a twelfth of the days
  have passed since its own. The newest is at the bottom. Of four or more turns at one instant,
  only the last three have their captions shown.
- Time is cut into ten million ticks, about as fine as a browser's animation clock, and reversals
  are located to one tick. So a planet that goes more than about a quarter of a degree around the
  Sun in a tick is refused, as is a neighbor that passes home within one tick's travel. A turn or a
  pass is drawn at the first tick after it, and has that tick's day number, but its own date.
- Where there's no room left near a mark for its number, that and the later ones go on top of older
  numbers, clear of the latest six. None is left out.
- A name is always under the numbers. It's above its planet, but hops to another side or a little
  farther off when a number is about to be in the way. Where none of those has room, the numbers
  cover it. A planet itself passes over the numbers, so that it's never lost in a crowd of them.
- On the sky map a name also hops to stay whole, even if that puts it under a number. Only one that's
  wider than the map is cut off.
- Whether a name fits is judged by Arial's widths, with two pixels to spare. Letters that aren't
  Latin, Greek or Cyrillic are taken to be wide, so their names may get more room than they need.
- A name is only shortened in a line that it doesn't fit. The title and the running date shrink
  together, as do a heading and the note beside it.
- Names of planets and columns ignore the case of ASCII letters. A repeated name, an unknown column
  and an `--out` that would overwrite the orbits are refused.
