# Reviews

## 7 January 2027, of commit 8b7f6f6
It found two bugs. Neither loses data or gives a wrong position, turn or pass.

### What was tried
- 1,200 random systems against a separate model, with narrow, polar and wrong-way orbits. Every
  turn, pass and chosen loop agreed, but for three systems that were refused as too fast to follow.
  Their pictures had twin marks at the same times, and `--fit` changed only the overhead view.
- 4,000 runs at the limits of sizes, shapes, periods, days and dates, many with equal orbits. None
  panicked, hung or drew a number that wasn't finite.
- Six films in Chromium, four of them with `--fit`. Comets, Sedna, and up to 1,000 asteroids.
- Files with a byte-order mark, CR LF, repeated columns, a missing cell, a last line cut short, and
  markup or control characters in a name. Input from a pipe, and the list piped back in.
- `--out` as a link to the orbits, after a refusal, and from four runs at once.

### Bugs
1. **With many neighbors, `--list` takes minutes where seconds would do.**

       awk 'BEGIN { print "name,size,shape,tilt,period,start\nEarth,1,0,0,365.25,0"
         for (i = 1; i <= 1000; i++) {
           a = 2.2 + i / 1000; print "A" i "," a ",0.1,5," 365.25 * a ^ 1.5 "," i * 137 % 360 } }' > tmp/belt.csv
       tmp/main tmp/belt.csv --home Earth --days 800 --list

   It should take seconds. README.md offers `--list` for what's too big to draw, and running the
   program once for each of these asteroids finds as many turns, 3,343, in under 7 s in all.
   It took 96 s and 1.3 GB. Without `--list`, it took as long just to refuse the picture. In other
   files, 100 asteroids took about 1 s and 300 took 10 s, and 100 over a century took 48 s.

2. **The timeline cuts off the start of a long name.** Add this row to a copy of
   examples/solar-system.csv, and draw it with `--home Earth --loop 67P/Churyumov-Gerasimenko`:

       67P/Churyumov-Gerasimenko,3.463,0.641,7.04,2354,50.1,62.9,340,

   The comet's row should be labeled with its name, as both views are. It's a real name, and NOTES.md
   only lets one be cut off if it's wider than a view. In Chromium the label runs off the picture's
   left edge, and reads "yumov-Gerasimenko". There's room for about 17 letters.

### For the owner to decide
README.md or NOTES.md allows each of these, but a user could trip on them. The options are for
examples/solar-system.csv with `--home Earth`.
- **Should a long list's dates be exact?** `--epoch 2027-01-01 --days 365250 --list` has Venus turn
  backward on 11 May 2028. Shorter lists say 10 May, which is right: it's day 495.986. Turns are
  located to a ten-millionth of the days, here 53 minutes, and nothing warns of that.
- **Should a day number always agree with its date?** From `--days 10000` up, days are rounded to
  whole ones, so the list has "10 Jan 2027 (day 10)" for day 9.53. But day 10 is 11 Jan.
- **Should a picture's size be limited too?** The first 100 asteroids of bug 1, with `--days 400`,
  are well under 200 reversals. They make a 97 MB file with no warning, which took Chromium 15 s to
  show. Another file's 1,000 asteroids made 635 MB with `--days 30`.
- **May a number be hidden?** With `--days 5900`, 16 of the sky map's 198 numbers end up mostly under
  later ones, so their twins overhead can't be matched. With `--days 3650`, none of 122 is.
- **May headings overlap?** In bug 2's picture, the close-up's heading runs into "← forward (east)".
- **Is "any case of letters" meant for ASCII alone?** With a planet called Марс, `--fit марс` is
  refused with "no planet is called марс".

## 7 January 2027, a second review, of commit 7163c75
It found two more bugs. Neither loses data or gives a wrong position, turn or pass. The code hasn't
changed since the review above, so that one's bugs are still open.

### What was tried
- Catalogs of up to 300,000 rows, of which the film shows just two.
- 60 random films of real planets, asteroids and comets, each opened as an SVG file in Chromium and
  measured at 60 times across three showings. `--slow` was 2 to 100, and `--seconds` 1 to 86,400.
  The overhead view and the sky map agreed to 0.06 degrees, and had the same numbers and passes.
  Where `--days` was given, the running date was the needle's.
- The close-ups of about 600 chosen loops, for their stars or their scale.
- Files as a spreadsheet might save them: semicolons, CR alone, Latin-1, empty rows and columns,
  stray quotes, a comma in a number, and a second header. Each was refused with a reason.
- Names in Hebrew, with emoji, and with characters that XML forbids. Each SVG was well formed.
- `--out` as a folder, a link to another file and a hard link to the orbits, and a write that's cut
  short. Nothing was lost. Repeated options, and malformed dates and numbers.

### Bugs
1. **A large catalog takes minutes, even when the film has just two of its planets.**

       { cat examples/solar-system.csv; awk 'BEGIN { for (i = 1; i <= 30000; i++) {
         a = 2.2 + i / 30000
         print "A" i "," a ",0.1,5," 365.25 * a ^ 1.5 ",0,0," i * 137 % 360 "," } }'; } > tmp/catalog.csv
       tmp/main tmp/catalog.csv --home Earth --loop Mars --list

   It should take seconds at most. The file is 1.1 MB, about as many rows as there are known
   near-Earth asteroids, and without them the same four lines take 0.01 s. It took 3 min 22 s.
   10,000 rows took 21 s. Without the `color` column, 30,000 rows took 2 s, but 300,000 took
   4 min 38 s. Unlike the first review's slow list, this has only one neighbor, so `--watch` is no
   way around it.

2. **A tall, narrow loop's close-up says "heights × 0".**

       tmp/main examples/invented.csv --home Ember --loop Stray --from 3500 -o tmp/stray.svg

   It should say about 0.02. NOTES.md has each chart say how much its heights are stretched, and by
   this one's own grid a degree is 2.4 pixels tall and 137 wide. It says "heights × 0". One of the
   asteroid Eros's loops, seen from Earth, did the same.

### For the owner to decide
Each of these starts from a copy of examples/solar-system.csv, with `--home Earth`.
- **Should an angle over 360 be taken?** README.md says to add the node to an argument of perihelion,
  and gives no range. For Saturn that's 113.665 + 339.392 = 453.057, which is refused with "must be
  from -360 to 360 degrees".
- **Should a close-up always have stars?** Add `Neptune,30.0699,0.0086,1.770,60190.03,131.78,44.96,3.86,`
  and draw `--loop Neptune --from 1096`. The close-up has no star for it to go backward among. In
  twelve years of loops, Neptune's had 0 to 3 stars and Uranus's 2 to 7, where Mars's had 160.
- **Should the planets on show have different colors?** README.md lets colors repeat past twelve rows.
  But add twelve rows without a `color`, and the last six all get the very blue that Earth was given.
  In a file of 21 real bodies, so did eight, and `--loop Neptune` drew both of its planets in it.
- **May a given color hide a planet's numbers?** With `#00008b` for Mars, its numbers and its name can
  hardly be read against the dark sky, and nothing warns of that.
