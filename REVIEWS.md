# Reviews

## 7 January 2027, of commit 8b7f6f6
It found two bugs. Neither loses data or gives a wrong position, turn or pass.

### What was tried
- 1,200 random systems against a separate model, with narrow, polar and wrong-way orbits. Every
  turn, pass and chosen loop agreed, but for three systems that were refused as too fast to follow.
  Their pictures had twin marks at the same times, and `--fit` changed only the overhead view.
- 4,000 runs at the limits of sizes, shapes, periods, days and dates, many with equal orbits. None
  panicked, hung or drew a number that wasn't finite.
- Six films in Chromium, four of them with `--fit`. Comets, Sedna, and up to 1,000 asteroids.
- Files with a byte-order mark, CR LF, repeated columns, a missing cell, a last line cut short, and
  markup or control characters in a name. Input from a pipe, and the list piped back in.
- `--out` as a link to the orbits, after a refusal, and from four runs at once.

### Bugs
1. **With many neighbors, `--list` takes minutes where seconds would do.**

       awk 'BEGIN { print "name,size,shape,tilt,period,start\nEarth,1,0,0,365.25,0"
         for (i = 1; i <= 1000; i++) {
           a = 2.2 + i / 1000; print "A" i "," a ",0.1,5," 365.25 * a ^ 1.5 "," i * 137 % 360 } }' > tmp/belt.csv
       tmp/main tmp/belt.csv --home Earth --days 800 --list

   It should take seconds. README.md offers `--list` for what's too big to draw, and running the
   program once for each of these asteroids finds as many turns, 3,343, in under 7 s in all.
   It took 96 s and 1.3 GB. Without `--list`, it took as long just to refuse the picture. In other
   files, 100 asteroids took about 1 s and 300 took 10 s, and 100 over a century took 48 s.

2. **The timeline cuts off the start of a long name.** Add this row to a copy of
   examples/solar-system.csv, and draw it with `--home Earth --loop 67P/Churyumov-Gerasimenko`:

       67P/Churyumov-Gerasimenko,3.463,0.641,7.04,2354,50.1,62.9,340,

   The comet's row should be labeled with its name, as both views are. It's a real name, and NOTES.md
   only lets one be cut off if it's wider than a view. In Chromium the label runs off the picture's
   left edge, and reads "yumov-Gerasimenko". There's room for about 17 letters.

### For the owner to decide
README.md or NOTES.md allows each of these, but a user could trip on them. The options are for
examples/solar-system.csv with `--home Earth`.
- **Should a long list's dates be exact?** `--epoch 2027-01-01 --days 365250 --list` has Venus turn
  backward on 11 May 2028. Shorter lists say 10 May, which is right: it's day 495.986. Turns are
  located to a ten-millionth of the days, here 53 minutes, and nothing warns of that.
- **Should a day number always agree with its date?** From `--days 10000` up, days are rounded to
  whole ones, so the list has "10 Jan 2027 (day 10)" for day 9.53. But day 10 is 11 Jan.
- **Should a picture's size be limited too?** The first 100 asteroids of bug 1, with `--days 400`,
  are well under 200 reversals. They make a 97 MB file with no warning, which took Chromium 15 s to
  show. Another file's 1,000 asteroids made 635 MB with `--days 30`.
- **May a number be hidden?** With `--days 5900`, 16 of the sky map's 198 numbers end up mostly under
  later ones, so their twins overhead can't be matched. With `--days 3650`, none of 122 is.
- **May headings overlap?** In bug 2's picture, the close-up's heading runs into "← forward (east)".
- **Is "any case of letters" meant for ASCII alone?** With a planet called Марс, `--fit марс` is
  refused with "no planet is called марс".
