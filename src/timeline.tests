// These tests play the timeline of a finished picture, and read it by its own labeled days.
import ./almanac
import ./planets { Planet }
import ./player { Track, attribute, hopped_to, marks_in, parts, path, words }
import ./samples { AnyDays, circle, date, quiet_film, solar_system, table_of, twins }
import ./screening { AnyFilm, Sample, Screening, solar }
import ./staging { Choices, stage }

// In pixels. Coordinates are written to a hundredth of one, and so are the days' lines.
const rounding = 0.02

// Returns where a day belongs on the strip.
fn x_of(show: Screening, strip: Str, day: F64) -> F64 {
  panel = player.rect(parts(strip, `<rect class="panel"`)[0])
  panel.left + panel.width * (day - show.first_day) / show.days
}

fn expect_days_and_needle(show: Screening, strip: Str) {
  lines = parts(strip, `<path class="grid"`)
  expect lines.size >= 5
  for line in lines {
    day = words(line).trim_prefix("day ").to_float() else panic("it's labeled with a day")
    expect path(line).all(end => end.x.is_near(x_of(show, strip, day), rounding))
  }

  needle = Track(parts(strip, `<g class="today"`)[0])
  (start, end) = (x_of(show, strip, show.first_day), x_of(show, strip, show.first_day + show.days))
  expect needle.at(0.0)[0].is_near(start, rounding) and needle.at(0.999)[0].is_near(end, rounding)
  for frame in show.frames {
    expect needle.at(frame.time)[0].is_near(x_of(show, strip, frame.day), rounding)
  }
}

// A row's bars run from turn to turn, and each says which way the neighbor really goes.
fn expect_bars(show: Screening, strip: Str, planet: Size) {
  row = parts(strip, "<g fill=\"{show.planets[planet].color}\">")[0].cut_text("</g>").0
  expect words(row) == show.planets[planet].name
  turns = marks_in(show.view("sky-map")).filter(mark => show.planet_of(mark) == planet)
  days: List<F64> = [show.first_day]
    + turns.map(mark => show.frame_at(mark.time).day)
    + [show.first_day + show.days]
  (bars, steps) = (parts(row, `<path class="bar `), show.steps(planet))
  expect bars.size == days.size - 1
  for i, bar in bars {
    ends = path(bar)
    expect ends[0].x.is_near(x_of(show, strip, days[i]), rounding)
    expect ends[1].x.is_near(x_of(show, strip, days[i + 1]), rounding)
    expect ends.all(end => (end.y - player.number(row, "y")).abs() < row_height / 2.0)
    for step in steps.filter(step => days[i] < step.day < days[i + 1]) {
      expect bar.starts_with(if step.is_forward { "forward" } else { "backward" })
    }
  }
}

// A caption appears with its mark, says what that stands for, and stays a while or until the next,
// if it's been read by then.
fn expect_captions(show: Screening, strip: Str) {
  (seen, captions) = (marks_in(show.view("sky-map")), parts(strip, `<g class="caption"`))
  expect captions.size == seen.size
  for i, mark in seen {
    display = Track(captions[i])
    expect display.times[1] == mark.time and words(captions[i]) == mark.number
    expect attribute(captions[i], "fill") == mark.color
    next_time = seen.get(i + 1)?.time else 1.0
    read_at = mark.time + 3.0 / F64(21 + 3 * seen.size)
    if i + 1 < seen.size { expect not display.is_shown(max(next_time, read_at + 1e-8)) }
    readable_until = show.frame_at(mark.time).day + show.days / 20.0
    for frame in show.frames {
      if mark.time <= frame.time < next_time and frame.day < readable_until {
        expect display.is_shown(frame.time)
      }
    }

    sentence = words(captions[i].cut_text("</text>").1 else panic("words follow the badge"))
    (day, some(news)) = sentence.trim_prefix("Day ").cut_text(": ") else panic("it has a day")
    way = if mark.is_forward { "forward" } else { "backward" }
    expect news == "{show.planets[show.planet_of(mark)].name} stops and turns {way}"
    expect day.to_float() is some(said) and said.is_near(show.frame_at(mark.time).day, 0.006)
  }
}

fn expect_true_timeline(show: Screening) {
  strip = show.view("timeline")
  expect_days_and_needle(show, strip)
  expect_captions(show, strip)
  for planet in 1..show.planets.size { expect_bars(show, strip, planet) }
}

test "the needle, the bars and the captions are on their days" {
  expect_true_timeline(each(Sample.all).screening())
}

test "the timeline agrees with the almanac, whatever the orbits" (film: AnyFilm) {
  if film.screening() is some(show) { expect_true_timeline(show) }
}

test "as a mark appears, the caption names it and the needle is on its day" {
  show = Screening(solar(["Earth", "Mars"]), -50.0, 200.0)
  strip = show.view("timeline")
  (index, day, way) = each((0, 9.53, "backward"), (1, 90.51, "forward"))
  time = marks_in(show.view("sky-map"))[index].time
  shown = parts(strip, `<g class="caption"`).filter(caption => Track(caption).is_shown(time))
  expect shown.size == 1 and shown[0].contains(">Day {day}: Mars stops and turns {way}<")
  expect parts(strip, `<g class="caption"`).all(caption => not Track(caption).is_shown(0.99))
  needle = Track(parts(strip, `<g class="today"`)[0]).at(time)[0]
  expect needle.is_near(x_of(show, strip, day), 0.01 * width / show.days)
}

// Returns when each caption is on show, in a film that plays for this long.
fn caption_displays(film: Film, seconds: Int) -> List<Track> {
  parts(draw(film, Animator(film, seconds), none, none).xml(), `<g class="caption"`)
    .map(it => Track(it))
}

test "a caption that's soon followed by another is still up for three seconds" {
  set_time_limit(120s)
  (home, number) = each(("Earth", 23), ("Mars", 6))
  film = Film(stage(planets.parse(solar_system), Choices { home }), 5)
  seconds = 18 + 3 * film.reversals.size
  display = caption_displays(film, seconds)[number - 1]
  expect ((display.times[2] - display.times[1]) * F64(seconds + 3)).is_near(3.0, 1e-5)
}

test "neighbors that turn together have their captions up together" {
  film = Film(stage(planets.parse(twins), Choices { home: "Home", days: 300.0 }), 5)
  displays = caption_displays(film, 30)
  shown_after = [0, 2].map(turn => {
    displays.map(display => display.is_shown(displays[turn].times[1] + 2.9 / 33.0))
  })

  expect shown_after[0] == [true, true, false, false]
  expect shown_after[1] == [false, false, true, true]
}

// Returns when a caption should go, as a share of one showing. `starts` has when each one appears,
// and `frames` when each frame does.
fn due_to_go(film: Film, frames: [F64], starts: [F64], index: Size, seconds: Int) -> F64 {
  stale = film.frames[..film.last_frame()].find_where(
    tick => tick >= film.reversals[index].timing.tick + last_tick / 12
  )
  unhurried = min(starts.get(index + 1) else 1.0, stale.map(frame => frames[frame]) else 1.0)
  min(max(unhurried, starts[index] + 3.0 / F64(seconds + 3)), starts.get(index + 3) else 1.0)
}

// Up to three captions are in order of number, below the views and above the needle's tip.
fn expect_stacked(strip: Str, time: F64) {
  shown = parts(strip, `<g class="caption"`).filter(caption => Track(caption).is_shown(time))
  expect shown.size <= 3 and shown.map(caption => words(caption).to_int() else 0).is_sorted()
  rows = player.rect(parts(strip, `<rect class="panel"`)[0])
  ys: List<F64> = [815.0] + shown.map(caption => hopped_to(caption, time).y) + [rows.top]
  for i in 1..ys.size { expect ys[i] - ys[i - 1] >= 24.0 }
}

type Start = Int where 0 <= it <= 12
type Days = Int where 50 <= it <= 400
type Length = Int where 1 <= it <= 60

// Neighbors that share an orbit turn together if they start together, and otherwise days apart.
test "however turns crowd, a caption stays its time, and only a fourth pushes it out" (
  starts: [Start; 5],
  days: Days,
  length: Length,
  is_long: Bool,
) {
  orbits = [circle(1.0, 0.0)] + starts.map(start => circle(2.0, 50.0 + F64(start * start)))
  table = List.filled_by(6, i => Planet { name: "P{i}", color: "#ffffff", elements: orbits[i] })
  film = Film(stage(table, Choices { home: "P0", days: F64(days) }), 5)
  seconds = if is_long { length.pow(4) } else { length }
  strip = draw(film, Animator(film, seconds), none, none).xml()
  frames = Track(parts(strip, `<g class="today"`)[0]).times[1..]
  marks = film.reversals.map(reversal => frames[film.frame_at(reversal.timing.tick)])
  displays = parts(strip, `<g class="caption"`).map(caption => Track(caption))
  expect displays.size == marks.size
  for i, display in displays {
    expect display.values[..2] == ["none", "inline"] and display.times.size <= 3
    expect display.times[1] == marks[i]

    // Times are written to eight places.
    expect (display.times.get(2) else 1.0).is_near(due_to_go(film, frames, marks, i, seconds), 1e-8)
    expect_stacked(strip, marks[i])
  }
}

// Returns each label, and the day that its line is on.
fn dated_lines(film: Film) -> List<Notch> {
  strip = draw(film, Animator(film, 10), date("2027-01-01"), none).xml()
  panel = player.rect(parts(strip, `<rect class="panel"`)[0])
  parts(strip, `<path class="grid"`).map(line => {
    share = (path(line)[0].x - panel.left) / panel.width
    expect 0.0 <= share <= 1.0
    Notch { day: film.scene.first_day + share * film.scene.days, words: words(line) }
  })
}

fn labels(first_day: F64, days: F64) -> Text {
  dated_lines(quiet_film(first_day, days)).map(notch => notch.words[..]).join(", ")
}

test "with an epoch, the timeline has dates, months or years" {
  expect labels(-1.5, 2.5) == "31 Dec 2026, 1 Jan 2027, 2 Jan 2027"
  expect labels(0.25, 0.5) == "1 Jan 2027"
  expect labels(-61.0, 150.0) == "Nov 2026, Dec 2026, Jan 2027, Feb 2027, Mar 2027"
  expect labels(1.0, 2600.0) == "2028, 2029, 2030, 2031, 2032, 2033, 2034"
}

test "each date, month or year is at its start, and has room" (days: AnyDays) {
  film = days.film()
  (lines, pixel) = (dated_lines(film), film.scene.days / width)
  expect lines.size >= if film.scene.days < 6.0 { 1 } else { 4 }
  for i, line in lines {
    if i > 0 { expect line.day - lines[i - 1].day > 90.0 * pixel }
    if film.scene.days < 1.0 and line.day == film.scene.first_day {
      expect line.words == almanac.date(line.day)
      continue
    }

    starts = [line.words, "1 {line.words}", "1 Jan {line.words}"]
    slack = rounding * pixel
    whole_days = drawing.multiples(1.0, line.day - slack, line.day + slack)
    expect whole_days.any(day => starts.has(almanac.date(day)))
  }
}

// Returns where the rows start, in a film whose neighbor has this name. They have to be true.
fn rows_start(name: Str) -> F64 {
  var table = table_of([circle(1.0, 0.0), circle(2.0, 90.0)])
  table[1].name = name
  show = Screening(table, 0.0, 300.0)
  expect_true_timeline(show)
  player.rect(parts(show.view("timeline"), `<rect class="panel"`)[0]).left
}

// In Chromium, these names are 132, 140 and 202 pixels wide.
test "the rows make way for a name only if it needs more than their usual 138 pixels" {
  expect rows_start("Schwassmann-Wac") == 150.0
  expect rows_start("Schwassmann-Wach") > 140.0 + 12.0
  expect rows_start("67P/Churyumov-Gerasimenko") > 202.0 + 12.0
}
