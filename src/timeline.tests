// These tests play the timeline of a finished picture, and read it by its own labeled days.
import ./player { Track, attribute, marks_in, parts, path, words }
import ./samples { solar_system }
import ./scene { Choices, Scene }
import ./screening { AnyFilm, Sample, Screening }
import ./planets

// In pixels. Coordinates are written to a hundredth of one, and so are the days' lines.
const rounding = 0.02

// Returns where a day belongs on the strip.
fn x_of(show: Screening, strip: Str, day: F64) -> F64 {
  panel = player.rect(parts(strip, `<rect class="panel"`)[0])
  panel.left + panel.width * (day - show.first_day) / show.days
}

fn expect_days_and_needle(show: Screening, strip: Str) {
  lines = parts(strip, `<path class="grid"`)
  expect lines.size >= 5
  for line in lines {
    day = words(line).trim_prefix("day ").to_float() else panic("it's labeled with a day")
    expect path(line).all(end => end.x.is_near(x_of(show, strip, day), rounding))
  }

  needle = Track(parts(strip, `<g class="today"`)[0])
  (start, end) = (x_of(show, strip, show.first_day), x_of(show, strip, show.first_day + show.days))
  expect needle.at(0.0)[0].is_near(start, rounding) and needle.at(0.999)[0].is_near(end, rounding)
  for frame in show.frames {
    expect needle.at(frame.time)[0].is_near(x_of(show, strip, frame.day), rounding)
  }
}

// A row's bars run from turn to turn, and each says which way the neighbor really goes.
fn expect_bars(show: Screening, strip: Str, planet: Size) {
  row = parts(strip, "<g fill=\"{show.planets[planet].color}\">")[0].cut_text("</g>").0
  expect words(row) == show.planets[planet].name
  turns = marks_in(show.view("sky-map")).filter(mark => show.planet_of(mark) == planet)
  days: List<F64> = [show.first_day]
    + turns.map(mark => show.frame_at(mark.time).day)
    + [show.first_day + show.days]
  (bars, steps) = (parts(row, `<path class="bar `), show.steps(planet))
  expect bars.size == days.size - 1
  for i, bar in bars {
    ends = path(bar)
    expect ends[0].x.is_near(x_of(show, strip, days[i]), rounding)
    expect ends[1].x.is_near(x_of(show, strip, days[i + 1]), rounding)
    expect ends.all(end => (end.y - player.number(row, "y")).abs() < row_height / 2.0)
    for step in steps.filter(step => days[i] < step.day < days[i + 1]) {
      expect bar.starts_with(if step.is_forward { "forward" } else { "backward" })
    }
  }
}

// A caption appears with its mark, says what that stands for, and stays a while or until the next.
fn expect_captions(show: Screening, strip: Str) {
  (seen, captions) = (marks_in(show.view("sky-map")), parts(strip, `<g class="caption"`))
  expect captions.size == seen.size
  for i, mark in seen {
    display = Track(captions[i])
    expect display.times[1] == mark.time and words(captions[i]) == mark.number
    expect attribute(captions[i], "fill") == mark.color
    next_time = seen.get(i + 1)?.time else 1.0
    if i + 1 < seen.size { expect not display.is_shown(next_time) }
    readable_until = show.frame_at(mark.time).day + show.days / 20.0
    for frame in show.frames {
      if mark.time <= frame.time < next_time and frame.day < readable_until {
        expect display.is_shown(frame.time)
      }
    }

    sentence = words(captions[i].cut_text("</text>").1 else panic("words follow the badge"))
    (day, some(news)) = sentence.trim_prefix("Day ").cut_text(": ") else panic("it has a day")
    way = if mark.is_forward { "forward" } else { "backward" }
    expect news == "{show.planets[show.planet_of(mark)].name} stops and turns {way}"
    expect day.to_float() is some(said) and said.is_near(show.frame_at(mark.time).day, 0.006)
  }
}

fn expect_true_timeline(show: Screening) {
  strip = show.view("timeline")
  expect_days_and_needle(show, strip)
  expect_captions(show, strip)
  for planet in 1..show.planets.size { expect_bars(show, strip, planet) }
}

test "the needle, the bars and the captions are on their days" {
  expect_true_timeline(each(Sample.all).screening())
}

test "the timeline agrees with the almanac, whatever the orbits" (film: AnyFilm) {
  if film.screening() is some(show) { expect_true_timeline(show) }
}

// Returns when each caption is on show, in a film that plays for this long.
fn caption_displays(film: Film, seconds: Int) -> List<Track> {
  parts(draw(film, Animator(film, seconds)).xml(), `<g class="caption"`).map(it => Track(it))
}

test "a caption that's soon followed by another is still up for three seconds" {
  set_time_limit(120s)
  (home, number) = each(("Earth", 23), ("Mars", 6))
  film = Film(Scene(planets.parse(solar_system), Choices { home }), 5)
  seconds = 18 + 3 * film.reversals.size
  display = caption_displays(film, seconds)[number - 1]
  expect ((display.times[2] - display.times[1]) * F64(seconds + 3)).is_near(3.0, 1e-5)
}

test "neighbors that turn together have their captions up together" {
  twins =
    "name,size,shape,tilt,period,start\nHome,1,0,0,365,0\nAnn,2,0,5,1032,90\nBob,2,0,-5,1032,90"
  film = Film(Scene(planets.parse(twins), Choices { home: "Home", days: 300.0 }), 5)
  displays = caption_displays(film, 30)
  shown_after = [0, 2].map(turn => {
    displays.map(display => display.is_shown(displays[turn].times[1] + 2.9 / 33.0))
  })

  expect shown_after[0] == [true, true, false, false]
  expect shown_after[1] == [false, false, true, true]
}
