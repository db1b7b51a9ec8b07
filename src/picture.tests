// These tests play the finished SVG, and check that its views agree with each other. They read each
// view as its own tests do.
import ./almanac { east_of }
import ./instants { last_tick }
import ./kepler { Elements }
import ./overhead { Orrery }
import ./pace { Slowdown }
import ./player { Track, attribute, badges_in, is_covered, marks_in, parts, passes_in, rect, view }
import ./reversals
import ./samples { bare_sky, circle, date, pair, table_of }
import ./screening { AnyFilm, Sample, Screening, plain_picture, solar }
import ./sky_charts { SkyChart, close_ups_in, shown_at }

fn expect_same_instant(show: Screening, planet: Size, times: [F64]) {
  (orrery, map) = (Orrery(show), SkyChart(show.view("sky-map")))
  globes = map.globes(show, planet - 1, planet)
  for time in times {
    sight = orrery.planet_at(planet, time) - orrery.planet_at(0, time)
    shown = shown_at(globes, time)
    expect shown.any(point => map.area.left - 0.01 <= point.x <= map.area.right() + 0.01)
    for point in shown {
      error = east_of((-sight.y).atan2(sight.x).to_degrees(), map.read(point).longitude)

      // Between frames, the overhead view cuts corners by up to a fifth of a pixel.
      expect error.to_radians().abs() <= 0.002 + 0.2 / sight.length()
    }
  }
}

test "the sky shows each neighbor where the overhead view's sight line points" {
  show = Screening(solar(["Earth", "Mercury", "Venus", "Mars"]), 0.0, 500.0)
  expect_same_instant(show, each(1..=3), List.filled_by(23, i => F64(i) / 23.0))
}

type Thousandths = Int where 0 <= it < 1000

test "both views show the same instant, whatever the orbits" (film: AnyFilm, time: Thousandths) {
  if film.screening() is some(show) { expect_same_instant(show, 1, [F64(time) / 1000.0]) }
}

test "each reversal has one mark in each view, which appears under the planet as it turns" {
  show = Screening(solar(["Earth", "Mercury", "Venus", "Mars"]), 0.0, 600.0)
  (orrery, map) = (Orrery(show), SkyChart(show.view("sky-map")))
  (on_orbits, in_sky) = (marks_in(orrery.svg), marks_in(map.svg))
  expect show.film.reversals.size == 14 and on_orbits.size == 14 and in_sky.size == 14
  for i, reversal in show.film.reversals {
    (above, seen, planet) = (on_orbits[i], in_sky[i], reversal.neighbor + 1)
    expect above.number == "{i + 1}" and seen.number == "{i + 1}" and above.time == seen.time
    expect (orrery.planet_at(planet, above.time) - above.spot).length() < 0.02
    globes = shown_at(map.globes(show, reversal.neighbor, planet), seen.time)
    expect globes.map(at => (at - seen.spot).length() < 0.02) == [true]
  }
}

// Home's orbit is round, so its speed on the screen is the speed of playback.
test "the film plays as many times slower as was asked when a mark appears" {
  slowdown: Slowdown = each(2, 5, 20)
  table = table_of([circle(1.0, -120.0), circle(1.5, -65.0)])
  orrery = Orrery(Screening(table, 0.0, 600.0, slowdown))
  seen = marks_in(orrery.svg)
  expect seen.size == 2
  for mark in seen {
    expect (home_speed(orrery, 0.01) / home_speed(orrery, mark.time)).is_near(
      F64(slowdown),
      0.04 * F64(slowdown),
    )
  }
}

fn home_speed(orrery: Orrery, time: F64) -> F64 {
  (orrery.planet_at(0, time + 0.003) - orrery.planet_at(0, time - 0.003)).length()
}

test "as a neighbor turns, the one close-up on show has it on its mark" {
  show = Screening(solar(["Earth", "Mars", "Jupiter", "Saturn"]), -30.0, 500.0)
  (charts, on_map) = (close_ups_in(show.svg), marks_in(show.view("sky-map")))
  expect on_map.size == 8
  for mark in on_map {
    shown = charts.filter(chart => Track(chart.svg).is_shown(mark.time))
    expect shown.size == 1
    twins = marks_in(shown[0].svg).filter(twin => twin.number == mark.number)
    expect twins.map(twin => twin.time) == [mark.time]
    globes = shown_at(shown[0].globes(show, 0, show.planet_of(mark)), mark.time)
    expect globes.map(at => (at - twins[0].spot).length() < 0.02) == [true]
  }
}

fn expect_twin_marks(show: Screening) {
  (on_orbits, in_sky) = (marks_in(show.view("overhead")), marks_in(show.view("sky-map")))
  expect on_orbits.size == in_sky.size and in_sky.map(mark => mark.time).is_sorted()
  for i, mark in in_sky {
    expect mark.number == "{i + 1}" and mark.is_twin_of(on_orbits[i])
  }
}

// Between two steps a neighbor has one mark if the almanac says that it turned, and otherwise none.
fn expect_marks_only_at_turns(show: Screening) {
  seen = marks_in(show.view("sky-map"))
  for planet in 1..show.planets.size {
    (own, steps) = (seen.filter(mark => show.planet_of(mark) == planet), show.steps(planet))
    for i in 1..steps.size {
      between = own.filter(mark => steps[i - 1].time < mark.time < steps[i].time)
      if steps[i - 1].is_forward == steps[i].is_forward {
        expect between.is_empty()
      } else {
        expect between.map(mark => mark.is_forward) == [steps[i].is_forward]
      }
    }
  }
}

// Times are written to eight places, so the pace is only read from steps that are far longer.
fn expect_slow_at_marks(show: Screening) {
  mark_times = marks_in(show.view("sky-map")).map(mark => mark.time)
  var at_marks = List<F64>(), quickest = F64.infinity()
  for i in 1..show.frames.size {
    (from, to) = (show.frames[i - 1], show.frames[i])
    expect from.time < to.time and from.day < to.day
    if to.time - from.time < 1e-5 { continue }
    time_per_day = (to.time - from.time) / (to.day - from.day)
    quickest = min(quickest, time_per_day)
    if mark_times.has(from.time) or mark_times.has(to.time) { at_marks.push(time_per_day) }
  }

  expect at_marks.is_empty() == mark_times.is_empty()
  for time_per_day in at_marks { expect (time_per_day / quickest).is_near(5.0, 0.02) }
}

// Every animation's value in the last frame has to be written on what it animates. Only a caption
// may change after that.
fn expect_last_frame_as_still(show: Screening) {
  pieces = show.svg.split_text("<animate").list()
  for i in 1..pieces.size {
    animated = pieces[i - 1].cut_last('<').1 else panic("an animation is inside an element")
    (name, track) = (attribute(pieces[i], "attributeName"), Track(pieces[i]))
    last_change = track.times.last_where(time => time < 1.0) else panic("it starts at 0")
    end = show.frames[show.frames.size - 1].time
    is_caption = animated.starts_with(`g class="caption"`)
    expect last_change <= end or is_caption
    last = track.held_at(if is_caption { end } else { 1.0 })
    match name {
      "transform" => expect attribute(animated, name) == "translate({last})"
      "stroke-dashoffset" => expect not animated.contains(name)  // The whole trail is drawn.
      else => expect attribute(animated, name) == last
    }
  }
}

// What's later in the file is painted on top. No leader strikes a name out either.
fn expect_names_under_numbers(show: Screening) {
  for view in parts(show.svg, `<g id="`) {
    expect parts(view, `<g class="badge `).all(above => not above.contains(`class="name"`))
    expect parts(view, `class="name"`).all(above => not above.contains(`class="pin"`))
  }
}

fn expect_the_rules(show: Screening) {
  expect_names_under_numbers(show)
  expect_twin_marks(show)
  expect_marks_only_at_turns(show)
  expect_slow_at_marks(show)
  expect_last_frame_as_still(show)
}

test "every turn has twin marks and slows the film, which ends on its still picture" {
  expect_the_rules(each(Sample.all).screening())
}

test "marks, pace and the still picture keep their rules, whatever the orbits" (film: AnyFilm) {
  if film.screening() is some(show) { expect_the_rules(show) }
}

test "neighbors that turn at the same instant each get their own marks" {
  show =
    Screening(table_of([circle(1.0, -160.0), circle(4.0, -20.0), circle(4.0, -20.0)]), 0.0, 320.0)
  expect marks_in(show.view("sky-map")).map(mark => show.planet_of(mark)) == [1, 2, 1, 2]
  expect_the_rules(show)
}

test "a turn in the film's very last tick leaves only its own heading and caption on show" {
  // The neighbor is only just slower than home as they pass, so its loop is short.
  table = table_of([circle(1.0, -100.0), Elements { ..circle(2.0, -50.0), period: 721.0 }])
  var without = 100.0, with_turn = 110.0
  for _ in 0..30 {
    days = (without + with_turn) / 2.0
    scene = pair(table[0].elements, table[1].elements, days)
    if reversals.find_courses(scene)[0].turns.size == 2 { with_turn = days } else { without = days }
  }

  show = Screening(table, 0.0, with_turn)
  expect show.film.reversals[1].timing.tick == last_tick
  on_show = [`swinging-back`, `going backward`, `going forward`, `caption`].map(class => {
    parts(show.svg, "<g class=\"{class}\"").count(part => Track(part).is_shown(0.99))
  })

  // There's a globe on the map, and one in the close-up.
  expect on_show == [0, 0, 2, 1]
}

test "from Saturn, each of Mercury's many numbers can be read in both views as it appears" {
  set_time_limit(120s)
  show = Screening(solar(["Saturn", "Mercury"]), 0.0, 6000.0)
  for id in ["overhead", "sky-map"] {
    badges = badges_in(show.view(id))
    expect badges.size > 130
    for i, badge in badges { expect not is_covered(badges, i, badge.time) }
  }
}

test "each of many turns beyond a zoomed view's rim has its twin, and can be read as it appears" {
  set_time_limit(120s)
  show = Screening(table_of([circle(1.0, 0.0), circle(100.0, 90.0)]), 0.0, 12_000.0).fitted_to(0)
  expect_twin_marks(show)
  badges = badges_in(show.view("overhead"))
  expect badges.size > 60
  for i, badge in badges { expect not is_covered(badges, i, badge.time) }
}

test "passes are in all three views at once, and add no number, caption or slowing" {
  (sample, count) = each((Sample.venus_chosen, 1), (Sample.comet_chosen, 2))
  show = sample.screening()
  times =
    ["overhead", "sky-map", "close-ups"].map(id => passes_in(show.view(id)).map(it => it.time))
  expect times[0].size == count and times[1] == times[0] and times[2] == times[0]

  without = plain_picture(show.film, bare_sky(), none)
  expect marks_in(show.view("sky-map")) == marks_in(view(without, "sky-map"))
  for class in ["caption", "today"] {
    tracks = [show.svg, without].map(svg => parts(svg, "<g class=\"{class}\"").map(it => Track(it)))
    expect tracks[0] == tracks[1]
  }
}

test "a pass's date moves no number" {
  show = each(Sample.venus_chosen, Sample.comet_chosen).screening()
  dated = draw(show.film, bare_sky(), none, date("2027-01-01"), show.chosen, none)
  expect view(dated, "overhead").contains(" (day ")
  expect badges_in(dated) == badges_in(show.svg) and marks_in(dated) == marks_in(show.svg)
}

test "the charts, the timeline and the running date all end at the right margin" {
  show = Sample.venus_chosen.screening()
  panels = ["sky-map", "close-ups", "timeline"].map(
    id => rect(parts(show.view(id), `<rect class="panel"`)[0])
  )
  expect panels.map(panel => panel.left) == [790.0, 790.0, 150.0]
  expect panels.all(panel => panel.right() == 1560.0)
  expect player.number(parts(show.view("running-date"), "<text")[0], "x") == 1560.0
}
