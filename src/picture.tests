// These tests play the finished SVG, and look at what it shows.
import math { pi, tau }
import vectors { vec2 }
import ./drawing { Point }
import ./instants { last_tick }
import ./kepler { Elements }
import ./pace { Slowdown }
import ./player {
  Track, attribute, badges_in, is_covered, marks_in, numbers, parts, passes_in, rect, view,
}
import ./reversals
import ./samples { AnyOrbit, bare_sky, circle, date, from_earth, pair, table_of }
import ./scene { SceneError }
import ./screening { AnyFilm, Sample, Screening, solar }

// Returns where a planet is in the overhead view. Home is planet 0.
fn orbiting(svg: Str, planet: Size, time: F64) -> Point {
  position = Track(parts(svg, `<g class="planet"`)[planet]).at(time)
  vec2(position[0], position[1])
}

test "the orrery is to scale, and turns counterclockwise" {
  // Nothing reverses in this quarter of a year, so the pace is even.
  svg = draw(Film(pair(circle(1.0, 0.0), circle(4.0, 180.0), 90.0), 5), bare_sky(), 27)
  (sun, unit) = (vec2(380.0, 475.0), 72.025)
  expect (orbiting(svg, 0, 0.0) - sun - vec2(unit, 0.0)).length() < 0.02
  expect (orbiting(svg, 1, 0.0) - sun - vec2(-4.0 * unit, 0.0)).length() < 0.02
  expect (orbiting(svg, 0, 0.3) - sun - vec2(F64(0.75).sqrt(), -0.5).scale(unit)).length() < 0.02
  expect (orbiting(svg, 0, 0.95) - sun - vec2(0.0, -unit)).length() < 0.02
}

test "a sight line always runs from home through its neighbor" {
  svg = draw(Film(from_earth(["Venus", "Mars"], 0.0, 600.0), 5), bare_sky(), none)
  neighbor = each(0..2)
  line = Track(parts(svg, `<path id="sight-`)[neighbor])
  for i in 0..20 {
    time = F64(i) / 20.0
    ends = line.at(time)
    (from, to) = (vec2(ends[0], ends[1]), vec2(ends[2], ends[3]))
    (along, sight) = ((to - from).normalize_or_zero(), orbiting(svg, neighbor + 1, time) - from)
    expect (from - orbiting(svg, 0, time)).length() < 0.02
    expect along.cross(sight).abs() < 0.2 and along.dot(sight) > 0.0
  }
}

// Returns each place in a chart where a neighbor's globe is shown, even if it's off the edge.
fn globes(chart: Str, neighbor: Size, time: F64) -> List<Point> {
  parts(parts(chart, `<g class="globes"`)[neighbor], `<g class="going`)
    .filter(globe => Track(globe).is_shown(time))
    .map(globe => {
      position = Track(parts(globe, `class="traveler"`)[0]).at(time)
      vec2(position[0], position[1])
    })
}

// The map is 770 pixels wide, with longitude 0 at its right.
fn map_radians(point: Point) -> F64 { (1560.0 - point.x) / 770.0 * tau }

fn expect_same_instant(svg: Str, neighbor: Size, time: F64) {
  sight = orbiting(svg, neighbor + 1, time) - orbiting(svg, 0, time)
  shown = globes(view(svg, "sky-map"), neighbor, time)
  expect shown.any(point => 789.99 <= point.x <= 1560.01)
  for point in shown {
    error = (map_radians(point) - (-sight.y).atan2(sight.x) + pi).floor_mod(tau) - pi

    // Between frames, the overhead view cuts corners by up to a fifth of a pixel.
    expect error.abs() <= 0.002 + 0.2 / sight.length()
  }
}

test "the sky shows each neighbor where the overhead view's sight line points" {
  svg = draw(Film(from_earth(["Mercury", "Venus", "Mars"], 0.0, 500.0), 5), bare_sky(), none)
  neighbor = each(0..3)
  for i in 0..23 { expect_same_instant(svg, neighbor, F64(i) / 23.0) }
}

type Thousandths = Int where 0 <= it < 1000

test "both views show the same instant, whatever the orbits" (
  home: AnyOrbit,
  other: AnyOrbit,
  time: Thousandths,
) {
  film = Film(pair(home.elements(), other.elements(), 200.0), 5) catch SceneError.collision(_, _) {
    return
  }

  expect_same_instant(draw(film, bare_sky(), none), 0, F64(time) / 1000.0)
}

// Returns each of the map's trails, as its heading and the way it runs, which has to be one way.
fn trails_on_map(svg: Str) -> List<Text> {
  parts(view(svg, "sky-map"), `<path class="trail `).map(trail => {
    xs = numbers(attribute(trail, "d")).chunks(2).map(point => point[0])
    steps = List.filled_by(xs.size - 1, i => xs[i + 1] - xs[i])
    expect steps.all(step => step.abs() < 5.0)
    expect steps.all(step => step <= 0.0) or steps.all(step => step >= 0.0)
    "{trail.cut('"').0} {if xs[0] > xs[xs.size - 1] { "left" } else { "right" }}"
  })
}

test "a planet that only crosses the map's edge goes off one side and on at the other" {
  film = Film(pair(circle(1.0, 0.0), circle(1.0, 60.0), 720.0), 5)
  expect film.reversals.is_empty()
  expect trails_on_map(draw(film, bare_sky(), none))
    == ["forward left", "forward left", "forward left"]
}

test "a loop that straddles the edge crosses it three times, and reverses only twice" {
  // The planets pass at longitude 0 on day 160.
  film = Film(pair(circle(1.0, -160.0), circle(4.0, -20.0), 320.0), 5)
  expect film.reversals.size == 2
  expect trails_on_map(draw(film, bare_sky(), none)).join(", ")
    == "forward left, forward left, backward right, backward right, forward left, forward left"
}

test "each reversal has one mark in each view, which appears under the planet as it turns" {
  film = Film(from_earth(["Mercury", "Venus", "Mars"], 0.0, 600.0), 5)
  svg = draw(film, bare_sky(), none)
  map = view(svg, "sky-map")
  (on_orbits, in_sky) = (marks_in(view(svg, "overhead")), marks_in(map))
  expect film.reversals.size == 14 and on_orbits.size == 14 and in_sky.size == 14
  for i, reversal in film.reversals {
    (above, seen) = (on_orbits[i], in_sky[i])
    expect above.number == "{i + 1}" and seen.number == "{i + 1}" and above.time == seen.time
    expect (orbiting(svg, reversal.neighbor + 1, above.time) - above.spot).length() < 0.02
    expect globes(map, reversal.neighbor, seen.time).map(at => (at - seen.spot).length() < 0.02)
      == [true]
  }
}

// Home's orbit is round, so its speed on the screen is the speed of playback.
test "the film plays as many times slower as was asked when a mark appears" {
  slowdown: Slowdown = each(2, 5, 20)
  svg = draw(Film(pair(circle(1.0, -120.0), circle(1.5, -65.0), 600.0), slowdown), bare_sky(), none)
  seen = marks_in(view(svg, "overhead"))
  expect seen.size == 2
  for mark in seen {
    expect (home_speed(svg, 0.01) / home_speed(svg, mark.time)).is_near(
      F64(slowdown),
      0.04 * F64(slowdown),
    )
  }
}

fn home_speed(svg: Str, time: F64) -> F64 {
  (orbiting(svg, 0, time + 0.003) - orbiting(svg, 0, time - 0.003)).length()
}

test "as a neighbor turns, the one close-up on show has it on its mark" {
  film = Film(from_earth(["Mars", "Jupiter", "Saturn"], -30.0, 500.0), 5)
  svg = draw(film, bare_sky(), none)
  charts = parts(view(svg, "close-ups"), `<g class="close-up"`)
  on_map = marks_in(view(svg, "sky-map"))
  expect on_map.size == 8
  for mark in on_map {
    shown = charts.filter(chart => Track(chart).is_shown(mark.time))
    expect shown.size == 1
    twins = marks_in(shown[0]).filter(twin => twin.number == mark.number)
    expect twins.map(twin => twin.time) == [mark.time]
    expect globes(shown[0], 0, mark.time).map(at => (at - twins[0].spot).length() < 0.02) == [true]
  }
}

test "as a mark appears, the caption names it and the needle is on its day" {
  svg = draw(Film(from_earth(["Mars"], -50.0, 200.0), 5), bare_sky(), none)
  strip = view(svg, "timeline")
  (index, day, words) = each((0, 9.53, "backward"), (1, 90.51, "forward"))
  time = marks_in(view(svg, "sky-map"))[index].time
  shown = parts(strip, `<g class="caption"`).filter(caption => Track(caption).is_shown(time))
  expect shown.size == 1 and shown[0].contains(">Day {day}: Mars stops and turns {words}<")
  expect parts(strip, `<g class="caption"`).all(caption => not Track(caption).is_shown(0.99))
  needle = Track(parts(strip, `<g class="today"`)[0]).at(time)[0]
  expect ((needle - 150.0) / 1410.0 * 200.0 - 50.0).is_near(day, 0.01)
}

fn expect_twin_marks(show: Screening) {
  (on_orbits, in_sky) = (marks_in(show.view("overhead")), marks_in(show.view("sky-map")))
  expect on_orbits.size == in_sky.size and in_sky.map(mark => mark.time).is_sorted()
  for i, mark in in_sky {
    expect mark.number == "{i + 1}" and mark.is_twin_of(on_orbits[i])
  }
}

// Between two steps a neighbor has one mark if the almanac says that it turned, and otherwise none.
fn expect_marks_only_at_turns(show: Screening) {
  seen = marks_in(show.view("sky-map"))
  for planet in 1..show.planets.size {
    (own, steps) = (seen.filter(mark => show.planet_of(mark) == planet), show.steps(planet))
    for i in 1..steps.size {
      between = own.filter(mark => steps[i - 1].time < mark.time < steps[i].time)
      if steps[i - 1].is_forward == steps[i].is_forward {
        expect between.is_empty()
      } else {
        expect between.map(mark => mark.is_forward) == [steps[i].is_forward]
      }
    }
  }
}

// Times are written to eight places, so the pace is only read from steps that are far longer.
fn expect_slow_at_marks(show: Screening) {
  mark_times = marks_in(show.view("sky-map")).map(mark => mark.time)
  var at_marks = List<F64>(), quickest = F64.infinity()
  for i in 1..show.frames.size {
    (from, to) = (show.frames[i - 1], show.frames[i])
    expect from.time < to.time and from.day < to.day
    if to.time - from.time < 1e-5 { continue }
    time_per_day = (to.time - from.time) / (to.day - from.day)
    quickest = min(quickest, time_per_day)
    if mark_times.has(from.time) or mark_times.has(to.time) { at_marks.push(time_per_day) }
  }

  expect at_marks.is_empty() == mark_times.is_empty()
  for time_per_day in at_marks { expect (time_per_day / quickest).is_near(5.0, 0.02) }
}

// Every animation's value in the last frame has to be written on what it animates. Only a caption
// may change after that.
fn expect_last_frame_as_still(show: Screening) {
  pieces = show.svg.split_text("<animate").list()
  for i in 1..pieces.size {
    animated = pieces[i - 1].cut_last('<').1 else panic("an animation is inside an element")
    (name, track) = (attribute(pieces[i], "attributeName"), Track(pieces[i]))
    last_change = track.times.last_where(time => time < 1.0) else panic("it starts at 0")
    end = show.frames[show.frames.size - 1].time
    is_caption = animated.starts_with(`g class="caption"`)
    expect last_change <= end or is_caption
    last = track.held_at(if is_caption { end } else { 1.0 })
    match name {
      "transform" => expect attribute(animated, name) == "translate({last})"
      "stroke-dashoffset" => expect not animated.contains(name)  // The whole trail is drawn.
      else => expect attribute(animated, name) == last
    }
  }
}

// What's later in the file is painted on top. No leader strikes a name out either.
fn expect_names_under_numbers(show: Screening) {
  for view in parts(show.svg, `<g id="`) {
    expect parts(view, `<g class="badge `).all(above => not above.contains(`class="name"`))
    expect parts(view, `class="name"`).all(above => not above.contains(`class="pin"`))
  }
}

fn expect_the_rules(show: Screening) {
  expect_names_under_numbers(show)
  expect_twin_marks(show)
  expect_marks_only_at_turns(show)
  expect_slow_at_marks(show)
  expect_last_frame_as_still(show)
}

test "every turn has twin marks and slows the film, which ends on its still picture" {
  expect_the_rules(each(Sample.all).screening())
}

test "marks, pace and the still picture keep their rules, whatever the orbits" (film: AnyFilm) {
  if film.screening() is some(show) { expect_the_rules(show) }
}

test "neighbors that turn at the same instant each get their own marks" {
  show =
    Screening(table_of([circle(1.0, -160.0), circle(4.0, -20.0), circle(4.0, -20.0)]), 0.0, 320.0)
  expect marks_in(show.view("sky-map")).map(mark => show.planet_of(mark)) == [1, 2, 1, 2]
  expect_the_rules(show)
}

test "a turn in the film's very last tick leaves only its own heading and caption on show" {
  // The neighbor is only just slower than home as they pass, so its loop is short.
  table = table_of([circle(1.0, -100.0), Elements { ..circle(2.0, -50.0), period: 721.0 }])
  var without = 100.0, with_turn = 110.0
  for _ in 0..30 {
    days = (without + with_turn) / 2.0
    scene = pair(table[0].elements, table[1].elements, days)
    if reversals.find_courses(scene)[0].turns.size == 2 { with_turn = days } else { without = days }
  }

  show = Screening(table, 0.0, with_turn)
  expect show.film.reversals[1].timing.tick == last_tick
  on_show = [`swinging-back`, `going backward`, `going forward`, `caption`].map(class => {
    parts(show.svg, "<g class=\"{class}\"").count(part => Track(part).is_shown(0.99))
  })

  // There's a globe on the map, and one in the close-up.
  expect on_show == [0, 0, 2, 1]
}

test "from Saturn, each of Mercury's many numbers can be read in both views as it appears" {
  set_time_limit(120s)
  show = Screening(solar(["Saturn", "Mercury"]), 0.0, 6000.0)
  for id in ["overhead", "sky-map"] {
    badges = badges_in(show.view(id))
    expect badges.size > 130
    for i, badge in badges { expect not is_covered(badges, i, badge.time) }
  }
}

test "each of many turns beyond a zoomed view's rim has its twin, and can be read as it appears" {
  set_time_limit(120s)
  show = Screening(table_of([circle(1.0, 0.0), circle(100.0, 90.0)]), 0.0, 12_000.0).fitted_to(0)
  expect_twin_marks(show)
  badges = badges_in(show.view("overhead"))
  expect badges.size > 60
  for i, badge in badges { expect not is_covered(badges, i, badge.time) }
}

test "passes are in all three views at once, and add no number, caption or slowing" {
  (sample, count) = each((Sample.venus_chosen, 1), (Sample.comet_chosen, 2))
  show = sample.screening()
  times =
    ["overhead", "sky-map", "close-ups"].map(id => passes_in(show.view(id)).map(it => it.time))
  expect times[0].size == count and times[1] == times[0] and times[2] == times[0]

  without = draw(show.film, bare_sky(), none)
  expect marks_in(show.view("sky-map")) == marks_in(view(without, "sky-map"))
  for class in ["caption", "today"] {
    tracks = [show.svg, without].map(svg => parts(svg, "<g class=\"{class}\"").map(it => Track(it)))
    expect tracks[0] == tracks[1]
  }
}

test "a pass's date moves no number" {
  show = each(Sample.venus_chosen, Sample.comet_chosen).screening()
  dated = draw(show.film, bare_sky(), none, date("2027-01-01"), show.chosen)
  expect view(dated, "overhead").contains(" (day ")
  expect badges_in(dated) == badges_in(show.svg) and marks_in(dated) == marks_in(show.svg)
}

test "the charts, the timeline and the running date all end at the right margin" {
  show = Sample.venus_chosen.screening()
  panels = ["sky-map", "close-ups", "timeline"].map(
    id => rect(parts(show.view(id), `<rect class="panel"`)[0])
  )
  expect panels.map(panel => panel.left) == [790.0, 790.0, 150.0]
  expect panels.all(panel => panel.right() == 1560.0)
  expect player.number(parts(show.view("running-date"), "<text")[0], "x") == 1560.0
}
