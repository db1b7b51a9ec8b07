// These tests play the overhead view of a finished picture, and hold it against the almanac.
import ./kepler { Elements }
import ./player {
  Track, attribute, badges_in, center, hopped_to, marks_in, parts, passes_in, path, words,
}
import ./samples { AnyOrbit, circle, table_of }
import ./scene { SceneError }
import ./screening { AnyFilm, Sample, Screening, solar }

// Coordinates are written to a hundredth of a pixel, and so is the one that the scale is read from.
const rounding = 0.02

// The view as a viewer finds it.
pub data Orrery { svg: Text, sun: Point, radius: F64, scale: F64, planets: List<Track> }

// Takes the scale from the farthest that any planet gets from the Sun. Each planet has to stay in
// view, unless that's fitted to others.
pub fn Orrery.new(show: Screening) -> Orrery {
  svg = show.view("overhead")
  sun = center(parts(svg, `class="sun"`)[0])
  radius = player.number(parts(svg, `id="rim"`)[0], "r")
  planets = parts(svg, `<g class="planet"`).map(planet => Track(planet))
  expect planets.size == show.planets.size
  var pixels = 0.0, units = 0.0
  for i, planet in planets {
    for frame in show.frames {
      distance = (planet.points_at(frame.time)[0] - sun).length()
      if show.fitted is none or i == 0 or show.fitted == i { expect distance < radius }
      pixels = max(pixels, distance)
      units = max(units, show.from_above(i, frame.day).xy().length())
    }
  }

  Orrery { svg, sun, radius, scale: pixels / units, planets }
}

// Returns where a planet is shown. Home is planet 0.
pub fn Orrery.planet_at(self, planet: Size, time: F64) -> Point {
  @planets[planet].points_at(time)[0]
}

// Returns where a planet belongs.
fn Orrery.spot(self, show: Screening, planet: Size, day: F64) -> Point {
  position = show.from_above(planet, day)
  @sun + vec2(position.x, -position.y).scale(@scale)
}

fn Orrery.expect_planets_in_place(self, show: Screening) {
  for i, planet in parts(@svg, `<g class="planet"`) {
    expect attribute(planet, "fill") == show.planets[i].color
    expect planet.contains(`class="home"`) == (i == 0)
    names = parts(@svg, `<g class="named"`).filter(name => words(name) == show.planets[i].name)
    is_named = i == 0 or player.number(planet, "r") == 7.0
    expect names.all(name => attribute(name, "fill") == show.planets[i].color)
    if show.frames.all(frame => @is_in_view(@spot(show, i, frame.day))) {
      expect names.size == if is_named { 1 } else { 0 }
      for name in names {
        expect Track(name) == Track { times: [0.0, 0.0], values: ["none", "inline"] }
        expect Track(parts(name, `class="traveler"`)[0]) == @planets[i]
      }
    } else {
      @expect_named_only_in_view(show, i, names)
    }

    for frame in show.frames {
      expect (@planet_at(i, frame.time) - @spot(show, i, frame.day)).length() < rounding
    }
  }
}

// A planet that leaves the view has its name in just the steps that are all in view.
fn Orrery.expect_named_only_in_view(self, show: Screening, planet: Size, names: [Str]) {
  tracks = names.map(name => (Track(name), Track(parts(name, `class="traveler"`)[0])))
  for i in 1..show.frames.size {
    step = show.frames[i - 1..i + 1]
    depths = step.map(frame => @radius - (@spot(show, planet, frame.day) - @sun).length())
    if depths.any(depth => depth.abs() < rounding) { continue }
    time = (step[0].time + step[1].time) / 2.0
    shown = tracks.filter(((spell, _)) => spell.is_shown(time)).map(((_, way)) => way.at(time))
    expect shown == if depths.all(depth => depth > 0.0) { [@planets[planet].at(time)] } else { [] }
  }
}

fn distance_to_loop(point: Point, corners: [Point]) -> F64 {
  var nearest = F64.infinity()
  for i, from in corners {
    side = corners[(i + 1) % corners.size] - from
    share = ((point - from).dot(side) / max(side.length_squared(), 1e-12)).clamp(0.0, 1.0)
    nearest = min(nearest, (from + side.scale(share) - point).length())
  }

  nearest
}

// An orbit has to pass under its planet, and under wherever else in the view the planet would go.
fn Orrery.expect_planets_on_orbits(self, show: Screening) {
  orbits = parts(@svg, `<path class="orbit"`)
  expect orbits.size == show.planets.size
  for i, orbit in orbits {
    expect attribute(orbit, "stroke") == show.planets[i].color
    (corners, period) = (path(orbit), show.planets[i].elements.period)
    for twelfths in 0..12 {
      for day in [
        show.first_day + show.days * F64(twelfths) / 12.0,
        period * F64(twelfths) / 12.0,
      ] {
        if show.from_above(i, day).length() * @scale > @radius { continue }
        expect distance_to_loop(@spot(show, i, day), corners) < 0.05
      }
    }
  }
}

fn Orrery.is_in_view(self, point: Point) -> Bool { (point - @sun).length() <= @radius }

// A line has to pass through a planet, or leave the view on its way to one that's beyond it.
fn Orrery.expect_line_to(self, planet: Point, ends: [Point]) {
  if @is_in_view(planet) {
    expect distance_to_loop(planet, ends) < 2.0 * rounding
  } else {
    expect (ends[1] - @sun).length() > @radius - rounding
    expect distance_to_loop(ends[1], [ends[0], ends[0].mix(planet, 20.0)]) < 4.0 * rounding
  }
}

// A mark has to be on its planet, or if that's out of view, on its line and just inside the rim.
fn Orrery.expect_marked(self, planet: Point, mark: Point, size: F64, line: [Point]) {
  if @is_in_view(planet) {
    expect (mark - planet).length() < rounding
  } else {
    expect distance_to_loop(mark, line) < 2.0 * rounding
    expect ((mark - @sun).length() + size).is_near(@radius, rounding)
  }
}

// The line has to start at home, and go to the neighbor.
fn Orrery.expect_sight_line(self, show: Screening, planet: Size, day: F64, ends: [Point]) {
  expect ends.size == 2 and (ends[0] - @spot(show, 0, day)).length() < rounding
  @expect_line_to(@spot(show, planet, day), ends)
}

fn Orrery.expect_sight_lines(self, show: Screening) {
  lines = parts(@svg, `<path id="sight-`).map(line => Track(line))
  bold = parts(@svg, `<g class="swinging-back"`)
  colors = parts(@svg, `<g stroke="`).map(group => group.cut('"').0)
  expect colors == show.planets[1..].map(planet => planet.color[..])
  expect lines.size == show.planets.size - 1 and bold.size == lines.size
  for i, line in lines {
    for frame in show.frames {
      @expect_sight_line(show, i + 1, frame.day, line.points_at(frame.time))
    }

    expect attribute(bold[i], "href") == "#sight-{i}"
    boldness = Track(bold[i])
    for step in show.steps(i + 1) { expect boldness.is_shown(step.time) == not step.is_forward }
  }
}

// Each turn leaves a mark on the neighbor, and a dashed line through it until its next loop.
fn Orrery.expect_turns(self, show: Screening) {
  (all_marks, all_lines) = (marks_in(@svg), parts(@svg, `<g class="turning-line"`))
  expect all_marks.size == show.film.reversals.size and all_lines.size == all_marks.size
  for badge in badges_in(@svg) {
    expect (badge.at - @sun).length() + badge.radius < @radius + rounding
  }

  for planet in 1..show.planets.size {
    color = show.planets[planet].color
    own_marks = all_marks.filter(mark => mark.color == color)
    lines = all_lines.filter(line => attribute(line, "stroke") == color)
    expect own_marks.size == show.film.courses[planet - 1].turns.size
      and lines.size == own_marks.size
    for i, mark in own_marks {
      day = show.frame_at(mark.time).day
      @expect_marked(@spot(show, planet, day), mark.spot, 2.5, path(lines[i]))
      @expect_sight_line(show, planet, day, path(lines[i]))
      expect center(lines[i]) == path(lines[i])[0]

      next_loop = own_marks[i + 1..]
        .filter(later => not later.is_forward)
        .first_items(1)
        .map(later => later.time)
      expect Track(lines[i]).times == [0.0, mark.time] + next_loop
    }
  }
}

// Each pass has a line from the Sun through both planets, from the time of its sign on the map.
fn Orrery.expect_passes(self, show: Screening) {
  (seen, planet) = (passes_in(@svg), show.planets.size - 1)
  expect seen.map(pass => pass.time) == passes_in(show.view("sky-map")).map(pass => pass.time)
  expect seen.size == show.pass_days().size
  for i, day in show.pass_days() {
    (line, home, other) = (path(seen[i].svg), @spot(show, 0, day), @spot(show, planet, day))
    expect line.size == 2 and line[0] == @sun
    for at in [home, other] { @expect_line_to(at, line) }
    expect (center(seen[i].svg) - home).length() < rounding
    @expect_marked(other, seen[i].sign, 7.0, line)

    soon = day + 1e-5 * show.days
    (here, there) = (show.planets[0].name, show.planets[planet].name)
    is_home_behind = show.from_above(0, soon).cross(show.from_above(planet, soon)).z > 0.0
    [when, who] = parts(seen[i].svg, "<tspan").map(part => part.cut('<').0.cut('>').1 else "")
      else panic("it has two lines")
    expect who == if is_home_behind { "{there} passes {here}" } else { "{here} passes {there}" }
    expect player.numbers(when.trim_suffix(": "))[0].is_near(day, 1e-4 * show.days)
  }
}

fn expect_true_orrery(show: Screening) {
  orrery = Orrery(show)
  orrery.expect_planets_in_place(show)
  orrery.expect_planets_on_orbits(show)
  orrery.expect_sight_lines(show)
  orrery.expect_turns(show)
  orrery.expect_passes(show)
}

test "planets, orbits, sight lines and marks are where the almanac puts them" {
  expect_true_orrery(each(Sample.all).screening())
}

test "the overhead view agrees with the almanac, whatever the orbits" (film: AnyFilm) {
  if film.screening() is some(show) { expect_true_orrery(show) }
}

test "a chosen loop's overhead view agrees with the almanac, whatever the orbits" (film: AnyFilm) {
  set_time_limit(120s)
  if film.loop_screening() is some(show) { expect_true_orrery(show) }
}

test "the orrery is to scale, and turns counterclockwise" {
  // Nothing reverses in this quarter of a year, so it plays evenly for 18 of the 21 seconds.
  orrery = Orrery(Screening(table_of([circle(1.0, 0.0), circle(4.0, 180.0)]), 0.0, 90.0))
  (planet, seconds, place) = each(
    (0, 0.0, vec2(1.0, 0.0)),
    (1, 0.0, vec2(-4.0, 0.0)),
    (0, 6.0, vec2(F64(0.75).sqrt(), -0.5)),
    (0, 20.0, vec2(0.0, -1.0)),
  )

  expected = vec2(380.0, 475.0) + place.scale(72.025)
  expect (orrery.planet_at(planet, seconds / 21.0) - expected).length() < rounding
}

test "between frames too, a sight line runs from home through its neighbor" {
  orrery = Orrery(Screening(solar(["Earth", "Venus", "Mars"]), 0.0, 600.0))
  neighbor = each(0..2)
  line = Track(parts(orrery.svg, `<path id="sight-`)[neighbor])
  for i in 0..20 {
    time = F64(i) / 20.0
    [from, to] = line.points_at(time) else panic("it has two ends")
    (along, sight) = ((to - from).normalize_or_zero(), orrery.planet_at(neighbor + 1, time) - from)
    expect (from - orrery.planet_at(0, time)).length() < rounding
    expect along.cross(sight).abs() < 0.2 and along.dot(sight) > 0.0
  }
}

test "a comet stays on its orbit, though almost all of that is out of view" {
  (size, shape) = each((10.0, 0.9), (1e3, 0.999), (1e4, 0.9999), (1e7, 0.9999999))
  passing = Elements { ..circle(size, 0.0), shape, tilt: 20.0 }
  expect_true_orrery(Screening(table_of([circle(1.0, 100.0), passing]), -70.0, 200.0))
}

// Returns where the Sun is, and some planets' orbits, as they're written.
fn sun_and_orbits(show: Screening, planets: [Size]) -> (Point, List<List<Point>>) {
  svg = show.view("overhead")
  orbits = parts(svg, `<path class="orbit"`)
  (center(parts(svg, `class="sun"`)[0]), planets.map(planet => path(orbits[planet])))
}

test "a fitted orbit and home's are drawn as if no others were shown, and the rest to that scale" (
  orbits: [AnyOrbit; 3],
  first_day: i16,
  is_short: Bool,
) {
  set_time_limit(120s)
  (table, days) =
    (table_of(orbits.map(orbit => orbit.elements())), if is_short { 20.0 } else { 200.0 })
  all = Screening(table, F64(first_day), days) catch SceneError.collision(_, _) { return }
  show = all.fitted_to(1)
  alone = Screening(table[..2], F64(first_day), days)
  expect sun_and_orbits(show, [0, 1]) == sun_and_orbits(alone, [0, 1])
  expect_true_orrery(show)
}

test "zoomed in on home, every turn and pass is still marked, at the rim if it's beyond that" {
  expect_true_orrery(each(Sample.all).screening().fitted_to(0))
}

test "a loop's zoomed view agrees with the almanac, whatever the orbits" (film: AnyFilm) {
  set_time_limit(120s)
  if film.loop_screening() is some(show) { expect_true_orrery(show.fitted_to(0)) }
}

test "fitting home makes its orbit as large as any can be" {
  show = Screening(table_of([circle(1.0, 0.0), circle(4.0, 180.0)]), 0.0, 90.0)
  expect Orrery(show.fitted_to(0)).scale.is_near(4.0 * Orrery(show).scale, 0.01)
}

test "fitting the largest orbit changes nothing, and fitting another only the overhead view" {
  show = each(Sample.inner_planets, Sample.comet_chosen).screening()
  expect show.fitted_to(show.planets.size - 1).svg == show.svg
  zoomed = show.fitted_to(0)
  expect zoomed.svg != show.svg
  expect zoomed.svg.replace(zoomed.view("overhead"), show.view("overhead")) == show.svg
}

test "inner planets get their names and full-sized dots once there's room" {
  show = Screening(solar(["Earth", "Mercury", "Venus", "Mars", "Saturn"]), 0.0, 50.0)
  (svg, radii) = each(
    (show.view("overhead"), [3.0, 3.0, 3.0, 3.0, 7.0]),
    (show.fitted_to(3).view("overhead"), [7.0, 7.0, 7.0, 7.0, 7.0]),
  )

  expect parts(svg, `<g class="planet"`).map(planet => player.number(planet, "r")) == radii
  for i in 1..=3 {
    expect svg.contains(">{show.planets[i].name}<") == (radii[i] == 7.0)
  }
}

// In Arial, an n is 8.35 pixels wide and 8 high.
test "a planet that comes and goes has its name at each visit, and all of that is inside the rim" {
  letters = each(1, 12, 60)
  var table = table_of([circle(1.0, 0.0), Elements { ..circle(1.2, 180.0), shape: 0.4 }])
  table[1].name = "n".repeat(letters)
  show = Screening(table, 0.0, 900.0).fitted_to(0)
  expect_true_orrery(show)
  orrery = Orrery(show)
  names = parts(orrery.svg, `<g class="named"`).filter(name => words(name) == table[1].name)
  expect names.size == 2
  half = 8.35 * F64(letters) / 2.0
  for name in names {
    spell = Track(name)
    for frame in show.frames.filter(it => spell.is_shown(it.time)) {
      foot = orrery.spot(show, 1, frame.day) + hopped_to(name, frame.time) + vec2(0.0, 4.0)
      for corner in [vec2(-half, 0.0), vec2(half, 0.0), vec2(-half, -8.0), vec2(half, -8.0)] {
        expect orrery.is_in_view(foot + corner)
      }
    }
  }
}

test "the compass names the longitude that the sky map gives each direction" {
  orrery = Orrery(Sample.no_reversal.screening())
  labels = parts(orrery.svg, `<text class="axis`)
  expect labels.size == 4
  for text in labels {
    way = vec2(player.number(text, "x"), player.number(text, "y")) - orrery.sun
    quarters = ((-way.y).atan2(way.x).to_degrees() / 90.0).round().floor_mod(4.0)
    expect words("<text{text}").words().has("{90.0 * quarters}°")
  }
}
