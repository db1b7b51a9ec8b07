// The planets and the days that are to be shown, seen from above the home planet's orbit.
import math { tau }
import ./instants { Tick, are_in_order, last_tick, spans_the_days }
import ./kepler { Magnitude, Motion, Orbit }
import ./loops
import ./planets { Planet }
import ./reversals

// With fewer ticks than this in a step, a reversal couldn't be located within the step.
const min_step = 10

// A planet goes at most sqrt(2) times this far around the Sun in a step, which is 3.2 degrees.
const step_radians = 0.04

pub data Body { name: Text, color: Text, orbit: Orbit }

// Every orbit here counts its days from `first_day`, and the home planet's lies in the plane z = 0,
// where it goes counterclockwise.
pub data Scene {
  home: Body,
  neighbors: List<Body>,
  first_day: F64,
  days: F64,
  looping: Size? = none,  // the neighbor whose loop these days are for, if they're for one
}

pub data Choices {
  home: Text,
  watched: List<Text> = [],  // every other planet, if none is named
  first_day: F64 = 0.0,
  days: Magnitude? = none,
  looping: Text? = none,  // a neighbor to watch too, whose next loop chooses the days
}

pub type SceneError =
  | no_such_planet(Text)
  | home_is_watched(Text)
  | no_neighbor(Text)
  | too_fast(Text)
  | collision(Text, Text)
  | no_planet_to_loop(Text)
  | home_is_looping(Text)
  | no_loop(Text, Text)
  | no_planet_to_fit(Text)
  | fit_is_not_shown(Text)

pub SceneError is Shown {
  fn text(self) -> Text {
    match self {
      :no_such_planet(name) => "no planet is called {name}"
      :home_is_watched(name) => "{name} is home, so it isn't in the sky to watch"
      :no_neighbor(name) => "{name} has no neighbor to watch"
      :too_fast(name) => "{name} moves too fast to follow for so many days"
      :collision(a, b) => "{a} and {b} run into each other. Change a size or a start"
      :no_planet_to_loop(name) => "--loop: no planet is called {name}"
      :home_is_looping(name) => "--loop: {name} is home, so it isn't in the sky to watch"
      :no_loop(name, home) =>
        "--loop: from {home}, {name} makes no whole loop within eight orbits of the faster one"
      :no_planet_to_fit(name) => "--fit: no planet is called {name}"
      :fit_is_not_shown(name) => "--fit: {name} isn't in this film. Add it with --watch"
    }
  }
}

fn find_planet(table: [Planet], name: Str) -> Planet {
  table.first_where(planet => planet.is_called(name)) else fail SceneError.no_such_planet(name)
}

// How long to wait for a neighbor's loop.
fn most_days(home: Body, neighbor: Body) -> F64 {
  8.0 * min(home.orbit.period, neighbor.orbit.period)
}

// One planet laps the other once in each synodic period. On round orbits they pass for less than
// half of it, so one and a half of those hold a whole loop. Other orbits may need longer. Planets
// with nearly the same period may take almost forever to lap, so they get a few orbits.
fn days_for_a_loop(home: Body, neighbor: Body, first_day: F64) -> F64 {
  synodic_period = 1.0 / (1.0 / home.orbit.period - 1.0 / neighbor.orbit.period).abs()
  most = most_days(home, neighbor)
  usual = min(1.5 * synodic_period, most)
  var trial = Scene { home, neighbors: [neighbor], first_day, days: usual }
  loop {
    // A longer film is no use if it would be refused, or have no loop either.
    courses = reversals.find_courses(trial) catch SceneError.too_fast(_) { return usual }
    if courses[0].has_whole_loop() { return trial.days }
    if trial.days == most { return usual }
    trial.days = min(1.25 * trial.days, most)
  }
}

pub fn Scene.new(table: [Planet], choices: Choices) -> Scene {
  home = find_planet(table, choices.home)
  for name in choices.watched {
    if find_planet(table, name).name == home.name { fail SceneError.home_is_watched(home.name) }
  }

  var watched = copy choices.watched
  if choices.looping is some(name) {
    if not table.any(planet => planet.is_called(name)) { fail SceneError.no_planet_to_loop(name) }
    if home.is_called(name) { fail SceneError.home_is_looping(home.name) }
    watched.push(name)
  }

  neighbors = table.filter(
    planet => planet.name != home.name
      and (watched.is_empty() or watched.any(name => planet.is_called(name)))
  )
  if neighbors.is_empty() { fail SceneError.no_neighbor(home.name) }

  home_body = seen_from_above(home, home, choices.first_day)
  bodies = neighbors.map(neighbor => seen_from_above(neighbor, home, choices.first_day))
  if choices.looping is some(name) {
    looping = neighbors.find_where(planet => planet.is_called(name)) else panic("it's watched")
    days = most_days(home_body, bodies[looping])
    ahead = Scene {
      home: home_body,
      neighbors: bodies,
      first_day: choices.first_day,
      days,
      looping,
    }

    return loops.fit(ahead, looping)
  }

  days = choices.days
    else bodies.map(body => days_for_a_loop(home_body, body, choices.first_day)).max()
    else panic("there's a neighbor")
  Scene { home: home_body, neighbors: bodies, first_day: choices.first_day, days }
}

fn seen_from_above(planet: Planet, home: Planet, first_day: F64) -> Body {
  orbit = Orbit(planet.elements).tilted(home.elements.node, -home.elements.tilt)
  Body { name: planet.name, color: planet.color, orbit: orbit.starting_on(first_day) }
}

pub fn Scene.bodies(self) -> List<Body> { [@home] + @neighbors }

// Returns the planet that --fit names. `table` only tells why there's none.
pub fn Scene.body_to_fit(self, table: [Planet], name: Str) -> Body {
  // It's refused unless it's home or a neighbor that's shown.
  claim succeeds
    == (@home.name.equals_no_case_ascii(name)
      or @neighbors.any(body => body.name.equals_no_case_ascii(name)))

  claim if succeeds {
    result.name.equals_no_case_ascii(name)
      and (identical(result, @home) or any body in @neighbors { identical(result, body) })
  }

  bodies = @bodies()
  if bodies.first_where(body => body.name.equals_no_case_ascii(name)) is some(body) { return body }
  planet =
    table.first_where(planet => planet.is_called(name)) else fail SceneError.no_planet_to_fit(name)
  fail SceneError.fit_is_not_shown(planet.name)
}

// Returns this scene from `later` days after its first day. The orbits move on by just that much,
// so that a far-off first day loses no precision.
pub fn Scene.part(self, later: F64, days: F64) -> Scene {
  bodies = @bodies().map(body => Body { ..body, orbit: body.orbit.starting_on(later) })
  Scene { ..self, home: bodies[0], neighbors: bodies[1..], first_day: @first_day + later, days }
}

pub fn Scene.days_gone(self, tick: Tick) -> F64 { @days * F64(tick) / F64(last_tick) }

// Returns the day as the user counts it.
pub fn Scene.day(self, tick: Tick) -> F64 { @first_day + @days_gone(tick) }

pub fn Scene.motion(self, body: Body, tick: Tick) -> Motion { body.orbit.motion(@days_gone(tick)) }

// Takes something that's first seen at this tick, and a test of whether it has happened, given how
// home and the neighbor are moving. Returns whether it happened before a midnight within the tick.
pub fn Scene.is_before_midnight(
  self,
  neighbor: Body,
  tick: Tick,
  has_happened: fn(Motion, Motion) -> Bool,
) -> Bool {
  midnight = @day(tick).floor() - @first_day
  tick > 0
    and @days_gone(tick - 1) < midnight <= @days_gone(tick)
    and has_happened(@home.orbit.motion(midnight), neighbor.orbit.motion(midnight))
}

// Steps shrink as a planet nears the Sun, so that none skips over a comet's quick swing.
fn Scene.step_size(self, body: Body, tick: Tick) -> Int {
  claim if succeeds { min_step <= result <= last_tick }

  distance_in_sizes = @motion(body, tick).position.length() / body.orbit.size
  step_days = step_radians * body.orbit.period / tau * distance_in_sizes.pow(1.5)
  ticks = (step_days / @days * F64(last_tick)).to_int_clamped(0, last_tick)
  if ticks < min_step { fail SceneError.too_fast(body.name) }
  ticks
}

// Returns ticks from the first to the last, between which none of these bodies goes far.
pub fn Scene.steps(self, bodies: [Body]) -> List<Tick> {
  claim if succeeds { spans_the_days(result) }

  var ticks: List<Tick> = [0], tick: Tick = 0
  while tick < last_tick {
    invariant ticks.last() == tick and are_in_order(ticks)

    var step = last_tick - tick
    for body in bodies { step = min(step, @step_size(body, tick)) }

    tick += step
    ticks.push(tick)
  }

  ticks
}
