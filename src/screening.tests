// A finished picture, beside what the almanac says that it should show at each instant.
import vectors { Vec3 }
import ./almanac { Bearing, east_of }
import ./animation { Seconds }
import ./film { Film }
import ./instants { last_tick }
import ./kepler { Elements, Magnitude }
import ./loops { Loop, NoLoop }
import ./pace { Slowdown }
import ./picture
import ./planets { Planet }
import ./player { SeenMark, Track, parts }
import ./samples { AnyOrbit, bare_sky, circle, comet, contrary, invented, solar_system, table_of }
import ./scene { Scene, SceneError }
import ./staging { Choices, stage }
import ./stars { StarField }

// `time` is a share of one showing.
pub data Instant { time: F64, day: F64 }

// The instant halfway through a step between frames, and the way that a neighbor goes in that step.
pub data Step { time: F64, day: F64, is_forward: Bool }

// Home is planet 0. The tests take only the frames' ticks from `film`, and timeline.tests checks
// that the needle is on those days.
pub data Screening {
  planets: List<Planet>,
  first_day: F64,
  days: F64,
  film: Film,
  chosen: Loop?,
  fitted: Size? = none,
  svg: Text,
  frames: List<Instant>,
}

pub fn Screening.new(
  table: [Planet],
  first_day: F64,
  days: F64,
  slowdown: Slowdown = 5,
) -> Screening {
  magnitude = Magnitude.of(days) else panic("a test asks for some days")
  screen(table, Choices { home: table[0].name, first_day, days: magnitude }, slowdown)
}

// Shows the last planet's next loop, and watches the rest.
pub fn Screening.of_loop(table: [Planet], first_day: F64) -> Screening {
  watched: List<Text> = table[1..].map(planet => planet.name)
  looping = table[table.size - 1].name
  screen(table, Choices { home: table[0].name, watched, first_day, looping }, 5)
}

fn screen(table: [Planet], choices: Choices, slowdown: Slowdown) -> Screening {
  film = Film(stage(table, choices), slowdown)
  (first_day, days, chosen) = (film.scene.first_day, film.scene.days, loops.chosen(film))
  svg = picture.draw(film, bare_sky(), none, none, chosen, none)
  times = Track(parts(svg, `<g class="today"`)[0]).times
  expect times.size == film.frames.size + 2
  frames = List.filled_by(film.frames.size, i => {
    Instant { time: times[i + 1], day: first_day + days * F64(film.frames[i]) / F64(last_tick) }
  })

  Screening { planets: table, first_day, days, film, chosen, svg, frames }
}

// Returns the same film, with its overhead view fitted to a planet's orbit.
pub fn Screening.fitted_to(self, planet: Size) -> Screening {
  svg = picture.draw(@film, bare_sky(), none, none, @chosen, @film.scene.bodies()[planet])
  Screening { ..self, fitted: planet, svg }
}

// Draws a film with no dates, no chosen loop and no zoom.
pub fn plain_picture(film: Film, field: StarField, seconds: Seconds?) -> Text {
  picture.draw(film, field, seconds, none, none, none)
}

pub fn solar(names: [Str]) -> List<Planet> {
  table = planets.parse(solar_system)
  names.map(name => table.first_where(planet => planet.name == name) else panic("it's a planet"))
}

pub type Sample =
  | inner_planets
  | invented   // a tilted home, a narrow orbit, and a neighbor that orbits the wrong way
  | edge_loop  // a loop across the map's edge
  | mid_loop   // a film that starts and ends while a neighbor goes backward
  | no_reversal
  | venus_chosen
  | comet_chosen     // a loop with two passes
  | contrary_chosen  // a loop of almost a whole circle, between others

pub fn Sample.screening(self) -> Screening {
  match self {
    :inner_planets => Screening(solar(["Earth", "Mercury", "Venus", "Mars"]), -120.0, 300.0)
    :invented => Screening(planets.parse(invented), 40.0, 700.0)
    :edge_loop => {
      tilted = Elements { ..circle(4.0, -20.0), tilt: 5.0, node: -40.0 }
      Screening(table_of([circle(1.0, -160.0), tilted]), 0.0, 320.0)
    }
    :mid_loop => Screening(solar(["Mars", "Earth"]), 50.0, 760.0)
    :no_reversal => Screening(table_of([circle(1.0, 0.0), circle(1.0, 60.0)]), 0.0, 720.0)
    :venus_chosen => Screening.of_loop(solar(["Earth", "Mercury", "Venus"]), 424.0)
    :comet_chosen => Screening.of_loop(planets.parse(comet)[..2], 0.0)
    :contrary_chosen => Screening.of_loop(table_of([circle(1.0, 0.0), contrary()]), 0.0)
  }
}

// A film for a test to generate.
pub data AnyFilm { home: AnyOrbit, other: AnyOrbit, first_day: i16 }

// Returns none if the planets run into each other, which the command refuses.
pub fn AnyFilm.screening(self) -> Screening? {
  table = table_of([@home.elements(), @other.elements()])
  Screening(table, F64(@first_day), 200.0) catch SceneError.collision(_, _) { return none }
}

// The same for the neighbor's next loop, which it may not have.
pub fn AnyFilm.loop_screening(self) -> Screening? {
  table = table_of([@home.elements(), @other.elements()])
  Screening.of_loop(table, F64(@first_day)) catch SceneError.collision(_, _) | NoLoop(_) {
    return none
  }
}

pub fn Screening.view(self, id: Str) -> Text { player.view(@svg, id) }

pub fn Screening.from_above(self, planet: Size, day: F64) -> Vec3<F64> {
  almanac.from_above(@planets[0].elements, @planets[planet].elements, day)
}

pub fn Screening.in_sky(self, planet: Size, day: F64) -> Bearing {
  almanac.in_sky(@planets[0].elements, @planets[planet].elements, day)
}

pub fn Screening.planet_of(self, mark: SeenMark) -> Size {
  @planets.find_where(planet => planet.color == mark.color) else panic("it has a planet's color")
}

// Returns the frame at whose time something appears.
pub fn Screening.frame_at(self, time: F64) -> Instant {
  @frames.first_where(frame => frame.time == time) else panic("it appears between frames")
}

// Returns the day that's shown at a time, which may be between frames.
pub fn Screening.day_at(self, time: F64) -> F64 {
  next = @frames.partition_point(frame => frame.time <= time)
  (from, to) = (@frames[next - 1], @frames[next])
  from.day + (to.day - from.day) * (time - from.time) / (to.time - from.time)
}

// Returns the days of the passes that are listed.
pub fn Screening.pass_days(self) -> List<F64> {
  it = @chosen else return []
  it.passes.map(pass => @first_day + @days * F64(pass.timing.tick) / F64(last_tick))
}

// Returns the steps in which a neighbor plainly moves. A turn is somewhere inside a step of one
// tick, and so is a jump over the pole, so those are left out.
pub fn Screening.steps(self, planet: Size) -> List<Step> {
  longitudes = @frames.map(frame => @in_sky(planet, frame.day).longitude)
  var steps = List<Step>()
  for i in 1..@frames.size {
    drift = east_of(longitudes[i - 1], longitudes[i])
    if @film.frames[i] - @film.frames[i - 1] == 1 or drift.abs() < 1e-8 { continue }
    (from, to) = (@frames[i - 1], @frames[i])
    (time, day) = ((from.time + to.time) / 2.0, (from.day + to.day) / 2.0)
    steps.push(Step { time, day, is_forward: drift > 0.0 })
  }

  steps
}
