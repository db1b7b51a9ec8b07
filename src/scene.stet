// The planets and the days that are to be shown, seen from above the home planet's orbit.
import math { tau }
import ./instants { Tick, Timing, are_in_order, last_tick, spans_the_days }
import ./kepler { Motion, Orbit }
import ./planets { Planet }

// With fewer ticks than this in a step, a reversal couldn't be located within the step.
const min_step = 10

// A planet goes at most sqrt(2) times this far around the Sun in a step, which is 3.2 degrees.
const step_radians = 0.04

pub data Body { name: Text, color: Text, orbit: Orbit }

// Every orbit here counts its days from `first_day`, and the home planet's lies in the plane z = 0,
// where it goes counterclockwise.
pub data Scene {
  home: Body,
  neighbors: List<Body>,
  first_day: F64,
  days: F64,
  looping: Size? = none,  // the neighbor whose loop these days are for, if they're for one
}

pub type SceneError = too_fast(Text) | collision(Text, Text)

pub SceneError is Shown {
  fn text(self) -> Text {
    match self {
      :too_fast(name) => "{name} moves too fast to follow for so many days"
      :collision(a, b) => "{a} and {b} run into each other. Change a size or a start"
    }
  }
}

pub fn Scene.new(home: Planet, neighbors: [Planet], first_day: F64, days: F64) -> Scene {
  Scene {
    home: seen_from_above(home, home, first_day),
    neighbors: neighbors.map(neighbor => seen_from_above(neighbor, home, first_day)),
    first_day,
    days,
  }
}

fn seen_from_above(planet: Planet, home: Planet, first_day: F64) -> Body {
  orbit = Orbit(planet.elements).tilted(home.elements.node, -home.elements.tilt)
  Body { name: planet.name, color: planet.color, orbit: orbit.starting_on(first_day) }
}

pub fn Scene.bodies(self) -> List<Body> { [@home] + @neighbors }

// Returns this scene from `later` days after its first day. The orbits move on by just that much,
// so that a far-off first day loses no precision.
pub fn Scene.part(self, later: F64, days: F64) -> Scene {
  bodies = @bodies().map(body => Body { ..body, orbit: body.orbit.starting_on(later) })
  Scene { ..self, home: bodies[0], neighbors: bodies[1..], first_day: @first_day + later, days }
}

pub fn Scene.days_gone(self, tick: Tick) -> F64 { @days * F64(tick) / F64(last_tick) }

// Returns the day as the user counts it.
pub fn Scene.day(self, tick: Tick) -> F64 { @first_day + @days_gone(tick) }

pub fn Scene.motion(self, body: Body, tick: Tick) -> Motion { body.orbit.motion(@days_gone(tick)) }

// Returns the timing of something that's first seen at this tick. `has_happened` tells whether it
// has, given how home and the neighbor are moving.
pub fn Scene.timing(
  self,
  neighbor: Body,
  tick: Tick,
  has_happened: fn(Motion, Motion) -> Bool,
) -> Timing {
  midnight = @day(tick).floor() - @first_day
  is_before_midnight = tick > 0
    and @days_gone(tick - 1) < midnight <= @days_gone(tick)
    and has_happened(@home.orbit.motion(midnight), neighbor.orbit.motion(midnight))
  Timing { tick, is_before_midnight }
}

// Steps shrink as a planet nears the Sun, so that none skips over a comet's quick swing.
fn Scene.step_size(self, body: Body, tick: Tick) -> Int {
  claim if succeeds { min_step <= result <= last_tick }

  distance_in_sizes = @motion(body, tick).position.length() / body.orbit.size
  step_days = step_radians * body.orbit.period / tau * distance_in_sizes.pow(1.5)
  ticks = (step_days / @days * F64(last_tick)).to_int_clamped(0, last_tick)
  if ticks < min_step { fail SceneError.too_fast(body.name) }
  ticks
}

// Returns ticks from the first to the last, between which none of these bodies goes far.
pub fn Scene.steps(self, bodies: [Body]) -> List<Tick> {
  claim if succeeds { spans_the_days(result) }

  var ticks: List<Tick> = [0], tick: Tick = 0
  while tick < last_tick {
    invariant ticks.last() == tick and are_in_order(ticks)

    var step = last_tick - tick
    for body in bodies { step = min(step, @step_size(body, tick)) }

    tick += step
    ticks.push(tick)
  }

  ticks
}
