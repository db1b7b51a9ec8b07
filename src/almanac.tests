// A slow, plain model of where the planets are, for tests to judge the program by.
//
// It shares no code with the program, and takes the textbook's way where the program takes another:
// bisection, the true anomaly and spherical trigonometry. Keep it so.
import math { pi, tau }
import vectors { Vec3, vec3 }
import ./kepler { Elements }

// Both are in degrees.
pub data Bearing { longitude: F64, latitude: F64 }

// Returns the angle, from -180 to 180 degrees, by which `to` is east of `from`.
pub fn east_of(from: F64, to: F64) -> F64 { (to - from + 180.0).floor_mod(360.0) - 180.0 }

fn solve_kepler(mean: F64, shape: F64) -> F64 {
  var low = -pi, high = pi
  for _ in 0..55 {
    middle = (low + high) / 2.0
    if middle - shape * middle.sin() < mean { low = middle } else { high = middle }
  }

  low
}

// Returns the unit vector in an orbit's plane that's `angle` radians past its node.
fn past_node(orbit: Elements, angle: F64) -> Vec3<F64> {
  (node, tilt) = (orbit.node.to_radians(), orbit.tilt.to_radians())
  vec3(
    node.cos() * angle.cos() - node.sin() * angle.sin() * tilt.cos(),
    node.sin() * angle.cos() + node.cos() * angle.sin() * tilt.cos(),
    angle.sin() * tilt.sin(),
  )
}

// Returns how far a planet is from the Sun, and how many radians it is past its node.
fn polar(orbit: Elements, day: F64) -> (F64, F64) {
  mean = (orbit.start - orbit.perihelion).to_radians() + tau * day / orbit.period
  half = solve_kepler(mean - tau * (mean / tau).round(), orbit.shape) / 2.0
  true_anomaly =
    2.0 * ((1.0 + orbit.shape).sqrt() * half.sin()).atan2((1.0 - orbit.shape).sqrt() * half.cos())
  distance = orbit.size * (1.0 - orbit.shape * (2.0 * half).cos())
  (distance, true_anomaly + (orbit.perihelion - orbit.node).to_radians())
}

fn position(orbit: Elements, day: F64) -> Vec3<F64> {
  (distance, angle) = polar(orbit, day)
  past_node(orbit, angle).scale(distance)
}

// It has two parts of steady size: one across the line from the Sun, and one across the long axis.
fn velocity(orbit: Elements, day: F64) -> Vec3<F64> {
  speed = tau * orbit.size / orbit.period / (1.0 - orbit.shape * orbit.shape).sqrt()
  across_axis = past_node(orbit, (orbit.perihelion - orbit.node + 90.0).to_radians())
  (past_node(orbit, polar(orbit, day).1 + pi / 2.0) + across_axis.scale(orbit.shape)).scale(speed)
}

// Whether a planet goes eastward in home's sky, or none if that's lost in rounding.
pub fn goes_forward(home: Elements, planet: Elements, day: F64) -> Bool? {
  (here, going) = (position(home, day), velocity(home, day))
  (sight, change) = (position(planet, day) - here, velocity(planet, day) - going)
  swing = sight.cross(change).dot(here.cross(going).normalize_or_zero())
  rounding = 1e-13 * (here.length() * change.length() + going.length() * sight.length())
  if swing.abs() > rounding { swing > 0.0 } else { none }
}

// Returns where a planet is, with the home planet's orbit as the plane z = 0. Longitudes are
// counted so that home's node keeps its own.
pub fn from_above(home: Elements, planet: Elements, day: F64) -> Vec3<F64> {
  x_axis = past_node(home, -home.node.to_radians())
  y_axis = past_node(home, (90.0 - home.node).to_radians())
  at = position(planet, day)
  vec3(at.dot(x_axis), at.dot(y_axis), at.dot(x_axis.cross(y_axis)))
}

fn bearing(sight: Vec3<F64>) -> Bearing {
  Bearing {
    longitude: sight.y.atan2(sight.x).to_degrees(),
    latitude: (sight.z / sight.length()).asin().to_degrees(),
  }
}

pub fn in_sky(home: Elements, planet: Elements, day: F64) -> Bearing {
  bearing(from_above(home, planet, day) - from_above(home, home, day))
}

pub fn sun_in_sky(home: Elements, day: F64) -> Bearing {
  bearing(from_above(home, home, day).scale(-1.0))
}

const months = "Jan Feb Mar Apr May Jun Jul Aug Sep Oct Nov Dec"

fn year_length(year: Int) -> Int {
  if year % 4 == 0 and (year % 100 != 0 or year % 400 == 0) { 366 } else { 365 }
}

// Returns a day's date, where day 0 is 1 January 2027.
pub fn date(day: F64) -> Text {
  var year = 2027, left = day.floor().to_int() else panic("it's a day of the calendar")
  while left < 0 {
    year -= 1
    left += year_length(year)
  }

  while left >= year_length(year) {
    left -= year_length(year)
    year += 1
  }

  for month, length in [31, year_length(year) - 337, 31, 30, 31, 30, 31, 31, 30, 31, 30, 31] {
    if left < length { return "{left + 1} {months.words().list()[month]} {year}" }
    left -= length
  }

  panic("the months fill the year")
}
