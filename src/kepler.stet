// Where a planet is on its ellipse at a given time. The Sun is at the origin.
import math { pi, tau }
import vectors { Vec3, vec3 }

pub type Vector = Vec3<F64>

// A size or a length of time. The range only keeps products of a few of them finite and nonzero.
pub type Magnitude = F64 where 1e-30 <= it <= 1e30, "must be from 1e-30 to 1e30"
pub type Eccentricity = F64 where 0.0 <= it < 1.0, "must be at least 0 and less than 1"
pub type Degrees = F64 where -360.0 <= it <= 360.0, "must be from -360 to 360 degrees"

// An orbit as an almanac gives it.
pub data Elements {
  size: Magnitude,  // half of the ellipse's long axis
  shape: Eccentricity,
  tilt: Degrees,
  period: Magnitude,          // in days
  node: Degrees = 0.0,        // the longitude at which the planet rises through the reference plane
  perihelion: Degrees = 0.0,  // the longitude at which it's nearest to the Sun
  start: Degrees = 0.0,       // its mean longitude on day 0
}

pub type Orbit {
  pub readonly size: Magnitude,
  pub readonly shape: Eccentricity,
  pub readonly period: Magnitude,
  laps_on_day_0: F64,  // counted from perihelion
  long_axis: Vector,   // the unit vector toward perihelion
  short_axis: Vector,  // the unit vector along which the planet moves there
}

pub data Motion { position: Vector, velocity: Vector, acceleration: Vector }

// A generous bound on the relative error in a planet's position or velocity.
pub const rounding = 1e-12

// Solves Kepler's equation, mean = E - shape * sin(E), for the eccentric anomaly E.
fn eccentric_anomaly(mean: F64, shape: Eccentricity) -> F64 {
  require mean.abs() <= pi
  tested claim (result - shape * result.sin() - mean).abs() <= 1e-13

  // The equation is convex from 0 to pi. So from this start, which is above the root, Newton's
  // method falls toward the root without overshooting, however narrow the ellipse is.
  var anomaly = min(mean.abs() + shape, pi)
  loop {
    correction = (anomaly - shape * anomaly.sin() - mean.abs()) / (1.0 - shape * anomaly.cos())
    anomaly -= correction
    if correction <= 1e-14 { return anomaly.copysign(mean) }
  }
}

fn toward_longitude(longitude: F64) -> Vector {
  vec3(longitude.to_radians().cos(), longitude.to_radians().sin(), 0.0)
}

// Turns `vector` counterclockwise about a unit axis, by Rodrigues' formula.
fn rotate(vector: Vector, axis: Vector, degrees: F64) -> Vector {
  (cos, sin) = (degrees.to_radians().cos(), degrees.to_radians().sin())
  vector.scale(cos) + axis.cross(vector).scale(sin) + axis.scale(axis.dot(vector) * (1.0 - cos))
}

pub fn Orbit.new(elements: Elements) -> Orbit {
  flat = Orbit {
    size: elements.size,
    shape: elements.shape,
    period: elements.period,
    laps_on_day_0: (elements.start - elements.perihelion) / 360.0,
    long_axis: toward_longitude(elements.perihelion),
    short_axis: toward_longitude(elements.perihelion + 90.0),
  }

  flat.tilted(elements.node, elements.tilt)
}

// Returns this orbit, tilted about the line from the Sun toward the longitude `node`.
pub fn Orbit.tilted(self, node: F64, tilt: F64) -> Orbit {
  hinge = toward_longitude(node)
  Orbit {
    ..self,
    long_axis: rotate(@long_axis, hinge, tilt),
    short_axis: rotate(@short_axis, hinge, tilt),
  }
}

// Whole laps are dropped before dividing, so that a far-off day loses no precision.
fn Orbit.laps(self, day: F64) -> F64 { @laps_on_day_0 + day.floor_mod(@period) / @period }

// Returns this orbit, with its days counted from `day`.
pub fn Orbit.starting_on(self, day: F64) -> Orbit { Orbit { ..self, laps_on_day_0: @laps(day) } }

fn Orbit.half_width(self) -> F64 { @size * (1.0 - @shape * @shape).sqrt() }

// Returns the point of the ellipse at an eccentric anomaly, in radians.
pub fn Orbit.point(self, anomaly: F64) -> Vector {
  @long_axis.scale(@size * (anomaly.cos() - @shape))
    + @short_axis.scale(@half_width() * anomaly.sin())
}

pub fn Orbit.motion(self, day: F64) -> Motion {
  laps = @laps(day)
  anomaly = eccentric_anomaly((laps - laps.round()) * tau, @shape)
  mean_rate = tau / @period
  distance_in_sizes = 1.0 - @shape * anomaly.cos()
  position = @point(anomaly)
  tangent =
    @short_axis.scale(@half_width() * anomaly.cos()) - @long_axis.scale(@size * anomaly.sin())

  Motion {
    position,
    velocity: tangent.scale(mean_rate / distance_in_sizes),
    acceleration: position.scale(-mean_rate * mean_rate / distance_in_sizes.powi(3)),
  }
}
