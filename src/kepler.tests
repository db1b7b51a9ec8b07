type Percent = Int where 0 <= it <= 95
type Angle = Int where -360 <= it <= 360

fn is_near(a: Vector, b: Vector, tolerance: F64) -> Bool { (a - b).length() <= tolerance }

test "Kepler's equation gives the answers in Meeus's Astronomical Algorithms" {
  expect eccentric_anomaly(F64(5).to_radians(), 0.1).to_degrees().is_near(5.554589, 1e-6)
  expect eccentric_anomaly(F64(2).to_radians(), 0.99).to_degrees().is_near(32.361007, 1e-6)
}

test "Kepler's equation is solved for the narrowest ellipses too" {
  shape = each(0.0, 0.5, 0.999, 0.999999999, 0.9999999999999999)
  mean = each(0.0, 1e-300, 1e-12, 1e-3, 1.0, pi) * each(1.0, -1.0)
  anomaly = eccentric_anomaly(mean, shape)
  expect (anomaly - shape * anomaly.sin()).is_near(mean, 1e-13)
}

test "a planet is nearest at perihelion, and farthest half a period later" {
  orbit = Orbit(Elements {
    size: 2.0,
    shape: 0.5,
    tilt: 0.0,
    period: 100.0,
    perihelion: 90.0,
    start: 90.0,
  })

  expect is_near(orbit.motion(0.0).position, vec3(0.0, 1.0, 0.0), 1e-12)
  expect is_near(orbit.motion(50.0).position, vec3(0.0, -3.0, 0.0), 1e-12)
  expect is_near(orbit.starting_on(1e15 + 25.0).motion(25.0).position, vec3(0.0, -3.0, 0.0), 1e-12)
}

test "a tilted orbit rises at its node, and is highest a quarter of a lap later" {
  orbit =
    Orbit(Elements { size: 1.0, shape: 0.0, tilt: 30.0, period: 4.0, node: 90.0, start: 90.0 })

  expect is_near(orbit.motion(0.0).position, vec3(0.0, 1.0, 0.0), 1e-12)
  expect is_near(orbit.motion(1.0).position, vec3(-F64(0.75).sqrt(), 0.0, 0.5), 1e-12)
}

// Kepler's equation plays no part in Newton's law, so this checks it from outside.
test "a planet falls around the Sun as Newton says" (
  percent: Percent,
  tilt: Angle,
  node: Angle,
  perihelion: Angle,
  day: i16,
) {
  orbit = Orbit(Elements {
    size: 3.0,
    shape: F64(percent) / 100.0,
    tilt: F64(tilt),
    period: 700.0,
    node: F64(node),
    perihelion: F64(perihelion),
  })

  moment = 1e-3
  now = orbit.motion(F64(day))
  (earlier, later) = (orbit.motion(F64(day) - moment), orbit.motion(F64(day) + moment))
  velocity = (later.position - earlier.position).scale(0.5 / moment)
  acceleration = (later.velocity - earlier.velocity).scale(0.5 / moment)
  gravity = now.position.scale(-(tau / 700.0).powi(2) * 27.0 / now.position.length().powi(3))

  expect is_near(now.velocity, velocity, 1e-5 * velocity.length())
  expect is_near(acceleration, gravity, 1e-5 * gravity.length())
  expect is_near(now.acceleration, gravity, 1e-9 * gravity.length())
}
