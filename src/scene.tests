import ./almanac
import ./kepler { Elements }
import ./samples { AnyOrbit, circle, pair, table_of }

test "home goes counterclockwise in a flat orbit, and distances are kept" (
  home: AnyOrbit,
  other: AnyOrbit,
  tick: Tick,
) {
  scene = pair(home.elements(), other.elements(), 1000.0)
  motion = scene.motion(scene.home, tick)
  expect motion.position.z.abs() < 1e-12
  expect motion.position.cross(motion.velocity).z > 0.0

  day = scene.day(tick)
  apart = Orbit(other.elements()).motion(day).position - Orbit(home.elements()).motion(day).position
  seen = scene.motion(scene.neighbors[0], tick).position - motion.position
  expect seen.length().is_near(apart.length(), 1e-9)
}

test "every planet is where the textbook puts it, whatever the first day" (
  home: AnyOrbit,
  other: AnyOrbit,
  first_day: i16,
  tick: Tick,
) {
  table = table_of([home.elements(), other.elements()])
  scene = Scene(table[0], table[1..], F64(first_day), 1000.0)
  day = F64(first_day) + F64(tick) / 10_000.0
  expect scene.day(tick).is_near(day, 1e-9)
  for i, body in scene.bodies() {
    expected = almanac.from_above(home.elements(), table[i].elements, day)
    expect (scene.motion(body, tick).position - expected).length() < 1e-9
  }
}

test "no step takes a planet more than 3.5 degrees around the Sun" (orbit: AnyOrbit) {
  scene = pair(circle(1.0, 0.0), orbit.elements(), 400.0)
  ticks = scene.steps(scene.bodies())
  expect ticks.first() == 0 and ticks.last() == last_tick
  for body in scene.bodies() {
    directions = ticks.map(tick => scene.motion(body, tick).position.normalize_or_zero())
    for i in 1..ticks.size {
      expect ticks[i - 1] < ticks[i]
      expect directions[i - 1].dot(directions[i]) > F64(3.5).to_radians().cos()
    }
  }
}

test "a planet that's too fast for the ticks is refused, and not skipped over" {
  scene = pair(circle(1.0, 0.0), Elements { ..circle(2.0, 0.0), period: 0.001 }, 1000.0)
  expect scene.steps(scene.bodies()) fails SceneError.too_fast("Other")
}

test "too fast is about a quarter of a degree in a tick" {
  degrees = each(0.2, 0.3)
  scene = pair(circle(1.0, 0.0), circle(2.0, 0.0), degrees * F64(last_tick))
  if degrees < 0.25 {
    expect scene.step_size(scene.home, 0) succeeds
  } else {
    expect scene.step_size(scene.home, 0) fails SceneError.too_fast("Home")
  }
}
