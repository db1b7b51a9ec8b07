import math { pi, tau }
import time
import ./film { Film }
import ./instants { last_tick }
import ./kepler { Elements }
import ./samples { AnyOrbit, circle, from_earth, on_tick, pair }
import ./scene { SceneError }

fn turns_of(scene: Scene) -> List<Turn> { find_courses(scene)[0].turns }

fn day_of(date: Str) -> F64 {
  day_0 = time.Date.read("2027-01-01") else panic("that's a date")
  F64(time.days_between(day_0, time.Date.read(date) else panic("that's a date")))
}

test "reversals fall on the dates that almanacs give" {
  (name, backward, forward) = each(
    ("Mercury", "2024-04-01", "2024-04-25"),
    ("Venus", "2025-03-02", "2025-04-13"),
    ("Mars", "2020-09-09", "2020-11-14"),
    ("Mars", "2024-12-06", "2025-02-24"),
    ("Jupiter", "2024-10-09", "2025-02-04"),
    ("Saturn", "2024-06-29", "2024-11-15"),
  )

  scene = from_earth([name], day_of(backward) - 30.0, day_of(forward) - day_of(backward) + 60.0)
  turns = turns_of(scene)
  expect turns.map(turn => turn.heading) == [:backward, :forward]
  expect scene.day(turns[0].tick).is_near(day_of(backward) + 0.5, 1.0)
  expect scene.day(turns[1].tick).is_near(day_of(forward) + 0.5, 1.0)
}

// Between circles, the stations are where cos(angle at the Sun) = (a + sqrt(a)) / (1 + a^1.5). The
// planets pass at `longitude`, which puts some of the loops across the map's edge.
test "round orbits reverse where the textbook formula says, wherever in the sky that is" {
  (size, longitude) = (each(0.4, 0.9, 1.5, 5.0), each(0.0, 2.0, 90.0, 180.0, 358.0))
  passing = pair(circle(1.0, longitude), circle(size, longitude), none)
  lapping_rate = (tau / 360.0 * (1.0 - size.pow(-1.5))).abs()
  half_loop = ((size + size.sqrt()) / (1.0 + size.pow(1.5))).acos() / lapping_rate

  course = find_courses(passing)[0]
  expect course.first_heading == :backward
  expect passing.day(course.turns[0].tick).is_near(half_loop, 1e-3)
  expect passing.day(course.turns[1].tick).is_near(tau / lapping_rate - half_loop, 1e-3)
}

test "a neighbor that circles the sky again and again never reverses" {
  expect turns_of(pair(circle(1.0, 0.0), circle(1.0, 60.0), 3600.0)).is_empty()
}

test "rounding doesn't make a neighbor that stands still reverse" {
  // These keep opposite each other across the x axis, so the sight line stays parallel to y.
  mirrored = Elements { ..circle(1.0, 10.0), tilt: 180.0 }
  expect turns_of(pair(circle(1.0, 10.0), mirrored, 1000.0)).is_empty()
}

test "a loop that's much shorter than a step is found" {
  // At opposition, on day 100, the neighbor is only just slower than home.
  period = 720.001
  neighbor = Elements { ..circle(2.0, -36_000.0 / period), period }
  scene = pair(circle(1.0, -100.0), neighbor, 200.0)
  days = turns_of(scene).map(turn => scene.day(turn.tick))
  expect days.size == 2
  expect 99.8 < days[0] < 100.0 < days[1] < 100.2
}

test "a neighbor on almost the same orbit turns when its longitude does" {
  home = Elements { ..circle(0.4, 0.0), shape: 0.01, perihelion: 172.0 }
  scene = pair(home, Elements { ..home, perihelion: 173.0 }, 100.0)
  tick = turns_of(scene)[0].tick
  [before, at, after] = [tick - 500, tick, tick + 500].map(t => {
    sight = scene.motion(scene.neighbors[0], t).position - scene.motion(scene.home, t).position
    sight.y.atan2(sight.x)
  }) else panic("there are three")

  expect (at - before) * (after - at) < 0.0
}

// This watches the neighbor's longitude, as an observer would, and uses no velocities.
test "the course agrees with watching the sky night by night" (home: AnyOrbit, other: AnyOrbit) {
  scene = pair(home.elements(), other.elements(), 500.0)

  // The command refuses planets that run into each other.
  film = Film(scene, 5) catch SceneError.collision(_, _) { return }
  course = film.courses[0]
  night = last_tick / 500
  longitudes = List.filled_by(501, i => {
    sight = scene.motion(scene.neighbors[0], i * night).position
      - scene.motion(scene.home, i * night).position
    sight.y.atan2(sight.x)
  })

  for i in 0..500 {
    drift = (longitudes[i + 1] - longitudes[i] + pi).floor_mod(tau) - pi
    has_turn = course.turns.any(turn => i * night < turn.tick <= (i + 1) * night)

    // A planet that passes straight overhead jumps by half a circle.
    if has_turn or not 1e-9 < drift.abs() < 3.0 { continue }
    heading =
      course.turns.last_where(turn => turn.tick <= i * night)?.heading else course.first_heading
    expect (heading == :forward) == (drift > 0.0)
  }
}

test "turns are numbered in order of time, and ties in order of neighbor" {
  (early, late) = (Turn { tick: 5, heading: :backward }, Turn { tick: 9, heading: :forward })
  courses = [
    Course { first_heading: :backward, turns: [late] },
    Course { first_heading: :forward, turns: [early, late] },
  ]

  expect numbered(from_earth(["Venus", "Mars"], 0.0, 1.0), courses) == [
    Reversal { number: 1, neighbor: 1, timing: on_tick(5), heading: :backward },
    Reversal { number: 2, neighbor: 0, timing: on_tick(9), heading: :forward },
    Reversal { number: 3, neighbor: 1, timing: on_tick(9), heading: :forward },
  ]
}
