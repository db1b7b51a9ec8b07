import ./almanac { east_of }
import ./kepler { Elements }
import ./planets
import ./samples { AnyOrbit, circle, contrary, looping, pair, solar_system }
import ./staging { Choices, stage }

fn loop_from_earth(name: Str, first_day: F64) -> Scene {
  stage(planets.parse(solar_system), Choices { home: "Earth", first_day, looping: name })
}

fn loop_in(film: Film) -> Loop { chosen(film) else panic("it has a loop") }

fn expect_middle_third(film: Film) {
  it = loop_in(film)
  expect (it.first - last_tick / 3).abs() < 10 and (it.last - 2 * last_tick / 3).abs() < 10
}

test "the film runs for a loop's length before it and after it, even before --from" {
  scene = loop_from_earth("mars", each(-600.0, 0.0, 9.53))
  expect scene.neighbors.map(body => body.name).join(" ") == "Mars"
  expect scene.day(0).is_near(9.53 - 80.98, 0.01)
  expect scene.day(last_tick).is_near(90.51 + 80.98, 0.01)
  expect_middle_third(Film(scene, 5))
}

test "a loop that's under way is skipped" {
  expect loop_from_earth("Mars", each(9.54, 50.0, 90.5)).day(last_tick / 3).is_near(775.0, 1.0)
}

test "a loop has to end within eight orbits of the faster planet" {
  (home, slow) = (circle(1.0, 0.0), circle(1.05, 270.0))
  scene = pair(home, slow, 6000.0)
  ends = scene.day(reversals.find_courses(scene)[0].turns[1].tick)
  expect looping(home, slow, ends - 8.0 * 360.0 + 0.01) succeeds
  expect looping(home, slow, ends - 8.0 * 360.0 - 0.01) fails NoLoop {
    neighbor: "Other",
    home: "Home",
  }
}

test "a loop that's only a few of the search's ticks long gets its own days" {
  // At opposition, on day 100, the neighbor is only just slower than home.
  period = each(720.001, 720.000_000_1)
  neighbor = Elements { ..circle(2.0, -36_000.0 / period), period }
  film = Film(looping(circle(1.0, -100.0), neighbor, 0.0), 5)
  expect film.scene.days < 1.0 and film.scene.day(last_tick / 2).is_near(100.0, 0.001)
  expect (loop_in(film).first - last_tick / 3).abs() < 1000
}

test "a comet that's too fast to follow for eight orbits still gets its loop" {
  comet = Elements { ..circle(10.0, 0.0), shape: 0.9995, tilt: 20.0 }
  home = circle(1.0, 5.0)
  expect reversals.find_courses(pair(home, comet, 2880.0)) fails SceneError.too_fast("Other")
  film = Film(looping(home, comet, -1.0), 5)
  expect_middle_third(film)
}

test "a far-off first day loses none of the loop" {
  expect_middle_third(Film(loop_from_earth("Mars", each(1e15, -1e30)), 5))
}

test "a neighbor that orbits the wrong way has other loops in the film, and covers over 180°" {
  film = Film(looping(circle(1.0, 0.0), contrary(), 0.0), 5)
  expect film.reversals.size > 2 and loop_in(film).degrees > 180.0
  expect_middle_third(film)
}

test "the loop is the first whole one, and as wide as the almanac says, whatever the orbits" (
  home: AnyOrbit,
  other: AnyOrbit,
) {
  (here, there) = (home.elements(), other.elements())
  whole = pair(here, there, 8.0 * min(here.period, there.period))
  turns = reversals.find_courses(whole)[0].turns
  i = turns.find_where(turn => turn.heading == :backward) else turns.size
  if i + 1 >= turns.size {
    expect looping(here, there, 0.0) fails NoLoop { neighbor: "Other", home: "Home" }
    return
  }

  // The command refuses planets that run into each other.
  film = Film(looping(here, there, 0.0), 5) catch SceneError.collision(_, _) { return }
  (it, scene) = (loop_in(film), film.scene)
  expect_middle_third(film)
  expect scene.day(it.first).is_near(whole.day(turns[i].tick), 0.003)
  expect scene.day(it.last).is_near(whole.day(turns[i + 1].tick), 0.003)

  ticks = film.frames.filter(tick => it.first <= tick <= it.last)
  seen = ticks.map(tick => almanac.in_sky(here, there, scene.day(tick)).longitude)
  var covered = 0.0
  for n in 1..seen.size { covered += east_of(seen[n - 1], seen[n]).abs() }
  expect it.degrees.is_near(covered, 0.01)
}
