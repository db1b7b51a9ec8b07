import ./almanac { east_of }
import ./instants { last_tick }
import ./kepler { Elements }
import ./samples { AnyOrbit, circle, pair }
import ./scene { SceneError }
import ./wording

fn all_in(scene: Scene) -> List<Pass> { find(scene, 0, 0, last_tick) }

fn told(scene: Scene) -> List<Text> {
  all_in(scene).map(pass => {
    "{if pass.is_by_home { "home" } else { "other" }} {wording.rounded(scene.day(pass.timing.tick), 2)}"
  })
}

test "the planet that pulls ahead counterclockwise passes, but not from across the Sun" {
  home = circle(1.0, 0.0)
  expect told(pair(home, circle(4.0, 87.5), 600.0)) == ["home 100", "home 511.43"]
  expect told(pair(home, circle(0.25, -70.0), 100.0)) == ["other 10", "other 61.43"]

  // This one is faster, but it goes clockwise.
  expect told(pair(home, Elements { ..circle(0.25, -90.0), tilt: 180.0 }, 45.0)) == ["home 10"]
}

test "planets that stay level, or a neighbor over the Sun's pole, make no pass" {
  expect told(pair(circle(1.0, 0.0), Elements { ..circle(2.0, 0.0), period: 360.0 }, 900.0)) == []

  // It's over the pole on day 10, while home is far from the line of its orbit.
  polar = Elements { ..circle(4.0, each(88.75, 268.75)), tilt: 90.0 }
  expect told(pair(circle(1.0, each(40.0, 220.0)), polar, each(20.0, 21.0))) == []
}

test "two passes within one step are both found" {
  // The neighbor's lead is greatest about day 86, and only just above nothing.
  other = Elements { ..circle(2.0, -5.7311), period: 360.0, shape: 0.05 }
  scene = pair(circle(1.0, 0.0), other, 200.0)
  found = all_in(scene)
  expect found.map(pass => pass.is_by_home) == [false, true]
  expect not scene.steps(scene.bodies())
    .any(tick => found[0].timing.tick <= tick <= found[1].timing.tick)
}

test "a pass at either end of the ticks that are asked for counts" {
  scene = pair(circle(1.0, 0.0), circle(4.0, 87.5), 200.0)
  tick = all_in(scene)[0].timing.tick
  counts = [(0, tick - 1), (0, tick), (tick, last_tick), (tick + 1, last_tick)].map(ends => {
    find(scene, 0, ends.0, ends.1).size
  })

  expect counts == [0, 1, 1, 0]
}

// Returns how many degrees the neighbor is ahead of home.
fn lead(home: Elements, other: Elements, day: F64) -> F64 {
  (a, b) = (almanac.from_above(home, home, day), almanac.from_above(home, other, day))
  east_of(a.y.atan2(a.x).to_degrees(), b.y.atan2(b.x).to_degrees())
}

test "the passes agree with watching from the Sun day by day" (home: AnyOrbit, other: AnyOrbit) {
  (here, there) = (home.elements(), other.elements())
  scene = pair(here, there, 500.0)
  found = all_in(scene) catch SceneError.collision(_, _) { return }
  for pass in found {
    day = scene.day(pass.timing.tick)
    (before, after) = (lead(here, there, day - 1e-3), lead(here, there, day + 1e-3))
    expect (before > 0.0) == pass.is_by_home and (after < 0.0) == pass.is_by_home
    expect (before - after).abs() < 90.0
  }

  leads = List.filled_by(501, day => lead(here, there, F64(day)))
  for day in 0..500 {
    (before, after) = (leads[day], leads[day + 1])

    // A larger jump may have gone around either way.
    if min(before.abs(), after.abs()) < 1e-6 or (before - after).abs() > 60.0 { continue }
    count = found.count(pass => F64(day) < scene.day(pass.timing.tick) <= F64(day + 1))
    expect (count % 2 == 1) == (before * after < 0.0)
  }
}
