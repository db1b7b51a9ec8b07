import ./kepler { Elements }
import ./samples { AnyOrbit, circle, pair }
import ./scene { SceneError }

test "a loop that straddles the map's edge is whole in its close-up" {
  film = Film(pair(circle(1.0, -160.0), circle(4.0, -20.0), 320.0), 5)
  loops = plan(film, none)
  expect loops.size == 1 and loops[0].reversals == film.reversals
  expect sky.drift(0, loops[0].chart.middle.longitude).abs() < 10
  expect loops[0].spells.first()?.first == 0
}

test "each reversal is in view in exactly one close-up" (home: AnyOrbit, other: AnyOrbit) {
  film = Film(pair(home.elements(), other.elements(), 400.0), 5) catch SceneError.collision(_, _) {
    return
  }

  loops = plan(film, none)
  expect loops.flat_map(close_up => copy close_up.reversals) == film.reversals
  for close_up in loops {
    for reversal in close_up.reversals {
      expect area.contains(
        close_up.chart.place(film.sky_paths[0][film.frame_at(reversal.timing.tick)])
      )
    }
  }
}

test "a neighbor that orbits the wrong way has its forward loops enlarged" {
  (tilt, looping) = each((0.0, Heading.backward), (180.0, Heading.forward))
  loops =
    plan(Film(pair(circle(1.0, 0.0), Elements { ..circle(4.0, 90.0), tilt }, 3000.0), 5), none)
  expect loops.size > 5 and loops.all(close_up => close_up.subject.heading == looping)
}
