import ./kepler { Elements }
import ./samples { AnyOrbit, circle, from_earth, pair }

test "a neighbor's stretches run from turn to turn, and cover the film" {
  film = Film(from_earth(["Mars"], 0.0, 200.0), 5)
  stretches = film.stretches(0)
  expect stretches.map(stretch => stretch.heading) == [:forward, :backward, :forward]
  expect stretches.map(stretch => film.scene.day(film.frames[stretch.first]).floor())
    == [0.0, 9.0, 90.0]
  expect stretches.map(stretch => film.scene.day(film.frames[stretch.last]).floor())
    == [9.0, 90.0, 200.0]
}

test "a close pass gets enough frames to follow it across the sky" {
  flyby = Elements { ..circle(1.001, 200.0), tilt: 180.0 }
  film = Film(pair(circle(1.0, 100.0), flyby, 100.0), 5)
  path = film.sky_paths[0]
  for i in 1..path.size {
    expect sky.drift(path[i - 1].longitude, path[i].longitude).abs() <= 2 * sky.degree
  }
}

test "planets that pass through each other between frames are refused" {
  crossing = Elements { ..circle(0.4, 4.0), tilt: -1.0 }
  expect Film(pair(crossing, circle(0.4, 4.0), 400.0), 5) fails SceneError.collision(
    "Home",
    "Other",
  )
}

test "in every step, a neighbor moves the way that its stretch says" (
  home: AnyOrbit,
  other: AnyOrbit,
) {
  film = Film(pair(home.elements(), other.elements(), 400.0), 5) catch SceneError.collision(_, _) {
    return
  }

  path = film.sky_paths[0]
  for stretch in film.stretches(0) {
    for i in stretch.first..stretch.last {
      // A turn is somewhere inside a step of one tick, and so is a jump over the pole.
      if film.frames[i + 1] - film.frames[i] == 1 { continue }
      step = sky.drift(path[i].longitude, path[i + 1].longitude)
      expect if stretch.heading == :forward { step >= -1 } else { step <= 1 }
    }
  }
}
