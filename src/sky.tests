import vectors { vec3 }
import ./samples { circle, from_earth, pair }

// Returns each leg's first frame and its offsets, for a map from 0 to 360. Angles are in degrees.
fn legs_of(path: [Int]) -> Text {
  legs(path.map(angle => wrapped(angle * degree)), half_circle)
    .map(leg => "{leg.first}: {leg.offsets.map(offset => offset / degree)}")
    .join("; ")
}

test legs_of {
  [10]             => "0: [-170]"
  [170, 190, 180]  => "0: [-10, 10, 0]"
  [350, 358, 3, 9] => "0: [170, 178, 183]; 1: [-182, -177, -171]"
  [3, 358]         => "0: [-177, -182]; 0: [183, 178]"
  [359, 0, 359]    => "0: [179, 180]; 0: [-181, -180, -181]; 1: [180, 179]"
}

test "a direction has a longitude from 0 to 360 degrees" {
  expect Direction.of(vec3(0.0, -2.0, 2.0)) == Direction { longitude: 270 * degree, latitude: 45.0 }
  expect Direction.of(vec3(1.0, -1e-12, 0.0)).longitude == 0
}

test "at its opposition of 19 February 2027, Mars is where almanacs put it" {
  scene = from_earth(["Mars"], 0.0, 49.66)
  mars = direction(scene, scene.neighbors[0], last_tick)
  expect to_degrees(mars.longitude).is_near(150.4, 0.2) and mars.latitude.is_near(4.46, 0.05)
  expect to_degrees(sun_direction(scene, last_tick).longitude).is_near(330.4, 0.2)
}

test "a neighbor in the home planet's own place has no direction" {
  scene = pair(circle(1.0, 30.0), circle(1.0, 30.0), none)
  expect direction(scene, scene.neighbors[0], 0) fails SceneError.collision("Home", "Other")
}
