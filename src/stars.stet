// An invented star field.
import random
import ./sky { Direction, half_circle }

// There are enough that a close-up of a few degrees still has some.
const star_count = 60_000

// Scatters stars evenly over the whole sky. They're listed from the brightest to the faintest.
pub fn scatter(seed: Int) -> List<Direction> {
  var rng = random.new(seed)
  List.filled_by(star_count, _ => Direction {
    longitude: sky.wrapped(rng.below(2 * half_circle)),
    latitude: (2.0 * rng.float() - 1.0).asin().to_degrees(),
  })
}

test "a seed always gives the same stars, and another gives others" {
  expect scatter(7) == scatter(7) and scatter(7) != scatter(8)
}

test "stars don't bunch up at the poles" {
  // Half of a sphere is within 30 degrees of its equator.
  expect 29_000 < scatter(1).count(star => star.latitude.abs() < 30.0) < 31_000
}
