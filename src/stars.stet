// An invented star field.
import random
import ./chart { Chart }
import ./sky { Direction, degree, half_circle }

const star_count = 60_000

// A close-up has at least as many stars as a grid of this size has cells.
const columns = 8
const rows = 5

// `stars` are listed from the brightest to the faintest.
pub data StarField { seed: Int, stars: List<Direction> }

// Scatters stars evenly over the whole sky.
pub fn scatter(seed: Int) -> StarField {
  var rng = random.new(seed)
  stars = List.filled_by(star_count, _ => Direction {
    longitude: sky.wrapped(rng.below(2 * half_circle)),
    latitude: (2.0 * rng.float() - 1.0).asin().to_degrees(),
  })

  StarField { seed, stars }
}

// Returns a share of the way across some cells that's in this one, and clear of its sides.
fn within(cell: Int, cells: Int, edit rng: random.Rng) -> F64 {
  (F64(cell) + 0.05 + 0.9 * rng.float()) / F64(cells)
}

// Returns the stars, followed by enough fainter ones for a chart of a small patch of sky. Each of
// those has a cell of its own, so that they can't bunch up.
pub fn StarField.enough_for(self, chart: Chart) -> List<Direction> {
  var missing = columns * rows
  for star in @stars {
    if chart.area.contains(chart.place(star)) { missing -= 1 }
    if missing == 0 { return @stars }
  }

  // One pattern for every patch would seem to be stuck to the screen.
  var rng = random.stream(@seed, chart.middle.longitude)
  cells = rng.sample(List.filled_by(columns * rows, cell => cell), missing)
  (south, north) = chart.latitudes()
  @stars + cells.map(cell => {
    east = (within(cell % columns, columns, edit rng) - 0.5) * chart.width * F64(degree)
    offset = east.to_int() else panic("a chart is at most a circle wide")
    latitude = south + within(cell / columns, rows, edit rng) * (north - south)
    Direction { longitude: sky.wrapped(chart.middle.longitude + offset), latitude }
  })
}

test "a seed always gives the same stars, and another gives others" {
  expect scatter(7).stars == scatter(7).stars and scatter(7).stars != scatter(8).stars
}

test "stars don't bunch up at the poles" {
  // Half of a sphere is within 30 degrees of its equator.
  expect 29_000 < scatter(1).stars.count(star => star.latitude.abs() < 30.0) < 31_000
}
