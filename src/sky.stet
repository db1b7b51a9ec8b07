// Directions in the home planet's sky, and how a path through them crosses a map's edge.
import vectors { Vec3 }
import ./instants { Tick, last_tick }
import ./kepler { Vector }
import ./scene { Body, Scene, SceneError }

// Longitudes are whole millionths of a degree, so that arithmetic around the circle is exact.
pub const degree = 1_000_000
pub const half_circle = 180 * degree
const full_circle = 360 * degree

pub type Longitude = Int where 0 <= it < full_circle

// The latitude is in degrees north of the home planet's orbit.
pub data Direction { longitude: Longitude, latitude: F64 }

pub fn wrapped(angle: Int) -> Longitude { angle.floor_mod(full_circle) }

pub fn to_degrees(angle: Int) -> F64 { F64(angle) / F64(degree) }

pub fn Direction.of(sight: Vector) -> Direction {
  angle = (sight.y.atan2(sight.x).to_degrees() * F64(degree)).round().to_int()
    else panic("a sight line is finite")
  Direction { longitude: wrapped(angle), latitude: sight.z.atan2(sight.xy().length()).to_degrees() }
}

pub fn sun_direction(scene: Scene, tick: Tick) -> Direction {
  Direction.of(Vec3.zero() - scene.motion(scene.home, tick).position)
}

pub fn direction(scene: Scene, neighbor: Body, tick: Tick) -> Direction {
  (home, other) = (scene.motion(scene.home, tick), scene.motion(neighbor, tick))
  sight = other.position - home.position

  // A sight line has no direction to show if it could flip within a tick, or be all rounding.
  one_tick = (other.velocity - home.velocity).length() * scene.days / F64(last_tick)
  if sight.length() <= one_tick + 1e-12 * home.position.length() {
    fail SceneError.collision(scene.home.name, neighbor.name)
  }

  Direction.of(sight)
}

// Returns how far east `to` is from `from`, by the shorter way around.
pub fn drift(from: Longitude, to: Longitude) -> Int {
  claim -half_circle <= result < half_circle
  claim (from + result).floor_mod(full_circle) == to

  wrapped(to - from + half_circle) - half_circle
}

// A step east is seen as that step east, and a step west as that step west, wherever it starts.
pub proof fn edge_changes_no_step(from: Longitude, step: Int) {
  require -half_circle < step < half_circle
  claim drift(from, wrapped(from + step)) == step
}

// One unbroken stroke of a path on a map. `offsets` says how far east of the map's middle the path
// is, in the frames from `first` on.
pub data Leg { first: Size, offsets: List<Int> }

// The leg is over the path's own longitudes, and takes the path's own steps, so it never jumps.
spec fn follows(leg: Leg, path: [Longitude], middle: Longitude) -> Bool {
  leg.offsets.size > 0
    and leg.first + leg.offsets.size <= path.size
    and every i, offset in leg.offsets {
      (middle + offset).floor_mod(full_circle) == path[leg.first + i]
        and (i == 0
          or offset - leg.offsets[i - 1] == drift(path[leg.first + i - 1], path[leg.first + i]))
    }
}

spec fn is_on_map(leg: Leg, frame: Int) -> Bool {
  leg.first <= frame < leg.first + leg.offsets.size
    and -half_circle <= leg.offsets[frame - leg.first] < half_circle
}

spec fn has_step_to(leg: Leg, frame: Int) -> Bool {
  leg.first < frame < leg.first + leg.offsets.size
}

// Cuts a path where it crosses the edge of a map that's centered on `middle`. The step that crosses
// is in two legs: one runs off the map, while the other comes on from the far side.
pub fn legs(path: [Longitude], middle: Longitude) -> List<Leg> {
  require not path.is_empty()
  claim every leg in result { follows(leg, path, middle) }
  claim every frame in 0..path.size {
    any leg in result { is_on_map(leg, frame) }
  }

  // No step is left out, so a trail has no gaps.
  claim every frame in 1..path.size {
    any leg in result { has_step_to(leg, frame) }
  }

  var finished = List<Leg>(), leg = Leg { first: 0, offsets: [drift(middle, path[0])] }
  for frame in 1..path.size {
    invariant follows(leg, path, middle) and leg.first + leg.offsets.size == frame
    invariant leg.offsets[leg.offsets.size - 1] == drift(middle, path[frame - 1])

    step = drift(path[frame - 1], path[frame])
    reached = drift(middle, path[frame - 1]) + step
    on_map = drift(middle, path[frame])
    leg.offsets.push(reached)
    if reached != on_map {
      finished.push(leg)
      leg = Leg { first: frame - 1, offsets: [on_map - step, on_map] }
    }
  }

  finished.push(leg)
  finished
}
