// Finds the instants at which home and a neighbor lie in the same direction from the Sun.
import ./instants { Tick, Timing }
import ./kepler { Vector }
import ./reversals { Heading, Turn, rounding }
import ./scene { Body, Scene }
import ./sky { Direction }

// Either home or the neighbor pulls ahead. `direction` is where the neighbor is in home's sky.
pub data Pass { timing: Timing, is_by_home: Bool, direction: Direction }

// Returns which way around the Sun the neighbor is from home, or none while they're in line with
// it.
fn side_of(home: Vector, other: Vector) -> Heading? {
  (lead, threshold) = (home.cross(other).z, rounding * home.length() * other.length())
  if lead > threshold { :forward } else if lead < -threshold { :backward } else { none }
}

fn side_at(scene: Scene, neighbor: Body, tick: Tick) -> Heading? {
  side_of(scene.motion(scene.home, tick).position, scene.motion(neighbor, tick).position)
}

// Whether the lead in `side_of` is growing.
fn is_lead_rising(scene: Scene, neighbor: Body, tick: Tick) -> Bool {
  (home, other) = (scene.motion(scene.home, tick), scene.motion(neighbor, tick))
  (home.velocity.cross(other.position) + home.position.cross(other.velocity)).z > 0.0
}

// Returns each tick at which the neighbor changes sides, and its new side.
fn crossings(scene: Scene, neighbor: Body) -> List<Turn> {
  claim if succeeds {
    every i in 1..result.size { result[i - 1].tick < result[i].tick }
  }

  claim if succeeds {
    every it in result {
      it.tick > 0
        and side_at(scene, neighbor, it.tick) == it.heading
        and side_at(scene, neighbor, it.tick - 1) != it.heading
    }
  }

  steps = scene.steps([scene.home, neighbor])
  samples = reversals.with_extremes(steps, tick => is_lead_rising(scene, neighbor, tick))
  reversals.trace_course(samples, tick => side_at(scene, neighbor, tick)).turns
}

fn are_on_one_side(scene: Scene, neighbor: Body, tick: Tick) -> Bool {
  (home, other) = (scene.motion(scene.home, tick).position, scene.motion(neighbor, tick).position)
  home.dot(other) > rounding * home.length() * other.length()
}

// A neighbor also changes sides when it's across the Sun from home, or goes over the Sun's pole.
fn is_pass(scene: Scene, neighbor: Body, tick: Tick) -> Bool {
  tick > 0 and are_on_one_side(scene, neighbor, tick - 1) and are_on_one_side(scene, neighbor, tick)
}

// Returns the passes from one tick to another, both included.
pub fn find(scene: Scene, neighbor: Body, first: Tick, last: Tick) -> List<Pass> {
  // None is there twice.
  claim if succeeds {
    every i in 1..result.size { result[i - 1].timing.tick < result[i].timing.tick }
  }

  // At each, the planet that passes has just got ahead, on the same side of the Sun.
  claim if succeeds {
    every pass in result {
      first <= pass.timing.tick <= last
        and is_pass(scene, neighbor, pass.timing.tick)
        and side_at(scene, neighbor, pass.timing.tick) is some(side)
        and side_at(scene, neighbor, pass.timing.tick - 1) != side
        and pass.is_by_home == (side == :backward)
    }
  }

  // Every change of sides that was found is there, if it's a pass in those ticks.
  claim if succeeds {
    every it in crossings(scene, neighbor) {
      if first <= it.tick <= last and is_pass(scene, neighbor, it.tick) {
        any pass in result { pass.timing.tick == it.tick }
      }
    }
  }

  changes = crossings(scene, neighbor)
  var found = List<Pass>()
  for done, it in changes {
    // They stay in order, since each comes from a later change of sides than the last.
    invariant every i in 1..found.size { found[i - 1].timing.tick < found[i].timing.tick }
    invariant if found.last() is some(pass) {
      done > 0 and pass.timing.tick <= changes[done - 1].tick
    }

    if not (first <= it.tick <= last and is_pass(scene, neighbor, it.tick)) { continue }
    found.push(Pass {
      timing: scene.timing(
        neighbor,
        it.tick,
        (home, other) => side_of(home.position, other.position) == it.heading,
      ),
      is_by_home: it.heading == :backward,
      direction: sky.direction(scene, neighbor, it.tick),
    })
  }

  found
}
