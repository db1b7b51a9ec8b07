// Finds the instants at which home and a neighbor lie in the same direction from the Sun.
import ./instants { Tick, Timing }
import ./kepler { Vector, rounding }
import ./scene { Body, Scene }
import ./search { Sighting }
import ./sky { Direction }

// Either home or a neighbor pulls ahead. `neighbor` is its position in the scene's neighbors, and
// `direction` is where it is in home's sky.
pub data Pass { neighbor: Size, timing: Timing, is_by_home: Bool, direction: Direction }

// The planet that's ahead of the other, counterclockwise and by the shorter way around the Sun.
type Leader = home | neighbor

// Returns none while they're in line with the Sun.
fn leader_of(home: Vector, other: Vector) -> Leader? {
  (lead, threshold) = (home.cross(other).z, rounding * home.length() * other.length())
  if lead > threshold { :neighbor } else if lead < -threshold { :home } else { none }
}

fn leader_at(scene: Scene, neighbor: Body, tick: Tick) -> Leader? {
  leader_of(scene.motion(scene.home, tick).position, scene.motion(neighbor, tick).position)
}

// Whether the lead in `leader_of` is growing.
fn is_lead_rising(scene: Scene, neighbor: Body, tick: Tick) -> Bool {
  (home, other) = (scene.motion(scene.home, tick), scene.motion(neighbor, tick))
  (home.velocity.cross(other.position) + home.position.cross(other.velocity)).z > 0.0
}

// Returns each tick at which the lead changes, and the new leader.
fn changes_of_lead(scene: Scene, neighbor: Body) -> List<Sighting<Leader>> {
  claim if succeeds {
    every i in 1..result.size { result[i - 1].tick < result[i].tick }
  }

  claim if succeeds {
    every it in result {
      it.tick > 0
        and leader_at(scene, neighbor, it.tick) == it.state
        and leader_at(scene, neighbor, it.tick - 1) != it.state
    }
  }

  steps = scene.steps([scene.home, neighbor])
  ticks = search.with_extremes(steps, tick => is_lead_rising(scene, neighbor, tick))
  samples = search.sample(ticks, tick => leader_at(scene, neighbor, tick))
  search.find_changes(samples, tick => leader_at(scene, neighbor, tick))
}

fn are_on_one_side(scene: Scene, neighbor: Body, tick: Tick) -> Bool {
  (home, other) = (scene.motion(scene.home, tick).position, scene.motion(neighbor, tick).position)
  home.dot(other) > rounding * home.length() * other.length()
}

// The lead also changes when the neighbor is across the Sun from home, or goes over the Sun's pole.
fn is_pass(scene: Scene, neighbor: Body, tick: Tick) -> Bool {
  tick > 0 and are_on_one_side(scene, neighbor, tick - 1) and are_on_one_side(scene, neighbor, tick)
}

// Returns the passes from one tick to another, both included.
pub fn find(scene: Scene, neighbor: Size, first: Tick, last: Tick) -> List<Pass> {
  // None is there twice.
  claim if succeeds {
    every i in 1..result.size { result[i - 1].timing.tick < result[i].timing.tick }
  }

  // At each, the planet that passes has just got ahead, on the same side of the Sun.
  claim if succeeds {
    every pass in result {
      pass.neighbor == neighbor
        and first <= pass.timing.tick <= last
        and is_pass(scene, scene.neighbors[neighbor], pass.timing.tick)
        and leader_at(scene, scene.neighbors[neighbor], pass.timing.tick) is some(leader)
        and leader_at(scene, scene.neighbors[neighbor], pass.timing.tick - 1) != leader
        and pass.is_by_home == (leader == :home)
    }
  }

  // Every change of lead that was found is there, if it's a pass in those ticks.
  claim if succeeds {
    every it in changes_of_lead(scene, scene.neighbors[neighbor]) {
      if first <= it.tick <= last and is_pass(scene, scene.neighbors[neighbor], it.tick) {
        any pass in result { pass.timing.tick == it.tick }
      }
    }
  }

  body = scene.neighbors[neighbor]
  changes = changes_of_lead(scene, body)
  var found = List<Pass>()
  for done, it in changes {
    // They stay in order, since each comes from a later change of lead than the last.
    invariant every i in 1..found.size { found[i - 1].timing.tick < found[i].timing.tick }
    invariant if found.last() is some(pass) {
      done > 0 and pass.timing.tick <= changes[done - 1].tick
    }

    if not (first <= it.tick <= last and is_pass(scene, body, it.tick)) { continue }
    found.push(Pass {
      neighbor,
      timing: scene.timing(
        body,
        it.tick,
        (home, other) => leader_of(home.position, other.position) == it.state,
      ),
      is_by_home: it.state == :home,
      direction: sky.direction(scene, body, it.tick),
    })
  }

  found
}
