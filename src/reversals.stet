// Finds the instants at which a neighbor seems to reverse course.
//
// Nothing here works with a longitude. The sight line's swing comes from a cross product, which has
// no seam, so the edge of the sky map can't look like a reversal.
import ./instants { Tick, Timing, are_in_order, bisect, spans_the_days }
import ./kepler { Motion }
import ./scene { Body, Scene }

// Forward is eastward, the way that the Sun goes, and counterclockwise from overhead.
pub type Heading = forward | backward

// `heading` is the way that the neighbor goes from this tick on.
pub data Turn { tick: Tick, heading: Heading }

pub data Course { first_heading: Heading, turns: List<Turn> }

// `neighbor` is a position in the scene's neighbors.
pub data Reversal { number: Int, neighbor: Size, timing: Timing, heading: Heading }

// A generous bound on the relative error in a planet's position or velocity.
pub const rounding = 1e-12

fn heading_of(home: Motion, other: Motion) -> Heading? {
  swing = (other.position - home.position).cross(other.velocity - home.velocity).z
  if swing > 0.0 { :forward } else if swing < 0.0 { :backward } else { none }
}

fn heading_at(scene: Scene, neighbor: Body, tick: Tick) -> Heading? {
  heading_of(scene.motion(scene.home, tick), scene.motion(neighbor, tick))
}

// A smaller swing may be just rounding, as it is when the sight line never moves at all.
fn is_moving(scene: Scene, neighbor: Body, tick: Tick) -> Bool {
  (home, other) = (scene.motion(scene.home, tick), scene.motion(neighbor, tick))
  (sight, sight_velocity) = (other.position - home.position, other.velocity - home.velocity)
  position_error = rounding * (other.position.length() + home.position.length())
  velocity_error = rounding * (other.velocity.length() + home.velocity.length())
  threshold = position_error * sight_velocity.length() + velocity_error * sight.length()
  sight.cross(sight_velocity).z.abs() > threshold
}

// Whether the swing in `heading_of` is growing.
fn is_swing_rising(scene: Scene, neighbor: Body, tick: Tick) -> Bool {
  (home, other) = (scene.motion(scene.home, tick), scene.motion(neighbor, tick))
  (other.position - home.position).cross(other.acceleration - home.acceleration).z > 0.0
}

// Something may change its sign and change it back within one step. It has a peak or a trough in
// between, so this adds a tick at each of those.
pub fn with_extremes(steps: [Tick], is_rising_at: fn(Tick) -> Bool) -> List<Tick> {
  proved require spans_the_days(steps)
  claim spans_the_days(result)

  is_rising = steps.map(tick => is_rising_at(tick))
  var ticks: List<Tick> = [0]
  for i in 1..steps.size {
    invariant ticks.last() == steps[i - 1] and are_in_order(ticks)

    if is_rising[i] != is_rising[i - 1] {
      extreme = bisect(steps[i - 1], steps[i], tick => is_rising_at(tick) == is_rising[i])
      if extreme < steps[i] { ticks.push(extreme) }
    }

    ticks.push(steps[i])
  }

  ticks
}

fn ticks_to_sample(scene: Scene, neighbor: Body) -> List<Tick> {
  claim if succeeds { spans_the_days(result) }

  with_extremes(scene.steps([scene.home, neighbor]), tick => is_swing_rising(scene, neighbor, tick))
}

// Only a neighbor that's plainly moving shows that there was a turn. But the turn is put where the
// swing changes its sign, which for a slow one is hours before it's plainly moving again.
fn moving_samples(scene: Scene, neighbor: Body) -> List<Tick> {
  claim if succeeds {
    every tick in ticks_to_sample(scene, neighbor) {
      if is_moving(scene, neighbor, tick) { result.has(tick) }
    }
  }

  ticks_to_sample(scene, neighbor).filter(tick => is_moving(scene, neighbor, tick))
}

spec fn alternates(turns: [Turn]) -> Bool {
  every i in 1..turns.size {
    turns[i - 1].tick < turns[i].tick and turns[i - 1].heading != turns[i].heading
  }
}

spec fn has_turn_between(turns: [Turn], after: Int, until: Int) -> Bool {
  any turn in turns { after < turn.tick <= until }
}

// Finds a turn wherever the samples, which are in order, show a new heading. A pause isn't a turn.
pub fn trace_course(samples: [Tick], heading: fn(Tick) -> Heading?) -> Course {
  require samples.is_sorted()

  // Each turn is at a tick where its heading begins.
  claim every turn in result.turns {
    turn.tick > 0 and heading(turn.tick) == turn.heading and heading(turn.tick - 1) != turn.heading
  }

  // A neighbor never turns backward twice without turning forward in between, or the reverse.
  claim alternates(result.turns)

  // The first turn is a real change too, and not just the end of a pause.
  claim if result.turns.first() is some(turn) { turn.heading != result.first_heading }

  // The course begins with the first heading that a sample shows.
  claim if samples.first_where(a => heading(a) is not none) is some(a) {
    heading(a) == result.first_heading and every turn in result.turns { a < turn.tick }
  } else {
    result.turns.is_empty()
  }

  // No change of heading that the samples show is missed.
  claim every a in samples {
    every b in samples {
      if a < b and heading(a) is some(from) and heading(b) is some(to) and from != to {
        has_turn_between(result.turns, a, b)
      }
    }
  }

  var first_heading: Heading? = none, turns = List<Turn>()
  var latest: Turn? = none  // the latest sample at which it was moving
  for done, tick in samples {
    invariant if latest is some(seen) {
      heading(seen.tick) == seen.heading
        and done > 0
        and seen.tick <= samples[done - 1]
        and if turns.last() is some(turn) {
          turn.tick <= seen.tick and turn.heading == seen.heading
        }
    } else {
      turns.is_empty()
    }

    // The first heading lasts until the first turn, which is why that's a real change.
    invariant if latest is some(seen) {
      first_heading is some(way)
        and if turns.first() is some(turn) { turn.heading != way } else { seen.heading == way }
    }

    invariant if latest is some(seen) {
      samples.first_where(a => heading(a) is not none) is some(a)
        and heading(a) == first_heading
        and a <= seen.tick
        and every turn in turns { a < turn.tick }
    }

    invariant every a in samples[..done] {
      if heading(a) is some(from) {
        latest is some(seen)
          and a <= seen.tick
          and (from == seen.heading or has_turn_between(turns, a, seen.tick))
      }
    }

    invariant every a in samples[..done] {
      every b in samples[..done] {
        if a < b and heading(a) is some(from) and heading(b) is some(to) and from != to {
          has_turn_between(turns, a, b)
        }
      }
    }

    now = heading(tick) else continue
    if latest is some(earlier) {
      if earlier.heading != now {
        turns.push(Turn { tick: bisect(earlier.tick, tick, t => heading(t) == now), heading: now })
      }
    } else {
      first_heading = now
    }

    latest = Turn { tick, heading: now }
  }

  Course { first_heading: first_heading else :forward, turns }
}

// Returns each neighbor's course.
pub fn find_courses(scene: Scene) -> List<Course> {
  claim if succeeds { result.size == scene.neighbors.size }

  // Each course has its own neighbor's turns, and misses none that a sample from any day shows.
  claim if succeeds {
    every n, course in result {
      alternates(course.turns) and every turn in course.turns {
        turn.tick > 0
          and heading_at(scene, scene.neighbors[n], turn.tick) == turn.heading
          and heading_at(scene, scene.neighbors[n], turn.tick - 1) != turn.heading
      }
    }
  }

  claim if succeeds {
    every n, course in result {
      every a in ticks_to_sample(scene, scene.neighbors[n]) {
        every b in ticks_to_sample(scene, scene.neighbors[n]) {
          if a < b
              and is_moving(scene, scene.neighbors[n], a)
              and is_moving(scene, scene.neighbors[n], b)
              and heading_at(scene, scene.neighbors[n], a) is some(from)
              and heading_at(scene, scene.neighbors[n], b) is some(to)
              and from != to {
            has_turn_between(course.turns, a, b)
          }
        }
      }
    }
  }

  scene.neighbors.map(neighbor => {
    trace_course(moving_samples(scene, neighbor), tick => heading_at(scene, neighbor, tick))
  })
}

// Whether the neighbor turns backward, and then forward again.
pub fn Course.has_whole_loop(self) -> Bool {
  @turns.size >= if @first_heading == :forward { 2 } else { 3 }
}

// Numbers all the turns from 1, in order of time. A tie goes to the neighbor that's listed first.
pub fn numbered(scene: Scene, courses: [Course]) -> List<Reversal> {
  claim result.size == courses.sum(course => course.turns.size)
  claim every i, reversal in result { reversal.number == i + 1 }
  claim every i in 1..result.size {
    result[i - 1].timing.tick <= result[i].timing.tick
      and result[i - 1].timing.order() <= result[i].timing.order()
  }

  claim every reversal in result {
    reversal.neighbor < courses.size and courses[reversal.neighbor].turns.has(reversal.turn())
  }

  claim every neighbor, course in courses {
    every turn in course.turns {
      any reversal in result { reversal.neighbor == neighbor and reversal.turn() == turn }
    }
  }

  var reversals = List<Reversal>()
  for neighbor, course in courses {
    reversals.append(course.turns.map(turn => Reversal {
      number: 0,
      neighbor,
      timing: scene.timing(
        scene.neighbors[neighbor],
        turn.tick,
        (home, other) => heading_of(home, other) == turn.heading,
      ),
      heading: turn.heading,
    }))
  }

  reversals.sort_by(reversal => reversal.timing.order())
  List.filled_by(reversals.size, i => Reversal { ..reversals[i], number: i + 1 })
}

spec fn Reversal.turn(self) -> Turn { Turn { tick: @timing.tick, heading: @heading } }
