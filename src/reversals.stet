// Finds the instants at which a neighbor seems to reverse course.
//
// Nothing here works with a longitude. The sight line's swing comes from a cross product, which has
// no seam, so the edge of the sky map can't look like a reversal.
import ./instants { Tick, Timing, spans_the_days }
import ./kepler { Motion, rounding }
import ./scene { Body, Scene }
import ./search

// Forward is eastward, the way that the Sun goes, and counterclockwise from overhead.
pub type Heading = forward | backward

// `heading` is the way that the neighbor goes from this tick on.
pub data Turn { tick: Tick, heading: Heading }

pub data Course { first_heading: Heading, turns: List<Turn> }

// `neighbor` is a position in the scene's neighbors.
pub data Reversal { number: Int, neighbor: Size, timing: Timing, heading: Heading }

// How fast the sight line swings eastward, times the square of its length on home's plane. One
// that's no larger than `error` may be just rounding, as it is when the sight line never moves at
// all.
data Swing { eastward: F64, error: F64 }

fn Swing.new(home: Motion, other: Motion) -> Swing {
  (sight, sight_velocity) = (other.position - home.position, other.velocity - home.velocity)
  position_error = rounding * (other.position.length() + home.position.length())
  velocity_error = rounding * (other.velocity.length() + home.velocity.length())
  Swing {
    eastward: sight.cross(sight_velocity).z,
    error: position_error * sight_velocity.length() + velocity_error * sight.length(),
  }
}

fn swing_at(scene: Scene, neighbor: Body, tick: Tick) -> Swing {
  Swing(scene.motion(scene.home, tick), scene.motion(neighbor, tick))
}

fn Swing.heading(self) -> Heading? {
  if @eastward > 0.0 { :forward } else if @eastward < 0.0 { :backward } else { none }
}

// Returns none unless the neighbor is plainly moving.
fn Swing.plain_heading(self) -> Heading? {
  if @eastward.abs() > @error { @heading() } else { none }
}

// Whether the swing is growing.
fn is_swing_rising(scene: Scene, neighbor: Body, tick: Tick) -> Bool {
  (home, other) = (scene.motion(scene.home, tick), scene.motion(neighbor, tick))
  (other.position - home.position).cross(other.acceleration - home.acceleration).z > 0.0
}

fn ticks_to_sample(scene: Scene, neighbor: Body) -> List<Tick> {
  claim if succeeds { spans_the_days(result) }

  search.with_extremes(
    scene.steps([scene.home, neighbor]),
    tick => is_swing_rising(scene, neighbor, tick),
  )
}

spec fn alternates(turns: [Turn]) -> Bool {
  every i in 1..turns.size {
    turns[i - 1].tick < turns[i].tick and turns[i - 1].heading != turns[i].heading
  }
}

spec fn has_turn_between(turns: [Turn], after: Int, until: Int) -> Bool {
  any turn in turns { after < turn.tick <= until }
}

// This is kept apart from `plain_heading`, which it checks.
spec fn plainly_goes(swing: Swing, way: Heading) -> Bool {
  swing.eastward.abs() > swing.error and swing.heading() == way
}

// Only a neighbor that's plainly moving shows that there was a turn, so a pause isn't one. But the
// turn is put where the swing changes its sign, which for a slow neighbor is hours before it's
// plainly moving again.
fn find_course(scene: Scene, neighbor: Body) -> Course {
  // It never turns backward twice without turning forward in between, or the reverse.
  claim if succeeds { alternates(result.turns) }

  // Each turn is at a tick where its heading begins.
  claim if succeeds {
    every turn in result.turns {
      turn.tick > 0
        and swing_at(scene, neighbor, turn.tick).heading() == turn.heading
        and swing_at(scene, neighbor, turn.tick - 1).heading() != turn.heading
    }
  }

  // The first turn is a real change too, and not just the end of a pause.
  claim if succeeds and result.turns.first() is some(turn) { turn.heading != result.first_heading }

  // The course begins with the first heading that a sample plainly shows.
  claim if succeeds {
    if ticks_to_sample(scene, neighbor)
          .first_where(a => swing_at(scene, neighbor, a).plain_heading() is not none)
        is some(a) {
      swing_at(scene, neighbor, a).plain_heading() == result.first_heading
        and every turn in result.turns { a < turn.tick }
    } else {
      result.turns.is_empty()
    }
  }

  // Only a plainly moving neighbor shows a turn: after each one, and before the next, a sample has
  // it plainly going the new way.
  claim if succeeds {
    every i, turn in result.turns {
      any tick in ticks_to_sample(scene, neighbor) {
        plainly_goes(swing_at(scene, neighbor, tick), turn.heading)
          and turn.tick <= tick
          and (i + 1 == result.turns.size or tick < result.turns[i + 1].tick)
      }
    }
  }

  // No change of heading that the samples plainly show is missed.
  claim if succeeds {
    every a in ticks_to_sample(scene, neighbor) {
      every b in ticks_to_sample(scene, neighbor) {
        if a < b
            and swing_at(scene, neighbor, a).plain_heading() is some(from)
            and swing_at(scene, neighbor, b).plain_heading() is some(to)
            and from != to {
          has_turn_between(result.turns, a, b)
        }
      }
    }
  }

  ticks = ticks_to_sample(scene, neighbor)
  samples = search.sample(ticks, tick => swing_at(scene, neighbor, tick).plain_heading())
  changes = search.find_changes(samples, tick => swing_at(scene, neighbor, tick).heading())
  turns = changes.map(change => Turn { tick: change.tick, heading: change.state })

  // The turns are just the changes, so they miss none that the samples show.
  prove every a in samples {
    every b in samples {
      if a.tick < b.tick and a.state != b.state { has_turn_between(turns, a.tick, b.tick) }
    }
  }

  Course { first_heading: samples.first()?.state else :forward, turns }
}

// Returns each neighbor's course.
pub fn find_courses(scene: Scene) -> List<Course> {
  claim if succeeds { result.size == scene.neighbors.size }
  claim if succeeds {
    every n, course in result { course == find_course(scene, scene.neighbors[n]) }
  }

  scene.neighbors.map(neighbor => find_course(scene, neighbor))
}

// Whether the neighbor turns backward, and then forward again.
pub fn Course.has_whole_loop(self) -> Bool {
  @turns.size >= if @first_heading == :forward { 2 } else { 3 }
}

// Numbers all the turns from 1, in order of time. A tie goes to the neighbor that's listed first.
pub fn numbered(scene: Scene, courses: [Course]) -> List<Reversal> {
  claim result.size == courses.sum(course => course.turns.size)
  claim every i, reversal in result { reversal.number == i + 1 }
  claim every i in 1..result.size {
    result[i - 1].timing.tick <= result[i].timing.tick
      and result[i - 1].timing.order() <= result[i].timing.order()
  }

  claim every reversal in result {
    reversal.neighbor < courses.size and courses[reversal.neighbor].turns.has(reversal.turn())
  }

  claim every neighbor, course in courses {
    every turn in course.turns {
      any reversal in result { reversal.neighbor == neighbor and reversal.turn() == turn }
    }
  }

  var reversals = List<Reversal>()
  for neighbor, course in courses {
    reversals.append(course.turns.map(turn => Reversal {
      number: 0,
      neighbor,
      timing: scene.timing(
        scene.neighbors[neighbor],
        turn.tick,
        (home, other) => Swing(home, other).heading() == turn.heading,
      ),
      heading: turn.heading,
    }))
  }

  reversals.sort_by(reversal => reversal.timing.order())
  List.filled_by(reversals.size, i => Reversal { ..reversals[i], number: i + 1 })
}

spec fn Reversal.turn(self) -> Turn { Turn { tick: @timing.tick, heading: @heading } }
