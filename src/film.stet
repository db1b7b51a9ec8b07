// The one list of frames that every view is drawn from, and when each is shown.
import ./instants { Tick, are_in_order, last_tick, spans_the_days }
import ./pace { Pace, Slowdown, full_speed, gap, is_rising }
import ./reversals { Course, Heading, Reversal }
import ./scene { Scene, SceneError }
import ./sky { Direction }

// Even when the planets hardly move, there are this many steps, so that a close-up is smooth.
const min_steps = 200

// The browser goes straight from frame to frame, so a step has to be small in the sky as well.
const max_step_degrees = 2.0

pub type Film {
  pub readonly scene: Scene,
  pub readonly courses: List<Course>,
  pub readonly reversals: List<Reversal>,
  pub readonly frames: List<Tick>,
  pub readonly beats: List<Int>,                  // the playing time at which each frame is shown
  pub readonly sky_paths: List<List<Direction>>,  // where each neighbor is, in each frame
}
  // Time runs from the first day to the last, and never stops or goes back.
  claim spans_the_days(@frames) and @beats.size == @frames.size and is_rising(@beats)

  // Each reversal has a frame, in which its marks can appear.
  claim every reversal in @reversals { @frames.has(reversal.timing.tick) }

// The frames from one of a neighbor's turns to the next, or to an end of the film.
pub data Stretch { first: Size, last: Size, heading: Heading, ends_in_turn: Bool }

// Returns how far east a neighbor goes in each step of a stretch, given its path through the film.
// The stretch's ends alone can't tell that, since it may go more than once around the sky.
pub fn Stretch.drifts(self, path: [Direction]) -> List<Int> {
  List.filled_by(
    @last - @first,
    i => sky.drift(path[@first + i].longitude, path[@first + i + 1].longitude),
  )
}

fn is_leap(scene: Scene, from: Tick, to: Tick) -> Bool {
  scene.neighbors.any(neighbor => {
    (a, b) = (sky.direction(scene, neighbor, from), sky.direction(scene, neighbor, to))
    sky.to_degrees(sky.drift(a.longitude, b.longitude)).hypot(b.latitude - a.latitude)
      > max_step_degrees
  })
}

// Adds ticks between two others, wherever a close pass whips a neighbor across the sky.
fn subdivide(scene: Scene, from: Tick, to: Tick, edit ticks: List<Tick>) fails SceneError {
  if to - from < 2 or not is_leap(scene, from, to) { return }
  middle = (from + to) / 2
  ticks.push(middle)
  subdivide(scene, from, middle, edit ticks)
  subdivide(scene, middle, to, edit ticks)
}

fn in_order(take ticks: List<Tick>) -> List<Tick> {
  claim are_in_order(result)
  claim every tick in old ticks { result.has(tick) }

  ticks.sort()
  ticks.dedup()
  ticks
}

fn choose_frames(scene: Scene, pace: Pace) -> List<Tick> {
  claim if succeeds { spans_the_days(result) }
  claim if succeeds {
    every reversal in pace.reversals { result.has(reversal) }
  }

  even: List<Tick> = List.filled_by(min_steps, i => i * last_tick / min_steps)
  coarse = in_order(scene.steps(scene.bodies()) + even + pace.ticks_to_show())
  var extra = List<Tick>()
  for i in 1..coarse.size { subdivide(scene, coarse[i - 1], coarse[i], edit extra) }
  in_order(coarse + extra)
}

pub fn Film.new(scene: Scene, slowdown: Slowdown) -> Film {
  // The reversals are all the turns that were found in this scene.
  claim if succeeds {
    identical(result.scene, scene)
      and result.courses == reversals.find_courses(scene)
      and result.reversals == reversals.numbered(scene, result.courses)
  }

  // In each frame, every neighbor is where it's seen at that frame's own tick.
  claim if succeeds {
    result.sky_paths.size == scene.neighbors.size and every n, path in result.sky_paths {
      path.size == result.frames.size and every i, tick in result.frames {
        identical(path[i], sky.direction(scene, scene.neighbors[n], tick))
      }
    }
  }

  // The steps into and out of each reversal are slowed in full.
  claim if succeeds {
    every reversal in result.reversals {
      every i in 1..result.frames.size {
        if result.frames[i - 1] <= reversal.timing.tick <= result.frames[i] {
          result.beats[i] - result.beats[i - 1]
            == (result.frames[i] - result.frames[i - 1]) * (slowdown * full_speed)
        }
      }
    }
  }

  // The slowdown lasts long enough to be seen. It's at least half of the way there within 2% of the
  // days, or where reversals are many, within a sixth of the days' share that each one has.
  claim if succeeds {
    every reversal in result.reversals {
      every i in 1..result.frames.size {
        if 2 * gap(reversal.timing.tick, result.frames[i - 1], result.frames[i])
            <= last_tick / max(3 * result.reversals.size, 25) {
          2 * (result.beats[i] - result.beats[i - 1])
            >= (result.frames[i] - result.frames[i - 1]) * ((slowdown + 1) * full_speed)
        }
      }
    }
  }

  // A step isn't slowed at all if it's 4% of the days from every reversal, or where they're many, a
  // third of the days' share that each one has.
  claim if succeeds {
    every i in 1..result.frames.size {
      if every reversal in result.reversals {
        gap(reversal.timing.tick, result.frames[i - 1], result.frames[i])
          >= max(last_tick / max(3 * result.reversals.size, 25), 1)
      } {
        result.beats[i] - result.beats[i - 1]
          == (result.frames[i] - result.frames[i - 1]) * full_speed
      }
    }
  }

  courses = reversals.find_courses(scene)
  numbered = reversals.numbered(scene, courses)
  pace = Pace(numbered.map(reversal => reversal.timing.tick), slowdown)
  frames = choose_frames(scene, pace)
  sky_paths =
    scene.neighbors.map(neighbor => frames.map(tick => sky.direction(scene, neighbor, tick)))
  Film { scene, courses, reversals: numbered, frames, beats: pace.schedule(frames), sky_paths }
}

pub fn Film.last_frame(self) -> Size { @frames.size - 1 }

// Returns the frame that shows a turn.
pub fn Film.frame_at(self, tick: Tick) -> Size {
  claim result < @frames.size and @frames[result] == tick

  frame = @frames.partition_point(shown => shown < tick)
  if @frames[frame] != tick { panic("every turn has a frame") }
  frame
}

pub fn Film.stretches(self, neighbor: Size) -> List<Stretch> {
  // They cover the film from end to end, and each after the first begins at a turn, with its
  // heading.
  claim result.size == @courses[neighbor].turns.size + 1
  claim result[0].first == 0 and result[0].heading == @courses[neighbor].first_heading
  claim result[result.size - 1].last == @frames.size - 1
  claim every i, turn in @courses[neighbor].turns {
    result[i].last == result[i + 1].first
      and @frames[result[i + 1].first] == turn.tick
      and result[i + 1].heading == turn.heading
  }

  course = @courses[neighbor]
  var stretches = List<Stretch>(), first: Size = 0, heading = course.first_heading
  for done, turn in course.turns {
    invariant every i, stretch in stretches {
      stretch.last == (if i + 1 < done { stretches[i + 1].first } else { first })
        and stretch.last < @frames.size
        and @frames[stretch.last] == course.turns[i].tick
        and course.turns[i].heading == if i + 1 < done { stretches[i + 1].heading } else { heading }
    }

    last = @frame_at(turn.tick)
    stretches.push(Stretch { first, last, heading, ends_in_turn: true })
    first = last
    heading = turn.heading
  }

  stretches.push(Stretch { first, last: @last_frame(), heading, ends_in_turn: false })
  stretches
}
