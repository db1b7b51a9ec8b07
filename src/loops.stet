// The one loop that --loop asks for: finding it, and choosing a film's days around it.
import ./film { Film, Stretch }
import ./instants { Tick, last_tick }
import ./passes { Pass }
import ./reversals { Course, Turn }
import ./scene { Scene, SceneError }
import ./sky

// The days of a loop's two turns, counted from a scene's first.
data Span { backward: F64, forward: F64 }

// The chosen loop, as a film shows it. `first` and `last` are the ticks of its turns.
pub data Loop {
  neighbor: Size,
  first: Tick,
  last: Tick,
  stretch: Stretch,
  degrees: F64,
  passes: List<Pass>,
}

pub data NoLoop { neighbor: Text, home: Text }

pub NoLoop is Shown {
  fn text(self) -> Text {
    "--loop: from {@home}, {@neighbor} makes no whole loop within eight orbits of the faster one"
  }
}

// Returns the first whole loop of a scene's only neighbor. Where a comet is too fast to follow for
// so many days at once, they're searched in shorter parts.
fn find_first(pair: Scene) -> Span? {
  var searched = 0.0, days = pair.days
  var has_gone_forward = false, backward: F64? = none
  while searched < pair.days {
    part = pair.part(searched, min(days, pair.days - searched))
    courses = reversals.find_courses(part) catch SceneError.too_fast(name) {
      days /= 2.0
      if days < pair.days_gone(1) { fail SceneError.too_fast(name) }
      continue
    }

    for turn in [Turn { tick: 0, heading: courses[0].first_heading }] + courses[0].turns {
      day = searched + part.days_gone(turn.tick)
      if turn.heading == :forward {
        if backward is some(first) { return Span { backward: first, forward: day } }
        has_gone_forward = true
      } else if has_gone_forward and backward is none {
        backward = day
      }
    }

    searched += days
    days *= 2.0
  }

  none
}

// The loop takes the middle third of the days.
fn around(scene: Scene, span: Span) -> Scene {
  length = span.forward - span.backward
  scene.part(span.backward - length, 3.0 * length)
}

// Returns the position of the turn that begins the loop which a scene's days are around. A neighbor
// may have other loops in those days too.
fn middle_loop(course: Course) -> Size? {
  claim if result is some(i) {
    i + 1 < course.turns.size and course.turns[i].heading == :backward
  }

  var nearest: Size? = none
  for i in 0..course.turns.size - 1 {
    if course.turns[i].heading == :forward { continue }
    if nearest is some(best) and miss(course.turns[best]) <= miss(course.turns[i]) { continue }
    nearest = i
  }

  nearest
}

fn miss(turn: Turn) -> Int { (turn.tick - last_tick / 3).abs() }

fn no_loop(scene: Scene, neighbor: Size) -> NoLoop {
  NoLoop { neighbor: scene.neighbors[neighbor].name, home: scene.home.name }
}

fn only(scene: Scene, neighbor: Size) -> Scene {
  Scene { ..scene, neighbors: [scene.neighbors[neighbor]] }
}

// Returns the days around a neighbor's first whole loop in this scene.
pub fn around_first(scene: Scene, neighbor: Size) -> Scene {
  rough = around(scene, find_first(only(scene, neighbor)) else fail no_loop(scene, neighbor))

  // A short loop may last only a few of the search's ticks, so it's measured again from close up.
  course = reversals.find_courses(only(rough, neighbor))[0]
  i = middle_loop(course) else fail no_loop(scene, neighbor)
  (first, last) = (course.turns[i].tick, course.turns[i + 1].tick)
  exact = around(rough, Span { backward: rough.days_gone(first), forward: rough.days_gone(last) })
  Scene { ..exact, looping: neighbor }
}

// Returns none for a film whose days weren't chosen for a loop.
pub fn chosen(film: Film) -> Loop? {
  claim if succeeds { (result is none) == (film.scene.looping is none) }

  // It runs from one of the film's own turns backward to that neighbor's very next turn.
  claim if succeeds and result is some(it) {
    film.scene.looping == it.neighbor and any i in 1..film.courses[it.neighbor].turns.size {
      film.courses[it.neighbor].turns[i - 1] == Turn { tick: it.first, heading: :backward }
        and film.courses[it.neighbor].turns[i].tick == it.last
    }
  }

  claim if succeeds and result is some(it) {
    identical(it.passes, passes.find(film.scene, it.neighbor, it.first, it.last))
  }

  neighbor = try film.scene.looping
  course = film.courses[neighbor]
  i = middle_loop(course) else fail no_loop(film.scene, neighbor)
  stretch = film.stretches(neighbor)[i + 1]
  (first, last) = (course.turns[i].tick, course.turns[i + 1].tick)
  Loop {
    neighbor,
    first,
    last,
    stretch,
    degrees: sky.to_degrees(stretch.drifts(film.sky_paths[neighbor]).sum(drift => drift.abs())),
    passes: passes.find(film.scene, neighbor, first, last),
  }
}
