// The words that say what each numbered turn is. The newest is at the bottom of a short stack.
import markup
import time { Date }
import vectors { vec2 }
import ./animation { Animator, Stay, Stop, Time, whole_showing }
import ./drawing { Point }
import ./film { Film }
import ./instants { last_tick }
import ./layout { page_width }
import ./lettering { Line }
import ./marks
import ./reversals { Reversal }
import ./wording

const max_shown = 3
const reading_seconds = 3
const line_height = 26.0

// A caption goes after this long, so that its day isn't taken for the current one.
const fresh_ticks = last_tick / 12

// Returns when a reversal's marks appear, or past the last reversal, when the film starts again.
fn arrival(film: Film, animator: Animator, index: Size) -> Time {
  reversal = film.reversals.get(index) else return whole_showing
  animator.time_of(film.frame_at(reversal.timing.tick))
}

// One that's still fresh as the film ends stays so through the rest.
fn goes_stale(film: Film, animator: Animator, reversal: Reversal) -> Time {
  frame = film.frames.partition_point(tick => tick < reversal.timing.tick + fresh_ticks)
  if frame < film.last_frame() { animator.time_of(frame) } else { whole_showing }
}

fn stay(film: Film, animator: Animator, index: Size) -> Stay {
  // It appears with its marks.
  claim result.from == animator.time_of(film.frame_at(film.reversals[index].timing.tick))

  // It's up for three seconds, unless three later ones have appeared or the film starts again.
  claim (result.until - result.from) * animator.seconds >= 3 * whole_showing
    or result.until == whole_showing
    or (film.reversals.get(index + 3) is some(fourth)
      and result.until == animator.time_of(film.frame_at(fourth.timing.tick)))

  // It's gone once they have.
  claim if film.reversals.get(index + 3) is some(fourth) {
    result.until <= animator.time_of(film.frame_at(fourth.timing.tick))
  }

  from = arrival(film, animator, index)
  outdated =
    min(arrival(film, animator, index + 1), goes_stale(film, animator, film.reversals[index]))
  read = from + animator.length_of(reading_seconds)
  Stay { from, until: min(max(outdated, read), arrival(film, animator, index + max_shown)) }
}

// `bottom` is the middle of the newest caption's badge. Each later one moves a caption up a line.
pub fn draw(film: Film, animator: Animator, bottom: Point, epoch: Date?) -> List<Html> {
  List.filled_by(film.reversals.size, index => {
    reversal = film.reversals[index]
    latest = film.reversals[index..].first_items(max_shown)
    stops = List.filled_by(latest.size, line => Stop {
      frame: film.frame_at(latest[line].timing.tick),
      at: bottom - vec2(0.0, line_height * F64(line)),
    })

    (at, name) = (vec2(20.0, 7.0), film.scene.neighbors[reversal.neighbor].name)
    sentence = Line(:heading, wording.sentence(film.scene, reversal, epoch))
    words = sentence.squeezed(name, page_width - bottom.x - at.x).draw(at)
    caption: Html = "{marks.badge(film, reversal, vec2(0.0, 0.0))}{words}"
    animator.show_for("caption", stay(film, animator, index), animator.hop(stops, caption))
  })
}
