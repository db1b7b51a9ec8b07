// The date or the day number that's on show at each instant.
import markup
import time { Date }
import vectors { vec2 }
import ./animation { Animator, Stay, whole_showing }
import ./calendar { Unit }
import ./film { Film }
import ./instants { Tick, are_in_order, bisect, last_tick }
import ./layout { right_margin }
import ./lettering { Line }
import ./scene { Scene }
import ./wording

// Each reading is an element of its own, so a longer film counts in longer units.
const max_readings = 2000.0

// `words` is on show from this tick until the next reading's.
pub data Reading { tick: Tick, words: Text }

// Returns the first tick, and each at which `count` changes. Changes are found to the tick, since
// a step between frames may hold many.
fn changes(count: fn(Tick) -> Int) -> List<Tick> {
  claim result.size > 0 and result[0] == 0 and are_in_order(result)

  // The count is the same from each of them until just before the next, or until the film's end.
  claim every i in 1..result.size {
    count(result[i] - 1) == count(result[i - 1]) and count(result[i]) != count(result[i - 1])
  }

  claim count(result[result.size - 1]) == count(last_tick)

  var ticks: List<Tick> = [0], tick: Tick = 0
  while count(tick) != count(last_tick) {
    invariant ticks.last() == tick and ticks[0] == 0 and are_in_order(ticks)

    now = count(tick)
    tick = bisect(tick, last_tick, later => count(later) != now)
    ticks.push(tick)
  }

  ticks
}

fn dates(scene: Scene, epoch: Date) -> List<Reading> {
  unit: Unit = if scene.days <= max_readings {
    :day
  } else if scene.days <= 30.0 * max_readings {
    :month
  } else {
    :year
  }

  changes(tick => unit.count(calendar.date_at(epoch, scene, tick))).map(tick => {
    Reading { tick, words: unit.written(calendar.date_at(epoch, scene, tick)) }
  })
}

fn day_numbers(scene: Scene) -> List<Reading> {
  var step = 1.0
  while scene.days > step * max_readings { step *= 10.0 }
  changes(tick => steps_gone(scene, step, tick)).map(tick => {
    day = step * steps_to(scene, step, tick)
    (from, to) = (wording.rounded(day, 0), wording.rounded(day + step - 1.0, 0))
    Reading { tick, words: if step == 1.0 { "Day {from}" } else { "Days {from} to {to}" } }
  })
}

// Returns how many whole steps of days a tick is after day 0.
fn steps_to(scene: Scene, step: F64, tick: Tick) -> F64 { (scene.day(tick).floor() / step).floor() }

// The same from the film's start, since a far-off day's number wouldn't fit an Int.
fn steps_gone(scene: Scene, step: F64, tick: Tick) -> Int {
  (steps_to(scene, step, tick) - steps_to(scene, step, 0)).to_int()
    else panic("a film has a few thousand steps")
}

pub fn plan(scene: Scene, epoch: Date?) -> List<Reading> {
  if epoch is some(day_0) { dates(scene, day_0) } else { day_numbers(scene) }
}

pub fn widest(readings: [Reading]) -> F64 {
  readings.map(reading => Line(:title, reading.words).width()).max()
    else panic("the first tick has a reading")
}

// The readings are as large as the `title` beside them.
pub fn draw(readings: [Reading], film: Film, animator: Animator, title: Line) -> Html {
  times = readings.map(reading => animator.time_at(film, reading.tick))
  shown = List.filled_by(readings.size, i => {
    stay = Stay { from: times[i], until: times.get(i + 1) else whole_showing }
    words = Line(:title, readings[i].words).scaled_like(title).draw(vec2(right_margin, 54.0), :end)
    animator.show_for("reading", stay, words)
  })

  """
    <g id="running-date">{shown}</g>
    """
}
