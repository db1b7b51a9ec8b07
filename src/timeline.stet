// The strip along the bottom: captions for the latest reversals, and a row of days for each
// neighbor.
import markup
import time { Date }
import vectors { vec2 }
import ./animation { Animator }
import ./calendar { Unit }
import ./captions
import ./drawing { Area, label, through }
import ./film { Film }
import ./loops { Loop }
import ./scene { Scene, Tick, last_tick }
import ./wording

const left = 150.0
const width = 1410.0
const caption_y = 894.0
const top = 918.0
const row_height = 20.0
const max_notches = 14.0

fn rows_bottom(film: Film) -> F64 { top + row_height * F64(film.scene.neighbors.size) }

pub fn bottom(film: Film) -> F64 { rows_bottom(film) + 56.0 }

fn x_at(tick: Tick) -> F64 { left + width * F64(tick) / F64(last_tick) }

fn draw_row(film: Film, index: Size) -> Html {
  neighbor = film.scene.neighbors[index]
  y = top + row_height * (F64(index) + 0.5)
  bars: List<Html> = film.stretches(index).map(stretch => {
    ends = [stretch.first, stretch.last].map(frame => vec2(x_at(film.frames[frame]), y))
    "<path class=\"bar {stretch.heading.name}\" d=\"{through(ends)}\"/>"
  })

  """
    <g fill="{neighbor.color}">{label("end", vec2(left - 12.0, y + 5.0), neighbor.name)}<g stroke="{neighbor.color}">{bars}</g></g>
    """
}

data Notch { day: F64, words: Text }

fn numbered_days(scene: Scene) -> List<Notch> {
  step = drawing.round_step(scene.days / max_notches)
  drawing.multiples(step, scene.day(0), scene.day(last_tick)).map(day => {
    Notch { day, words: "day {wording.rounded(day, wording.places_for(step))}" }
  })
}

// Returns what to label a film's dates in, and how many of those to go from one label to the next.
fn spacing(days: F64) -> (Unit, Int) {
  least = days / max_notches
  if [1, 2, 5, 10].first_where(n => F64(n) >= least) is some(n) { return (:day, n) }
  if [1, 2, 3, 6].first_where(n => F64(n) * Unit.month.usual_days >= least) is some(n) {
    return (:month, n)
  }

  years = drawing.round_step(max(least / Unit.year.usual_days, 1.0)).round().to_int()
  (:year, years else panic("the calendar has 9,999 years"))
}

fn dated_days(scene: Scene, epoch: Date) -> List<Notch> {
  (unit, step) = spacing(scene.days)
  (first, last) = (calendar.date_at(epoch, scene, 0), calendar.date_at(epoch, scene, last_tick))
  var notches = List<Notch>()
  for count in unit.count(first)..=unit.count(last) {
    start = unit.start(count)
    day = calendar.day_of(epoch, start)
    if count % step == 0 and day >= scene.first_day {
      notches.push(Notch { day, words: unit.written(start) })
    }
  }

  // The whole film may be within one date.
  if notches.is_empty() {
    notches.push(Notch { day: scene.first_day, words: unit.written(first) })
  }

  notches
}

fn draw_days(film: Film, epoch: Date?) -> List<Html> {
  scene = film.scene
  notches = if epoch is some(day_0) { dated_days(scene, day_0) } else { numbered_days(scene) }
  notches.map(notch => {
    foot = vec2(left + width * (notch.day - scene.first_day) / scene.days, rows_bottom(film))
    words = label("axis middle", foot + vec2(0.0, 17.0), notch.words)
    drawing.grid_line(vec2(foot.x, top), foot, words)
  })
}

fn draw_summary(film: Film, chosen: Loop?) -> Html {
  it = chosen else return ""
  label("heading", vec2(left, rows_bottom(film) + 42.0), wording.summary(film.scene, it))
}

pub fn draw(film: Film, animator: Animator, epoch: Date? = none, chosen: Loop? = none) -> Html {
  rows = Area { left, top, width, height: rows_bottom(film) - top }
  needle = Area { left: -1.0, top: -5.0, width: 2.0, height: rows.height + 10.0 }.rect("needle")
  var key = "Thick lines are backward motion. Playback slows at each numbered turn."
  if chosen is some(it) and not it.passes.is_empty() { key.add(" A diamond is a pass.") }
  """
    <g id="timeline">
    {captions.draw(film, animator, vec2(left + 10.0, caption_y), epoch)}
    {label("note end", vec2(rows.right(), rows.bottom() + 40.0), key)}
    {draw_summary(film, chosen)}
    {rows.rect("panel")}
    {draw_days(film, epoch)}
    {List.filled_by(film.scene.neighbors.size, index => draw_row(film, index))}
    {animator.move("today", 0, film.frames.map(tick => vec2(x_at(tick), top)), needle)}
    </g>
    """
}
