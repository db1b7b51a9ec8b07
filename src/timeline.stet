// The strip along the bottom: captions for the latest reversals, and a row of days for each
// neighbor.
import markup
import time { Date }
import vectors { vec2 }
import ./animation { Animator }
import ./calendar { Unit }
import ./captions
import ./drawing { Area, label, through }
import ./film { Film }
import ./instants { Tick, last_tick }
import ./layout { right_margin }
import ./lettering { Line }
import ./loops { Loop }
import ./scene { Scene }
import ./wording

const left = 150.0
const width = right_margin - left
const caption_y = 894.0
const top = 918.0
const row_height = 20.0
const name_gap = 12.0
const max_notches = 14.0  // in the whole width

const usual_key = "Thick lines are backward motion. Playback slows at each numbered turn."

fn rows_bottom(film: Film) -> F64 { top + row_height * F64(film.scene.neighbors.size) }

pub fn bottom(film: Film) -> F64 { rows_bottom(film) + 56.0 }

// Returns where the rows have to start for a name to go on their left.
fn start_for(name: Str) -> F64 {
  line = Line(:note, name)
  if line.has_room_in(left - name_gap) { return left }
  (lettering.margin + line.width() + name_gap).ceil()
}

// A long name is shortened if it would move the rows.
fn row_name(name: Str) -> Text {
  if start_for(name) == left { name } else { lettering.shortened(name) }
}

fn rows_area(film: Film) -> Area {
  start = film.scene.neighbors.map(neighbor => start_for(row_name(neighbor.name))).max()
    else panic("there's a neighbor")
  Area { left: start, top, width: right_margin - start, height: rows_bottom(film) - top }
}

fn x_at(rows: Area, tick: Tick) -> F64 { rows.left + rows.width * F64(tick) / F64(last_tick) }

fn draw_row(film: Film, rows: Area, index: Size) -> Html {
  neighbor = film.scene.neighbors[index]
  y = top + row_height * (F64(index) + 0.5)
  bars: List<Html> = film.stretches(index).map(stretch => {
    ends = [stretch.first, stretch.last].map(frame => vec2(x_at(rows, film.frames[frame]), y))
    "<path class=\"bar {stretch.heading.name}\" d=\"{through(ends)}\"/>"
  })

  """
    <g fill="{neighbor.color}">{label("end", vec2(rows.left - name_gap, y + 5.0), row_name(neighbor.name))}<g stroke="{neighbor.color}">{bars}</g></g>
    """
}

data Notch { day: F64, words: Text }

fn numbered_days(scene: Scene, least: F64) -> List<Notch> {
  step = drawing.round_step(least)
  drawing.multiples(step, scene.day(0), scene.day(last_tick)).map(day => {
    Notch { day, words: "day {wording.rounded(day, wording.places_for(step))}" }
  })
}

// Returns what to label a film's dates in, and how many of those to go from one label to the next.
fn spacing(least: F64) -> (Unit, Int) {
  if [1, 2, 5, 10].first_where(n => F64(n) >= least) is some(n) { return (:day, n) }
  if [1, 2, 3, 6].first_where(n => F64(n) * Unit.month.usual_days >= least) is some(n) {
    return (:month, n)
  }

  years = drawing.round_step(max(least / Unit.year.usual_days, 1.0)).round().to_int()
  (:year, years else panic("the calendar has 9,999 years"))
}

fn dated_days(scene: Scene, epoch: Date, least: F64) -> List<Notch> {
  (unit, step) = spacing(least)
  (first, last) = (calendar.date_at(epoch, scene, 0), calendar.date_at(epoch, scene, last_tick))
  var notches = List<Notch>()
  for count in unit.count(first)..=unit.count(last) {
    start = unit.start(count)
    day = calendar.day_of(epoch, start)
    if count % step == 0 and day >= scene.first_day {
      notches.push(Notch { day, words: unit.written(start) })
    }
  }

  // The whole film may be within one date.
  if notches.is_empty() {
    notches.push(Notch { day: scene.first_day, words: unit.written(first) })
  }

  notches
}

fn draw_days(film: Film, rows: Area, epoch: Date?) -> List<Html> {
  scene = film.scene
  least = scene.days / (max_notches * rows.width / width)  // days from one notch to the next
  notches = if epoch is some(day_0) {
    dated_days(scene, day_0, least)
  } else {
    numbered_days(scene, least)
  }

  notches.map(notch => {
    foot = vec2(rows.left + rows.width * (notch.day - scene.first_day) / scene.days, rows.bottom())
    words = label("axis middle", foot + vec2(0.0, 17.0), notch.words)
    drawing.grid_line(vec2(foot.x, top), foot, words)
  })
}

// The last line has the key, and a chosen loop's summary.
fn draw_foot(film: Film, rows: Area, chosen: Loop?) -> Html {
  var key = Line(:note, usual_key), summary: Html = ""
  if chosen is some(it) {
    if not it.passes.is_empty() { key = Line(:note, "{usual_key} A diamond is a pass.") }
    name = film.scene.neighbors[it.neighbor].name
    line =
      Line(:heading, wording.summary(film.scene, it)).squeezed(name, width, beside: key.width())
    key = key.scaled_like(line)
    summary = line.draw(vec2(left, rows.bottom() + 42.0))
  }

  """
    {key.draw(vec2(rows.right(), rows.bottom() + 40.0), :end)}
    {summary}
    """
}

pub fn draw(film: Film, animator: Animator, epoch: Date?, chosen: Loop?) -> Html {
  rows = rows_area(film)
  needle = Area { left: -1.0, top: -5.0, width: 2.0, height: rows.height + 10.0 }.rect("needle")
  """
    <g id="timeline">
    {captions.draw(film, animator, vec2(left + 10.0, caption_y), epoch)}
    {draw_foot(film, rows, chosen)}
    {rows.rect("panel")}
    {draw_days(film, rows, epoch)}
    {List.filled_by(film.scene.neighbors.size, index => draw_row(film, rows, index))}
    {animator.move("today", 0, film.frames.map(tick => vec2(x_at(rows, tick), top)), needle)}
    </g>
    """
}
