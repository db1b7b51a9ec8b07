// The strip along the bottom: captions for the latest reversals, and a row of days for each
// neighbor.
import markup
import time { Date }
import vectors { vec2 }
import ./animation { Animator }
import ./captions
import ./drawing { Area, label, through }
import ./film { Film }
import ./scene { Tick, last_tick }
import ./wording

const left = 150.0
const width = 1410.0
const caption_y = 894.0
const top = 918.0
const row_height = 20.0

fn rows_bottom(film: Film) -> F64 { top + row_height * F64(film.scene.neighbors.size) }

pub fn bottom(film: Film) -> F64 { rows_bottom(film) + 56.0 }

fn x_at(tick: Tick) -> F64 { left + width * F64(tick) / F64(last_tick) }

fn draw_row(film: Film, index: Size) -> Html {
  neighbor = film.scene.neighbors[index]
  y = top + row_height * (F64(index) + 0.5)
  bars: List<Html> = film.stretches(index).map(stretch => {
    ends = [stretch.first, stretch.last].map(frame => vec2(x_at(film.frames[frame]), y))
    "<path class=\"bar {stretch.heading.name}\" d=\"{through(ends)}\"/>"
  })

  """
    <g fill="{neighbor.color}">{label("end", vec2(left - 12.0, y + 5.0), neighbor.name)}<g stroke="{neighbor.color}">{bars}</g></g>
    """
}

fn draw_days(film: Film) -> List<Html> {
  scene = film.scene
  step = drawing.round_step(scene.days / 14.0)
  drawing.multiples(step, scene.day(0), scene.day(last_tick)).map(day => {
    foot = vec2(left + width * (day - scene.first_day) / scene.days, rows_bottom(film))
    words = "day {wording.rounded(day, wording.places_for(step))}"
    drawing.grid_line(vec2(foot.x, top), foot, label("axis middle", foot + vec2(0.0, 17.0), words))
  })
}

pub fn draw(film: Film, animator: Animator, epoch: Date? = none) -> Html {
  rows = Area { left, top, width, height: rows_bottom(film) - top }
  needle = Area { left: -1.0, top: -5.0, width: 2.0, height: rows.height + 10.0 }.rect("needle")
  key = "Thick lines are backward motion. Playback slows at each numbered turn."
  """
    <g id="timeline">
    {captions.draw(film, animator, vec2(left + 10.0, caption_y), epoch)}
    {label("note end", vec2(rows.right(), rows.bottom() + 40.0), key)}
    {rows.rect("panel")}
    {draw_days(film)}
    {List.filled_by(film.scene.neighbors.size, index => draw_row(film, index))}
    {animator.move("today", 0, film.frames.map(tick => vec2(x_at(tick), top)), needle)}
    </g>
    """
}
