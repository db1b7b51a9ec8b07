// The strip along the bottom: a caption for the latest reversal, and a row of days for each
// neighbor.
import markup
import vectors { vec2 }
import ./animation { Animator }
import ./drawing { Area, label, through }
import ./film { Film }
import ./marks
import ./scene { Tick, last_tick }
import ./wording

const left = 150.0
const width = 1410.0
const caption_y = 842.0
const top = 866.0
const row_height = 20.0

// A caption goes after this long, so that its day isn't taken for the current one.
const caption_ticks = last_tick / 12

fn rows_bottom(film: Film) -> F64 { top + row_height * F64(film.scene.neighbors.size) }

pub fn bottom(film: Film) -> F64 { rows_bottom(film) + 36.0 }

fn x_at(tick: Tick) -> F64 { left + width * F64(tick) / F64(last_tick) }

fn draw_captions(film: Film, animator: Animator) -> List<Html> {
  film.reversals.map(reversal => {
    next_tick = film.reversals.get(reversal.number)?.tick else last_tick
    stale_at = min(next_tick, reversal.tick + caption_ticks)
    last = film.frames.partition_point(tick => tick < stale_at)
    spell = animator.spell(
      film.frame_at(reversal.tick),
      last,
      is_replaced: reversal.number < film.reversals.size,
    )
    words =
      label("heading", vec2(left + 30.0, caption_y + 7.0), wording.sentence(film.scene, reversal))
    caption: Html = "{marks.badge(film, reversal, vec2(left + 10.0, caption_y))}{words}"
    animator.show("caption", [spell], caption)
  })
}

fn draw_row(film: Film, index: Size) -> Html {
  neighbor = film.scene.neighbors[index]
  y = top + row_height * (F64(index) + 0.5)
  bars: List<Html> = film.stretches(index).map(stretch => {
    ends = [stretch.first, stretch.last].map(frame => vec2(x_at(film.frames[frame]), y))
    "<path class=\"bar {stretch.heading.name}\" d=\"{through(ends)}\"/>"
  })

  """
    <g fill="{neighbor.color}">{label("end", vec2(left - 12.0, y + 5.0), neighbor.name)}<g stroke="{neighbor.color}">{bars}</g></g>
    """
}

fn draw_days(film: Film) -> List<Html> {
  scene = film.scene
  step = drawing.round_step(scene.days / 14.0)
  drawing.multiples(step, scene.day(0), scene.day(last_tick)).map(day => {
    foot = vec2(left + width * (day - scene.first_day) / scene.days, rows_bottom(film))
    words = "day {wording.rounded(day, wording.places_for(step))}"
    drawing.grid_line(vec2(foot.x, top), foot, label("axis middle", foot + vec2(0.0, 17.0), words))
  })
}

pub fn draw(film: Film, animator: Animator) -> Html {
  rows = Area { left, top, width, height: rows_bottom(film) - top }
  needle = Area { left: -1.0, top: -5.0, width: 2.0, height: rows.height + 10.0 }.rect("needle")
  key = "Thick lines are backward motion. Playback slows at each numbered turn."
  """
    <g id="timeline">
    {draw_captions(film, animator)}
    {label("note end", vec2(rows.right(), caption_y + 7.0), key)}
    {rows.rect("panel")}
    {draw_days(film)}
    {List.filled_by(film.scene.neighbors.size, index => draw_row(film, index))}
    {animator.move("today", 0, film.frames.map(tick => vec2(x_at(tick), top)), needle)}
    </g>
    """
}
