// Lays the views out in one SVG file.
import markup
import time { Date }
import vectors { vec2 }
import ./animation { Animator, Seconds }
import ./close_ups
import ./drawing { Area, label }
import ./film { Film }
import ./layout { left_margin, page_width, right_margin }
import ./lettering { Line }
import ./loops { Loop }
import ./overhead { Overhead }
import ./running_date
import ./scene { Body }
import ./sky_map
import ./stars { StarField }
import ./timeline

const style: Html = embed "style.svg"

const explanation = "No planet really turns around. When one overtakes another, the sight line between them swings the other way for a while."

// With more, the numbers bury the sky, and the file is too big to show.
const max_reversals = 200

pub data TooManyReversals { count: Int, is_loop: Bool }

pub TooManyReversals is Shown {
  fn text(self) -> Text {
    advice = if @is_loop {
      "Try --loop with fewer neighbors to --watch"
    } else {
      "Try --watch to show fewer neighbors, or fewer --days"
    }

    "the picture would have {@count} reversals, and the limit is {max_reversals}. {advice}"
  }
}

// Each reversal adds time, so that a busy film isn't rushed.
fn default_seconds(film: Film) -> Seconds { 18 + 3 * film.reversals.size }

pub fn draw(
  film: Film,
  field: StarField,
  seconds: Seconds?,
  epoch: Date?,
  chosen: Loop?,
  fitted: Body?,
) -> Text {
  claim fails == (film.reversals.size > 200)

  if film.reversals.size > max_reversals {
    fail TooManyReversals { count: film.reversals.size, is_loop: chosen is not none }
  }

  animator = Animator(film, seconds else default_seconds(film))
  enlarged = close_ups.plan(film, chosen)
  passes = chosen?.passes else []
  title = "Why planets go backward, as seen from {film.scene.home.name}"
  readings = running_date.plan(film.scene, epoch)
  top_line = Line(:title, title).squeezed(
    film.scene.home.name,
    right_margin - left_margin,
    beside: running_date.widest(readings),
  )
  page = Area { left: 0.0, top: 0.0, width: page_width, height: timeline.bottom(film) }
  svg: Html = """
    <svg xmlns="http://www.w3.org/2000/svg" viewBox="0 0 {page.width} {page.height}">
    <title>{title}</title>
    {style}
    {page.rect("backdrop")}
    {top_line.draw(vec2(left_margin, 54.0))}
    {label("subtitle", vec2(left_margin, 82.0), explanation)}
    {running_date.draw(readings, film, animator, top_line)}
    {Overhead(film, fitted).draw(film, animator, passes, epoch)}
    {sky_map.draw(film, animator, field.stars, enlarged, passes)}
    {close_ups.draw(enlarged, film, animator, field)}
    {timeline.draw(film, animator, epoch, chosen)}
    </svg>

    """

  svg.xml()
}
