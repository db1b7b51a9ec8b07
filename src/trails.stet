// What moves on a chart: each neighbor with the trail that it leaves, and the Sun.
import markup
import vectors { vec2 }
import ./animation { Animator }
import ./chart { Chart }
import ./drawing { Point, through }
import ./film { Film, Stretch }
import ./marks
import ./names { Name }
import ./passes { Pass }
import ./reversals { Heading, Reversal }
import ./signs
import ./sky { Direction }

// One leg of a path, with a point for each frame from `first` on.
data Stroke { first: Size, points: List<Point> }

// `path` begins at the frame `first`.
fn strokes(chart: Chart, first: Size, path: [Direction]) -> List<Stroke> {
  sky.legs(path.map(direction => direction.longitude), chart.middle.longitude).map(leg => Stroke {
    first: first + leg.first,
    points: List.filled_by(leg.offsets.size, i => {
      chart.project(leg.offsets[i], path[leg.first + i].latitude)
    }),
  })
}

// Each stroke has its own copy of the traveler, so none has to jump from one edge to the other.
fn Stroke.carry(
  self,
  animator: Animator,
  class: Str,
  traveler: Html,
  is_replaced: Bool = false,
) -> Html {
  spell = animator.spell(@first, @first + @points.size - 1, is_replaced)
  animator.show(class, [spell], animator.move("traveler", @first, @points, traveler))
}

fn globe(heading: Heading) -> Html {
  arrow = if heading == :forward { "M-10,-5 -18,0 -10,5Z" } else { "M10,-5 18,0 10,5Z" }
  """
    <circle r="6"/><path class="arrow" d="{arrow}"/>
    """
}

// The two are separate so that one neighbor's trail never covers another's globe.
pub data Layers { trails: Html, globes: Html }

// Draws a neighbor during some stretches, of which `subject` never fades.
pub fn draw_neighbor(
  chart: Chart,
  animator: Animator,
  film: Film,
  index: Size,
  stretches: [Stretch],
  subject: Stretch? = none,
) -> Layers {
  (neighbor, path) = (film.scene.neighbors[index], film.sky_paths[index])
  var trails = List<Html>(), globes = List<Html>()
  for i, stretch in stretches {
    way = stretch.heading.name

    // Only the latest three stretches are bright, so that a busy map still shows a loop clearly.
    fades_at = if stretch == subject { none } else { stretches.get(i + 3)?.first }
    for stroke in strokes(chart, stretch.first, path[stretch.first..stretch.last + 1]) {
      trail = animator.trace("trail {way}", stroke.first, stroke.points)
      trails.push(if fades_at is some(frame) { animator.fade(frame, trail) } else { trail })
      traveler = globe(stretch.heading)
      globes.push(stroke.carry(animator, "going {way}", traveler, stretch.ends_in_turn))
    }
  }

  Layers {
    trails: "<g class=\"trails\" stroke=\"{neighbor.color}\">{trails}</g>\n",
    globes: "<g class=\"globes\" fill=\"{neighbor.color}\">{globes}</g>\n",
  }
}

// A neighbor's name has a copy for each stroke, as its globe does.
pub fn names_of(chart: Chart, film: Film, index: Size) -> List<Name> {
  strokes(chart, 0, film.sky_paths[index]).map(stroke => Name {
    body: film.scene.neighbors[index],
    reach: vec2(18.0, 10.0),
    first: stroke.first,
    path: stroke.points,
  })
}

// Dots in a stretch before the neighbor gets there.
pub fn draw_preview(chart: Chart, film: Film, index: Size, stretch: Stretch) -> List<Html> {
  (color, path) = (film.scene.neighbors[index].color, film.sky_paths[index])
  strokes(chart, stretch.first, path[stretch.first..stretch.last + 1]).map(stroke => {
    "<path class=\"preview\" stroke=\"{color}\" d=\"{through(stroke.points)}\"/>"
  })
}

pub fn draw_sun(chart: Chart, animator: Animator, film: Film) -> List<Html> {
  path = film.frames.map(tick => sky.sun_direction(film.scene, tick))
  sun: Html = """
    <circle r="22" fill="url(#glow)"/><circle class="sun" r="7"/>
    """

  strokes(chart, 0, path).map(stroke => stroke.carry(animator, "sunlight", sun))
}

pub fn draw_signs(chart: Chart, animator: Animator, film: Film, passes: [Pass]) -> List<Html> {
  passes.map(pass => signs.show(film, animator, pass, signs.sign(chart.place(pass.direction))))
}

// A loop's left end is where it turns backward, so that badge goes to the left.
pub fn draw_marks(
  chart: Chart,
  animator: Animator,
  film: Film,
  reversals: [Reversal],
  passes: [Pass],
) -> marks.Drawn {
  inside = chart.area.shrunk(marks.badge_radius)
  signed = passes.map(pass => chart.place(pass.direction))
  marks.draw(
    film,
    animator,
    reversals,
    badge => inside.contains(badge) and signs.allow_badge(signed, badge),
    reversal => marks.Spot {
      at: chart.place(film.sky_paths[reversal.neighbor][film.frame_at(reversal.timing.tick)]),
      outward: vec2(if reversal.heading == :backward { -1.0 } else { 1.0 }, 0.0),
    },
  )
}
