// A loop is small on the whole map, so a second chart enlarges whichever is nearest in time,
// or the one that was chosen.
import markup
import ./animation { Animator, Spell }
import ./chart { Chart }
import ./drawing { Area }
import ./film { Film, Stretch }
import ./layout { page_width }
import ./lettering { Line }
import ./loops { Loop }
import ./passes { Pass }
import ./reversals { Heading, Reversal }
import ./sky { Direction }
import ./stars { StarField }
import ./trails
import ./wording

const area = layout.sky_area(top: 475.0, height: 315.0)
const star_count = 160
const min_width_degrees = 2.0

// A flat loop is stretched to fill the chart, but by no more than this.
const max_stretch = 10.0

pub data CloseUp {
  neighbor: Size,
  chart: Chart,
  subject: Stretch,          // the loop
  stretches: List<Stretch>,  // the loop, and those that lead into it and out of it
  reversals: List<Reversal>,
  passes: List<Pass> = [],
  spells: List<Spell>,
}

// Fits a chart to a loop, in which the frames `from` to `to` are drawn.
fn frame_loop(path: [Direction], stretch: Stretch, from: Size, to: Size, width: F64) -> Chart {
  longitude = sky.wrapped(path[stretch.first].longitude + stretch.drifts(path).sum() / 2)

  // The height also has to fit the way in and the way out, as far as the chart's sides.
  var first = stretch.first, last = stretch.last
  while first > from and is_near(path[first - 1], longitude, width) { first -= 1 }
  while last < to and is_near(path[last + 1], longitude, width) { last += 1 }
  var south = 90.0, north = -90.0
  for direction in path[first..last + 1] {
    south = min(south, direction.latitude)
    north = max(north, direction.latitude)
  }

  height = max(1.4 * (north - south), width * area.height / area.width / max_stretch)
  Chart { area, middle: Direction { longitude, latitude: (south + north) / 2.0 }, width, height }
}

fn is_near(direction: Direction, middle: sky.Longitude, width: F64) -> Bool {
  sky.to_degrees(sky.drift(middle, direction.longitude).abs()) <= width / 2.0
}

// Returns the frame that's shown halfway between two reversals.
fn cut_between(film: Film, earlier: Reversal, later: Reversal) -> Size {
  halfway = (
    film.beats[film.frame_at(earlier.timing.tick)] + film.beats[film.frame_at(later.timing.tick)]
  ) / 2
  film.beats.partition_point(beat => beat < halfway)
}

// Returns when this reversal is the nearest one.
fn spell_for(film: Film, reversal: Reversal) -> Spell {
  (earlier, later) = (film.reversals.get(reversal.number - 2), film.reversals.get(reversal.number))
  Spell {
    first: earlier.map(other => cut_between(film, other, reversal)) else 0,
    until: later.map(other => cut_between(film, reversal, other)),
  }
}

fn width_for(loop_degrees: F64) -> F64 { (2.2 * loop_degrees).clamp(min_width_degrees, 360.0) }

fn plan_loops(film: Film, neighbor: Size) -> List<CloseUp> {
  (stretches, path) = (film.stretches(neighbor), film.sky_paths[neighbor])
  turns = film.reversals.filter(reversal => reversal.neighbor == neighbor)
  if turns.is_empty() { return [] }

  // A neighbor that orbits the wrong way goes backward most of the time, and loops forward.
  goes_backward = stretches.sum(stretch => stretch.drifts(path).sum()) < -sky.half_circle
  looping: Heading = if goes_backward { :forward } else { :backward }

  // They all have one scale, which also suits a loop that the film's start or end cuts short.
  sweeps = stretches
    .filter(stretch => stretch.heading == looping)
    .map(stretch => stretch.drifts(path).sum().abs())
  widest = sweeps.max() else panic("a turn has each heading on one side of it")
  width = width_for(sky.to_degrees(widest))

  var close_ups = List<CloseUp>()
  for i, stretch in stretches {
    if stretch.heading != looping { continue }
    (first, last) = (max(i - 1, 0), min(i + 1, turns.size))
    around = stretches[first..last + 1]
    close_ups.push(CloseUp {
      neighbor,
      chart: frame_loop(path, stretch, around[0].first, around[around.size - 1].last, width),
      subject: stretch,
      stretches: around,
      reversals: turns[first..last],
      spells: turns[first..last].map(reversal => spell_for(film, reversal)),
    })
  }

  close_ups
}

// The neighbor may have other loops in the film, which are drawn where they come into view.
fn plan_chosen(film: Film, chosen: Loop) -> CloseUp {
  path = film.sky_paths[chosen.neighbor]
  chart = frame_loop(path, chosen.stretch, 0, film.last_frame(), width_for(chosen.degrees))
  CloseUp {
    neighbor: chosen.neighbor,
    chart,
    subject: chosen.stretch,
    stretches: film.stretches(chosen.neighbor),
    reversals: film.reversals.filter(reversal => {
      reversal.neighbor == chosen.neighbor
        and area.contains(chart.place(path[film.frame_at(reversal.timing.tick)]))
    }),
    passes: chosen.passes,
    spells: [Spell { first: 0, until: none }],
  }
}

pub fn plan(film: Film, chosen: Loop?) -> List<CloseUp> {
  if chosen is some(it) { return [plan_chosen(film, it)] }
  var close_ups = List<CloseUp>()
  for neighbor in 0..film.scene.neighbors.size { close_ups.append(plan_loops(film, neighbor)) }
  close_ups
}

fn CloseUp.draw(self, id: Int, film: Film, animator: Animator, field: StarField) -> Html {
  layers = trails.draw_neighbor(@chart, animator, film, @neighbor, @stretches, @subject)
  drawn = trails.draw_marks(@chart, animator, film, @reversals, @passes)
  content: Html = """
    {trails.draw_preview(@chart, film, @neighbor, @subject)}
    {layers.trails}
    {drawn.pins}
    {trails.draw_signs(@chart, animator, film, @passes)}
    {drawn.numbers}
    {layers.globes}
    """

  name = film.scene.neighbors[@neighbor].name
  heading = @chart.draw_heading("Close-up of {name}'s loop", name)
  panel = @chart.draw(id, field.enough_for(@chart), star_count, content)
  animator.show("close-up", @spells, "{heading}{panel}")
}

pub fn draw(close_ups: [CloseUp], film: Film, animator: Animator, field: StarField) -> Html {
  if close_ups.is_empty() {
    room = 2.0 * (page_width - area.center().x)
    line = Line(:subtitle, wording.no_reversals(film.scene)).squeezed(film.scene.home.name, room)
    return line.draw(area.center(), :middle)
  }

  charts = List.filled_by(close_ups.size, i => close_ups[i].draw(i + 1, film, animator, field))
  """
    <g id="close-ups">{charts}</g>
    """
}
