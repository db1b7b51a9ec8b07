// The map of the whole band of sky in which the neighbors move.
import markup
import ./animation { Animator }
import ./chart { Chart }
import ./close_ups { CloseUp }
import ./drawing { Area, label }
import ./film { Film }
import ./layout
import ./names
import ./passes { Pass }
import ./sky { Direction, half_circle }
import ./trails

const area = layout.sky_area(top: 140.0, height: 270.0)
const star_count = 450

// A planet strays only a few degrees from the Sun's path, so the map is stretched to show them.
fn chart_for(paths: [List<Direction>]) -> Chart {
  var highest = 2.0
  for path in paths {
    for direction in path { highest = max(highest, direction.latitude.abs()) }
  }

  middle = Direction { longitude: half_circle, latitude: 0.0 }
  Chart { area, middle, width: 360.0, height: 2.0 * min(1.3 * highest, 100.0) }
}

// Outlines a close-up's part of the sky, at both ends of the map if it straddles the edge.
fn draw_viewfinder(chart: Chart, animator: Animator, close_up: CloseUp) -> Html {
  center = chart.place(close_up.chart.middle)
  width = area.width * close_up.chart.width / chart.width
  height = area.height * close_up.chart.height / chart.height
  boxes = [-area.width, 0.0, area.width].map(shift => {
    Area { left: center.x + shift - width / 2.0, top: center.y - height / 2.0, width, height }
  })

  outlines = boxes
    .filter(box => box.left < area.right() and box.right() > area.left)
    .map(box => box.rect("viewfinder"))
  animator.show("viewfinders", close_up.spells, "{outlines}")
}

pub fn draw(
  film: Film,
  animator: Animator,
  stars: [Direction],
  close_ups: [CloseUp],
  passes: [Pass],
) -> Html {
  chart = chart_for(film.sky_paths)
  layers = List.filled_by(film.scene.neighbors.size, i => {
    trails.draw_neighbor(chart, animator, film, i, film.stretches(i))
  })

  named = List.filled_by(layers.size, i => trails.names_of(chart, film, i)).join([])
  drawn = trails.draw_marks(chart, animator, film, film.reversals, passes)
  content: Html = """
    {close_ups.map(close_up => draw_viewfinder(chart, animator, close_up))}
    {trails.draw_sun(chart, animator, film)}
    {layers.map(layer => layer.trails)}
    {drawn.pins}
    {trails.draw_signs(chart, animator, film, passes)}
    {names.draw(named, drawn.badges, :box(area), animator, is_clipped: true)}
    {drawn.numbers}
    {layers.map(layer => layer.globes)}
    """

  """
    <g id="sky-map">
    {chart.draw_heading("The sky from {film.scene.home.name}", film.scene.home.name)}
    {chart.draw(0, stars, star_count, content)}
    </g>
    """
}
