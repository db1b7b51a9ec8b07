// The map of the whole band of sky in which the neighbors move.
import markup
import ./animation { Animator }
import ./chart { Chart }
import ./drawing { Area, label }
import ./film { Film }
import ./sky { Direction, half_circle }
import ./trails

const area = Area { left: 790.0, top: 140.0, width: 770.0, height: 270.0 }
const star_count = 450

// A planet strays only a few degrees from the Sun's path, so the map is stretched to show them.
fn fit(paths: [List<Direction>]) -> Chart {
  var highest = 2.0
  for path in paths {
    for direction in path { highest = max(highest, direction.latitude.abs()) }
  }

  middle = Direction { longitude: half_circle, latitude: 0.0 }
  Chart { area, middle, width: 360.0, height: 2.0 * min(1.3 * highest, 100.0) }
}

pub fn draw(film: Film, animator: Animator, stars: [Direction]) -> Html {
  paths = film.scene.neighbors.map(neighbor => film.sky_path(neighbor))
  chart = fit(paths)
  layers = List.filled_by(paths.size, i => {
    trails.draw_neighbor(chart, animator, film.scene.neighbors[i], paths[i], film.stretches(i))
  })

  content: Html = """
    {trails.draw_sun(chart, animator, film)}
    {layers.map(layer => layer.trails)}
    {trails.draw_marks(chart, animator, film, film.reversals, paths)}
    {layers.map(layer => layer.globes)}
    """

  """
    <g id="sky-map">
    {chart.draw_heading("The sky from {film.scene.home.name}")}
    {chart.draw(0, stars, star_count, content)}
    </g>
    """
}
