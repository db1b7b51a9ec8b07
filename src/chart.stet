// A rectangle of the sky, with its stars and grid. East is to the left, as it is overhead at night.
import markup
import vectors { vec2 }
import ./drawing { Area, Point, grid_line, label, px }
import ./lettering { Line }
import ./sky { Direction, Longitude, degree }
import ./wording

// `middle` is the direction at the center of `area`. The width and height are in degrees.
pub data Chart { area: Area, middle: Direction, width: F64, height: F64 }

const star_colors: List<Text> = ["#ffffff", "#cfdcff", "#fff1d6", "#e6ecff", "#ffdcc2"]

// `offset` is how far east of the middle the point is, as in a Leg.
pub fn Chart.project(self, offset: Int, latitude: F64) -> Point {
  @area.center() - vec2(
    sky.to_degrees(offset) / @width * @area.width,
    (latitude - @middle.latitude) / @height * @area.height,
  )
}

pub fn Chart.place(self, direction: Direction) -> Point {
  @project(sky.drift(@middle.longitude, direction.longitude), direction.latitude)
}

// Returns how much taller a degree is than it's wide.
fn Chart.stretch(self) -> F64 { (@area.height / @height) / (@area.width / @width) }

// Draws the brightest `count` of the stars that are in view.
fn Chart.draw_stars(self, stars: [Direction], count: Int) -> List<Html> {
  var drawn = List<Html>()
  for index, star in stars {
    if drawn.size == count { break }
    at = @place(star)
    if not @area.contains(at) { continue }
    radius = 0.5 + 1.9 / (1.0 + 60.0 * F64(drawn.size) / F64(count)).pow(0.6)
    color = star_colors[index % star_colors.size]
    drawn.push("<circle cx=\"{px(at.x)}\" cy=\"{px(at.y)}\" r=\"{px(radius)}\" fill=\"{color}\"/>")
  }

  drawn
}

fn Chart.draw_meridians(self) -> List<Html> {
  middle = sky.to_degrees(@middle.longitude)
  step = if @width > 100.0 { 30.0 } else { drawing.round_step(@width / 10.0) }
  drawing.multiples(step, middle - @width / 2.0, middle + @width / 2.0).map(longitude => {
    x = @area.center().x - (longitude - middle) / @width * @area.width
    foot = vec2(x, @area.bottom())
    words = "{wording.rounded(longitude.floor_mod(360.0), 2)}°"
    grid_line(vec2(x, @area.top), foot, label("axis middle", foot + vec2(0.0, 16.0), words))
  })
}

// Returns how far south and north its sky goes. A tall chart has none beyond a pole.
pub fn Chart.latitudes(self) -> (F64, F64) {
  (max(@middle.latitude - @height / 2.0, -90.0), min(@middle.latitude + @height / 2.0, 90.0))
}

fn Chart.draw_parallels(self) -> List<Html> {
  (south, north) = @latitudes()
  drawing.multiples(drawing.round_step(@height / 7.0), south, north).map(latitude => {
    y = @project(0, latitude).y
    words = label("axis end", vec2(@area.left - 6.0, y + 4.0), "{wording.rounded(latitude, 2)}°")
    grid_line(vec2(@area.left, y), vec2(@area.right(), y), words)
  })
}

// `words` have a planet's `name` in them.
pub fn Chart.draw_heading(self, words: Str, name: Str) -> Html {
  // That's one place from 1 up, and two significant digits below that.
  stretch = wording.rounded(@stretch(), wording.places_for(@stretch()) + 1)
  note = Line(:note, "← forward (east)  ·  backward (west) →  ·  heights × {stretch}")
  heading = Line(:heading, words).squeezed(name, @area.width, beside: note.width())
  """
    {heading.draw(vec2(@area.left, @area.top - 14.0))}
    {note.scaled_like(heading).draw(vec2(@area.right(), @area.top - 14.0), :end)}
    """
}

// Draws `content` over the stars, cut off at the edges. Each chart in a file needs its own `id`.
pub fn Chart.draw(self, id: Int, stars: [Direction], star_count: Int, content: Html) -> Html {
  """
    {@area.rect("panel")}
    {@draw_meridians()}{@draw_parallels()}
    <clipPath id="frame-{id}">{@area.rect("frame")}</clipPath>
    <g clip-path="url(#frame-{id})">
    <g class="stars">{@draw_stars(stars, star_count)}</g>
    {content}
    </g>
    """
}
