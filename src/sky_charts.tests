// These tests play the sky map and the close-ups of a finished picture. They read each chart by its
// own labeled grid, as a viewer would, and hold what it shows against the almanac.
import vectors { vec2 }
import ./almanac { Bearing, east_of }
import ./drawing { Area, Point }
import ./film { Film }
import ./kepler { Elements }
import ./player {
  SeenMark, Track, Trail, attribute, badges_in, center, marks_in, parts, passes_in, path, rect,
  stars_in, without_stars, words,
}
import ./samples { AnyOrbit, circle, pair, table_of }
import ./scene { SceneError }
import ./screening { AnyFilm, Sample, Screening, plain_picture }
import ./sky { Direction }
import ./stars { StarField }

// In pixels. Coordinates are written to a hundredth of one, and so is the grid that they're read
// by.
const rounding = 0.05

pub data GridLine { pixel: F64, degrees: F64 }
pub data Axis { first: GridLine, pixels_per_degree: F64 }

// The lines have to be evenly spaced. East is to the left and north is up, so the pixels fall.
fn Axis.new(lines: [GridLine]) -> Axis {
  var span = 0.0
  for i in 1..lines.size { span += east_of(lines[i - 1].degrees, lines[i].degrees) }
  pixels_per_degree = (lines[lines.size - 1].pixel - lines[0].pixel) / span
  axis = Axis { first: lines[0], pixels_per_degree }
  expect pixels_per_degree < 0.0
  for line in lines { expect axis.error(line.pixel, line.degrees) < rounding }
  axis
}

fn Axis.read(self, pixel: F64) -> F64 {
  @first.degrees + (pixel - @first.pixel) / @pixels_per_degree
}

// Returns how many pixels this one is from where these degrees belong.
fn Axis.error(self, pixel: F64, degrees: F64) -> F64 {
  (east_of(@read(pixel), degrees) * @pixels_per_degree).abs()
}

// A chart as a viewer finds it.
pub data SkyChart { svg: Text, area: Area, across: Axis, up: Axis }

pub fn SkyChart.new(svg: Str) -> SkyChart {
  var meridians = List<GridLine>(), parallels = List<GridLine>()
  for line in parts(svg, `<path class="grid"`) {
    ends = path(line)
    degrees = words(line).trim_suffix("°").to_float() else panic("it's labeled in degrees")
    if ends[0].x == ends[1].x {
      meridians.push(GridLine { pixel: ends[0].x, degrees })
    } else {
      parallels.push(GridLine { pixel: ends[0].y, degrees })
    }
  }

  area = rect(parts(svg, `<rect class="panel"`)[0])

  // A chart that was cut off at another's edges would be blank.
  clip = parts(svg, "<clipPath")[0]
  expect rect(clip) == area and attribute(clip, "clip-path") == "url(#{attribute(clip, "id")})"

  (across, up) = (Axis(meridians), Axis(parallels))
  key = "← forward (east)  ·  backward (west) →  ·  heights × "
  stretch = parts(svg, key)[0].cut('<').0.to_float() else panic("it says how it's stretched")
  measured = up.pixels_per_degree / across.pixels_per_degree
  expect stretch.is_near(measured, 0.06 * min(measured, 1.0))
  SkyChart { svg, area, across, up }
}

pub fn SkyChart.read(self, point: Point) -> Bearing {
  Bearing { longitude: @across.read(point.x), latitude: @up.read(point.y) }
}

fn SkyChart.is_at(self, point: Point, bearing: Bearing) -> Bool {
  @across.error(point.x, bearing.longitude) < rounding
    and @up.error(point.y, bearing.latitude) < rounding
}

fn SkyChart.covers(self, bearing: Bearing) -> Bool {
  middle = @read(@area.center())
  @across.error(@area.center().x, bearing.longitude) <= @area.width / 2.0 + rounding
    and (bearing.latitude - middle.latitude).abs() * -@up.pixels_per_degree <= @area.height / 2.0
}

// One copy of a planet or of the Sun, which travels one unbroken stroke.
pub data Traveler { svg: Text, display: Track, motion: Track }

fn travelers(svg: Str, class: Str) -> List<Traveler> {
  parts(svg, "<g class=\"{class}").map(part => {
    Traveler { svg: part, display: Track(part), motion: Track(parts(part, `class="traveler"`)[0]) }
  })
}

// Returns each place where a copy is shown, even if it's off the chart's edge.
pub fn shown_at(copies: [Traveler], time: F64) -> List<Point> {
  copies.filter_map(it => if it.display.is_shown(time) {
    it.motion.points_at(time)[0]
  } else {
    none
  })
}

// A body has to be shown if it's in the chart's part of the sky, and never anywhere else.
fn SkyChart.expect_in_place(self, shown: [Point], bearing: Bearing) {
  in_view = shown.filter(point => @area.shrunk(-2.0 * rounding).contains(point))
  expect in_view.all(point => @is_at(point, bearing))
  if @covers(bearing) { expect not in_view.is_empty() }
}

// Between frames a body goes straight, so it may stray a little. One that streaked across the map
// would be far off.
fn SkyChart.expect_near(self, shown: [Point], bearing: Bearing, degrees: F64) {
  expect not shown.is_empty()
  for seen in shown.map(point => @read(point)) {
    expect east_of(seen.longitude, bearing.longitude).hypot(seen.latitude - bearing.latitude)
      < degrees
  }
}

fn SkyChart.expect_sun(self, show: Screening) {
  (suns, home) = (travelers(@svg, "sunlight"), show.planets[0].elements)
  for frame in show.frames {
    @expect_in_place(shown_at(suns, frame.time), almanac.sun_in_sky(home, frame.day))
  }

  for step in show.steps(1) {
    @expect_near(shown_at(suns, step.time), almanac.sun_in_sky(home, step.day), 0.1)
  }
}

// The arrow is a triangle beside the globe, and its middle corner is its tip.
fn Traveler.points_left(self) -> Bool {
  corners = path(parts(@svg, `class="arrow"`)[0])
  expect corners[1].x.abs() > corners[0].x.abs() and corners[1].x * corners[0].x > 0.0
  corners[1].x < 0.0
}

// `layer` is the neighbor's position among those that this chart shows.
pub fn SkyChart.globes(self, show: Screening, layer: Size, planet: Size) -> List<Traveler> {
  group = parts(@svg, `<g class="globes"`)[layer]
  expect attribute(group, "fill") == show.planets[planet].color
  travelers(group, "going ")
}

fn expect_arrows(show: Screening, planet: Size, globes: [Traveler]) {
  steps = show.steps(planet)
  for globe in globes {
    points_left = globe.points_left()
    for step in steps {
      if globe.display.is_shown(step.time) { expect points_left == step.is_forward }
    }
  }
}

// Each copy of a neighbor draws one trail. That's empty until the copy sets out, and whole once
// it's gone, and in between its tip is under the globe.
fn SkyChart.expect_trails(self, show: Screening, layer: Size, planet: Size) {
  (group, globes) = (parts(@svg, `<g class="trails"`)[layer], @globes(show, layer, planet))
  expect attribute(group, "stroke") == show.planets[planet].color
  drawings = parts(group, `<path class="trail `)
  expect drawings.size == globes.size

  // None fades while it's still growing.
  for faded in parts(group, "<g opacity=") {
    trail = Trail(parts(faded, `<path class="trail `)[0])
    expect trail.drawn_length(Track(faded).times[1]) == trail.drawn_length(0.999)
  }

  times = show.frames.map(frame => frame.time) + show.steps(planet).map(step => step.time)
  for i, globe in globes {
    expect drawings[i].starts_with(if globe.points_left() { "forward" } else { "backward" })
    trail = Trail(drawings[i])
    for time in times {
      if globe.display.is_shown(time) {
        expect (trail.tip(time) - globe.motion.points_at(time)[0]).length() < rounding
      } else {
        whole = trail.lengths[trail.lengths.size - 1]
        is_ahead = time < globe.display.times[1]
        expect trail.drawn_length(time).is_near(if is_ahead { 0.0 } else { whole }, rounding)
      }
    }
  }
}

fn SkyChart.expect_marks_in_place(self, show: Screening) {
  for mark in marks_in(@svg) {
    expect @area.contains(mark.spot)
    expect @is_at(mark.spot, show.in_sky(show.planet_of(mark), show.frame_at(mark.time).day))
  }
}

// Each pass has one sign, which appears at its instant where the neighbor is, clear of the numbers.
fn SkyChart.expect_signs(self, show: Screening, layer: Size) {
  (seen, days) = (passes_in(@svg), show.pass_days())
  expect seen.size == days.size
  for i, pass in seen {
    expect show.day_at(pass.time).is_near(days[i], 1e-7 * show.days)
    expect @area.contains(pass.sign)
      and @is_at(pass.sign, show.in_sky(show.planets.size - 1, days[i]))

    // The trail goes straight between frames, so it's under the sign, if not its very middle.
    globes = shown_at(@globes(show, layer, show.planets.size - 1), pass.time)
    expect globes.any(at => (at - pass.sign).length() < 3.0)
    expect badges_in(@svg).all(badge => (badge.at - pass.sign).length() > badge.radius + 7.0)
  }
}

// In Arial, the letters of these tests' names are about seven pixels wide.
fn SkyChart.expect_whole_names(self, show: Screening, names: [Traveler]) {
  for name in names {
    (hops, half) = (Track(parts(name.svg, `<g class="hop"`)[0]), 3.5 * F64(words(name.svg).size))
    for frame in show.frames.filter(frame => name.display.is_shown(frame.time)) {
      planet = name.motion.points_at(frame.time)[0]
      if not @area.contains(planet) { continue }
      offset = player.numbers(hops.held_at(frame.time))
      middle = planet + vec2(offset[0], offset[1])
      expect [vec2(half, 6.0), vec2(-half, -6.0)].all(corner => @area.contains(middle + corner))
    }
  }
}

fn SkyChart.expect_true_map(self, show: Screening) {
  expect @read(@area.center()).longitude.is_near(180.0, 0.01)
  expect (@area.width / @across.pixels_per_degree).is_near(-360.0, 0.01)
  @expect_sun(show)
  @expect_signs(show, show.planets.size - 2)
  @expect_marks_in_place(show)
  for planet in 1..show.planets.size {
    globes = @globes(show, planet - 1, planet)
    names = travelers(@svg, "named").filter(name => words(name.svg) == show.planets[planet].name)
    expect names.all(name => attribute(name.svg, "fill") == show.planets[planet].color)
    for frame in show.frames {
      bearing = show.in_sky(planet, frame.day)
      expect @covers(bearing)
      @expect_in_place(shown_at(globes, frame.time), bearing)
      @expect_in_place(shown_at(names, frame.time), bearing)
    }

    for step in show.steps(planet) {
      @expect_near(shown_at(globes, step.time), show.in_sky(planet, step.day), 1.0)
      expect shown_at(names, step.time) == shown_at(globes, step.time)
    }

    @expect_whole_names(show, names)
    expect_arrows(show, planet, globes)
    @expect_trails(show, planet - 1, planet)
  }
}

// A chosen loop is in the middle third of the days, and its close-up may have other loops' marks.
fn is_of_subject(show: Screening, mark: SeenMark) -> Bool {
  share = (show.frame_at(mark.time).day - show.first_day) / show.days
  show.chosen is none
    or (show.planet_of(mark) == show.planets.size - 1 and 0.33333 < share < 0.66667)
}

// A close-up has to have its neighbor in place whenever it's on show, and dot in its loop.
fn SkyChart.expect_true_close_up(self, show: Screening, planet: Size) {
  expect words(@svg) == "Close-up of {show.planets[planet].name}&#39;s loop"
  (display, globes) = (Track(@svg), @globes(show, 0, planet))
  for frame in show.frames.filter(frame => display.is_shown(frame.time)) {
    @expect_in_place(shown_at(globes, frame.time), show.in_sky(planet, frame.day))
  }

  expect_arrows(show, planet, globes)
  @expect_trails(show, 0, planet)
  @expect_signs(show, 0)
  @expect_marks_in_place(show)

  (previews, trails) = (parts(@svg, `<path class="preview"`), parts(@svg, `<path class="trail `))
  expect not previews.is_empty()
  for dots in previews.map(preview => path(preview)) {
    expect trails.map(trail => path(trail)).any(line => {
      line.size == dots.size and (line[0] - dots[0]).length() < rounding
    })
  }

  for mark in marks_in(@svg).filter(mark => is_of_subject(show, mark)) {
    expect previews.any(preview => path(preview).has(mark.spot))
  }
}

// The map has to outline the part of the sky that a close-up shows, for as long as it shows it.
fn SkyChart.expect_viewfinder(self, viewfinder: Str, close_up: SkyChart) {
  expect Track(viewfinder) == Track(close_up.svg)
  boxes = parts(viewfinder.cut_text("</g>").0, "<rect").map(box => rect(box))
  width = close_up.area.width * @across.pixels_per_degree / close_up.across.pixels_per_degree
  height = close_up.area.height * @up.pixels_per_degree / close_up.up.pixels_per_degree
  for box in boxes {
    expect @is_at(box.center(), close_up.read(close_up.area.center()))
    expect box.width.is_near(width, rounding) and box.height.is_near(height, 2.0 * rounding)
  }

  // Where it straddles the edge, its parts add up to the whole.
  visible = boxes.sum(box => min(box.right(), @area.right()) - max(box.left, @area.left))
  expect visible.is_near(width, 2.0 * rounding)
}

// One close-up is on show at a time, and it holds the twin of the mark that's nearest in time.
fn expect_nearest_close_up(show: Screening, map: SkyChart, close_ups: [SkyChart]) {
  on_map = marks_in(map.svg)
  (displays, twins) = (close_ups.map(it => Track(it.svg)), close_ups.map(it => marks_in(it.svg)))
  expect twins.sum(own => own.size) == on_map.size
  for frame in show.frames {
    expect displays.count(display => display.is_shown(frame.time)) == 1
    shown = displays.find_where(display => display.is_shown(frame.time)) else panic("there's one")
    nearest = on_map.map(mark => (mark.time - frame.time).abs()).min()
    expect on_map.any(mark => {
      (mark.time - frame.time).abs() <= (nearest else 0.0) + 1e-7
        and twins[shown].any(twin => twin.is_twin_of(mark))
    })
  }
}

// There's just one, which is always on show, and has all of the loop in view and bright.
fn expect_chosen_close_up(show: Screening, map: SkyChart, close_ups: [SkyChart]) {
  [close_up] = close_ups else panic("there's one close-up")
  expect Track(close_up.svg) == Track { times: [0.0, 0.0], values: ["none", "inline"] }
  (on_map, own) = (marks_in(map.svg), marks_in(close_up.svg))
  expect own.all(mark => on_map.any(twin => twin.is_twin_of(mark)))
  [first, last] = own.filter(mark => is_of_subject(show, mark)) else panic("it has both turns")
  expect not first.is_forward and last.is_forward
  for frame in show.frames.filter(frame => first.time <= frame.time <= last.time) {
    expect close_up.covers(show.in_sky(show.planets.size - 1, frame.day))
  }

  for faded in parts(close_up.svg, "<g opacity=") { expect path(faded)[0] != first.spot }
}

fn expect_true_sky(show: Screening) {
  map = SkyChart(show.view("sky-map"))
  map.expect_true_map(show)

  close_ups = close_ups_in(show.svg)
  viewfinders = parts(map.svg, `<g class="viewfinders"`)
  expect viewfinders.size == close_ups.size
    and close_ups.is_empty() == show.film.reversals.is_empty()
  if show.chosen is not none {
    expect_chosen_close_up(show, map, close_ups)
  } else if not close_ups.is_empty() {
    expect_nearest_close_up(show, map, close_ups)
  }

  for i, close_up in close_ups {
    close_up.expect_true_close_up(show, show.planet_of(marks_in(close_up.svg)[0]))
    map.expect_viewfinder(viewfinders[i], close_up)
  }
}

test "all that the map and the close-ups show is where the almanac puts it" {
  expect_true_sky(each(Sample.all).screening())
}

test "the sky agrees with the almanac, whatever the orbits" (film: AnyFilm) {
  if film.screening() is some(show) { expect_true_sky(show) }
}

test "a chosen loop's sky agrees with the almanac, whatever the orbits" (film: AnyFilm) {
  set_time_limit(120s)
  if film.loop_screening() is some(show) { expect_true_sky(show) }
}

// Returns each of a chart's trails, as its heading and the way it runs, which has to be one way.
fn SkyChart.trails(self) -> List<Text> {
  parts(@svg, `<path class="trail `).map(trail => {
    xs = path(trail).map(point => point.x)
    steps = List.filled_by(xs.size - 1, i => xs[i + 1] - xs[i])
    expect steps.all(step => step.abs() < 5.0)
    expect steps.all(step => step <= 0.0) or steps.all(step => step >= 0.0)
    "{trail.cut('"').0} {if xs[0] > xs[xs.size - 1] { "left" } else { "right" }}"
  })
}

test "a planet that only crosses the map's edge goes off one side and on at the other" {
  show = Sample.no_reversal.screening()
  expect show.film.reversals.is_empty()
  expect SkyChart(show.view("sky-map")).trails() == ["forward left", "forward left", "forward left"]
}

test "a loop that straddles the edge crosses it three times, and reverses only twice" {
  // The planets pass at longitude 0 on day 160.
  show = Screening(table_of([circle(1.0, -160.0), circle(4.0, -20.0)]), 0.0, 320.0)
  expect show.film.reversals.size == 2
  expect SkyChart(show.view("sky-map")).trails().join(", ")
    == "forward left, forward left, backward right, backward right, forward left, forward left"
}

// The quick planet calls for thousands of frames, in each of which the slow one moves about as far
// as coordinates are rounded. So its path, as it's written, is a staircase.
test "a slow neighbor's trail keeps up with it in a film of many frames" {
  slow = Elements { ..circle(12.0, 90.0), tilt: 10.0 }
  show = Screening(table_of([circle(10.0, 0.0), slow, circle(0.2, 0.0)]), 0.0, 400.0)
  SkyChart(show.view("sky-map")).expect_trails(show, 0, 1)
}

test "a star is in the same part of the sky on the map and in a close-up" {
  film = Sample.edge_loop.screening().film
  field = StarField { seed: 1, stars: [Direction { longitude: 358 * sky.degree, latitude: 4.0 }] }
  svg = plain_picture(film, field, none)
  chart = SkyChart(player.view(svg, each("sky-map", "close-ups")))
  star = center(parts(chart.svg, `<g class="stars">`)[0].cut_text("</g>").0)
  expect chart.is_at(star, Bearing { longitude: 358.0, latitude: 4.0 })
}

// There are some in each quarter of the sky that a chart shows, and none is beyond a pole.
fn SkyChart.expect_scattered_stars(self) {
  seen = stars_in(@svg)
  expect seen.size >= 40 and seen.all(star => @area.contains(star))
  expect seen.all(star => @up.read(star.y).abs() < 90.0 + rounding / -@up.pixels_per_degree)

  (north, south) = (min(@up.read(@area.top), 90.0), max(@up.read(@area.bottom()), -90.0))
  quarters = seen.map(star => (star.x < @area.center().x, @up.read(star.y) < (north + south) / 2.0))
  expect Set.of(quarters).size == 4
}

type Doublings = Int where 0 <= it <= 9

// The farther out a neighbor is, the smaller its loops are.
data FarFilm { home: AnyOrbit, other: AnyOrbit, farther: Doublings }

// Returns none if the planets run into each other, which the command refuses.
fn FarFilm.film(self) -> Film? {
  (home, near, times) = (@home.elements(), @other.elements(), F64(2).powi(@farther))
  far = Elements { ..near, size: near.size * times, period: near.period * times.pow(1.5) }
  Film(pair(home, far, 1.5 * home.period), 5) catch SceneError.collision(_, _) { return none }
}

pub fn close_ups_in(svg: Str) -> List<SkyChart> {
  parts(svg.cut_text(`<g id="timeline"`).0, `<g class="close-up"`).map(it => SkyChart(it))
}

test "every close-up has 40 stars or more, and the seed changes only them" (
  far: FarFilm,
  seed: u8,
) {
  set_time_limit(120s)
  film = far.film() else return
  [svg, reseeded] = [seed, seed +% 1].map(it => plain_picture(film, stars.scatter(it), none))
    else panic("there are two")
  expect without_stars(svg) == without_stars(reseeded)
  others = close_ups_in(reseeded)
  for i, close_up in close_ups_in(svg) {
    close_up.expect_scattered_stars()
    other_stars = stars_in(others[i].svg)
    expect stars_in(close_up.svg).count(star => other_stars.has(star)) < 3
  }
}
