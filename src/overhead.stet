// The orrery: the orbits from above, to scale, with a sight line to each neighbor.
import markup
import time { Date }
import vectors { Vec3, vec2 }
import ./animation { Animator, Spell }
import ./drawing { Area, Bounds, Disc, Point, label, px, through }
import ./film { Film }
import ./instants { Tick }
import ./kepler { Vector }
import ./layout { left_margin }
import ./marks { Badge }
import ./names { Name }
import ./passes { Pass }
import ./scene { Body, Scene }
import ./signs { Crowd, Lineup }
import ./wording

const sun_at: Point = vec2(380.0, 475.0)
const radius = 335.0
const panel = Disc { center: sun_at, radius }

// A pass's words may go past the rim, as far as the page's edge and the other views.
const words_area = Area { left: 10.0, top: 135.0, width: 735.0, height: 685.0 }

// Names on orbits that are smaller than this would pile up on the Sun.
const min_named_radius = 45.0

// Only a view that `is_zoomed` can have a planet beyond its rim.
pub type Overhead { pixels_per_unit: F64, is_zoomed: Bool }

// Returns the scale that fits these orbits, except for a part that's far beyond anywhere its planet
// goes in this film.
fn scale_for(film: Film, bodies: [Body]) -> F64 {
  var extent = 0.0
  for body in bodies {
    var visited = 0.0
    for tick in film.frames {
      visited = max(visited, film.scene.motion(body, tick).position.length())
    }

    extent = max(extent, min(body.orbit.size * (1.0 + body.orbit.shape), 1.25 * visited))
  }

  0.86 * radius / extent
}

// Fits every orbit, or just home's and the `fitted` one.
pub fn Overhead.new(film: Film, fitted: Body?) -> Overhead {
  for_all = scale_for(film, film.scene.bodies())
  pixels_per_unit = if fitted is some(body) {
    scale_for(film, [film.scene.home, body])
  } else {
    for_all
  }

  Overhead { pixels_per_unit, is_zoomed: pixels_per_unit > for_all }
}

fn Overhead.project(self, position: Vector) -> Point {
  sun_at + vec2(position.x, -position.y).scale(@pixels_per_unit)
}

fn Overhead.place(self, scene: Scene, body: Body, tick: Tick) -> Point {
  @project(scene.motion(body, tick).position)
}

// Runs from home through the neighbor, and on past the rim, since the stars are far beyond it.
fn Overhead.sight_line(self, scene: Scene, neighbor: Body, tick: Tick) -> (Point, Point) {
  home = @place(scene, scene.home, tick)
  (home, home + (@place(scene, neighbor, tick) - home).normalize_or_zero().scale(2.0 * radius))
}

// The line is bolder while its neighbor goes backward.
fn Overhead.draw_sight_line(self, film: Film, animator: Animator, index: Size) -> Html {
  neighbor = film.scene.neighbors[index]
  ends = film.frames.map(tick => @sight_line(film.scene, neighbor, tick))
  spells = film.stretches(index)
    .filter(stretch => stretch.heading == :backward)
    .map(stretch => animator.spell(stretch.first, stretch.last, stretch.ends_in_turn))
  bold = animator.show("swinging-back", spells, """
    <use href="#sight-{index}"/>
    """)

  """
    <g stroke="{neighbor.color}"><g class="sight">{animator.line("sight-{index}", ends)}</g>{bold}</g>
    """
}

// An orbit that fits has a corner at each degree. A far larger one, such as a comet's, needs finer
// steps near the Sun, or its sides would cut inside the planet.
fn Overhead.draw_orbit(self, body: Body) -> Html {
  var points = List<Point>(), degrees = -180.0
  while degrees < 180.0 {
    position = body.orbit.point(degrees.to_radians())
    points.push(@project(position))
    degrees += min(max(position.length(), radius / @pixels_per_unit) / body.orbit.size, 1.0).sqrt()
  }

  """
    <path class="orbit" stroke="{body.color}" d="{through(points)}Z"/>
    """
}

fn Overhead.is_roomy(self, body: Body) -> Bool {
  body.orbit.size * @pixels_per_unit >= min_named_radius
}

fn Overhead.path(self, film: Film, body: Body) -> List<Point> {
  film.frames.map(tick => @place(film.scene, body, tick))
}

// A planet has its name for each run of frames in which it's in view.
fn Overhead.names(self, film: Film) -> List<Name> {
  named = [film.scene.home] + film.scene.neighbors.filter(body => @is_roomy(body))
  var visits = List<Name>()
  for body in named {
    path = @path(film, body)
    var first: Size = 0
    for run in path.chunks_by(at => panel.contains(at)) {
      if panel.contains(run[0]) {
        visits.push(Name { body, reach: vec2(11.0, 11.0), first, path: run })
      }

      first += run.size
    }
  }

  visits
}

// Words may overhang the rim, as far as `area`, unless the view is cut off there.
fn Overhead.bounds(self, area: Area) -> Bounds {
  if @is_zoomed { :round(panel) } else { :box(area) }
}

fn Overhead.draw_planet(self, film: Film, animator: Animator, body: Body) -> Html {
  is_roomy = @is_roomy(body)
  is_home = body.name == film.scene.home.name
  ring: Html = if is_home {
    "<circle class=\"home\" r=\"{if is_roomy { 11 } else { 6 }}\"/>"
  } else {
    ""
  }

  globe: Html = """
    <g fill="{body.color}"><circle r="{if is_roomy { 7 } else { 3 }}"/>{ring}</g>
    """

  animator.move("planet", 0, @path(film, body), globe)
}

// Leaves the sight line of each turn in place until the neighbor's next loop, so that the swing
// between a loop's two turns can be seen.
fn Overhead.draw_turning_lines(self, film: Film, animator: Animator, index: Size) -> List<Html> {
  (neighbor, turns) = (film.scene.neighbors[index], film.courses[index].turns)
  List.filled_by(turns.size, i => {
    next_loop = turns[i + 1..].first_where(turn => turn.heading == :backward)
    until = next_loop.map(turn => film.frame_at(turn.tick))
    (home, far) = @sight_line(film.scene, neighbor, turns[i].tick)
    line: Html = """
      <path stroke="{neighbor.color}" d="{through([home, far])}"/><circle cx="{px(home.x)}" cy="{px(home.y)}" r="3" fill="{film.scene.home.color}"/>
      """

    animator.show("turning-line", [Spell { first: film.frame_at(turns[i].tick), until }], line)
  })
}

// Badges keep out of the middle, where they would bury the small orbits.
fn allows_badge(at: Point) -> Bool {
  80.0 <= (at - sun_at).length() <= radius - marks.badge_radius
}

// Returns where to mark a neighbor. One that's out of view still needs its number or sign, so that
// goes `margin` inside the rim, on the line that points to it `from` home or the Sun.
fn place_to_mark(neighbor: Point, from: Point, margin: F64) -> Point {
  if panel.contains(neighbor) { neighbor } else { panel.shrunk(margin).exit(from, neighbor) }
}

fn Overhead.draw_marks(self, film: Film, animator: Animator, signed: [Point]) -> marks.Drawn {
  marks.draw(
    film,
    animator,
    film.reversals,
    at => allows_badge(at) and signs.allow_badge(signed, at),
    reversal => {
      home = @place(film.scene, film.scene.home, reversal.timing.tick)
      neighbor = @place(film.scene, film.scene.neighbors[reversal.neighbor], reversal.timing.tick)
      at = place_to_mark(neighbor, home, marks.spot_radius)
      marks.Spot { at, outward: (at - sun_at).normalize() else vec2(1.0, 0.0) }
    },
  )
}

fn Overhead.lineup(self, scene: Scene, pass: Pass, epoch: Date?) -> Lineup {
  home = scene.motion(scene.home, pass.timing.tick).position
  neighbor = @place(scene, scene.neighbors[pass.neighbor], pass.timing.tick)
  Lineup {
    pass,
    sun: sun_at,
    rim: sun_at + vec2(home.x, -home.y).normalize_or_zero().scale(radius),
    home: @project(home),
    neighbor: place_to_mark(neighbor, sun_at, signs.radius),
    when: wording.when(scene, pass.timing, epoch),
    who: wording.who_passes(scene, pass),
  }
}

// The words make way for the numbers and not the reverse, so a longer date can't move a number.
fn Overhead.draw_passes(
  self,
  film: Film,
  animator: Animator,
  lineups: [Lineup],
  badges: [Badge],
) -> List<Html> {
  var crowd = Crowd { badges, words: [], lines: lineups, traffic: [] }, drawn = List<Html>()
  for lineup in lineups {
    later = film.frames.filter(tick => tick >= lineup.pass.timing.tick)
    crowd.traffic =
      film.scene.bodies().flat_map(body => later.map(tick => @place(film.scene, body, tick)))
    box = lineup.find_room(@bounds(words_area), crowd)
    crowd.words.push(box)
    drawn.push(signs.show(film, animator, lineup.pass, lineup.draw(film.scene.home.color, box)))
  }

  drawn
}

// These say which way each of the sky map's longitudes is, from anywhere in the view.
fn draw_compass() -> List<Html> {
  [(1.0, 0.0, "0° →"), (0.0, -1.0, "↑ 90°"), (-1.0, 0.0, "← 180°"), (0.0, 1.0, "↓ 270°")].map(
    ((x, y, words)) => {
      label("axis middle", sun_at + vec2(x * (radius - 26.0), y * (radius - 14.0) + 4.0), words)
    }
  )
}

// Cuts off at the rim what a zoomed view has no room for.
fn Overhead.crop(self, content: [Html]) -> Html {
  if @is_zoomed { "<g clip-path=\"url(#rim)\">{content}</g>" } else { "{content}" }
}

pub fn Overhead.draw(self, film: Film, animator: Animator, passes: [Pass], epoch: Date?) -> Html {
  bodies = film.scene.bodies()
  innermost = bodies.map(body => body.orbit.size * (1.0 - body.orbit.shape)).min()
    else panic("there's a home planet")
  sun_radius = (0.4 * innermost * @pixels_per_unit).clamp(2.0, 13.0)
  indexes: List<Size> = List.filled_by(film.scene.neighbors.size, index => index)
  lineups = passes.map(pass => @lineup(film.scene, pass, epoch))
  drawn = @draw_marks(film, animator, lineups.map(lineup => lineup.neighbor))
  view = Area { left: sun_at.x, top: sun_at.y, width: 0.0, height: 0.0 }.shrunk(-radius)
  (x, y) = (px(sun_at.x), px(sun_at.y))
  """
    <g id="overhead">
    {label("heading", vec2(left_margin, 124.0), "From above")}
    <clipPath id="rim"><circle cx="{x}" cy="{y}" r="{radius}"/></clipPath>
    <circle class="panel" cx="{x}" cy="{y}" r="{radius}"/>
    <g clip-path="url(#rim)">
    {draw_compass()}
    <circle cx="{x}" cy="{y}" r="{px(4.0 * sun_radius)}" fill="url(#glow)"/>
    <circle class="sun" cx="{x}" cy="{y}" r="{px(sun_radius)}"/>
    {bodies.map(body => @draw_orbit(body))}
    {indexes.flat_map(index => @draw_turning_lines(film, animator, index))}
    {indexes.map(index => @draw_sight_line(film, animator, index))}
    </g>
    {@crop(drawn.pins)}
    {@crop(@draw_passes(film, animator, lineups, drawn.badges))}
    {@crop(names.draw(@names(film), drawn.badges, @bounds(view), animator, is_clipped: @is_zoomed))}
    {@crop(drawn.numbers)}
    {@crop(bodies.map(body => @draw_planet(film, animator, body)))}
    </g>
    """
}
