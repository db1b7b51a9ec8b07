// How a pass is shown. Every view shows it from here, so they all do at the same instant.
import markup
import vectors { vec2 }
import ./animation { Animator, Stay, whole_showing }
import ./drawing { Area, Bounds, Point, px, through }
import ./film { Film }
import ./marks { Badge }
import ./passes { Pass }
import ./widths

pub const radius = 7.0
const line_height = 18.0

// A diamond, so that it can't be taken for a turn's round spot or badge.
pub fn sign(at: Point) -> Html {
  corners = [vec2(0.0, -radius), vec2(radius, 0.0), vec2(0.0, radius), vec2(-radius, 0.0)]
  """
    <path class="sign" d="{through(corners.map(corner => at + corner))}Z"/>
    """
}

// Whether a badge here leaves the signs at these places in sight.
pub fn allow_badge(places: [Point], badge: Point) -> Bool {
  places.all(at => (at - badge).length() > radius + marks.badge_radius + 1.0)
}

// Shows `content` from a pass on. A pass has no frame of its own, since that would change the pace.
pub fn show(film: Film, animator: Animator, pass: Pass, content: Html) -> Html {
  stay = Stay { from: animator.time_at(film, pass.timing.tick), until: whole_showing }
  animator.show_for("pass", stay, content)
}

// A pass as it's seen from above. Its line runs from `sun` to `rim`, through both planets.
// `neighbor` is where its sign goes.
pub data Lineup {
  pass: Pass,
  sun: Point,
  rim: Point,
  home: Point,
  neighbor: Point,
  when: Text,
  who: Text,
}

// What a pass's words keep clear of. `traffic` is where the planets go while they're on show.
pub data Crowd { badges: List<Badge>, words: List<Area>, lines: List<Lineup>, traffic: List<Point> }

// Returns points all along the line.
fn Lineup.stops(self) -> List<Point> { List.filled_by(41, i => @sun.mix(@rim, F64(i) / 40.0)) }

// Returns boxes for the words, all along the line and this far to either side of it.
fn Lineup.boxes(self, gap: F64) -> List<Area> {
  (width, height) = (max(widths.with_slack("{@when}:"), widths.with_slack(@who)), 2.0 * line_height)
  across = (@rim - @sun).normalize_or_zero().rotate(vec2(0.0, 1.0))
  distance = gap + (across.x.abs() * width + across.y.abs() * height) / 2.0
  [distance, -distance].flat_map(side => {
    @stops().map(stop => {
      center = stop + across.scale(side)
      Area { left: center.x - width / 2.0, top: center.y - height / 2.0, width, height }
    })
  })
}

// Returns the clearest box for the words, and of those the nearest to the line and its sign.
pub fn Lineup.find_room(self, view: Bounds, crowd: Crowd) -> Area {
  on_lines = crowd.lines.flat_map(line => line.stops())
  choices = [8.0, 40.0, 80.0].flat_map(gap => @boxes(gap).map(box => (gap, view.pull_in(box))))
  best = choices.min_by(((gap, box)) => {
    // Words beside a number would seem to be about it.
    is_by_number = crowd.badges.any(badge => badge.reaches(box.shrunk(-24.0)))
    is_in_traffic = crowd.traffic.any(at => box.shrunk(-24.0).contains(at))
    (
      crowd.badges.count(badge => badge.reaches(box)),
      crowd.words.count(other => other.overlaps(box)),
      box.shrunk(-20.0).contains(@sun) or on_lines.any(stop => box.shrunk(-5.0).contains(stop)),
      (box.center() - @neighbor).length()
        + 4.0 * gap
        + (if is_by_number { 150.0 } else { 0.0 })
        + (if is_in_traffic { 100.0 } else { 0.0 }),
    )
  }) else panic("there are boxes to choose from")

  best.1
}

pub fn Lineup.draw(self, home_color: Str, box: Area) -> Html {
  (x, y) = (px(box.center().x), box.top + 13.0)
  """
    <path class="lineup" d="{through([@sun, @rim])}"/><circle cx="{px(@home.x)}" cy="{px(@home.y)}" r="4" fill="{home_color}"/>{sign(@neighbor)}
    <text class="who-passes"><tspan x="{x}" y="{px(y)}">{@when}: </tspan><tspan x="{x}" y="{px(y + line_height)}">{@who}</tspan></text>
    """
}
