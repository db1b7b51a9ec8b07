// The numbered marks. Every view draws them here, from the film's own reversals, so they match.
import markup
import math { tau }
import vectors { vec2 }
import ./animation { Animator, Spell }
import ./drawing { Area, Point, label, px, through }
import ./film { Film }
import ./reversals { Reversal }

pub const badge_radius = 10.0
pub const spot_radius = 2.5

// In a crowded view, a new badge keeps clear of this many from before its own instant.
const latest_kept_clear = 6

// Where a reversal happens in a view, and the unit vector toward where its badge would best go.
pub data Spot { at: Point, outward: Point }

data Mark { reversal: Reversal, spot: Spot, badge: Point }

// Where a number is, from the frame `first` on.
pub data Badge { first: Size, at: Point }

// A view's marks. The `pins` are their spots and leaders, and its names go between those and the
// `numbers`, clear of the `badges` if they can.
pub data Drawn { pins: List<Html>, numbers: List<Html>, badges: List<Badge> }

// The outline is centered on the radius, so a badge reaches a little past that.
pub fn Badge.reaches(self, area: Area) -> Bool {
  reach = badge_radius + 0.75
  if not area.shrunk(-reach).contains(@at) { return false }
  nearest = vec2(@at.x.clamp(area.left, area.right()), @at.y.clamp(area.top, area.bottom()))
  (nearest - @at).length() < reach
}

// Tries rings around the spot, from the inside out, and each from its outward side.
fn find_room(spot: Spot, taken: [Point], allows: fn(Point) -> Bool) -> Point? {
  for ring in 1..=8 {
    for step in 0..16 {
      angle = tau / 16.0 * F64(if step % 2 == 0 { step / 2 } else { -(step + 1) / 2 })
      way = spot.outward.rotate(vec2(angle.cos(), angle.sin()))
      badge = spot.at + way.scale(2.3 * badge_radius * F64(ring))
      if is_clear(badge, taken, 2.2 * badge_radius) and allows(badge) { return badge }
    }
  }

  none
}

fn is_clear(badge: Point, others: [Point], distance: F64) -> Bool {
  others.all(other => (other - badge).length_squared() >= distance * distance)
}

// Places each badge near its spot, where the view `allows` it, and clear of other badges and spots.
// Leaving one out would leave its twin alone, so from one that finds no room on, they may cover
// the older badges.
fn arrange(
  reversals: [Reversal],
  allows: fn(Point) -> Bool,
  locate: fn(Reversal) -> Spot,
) -> List<Mark> {
  claim result.size == reversals.size
  claim every i, mark in result {
    mark.reversal == reversals[i] and identical(mark.spot, locate(reversals[i]))
  }

  spots = reversals.map(reversal => locate(reversal))
  points = spots.map(spot => spot.at)
  var marks = List<Mark>(), taken = List<Point>()
  for i, reversal in reversals {
    spot = spots[i]
    var room = find_room(spot, taken, at => allows(at) and is_clear(at, points, 1.3 * badge_radius))
    if room is none {
      tied = marks.count(mark => mark.reversal.timing.tick == reversal.timing.tick)
      taken = copy taken.last_items(latest_kept_clear + tied)
      room = find_room(spot, taken, allows)
    }

    place = room else spot.at
    taken.push(place)
    marks.push(Mark { reversal, spot, badge: place })
  }

  marks
}

// A badge is solid where a neighbor turns backward, and hollow where it turns forward again.
pub fn badge(film: Film, reversal: Reversal, at: Point) -> Html {
  color = film.scene.neighbors[reversal.neighbor].color
  size = if reversal.number < 100 { "number" } else { "number small" }
  """
    <g class="badge {reversal.heading.name}" fill="{color}"><circle cx="{px(at.x)}" cy="{px(at.y)}" r="{badge_radius}" stroke="{color}"/>{label(size, at, "{reversal.number}")}</g>
    """
}

fn Mark.pin(self, film: Film) -> Html {
  (color, at) = (film.scene.neighbors[@reversal.neighbor].color, @spot.at)
  tip = @badge - (@badge - at).normalize_or_zero().scale(badge_radius)
  """
    <path class="leader" stroke="{color}" d="{through([at, tip])}"/><circle class="spot" cx="{px(at.x)}" cy="{px(at.y)}" r="{spot_radius}"/>
    """
}

// Each mark appears as its reversal happens, and stays.
pub fn draw(
  film: Film,
  animator: Animator,
  reversals: [Reversal],
  allows: fn(Point) -> Bool,
  locate: fn(Reversal) -> Spot,
) -> Drawn {
  var drawn = Drawn { pins: [], numbers: [], badges: [] }
  for mark in arrange(reversals, allows, locate) {
    first = film.frame_at(mark.reversal.timing.tick)
    spells = [Spell { first, until: none }]
    drawn.pins.push(animator.show("pin", spells, mark.pin(film)))
    drawn.numbers.push(animator.show("mark", spells, badge(film, mark.reversal, mark.badge)))
    drawn.badges.push(Badge { first, at: mark.badge })
  }

  drawn
}
