// The numbered marks. Every view draws them here, from the film's own reversals, so they match.
import markup
import math { tau }
import vectors { vec2 }
import ./animation { Animator, Spell }
import ./drawing { Area, Point, label, px, through }
import ./film { Film }
import ./reversals { Reversal }

const badge_radius = 10.0

// Where a reversal happens in a view, and the unit vector toward where its badge would best go.
pub data Spot { at: Point, outward: Point }

data Mark { reversal: Reversal, spot: Spot, badge: Point }

// Tries rings around the spot, from the inside out, and each from its outward side.
fn find_room(spot: Spot, area: Area, taken: [Point]) -> Point? {
  for ring in 1..=6 {
    for step in 0..16 {
      angle = tau / 16.0 * F64(if step % 2 == 0 { step / 2 } else { -(step + 1) / 2 })
      way = spot.outward.rotate(vec2(angle.cos(), angle.sin()))
      badge = spot.at + way.scale(2.3 * badge_radius * F64(ring))
      is_clear =
        taken.all(other => (other - badge).length_squared() >= (2.2 * badge_radius).powi(2))
      if is_clear and area.shrunk(badge_radius).contains(badge) { return badge }
    }
  }

  none
}

// Places each badge near its spot, clear of the others. Where there's no room left, they overlap,
// since leaving one out would leave its twin alone.
fn arrange(reversals: [Reversal], area: Area, locate: fn(Reversal) -> Spot) -> List<Mark> {
  claim result.size == reversals.size
  claim every i, mark in result {
    mark.reversal == reversals[i] and identical(mark.spot, locate(reversals[i]))
  }

  var marks = List<Mark>(), taken = List<Point>()
  for reversal in reversals {
    spot = locate(reversal)
    room = find_room(spot, area, taken)
    if room is some(badge) { taken.push(badge) }
    marks.push(Mark { reversal, spot, badge: room else spot.at })
  }

  marks
}

// A badge is solid where a neighbor turns backward, and hollow where it turns forward again.
pub fn badge(film: Film, reversal: Reversal, at: Point) -> Html {
  color = film.scene.neighbors[reversal.neighbor].color
  size = if reversal.number < 100 { "number" } else { "number small" }
  """
    <g class="badge {reversal.heading.name}" fill="{color}"><circle cx="{px(at.x)}" cy="{px(at.y)}" r="{badge_radius}" stroke="{color}"/>{label(size, at, "{reversal.number}")}</g>
    """
}

// Each mark appears as its reversal happens, and stays.
pub fn draw(
  film: Film,
  animator: Animator,
  reversals: [Reversal],
  area: Area,
  locate: fn(Reversal) -> Spot,
) -> List<Html> {
  arrange(reversals, area, reversal => locate(reversal)).map(mark => {
    (reversal, at) = (mark.reversal, mark.spot.at)
    color = film.scene.neighbors[reversal.neighbor].color
    toward_badge = mark.badge - at
    tip = at + toward_badge - toward_badge.normalize_or_zero().scale(badge_radius)
    content: Html = """
      <path class="leader" stroke="{color}" d="{through([at, tip])}"/><circle class="spot" cx="{px(at.x)}" cy="{px(at.y)}" r="2.5"/>{badge(film, reversal, mark.badge)}
      """

    animator.show("mark", [Spell { first: film.frame_at(reversal.tick), until: none }], content)
  })
}
