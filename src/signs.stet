// How a pass is shown. Every view shows it from here, so they all do at the same instant.
import markup
import vectors { vec2 }
import ./animation { Animator, Stay, whole_showing }
import ./drawing { Point, through }
import ./film { Film }
import ./marks
import ./passes { Pass }

const radius = 7.0

// A diamond, so that it can't be taken for a turn's round spot or badge.
pub fn sign(at: Point) -> Html {
  corners = [vec2(0.0, -radius), vec2(radius, 0.0), vec2(0.0, radius), vec2(-radius, 0.0)]
  """
    <path class="sign" d="{through(corners.map(corner => at + corner))}Z"/>
    """
}

// Whether a badge here leaves the signs at these places in sight.
pub fn allow_badge(places: [Point], badge: Point) -> Bool {
  places.all(at => (at - badge).length() > radius + marks.badge_radius + 1.0)
}

// Shows `content` from a pass on. A pass has no frame of its own, since that would change the pace.
pub fn show(film: Film, animator: Animator, pass: Pass, content: Html) -> Html {
  stay = Stay { from: animator.time_at(film, pass.tick), until: whole_showing }
  animator.show_for("pass", stay, content)
}
