import ./drawing { Area }
import ./player { badges_in, is_covered }
import ./samples { circle, on_tick, pair }

const room = Area { left: 0.0, top: 0.0, width: 400.0, height: 200.0 }

// Returns the badges of some reversals that all happen near the room's right edge.
fn crowd(count: Size) -> List<Point> {
  reversals = List.filled_by(count, i => {
    Reversal { number: i + 1, neighbor: 0, timing: on_tick(0), heading: :backward }
  })

  spot = Spot { at: vec2(360.0, 100.0), outward: vec2(1.0, 0.0) }
  arrange(reversals, badge => room.shrunk(badge_radius).contains(badge), _ => spot)
    .map(mark => mark.badge)
}

test "badges for one spot keep apart, and inside the view" {
  badges = crowd(30)
  expect badges[0] == vec2(383.0, 100.0)
  for i, badge in badges {
    expect room.shrunk(badge_radius).contains(badge)
    expect badges[..i].all(other => (other - badge).length() >= 2.0 * badge_radius)
  }
}

test "a badge that the view allows nowhere sits on its spot" {
  reversal = Reversal { number: 1, neighbor: 0, timing: on_tick(0), heading: :backward }
  spot = Spot { at: vec2(360.0, 100.0), outward: vec2(1.0, 0.0) }
  expect arrange([reversal], _ => false, _ => spot).map(mark => mark.badge) == [spot.at]
}

type Count = Int where 0 <= it <= 200
type Percent = Int where 0 <= it <= 100

test "however marks crowd, each number is in view, off its planet, and readable for a while" (
  count: Count,
  corner: (Percent, Percent),
  spread: Percent,
  has_ties: Bool,
) {
  film = Film(pair(circle(1.0, 0.0), circle(1.0, 60.0), 10.0), 5)
  reversals = List.filled_by(count, i => {
    tick = film.frames[if has_ties { i / 3 } else { i }]
    Reversal { number: i + 1, neighbor: 0, timing: on_tick(tick), heading: :backward }
  })

  spots = List.filled_by(count, i => {
    x = F64((corner.0 + i * 7 % (spread + 1)) % 101) / 100.0
    y = F64((corner.1 + i * i % (spread + 1)) % 101) / 100.0
    Spot { at: vec2(x * room.width, y * room.height), outward: vec2(1.0, 0.0) }
  })

  drawn = draw(
    film,
    Animator(film, 10),
    reversals,
    badge => room.shrunk(badge_radius).contains(badge),
    reversal => spots[reversal.number - 1],
  )

  badges = badges_in(drawn.numbers.map(mark => mark.xml()).join(""))
  expect badges.size == count
  times = badges.map(badge => badge.time).sorted()
  for i, spot in spots {
    index = badges.find_where(badge => badge.number == "{i + 1}") else panic("it's drawn")
    badge = badges[index]
    expect room.shrunk(badge.radius).contains(badge.at)
    expect (badge.at - spot.at).length() > 2.0 * badge.radius
    expect not is_covered(badges, index, times[min(i + 6, count - 1)])
  }
}
