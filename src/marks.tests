import ./drawing { Area }

const room = Area { left: 0.0, top: 0.0, width: 400.0, height: 200.0 }

// Returns the badges of some reversals that all happen near the room's right edge.
fn crowd(count: Size) -> List<Point> {
  reversals = List.filled_by(count, i => {
    Reversal { number: i + 1, neighbor: 0, tick: 0, heading: :backward }
  })

  spot = Spot { at: vec2(360.0, 100.0), outward: vec2(1.0, 0.0) }
  arrange(reversals, badge => room.shrunk(badge_radius).contains(badge), _ => spot)
    .map(mark => mark.badge)
}

test "badges for one spot keep apart, and inside the view" {
  badges = crowd(30)
  expect badges[0] == vec2(383.0, 100.0)
  for i, badge in badges {
    expect room.shrunk(badge_radius).contains(badge)
    expect badges[..i].all(other => (other - badge).length() >= 2.0 * badge_radius)
  }
}

test "a badge that finds no room sits on its spot" {
  expect crowd(200).last() == vec2(360.0, 100.0)
}
