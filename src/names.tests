import ./film { Film }
import ./player { hopped_to, parts, words }
import ./samples { circle, pair }

const view = Area { left: 0.0, top: 0.0, width: 400.0, height: 200.0 }

fn short_film() -> Film { Film(pair(circle(1.0, 0.0), circle(1.0, 60.0), 10.0), 5) }

// A name whose planet goes straight from one point to another, in the first 200 frames.
fn going(film: Film, name: Str, from: Point, to: Point) -> Name {
  path = List.filled_by(200, i => from.mix(to, F64(i) / 199.0))
  Name { body: Body { ..film.scene.home, name }, reach: vec2(11.0, 11.0), first: 0, path }
}

// Returns where the first name's baseline is, from its planet, in each frame.
fn play(film: Film, names: [Name], badges: [Badge], is_clipped: Bool = false) -> List<Point> {
  animator = Animator(film, 10)
  svg = draw(names, badges, :box(view), animator, is_clipped)[0].xml()
  expect words(svg) == names[0].body.name
  foot = vec2(0.0, player.number(parts(svg, "<text")[0], "y"))
  List.filled_by(200, frame => hopped_to(svg, F64(animator.time_of(frame)) / 1e8) + foot)
}

// Whether a badge touches a name such as Venus, which in Arial is 42 pixels wide and 11 high.
fn covers(badge: Point, foot: Point) -> Bool {
  gap = (badge - foot - vec2(0.0, -5.5)).abs() - vec2(21.0, 5.5)
  max(gap.x, 0.0).hypot(max(gap.y, 0.0)) < 10.0
}

test "a name is above its planet, but hops out of a number's way, and back" {
  film = short_film()
  name = going(film, "Jupiter", vec2(50.0, 100.0), vec2(350.0, 100.0))
  var feet = play(film, [name], [Badge { first: 0, at: vec2(200.0, 77.0) }])
  expect feet[100] == vec2(0.0, 22.0)
  feet.dedup()
  expect feet == [vec2(0.0, -14.0), vec2(0.0, 22.0), vec2(0.0, -14.0)]
}

test "a name pays no heed to a number that hasn't appeared" {
  film = short_film()
  name = going(film, "Jupiter", vec2(50.0, 100.0), vec2(350.0, 100.0))
  feet = play(film, [name], [Badge { first: 150, at: vec2(100.0, 77.0) }])
  expect feet.all(foot => foot == vec2(0.0, -14.0))
}

test "a slow planet's name goes outside the ring of its numbers" {
  (film, at) = (short_film(), vec2(200.0, 100.0))
  ring = List.filled_by(6, i => Badge {
    first: 0,
    at: at + vec2(F64(i).cos(), F64(i).sin()).scale(23.0),
  })

  for foot in play(film, [going(film, "Pluto", at, at)], ring) {
    expect ring.all(badge => not covers(badge.at - at, foot))
  }
}

test "a name that hops keeps off other names, and in view" {
  film = short_film()
  (y, other_y) = each((100.0, 136.0), (185.0, 20.0))
  names = [("Ann", y), ("Bob", other_y)].map(((name, row)) => {
    going(film, name, vec2(200.0, row), vec2(200.0, row))
  })

  feet = play(film, names, [Badge { first: 0, at: vec2(200.0, y - 23.0) }])
  expect feet.all(foot => foot.x.abs() > 25.0 and foot.y == 4.0)
}

type Across = Int where 60 <= it <= 340
type Down = Int where 45 <= it <= 155
type Frame = Int where 0 <= it < 200

fn point(xy: (Across, Down)) -> Point { vec2(F64(xy.0), F64(xy.1)) }

test "a name stays by its planet, and clear of the numbers if there's room above or below" (
  from: (Across, Down),
  to: (Across, Down),
  drawn: List<(Frame, (Across, Down))>,
) {
  film = short_film()
  name = going(film, "Venus", point(from), point(to))
  badges = drawn.map(((first, xy)) => Badge { first, at: point(xy) })
  for frame, foot in play(film, [name], badges) {
    expect 10.0 < foot.length() < 65.0
    shown = badges.filter(badge => badge.first <= frame).map(badge => badge.at - name.path[frame])
    if shown.any(at => covers(at, foot)) {
      for y in [-18.0, 18.0] {
        expect shown.any(at => at.x.abs() < 37.0 and (at.y - y).abs() < 19.0)
      }
    }
  }
}

type Letters = Int where 1 <= it <= 45
type AnyAcross = Int where -4 <= it <= 404
type AnyDown = Int where 0 <= it <= 200

// In Arial, an n is 8.35 pixels wide and 8 high.
test "in a clipped view a name stays whole, however long it is and whatever numbers are there" (
  letters: Letters,
  from: (AnyAcross, AnyDown),
  to: (AnyAcross, AnyDown),
  drawn: List<(AnyAcross, AnyDown)>,
) {
  film = short_film()
  [start, end] = [from, to].map(((x, y)) => vec2(F64(x), F64(y))) else panic("there are two")
  name = going(film, "n".repeat(letters), start, end)
  badges = drawn.map(((x, y)) => Badge { first: 0, at: vec2(F64(x), F64(y)) })
  half = 8.35 * F64(letters) / 2.0
  for frame, foot in play(film, [name], badges, is_clipped: true) {
    at = name.path[frame] + foot
    expect view.contains(at + vec2(half, 0.0)) and view.contains(at - vec2(half, 8.0))
    expect foot.x.abs() - half < 50.0 and foot.y.abs() < 50.0
  }
}

test "a name at a clipped view's side is whole even where numbers leave it no room" {
  (film, at) = (short_film(), vec2(395.0, 100.0))
  wall =
    List.filled_by(100, i => Badge { first: 0, at: vec2(F64(400 - i % 10 * 20), F64(i / 10 * 20)) })
  feet = play(film, [going(film, "Neptune", at, at)], wall, is_clipped: true)
  expect feet.all(foot => at.x + foot.x + 28.0 <= 400.0)
}
