// Most of these tests read the dates in long lists, and ask the almanac what happened on those
// dates.
import ./almanac { goes_forward }
import ./film { Stretch }
import ./instants { last_tick }
import ./kepler { Elements }
import ./passes
import ./reversals
import ./samples { AnyOrbit, circle, date, on_tick, table_of }
import ./scene { SceneError }
import ./player
import ./sky { Direction }
import ./staging { Choices, stage }

const minute = 1.0 / 1440.0

type Millennia = Int where 1 <= it <= 7
type Hours = Int where -3 <= it <= 3
type Eighths = Int where -800 <= it <= 800

// Orbits of centuries, followed for so long that a tick lasts from one to six hours. Two neighbors
// share an orbit, one of them `lead` ahead, so that their turns are often within a tick.
data Ages { home: AnyOrbit, other: AnyOrbit, lead: Hours, first: Eighths, length: Millennia }

fn slowed(orbit: Elements) -> Elements { Elements { ..orbit, period: 500.0 * orbit.period } }

fn Ages.orbits(self) -> List<Elements> {
  other = slowed(@other.elements())
  start = other.start + 360.0 * F64(@lead) / 24.0 / other.period
  [slowed(@home.elements()), other, Elements { ..other, start }]
}

fn Ages.scene(self) -> Scene {
  (first_day, days) = (F64(@first) / 8.0, 365_000.0 * F64(@length))
  stage(table_of(@orbits()), Choices { home: "Home", first_day, days })
}

// Returns the day at which a line's date starts, which is within a day or so of its day number.
fn dated_day(line: Str) -> F64 {
  (before, some(after)) = line.cut_text(" (day ") else panic("it has a day")
  number = player.numbers(after)[0].round()
  [number - 2.0, number - 1.0, number].first_where(
    day => " {before}".ends_with(" {almanac.date(day)}")
  ) else panic("its date is near its day")
}

// Returns none while they're level, to within rounding.
fn is_home_ahead(home: Elements, other: Elements, day: F64) -> Bool? {
  (here, there) = (almanac.from_above(home, home, day), almanac.from_above(home, other, day))
  lead = there.cross(here).z / (here.length() * there.length())
  if lead.abs() > 2e-12 { lead > 0.0 } else { none }
}

// What a line tells of can't have happened as its date starts, and must have by the date's end.
fn expect_true_date(line: Str, orbits: [Elements]) {
  (home, other) = (orbits[0], orbits[if line.contains("Third") { 2 } else { 1 }])
  has_happened = [dated_day(line) - minute, dated_day(line) + 1.0 + minute].map(day => {
    if line.contains(" passes ") {
      is_home_ahead(home, other, day).map(is_ahead => is_ahead == line.contains("Home passes"))
    } else {
      goes_forward(home, other, day).map(is_forward => is_forward == line.ends_with("forward"))
    }
  })

  expect has_happened[0] != true and has_happened[1] != false
}

// Lists every turn, and every pass of the first neighbor, as if one loop had them all.
fn all_events(scene: Scene) -> List<Text> {
  whole = Loop {
    neighbor: 0,
    first: 0,
    last: last_tick,
    stretch: Stretch { first: 0, last: 0, heading: :backward, ends_in_turn: false },
    degrees: 0.0,
    passes: passes.find(scene, 0, 0, last_tick),
  }

  turns = reversals.numbered(scene, reversals.find_courses(scene))
  lines = loop_lines(scene, turns, whole, date("2027-01-01"))
  lines[..lines.size - 1]
}

test "each turn and pass has the date on which it happens, in order, however long the list" (
  ages: Ages,
) {
  // The command refuses planets that run into each other.
  lines = all_events(ages.scene()) catch SceneError.collision(_, _) { return }
  for line in lines { expect_true_date(line, ages.orbits()) }
  expect lines.map(line => dated_day(line)).is_sorted()
}

test "turns that share a tick are listed in the order of their dates" {
  // Other turns backward 12 minutes after midnight, and Third turns 12 minutes before it.
  neighbors = [60.000081, 60.000041].map(start => Elements { ..circle(2.083, start), period: 3e5 })
  orbits = [Elements { ..circle(1.0, 0.0), period: 1e5 }] + neighbors
  scene = stage(table_of(orbits), Choices { home: "Home", first_day: 0.04, days: 1e6 })
  turns = reversals.numbered(scene, reversals.find_courses(scene))
  expect turns[0].timing.tick == turns[1].timing.tick
  expect listing(scene, turns[..2], none, date("2027-01-01")).lines() == [
    "1. 17 Mar 2063 (day 13225): Third stops and turns backward",
    "2. 18 Mar 2063 (day 13225): Other stops and turns backward",
  ]
}

test "a neighbor on almost home's own orbit has its turns on their dates too" {
  home = AnyOrbit { size: 4, shape: 17, tilt: 1, node: -151, perihelion: 0, start: 17 }
  ages = Ages { home, other: AnyOrbit { ..home, node: 11 }, lead: 2, first: 0, length: 1 }
  for line in all_events(ages.scene()) { expect_true_date(line, ages.orbits()) }
}

test "a pass is listed in order of time, after the turns of its own instant" {
  all = [3, 5, 5, 6].map(tick => Reversal {
    number: 0,
    neighbor: 0,
    timing: on_tick(tick),
    heading: :forward,
  })

  direction = Direction { longitude: 0, latitude: 0.0 }
  passes =
    [4, 5].map(tick => Pass { neighbor: 0, timing: on_tick(tick), is_by_home: true, direction })
  expect entries(all, passes) == [:turn(0), :pass(0), :turn(1), :turn(2), :pass(1), :turn(3)]
}
