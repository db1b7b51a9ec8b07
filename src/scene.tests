import ./almanac
import ./kepler { Elements }
import ./reversals
import ./samples { AnyOrbit, circle, pair, solar_system, table_of }

fn choose(choices: Choices) -> Scene { Scene(planets.parse(solar_system), choices) }

test "every other planet is watched, unless some are named" {
  expect choose(Choices { home: "mars" }).bodies().map(body => body.name).join(" ")
    == "Mars Mercury Venus Earth Jupiter Saturn"
  scene = choose(Choices { home: "Earth", watched: ["mars", "Venus", "Mars"] })
  expect scene.neighbors.map(body => body.name).join(" ") == "Venus Mars"
  expect scene.days.is_near(1.5 * 779.94, 0.1)
}

test "a choice of planets that leaves nothing to see is refused" {
  expect choose(Choices { home: "Vulcan" }) fails SceneError.no_such_planet("Vulcan")
  expect choose(Choices { home: "Earth", watched: ["X"] }) fails SceneError.no_such_planet("X")
  expect choose(Choices { home: "Earth", watched: ["earth"] }) fails SceneError.home_is_watched(
    "Earth"
  )
  expect Scene(planets.parse(solar_system)[..1], Choices {
    home: "Mercury",
  }) fails SceneError.no_neighbor("Mercury")
}

test "planets with the same period get a few orbits" {
  expect pair(circle(1.0, 0.0), circle(1.0, 60.0), none).days == 8.0 * 360.0
}

fn turns(scene: Scene, neighbor: Size) -> Text {
  reversals.find_courses(scene)[neighbor].turns.map(turn => turn.heading.name).join(" ")
}

test "without a number of days, a comet like Encke gets a whole loop" {
  table = planets.parse("{solar_system}Encke, 2.215, 0.848, 11.8, 1204, 334.6, 161.1, 149,")
  scene = Scene(table, Choices { home: "Earth", watched: ["Encke"], first_day: 951.0 })
  expect turns(scene, 0).contains("backward forward")
}

test "without a number of days, each neighbor that loops within eight orbits is seen to" (
  orbits: [AnyOrbit; 3],
  first_day: i16,
) {
  table = table_of(orbits.map(orbit => orbit.elements()))
  choices = Choices { home: "Home", first_day: F64(first_day) }
  scene = Scene(table, choices)
  limits = table[1..].map(other => 8.0 * min(table[0].elements.period, other.elements.period))
  expect limits.any(days => scene.days <= days)
  for neighbor, days in limits {
    if turns(Scene(table, Choices { ..choices, days }), neighbor).contains("backward forward") {
      expect turns(scene, neighbor).contains("backward forward")
    }
  }
}

test "a film isn't made longer for a loop that never comes, or to where it would be refused" {
  shape = each(0.0, 0.99999)
  home = Elements { ..circle(0.001, 0.0), period: 360.0 }
  scene = pair(home, Elements { ..circle(10.0, 180.0), shape, period: 1800.0 }, none)
  expect scene.days.is_near(1.5 * 450.0, 1e-9) and turns(scene, 0) == ""
}

test "home goes counterclockwise in a flat orbit, and distances are kept" (
  home: AnyOrbit,
  other: AnyOrbit,
  tick: Tick,
) {
  scene = pair(home.elements(), other.elements(), 1000.0)
  motion = scene.motion(scene.home, tick)
  expect motion.position.z.abs() < 1e-12
  expect motion.position.cross(motion.velocity).z > 0.0

  day = scene.day(tick)
  apart = Orbit(other.elements()).motion(day).position - Orbit(home.elements()).motion(day).position
  seen = scene.motion(scene.neighbors[0], tick).position - motion.position
  expect seen.length().is_near(apart.length(), 1e-9)
}

test "every planet is where the textbook puts it, whatever the first day" (
  home: AnyOrbit,
  other: AnyOrbit,
  first_day: i16,
  tick: Tick,
) {
  table = table_of([home.elements(), other.elements()])
  scene = Scene(table, Choices { home: "Home", first_day: F64(first_day), days: 1000.0 })
  day = F64(first_day) + F64(tick) / 10_000.0
  expect scene.day(tick).is_near(day, 1e-9)
  for i, body in scene.bodies() {
    expected = almanac.from_above(home.elements(), table[i].elements, day)
    expect (scene.motion(body, tick).position - expected).length() < 1e-9
  }
}

test "no step takes a planet more than 3.5 degrees around the Sun" (orbit: AnyOrbit) {
  scene = pair(circle(1.0, 0.0), orbit.elements(), 400.0)
  ticks = scene.steps(scene.bodies())
  expect ticks.first() == 0 and ticks.last() == last_tick
  for body in scene.bodies() {
    directions = ticks.map(tick => scene.motion(body, tick).position.normalize_or_zero())
    for i in 1..ticks.size {
      expect ticks[i - 1] < ticks[i]
      expect directions[i - 1].dot(directions[i]) > F64(3.5).to_radians().cos()
    }
  }
}

test "a planet that's too fast for the ticks is refused, and not skipped over" {
  scene = pair(circle(1.0, 0.0), Elements { ..circle(2.0, 0.0), period: 0.001 }, 1000.0)
  expect scene.steps(scene.bodies()) fails SceneError.too_fast("Other")
}

test "too fast is about a quarter of a degree in a tick" {
  degrees = each(0.2, 0.3)
  scene = pair(circle(1.0, 0.0), circle(2.0, 0.0), degrees * F64(last_tick))
  if degrees < 0.25 {
    expect scene.step_size(scene.home, 0) succeeds
  } else {
    expect scene.step_size(scene.home, 0) fails SceneError.too_fast("Home")
  }
}

test "a planet's color doesn't depend on which are home and watched" {
  table =
    planets.parse("name,size,shape,tilt,period,color\nA,1,0,0,1,\nB,2,0,0,3,\nC,3,0,0,5,#5cb8ff")
  (home, watched) = each((0, 1), (1, 0), (2, 0), (1, 2))
  scene = Scene(table, Choices { home: table[home].name, watched: [table[watched].name] })
  expect scene.bodies().map(body => body.color) == [table[home].color, table[watched].color]
}
