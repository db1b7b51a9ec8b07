import ./kepler { Elements }
import ./samples { AnyOrbit, circle, pair, solar_system, table_of }

test "the named neighbors get one and a half of their longest synodic period" {
  choices = Choices { home: "Earth", watched: ["mars", "Venus", "Mars"] }
  scene = stage(planets.parse(solar_system), choices)
  expect scene.bodies().map(body => body.name).join(" ") == "Earth Venus Mars"
  expect scene.days.is_near(1.5 * 779.94, 0.1)
}

test "planets with the same period get a few orbits" {
  expect pair(circle(1.0, 0.0), circle(1.0, 60.0), none).days == 8.0 * 360.0
}

fn turns(scene: Scene, neighbor: Size) -> Text {
  reversals.find_courses(scene)[neighbor].turns.map(turn => turn.heading.name).join(" ")
}

test "without a number of days, a comet like Encke gets a whole loop" {
  table = planets.parse("{solar_system}Encke, 2.215, 0.848, 11.8, 1204, 334.6, 161.1, 149,")
  scene = stage(table, Choices { home: "Earth", watched: ["Encke"], first_day: 951.0 })
  expect turns(scene, 0).contains("backward forward")
}

test "without a number of days, each neighbor that loops within eight orbits is seen to" (
  orbits: [AnyOrbit; 3],
  first_day: i16,
) {
  table = table_of(orbits.map(orbit => orbit.elements()))
  choices = Choices { home: "Home", first_day: F64(first_day) }
  scene = stage(table, choices)
  limits = table[1..].map(other => 8.0 * min(table[0].elements.period, other.elements.period))
  expect limits.any(days => scene.days <= days)
  for neighbor, days in limits {
    if turns(stage(table, Choices { ..choices, days }), neighbor).contains("backward forward") {
      expect turns(scene, neighbor).contains("backward forward")
    }
  }
}

test "a film isn't made longer for a loop that never comes, or to where it would be refused" {
  shape = each(0.0, 0.99999)
  home = Elements { ..circle(0.001, 0.0), period: 360.0 }
  scene = pair(home, Elements { ..circle(10.0, 180.0), shape, period: 1800.0 }, none)
  expect scene.days.is_near(1.5 * 450.0, 1e-9) and turns(scene, 0) == ""
}

test "a planet's color doesn't depend on which are home and watched" {
  table =
    planets.parse("name,size,shape,tilt,period,color\nA,1,0,0,1,\nB,2,0,0,3,\nC,3,0,0,5,#5cb8ff")
  (home, watched) = each((0, 1), (1, 0), (2, 0), (1, 2))
  scene = stage(table, Choices { home: table[home].name, watched: [table[watched].name] })
  expect scene.bodies().map(body => body.color) == [table[home].color, table[watched].color]
}
