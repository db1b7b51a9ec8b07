import ./samples { solar_system }

fn pick(home: Str, watched: [Text], looping: Text?) -> Cast {
  Cast(planets.parse(solar_system), home, watched, looping)
}

fn names(picked: Cast) -> Text {
  ([picked.home] + picked.neighbors).map(it => it.name).join(" ")
}

test "every other planet is watched, unless some are named" {
  expect names(pick("mars", [], none)) == "Mars Mercury Venus Earth Jupiter Saturn"
  expect names(pick("Earth", ["mars", "Venus", "Mars"], none)) == "Earth Venus Mars"
}

test "the neighbor whose loop is wanted is watched too" {
  picked = pick("Earth", ["Saturn", "Venus"], "mars")
  expect names(picked) == "Earth Venus Mars Saturn" and picked.looping == 1
}

test "a choice of planets that leaves nothing to see is refused" {
  expect pick("Vulcan", [], none) fails CastError.no_such_planet(:home, "Vulcan")
  expect pick("Earth", ["X"], none) fails CastError.no_such_planet(:watched, "X")
  expect pick("Earth", ["earth"], none) fails CastError.home_is_watched(:watched, "Earth")
  alone = planets.parse(solar_system)[..1]
  expect Cast(alone, "Mercury", [], none) fails CastError.no_neighbor("Mercury")
}
