// Picks the planets that the options name from the table of orbits.
import ./planets { Planet }
import ./scene { Body, Scene }

// What a planet is named for, and how a refusal of that name begins.
pub table Role | prefix: Str {
  home         | ""
  watched      | ""
  looping      | "--loop: "
  fitted       | "--fit: "
}

pub type CastError =
  | no_such_planet(Role, Text)
  | home_is_watched(Role, Text)
  | no_neighbor(Text)
  | fit_is_not_shown(Text)

pub CastError is Shown {
  fn text(self) -> Text {
    match self {
      :no_such_planet(role, name) => "{role.prefix}no planet is called {name}"
      :home_is_watched(role, name) => "{role.prefix}{name} is home, so it isn't in the sky to watch"
      :no_neighbor(name) => "{name} has no neighbor to watch"
      :fit_is_not_shown(name) => "--fit: {name} isn't in this film. Add it with --watch"
    }
  }
}

// The neighbors are in the table's order, and `looping` is a position among them.
pub data Cast { home: Planet, neighbors: List<Planet>, looping: Size? }

fn find_planet(table: [Planet], role: Role, name: Str) -> Planet {
  table.first_where(planet => planet.is_called(name)) else fail CastError.no_such_planet(role, name)
}

fn find_neighbor(table: [Planet], home: Planet, role: Role, name: Str) -> Planet {
  if home.is_called(name) { fail CastError.home_is_watched(role, home.name) }
  find_planet(table, role, name)
}

// The neighbors are those that are named, to watch or for a loop, or else every other planet.
pub fn Cast.new(table: [Planet], home_name: Str, watched: [Text], looping: Text?) -> Cast {
  home = find_planet(table, :home, home_name)
  var named = watched.map(name => find_neighbor(table, home, :watched, name))
  if looping is some(name) { named.push(find_neighbor(table, home, :looping, name)) }

  neighbors = table.filter(
    planet => planet.name != home.name
      and (named.is_empty() or named.any(it => it.name == planet.name))
  )
  if neighbors.is_empty() { fail CastError.no_neighbor(home.name) }

  position =
    looping.map(name => neighbors.find_where(it => it.is_called(name)) else panic("it's named"))
  Cast { home, neighbors, looping: position }
}

// Returns the planet that --fit names. `table` only tells why there's none.
pub fn body_to_fit(scene: Scene, table: [Planet], name: Str) -> Body {
  // It's refused unless it's home or a neighbor that's shown.
  claim succeeds
    == (scene.home.name.equals_no_case_ascii(name)
      or scene.neighbors.any(body => body.name.equals_no_case_ascii(name)))

  claim if succeeds {
    result.name.equals_no_case_ascii(name)
      and (identical(result, scene.home) or any body in scene.neighbors { identical(result, body) })
  }

  bodies = scene.bodies()
  if bodies.first_where(body => body.name.equals_no_case_ascii(name)) is some(body) { return body }
  fail CastError.fit_is_not_shown(find_planet(table, :fitted, name).name)
}
