// Turns the user's choices into a scene, and chooses its days if the user hasn't.
import ./cast { Cast }
import ./kepler { Magnitude }
import ./loops
import ./planets { Planet }
import ./reversals
import ./scene { Scene, SceneError }

pub data Choices {
  home: Text,
  watched: List<Text> = [],  // every other planet, if none is named
  first_day: F64 = 0.0,
  days: Magnitude? = none,
  looping: Text? = none,  // a neighbor to watch too, whose next loop chooses the days
}

// How long to wait for a neighbor's loop.
fn most_days(home: Planet, neighbor: Planet) -> F64 {
  8.0 * min(home.elements.period, neighbor.elements.period)
}

// One planet laps the other once in each synodic period. On round orbits they pass for less than
// half of it, so one and a half of those hold a whole loop. Other orbits may need longer. Planets
// with nearly the same period may take almost forever to lap, so they get a few orbits.
fn days_for_a_loop(home: Planet, neighbor: Planet, first_day: F64) -> F64 {
  synodic_period = 1.0 / (1.0 / home.elements.period - 1.0 / neighbor.elements.period).abs()
  most = most_days(home, neighbor)
  usual = min(1.5 * synodic_period, most)
  var trial = Scene(home, [neighbor], first_day, usual)
  loop {
    // A longer film is no use if it would be refused, or have no loop either.
    courses = reversals.find_courses(trial) catch SceneError.too_fast(_) { return usual }
    if courses[0].has_whole_loop() { return trial.days }
    if trial.days == most { return usual }
    trial.days = min(1.25 * trial.days, most)
  }
}

pub fn stage(table: [Planet], choices: Choices) -> Scene {
  Cast { home, neighbors, looping } = Cast(table, choices.home, choices.watched, choices.looping)
  if looping is some(neighbor) {
    ahead = Scene(home, neighbors, choices.first_day, most_days(home, neighbors[neighbor]))
    return loops.around_first(ahead, neighbor)
  }

  days = choices.days
    else neighbors.map(neighbor => days_for_a_loop(home, neighbor, choices.first_day)).max()
    else panic("there's a neighbor")
  Scene(home, neighbors, choices.first_day, days)
}
