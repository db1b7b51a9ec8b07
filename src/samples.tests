// Planets for the tests of several modules.
import time { Date }
import ./film { Film }
import ./instants { Tick, Timing }
import ./kepler { Elements }
import ./planets { Planet }
import ./scene { Scene }
import ./staging { Choices, stage }
import ./stars { StarField }

// Day 0 is the start of 1 January 2027, UT.
pub const solar_system: Str = embed "../examples/solar-system.csv"

pub const invented: Str = embed "../examples/invented.csv"

// Ann and Bob turn at the same instants.
pub const twins = """
  name,size,shape,tilt,period,start
  Home,1,0,0,365,0
  Ann,2,0,5,1032,90
  Bob,2,0,-5,1032,90
  """

// B turns backward just before day 0.
pub const near_day_0 = """
  name,size,shape,tilt,period,start
  A,1,0,0,365,0
  B,1.5,0,0,687,17.08
  """

// Trojan never reverses.
pub const comet = """
  name,size,shape,tilt,period,node,perihelion,start
  Home,1,0,0,365,0,0,0
  Comet,3,0.8,10,1897,0,120,90
  Trojan,1,0,0,365,0,0,60
  """

// A picture is quicker to draw without the whole sky's stars.
pub fn bare_sky() -> StarField { StarField { seed: 1, stars: [] } }

pub fn date(text: Str) -> Date { Date.parse(text) else panic("that's a date") }

// The timing of a turn or a pass that has its tick's own date.
pub fn on_tick(tick: Tick) -> Timing { Timing { tick, is_before_midnight: false } }

// A film of any length in which nothing reverses, and there are few frames.
pub fn quiet_film(first_day: F64, days: F64) -> Film {
  orbits = [0.0, 60.0].map(start => Elements { ..circle(1.0, start), period: 10.0 * days })
  Film(stage(table_of(orbits), Choices { home: "Home", first_day, days }), 5)
}

type Quarters = Int where -4000 <= it <= 4000
type Doublings = Int where -40 <= it <= 210

// The days of a film for a test to generate. They last from an hour and a half to 5,700 years.
pub data AnyDays { first: Quarters, length: Doublings }

pub fn AnyDays.film(self) -> Film {
  quiet_film(F64(@first) / 4.0, F64(2).pow(F64(@length) / 10.0))
}

pub fn from_earth(watched: List<Text>, first_day: F64, days: F64) -> Scene {
  stage(planets.parse(solar_system), Choices { home: "Earth", watched, first_day, days })
}

// A flat, round orbit that obeys Kepler's third law, with a period of 360 days at size 1.
pub fn circle(size: F64, start: F64) -> Elements {
  Elements { size, shape: 0.0, tilt: 0.0, period: 360.0 * size.pow(1.5), start }
}

// From circle(1, 0), this goes backward most of the time, and most of the way around the sky.
pub fn contrary() -> Elements { Elements { ..circle(1.2, 200.0), shape: 0.3, tilt: 170.0 } }

// Makes planets of up to three orbits. The first is Home.
pub fn table_of(orbits: [Elements]) -> List<Planet> {
  looks = [("Home", "#5cb8ff"), ("Other", "#ff8266"), ("Third", "#8fe3b0")]
  List.filled_by(orbits.size, i => {
    Planet { name: looks[i].0, color: looks[i].1, elements: orbits[i] }
  })
}

pub fn pair(home: Elements, neighbor: Elements, days: F64?) -> Scene {
  stage(table_of([home, neighbor]), Choices { home: "Home", days })
}

pub fn looping(home: Elements, neighbor: Elements, first_day: F64) -> Scene {
  stage(table_of([home, neighbor]), Choices { home: "Home", first_day, looping: "Other" })
}

type Tenths = Int where 4 <= it <= 40
type Percent = Int where 0 <= it <= 90
type Angle = Int where -180 <= it <= 180

// An orbit for a test to generate.
pub data AnyOrbit {
  size: Tenths,
  shape: Percent,
  tilt: Angle,
  node: Angle,
  perihelion: Angle,
  start: Angle,
}

pub fn AnyOrbit.elements(self) -> Elements {
  Elements {
    ..circle(F64(@size) / 10.0, F64(@start)),
    shape: F64(@shape) / 100.0,
    tilt: F64(@tilt),
    node: F64(@node),
    perihelion: F64(@perihelion),
  }
}
