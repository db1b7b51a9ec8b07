// Reads the table of planets that the user supplies.
import csv
import ./kepler { Degrees, Eccentricity, Elements, Magnitude }

type Name = Text where not it.is_blank(), "can't be blank"
type Color = Text where is_color(it), "must be like #ff8266"

pub data Planet { name: Text, color: Text, elements: Elements }

data Row {
  name: Name,
  size: Magnitude,
  shape: Eccentricity,
  tilt: Degrees,
  period: Magnitude,
  node: Degrees?,
  perihelion: Degrees?,
  start: Degrees?,
  color: Color?,
}

Row is csv.Csv

const required_columns: List<Text> = ["name", "size", "shape", "tilt", "period"]
const optional_columns: [Str] = ["node", "perihelion", "start", "color"]

const palette: List<Text> = [
  "#5cb8ff", "#ff8266", "#8fe3b0", "#c9b8ff", "#ffc77d", "#f59ad0", "#6fe0e6", "#d3e37a",
]

pub type TableError = unknown_column(Text) | repeated_name(Text)

pub TableError is Shown {
  fn text(self) -> Text {
    match self {
      :unknown_column(name) => {
        known = "{required_columns.join(", ")}, {optional_columns.join(", ")}"
        "\"{name}\" isn't a column. The columns are {known}"
      }
      :repeated_name(name) => "two planets are called {name}"
    }
  }
}

fn is_color(text: Str) -> Bool {
  digits = text.strip_prefix("#") else return false
  digits.size == 6 and digits.bytes.all(digit => digit.to_digit(16) is not none)
}

pub fn Planet.is_called(self, name: Str) -> Bool { @name.equals_no_case_ascii(name) }

fn Row.planet(self, fallback_color: Str) -> Planet {
  elements = Elements {
    size: @size,
    shape: @shape,
    tilt: @tilt,
    period: @period,
    node: @node else 0.0,
    perihelion: @perihelion else 0.0,
    start: @start else 0.0,
  }

  Planet { name: @name, color: @color else fallback_color, elements }
}

pub fn parse(text: Str) -> List<Planet> {
  var reader = csv.named_reader(text, ',')
  reader.rename_columns(name => name.trim().lower_ascii())

  // A misspelled optional column would otherwise be ignored, and the picture quietly wrong.
  for name in reader.names {
    if not required_columns.has(name) and not optional_columns.has(name) {
      fail TableError.unknown_column(name)
    }
  }

  options = csv.RecordOptions { allow_missing: optional_columns, trim_cells: true }
  var planets = List<Planet>()
  while reader.next() {
    row = reader.decode<Row>(options)
    if planets.any(planet => planet.is_called(row.name)) { fail TableError.repeated_name(row.name) }
    planets.push(row.planet(palette[planets.size % palette.size]))
  }

  planets
}
