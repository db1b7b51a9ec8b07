// Reads the table of planets that the user supplies.
import csv
import ./kepler { Degrees, Eccentricity, Elements, Magnitude }
import ./palette { Color }

type Name = Text where not it.is_blank(), "can't be blank"

pub data Planet { name: Text, color: Text, elements: Elements }

data Row {
  name: Name,
  size: Magnitude,
  shape: Eccentricity,
  tilt: Degrees,
  period: Magnitude,
  node: Degrees?,
  perihelion: Degrees?,
  start: Degrees?,
  color: Color?,
}

Row is csv.Csv

const required_columns: List<Text> = ["name", "size", "shape", "tilt", "period"]
const optional_columns: [Str] = ["node", "perihelion", "start", "color"]

pub type TableError = unknown_column(Text) | repeated_name(Text)

pub TableError is Shown {
  fn text(self) -> Text {
    match self {
      :unknown_column(name) => {
        known = "{required_columns.join(", ")}, {optional_columns.join(", ")}"
        "\"{name}\" isn't a column. The columns are {known}"
      }
      :repeated_name(name) => "two planets are called {name}"
    }
  }
}

pub fn Planet.is_called(self, name: Str) -> Bool { @name.equals_no_case_ascii(name) }

fn Row.planet(self, color: Str) -> Planet {
  elements = Elements {
    size: @size,
    shape: @shape,
    tilt: @tilt,
    period: @period,
    node: @node else 0.0,
    perihelion: @perihelion else 0.0,
    start: @start else 0.0,
  }

  Planet { name: @name, color, elements }
}

pub fn parse(text: Str) -> List<Planet> {
  var reader = csv.named_reader(text, ',')
  reader.rename_columns(name => name.trim().lower_ascii())

  // A misspelled optional column would otherwise be ignored, and the picture quietly wrong.
  for name in reader.names {
    if not required_columns.has(name) and not optional_columns.has(name) {
      fail TableError.unknown_column(name)
    }
  }

  options = csv.RecordOptions { allow_missing: optional_columns, trim_cells: true }
  var rows = List<Row>(), names = Set<Text>()
  while reader.next() {
    row = reader.decode<Row>(options)
    if not names.add(row.name.lower_ascii()) { fail TableError.repeated_name(row.name) }
    rows.push(row)
  }

  colors = palette.fill_in(rows.map(row => row.color))
  List.filled_by(rows.size, i => rows[i].planet(colors[i]))
}
