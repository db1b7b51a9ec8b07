import vectors { Vec3, vec3 }
import ./samples { solar_system }

const header = "name,size,shape,tilt,period\n"

fn complaint(text: Str) -> Text {
  _ = parse(text) catch e { return "{e}" }
  "none"
}

test "five columns are enough" {
  expect parse("{header}Home,1,0.1,2,365") == [
    Planet {
      name: "Home",
      color: "#5cb8ff",
      elements: Elements { size: 1.0, shape: 0.1, tilt: 2.0, period: 365.0 },
    },
  ]
}

test "columns may be in any order, padded and capitalized, and optional cells may be empty" {
  planets = parse("""
    Color,   Start, Perihelion, Node, Period, Tilt, Shape, Size, Name
    #AB12cd, 7,     6,          5,    4,      3,    0.2,   1,    Big Red
    ,        ,      ,           ,     4,      3,    0.2,   1,    Plain
    """)

  plain = Elements { size: 1.0, shape: 0.2, tilt: 3.0, period: 4.0 }
  turned = Elements { ..plain, node: 5.0, perihelion: 6.0, start: 7.0 }
  expect planets == [
    Planet { name: "Big Red", color: "#AB12cd", elements: turned },
    Planet { name: "Plain", color: "#ff8266", elements: plain },
  ]
}

test "a value that can't be an orbit's is refused, with its line and column" {
  (row, column) = each(
    (" ,1,0,0,1", "name"),
    ("A,0,0,0,1", "size"),
    ("A,inf,0,0,1", "size"),
    ("A,1,1,0,1", "shape"),
    ("A,1,-0.1,0,1", "shape"),
    ("A,1,NaN,0,1", "shape"),
    ("A,1,0,400,1", "tilt"),
    ("A,1,0,0,-5", "period"),
    ("A,1,0,0,", "period"),
  )

  message = complaint("{header}{row}")
  expect message.contains("line 2") and message.contains(column)
}

test "a color can't carry anything else into the picture" {
  color = each("red", "#12345", "#12345g", "url(x)")
  expect complaint("name,size,shape,tilt,period,color\nA,1,0,0,1,{color}").contains("like #ff8266")
}

test "repeated names and unknown columns are refused" {
  expect parse("{header}Mars,1,0,0,1\nmars,2,0,0,3") fails TableError.repeated_name("mars")
  expect parse("name,size,shape,tilt,period,nodes\n") fails TableError.unknown_column("nodes")
}

test "a file is refused for its first mistake, and only ASCII letters lose their case" {
  expect complaint("{header}B,1,0,0,1\nA,1,0,0,1\na,1,0,0,1\nb,1,0,0,1\nC,0,0,0,1")
    == "two planets are called a"
  expect complaint("{header}A,1,0,0,1\na,0,0,0,1").starts_with("size: ")
  expect complaint("{header}Марс,1,0,0,1\nмарс,1,0,0,1") == "none"
}

// Returns the colors of a table whose rows have these in their cells, which may be empty.
fn colors_for(cells: [Text]) -> List<Text> {
  rows = List.filled_by(cells.size, i => "P{i},1,0,0,1,{cells[i]}\n")
  parse("name,size,shape,tilt,period,color\n{rows.join("")}").map(planet => planet.color)
}

// Returns a color in CIELAB, where distances are about as the eye sees them. A difference of 2 can
// just be seen, and lightness runs from 0 to 100.
fn as_seen(color: Str) -> Vec3<F64> {
  [r, g, b] = color.bytes[1..].chunks(2).map(digits => {
    share = F64(digits.parse_digits(16) else panic("it's a color")) / 255.0
    if share <= 0.04045 { share / 12.92 } else { ((share + 0.055) / 1.055).pow(2.4) }
  }) else panic("it has three parts")

  [x, y, z] = [
    (0.4124 * r + 0.3576 * g + 0.1805 * b) / 0.9505,
    0.2126 * r + 0.7152 * g + 0.0722 * b,
    (0.0193 * r + 0.1192 * g + 0.9505 * b) / 1.089,
  ].map(t => if t > 0.008856 { t.cbrt() } else { 7.787 * t + 16.0 / 116.0 })
    else panic("there are three")
  vec3(116.0 * y - 16.0, 500.0 * (x - y), 200.0 * (y - z))
}

fn difference(a: Str, b: Str) -> F64 { (as_seen(a) - as_seen(b)).length() }

test "the ninth planet doesn't get the first one's color" {
  colors = colors_for(List.filled(9, ""))
  expect colors[8] != colors[0]
}

test "a planet that's added to the example doesn't look like Earth, or any other" {
  planets = parse("{solar_system}Pluto, 39.4821, 0.2488, 17.140, 90560, 110.30, 224.07, 278.13,")
  for other in planets[..6] { expect difference(planets[6].color, other.color) > 40.0 }
}

type PaletteIndex = Int where 0 <= it < 12
type Cell = empty | from_palette(PaletteIndex) | in_capitals(PaletteIndex) | other(u8, u8, u8)

fn Cell.text(self) -> Text {
  match self {
    :empty => ""
    :from_palette(i) => colors_for(List.filled(12, ""))[i]
    :in_capitals(i) => Cell.from_palette(i).text().upper_ascii()
    :other(r, g, b) => "#{r.hex(2)}{g.hex(2)}{b.hex(2)}"
  }
}

test "a given color is kept, and in up to twelve rows any other is the row's own" (
  drawn: [Cell; 12],
  rest: List<Cell>,
) {
  all = drawn.map(cell => cell.text()) + rest.first_items(8).map(cell => cell.text())
  for count in 0..=all.size {
    colors = colors_for(all[..count])
    expect colors.size == count
    for i, color in colors {
      if all[i] != "" {
        expect color == all[i]
      } else if count <= 12 {
        expect colors.count(other => other.lower_ascii() == color.lower_ascii()) == 1
      }
    }
  }
}

test "the last free color is found, whichever it is and wherever its row is" {
  twelve = colors_for(List.filled(12, ""))
  for free in 0..12 {
    for row in 0..12 {
      var cells = twelve.map(color => color.upper_ascii())
      cells.swap(free, row)
      cells[row] = ""
      expect colors_for(cells)[row] == twelve[free]
    }
  }
}

test "twelve rows' colors are easy to tell from each other, the Sun and the sky" {
  colors = colors_for(List.filled(12, ""))
  for i, color in colors {
    expect as_seen(color).x > as_seen("#04060f").x + 50.0
    for other in colors[..i] { expect difference(color, other) > 28.0 }
    expect difference(color, "#ffe9a3") > 15.0
  }
}

test "up to eight rows with no colors keep the ones that they've always had" {
  eight: List<Text> = [
    "#5cb8ff", "#ff8266", "#8fe3b0", "#c9b8ff", "#ffc77d", "#f59ad0", "#6fe0e6", "#d3e37a",
  ]

  for count in 0..=8 { expect colors_for(List.filled(count, "")) == eight[..count] }
}
