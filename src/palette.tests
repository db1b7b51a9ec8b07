// These tests read their colors from a table of orbits, as the program does.
import vectors { Vec3, vec3 }
import ./planets { parse }
import ./samples { solar_system }

// Returns the colors of a table whose rows have these in their cells, which may be empty.
fn colors_for(cells: [Text]) -> List<Text> {
  rows = List.filled_by(cells.size, i => "P{i},1,0,0,1,{cells[i]}\n")
  parse("name,size,shape,tilt,period,color\n{rows.join("")}").map(planet => planet.color)
}

// Returns a color in CIELAB, where distances are about as the eye sees them. A difference of 2 can
// just be seen, and lightness runs from 0 to 100.
fn as_seen(color: Str) -> Vec3<F64> {
  [r, g, b] = color.bytes[1..].chunks(2).map(digits => {
    share = F64(digits.parse_digits(16) else panic("it's a color")) / 255.0
    if share <= 0.04045 { share / 12.92 } else { ((share + 0.055) / 1.055).pow(2.4) }
  }) else panic("it has three parts")

  [x, y, z] = [
    (0.4124 * r + 0.3576 * g + 0.1805 * b) / 0.9505,
    0.2126 * r + 0.7152 * g + 0.0722 * b,
    (0.0193 * r + 0.1192 * g + 0.9505 * b) / 1.089,
  ].map(t => if t > 0.008856 { t.cbrt() } else { 7.787 * t + 16.0 / 116.0 })
    else panic("there are three")
  vec3(116.0 * y - 16.0, 500.0 * (x - y), 200.0 * (y - z))
}

fn difference(a: Str, b: Str) -> F64 { (as_seen(a) - as_seen(b)).length() }

test "up to eight rows with no colors keep the ones that they've always had" {
  eight: List<Text> = [
    "#5cb8ff", "#ff8266", "#8fe3b0", "#c9b8ff", "#ffc77d", "#f59ad0", "#6fe0e6", "#d3e37a",
  ]

  for count in 0..=8 { expect colors_for(List.filled(count, "")) == eight[..count] }
}

test "the ninth planet doesn't get the first one's color" {
  colors = colors_for(List.filled(9, ""))
  expect colors[8] != colors[0]
}

test "a planet that's added to the example doesn't look like Earth, or any other" {
  table = parse("{solar_system}Pluto, 39.4821, 0.2488, 17.140, 90560, 110.30, 224.07, 278.13,")
  for other in table[..6] { expect difference(table[6].color, other.color) > 40.0 }
}

test "twelve rows' colors are easy to tell from each other, the Sun and the sky" {
  colors = colors_for(List.filled(12, ""))
  for i, color in colors {
    expect as_seen(color).x > as_seen("#04060f").x + 50.0
    for other in colors[..i] { expect difference(color, other) > 28.0 }
    expect difference(color, "#ffe9a3") > 15.0
  }
}

test "the last free color is found, whichever it is and wherever its row is" {
  twelve = colors_for(List.filled(12, ""))
  for free in 0..12 {
    for row in 0..12 {
      var cells = twelve.map(color => color.upper_ascii())
      cells.swap(free, row)
      cells[row] = ""
      expect colors_for(cells)[row] == twelve[free]
    }
  }
}

type PaletteIndex = Int where 0 <= it < 12
type Cell = empty | from_palette(PaletteIndex) | in_capitals(PaletteIndex) | other(u8, u8, u8)

fn Cell.text(self) -> Text {
  match self {
    :empty => ""
    :from_palette(i) => palette[i]
    :in_capitals(i) => Cell.from_palette(i).text().upper_ascii()
    :other(r, g, b) => "#{r.hex(2)}{g.hex(2)}{b.hex(2)}"
  }
}

test "a given color is kept, and in up to twelve rows any other is the row's own" (
  drawn: [Cell; 12],
  rest: List<Cell>,
) {
  all = drawn.map(cell => cell.text()) + rest.first_items(8).map(cell => cell.text())
  for count in 0..=all.size {
    colors = colors_for(all[..count])
    expect colors.size == count
    for i, color in colors {
      if all[i] != "" {
        expect color == all[i]
      } else if count <= 12 {
        expect colors.count(other => other.lower_ascii() == color.lower_ascii()) == 1
      }
    }
  }
}

fn gap(a: Str, b: Str) -> Int {
  [1, 3, 5].sum(at => {
    parts = [a, b].map(color => color[at..at + 2].parse_digits(16) else panic("it's a color"))
    (parts[0] - parts[1]).pow(2)
  })
}

// NOTES.md's rule, followed slowly by comparing each row with every other. Keep it apart from the
// program's.
fn plain_colors(cells: [Color?]) -> List<Color> {
  var colors = List.filled_by(cells.size, i => cells[i] else palette[i % 12])
  for i, cell in cells {
    if cell is none and cells.any(it => it is some(given) and gap(given, colors[i]) < 60 * 60) {
      others = colors[..i] + colors[i + 1..]
      colors[i] = palette.max_by(color => others.map(other => gap(color, other)).min() else 0)
        else panic("the palette isn't empty")
    }
  }

  colors
}

type Run = Int where 1 <= it <= 14

// Empty cells come in runs, so that the palette goes around several times.
test "each row gets the color that comparing it with every other row gives" (
  drawn: List<(Cell, Run)>,
) {
  var cells = List<Text>()
  for (cell, run) in drawn.first_items(12) {
    cells.grow_by(if cell == :empty { run } else { 1 }, cell.text())
    expect colors_for(cells) == plain_colors(cells.map(text => Color.of(text))).map(it => "{it}")
  }
}
