// Chooses colors for the planets that weren't given one.
import vectors { Vec3, vec3 }

pub type Color = Text where is_color(it), "must be like #ff8266"

const palette: List<Color> = [
  "#5cb8ff", "#ff8266", "#8fe3b0", "#c9b8ff", "#ffc77d", "#f59ad0", "#6fe0e6", "#d3e37a",
  "#d966ff", "#3ecf3e", "#ff4785", "#f5e000",
]

// Colors whose red, green and blue are nearer than this could be taken for each other.
const alike = 60.0

fn is_color(text: Str) -> Bool {
  digits = text.strip_prefix("#") else return false
  digits.size == 6 and digits.bytes.all(digit => digit.to_digit(16) is not none)
}

fn rgb(color: Color) -> Vec3<F64> {
  bits = color[1..].parse_digits(16) else panic("a color has six digits")
  vec3(F64(bits >> 16), F64((bits >> 8) & 255), F64(bits & 255))
}

fn distance_to_nearest(color: Vec3<F64>, others: [Vec3<F64>]) -> F64 {
  others.map(other => (other - color).length()).min() else F64.infinity()
}

// Returns a color for each row. One without gets the palette's for its position, or if that looks
// like a given color, whichever is farthest from all the other rows'. Eleven others can't use up
// the palette, so with up to twelve rows that's one of its own.
pub fn fill_in(cells: [Color?]) -> List<Color> {
  (choices, given) = (palette.map(it => rgb(it)), cells.filter_map(cell => cell.map(it => rgb(it))))
  to_given = choices.map(choice => distance_to_nearest(choice, given))

  // A catalog has too many rows to compare each with the rest, so this counts how many of those
  // without a color have each of the palette's.
  var counts = List.filled(palette.size, 0)
  for i, cell in cells {
    if cell is none { counts[i % palette.size] += 1 }
  }

  positions = List.filled_by(palette.size, position => position)
  var colors = List.filled_by(cells.size, i => cells[i] else palette[i % palette.size])
  for i, cell in cells {
    if cell is none and to_given[i % palette.size] < alike {
      counts[i % palette.size] -= 1
      taken = positions.filter(it => counts[it] > 0).map(it => choices[it])
      best = positions.max_by(it => min(to_given[it], distance_to_nearest(choices[it], taken)))
        else panic("the palette isn't empty")
      counts[best] += 1
      colors[i] = palette[best]
    }
  }

  colors
}
