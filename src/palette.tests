fn gap(a: Str, b: Str) -> Int {
  [1, 3, 5].sum(at => {
    parts = [a, b].map(color => color[at..at + 2].parse_digits(16) else panic("it's a color"))
    (parts[0] - parts[1]).pow(2)
  })
}

// NOTES.md's rule, followed slowly by comparing each row with every other. Keep it apart from the
// program's.
fn plain_colors(cells: [Color?]) -> List<Color> {
  var colors = List.filled_by(cells.size, i => cells[i] else palette[i % 12])
  for i, cell in cells {
    if cell is none and cells.any(it => it is some(given) and gap(given, colors[i]) < 60 * 60) {
      others = colors[..i] + colors[i + 1..]
      colors[i] = palette.max_by(color => others.map(other => gap(color, other)).min() else 0)
        else panic("the palette isn't empty")
    }
  }

  colors
}

type PaletteIndex = Int where 0 <= it < 12
type Run = Int where 1 <= it <= 14
type Cells = empty(Run) | from_palette(PaletteIndex) | other(u8, u8, u8)

test "each row gets the color that comparing it with every other row gives" (drawn: List<Cells>) {
  var cells = List<Color?>()
  for it in drawn.first_items(12) {
    match it {
      :empty(count) => cells.grow_by(count, none)
      :from_palette(i) => cells.push(palette[i])
      :other(r, g, b) => cells.push(Color.of("#{r.hex(2)}{g.hex(2)}{b.hex(2)}"))
    }

    expect fill_in(cells) == plain_colors(cells)
  }
}
