// The lines of words outside the views, which a long name may make too wide for their places.
import markup
import unicode
import ./drawing { Point, label, px }
import ./widths

// A name of up to this many characters is never shortened.
const max_whole = 30

// Words have room if they have this many pixels to spare.
const clearance = 2.0

// Words that had to be given room get more, since a viewer's font may be wider than Arial.
pub const margin = 24.0

// These are as in style.svg.
pub table Style | size: F64 | is_bold: Bool {
  title         | 32.0      | true
  heading       | 19.0      | true
  subtitle      | 17.0      | false
  note          | 15.0      | false
}

// Some words, ready to draw at `scale` times their style's usual size.
pub type Line { style: Style, words: Text, scale: F64 }

pub fn Line.new(style: Style, words: Str) -> Line { Line { style, words, scale: 1.0 } }

// Returns the width at the usual size.
pub fn Line.width(self) -> F64 { widths.in_arial(@words, @style.size, @style.is_bold) }

pub fn Line.has_room_in(self, room: F64) -> Bool { @width() + clearance <= room }

pub fn shortened(name: Str) -> Text {
  start = unicode.first_graphemes(name, max_whole)
  if start == name { name } else { "{start.trim_end()}…" }
}

// Returns these words as they go in some room, which they share with others that are `beside`
// pixels wide. If it's too small, a long name in them is shortened, and then they're made small
// enough.
pub fn Line.squeezed(self, name: Str, room: F64, beside: F64 = 0.0) -> Line {
  if @has_room_in(room - beside) { return self }
  short = Line(@style, @words.replace(name, shortened(name)))
  Line { ..short, scale: min((room - margin) / (short.width() + beside), 1.0) }
}

// Words that share their room with a squeezed line shrink with it.
pub fn Line.scaled_like(self, other: Line) -> Line { Line { ..self, scale: other.scale } }

pub type Anchor = start | middle | end

pub fn Line.draw(self, at: Point, anchor: Anchor = :start) -> Html {
  class: Text = if anchor == :start { @style.name } else { "{@style.name} {anchor.name}" }
  if @scale == 1.0 { return label(class, at, @words) }
  size = (100.0 * @style.size * @scale).floor() / 100.0
  """
    <text class="{class}" x="{px(at.x)}" y="{px(at.y)}" style="font-size: {size}px">{@words}</text>
    """
}

test shortened {
  "Comet 45P/Honda-Mrkos-Pajdusak"        => "Comet 45P/Honda-Mrkos-Pajdusak"
  "Comet 45P/Honda-Mrkos-Pajdusako"       => "Comet 45P/Honda-Mrkos-Pajdusak…"
  "Comet 45P/Honda-Mrkos-Pajdusa\u{301}k" => "Comet 45P/Honda-Mrkos-Pajdusa\u{301}k"
  "Comet 45P/Honda-Mrkos-Pajdusa of 1948" => "Comet 45P/Honda-Mrkos-Pajdusa…"
}

test "words that have room are left alone, even if the name is long" {
  name = "W".repeat(31)
  line = Line(:note, "to {name}")
  expect line.squeezed(name, 460.0) == Line { style: :note, words: "to {name}", scale: 1.0 }
  expect line.squeezed(name, 460.0, beside: 9.0).words == "to {name[1..]}…"
}
