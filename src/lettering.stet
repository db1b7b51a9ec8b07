// Fits the words that have a name in them into their places outside the views.
import markup
import unicode
import ./drawing { Point, label, px }
import ./widths

// A name of up to this many characters is never shortened.
const max_whole = 30

// Words fit if they have this many pixels to spare.
const clearance = 2.0

// Words that had to be fitted get more, since a viewer's font may be wider than Arial.
pub const margin = 24.0

// These are as in style.svg.
pub table Style | size: F64 | is_bold: Bool {
  title         | 32.0      | true
  heading       | 19.0      | true
  subtitle      | 17.0      | false
  note          | 15.0      | false
}

// `scale` is the share of their usual size at which these words, and any beside them, are drawn.
pub data Fitted { words: Text, scale: F64 }

pub fn Style.width_of(self, words: Str) -> F64 { widths.in_arial(words, @size, @is_bold) }

pub fn Style.fits(self, words: Str, room: F64) -> Bool { @width_of(words) + clearance <= room }

pub fn shortened(name: Str) -> Text {
  start = unicode.first_graphemes(name, max_whole)
  if start == name { name } else { "{start.trim_end()}…" }
}

// Fits words into a line, which they share with others that are `beside` pixels wide. If there's no
// room, a long name in them is shortened, and then the whole line is made small enough.
pub fn Style.fit(self, words: Str, name: Str, room: F64, beside: F64 = 0.0) -> Fitted {
  if @fits(words, room - beside) { return Fitted { words, scale: 1.0 } }
  short = words.replace(name, shortened(name))
  Fitted { words: short, scale: min((room - margin) / (@width_of(short) + beside), 1.0) }
}

pub type Anchor = start | middle | end

pub fn Style.draw(self, at: Point, words: Str, scale: F64, anchor: Anchor = :start) -> Html {
  class: Text = if anchor == :start { @name } else { "{@name} {anchor.name}" }
  if scale == 1.0 { return label(class, at, words) }
  size = (100.0 * @size * scale).floor() / 100.0
  """
    <text class="{class}" x="{px(at.x)}" y="{px(at.y)}" style="font-size: {size}px">{words}</text>
    """
}

test shortened {
  "Comet 45P/Honda-Mrkos-Pajdusak"        => "Comet 45P/Honda-Mrkos-Pajdusak"
  "Comet 45P/Honda-Mrkos-Pajdusako"       => "Comet 45P/Honda-Mrkos-Pajdusak…"
  "Comet 45P/Honda-Mrkos-Pajdusa\u{301}k" => "Comet 45P/Honda-Mrkos-Pajdusa\u{301}k"
  "Comet 45P/Honda-Mrkos-Pajdusa of 1948" => "Comet 45P/Honda-Mrkos-Pajdusa…"
}

test "words that fit are left alone, even if the name is long" {
  name = "W".repeat(31)
  expect Style.note.fit("to {name}", name, 460.0) == Fitted { words: "to {name}", scale: 1.0 }
  expect Style.note.fit("to {name}", name, 460.0, beside: 9.0).words == "to {name[1..]}…"
}
