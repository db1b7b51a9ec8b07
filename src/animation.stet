// Writes the SVG's animation elements.
//
// A view says what it shows in which frame, and only this module turns a frame into a time. So all
// the views run on one clock, and show the same instant.
import markup
import ./drawing { Point, as_written, pair, px, through }
import ./film { Film }
import ./wording

pub type Seconds = Int where 1 <= it <= 1_000_000_000, "must be from 1 to a billion"

// How long the finished picture stays up before the film starts again.
const rest_seconds = 3

// `key_times` has each frame's time, as a share of one showing.
pub type Animator { key_times: List<Text>, seconds: Int }

// From the frame `first` until the frame `until`, or with none, until the film starts again.
pub data Spell { first: Size, until: Size? }

pub fn Animator.new(film: Film, seconds: Seconds) -> Animator {
  playing_share = F64(seconds) / F64(seconds + rest_seconds)
  total = F64(film.beats[film.last_frame()])
  key_times = film.beats.map(beat => wording.rounded(playing_share * F64(beat) / total, 8))
  Animator { key_times, seconds: seconds + rest_seconds }
}

// Html refuses data in `values`, which could animate a link. These are only ever numbers and this
// module's own words.
fn Animator.element(self, opening: Str, times: [Text], values: [Text]) -> Html {
  clock = "dur=\"{@seconds}s\" repeatCount=\"indefinite\""
  markup.any_html(
    "<{opening} {clock} keyTimes=\"{times.join(";")}\" values=\"{values.join(";")}\"/>\n"
  )
}

// Glides through one value for each frame from `first` on, and waits before and after them.
fn Animator.glide(self, opening: Str, first: Size, values: [Text]) -> Html {
  times: List<Text> = ["0"] + @key_times[first..first + values.size] + ["1"]
  @element(opening, times, values[..1] + values + values[values.size - 1..])
}

// Moves `content` through one point for each frame from `first` on. Like everything here, it's left
// as it is in the last frame by a viewer that doesn't animate.
pub fn Animator.move(self, class: Str, first: Size, points: [Point], content: Html) -> Html {
  pairs = points.map(point => pair(point))
  motion = @glide(`animateTransform attributeName="transform" type="translate"`, first, pairs)
  """
    <g class="{class}" transform="translate({pairs[pairs.size - 1]})">{motion}{content}</g>
    """
}

// Draws a line whose ends are given for every frame.
pub fn Animator.line(self, id: Str, ends: [(Point, Point)]) -> Html {
  shapes = ends.map(((from, to)) => through([from, to]))
  motion = @glide(`animate attributeName="d"`, 0, shapes)
  """
    <path id="{id}" d="{shapes[shapes.size - 1]}">{motion}</path>
    """
}

// Draws a path bit by bit, so that its tip is at one point in each frame from `first` on.
pub fn Animator.trace(self, class: Str, first: Size, points: [Point]) -> Html {
  // Rounding makes a staircase of many tiny steps, which is longer than the curve that it follows.
  corners = points.map(point => as_written(point))
  var drawn: List<F64> = [0.0]
  for i in 1..corners.size {
    drawn.push(drawn[i - 1] + (corners[i] - corners[i - 1]).length())
  }

  // The path is one long dash, which slides onto it.
  dash = drawn[drawn.size - 1] + 1.0
  offsets = drawn.map(length => px(dash - length))
  growth = @glide(`animate attributeName="stroke-dashoffset"`, first, offsets)
  """
    <path class="{class}" d="{through(corners)}" stroke-dasharray="{px(dash)}">{growth}</path>
    """
}

// Shows `content` only during these spells, which are in order and don't overlap.
pub fn Animator.show(self, class: Str, spells: [Spell], content: Html) -> Html {
  var times: List<Text> = ["0"], values: List<Text> = ["none"]
  for spell in spells {
    times.push(@key_times[spell.first])
    values.push("inline")
    if spell.until is some(frame) {
      times.push(@key_times[frame])
      values.push("none")
    }
  }

  switch = @element(`animate attributeName="display" calcMode="discrete"`, times, values)
  at_the_end: Literal = if values.last() == "inline" { "inline" } else { "none" }
  """
    <g class="{class}" display="{at_the_end}">{switch}{content}</g>
    """
}

// Dims `content` from a frame on.
pub fn Animator.fade(self, frame: Size, content: Html) -> Html {
  opening = `animate attributeName="opacity" calcMode="discrete"`
  """
    <g opacity="0.35">{@element(opening, ["0", @key_times[frame]], ["1", "0.35"])}{content}</g>
    """
}

// Returns the spell from one frame to another, which lasts through the rest if that's the last,
// unless something else takes its place there.
pub fn Animator.spell(self, first: Size, last: Size, is_replaced: Bool = false) -> Spell {
  Spell { first, until: if last == @key_times.size - 1 and not is_replaced { none } else { last } }
}
