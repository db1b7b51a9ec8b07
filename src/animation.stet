// Writes the SVG's animation elements.
//
// A view says what it shows in which frame, and only this module turns a frame into a time. So all
// the views run on one clock, and show the same instant.
import markup
import ./drawing { Point, as_written, pair, px, through }
import ./film { Film }
import ./instants { Tick }
import ./wording

pub type Seconds = Int where 1 <= it <= 1_000_000_000, "must be from 1 to a billion"

// How long the finished picture stays up before the film starts again.
const rest_seconds = 3

// A time is a share of one showing, which is the film and its rest, to eight places.
pub const whole_showing = 100_000_000
pub type Time = Int where 0 <= it <= whole_showing

// `times` has each frame's time, `key_times` has them as they're written, and `seconds` is the
// length of one showing.
pub type Animator { times: List<Time>, key_times: List<Text>, pub readonly seconds: Int }

// From the frame `first` until the frame `until`, or with none, until the film starts again.
pub data Spell { first: Size, until: Size? }

// From one time until another, which needn't be a frame's.
pub data Stay { from: Time, until: Time }

// Where something is, from a frame on.
pub data Stop { frame: Size, at: Point }

fn written(time: Time) -> Text { wording.rounded(F64(time) / F64(whole_showing), 8) }

pub fn Animator.new(film: Film, seconds: Seconds) -> Animator {
  playing_share = F64(seconds) / F64(seconds + rest_seconds)
  total = F64(film.beats[film.last_frame()])
  times: List<Time> = film.beats.map(beat => {
    (playing_share * F64(beat) / total * F64(whole_showing)).round().to_int(0, whole_showing)
      else panic("a frame is within the showing")
  })

  Animator { times, key_times: times.map(time => written(time)), seconds: seconds + rest_seconds }
}

pub fn Animator.time_of(self, frame: Size) -> Time { @times[frame] }

// Returns when a tick is shown. Between two frames, the film plays at a steady pace.
pub fn Animator.time_at(self, film: Film, tick: Tick) -> Time {
  // A frame's own tick is shown at that frame's time.
  claim every i, frame in film.frames {
    if frame == tick { result == @times[i] }
  }

  next = film.frames.partition_point(frame => frame < tick)
  if film.frames[next] == tick { return @times[next] }
  (from, to) = (film.frames[next - 1], film.frames[next])
  @times[next - 1] + (@times[next] - @times[next - 1]) * (tick - from) / (to - from)
}

// Returns how much of a showing some seconds are, rounded up.
pub fn Animator.length_of(self, seconds: Seconds) -> Int {
  (seconds * whole_showing).ceil_div(@seconds)
}

// Returns how many frames are shown in some seconds, counting from this one.
pub fn Animator.frames_within(self, seconds: Seconds, first: Size) -> Size {
  end = @times[first] + @length_of(seconds)
  @times[first..].partition_point(time => time < end)
}

// Html refuses data in `values`, which could animate a link. These are only ever numbers and this
// module's own words.
fn Animator.element(self, opening: Str, times: [Text], values: [Text]) -> Html {
  clock = "dur=\"{@seconds}s\" repeatCount=\"indefinite\""
  markup.any_html(
    "<{opening} {clock} keyTimes=\"{times.join(";")}\" values=\"{values.join(";")}\"/>\n"
  )
}

// Glides through one value for each frame from `first` on, and waits before and after them.
fn Animator.glide(self, opening: Str, first: Size, values: [Text]) -> Html {
  times: List<Text> = ["0"] + @key_times[first..first + values.size] + ["1"]
  @element(opening, times, values[..1] + values + values[values.size - 1..])
}

// Moves `content` through one point for each frame from `first` on. Like everything here, it's left
// as it is in the last frame by a viewer that doesn't animate.
pub fn Animator.move(self, class: Str, first: Size, points: [Point], content: Html) -> Html {
  pairs = points.map(point => pair(point))
  motion = @glide(`animateTransform attributeName="transform" type="translate"`, first, pairs)
  """
    <g class="{class}" transform="translate({pairs[pairs.size - 1]})">{motion}{content}</g>
    """
}

// Puts `content` at each stop in turn, with no glide between them. It waits at the first.
pub fn Animator.hop(self, stops: [Stop], content: Html) -> Html {
  times: List<Text> = ["0"] + stops[1..].map(stop => @key_times[stop.frame])
  pairs = stops.map(stop => pair(stop.at))
  opening = `animateTransform attributeName="transform" type="translate" calcMode="discrete"`
  """
    <g class="hop" transform="translate({pairs[pairs.size - 1]})">{@element(opening, times, pairs)}{content}</g>
    """
}

// Draws a line whose ends are given for every frame.
pub fn Animator.line(self, id: Str, ends: [(Point, Point)]) -> Html {
  shapes = ends.map(((from, to)) => through([from, to]))
  motion = @glide(`animate attributeName="d"`, 0, shapes)
  """
    <path id="{id}" d="{shapes[shapes.size - 1]}">{motion}</path>
    """
}

// Draws a path bit by bit, so that its tip is at one point in each frame from `first` on.
pub fn Animator.trace(self, class: Str, first: Size, points: [Point]) -> Html {
  // Rounding makes a staircase of many tiny steps, which is longer than the curve that it follows.
  corners = points.map(point => as_written(point))
  var drawn: List<F64> = [0.0]
  for i in 1..corners.size {
    drawn.push(drawn[i - 1] + (corners[i] - corners[i - 1]).length())
  }

  // The path is one long dash, which slides onto it.
  dash = drawn[drawn.size - 1] + 1.0
  offsets = drawn.map(length => px(dash - length))
  growth = @glide(`animate attributeName="stroke-dashoffset"`, first, offsets)
  """
    <path class="{class}" d="{through(corners)}" stroke-dasharray="{px(dash)}">{growth}</path>
    """
}

// Hides `content` at first, and then shows and hides it by turns at these times. A viewer that
// doesn't animate has it as it is in the last frame, whatever happens in the rest.
fn Animator.toggle(self, class: Str, changes: [Time], content: Html) -> Html {
  times: List<Text> = ["0"] + changes.map(time => written(time))
  values: List<Text> = List.filled_by(times.size, i => if i % 2 == 1 { "inline" } else { "none" })
  switch = @element(`animate attributeName="display" calcMode="discrete"`, times, values)
  by_last_frame = changes.count(time => time <= @times[@times.size - 1])
  still: Literal = if by_last_frame % 2 == 1 { "inline" } else { "none" }
  """
    <g class="{class}" display="{still}">{switch}{content}</g>
    """
}

// Shows `content` only during these spells, which are in order and don't overlap.
pub fn Animator.show(self, class: Str, spells: [Spell], content: Html) -> Html {
  var changes = List<Time>()
  for spell in spells {
    changes.push(@times[spell.first])
    if spell.until is some(frame) { changes.push(@times[frame]) }
  }

  @toggle(class, changes, content)
}

pub fn Animator.show_for(self, class: Str, stay: Stay, content: Html) -> Html {
  @toggle(class, [stay.from, stay.until].filter(time => time < whole_showing), content)
}

// Dims `content` from a frame on.
pub fn Animator.fade(self, frame: Size, content: Html) -> Html {
  opening = `animate attributeName="opacity" calcMode="discrete"`
  """
    <g opacity="0.35">{@element(opening, ["0", @key_times[frame]], ["1", "0.35"])}{content}</g>
    """
}

// Returns the spell from one frame to another, which lasts through the rest if that's the last,
// unless something else takes its place there.
pub fn Animator.spell(self, first: Size, last: Size, is_replaced: Bool = false) -> Spell {
  Spell { first, until: if last == @key_times.size - 1 and not is_replaced { none } else { last } }
}
