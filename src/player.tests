// Plays back the animation elements in an SVG's text, as a browser does, so that tests can ask what
// the viewer sees. A time is a share of one showing.
import vectors { vec2 }
import ./drawing { Area, Point }

pub data Track { times: List<F64>, values: List<Text> }

// Returns the value of the first attribute with this name.
pub fn attribute(svg: Str, name: Str) -> Str {
  (_, some(rest)) = svg.cut_text(" {name}=\"") else panic("there's no such attribute")
  rest.cut('"').0
}

// Returns what follows each `marker`, up to the next one.
pub fn parts(svg: Str, marker: Str) -> List<Str> { copy svg.split_text(marker).list()[1..] }

pub fn numbers(text: Str) -> List<F64> {
  text.split_in(ascii_set("MZ, ;()")).filter_map(word => word.to_float())
}

pub fn number(svg: Str, name: Str) -> F64 { numbers(attribute(svg, name))[0] }

fn points(coordinates: [F64]) -> List<Point> { coordinates.chunks(2).map(xy => vec2(xy[0], xy[1])) }

// Returns the points of the first path.
pub fn path(svg: Str) -> List<Point> { points(numbers(attribute(svg, "d"))) }

// Returns the center of the first circle.
pub fn center(svg: Str) -> Point { vec2(number(svg, "cx"), number(svg, "cy")) }

// Returns the first rectangle.
pub fn rect(svg: Str) -> Area {
  (left, top) = (number(svg, "x"), number(svg, "y"))
  Area { left, top, width: number(svg, "width"), height: number(svg, "height") }
}

// Returns the words of the first label.
pub fn words(svg: Str) -> Str {
  parts(svg, "<text")[0].cut('<').0.cut('>').1 else panic("it has words")
}

pub fn view(svg: Str, id: Str) -> Text { parts(svg, "<g id=\"{id}\"")[0].cut_text("<g id=").0 }

// Reads the first animation in `svg`. A browser would ignore one that broke these expectations.
pub fn Track.new(svg: Str) -> Track {
  times = numbers(attribute(svg, "keyTimes"))
  values: List<Text> = attribute(svg, "values").split(';').map(value => "{value}")
  expect times.size == values.size and times[0] == 0.0 and times[times.size - 1] <= 1.0
  for i in 1..times.size { expect times[i - 1] <= times[i] }
  Track { times, values }
}

fn Track.key_before(self, time: F64) -> Int { @times.partition_point(key => key <= time) - 1 }

// Returns the value of an animation that goes by steps.
pub fn Track.held_at(self, time: F64) -> Str { @values[@key_before(time)] }

pub fn Track.is_shown(self, time: F64) -> Bool { @held_at(time) == "inline" }

// Returns where the first thing that hops is.
pub fn hopped_to(svg: Str, time: F64) -> Point {
  hop = parts(svg, `<g class="hop"`)[0]
  expect attribute(hop, "calcMode") == "discrete"
  points(numbers(Track(hop).held_at(time)))[0]
}

pub fn Track.at(self, time: F64) -> List<F64> {
  expect @times.last() == 1.0
  key = @key_before(time)
  share = (time - @times[key]) / (@times[key + 1] - @times[key])
  (from, to) = (numbers(@values[key]), numbers(@values[key + 1]))
  List.filled_by(from.size, i => from[i] + share * (to[i] - from[i]))
}

pub fn Track.points_at(self, time: F64) -> List<Point> { points(@at(time)) }

// Returns where the first chart's stars are. They have to keep still.
pub fn stars_in(svg: Str) -> List<Point> {
  group = parts(svg, `<g class="stars">`)[0].cut_text("</g>").0
  expect not group.contains("<animate")
  parts(group, "<circle").map(star => center(star))
}

pub fn without_stars(svg: Str) -> Text {
  svg.lines().filter(line => not line.starts_with(`<g class="stars">`)).join("\n")
}

pub data SeenMark { number: Text, time: F64, spot: Point, color: Text, is_forward: Bool }

pub fn SeenMark.is_twin_of(self, other: SeenMark) -> Bool {
  SeenMark { ..self, spot: other.spot } == other
}

// Returns a view's marks, in the order of their numbers. Each has to stay once it's there.
pub fn marks_in(svg: Str) -> List<SeenMark> {
  (pins, numbered) = (parts(svg, `<g class="pin"`), parts(svg, `<g class="mark"`))
  expect pins.size == numbered.size
  marks = List.filled_by(pins.size, i => {
    (track, badge) = (Track(numbered[i]), parts(numbered[i], `<g class="badge `)[0])
    expect track.values == ["none", "inline"] and Track(pins[i]) == track

    // The leader has to join the spot to the badge, and the number has to be on that.
    (spot, leader) = (center(parts(pins[i], `class="spot"`)[0]), path(pins[i]))
    expect leader[0] == spot and (leader[1] - center(badge)).length() < number(badge, "r") + 0.02
    expect vec2(number(badge, "x"), number(badge, "y")) == center(badge)
    SeenMark {
      number: words(badge),
      time: track.times[1],
      spot,
      color: attribute(badge, "fill"),
      is_forward: badge.starts_with("forward"),
    }
  })

  marks.sorted_by(mark => mark.number.to_int() else panic("a mark has a number"))
}

pub data SeenPass { svg: Text, time: F64, sign: Point }

// Returns a view's passes. Each has to stay once it's there, and be under all the numbers.
pub fn passes_in(svg: Str) -> List<SeenPass> {
  expect parts(svg, `<g class="mark"`).all(above => not above.contains(`<g class="pass"`))
  parts(svg, `<g class="pass"`).map(part => {
    (pass, track) = (part.cut_text("</g>").0, Track(part))
    expect track.values == ["none", "inline"] and not pass.contains("badge")
    [top, _, bottom, _] = path(parts(pass, `class="sign"`)[0]) else panic("it's a diamond")
    SeenPass { svg: pass, time: track.times[1], sign: top.mix(bottom, 0.5) }
  })
}

pub data SeenBadge { number: Text, time: F64, at: Point, radius: F64 }

// Returns the badges of a view's marks, from the bottom of the pile to the top.
pub fn badges_in(svg: Str) -> List<SeenBadge> {
  parts(svg, `<g class="mark"`).map(mark => {
    (time, badge) = (Track(mark).times[1], parts(mark, `<g class="badge `)[0])
    SeenBadge { number: words(badge), time, at: center(badge), radius: number(badge, "r") }
  })
}

// Whether any of a badge is under another one at this time.
pub fn is_covered(badges: [SeenBadge], index: Size, time: F64) -> Bool {
  badge = badges[index]
  badges[index + 1..].any(above => {
    above.time <= time and (above.at - badge.at).length() < above.radius + badge.radius
  })
}

// A path that a sliding dash reveals. `lengths` says how far along it each corner is.
pub data Trail { corners: List<Point>, lengths: List<F64>, dash: F64, offset: Track }

// Measures the path as it's written, since that's all that a browser has.
pub fn Trail.new(svg: Str) -> Trail {
  corners = path(svg)
  var lengths: List<F64> = [0.0]
  for i in 1..corners.size {
    lengths.push(lengths[i - 1] + (corners[i] - corners[i - 1]).length())
  }

  // A shorter dash would leave the end of the path undrawn, or repeat on it.
  dash = number(svg, "stroke-dasharray")
  expect dash >= lengths[lengths.size - 1]
  Trail { corners, lengths, dash, offset: Track(svg) }
}

pub fn Trail.drawn_length(self, time: F64) -> F64 { @dash - @offset.at(time)[0] }

pub fn Trail.tip(self, time: F64) -> Point {
  drawn = @drawn_length(time)
  expect drawn >= 0.0
  next = @lengths.partition_point(length => length <= drawn)
  if next == @corners.size { return @corners[next - 1] }
  share = (drawn - @lengths[next - 1]) / (@lengths[next] - @lengths[next - 1])
  @corners[next - 1].mix(@corners[next], share)
}
