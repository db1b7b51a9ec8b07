// Points and boxes in the picture, in pixels, with y growing downward.
import markup
import vectors { Vec2, vec2 }
import ./wording

pub type Point = Vec2<F64>

pub data Area { left: F64, top: F64, width: F64, height: F64 }

pub fn Area.right(self) -> F64 { @left + @width }
pub fn Area.bottom(self) -> F64 { @top + @height }
pub fn Area.center(self) -> Point { vec2(@left + @width / 2.0, @top + @height / 2.0) }

pub fn Area.shrunk(self, margin: F64) -> Area {
  Area {
    left: @left + margin,
    top: @top + margin,
    width: @width - 2.0 * margin,
    height: @height - 2.0 * margin,
  }
}

// Returns this area, moved no farther than it takes to be inside a larger one.
fn Area.moved_into(self, other: Area) -> Area {
  Area {
    ..self,
    left: max(min(@left, other.right() - @width), other.left),
    top: max(min(@top, other.bottom() - @height), other.top),
  }
}

pub fn Area.contains(self, point: Point) -> Bool {
  @left <= point.x <= @right() and @top <= point.y <= @bottom()
}

pub fn Area.encloses(self, other: Area) -> Bool {
  @contains(vec2(other.left, other.top)) and @contains(vec2(other.right(), other.bottom()))
}

pub fn Area.overlaps(self, other: Area) -> Bool {
  @left < other.right()
    and other.left < @right()
    and @top < other.bottom()
    and other.top < @bottom()
}

pub fn Area.rect(self, class: Str) -> Html {
  """
    <rect class="{class}" x="{px(@left)}" y="{px(@top)}" width="{px(@width)}" height="{px(@height)}"/>
    """
}

pub data Disc { center: Point, radius: F64 }

pub fn Disc.shrunk(self, margin: F64) -> Disc { Disc { ..self, radius: @radius - margin } }

pub fn Disc.contains(self, point: Point) -> Bool { (point - @center).length() <= @radius }

// Returns where a line leaves the disc, on its way from a point inside toward another point.
pub fn Disc.exit(self, from: Point, toward: Point) -> Point {
  (start, way) = (from - @center, (toward - from).normalize_or_zero())
  from + way.scale((@radius * @radius - start.cross(way).powi(2)).sqrt() - start.dot(way))
}

expect Disc { center: vec2(1.0, 1.0), radius: 5.0 }.exit(vec2(0.0, 4.0), vec2(9.0, 4.0))
  == vec2(5.0, 4.0)

// Returns how far an area's farthest corner is from the center, across and down.
fn Disc.reach_of(self, area: Area) -> Point {
  (area.center() - @center).abs() + vec2(area.width, area.height).scale(0.5)
}

// Returns an area, moved toward the center until it's inside. One that's too large is centered.
fn Disc.pull_in(self, area: Area) -> Area {
  (half, reach) = (vec2(area.width, area.height).scale(0.5), @reach_of(area))
  if reach.length() <= @radius { return area }
  room = if half.length() < @radius {
    (@exit(@center + half, @center + reach) - @center - half).length()
  } else {
    0.0
  }

  corner = @center + (area.center() - @center).normalize_or_zero().scale(room) - half
  Area { ..area, left: corner.x, top: corner.y }
}

// The part of the picture that some words have to stay in.
pub type Bounds = box(Area) | round(Disc)

pub fn Bounds.shrunk(self, margin: F64) -> Bounds {
  match self {
    :box(box) => :box(box.shrunk(margin))
    :round(disc) => :round(disc.shrunk(margin))
  }
}

pub fn Bounds.encloses(self, area: Area) -> Bool {
  match self {
    :box(box) => box.encloses(area)
    :round(disc) => disc.reach_of(area).length() <= disc.radius
  }
}

// Returns an area, moved just inside these bounds.
pub fn Bounds.pull_in(self, area: Area) -> Area {
  match self {
    :box(box) => area.moved_into(box)
    :round(disc) => disc.pull_in(area)
  }
}

// Two places keep a planet that's barely moving from jittering.
pub fn px(length: F64) -> Text { wording.rounded(length, 2) }

// Returns the point that a browser reads where this one is written.
pub fn as_written(point: Point) -> Point { point.map(length => (length * 100.0).round() / 100.0) }

pub fn pair(point: Point) -> Text { "{px(point.x)},{px(point.y)}" }

// Returns the `d` of a path through these points.
pub fn through(points: [Point]) -> Text { "M{points.map(point => pair(point)).join(" ")}" }

pub fn label(class: Str, at: Point, words: Str) -> Html {
  """
    <text class="{class}" x="{px(at.x)}" y="{px(at.y)}">{words}</text>
    """
}

pub fn grid_line(from: Point, to: Point, words: Html) -> Html {
  """
    <path class="grid" d="{through([from, to])}"/>{words}
    """
}

// Returns a spacing for an axis: 1, 2 or 5 times a power of ten, and no less than `least`.
pub fn round_step(least: F64) -> F64 {
  power = F64(10).pow(least.log10().floor())
  power * ([1.0, 2.0, 5.0].first_where(factor => factor * power >= least) else 10.0)
}

expect [2.0, 2.1, 51.0, 0.3].map(least => round_step(least)) == [2.0, 5.0, 100.0, 0.5]

// Returns the multiples of `step` from `low` to `high`.
pub fn multiples(step: F64, low: F64, high: F64) -> List<F64> {
  first = (low / step).ceil()
  count = ((high / step).floor() - first + 1.0).to_int() else panic("an axis has a few steps")
  List.filled_by(count, i => (first + F64(i)) * step)
}

expect multiples(5.0, -7.0, 10.0) == [-5.0, 0.0, 5.0, 10.0]
