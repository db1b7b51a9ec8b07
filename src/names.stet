// The names that travel with the planets. A view draws them under its numbers, so none hides
// one, and each hops out of a number's way if there's room, or to keep from being cut off.
import markup
import vectors { vec2 }
import ./animation { Animator, Stop }
import ./drawing { Area, Bounds, Point, label }
import ./marks { Badge }
import ./scene { Body }
import ./widths

// The letters' box, in style.svg's font, and how far below its middle they stand.
const height = 14.0
const baseline = 4.0

// A name that kept hopping would be hard to read, so it looks for a place that's clear this long.
const steady_seconds = 2

// `path` has where the planet is, in each frame from `first` on. Whatever is drawn for it `reach`es
// this far across and up from there.
pub data Name { body: Body, reach: Point, first: Size, path: List<Point> }

// `offsets` has how far the middle of the name is from its planet, in each frame of its path.
data Tag { name: Name, width: F64, offsets: List<Point> }

// These are from the best to the worst.
type Clearance = clear | on_a_name | hidden | cut_off

fn Name.last(self) -> Size { @first + @path.size - 1 }

fn Name.shares_frames_with(self, other: Name) -> Bool {
  @first <= other.last() and other.first <= @last()
}

fn Name.usual_offset(self) -> Point { vec2(0.0, -@reach.y - height / 2.0) }

fn Tag.new(name: Name) -> Tag {
  Tag {
    name,
    width: widths.with_slack(name.body.name),
    offsets: List.filled(name.path.size, name.usual_offset()),
  }
}

// Returns the offsets that a name may have, from the usual one outward. The farthest are beyond the
// ring of numbers that a slow planet gathers.
fn Tag.choices(self) -> List<Point> {
  half = @width / 2.0
  [0.0, 1.0, 2.6].flat_map(radii => {
    gap = radii * marks.badge_radius
    (above, beside) = (@name.usual_offset().y - gap, @name.reach.x + 3.0 + half + gap)
    [0.0, half, -half].flat_map(x => [vec2(x, above), vec2(x, -above)])
      + [vec2(beside, 0.0), vec2(-beside, 0.0)]
  })
}

// Returns all that the name passes over, on its way from a point of its path to the next.
fn Tag.sweep(self, step: Size, offset: Point) -> Area {
  (from, to) = (@name.path[step], @name.path[min(step + 1, @name.path.size - 1)])
  Area {
    left: min(from.x, to.x) + offset.x - @width / 2.0,
    top: min(from.y, to.y) + offset.y - height / 2.0,
    width: @width + (to.x - from.x).abs(),
    height: height + (to.y - from.y).abs(),
  }
}

fn Tag.is_in(self, area: Area, frame: Size) -> Bool {
  step = frame - @name.first
  0 <= step < @offsets.size and area.overlaps(@sweep(step, @offsets[step]))
}

// Returns the usual offset, moved just into the view. A long name may have no other that fits.
fn Tag.moved_into(self, view: Bounds, step: Size) -> Point {
  area = @sweep(step, @name.usual_offset())
  moved = view.shrunk(1.0).pull_in(area)
  @name.usual_offset() + (moved.center() - area.center())
}

// Only a number or a clipped view's edge drives a name from its usual place. Anywhere else, it also
// has to stay in view, and shouldn't land on another name.
fn Tag.clearance(
  self,
  step: Size,
  offset: Point,
  badges: [Badge],
  others: [read Tag],
  view: Bounds,
  is_clipped: Bool,
) -> Clearance {
  (area, frame) = (@sweep(step, offset), @name.first + step)
  if is_clipped and not view.encloses(area) { return :cut_off }
  if badges.any(badge => badge.first <= frame and badge.reaches(area)) { return :hidden }
  if offset == @name.usual_offset() { return :clear }
  if not view.encloses(area) { return :hidden }
  if others.any(other => other.is_in(area, frame)) { :on_a_name } else { :clear }
}

// Returns an offset for each step. It takes the first that's clear for long enough, of the usual
// one, the one that it has and the rest, or else the one that's clear for longest. When that time
// is up, it chooses again.
fn Tag.dodge(
  self,
  animator: Animator,
  view: Bounds,
  clearance: fn(Size, Point) -> Clearance,
) -> List<Point> {
  steps = @name.path.size
  var offsets = List<Point>(), offset = @name.usual_offset()
  var choices: List<Point> = [offset, offset] + @choices() + [offset]
  while offsets.size < steps {
    step = offsets.size
    enough = min(animator.frames_within(steady_seconds, @name.first + step), steps - step)
    var longest = 0, best = clearance(step, offset)
    choices[1] = offset
    choices[choices.size - 1] = @moved_into(view, step)
    for choice in choices {
      now = clearance(step, choice)
      var run = if now == :clear { 1 } else { 0 }
      while 0 < run < enough and clearance(step + run, choice) == :clear { run += 1 }
      if run > longest or Int(now) < Int(best) {
        offset = choice
        longest = run
        best = now
      }

      if longest == enough { break }
    }

    offsets.grow_by(max(longest, 1), offset)
  }

  offsets
}

fn arrange(
  names: [Name],
  badges: [Badge],
  view: Bounds,
  animator: Animator,
  is_clipped: Bool,
) -> List<Tag> {
  var tags = names.map(name => Tag(name))
  for i in 0..tags.size {
    tag = tags[i]
    var others = List<read Tag>()
    for j, other in tags {
      if j != i and other.name.shares_frames_with(tag.name) { others.push(other) }
    }

    offsets = tag.dodge(
      animator,
      view,
      (step, offset) => tag.clearance(step, offset, badges, others, view, is_clipped),
    )
    tags[i].offsets = offsets
  }

  tags
}

fn Tag.draw(self, animator: Animator) -> Html {
  var stops = List.filled_by(@offsets.size, i => Stop { frame: @name.first + i, at: @offsets[i] })
  stops.dedup_by(stop => stop.at)
  words = animator.hop(stops, label("name", vec2(0.0, baseline), @name.body.name))
  traveler =
    animator.move("traveler", @name.first, @name.path, "<g fill=\"{@name.body.color}\">{words}</g>")
  animator.show("named", [animator.spell(@name.first, @name.last())], traveler)
}

// A view `is_clipped` if it cuts off whatever goes past its edges.
pub fn draw(
  names: [Name],
  badges: [Badge],
  view: Bounds,
  animator: Animator,
  is_clipped: Bool,
) -> List<Html> {
  arrange(names, badges, view, animator, is_clipped).map(tag => tag.draw(animator))
}
