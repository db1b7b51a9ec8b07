// Points and boxes in the picture, in pixels, with y growing downward.
import markup
import vectors { Vec2, vec2 }
import ./wording

pub type Point = Vec2<F64>

pub data Area { left: F64, top: F64, width: F64, height: F64 }

pub fn Area.right(self) -> F64 { @left + @width }
pub fn Area.bottom(self) -> F64 { @top + @height }
pub fn Area.center(self) -> Point { vec2(@left + @width / 2.0, @top + @height / 2.0) }

pub fn Area.rect(self, class: Str) -> Html {
  """
    <rect class="{class}" x="{px(@left)}" y="{px(@top)}" width="{px(@width)}" height="{px(@height)}"/>
    """
}

// Two places keep a planet that's barely moving from jittering.
pub fn px(length: F64) -> Text { wording.rounded(length, 2) }

pub fn pair(point: Point) -> Text { "{px(point.x)},{px(point.y)}" }

// Returns the `d` of a path through these points.
pub fn through(points: [Point]) -> Text { "M{points.map(point => pair(point)).join(" ")}" }

pub fn label(class: Str, at: Point, words: Str) -> Html {
  """
    <text class="{class}" x="{px(at.x)}" y="{px(at.y)}">{words}</text>
    """
}
