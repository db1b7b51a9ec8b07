// The names that travel with the planets. A view draws them under its marks, so none hides a
// number.
import markup
import vectors { vec2 }
import ./animation { Animator }
import ./drawing { Point, label }
import ./scene { Body }

// `path` has where the planet is, in each frame from `first` on. Whatever is drawn for it `reach`es
// this far across and up from there.
pub data Name { body: Body, reach: Point, first: Size, path: List<Point> }

pub fn draw(names: [Name], animator: Animator) -> List<Html> {
  names.map(name => {
    words = label("name", vec2(0.0, -name.reach.y - 3.0), name.body.name)
    tag: Html = "<g fill=\"{name.body.color}\">{words}</g>"
    spell = animator.spell(name.first, name.first + name.path.size - 1)
    animator.show("named", [spell], animator.move("traveler", name.first, name.path, tag))
  })
}
