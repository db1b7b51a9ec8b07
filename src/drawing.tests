type Offset = Int where -500 <= it <= 500
type Length = Int where 0 <= it <= 300

test "an area is pulled just inside a disc, or to its center if it's too large" (
  corner: (Offset, Offset),
  width: Length,
  height: Length,
) {
  disc = Disc { center: vec2(30.0, -20.0), radius: 150.0 }
  area = Area { left: F64(corner.0), top: F64(corner.1), width: F64(width), height: F64(height) }
  moved = Bounds.round(disc).pull_in(area)
  expect moved.width == area.width and moved.height == area.height
  expect Bounds.round(disc).encloses(area) == (farthest_corner(area, disc) <= 150.0)
  if farthest_corner(area, disc) <= 150.0 {
    expect moved == area
  } else if width * width + height * height < 300 * 300 {
    expect farthest_corner(moved, disc).is_near(150.0, 1e-9)
  } else {
    expect (moved.center() - disc.center).length() < 1e-9
  }
}

fn farthest_corner(area: Area, disc: Disc) -> F64 {
  var farthest = 0.0
  for x in [area.left, area.right()] {
    for y in [area.top, area.bottom()] {
      farthest = max(farthest, (vec2(x, y) - disc.center).length())
    }
  }

  farthest
}
