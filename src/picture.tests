// These tests play the finished SVG, and look at what it shows.
import vectors { vec2 }
import ./drawing { Point }
import ./player { Track, parts }
import ./samples { circle, from_earth, pair }

// Returns where a planet is in the overhead view. Home is planet 0.
fn orbiting(svg: Str, planet: Size, time: F64) -> Point {
  position = Track(parts(svg, `<g class="planet"`)[planet]).at(time)
  vec2(position[0], position[1])
}

test "the orrery is to scale, and turns counterclockwise" {
  // Nothing reverses in this quarter of a year, so the pace is even.
  svg = draw(Film(pair(circle(1.0, 0.0), circle(4.0, 180.0), 90.0), 5), [], 27)
  (sun, unit) = (vec2(380.0, 475.0), 72.025)
  expect (orbiting(svg, 0, 0.0) - sun - vec2(unit, 0.0)).length() < 0.02
  expect (orbiting(svg, 1, 0.0) - sun - vec2(-4.0 * unit, 0.0)).length() < 0.02
  expect (orbiting(svg, 0, 0.3) - sun - vec2(F64(0.75).sqrt(), -0.5).scale(unit)).length() < 0.02
  expect (orbiting(svg, 0, 0.95) - sun - vec2(0.0, -unit)).length() < 0.02
}

test "a sight line always runs from home through its neighbor" {
  svg = draw(Film(from_earth(["Venus", "Mars"], 0.0, 600.0), 5), [], none)
  neighbor = each(0..2)
  line = Track(parts(svg, `<path id="sight-`)[neighbor])
  for i in 0..20 {
    time = F64(i) / 20.0
    ends = line.at(time)
    (from, to) = (vec2(ends[0], ends[1]), vec2(ends[2], ends[3]))
    (along, sight) = ((to - from).normalize_or_zero(), orbiting(svg, neighbor + 1, time) - from)
    expect (from - orbiting(svg, 0, time)).length() < 0.02
    expect along.cross(sight).abs() < 0.2 and along.dot(sight) > 0.0
  }
}
