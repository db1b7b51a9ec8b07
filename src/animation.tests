import vectors { vec2 }
import ./player { Track, attribute }
import ./samples { from_earth }

fn four_frames() -> Animator {
  times: List<Time> = [0, 20_000_000, 60_000_000, 80_000_000]
  Animator { times, key_times: ["0", "0.2", "0.6", "0.8"], seconds: 15 }
}

test "something that moves for some of the frames waits before and after them" {
  svg = four_frames().move("a", 1, [vec2(0.0, 0.0), vec2(4.0, -8.0)], "").xml()
  track = Track(svg)
  expect track.at(0.1) == [0.0, 0.0] and track.at(0.7) == [4.0, -8.0]
  expect track.at(0.3)[1].is_near(-2.0, 1e-9)
  expect attribute(svg, "transform") == "translate(4,-8)" and attribute(svg, "dur") == "15s"
}

test "a spell that reaches the last frame lasts through the rest" {
  animator = four_frames()
  svg = animator.show("a", [animator.spell(0, 1), animator.spell(2, 3)], "").xml()
  track = Track(svg)
  expect [0.0, 0.1, 0.2, 0.5, 0.6, 0.9].map(time => track.is_shown(time))
    == [true, true, false, false, true, true]
  expect attribute(svg, "display") == "inline"
}

test "the film plays for the seconds asked for, and then rests" {
  animator = Animator(Film(from_earth(["Mars"], 0.0, 200.0), 5), 27)
  expect animator.seconds == 30
  expect animator.key_times.first() == "0" and animator.key_times.last() == "0.9"
}

test "a trail's tip keeps up with its frames" {
  svg = four_frames().trace("a", 1, [vec2(0.0, 0.0), vec2(3.0, 4.0), vec2(3.0, 6.0)]).xml()
  expect attribute(svg, "stroke-dasharray") == "8"
  expect [0.1, 0.6, 0.9].map(time => 8.0 - Track(svg).at(time)[0]) == [0.0, 5.0, 7.0]
}

test "something that fades is bright until its frame" {
  track = Track(four_frames().fade(2, "").xml())
  expect track == Track { times: [0.0, 0.6], values: ["1", "0.35"] }
}

test "something that goes during the rest is in the still picture" {
  (until, still) = each((70_000_000, "none"), (80_000_000, "none"), (90_000_000, "inline"))
  svg = four_frames().show_for("a", Stay { from: 20_000_000, until }, "").xml()
  expect Track(svg).times == [0.0, 0.2, F64(until) / 1e8] and attribute(svg, "display") == still
}
