// These tests play the running date, and hold it against the day that the timeline's needle is on.
import ./almanac
import ./player { Track, attribute, parts, words }
import ./samples { AnyDays, date, from_earth, quiet_film }
import ./timeline

data SeenReading { words: Text, from: F64, until: F64 }

// Exactly one has to be on show at any time, and the last has to be in the still picture.
fn play(film: Film, epoch: Date?) -> List<SeenReading> {
  svg = draw(plan(film.scene, epoch), film, Animator(film, 27), Line(:title, "Title")).xml()
  elements = parts(svg, `<g class="reading"`)
  var seen = List<SeenReading>()
  for i, element in elements {
    (track, is_last) = (Track(element), i == elements.size - 1)
    expect track.values.join(" ") == if is_last { "none inline" } else { "none inline none" }
    expect (attribute(element, "display") == "inline") == is_last
    expect track.times[1] == (seen.last()?.until else 0.0)
    until = track.times.get(2) else 1.0
    seen.push(SeenReading { words: words(element), from: track.times[1], until })
  }

  seen
}

fn said(first_day: F64, days: F64, epoch: Date?) -> List<Text> {
  play(quiet_film(first_day, days), epoch).map(seen => seen.words)
}

test "the day is rounded down, as the date is" {
  expect said(-1.2, 2.2, none) == ["Day -2", "Day -1", "Day 0", "Day 1"]
  expect said(-0.2, 1.0, date("2027-01-01")) == ["31 Dec 2026", "1 Jan 2027"]
  expect said(0.5, 1e-20, none) == ["Day 0"]
}

test "each day is shown in up to 2,000 of them, and longer films count more coarsely" {
  set_time_limit(120s)
  (days, number, dated) = each(
    (2000.0, "Day 0", "1 Jan 2027"),
    (2001.0, "Days 0 to 9", "Jan 2027"),
    (60_001.0, "Days 0 to 99", "2027"),
  )

  expect said(-1.0, days, none)[1] == number and said(-1.0, days, date("2027-01-01"))[1] == dated
}

fn is_true_on(words: Str, day: F64) -> Bool {
  match player.numbers(words) {
    [number] if words.starts_with("Day ") => number == day.floor()
    [from, to] if words.starts_with("Days ") => from <= day.floor() <= to
    else => " {almanac.date(day)}".ends_with(" {words}")
  }
}

// The needle is placed to a hundredth of a pixel, so it's read just inside each reading's ends.
fn expect_true_readings(film: Film, epoch: Date?) {
  strip = timeline.draw(film, Animator(film, 27), none, none).xml()
  panel = player.rect(parts(strip, `<rect class="panel"`)[0])
  needle = Track(parts(strip, `<g class="today"`)[0])
  for seen in play(film, epoch) {
    (from, until) = (needle.at(seen.from)[0] + 0.01, needle.at(min(seen.until, 0.9))[0] - 0.01)
    if from > until { continue }
    for x in [from, until] {
      day = film.scene.first_day + film.scene.days * (x - panel.left) / panel.width
      expect is_true_on(seen.words, day)
    }
  }
}

test "the date keeps up with the needle as playback slows and speeds up" {
  film = Film(from_earth(["Mercury", "Mars"], -71.4, 243.0), each(2, 100))
  expect_true_readings(film, none)
  expect_true_readings(film, date("2027-01-01"))
}

test "the date is the needle's, whatever the days" (days: AnyDays, has_epoch: Bool) {
  set_time_limit(120s)
  expect_true_readings(days.film(), if has_epoch { date("2027-01-01") } else { none })
}
