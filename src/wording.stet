// What the command says about reversals, in the picture and in the list.
import printf
import time { Date }
import ./calendar { Unit }
import ./loops { Loop }
import ./reversals { Reversal }
import ./scene { Scene, Tick }

// Gives a number to this many places, and never as -0.
fn fixed(number: F64, places: Int) -> Text {
  text = number.to_fixed(places)
  if text.to_float() == 0.0 { text.trim_prefix("-") } else { text }
}

// The same, without trailing zeros.
pub fn rounded(number: F64, places: Int) -> Text {
  text = fixed(number, places)
  if places > 0 { text.trim_end_chars("0").trim_suffix(".") } else { text }
}

// Returns how many decimal places it takes to tell apart numbers that differ by `step`.
pub fn places_for(step: F64) -> Int { (-step.log10()).ceil().to_int_clamped(0, 100) }

fn days_written(scene: Scene, days: F64) -> Text { fixed(days, places_for(scene.days / 10_000.0)) }

// The date comes from the instant itself, and not from the day as it's rounded.
fn when(scene: Scene, tick: Tick, epoch: Date?) -> Text {
  day = days_written(scene, scene.day(tick))
  day_0 = epoch else return "Day {day}"
  "{Unit.day.written(calendar.date_at(day_0, scene, tick))} (day {day})"
}

pub fn sentence(scene: Scene, reversal: Reversal, epoch: Date?) -> Text {
  name = scene.neighbors[reversal.neighbor].name
  "{when(scene, reversal.tick, epoch)}: {name} stops and turns {reversal.heading.name}"
}

pub fn summary(scene: Scene, chosen: Loop) -> Text {
  name = scene.neighbors[chosen.neighbor].name
  days = days_written(scene, scene.days_gone(chosen.last - chosen.first))
  "{name} goes backward for {days} days, across {fixed(chosen.degrees, 1)} degrees"
}

pub fn no_reversals(scene: Scene) -> Text {
  "Seen from {scene.home.name}, no neighbor reverses in these days"
}

pub fn listing(scene: Scene, all: [Reversal], chosen: Loop?, epoch: Date?) -> Text {
  var lines = if all.is_empty() {
    [no_reversals(scene)]
  } else {
    all.map(reversal => "{reversal.number}. {sentence(scene, reversal, epoch)}")
  }

  if chosen is some(it) { lines.push(summary(scene, it)) }
  lines.map(line => "{printf.replace_control_chars(line)}\n").join("")
}

test fixed {
  -0.4, 0    => "0"
  -0.04, 1   => "0.0"
  -0.06, 1   => "-0.1"
  -1e-20, 20 => "-0.00000000000000000001"
}

test rounded {
  100.0, 0  => "100"
  100.0, 2  => "100"
  1.256, 2  => "1.26"
  0.5, 3    => "0.5"
  -0.001, 2 => "0"
}
