// What the command says about reversals and passes, in the picture and in the list.
import printf
import time { Date }
import ./calendar { Unit }
import ./instants { Tick, Timing }
import ./loops { Loop }
import ./passes { Pass }
import ./reversals { Reversal }
import ./scene { Scene }

// Gives a number to this many places, and never as -0.
fn fixed(number: F64, places: Int) -> Text {
  text = number.to_fixed(places)
  if text.to_float() == 0.0 { text.trim_prefix("-") } else { text }
}

// The same, without trailing zeros.
pub fn rounded(number: F64, places: Int) -> Text {
  text = fixed(number, places)
  if places > 0 { text.trim_end_chars("0").trim_suffix(".") } else { text }
}

// Returns how many decimal places it takes to tell apart numbers that differ by `step`.
pub fn places_for(step: F64) -> Int { (-step.log10()).ceil().to_int_clamped(0, 100) }

fn days_written(scene: Scene, days: F64) -> Text { fixed(days, places_for(scene.days / 10_000.0)) }

// The date comes from the instant itself, and not from the day as it's rounded.
pub fn when(scene: Scene, timing: Timing, epoch: Date?) -> Text {
  day = days_written(scene, scene.day(timing.tick))
  day_0 = epoch else return "Day {day}"
  "{Unit.day.written(calendar.date_of_event(day_0, scene, timing))} (day {day})"
}

pub fn sentence(scene: Scene, reversal: Reversal, epoch: Date?) -> Text {
  name = scene.neighbors[reversal.neighbor].name
  "{when(scene, reversal.timing, epoch)}: {name} stops and turns {reversal.heading.name}"
}

pub fn who_passes(scene: Scene, pass: Pass) -> Text {
  (home, other) = (scene.home.name, scene.neighbors[pass.neighbor].name)
  if pass.is_by_home { "{home} passes {other}" } else { "{other} passes {home}" }
}

pub fn summary(scene: Scene, chosen: Loop) -> Text {
  name = scene.neighbors[chosen.neighbor].name
  days = days_written(scene, scene.days_gone(chosen.last - chosen.first))
  "{name} goes backward for {days} days, across {fixed(chosen.degrees, 1)} degrees"
}

pub fn no_reversals(scene: Scene) -> Text {
  "Seen from {scene.home.name}, no neighbor reverses in these days"
}

// One line of the list. It has a position among the reversals, or among the passes.
type Entry = turn(Size) | pass(Size)

// A pass goes after the turns of its own instant.
fn Entry.order(self, all: [Reversal], passes: [Pass]) -> ((Tick, Bool), Bool) {
  match self {
    :turn(i) => (all[i].timing.order(), false)
    :pass(i) => (passes[i].timing.order(), true)
  }
}

fn entries(all: [Reversal], passes: [Pass]) -> List<Entry> {
  // Each turn and each pass is listed, and nothing is listed twice.
  claim result.size == all.size + passes.size
  claim every i in 0..all.size { result.has(:turn(i)) }
  claim every i in 0..passes.size { result.has(:pass(i)) }

  // A pass comes after the turns up to its own instant, and before the later ones.
  claim every i, a in result {
    every j, b in result {
      if a is :turn(t) and b is :pass(p) {
        (i < j) == (all[t].timing.order() <= passes[p].timing.order())
      }
    }
  }

  turns = List.filled_by(all.size, i => Entry.turn(i))
  (turns + List.filled_by(passes.size, i => Entry.pass(i))).sorted_by(it => it.order(all, passes))
}

fn loop_lines(scene: Scene, all: [Reversal], chosen: Loop, epoch: Date?) -> List<Text> {
  lines = entries(all, chosen.passes).map(entry => match entry {
    :turn(i) => numbered_line(scene, all[i], epoch)
    :pass(i) => {
      pass = chosen.passes[i]
      "{when(scene, pass.timing, epoch)}: {who_passes(scene, pass)}"
    }
  })

  lines + [summary(scene, chosen)]
}

fn numbered_line(scene: Scene, reversal: Reversal, epoch: Date?) -> Text {
  "{reversal.number}. {sentence(scene, reversal, epoch)}"
}

pub fn listing(scene: Scene, all: [Reversal], chosen: Loop?, epoch: Date?) -> Text {
  lines = if chosen is some(it) {
    loop_lines(scene, all, it, epoch)
  } else if all.is_empty() {
    [no_reversals(scene)]
  } else {
    all.map(reversal => numbered_line(scene, reversal, epoch))
  }

  lines.map(line => "{printf.replace_control_chars(line)}\n").join("")
}

test fixed {
  -0.4, 0    => "0"
  -0.04, 1   => "0.0"
  -0.06, 1   => "-0.1"
  -1e-20, 20 => "-0.00000000000000000001"
}

test rounded {
  100.0, 0  => "100"
  100.0, 2  => "100"
  1.256, 2  => "1.26"
  0.5, 3    => "0.5"
  -0.001, 2 => "0"
}
