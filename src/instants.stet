// The instants of a film, counted in whole ticks from its first day to its last.

// The days shown are cut into ticks. A browser keeps an animation's times to about seven digits, so
// it couldn't tell finer ones apart.
pub const last_tick = 10_000_000
pub type Tick = Int where 0 <= it <= last_tick

// When a turn or a pass happens. It's first seen at `tick`, but a long film's ticks last hours, so
// there may have been a midnight in between.
pub data Timing { tick: Tick, is_before_midnight: Bool }

// Sorts by tick, and within one puts what happened before its midnight first.
pub fn Timing.order(self) -> (Tick, Bool) { (@tick, not @is_before_midnight) }

pub spec fn are_in_order(ticks: [Tick]) -> Bool {
  every i in 1..ticks.size { ticks[i - 1] < ticks[i] }
}

// The ticks rise from the first to the last.
pub spec fn spans_the_days(ticks: [Tick]) -> Bool {
  ticks.size >= 2 and ticks[0] == 0 and ticks[ticks.size - 1] == last_tick and are_in_order(ticks)
}

// Returns a tick at which `has_changed` becomes true.
pub fn bisect(before: Tick, after: Tick, has_changed: fn(Tick) -> Bool) -> Tick {
  require before < after
  claim before < result <= after
  claim if has_changed(after) { has_changed(result) }
  claim if not has_changed(before) { not has_changed(result - 1) }

  var low = before, high = after
  while high - low > 1 {
    invariant before <= low < high <= after
    invariant high == after or has_changed(high)
    invariant low == before or not has_changed(low)

    middle = (low + high) / 2
    if has_changed(middle) { high = middle } else { low = middle }
  }

  high
}
