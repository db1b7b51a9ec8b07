// Finds the ticks at which something changes its state. Turns are changes of a neighbor's heading,
// and passes are changes of which planet is ahead.
import ./instants { Tick, are_in_order, bisect, spans_the_days }

// The state that something is seen in at a tick.
pub data Sighting<T> { tick: Tick, state: T }

// Something may change its sign and change it back within one step. It has a peak or a trough in
// between, so this adds a tick at each of those.
pub fn with_extremes(steps: [Tick], is_rising_at: fn(Tick) -> Bool) -> List<Tick> {
  proved require spans_the_days(steps)
  claim spans_the_days(result)

  is_rising = steps.map(tick => is_rising_at(tick))
  var ticks: List<Tick> = [0]
  for i in 1..steps.size {
    invariant ticks.last() == steps[i - 1] and are_in_order(ticks)

    if is_rising[i] != is_rising[i - 1] {
      extreme = bisect(steps[i - 1], steps[i], tick => is_rising_at(tick) == is_rising[i])
      if extreme < steps[i] { ticks.push(extreme) }
    }

    ticks.push(steps[i])
  }

  ticks
}

// Looks at each tick, and leaves out those that show no state.
pub fn sample<T: Equal + Copy>(ticks: [Tick], look: fn(Tick) -> T?) -> List<Sighting<T>> {
  proved require are_in_order(ticks)
  claim every i in 1..result.size { result[i - 1].tick < result[i].tick }
  claim every it in result { ticks.has(it.tick) and look(it.tick) == it.state }
  claim every tick in ticks {
    if look(tick) is some(state) { result.has(Sighting { tick, state }) }
  }

  claim result.first()?.tick == ticks.first_where(tick => look(tick) is not none)

  ticks.filter_map(tick => look(tick).map(state => Sighting { tick, state }))
}

// Finds a change wherever the samples show a new state, and returns the first sighting of each.
pub fn find_changes<T: Equal + Copy>(
  samples: [Sighting<T>],
  state_at: fn(Tick) -> T?,
) -> List<Sighting<T>> {
  proved require every i in 1..samples.size { samples[i - 1].tick < samples[i].tick }
  proved require every it in samples { state_at(it.tick) == it.state }

  // Each change is at a tick where its state begins.
  claim every it in result {
    it.tick > 0 and state_at(it.tick) == it.state and state_at(it.tick - 1) != it.state
  }

  // They're in order, and each is to another state than the one before.
  claim every i in 1..result.size {
    result[i - 1].tick < result[i].tick and result[i - 1].state != result[i].state
  }

  // The first is a real change too, from the first sample's state, and all come after that sample.
  claim if result.first() is some(it) { samples.size > 0 and it.state != samples[0].state }
  claim every it in result { samples[0].tick < it.tick }

  // Each is borne out by a sample in its state, before the next change.
  claim every i, it in result {
    any seen in samples {
      seen.state == it.state
        and it.tick <= seen.tick
        and (i + 1 == result.size or seen.tick < result[i + 1].tick)
    }
  }

  // No change that the samples show is missed.
  claim every a in samples {
    every b in samples {
      if a.tick < b.tick and a.state != b.state {
        any it in result { a.tick < it.tick <= b.tick }
      }
    }
  }

  if samples.is_empty() { return [] }
  var found = List<Sighting<T>>()
  for i in 1..samples.size {
    // The first state lasts until the first change, and the latest change is to the latest state.
    invariant if found.first() is some(it) { it.state != samples[0].state }
    invariant if found.last() is some(it) {
      it.tick <= samples[i - 1].tick and it.state == samples[i - 1].state
    } else {
      samples[0].state == samples[i - 1].state
    }

    invariant every a in 0..i {
      every b in a..i {
        if samples[a].state != samples[b].state {
          any it in found { samples[a].tick < it.tick <= samples[b].tick }
        }
      }
    }

    (before, after) = (samples[i - 1], samples[i])
    if before.state == after.state { continue }
    tick = bisect(before.tick, after.tick, t => state_at(t) == after.state)
    found.push(Sighting { tick, state: after.state })
  }

  found
}
