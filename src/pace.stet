import ./instants { Tick, last_tick }

// How long each part of the film takes to play. It slows smoothly into each reversal and out again.

// How many times slower the film is at a reversal.
pub type Slowdown = Int where 2 <= it <= 100, "must be from 2 to 100"

// Playing time is counted in beats, and one tick takes this many at full speed.
pub const full_speed = 1000

// How many frames it takes to slow down, or to speed up again.
const easing_frames = 12

type Reach = Int where 1 <= it <= last_tick

// The film is slowed within `reach` ticks of a reversal.
pub type Pace { pub readonly reversals: List<Tick>, reach: Reach, pub readonly slowdown: Slowdown }
  claim @reversals.is_sorted()

pub fn Pace.new(reversals: [Tick], slowdown: Slowdown) -> Pace {
  claim is_permutation(result.reversals, reversals) and result.slowdown == slowdown
  claim result.reach == max(last_tick / max(3 * reversals.size, 25), 1)

  // Where reversals are many, the reach shrinks, so that about a third of the days or more still
  // go by at full speed. If everything were slow, nothing would seem to be.
  reach = max(last_tick / max(3 * reversals.size, 25), 1)
  Pace { reversals: reversals.sorted(), reach, slowdown }
}

// Returns the ticks that need frames: each reversal, and enough around it to change speed smoothly.
pub fn Pace.ticks_to_show(self) -> List<Tick> {
  claim every reversal in @reversals { result.has(reversal) }

  @reversals.flat_map(reversal => {
    List
      .filled_by(
        2 * easing_frames + 1,
        i => reversal + (i - easing_frames) * @reach / easing_frames,
      )
      .filter_map(tick => Tick.of(tick))
  })
}

// Returns how far the nearest reversal is from a stretch of ticks, up to the reach.
fn Pace.distance(self, from: Tick, to: Tick) -> Int {
  claim 0 <= result <= @reach
  claim every reversal in @reversals { result <= gap(reversal, from, to) }
  claim result == @reach or any reversal in @reversals { result == gap(reversal, from, to) }
  require from <= to

  next = @reversals.partition_point(reversal => reversal < from)
  var nearest: Int = @reach
  if next > 0 { nearest = min(nearest, from - @reversals[next - 1]) }
  if next < @reversals.size { nearest = min(nearest, max(@reversals[next] - to, 0)) }
  nearest
}

// How many ticks a reversal is from a step.
pub spec fn gap(reversal: Int, from: Int, to: Int) -> Int {
  if reversal < from { from - reversal } else if reversal > to { reversal - to } else { 0 }
}

// Returns how many beats each tick takes, in the step between two frames.
pub fn Pace.beats_per_tick(self, from: Tick, to: Tick) -> Int {
  require from <= to
  claim full_speed <= result <= @slowdown * full_speed

  // It's slowest at a reversal, at least half of the way there within half of the reach, and at
  // full speed beyond the reach.
  claim every reversal in @reversals {
    if from <= reversal <= to { result == @slowdown * full_speed }
  }

  claim every reversal in @reversals {
    if 2 * gap(reversal, from, to) <= @reach { 2 * result >= (@slowdown + 1) * full_speed }
  }

  claim if every reversal in @reversals { gap(reversal, from, to) >= @reach } {
    result == full_speed
  }

  closeness = full_speed * (@reach - @distance(from, to)) / @reach
  full_speed + (@slowdown - 1) * smoothstep(closeness)
}

// An S-shaped curve from 0 to 1000.
fn smoothstep(x: Int) -> Int {
  require 0 <= x <= 1000
  claim 0 <= result <= 1000
  claim if x >= 500 { result >= 500 }
  claim if x == 0 or x == 1000 { result == x }

  x * x * (3000 - 2 * x) / 1_000_000
}

pub spec fn is_rising(numbers: [Int]) -> Bool {
  every i in 1..numbers.size { numbers[i - 1] < numbers[i] }
}

// Returns the beat at which each frame is shown.
pub fn Pace.schedule(self, frames: [Tick]) -> List<Int> {
  require not frames.is_empty(), every i in 1..frames.size { frames[i - 1] < frames[i] }
  claim result.size == frames.size and result[0] == 0 and is_rising(result)
  claim every i in 1..frames.size {
    result[i] - result[i - 1]
      == (frames[i] - frames[i - 1]) * @beats_per_tick(frames[i - 1], frames[i])
  }

  var beats: List<Int> = [0]
  for i in 1..frames.size {
    (from, to) = (frames[i - 1], frames[i])
    beats.push(beats[i - 1] + (to - from) * @beats_per_tick(from, to))
  }

  beats
}
