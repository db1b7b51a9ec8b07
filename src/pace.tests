test "the film eases into a reversal and out of it" {
  pace = Pace([5_000_000], 5)
  offsets = [-500_000, -400_000, -200_000, 0, 100_000, 200_000, 400_000]
  expect offsets.map(offset => pace.beats_per_tick(5_000_000 + offset, 5_000_000 + offset))
    == [1000, 1000, 3000, 5000, 4372, 3000, 1000]
}

test "without a reversal, the pace is even" {
  expect Pace([], 5).schedule([0, 10, last_tick]) == [0, 10_000, 10_000_000_000]
}

test "reversals at either end, or at the same tick, get their frames" {
  ticks = Pace([last_tick, 0, 77, 77], 5).ticks_to_show()
  expect ticks.has(0) and ticks.has(77) and ticks.has(last_tick)
}

test "a film full of reversals still reaches full speed between them" {
  pace = Pace(List.filled_by(100, i => i * 100_000), 5)
  for i in 0..100 {
    expect pace.beats_per_tick(i * 100_000 + 40_000, i * 100_000 + 60_000) == 1000
  }
}

test "the speed changes little from one frame to the next" {
  pace = Pace([5_000_000], 5)
  ticks = pace.ticks_to_show()
  speeds = List.filled_by(ticks.size - 1, i => pace.beats_per_tick(ticks[i], ticks[i + 1]))
  expect speeds[0] < 1100
  for i in 1..speeds.size { expect (speeds[i] - speeds[i - 1]).abs() <= 600 }
}
