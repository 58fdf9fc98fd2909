fn times(line: Line) -> List<Int> { List.filled_by(line.size, at => line.time(at)) }

test "a step needn't be a whole number of ticks" {
  expect times(Line { first: 10, phase: 0, step: one_tick * 5 / 2, size: 4 }) == [10, 12, 15, 17]
  expect times(Line { first: 10, phase: one_tick / 2, step: -one_tick / 2, size: 4 })
    == [10, 10, 9, 9]
}

test "a count is the number of times before the limit" (phase: Phase) {
  for thirds in -7..=7 {
    line = Line { first: -3, phase, step: thirds * one_tick / 3, size: 8 }
    for limit in -22..=16 {
      expect line.count_before(limit) == times(line).count(time => time < limit)
    }
  }
}

test "the longest line can be counted" {
  line = Line { first: 0, phase: one_tick - 1, step: each(-1, 1) * max_travel / 4, size: 5 }
  for limit in [Int.min_value(), line.time(2), line.time(2) + 1, Int.max_value()] {
    expect line.count_before(limit) == times(line).count(time => time < limit)
  }
}
