// Takes times in milliseconds, and returns each window's ends in microseconds.
fn ends(times: [Int], links: [(Size, Size)], tolerance: Duration) -> List<(Int, Int)> {
  moments = times.map(ms => Moment.from_ms(ms))
  linked = links.map(((earlier, later)) => Link { earlier, later })
  windows = of_events(moments, linked, Leeway { tolerance, interval: 1m })
  windows.map(window => (Int(window.earliest), Int(window.latest)))
}

test "a window reaches as far as the tolerance" {
  expect ends([5000], [], 1s) == [(4_000_000, 6_000_000)]
  expect ends([5000], [], 0s) == [(5_000_000, 5_000_000)]
}

test "a window stops at the edges of its minute, even before 1970" {
  expect ends([59_900, 60_000], [], 1s) == [(58_900_000, 59_999_999), (60_000_000, 61_000_000)]
  expect ends([-1], [], 1h) == [(-60_000_000, -1)]
}

test "a window stops at the edge of its interval or its minute, whichever is nearer" {
  leeway = Leeway { tolerance: 1h, interval: 7s }
  expect around(Moment.from_ms(57_000), leeway)
    == Window { earliest: 56_000_000, latest: 59_999_999 }
  expect around(Moment.from_ms(62_999), leeway)
    == Window { earliest: 60_000_000, latest: 62_999_999 }
  expect around(Moment.from_ms(63_000), leeway)
    == Window { earliest: 63_000_000, latest: 69_999_999 }
  expect around(Moment.from_ms(-7000), leeway) == Window { earliest: -7_000_000, latest: -1 }
}

test "linked events share the time between them, whichever way the link points" {
  expect ends([5000, 5200], [each((0, 1), (1, 0))], 1s)
    == [(4_000_000, 5_100_000), (5_100_001, 6_200_000)]
}

test "a link costs nothing if a minute's edge already keeps the order" {
  expect ends([59_900, 60_010], [(0, 1)], 1s) == ends([59_900, 60_010], [], 1s)
}

test "tied events may only move apart in the link's direction" {
  expect ends([5000, 5000], [(1, 0)], 1s) == [(5_000_000, 6_000_000), (4_000_000, 5_000_000)]
  expect ends([5000, 5000], [(0, 1), (1, 0)], 1s) == [(5_000_000, 5_000_000); 2]
}
