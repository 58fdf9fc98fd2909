import ./windows { Window }

// Windows that leave each event no room to move.
pub fn exact_windows(times: [Int]) -> List<Window> {
  times.map(time => Window { earliest: time, latest: time })
}
