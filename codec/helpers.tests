import ./windows { TickWindow }

// Windows that leave each event no room to move.
pub fn exact_windows(times: [Int]) -> List<TickWindow> {
  times.map(time => TickWindow { earliest: time, latest: time })
}
