// Chooses a block's pieces, so that each event's time is inside its window.

import ./numbers
import ./line { Tick }
import ./pieces { Piece }
import ./windows { Window }

// The windows are in ticks, and none is empty.
pub fn fit(windows: [Window]) -> List<Piece> {
  var times = List<Tick>(), previous = 0
  for window in windows {
    previous = cheapest(window, previous)
    times.push(previous)
  }

  [:loose(times)]
}

// Returns the time in the window that takes the fewest bits to write as an offset from `base`.
fn cheapest(window: Window, base: Int) -> Int {
  base + numbers.roundest(window.earliest - base, window.latest - base)
}
