// What the scripts in this folder share. It has no main, so it isn't run by itself.

import mailtimes { Event, Link }

// Checks that the events are all there, within the tolerance, in their minutes and in the order of
// their links. A made-up log has no ties between linked events.
pub fn check_times(events: [Event], links: [Link], moved: [Moment], tolerance: Duration) {
  if moved.size != events.size { panic("an event was lost") }
  for row, event in events {
    if (moved[row] - event.time).abs() > tolerance { panic("row {row} moved too far") }
    if moved[row].round_down(1m) != event.time.round_down(1m) { panic("row {row} left its minute") }
  }

  if links.any(link => moved[link.earlier] >= moved[link.later]) { panic("a link was broken") }
}

// Returns the best time of several tries, which leaves out any for which the machine was busy. The
// work returns a number of events, so that it can't be optimized away.
pub fn fastest<E>(tries: Int, work: fn() -> Int fails E) -> Duration fails E {
  var best = 1h
  for _ in 0..tries {
    began = Clock.monotonic()
    if work() == 0 { panic("the work found no events") }
    best = min(best, Clock.monotonic() - began)
  }

  best
}
