// Works out how far each event may move. Any choice of one time from each window keeps the
// package's promises, so the code that fits runs needn't know what they are.

must only panic explicitly

import parallel
import ./units { Micros, MomentInTicks, max_micros, micros_per_minute }

// The times that an event may be given. Both ends are included.
pub data Window { earliest: Micros, latest: Micros }

// The same in a block's ticks, which is how the fitter sees it.
pub data TickWindow { earliest: MomentInTicks, latest: MomentInTicks }

// Two related events, by their positions in the list of events.
pub data Link { earlier: Size, later: Size }

// How far one call lets its events move. They stay in their minutes too.
pub data Leeway { tolerance: Duration, interval: Duration } where tolerance >= 0s and interval > 0s

pub fn Window.has(self, time: Moment) -> Bool { @earliest <= time.micros() <= @latest }

// What the fitter needs of a window. It has a time, and no more than a minute of the shortest
// ticks.
pub spec fn TickWindow.is_usable(self) -> Bool { 0 <= @latest - @earliest < micros_per_minute }

pub spec fn are_usable(windows: [TickWindow]) -> Bool {
  every window in windows { window.is_usable() }
}

pub spec fn are_inside(times: [Int], windows: [TickWindow]) -> Bool {
  times.size == windows.size
    and every row in 0..times.size { windows[row].earliest <= times[row] <= windows[row].latest }
}

// Whether an event may be moved from `original` to `moved`, if it has no links.
pub spec fn is_close(original: Int, moved: Int, leeway: Leeway) -> Bool {
  -leeway.tolerance.micros() <= moved - original <= leeway.tolerance.micros()
    and moved.floor_div(micros_per_minute) == original.floor_div(micros_per_minute)
    and is_same_interval(original, moved, leeway.interval)
}

// Intervals lie end to end from the start of Unix time, forwards and backwards.
pub spec fn is_same_interval(a: Int, b: Int, interval: Duration) -> Bool {
  interval > 0s and a.floor_div(interval.micros()) == b.floor_div(interval.micros())
}

// Whether two linked events that were at `a` and `b` are in the same order at `new_a` and `new_b`.
pub spec fn is_same_order(a: Int, b: Int, new_a: Int, new_b: Int) -> Bool {
  if a < b { new_a < new_b } else if a > b { new_a > new_b } else { new_a <= new_b }
}

// A window always has the event's own time, so there's always a way to pack.
pub spec fn is_safe(window: Window, time: Moment, leeway: Leeway) -> Bool {
  window.earliest <= time.micros() <= window.latest
    and is_close(time.micros(), window.earliest, leeway)
    and is_close(time.micros(), window.latest, leeway)
}

pub proof fn safe_is_close(window: Window, time: Moment, leeway: Leeway, moved: Int) {
  require is_safe(window, time, leeway), window.earliest <= moved <= window.latest
  claim is_close(time.micros(), moved, leeway)
}

pub spec fn are_apart(a: Moment, b: Moment, of_a: Window, of_b: Window) -> Bool {
  if a < b {
    of_a.latest < of_b.earliest
  } else if a > b {
    of_b.latest < of_a.earliest
  } else {
    of_a.latest <= of_b.earliest
  }
}

pub fn of_events(times: [Moment], links: [Link], leeway: Leeway) -> List<Window> {
  proved require every link in links { link.earlier < times.size and link.later < times.size }
  claim result.size == times.size
  claim every i in 0..times.size { is_safe(result[i], times[i], leeway) }
  claim every link in links {
    are_apart(times[link.earlier], times[link.later], result[link.earlier], result[link.later])
  }

  var windows = parallel.map(times, time => around(time, leeway))
  separate(edit windows, times, links)
  windows
}

// Narrows the windows around the times, until linked events can't leave the order of those times.
pub fn separate(edit windows: [Window], times: [Moment], links: [Link]) {
  proved require every link in links { link.earlier < times.size and link.later < times.size }
  proved require are_narrowed(windows, windows, times)
  claim are_narrowed(windows, old windows, times)
  claim every link in links {
    are_apart(times[link.earlier], times[link.later], windows[link.earlier], windows[link.later])
  }

  for at, link in links {
    // No window loses its own time, so none is ever left empty.
    invariant are_narrowed(windows, old windows, times)

    // Windows only shrink, so a later link can't undo an earlier one.
    invariant every done in links[..at] {
      are_apart(times[done.earlier], times[done.later], windows[done.earlier], windows[done.later])
    }

    is_reversed = times[link.later] < times[link.earlier]
    (first, second) = if is_reversed {
      (link.later, link.earlier)
    } else {
      (link.earlier, link.later)
    }

    if windows[first].latest < windows[second].earliest { continue }

    // Each event keeps its own side of the point halfway between them.
    gap = times[second].micros() - times[first].micros()
    halfway = times[first].micros() + gap / 2
    windows[first].latest = min(windows[first].latest, halfway)
    windows[second].earliest = max(windows[second].earliest, halfway + min(gap, 1))
  }
}

// Whether each window still has its time, and is inside the one that it was.
pub spec fn are_narrowed(windows: [Window], wider: [Window], times: [Moment]) -> Bool {
  windows.size == times.size and wider.size == times.size and every i in 0..times.size {
    wider[i].earliest <= windows[i].earliest <= times[i].micros()
      and times[i].micros() <= windows[i].latest <= wider[i].latest
  }
}

// Returns the widest window that the tolerance, the minute and the interval allow.
pub fn around(time: Moment, leeway: Leeway) -> Window {
  claim is_safe(result, time, leeway)
  claim result.earliest == -max_micros or not is_close(time.micros(), result.earliest - 1, leeway)
  claim result.latest == max_micros or not is_close(time.micros(), result.latest + 1, leeway)

  (own, reach) = (time.micros(), leeway.tolerance.micros())
  near = Window { earliest: max(own - reach, -max_micros), latest: min(own + reach, max_micros) }
  near.cut_to_interval(time, 1m).cut_to_interval(time, leeway.interval)
}

// Returns the part of the window that's in the same interval as `time`.
inline fn Window.cut_to_interval(self, time: Moment, interval: Duration) -> Window {
  require interval > 0s

  start = time.micros() - time.micros().floor_mod(interval.micros())
  Window { earliest: max(@earliest, start), latest: min(@latest, start + interval.micros() - 1) }
}

// Returns the multiples of `tick` that are in the window, as counts of ticks.
pub fn Window.in_ticks(self, tick: Int) -> TickWindow {
  require tick >= 1
  claim every time: Int {
    (result.earliest <= time <= result.latest) == (@earliest <= time * tick <= @latest)
  }

  claim if @has_tick(tick) { result.is_usable() }

  TickWindow { earliest: @earliest.ceil_div(tick), latest: @latest.floor_div(tick) }
}

// Whether the window is no longer than a minute, and has a whole number of ticks in it.
pub spec fn Window.has_tick(self, tick: Int) -> Bool {
  tick >= 1
    and @latest - @earliest < micros_per_minute
    and @earliest <= @latest.floor_div(tick) * tick
}
