// Terms and lemmas that only the proofs of pushing.stet use.

part of pushing

// How far each row moves one way, in ticks.
spec data Shifts { by_row: List<Int> }

spec fn shifts_of(needs: [Need]) -> Shifts { Shifts { by_row: needs.map(need => Int(need.shift)) } }

spec fn Shifts.cover(self, needs: [Need]) -> Bool {
  @by_row.size == needs.size and every row, need in needs { need.shift <= @by_row[row] }
}

spec fn Shifts.respect(self, pushes: [Push]) -> Bool {
  every push in pushes { push.is_met(self) }
}

spec fn Push.is_in(self, rows: Int) -> Bool { @from < rows and @to < rows }

spec fn Push.is_met(self, shifts: Shifts) -> Bool {
  @is_in(shifts.by_row.size) and shifts.by_row[@from] - @slack <= shifts.by_row[@to]
}

spec fn Need.has_cause(self, rules: [Rule]) -> Bool {
  if @link is some(at) { names_stored_row(rules, at) } else { @shift <= 0 }
}

// Whether the needs have only grown, each from one of the first ones, and no more than they had to.
spec fn are_raised(needs: [Need], first: [Need], pushes: [Push]) -> Bool {
  shifts_of(needs).cover(first)
    and every need in needs {
      any source in first { need.link == source.link and need.shift <= source.shift }
    }
    and every shifts: Shifts {
      if shifts.cover(first) and shifts.respect(pushes) { shifts.cover(needs) }
    }
}

spec fn headroom(needs: [Need]) -> Int {
  claim result >= 0

  needs.sum(need => (1 << 61) - need.shift)
}

proof fn one_more_push(needs: [Need], first: [Need], pushes: [Push], push: Push, need: Need) {
  require are_raised(needs, first, pushes), pushes.has(push), push.is_in(needs.size)
  require need.link == needs[push.from].link, need.shift == needs[push.from].shift - push.slack
  require need.shift > needs[push.to].shift
  claim are_raised(needs.with_item_at(push.to, need), first, pushes)
  claim headroom(needs.with_item_at(push.to, need)) < headroom(needs)
}

spec fn is_queued(is_waiting: [Bool], queue: [(Int, Size)], rows: Int) -> Bool {
  is_waiting.size == rows and every entry in queue { entry.1 < rows } and every row in 0..rows {
    if is_waiting[row] {
      any entry in queue { entry.1 == row }
    }
  }
}

// A window in ticks has just the times that are close to the event's own.
spec fn is_start(start: Start, time: Moment, leeway: Leeway, tick: Int) -> Bool {
  start.time * tick == time.micros()
    and start.window.earliest <= start.time <= start.window.latest
    and every moved: Micros {
      (start.window.earliest <= moved <= start.window.latest)
        == (-max_micros <= moved * tick <= max_micros
          and is_close(time.micros(), moved * tick, leeway))
    }
}

spec fn are_starts(starts: [Start], times: [Moment], leeway: Leeway, tick: Int) -> Bool {
  starts.size == times.size
    and every row, start in starts { is_start(start, times[row], leeway, tick) }
}

proof fn in_micros(start: Start, time: Moment, leeway: Leeway, tick: TickSize, moved: Int) {
  require is_start(start, time, leeway, tick), start.window.earliest <= moved <= start.window.latest
  claim -max_micros <= moved * tick <= max_micros and is_close(time.micros(), moved * tick, leeway)
}

spec fn Start.moved(self, shift: Int, way: Way) -> Int {
  if way == :later { @time + shift } else { @time - shift }
}

spec fn keeps_order(link: Link, starts: [Start], shifts: Shifts, way: Way) -> Bool {
  (a, b) = (link.earlier, link.later)
  a < starts.size
    and b < starts.size
    and shifts.by_row.size == starts.size
    and is_same_order(
      starts[a].time,
      starts[b].time,
      starts[a].moved(shifts.by_row[a], way),
      starts[b].moved(shifts.by_row[b], way),
    )
}

// Whether the shifts keep a rule, leaving aside one that pushes the other way.
spec fn Rule.is_met(self, starts: [Start], shifts: Shifts, tick: TickSize, way: Way) -> Bool {
  @is_in(starts.size) and shifts.by_row.size == starts.size and match self {
    :between(link) => keeps_order(link, starts, shifts, way)
    :after(row, stored) =>
      way == :earlier or starts[row].time + shifts.by_row[row] > stored.micros().floor_div(tick)
    :before(row, stored) =>
      way == :later or starts[row].time - shifts.by_row[row] < stored.micros().ceil_div(tick)
  }
}

spec fn are_enough(
  shifts: Shifts,
  starts: [Start],
  rules: [Rule],
  tick: TickSize,
  way: Way,
) -> Bool {
  shifts.by_row.size == starts.size
    and every row, start in starts { start.least_shift(way) <= shifts.by_row[row] }
    and every rule in rules { rule.is_met(starts, shifts, tick, way) }
}

spec fn are_least_moves(
  needs: [Need],
  starts: [Start],
  rules: [Rule],
  tick: TickSize,
  way: Way,
) -> Bool {
  needs.size == starts.size
    and are_enough(shifts_of(needs), starts, rules, tick, way)
    and every shifts: Shifts {
      if are_enough(shifts, starts, rules, tick, way) { shifts.cover(needs) }
    }
}

spec fn have_room(starts: [Start], later: [Need], earlier: [Need]) -> Bool {
  later.size == starts.size and earlier.size == starts.size and every row, start in starts {
    start.window.earliest <= start.time - earlier[row].shift
      and start.time + later[row].shift <= start.window.latest
      and later[row].shift + earlier[row].shift <= 0
  }
}

// Any choice of times moves each event at least as far as it needs, so it leaves room both ways.
proof fn no_choice(
  moved: [Int],
  times: [Moment],
  rules: [Rule],
  leeway: Leeway,
  tick: TickSize,
  starts: [Start],
  later: [Need],
  earlier: [Need],
) {
  require are_starts(starts, times, leeway, tick)
  require are_least_moves(later, starts, rules, tick, :later)
  require are_least_moves(earlier, starts, rules, tick, :earlier)
  claim if is_choice(moved, times, rules, leeway, tick) { have_room(starts, later, earlier) }

  if is_choice(moved, times, rules, leeway, tick) {
    ticks = moved.map(time => time / tick)
    prove every row, start in starts {
      ticks[row] * tick == moved[row] and start.window.earliest <= ticks[row] <= start.window.latest
    }

    forward = Shifts {
      by_row: range_list(0, starts.size).map(row => ticks[row] - starts[row].time),
    }

    back = Shifts { by_row: range_list(0, starts.size).map(row => starts[row].time - ticks[row]) }
    prove every rule in rules { rule.is_met(starts, forward, tick, :later) }

    prove are_enough(back, starts, rules, tick, :earlier)
  }
}

proof fn scaled(a: Int, b: Int, tick: TickSize) {
  claim (a < b) == (a * tick < b * tick) and (a > b) == (a * tick > b * tick)
}

// The tick that's nearest to an event's own time, of those that its needs leave it.
spec fn nearest_tick(start: Start, later: Need, earlier: Need) -> Int {
  start.time + min(max(0, later.shift), -earlier.shift)
}

spec fn is_range(
  range: Window,
  nearest: Moment,
  start: Start,
  later: Need,
  earlier: Need,
  tick: Int,
) -> Bool {
  range.earliest == (start.time + later.shift) * tick
    and range.latest == (start.time - earlier.shift) * tick
    and nearest.micros() == nearest_tick(start, later, earlier) * tick
    and later.shift + earlier.shift <= 0
}

spec fn Rule.is_ensured(self, times: [Moment], allowed: [Window]) -> Bool {
  @is_in(times.size) and allowed.size == times.size and match self {
    :between(Link { earlier: a, later: b }) => are_apart(times[a], times[b], allowed[a], allowed[b])
    :after(row, stored) => allowed[row].earliest > stored.micros()
    :before(row, stored) => allowed[row].latest < stored.micros()
  }
}

proof fn narrowed_ranges_are_safe(
  allowed: [Window],
  ranges: [Window],
  nearest: [Moment],
  times: [Moment],
  rules: [Rule],
  leeway: Leeway,
  tick: TickSize,
  starts: [Start],
  later: [Need],
  earlier: [Need],
) {
  require are_starts(starts, times, leeway, tick), have_room(starts, later, earlier)
  require are_enough(shifts_of(later), starts, rules, tick, :later)
  require are_enough(shifts_of(earlier), starts, rules, tick, :earlier)
  require windows.are_narrowed(allowed, ranges, nearest), nearest.size == times.size
  require every row, start in starts {
    is_range(ranges[row], nearest[row], start, later[row], earlier[row], tick)
  }

  require every rule in rules {
    if rule is :between(Link { earlier: a, later: b }) {
      are_apart(nearest[a], nearest[b], allowed[a], allowed[b])
    }
  }

  claim are_safe(allowed, times, rules, leeway, tick)

  prove every row, window in allowed {
    window.has_tick(tick)
      and is_close(times[row].micros(), window.earliest, leeway)
      and is_close(times[row].micros(), window.latest, leeway)
  } by {
    start = starts[row]
    in_micros(start, times[row], leeway, tick, start.time + later[row].shift)
    in_micros(start, times[row], leeway, tick, start.time - earlier[row].shift)
    inside_close(window, ranges[row], nearest[row], times[row], leeway, tick)
  }

  prove every rule in rules { rule.is_ensured(times, allowed) } by {
    match rule {
      :between(Link { earlier: a, later: b }) => {
        (near_a, near_b) = (
          nearest_tick(starts[a], later[a], earlier[a]),
          nearest_tick(starts[b], later[b], earlier[b]),
        )
        scaled(starts[a].time, starts[b].time, tick)
        scaled(near_a, near_b, tick)
      }
      :after(row, stored) => past_stored(starts[row].time + later[row].shift, stored, tick)
      :before(row, stored) => past_stored(starts[row].time - earlier[row].shift, stored, tick)
    }
  }
}

proof fn inside_close(
  window: Window,
  range: Window,
  nearest: Moment,
  time: Moment,
  leeway: Leeway,
  tick: TickSize,
) {
  require is_close(time.micros(), range.earliest, leeway),
    is_close(time.micros(), range.latest, leeway)
  require range.earliest <= window.earliest <= nearest.micros() <= window.latest <= range.latest
  require nearest.micros() % tick == 0
  claim is_close(time.micros(), window.earliest, leeway)
    and is_close(time.micros(), window.latest, leeway)
  claim window.has_tick(tick)
}

proof fn past_stored(time: Int, stored: Moment, tick: TickSize) {
  claim (time > stored.micros().floor_div(tick)) == (time * tick > stored.micros())
  claim (time < stored.micros().ceil_div(tick)) == (time * tick < stored.micros())
}
