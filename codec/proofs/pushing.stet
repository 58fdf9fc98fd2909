// Terms and lemmas that only the proofs of pushing.stet use.

part of pushing

// How far each row moves one way, in ticks.
spec data Shifts { by_row: List<Int> }

spec fn shifts_of(needs: [Need]) -> Shifts { Shifts { by_row: needs.map(need => Int(need.shift)) } }

spec fn Shifts.cover(self, needs: [Need]) -> Bool {
  @by_row.size == needs.size and every row, need in needs { need.shift <= @by_row[row] }
}

spec fn Shifts.respect(self, pushes: [Push]) -> Bool {
  every push in pushes { push.is_met(self) }
}

spec fn Push.is_in(self, rows: Int) -> Bool { @from < rows and @to < rows }

spec fn Push.is_met(self, shifts: Shifts) -> Bool {
  @is_in(shifts.by_row.size) and shifts.by_row[@from] - @slack <= shifts.by_row[@to]
}

spec fn Need.has_cause(self, rules: [Rule]) -> Bool {
  if @link is some(at) { names_stored_row(rules, at) } else { @shift <= 0 }
}

// Whether the needs have only grown, each from one of the first ones, and no more than they had to.
spec fn are_raised(needs: [Need], first: [Need], pushes: [Push]) -> Bool {
  shifts_of(needs).cover(first)
    and every need in needs {
      any source in first { need.link == source.link and need.shift <= source.shift }
    }
    and every shifts: Shifts {
      if shifts.cover(first) and shifts.respect(pushes) { shifts.cover(needs) }
    }
}

spec fn room_to_rise(needs: [Need]) -> Int {
  claim result >= 0

  needs.sum(need => (1 << 61) - need.shift)
}

proof fn one_more_push(needs: [Need], first: [Need], pushes: [Push], push: Push, need: Need) {
  require are_raised(needs, first, pushes), pushes.has(push), push.is_in(needs.size)
  require need.link == needs[push.from].link, need.shift == needs[push.from].shift - push.slack
  require need.shift > needs[push.to].shift
  claim are_raised(needs.with_item_at(push.to, need), first, pushes)
  claim room_to_rise(needs.with_item_at(push.to, need)) < room_to_rise(needs)
}

spec fn is_queued(is_waiting: [Bool], queue: [(Int, Size)], rows: Int) -> Bool {
  is_waiting.size == rows and every entry in queue { entry.1 < rows } and every row in 0..rows {
    if is_waiting[row] {
      any entry in queue { entry.1 == row }
    }
  }
}

// A window in ticks has just the times that are close to the event's own.
spec fn is_event_at(event: NewEvent, time: Moment, leeway: Leeway, tick: Int) -> Bool {
  event.time * tick == time.micros()
    and event.window.earliest <= event.time <= event.window.latest
    and every moved: MomentInTicks {
      (event.window.earliest <= moved <= event.window.latest)
        == (-max_micros <= moved * tick <= max_micros
          and is_close(time.micros(), moved * tick, leeway))
    }
}

spec fn are_events_at(events: [NewEvent], times: [Moment], leeway: Leeway, tick: Int) -> Bool {
  events.size == times.size
    and every row, event in events { is_event_at(event, times[row], leeway, tick) }
}

proof fn is_close_in_micros(
  event: NewEvent,
  time: Moment,
  leeway: Leeway,
  tick: TickSize,
  moved: Int,
) {
  require is_event_at(event, time, leeway, tick),
    event.window.earliest <= moved <= event.window.latest
  claim -max_micros <= moved * tick <= max_micros and is_close(time.micros(), moved * tick, leeway)
}

spec fn NewEvent.moved(self, shift: Int, way: Way) -> Int {
  if way == :later { @time + shift } else { @time - shift }
}

spec fn keeps_order(link: Link, events: [NewEvent], shifts: Shifts, way: Way) -> Bool {
  (a, b) = (link.earlier, link.later)
  a < events.size
    and b < events.size
    and shifts.by_row.size == events.size
    and is_same_order(
      events[a].time,
      events[b].time,
      events[a].moved(shifts.by_row[a], way),
      events[b].moved(shifts.by_row[b], way),
    )
}

// Whether the shifts keep a rule, leaving aside one that pushes the other way.
spec fn Rule.is_met(self, events: [NewEvent], shifts: Shifts, tick: TickSize, way: Way) -> Bool {
  @is_in(events.size) and shifts.by_row.size == events.size and match self {
    :between(link) => keeps_order(link, events, shifts, way)
    :after(row, stored) =>
      way == :earlier or events[row].time + shifts.by_row[row] > stored.micros().floor_div(tick)
    :before(row, stored) =>
      way == :later or events[row].time - shifts.by_row[row] < stored.micros().ceil_div(tick)
  }
}

spec fn are_enough(
  shifts: Shifts,
  events: [NewEvent],
  rules: [Rule],
  tick: TickSize,
  way: Way,
) -> Bool {
  shifts.by_row.size == events.size
    and every row, event in events { event.least_shift(way) <= shifts.by_row[row] }
    and every rule in rules { rule.is_met(events, shifts, tick, way) }
}

spec fn are_least_moves(
  needs: [Need],
  events: [NewEvent],
  rules: [Rule],
  tick: TickSize,
  way: Way,
) -> Bool {
  needs.size == events.size
    and are_enough(shifts_of(needs), events, rules, tick, way)
    and every shifts: Shifts {
      if are_enough(shifts, events, rules, tick, way) { shifts.cover(needs) }
    }
}

spec fn have_room(events: [NewEvent], later: [Need], earlier: [Need]) -> Bool {
  later.size == events.size and earlier.size == events.size and every row, event in events {
    event.window.earliest <= event.time - earlier[row].shift
      and event.time + later[row].shift <= event.window.latest
      and later[row].shift + earlier[row].shift <= 0
  }
}

// Any choice of times moves each event at least as far as it needs, so it leaves room both ways.
proof fn no_choice(
  moved: [Int],
  times: [Moment],
  rules: [Rule],
  leeway: Leeway,
  tick: TickSize,
  events: [NewEvent],
  later: [Need],
  earlier: [Need],
) {
  require are_events_at(events, times, leeway, tick)
  require are_least_moves(later, events, rules, tick, :later)
  require are_least_moves(earlier, events, rules, tick, :earlier)
  claim if is_choice(moved, times, rules, leeway, tick) { have_room(events, later, earlier) }

  if is_choice(moved, times, rules, leeway, tick) {
    ticks = moved.map(time => time / tick)
    prove every row, event in events {
      ticks[row] * tick == moved[row] and event.window.earliest <= ticks[row] <= event.window.latest
    }

    forward = Shifts {
      by_row: range_list(0, events.size).map(row => ticks[row] - events[row].time),
    }

    back = Shifts { by_row: range_list(0, events.size).map(row => events[row].time - ticks[row]) }
    prove every rule in rules { rule.is_met(events, forward, tick, :later) }

    prove are_enough(back, events, rules, tick, :earlier)
  }
}

proof fn scaled(a: Int, b: Int, tick: TickSize) {
  claim (a < b) == (a * tick < b * tick) and (a > b) == (a * tick > b * tick)
}

// The tick that's nearest to an event's own time, of those that its needs leave it.
spec fn nearest_tick(event: NewEvent, later: Need, earlier: Need) -> Int {
  event.time + min(max(0, later.shift), -earlier.shift)
}

spec fn is_range(
  range: Window,
  nearest: Moment,
  event: NewEvent,
  later: Need,
  earlier: Need,
  tick: Int,
) -> Bool {
  range.earliest == (event.time + later.shift) * tick
    and range.latest == (event.time - earlier.shift) * tick
    and nearest.micros() == nearest_tick(event, later, earlier) * tick
    and later.shift + earlier.shift <= 0
}

spec fn Rule.is_ensured(self, times: [Moment], allowed: [Window]) -> Bool {
  @is_in(times.size) and allowed.size == times.size and match self {
    :between(Link { earlier: a, later: b }) => are_apart(times[a], times[b], allowed[a], allowed[b])
    :after(row, stored) => allowed[row].earliest > stored.micros()
    :before(row, stored) => allowed[row].latest < stored.micros()
  }
}

proof fn narrowed_ranges_are_safe(
  allowed: [Window],
  ranges: [Window],
  nearest: [Moment],
  times: [Moment],
  rules: [Rule],
  leeway: Leeway,
  tick: TickSize,
  events: [NewEvent],
  later: [Need],
  earlier: [Need],
) {
  require are_events_at(events, times, leeway, tick), have_room(events, later, earlier)
  require are_enough(shifts_of(later), events, rules, tick, :later)
  require are_enough(shifts_of(earlier), events, rules, tick, :earlier)
  require windows.are_narrowed(allowed, ranges, nearest), nearest.size == times.size
  require every row, event in events {
    is_range(ranges[row], nearest[row], event, later[row], earlier[row], tick)
  }

  require every rule in rules {
    if rule is :between(Link { earlier: a, later: b }) {
      are_apart(nearest[a], nearest[b], allowed[a], allowed[b])
    }
  }

  claim are_safe(allowed, times, rules, leeway, tick)

  prove every row, window in allowed {
    window.has_tick(tick)
      and is_close(times[row].micros(), window.earliest, leeway)
      and is_close(times[row].micros(), window.latest, leeway)
  } by {
    event = events[row]
    is_close_in_micros(event, times[row], leeway, tick, event.time + later[row].shift)
    is_close_in_micros(event, times[row], leeway, tick, event.time - earlier[row].shift)
    inside_close(window, ranges[row], nearest[row], times[row], leeway, tick)
  }

  prove every rule in rules { rule.is_ensured(times, allowed) } by {
    match rule {
      :between(Link { earlier: a, later: b }) => {
        (near_a, near_b) = (
          nearest_tick(events[a], later[a], earlier[a]),
          nearest_tick(events[b], later[b], earlier[b]),
        )
        scaled(events[a].time, events[b].time, tick)
        scaled(near_a, near_b, tick)
      }
      :after(row, stored) => past_stored(events[row].time + later[row].shift, stored, tick)
      :before(row, stored) => past_stored(events[row].time - earlier[row].shift, stored, tick)
    }
  }
}

proof fn inside_close(
  window: Window,
  range: Window,
  nearest: Moment,
  time: Moment,
  leeway: Leeway,
  tick: TickSize,
) {
  require is_close(time.micros(), range.earliest, leeway),
    is_close(time.micros(), range.latest, leeway)
  require range.earliest <= window.earliest <= nearest.micros() <= window.latest <= range.latest
  require nearest.micros() % tick == 0
  claim is_close(time.micros(), window.earliest, leeway)
    and is_close(time.micros(), window.latest, leeway)
  claim window.has_tick(tick)
}

proof fn past_stored(time: Int, stored: Moment, tick: TickSize) {
  claim (time > stored.micros().floor_div(tick)) == (time * tick > stored.micros())
  claim (time < stored.micros().ceil_div(tick)) == (time * tick < stored.micros())
}
