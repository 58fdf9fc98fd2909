// Works out the windows of a batch that's linked to stored events. Those can't move, so they may
// push a new event off its own time, and it may push the events that are linked to it.
//
// Each event's least move in either direction is spread along the links. Whatever is left between
// the two is exactly the times that it can have, so a batch is only refused if it has to be.

must only panic explicitly

part proofs/pushing

import ./units { MomentInTicks, TickSize, max_micros }
import ./windows { Leeway, Link, TickWindow, Window, are_apart, around, is_close, is_same_order }

// What one link asks of the batch, whose rows count from 0. `after` and `before` have a new event's
// row and a stored event's time.
pub type Rule = between(Link) | after(Size, Moment) | before(Size, Moment)

// No choice of times can keep every link. `link` is the position of one that names a stored row,
// and is part of the clash.
pub data Clash { link: Size }

pub Clash is Shown {
  fn text(self) -> Text {
    "link {@link} can't be kept, since its stored event can't move"
  }
}

// A new event's time, and the window that its leeway and minute allow, in ticks.
type NewEvent { time: MomentInTicks, window: TickWindow }

type Way = later | earlier
type Shift = Int where -(1 << 61) <= it <= 1 << 61

// An event has to move at least `shift` ticks one way, which it can do by staying put unless that's
// above 0. `link` is the link to a stored event that's the cause, if any is.
type Need { shift: Shift, link: Size? }

// The event at `from` can move `slack` ticks toward the one at `to` before it pushes it.
type Push { from: Size, to: Size, slack: Shift } where slack >= 0

// Any choice of one time from each window keeps the leeway, the minutes and the rules.
pub fn of_batch(times: [Moment], rules: [Rule], leeway: Leeway, tick: TickSize) -> List<Window>
    fails Clash {
  proved require every time in times { time.micros() % tick == 0 }
  proved require every rule in rules { rule.is_in(times.size) }
  claim if succeeds { are_safe(result, times, rules, leeway, tick) }
  claim if fails Clash { link } { names_stored_row(rules, link) }
  claim every moved: List<Int> {
    if is_choice(moved, times, rules, leeway, tick) { succeeds }
  }

  claim never panics
  claim terminates

  events = times.map(time => NewEvent.of(time, leeway, tick))
  later = least_moves(events, rules, tick, :later)
  earlier = least_moves(events, rules, tick, :earlier)
  if find_clash(events, later, earlier) is some(need) {
    prove every moved: List<Int> { not is_choice(moved, times, rules, leeway, tick) } by {
      no_choice(moved, times, rules, leeway, tick, events, later, earlier)
    }

    fail Clash { link: need.link else panic("only a stored event can push one off its own time") }
  }

  var allowed = List<Window>(), nearest = List<Moment>()
  for row, event in events {
    // The nearest times keep every link, so they can stand in for the originals in `separate`.
    invariant every done in 0..row {
      is_range(allowed[done], nearest[done], events[done], later[done], earlier[done], tick)
    }

    (earliest, latest) = (event.time + later[row].shift, event.time - earlier[row].shift)
    proof is_close_in_micros(event, times[row], leeway, tick, earliest)
    proof is_close_in_micros(event, times[row], leeway, tick, latest)
    proof is_close_in_micros(event, times[row], leeway, tick, event.time.clamp(earliest, latest))
    allowed.push(Window { earliest: earliest * tick, latest: latest * tick })
    nearest.push(Moment.checked_from_micros(event.time.clamp(earliest, latest) * tick) else never)
  }

  spec ranges = allowed
  windows.separate(edit allowed, nearest, links_in(rules))
  proof narrowed_ranges_are_safe(
    allowed, ranges, nearest, times, rules, leeway, tick, events, later, earlier,
  )
  allowed
}

fn NewEvent.of(time: Moment, leeway: Leeway, tick: TickSize) -> NewEvent {
  proved require time.micros() % tick == 0
  claim is_event_at(result, time, leeway, tick)
  claim never panics

  NewEvent { time: time.micros() / tick, window: around(time, leeway).in_ticks(tick) }
}

fn links_in(rules: [Rule]) -> List<Link> {
  claim every link in result { rules.has(:between(link)) }
  claim every rule in rules {
    if rule is :between(link) { result.has(link) }
  }

  rules.filter_map(rule => if rule is :between(link) { link } else { none })
}

// Returns how far each event has to move one way, if nothing stopped it from the other side.
fn least_moves(events: [NewEvent], rules: [Rule], tick: TickSize, way: Way) -> List<Need> {
  proved require every event in events {
    event.window.earliest <= event.time <= event.window.latest
  }

  proved require every rule in rules { rule.is_in(events.size) }
  claim are_least_moves(result, events, rules, tick, way)
  claim every need in result { need.has_cause(rules) }
  claim never panics
  claim terminates

  var needs = events.map(event => Need { shift: event.least_shift(way), link: none })
  var pushes = List<Push>()
  for at, rule in rules {
    invariant needs.size == events.size and every push in pushes { push.is_in(events.size) }
    invariant every need in needs { need.has_cause(rules) }
    invariant every shifts: Shifts {
      if shifts.by_row.size == events.size {
        are_enough(shifts, events, rules[..at], tick, way)
          == (shifts.cover(needs) and shifts.respect(pushes))
      }
    }

    match rule {
      :between(link) => pushes.push(Push.of(link, events, way))
      :after(row, stored) if way == :later =>
        needs[row].raise(stored.micros().floor_div(tick) + 1 - events[row].time, at)
      :before(row, stored) if way == :earlier =>
        needs[row].raise(events[row].time + 1 - stored.micros().ceil_div(tick), at)
      else => {}
    }
  }

  spread(edit needs, pushes)
  needs
}

fn NewEvent.least_shift(self, way: Way) -> Shift {
  if way == :later { @window.earliest - @time } else { @time - @window.latest }
}

// Events that were apart have to stay a tick apart, and tied ones may stay tied.
fn Push.of(link: Link, events: [NewEvent], way: Way) -> Push {
  proved require link.earlier < events.size and link.later < events.size
  claim result.is_in(events.size)
  claim every shifts: Shifts {
    if shifts.by_row.size == events.size {
      result.is_met(shifts) == keeps_order(link, events, shifts, way)
    }
  }

  gap = events[link.later].time - events[link.earlier].time
  (from, to) = if (gap >= 0) == (way == :later) {
    (link.earlier, link.later)
  } else {
    (link.later, link.earlier)
  }

  Push { from, to, slack: gap.abs() - Int(gap != 0) }
}

fn Need.raise(edit self, shift: Shift, link: Size) {
  if shift > @shift { self = Need { shift, link } }
}

// Passes each need on to the events that it pushes. The largest go first, as in Dijkstra's
// algorithm, so each row is visited once however long its chain of links is.
fn spread(edit needs: [Need], take pushes: List<Push>) {
  proved require every push in pushes { push.is_in(needs.size) }
  claim are_raised(needs, old needs, old pushes)
  claim every push in old pushes { not push.moves(needs) }
  claim never panics
  claim terminates

  pushes.sort_by_int(push => push.from)
  var queue = Heap<(Int, Size)>(), is_waiting = List.filled(needs.size, false)
  for at, push in pushes {
    invariant is_queued(is_waiting, queue.items(), needs.size)
    invariant every done in pushes[..at] { is_waiting[done.from] or not done.moves(needs) }

    if push.moves(needs) {
      enqueue(edit queue, edit is_waiting, push.from, needs[push.from].shift)
    }
  }

  while dequeue(edit queue, edit is_waiting) is some(row) {
    invariant is_queued(is_waiting, queue.items(), needs.size)
    invariant every push in pushes { is_waiting[push.from] or not push.moves(needs) }
    invariant are_raised(needs, old needs, pushes)
    decreases (room_to_rise(needs), queue.size)

    first = pushes.partition_point(push => push.from < row)
    end = pushes.partition_point(push => push.from <= row)
    spec (before, queued) = (needs, queue.size)
    for at in first..end {
      invariant is_queued(is_waiting, queue.items(), needs.size)
      invariant every i, push in pushes {
        at <= i < end or is_waiting[push.from] or not push.moves(needs)
      }

      invariant are_raised(needs, old needs, pushes)
      invariant room_to_rise(needs) < room_to_rise(before)
        or (needs == before and queue.size == queued)

      push = pushes[at]
      if push.moves(needs) {
        need = Need { ..needs[row], shift: needs[row].shift - push.slack }
        proof one_more_push(needs, old needs, pushes, push, need)
        needs[push.to] = need
        enqueue(edit queue, edit is_waiting, push.to, need.shift)
      }
    }
  }
}

fn Push.moves(self, needs: [Need]) -> Bool {
  require @from < needs.size and @to < needs.size

  needs[@from].shift - @slack > needs[@to].shift
}

fn enqueue(edit queue: Heap<(Int, Size)>, edit is_waiting: [Bool], row: Size, shift: Int) {
  proved require row < is_waiting.size and is_queued(is_waiting, queue.items(), is_waiting.size)
  claim is_queued(is_waiting, queue.items(), is_waiting.size)
  claim is_waiting == (old is_waiting).with_item_at(row, true)
  claim never panics

  queue.push((shift, row), is_larger)
  is_waiting[row] = true
}

// A row that's been queued twice is only returned the first time, which is with its larger shift.
fn dequeue(edit queue: Heap<(Int, Size)>, edit is_waiting: [Bool]) -> Size? {
  proved require is_queued(is_waiting, queue.items(), is_waiting.size)
  claim is_queued(is_waiting, queue.items(), is_waiting.size)
  claim if result is some(row) {
    row < is_waiting.size
      and is_waiting == (old is_waiting).with_item_at(row, false)
      and queue.size < old queue.size
  } else {
    not (old is_waiting).has(true)
  }

  claim never panics
  claim terminates

  loop {
    invariant is_waiting == old is_waiting and queue.size <= old queue.size
    decreases queue.size

    (_, row) = try queue.pop(is_larger)
    if replace(edit is_waiting[row], false) { return row }
  }
}

fn is_larger(a: (Int, Size), b: (Int, Size)) -> Bool { a.0 > b.0 }

// Returns a need that can't be met. One that's too much by itself comes first, since the link that
// pushes from the other side may then be blameless.
fn find_clash(events: [NewEvent], later: [Need], earlier: [Need]) -> Need? {
  proved require later.size == events.size and earlier.size == events.size
  proved require every event in events {
    event.window.earliest <= event.time <= event.window.latest
  }

  claim (result is none) == have_room(events, later, earlier)
  claim if result is some(need) { need.shift > 0 and (later.has(need) or earlier.has(need)) }

  for row, event in events {
    if event.time + later[row].shift > event.window.latest { return later[row] }
    if event.time - earlier[row].shift < event.window.earliest { return earlier[row] }
  }

  for row in 0..events.size {
    if later[row].shift + earlier[row].shift > 0 {
      return if later[row].shift > 0 { later[row] } else { earlier[row] }
    }
  }

  none
}

pub spec fn Rule.is_in(self, rows: Int) -> Bool {
  match self {
    :between(link) => link.earlier < rows and link.later < rows
    :after(row, _) | :before(row, _) => row < rows
  }
}

pub spec fn names_stored_row(rules: [Rule], at: Int) -> Bool {
  0 <= at < rules.size and rules[at] is :after(_, _) | :before(_, _)
}

// Whether the rule is kept when events that were at `times` come back at `moved`, in microseconds.
pub spec fn Rule.holds(self, times: [Moment], moved: [Int]) -> Bool {
  @is_in(times.size) and moved.size == times.size and match self {
    :between(Link { earlier: a, later: b }) =>
      is_same_order(times[a].micros(), times[b].micros(), moved[a], moved[b])
    :after(row, stored) => moved[row] > stored.micros()
    :before(row, stored) => moved[row] < stored.micros()
  }
}

// Whether `moved` keeps the leeway, the minutes and the rules.
pub spec fn keeps_promises(moved: [Int], times: [Moment], rules: [Rule], leeway: Leeway) -> Bool {
  moved.size == times.size
    and every row, time in times { is_close(time.micros(), moved[row], leeway) }
    and every rule in rules { rule.holds(times, moved) }
}

pub spec fn is_choice(
  moved: [Int],
  times: [Moment],
  rules: [Rule],
  leeway: Leeway,
  tick: TickSize,
) -> Bool {
  keeps_promises(moved, times, rules, leeway) and are_whole_ticks(moved, tick)
}

// Whether each of these is a whole number of ticks, and is a time that a Moment can hold.
pub spec fn are_whole_ticks(micros: [Int], tick: TickSize) -> Bool {
  every time in micros { time % tick == 0 and -max_micros <= time <= max_micros }
}

// Whether each window has a tick, and any choice of times from them keeps the promises.
pub spec fn are_safe(
  allowed: [Window],
  times: [Moment],
  rules: [Rule],
  leeway: Leeway,
  tick: TickSize,
) -> Bool {
  allowed.size == times.size
    and every row, window in allowed {
      window.has_tick(tick)
        and is_close(times[row].micros(), window.earliest, leeway)
        and is_close(times[row].micros(), window.latest, leeway)
    }
    and every rule in rules { rule.is_ensured(times, allowed) }
}

pub proof fn safe_windows_keep_promises(
  moved: [Int],
  allowed: [Window],
  times: [Moment],
  rules: [Rule],
  leeway: Leeway,
  tick: TickSize,
) {
  require are_safe(allowed, times, rules, leeway, tick)
  require moved.size == allowed.size
  require every row, window in allowed { window.earliest <= moved[row] <= window.latest }
  claim keeps_promises(moved, times, rules, leeway)
}
