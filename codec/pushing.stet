// Works out the windows of a batch that's linked to stored events. Those can't move, so they may
// push a new event off its own time, and it may push the events that are linked to it.
//
// Each event's least move in either direction is spread along the links. Whatever is left between
// the two is exactly the times that it can have, so a batch is only refused if it has to be.

must only panic explicitly

import ./container { TickSize }
import ./windows { Link, Window, around }

// What one link asks of the batch, whose rows count from 0. `after` and `before` have a new event's
// row and a stored event's time.
pub type Rule = between(Link) | after(Size, Moment) | before(Size, Moment) | ignored

// No choice of times can keep every link. `link` is the position of one that names a stored row,
// and is part of the clash.
pub data Clash { link: Size }

pub Clash is Shown {
  fn text(self) -> Text {
    "link {@link} can't be kept, since its stored event can't move"
  }
}

// An event has to move at least `shift` ticks in some direction, which asks nothing of its own time
// unless that's above 0. `link` is the link to a stored event that's the cause, if any is.
type Need { shift: Int, link: Size? }

// The event at `from` can move `slack` ticks toward the one at `to` before it pushes it.
type Push { from: Size, to: Size, slack: Int }

// Any choice of one tick from each window keeps the tolerance, the minutes and the rules.
pub fn of_batch(times: [Moment], rules: [Rule], tolerance: Duration, tick: TickSize) -> List<Window>
    fails Clash {
  require tolerance >= 0s
  proved require every time in times { time.micros() % tick == 0 }
  proved require every rule in rules { rule.is_in(times.size) }

  ticks = times.map(time => time.micros() / tick)
  own = times.map(time => around(time, tolerance).in_ticks(tick))
  var later =
    List.filled_by(ticks.size, row => Need { shift: own[row].earliest - ticks[row], link: none })
  var earlier =
    List.filled_by(ticks.size, row => Need { shift: ticks[row] - own[row].latest, link: none })
  var links = List<Link>()
  for at, rule in rules {
    match rule {
      :between(link) => links.push(link)
      :after(row, stored) => later[row].raise(stored.micros().floor_div(tick) + 1 - ticks[row], at)
      :before(row, stored) =>
        earlier[row].raise(ticks[row] + 1 - stored.micros().ceil_div(tick), at)
      :ignored => {}
    }
  }

  pushes = links.map(link => Push.of(link, ticks))
  spread(edit later, pushes)
  spread(edit earlier, pushes.map(push => Push { ..push, from: push.to, to: push.from }))
  if find_clash(later, earlier, ticks, own) is some(need) {
    fail Clash { link: need.link else panic("only a stored event can push one off its own time") }
  }

  var allowed = List.filled_by(ticks.size, row => Window {
    earliest: (ticks[row] + later[row].shift) * tick,
    latest: (ticks[row] - earlier[row].shift) * tick,
  })

  nearest = List.filled_by(ticks.size, row => {
    micros = times[row].micros().clamp(allowed[row].earliest, allowed[row].latest)
    Moment.checked_from_micros(micros) else never
  })

  windows.separate(edit allowed, nearest, links)
  allowed
}

pub spec fn Rule.is_in(self, rows: Int) -> Bool {
  match self {
    :between(link) => link.earlier < rows and link.later < rows
    :after(row, _) | :before(row, _) => row < rows
    :ignored => true
  }
}

// Events that were apart have to stay a tick apart, and tied ones may stay tied.
fn Push.of(link: Link, ticks: [Int]) -> Push {
  gap = ticks[link.later] - ticks[link.earlier]
  if gap < 0 {
    return Push { from: link.later, to: link.earlier, slack: -gap - 1 }
  }

  Push { from: link.earlier, to: link.later, slack: gap - min(gap, 1) }
}

fn Need.raise(edit self, shift: Int, link: Size) {
  if shift > @shift { self = Need { shift, link } }
}

// Passes each need on to the events that it pushes. The largest go first, as in Dijkstra's
// algorithm, so each row is visited once however long its chain of links is.
fn spread(edit needs: [Need], take pushes: List<Push>) {
  pushes.sort_by_int(push => push.from)
  var queue = Heap<(Int, Size)>(), is_waiting = List.filled(needs.size, false)
  for push in pushes {
    if needs[push.from].shift - push.slack > needs[push.to].shift {
      queue.push((needs[push.from].shift, push.from), is_larger)
      is_waiting[push.from] = true
    }
  }

  while queue.pop(is_larger) is some((_, row)) {
    if not is_waiting[row] { continue }
    is_waiting[row] = false
    need = needs[row]
    first = pushes.partition_point(push => push.from < row)
    end = pushes.partition_point(push => push.from <= row)
    for push in pushes[first..end] {
      if need.shift - push.slack > needs[push.to].shift {
        needs[push.to] = Need { ..need, shift: need.shift - push.slack }
        queue.push((needs[push.to].shift, push.to), is_larger)
        is_waiting[push.to] = true
      }
    }
  }
}

fn is_larger(a: (Int, Size), b: (Int, Size)) -> Bool { a.0 > b.0 }

// Returns a need that can't be met. One that's too much by itself comes first, since the link that
// pushes from the other side may then be blameless.
fn find_clash(later: [Need], earlier: [Need], ticks: [Int], own: [Window]) -> Need? {
  for row, time in ticks {
    if time + later[row].shift > own[row].latest { return later[row] }
    if time - earlier[row].shift < own[row].earliest { return earlier[row] }
  }

  for row in 0..ticks.size {
    if later[row].shift + earlier[row].shift > 0 {
      return if later[row].shift > 0 { later[row] } else { earlier[row] }
    }
  }

  none
}
