// Takes rows out of a block's pieces, and leaves the rest on the lines that they were on. A few
// rows become missing events, and a long stretch cuts its run in two.

must only panic explicitly

part proofs/trimming

import ./line { Line, one_tick }
import ./pieces { Change, Exception, Piece, Run, are_ordered, lane_size, push_piece, times_of }
import ./units { TickTime, is_tick_time }

// A gap of more cycles than this costs more as missing events than a new run does.
const max_gap_cycles = 16

// Where a run keeps one of its events. There's no change if the event has its slot's own time.
data Seat { slot: Size, change: Change? }

pub fn without(pieces: [Piece], is_gone: [Bool]) -> List<Piece> {
  proved require is_gone.size == times_of(pieces).size
  proved require every piece in pieces { piece.is_ordered() and are_tick_times(piece.times()) }
  claim never panics

  var left = List<Piece>(), row = 0
  for at, piece in pieces {
    invariant row == times_of(pieces[..at]).size

    marks = is_gone[row..row + piece.size()]
    row += marks.size
    if not marks.has(false) { continue }
    match piece {
      :loose(times) => push_piece(edit left, :loose(keep(times, marks)))
      :run(run) if marks.has(true) => add_stretches(edit left, run, keep(seats_of(run), marks))
      :run(_) => left.push(piece)
    }
  }

  left
}

pub spec fn are_tick_times(times: [Int]) -> Bool {
  every time in times { is_tick_time(time) }
}

// The items that `is_gone` doesn't mark, in order.
pub spec fn kept<T: Exact>(items: [T], is_gone: [Bool]) -> [T] {
  decreases items.size
  claim result.size <= items.size

  last = items.size - 1
  if last < 0 or is_gone.size != items.size { return [] }
  before = kept(items[..last], is_gone[..last])
  if is_gone[last] { before } else { before + [items[last]] }
}

pub fn keep<T: Copy + Owned>(items: [T], is_gone: [Bool]) -> List<T> {
  proved require items.size == is_gone.size
  claim identical(result, kept(items, is_gone))

  var left = List<T>()
  for row, item in items {
    invariant identical(left, kept(items[..row], is_gone[..row]))

    if not is_gone[row] { left.push(item) }
  }

  left
}

// Returns a seat for each of the run's rows.
fn seats_of(run: Run) -> List<Seat> {
  proved require are_ordered(run.exceptions, run.slots) and are_tick_times(run.times())
  claim result.size == run.times().size and are_seats(result, run)

  var seats = List<Seat>(), next = 0
  for at, Exception { slot, change } in run.exceptions {
    invariant next == run.slot_after(at) and seats.size == run.times_through(at).size
    invariant are_seats(seats, run) and every seat in seats { seat.slot <= next }

    proof slots_are_ticks(run, at)
    for ordinary in next..slot { seats.push(Seat { slot: ordinary, change: none }) }
    if change is not :missing { seats.push(Seat { slot, change }) }
    next = run.exceptions[at].next_slot()
  }

  proof slots_are_ticks(run, run.exceptions.size)
  for slot in next..run.slots { seats.push(Seat { slot, change: none }) }
  seats
}

fn add_stretches(edit left: List<Piece>, run: Run, seats: [Seat]) {
  proved require are_seats(seats, run)

  max_gap = max_gap_cycles * run.lanes.size
  var from = 0
  for at, seat in seats {
    if seats.get(at + 1) is some(next) and next.slot - seat.slot <= max_gap { continue }
    stretch = seats[from..at + 1]
    push_piece(edit left, as_run(run, stretch) else as_loose(run, stretch))
    from = at + 1
  }
}

// Returns the part of the run that these seats are in, unless they're too few or too far apart.
fn as_run(run: Run, seats: [Seat]) -> Piece? {
  proved require are_seats(seats, run)

  period = run.lanes.size
  if seats.size <= period + 1 { return none }
  (first, end) = (seats[0].slot, seats[seats.size - 1].slot + 1)
  if end - first < period { return none }

  var lanes = List<Line>()
  for at in 0..period {
    invariant lanes.size == at
    invariant every done in 0..at { lanes[done].size == (end - first - done).ceil_div(period) }

    lanes.push(try lane_from(run, first + at, lane_size(end - first, period, at)))
  }

  var exceptions = List<Exception>(), next = first
  for seat in seats {
    add_missing(edit exceptions, next - first, seat.slot - first)
    if seat.change is some(change) {
      exceptions.push(Exception { slot: seat.slot - first, change })
    }

    next = seat.slot + Int(seat.change is not some(:extra(_)))
  }

  add_missing(edit exceptions, next - first, end - first)
  piece: Piece = :run(Run { slots: end - first, lanes, exceptions })
  if piece.can_be_written() { piece } else { none }
}

// Returns the line that starts at one of the run's slots, and goes on as that slot's lane does.
fn lane_from(run: Run, slot: Size, size: line.LineSize) -> Line? {
  proved require slot < run.slots
  claim if result is some(lane) { lane.size == size }

  lane = run.lanes[slot % run.lanes.size]
  if not line.is_within_reach(lane.step, size) { return none }
  phase = (lane.phase + slot / run.lanes.size * lane.step).floor_mod(one_tick)
  Line { first: try TickTime.of(run.time(slot)), phase, step: lane.step, size }
}

fn add_missing(edit exceptions: List<Exception>, from: Size, until: Size) {
  for slot in from..until { exceptions.push(Exception { slot, change: :missing }) }
}

fn as_loose(run: Run, seats: [Seat]) -> Piece {
  proved require are_seats(seats, run)

  :loose(seats.map(seat => {
    seat.change?.time()
      else (TickTime.of(run.time(seat.slot)) else panic("open checked every time"))
  }))
}
