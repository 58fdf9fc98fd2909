// Removes rows from a stream. Each block that loses some is either trimmed or fitted afresh.
//
// Trimming leaves the rest of a run on the lines that they were on. A few rows become missing
// events, and a long stretch cuts the run in two.

must only panic explicitly

part proofs/trimming

import parallel
import ./block { Block, in_micros }
import ./line { Line, LineSize, one_tick }
import ./pieces {
  Change, Exception, Piece, Run, are_decoded, are_ordered, lane_size, push_piece, times_of,
}
import ./stream { Stream, micros_of, next_block, size_of }
import ./units { TickSize, TickTime, is_tick_time }

// A gap of more cycles than this costs more as missing events than a new run does.
const max_gap_cycles = 16

// Where a run keeps one of its events. There's no change if the event has its slot's own time.
data Seat { slot: Size, change: Change? }

// Drops the events that `is_gone` marks. Only the blocks that lose some of theirs are rewritten.
pub fn without(whole: Stream, is_gone: [Bool]) -> Stream {
  proved require is_gone.size == whole.size
  claim result.micros() == kept(whole.micros(), is_gone)
  claim every unit: TickSize {
    if whole.is_in_unit(unit) { result.is_in_unit(unit) }
  }

  bounds = whole.bounds()
  left = parallel.filled_by(whole.blocks.size, at => {
    what_is_left(whole.blocks[at], is_gone[bounds[at]..bounds[at + 1]])
  })

  var blocks = List<Frozen<Block>>()
  for at, rest in left {
    invariant micros_of(blocks) == kept(micros_of(whole.blocks[..at]), is_gone[..bounds[at]])
    invariant size_of(blocks) <= bounds[at]

    proof next_block(whole.blocks, at)
    spec marks = is_gone[bounds[at]..bounds[at + 1]]
    prove is_gone[..bounds[at + 1]] == is_gone[..bounds[at]] + marks
    proof kept_join(
      micros_of(whole.blocks[..at]),
      is_gone[..bounds[at]],
      whole.blocks[at].micros(),
      marks,
    )
    prove is_rest(whole.blocks[at], marks, rest)
    if rest is some(block) { blocks.push(block) }
  }

  Stream.of(blocks)
}

fn what_is_left(block: Frozen<Block>, is_gone: [Bool]) -> Frozen<Block>? {
  proved require is_gone.size == block.packed.size
  claim is_rest(block, is_gone, result)

  proof kept_all_or_none(block.micros(), is_gone)
  if not is_gone.has(true) { return block }
  if not is_gone.has(false) { return none }
  Frozen.of(without_rows(block, is_gone))
}

// Trimming the old runs usually takes the fewest bytes, but fitting the times afresh can find new
// ones, as when every other row goes. Trimming is only trusted once its block has been read back.
fn without_rows(block: Block, is_gone: [Bool]) -> Block {
  proved require is_gone.size == block.packed.size and is_gone.has(false)
  claim result.packed.tick == block.packed.tick and result.micros() == kept(block.micros(), is_gone)

  tick = block.packed.tick
  all = block.times()
  times = keep(all, is_gone)
  proof kept_times(all, block.ticks(), tick, is_gone)
  proof kept_all_or_none(all, is_gone)
  refitted = Block.exactly(times, tick)
  prove every at, piece in block.pieces { are_tick_times(piece.times()) } by {
    prove block.ticks()
      == times_of(block.pieces[..at]) + piece.times() + times_of(block.pieces[at + 1..])
  }

  if Block.of(trim(block.pieces, is_gone), tick) is some(trimmed)
      and trimmed.packed.bytes.size <= refitted.packed.bytes.size
      and trimmed.times() == times {
    return trimmed
  }

  refitted
}

// Returns what's left of each piece, on the lines that it was on.
fn trim(pieces: [Piece], is_gone: [Bool]) -> List<Piece> {
  proved require is_gone.size == times_of(pieces).size
  proved require every piece in pieces { piece.is_ordered() and are_tick_times(piece.times()) }
  claim never panics

  var left = List<Piece>(), row = 0
  for at, piece in pieces {
    invariant row == times_of(pieces[..at]).size

    marks = is_gone[row..row + piece.size()]
    row += marks.size
    if not marks.has(false) { continue }
    match piece {
      :loose(times) => push_piece(edit left, :loose(keep(times, marks)))
      :run(run) if marks.has(true) => add_stretches(edit left, run, keep(seats_of(run), marks))
      :run(_) => left.push(piece)
    }
  }

  left
}

// The items that `is_gone` doesn't mark, in order.
pub spec fn kept<T: Exact>(items: [T], is_gone: [Bool]) -> [T] {
  decreases items.size
  claim result.size <= items.size

  last = items.size - 1
  if last < 0 or is_gone.size != items.size { return [] }
  before = kept(items[..last], is_gone[..last])
  if is_gone[last] { before } else { before + [items[last]] }
}

fn keep<T: Copy + Owned>(items: [T], is_gone: [Bool]) -> List<T> {
  proved require items.size == is_gone.size
  claim identical(result, kept(items, is_gone))

  var left = List<T>()
  for row, item in items {
    invariant identical(left, kept(items[..row], is_gone[..row]))

    if not is_gone[row] { left.push(item) }
  }

  left
}

// Returns a seat for each of the run's rows.
fn seats_of(run: Run) -> List<Seat> {
  proved require are_ordered(run.exceptions, run.slots) and are_tick_times(run.times())
  claim result.size == run.times().size and are_seats(result, run)

  var seats = List<Seat>(), next = 0
  for at, Exception { slot, change } in run.exceptions {
    invariant next == run.slot_after(at) and seats.size == run.times_through(at).size
    invariant are_seats(seats, run) and every seat in seats { seat.slot <= next }

    proof slots_are_ticks(run, at)
    for ordinary in next..slot { seats.push(Seat { slot: ordinary, change: none }) }
    if change is not :missing { seats.push(Seat { slot, change }) }
    next = run.exceptions[at].next_slot()
  }

  proof slots_are_ticks(run, run.exceptions.size)
  for slot in next..run.slots { seats.push(Seat { slot, change: none }) }
  seats
}

fn add_stretches(edit left: List<Piece>, run: Run, seats: [Seat]) {
  proved require are_seats(seats, run)

  max_gap = max_gap_cycles * run.lanes.size
  var from = 0
  for at, seat in seats {
    if seats.get(at + 1) is some(next) and next.slot - seat.slot <= max_gap { continue }
    stretch = seats[from..at + 1]
    push_piece(edit left, as_run(run, stretch) else as_loose(run, stretch))
    from = at + 1
  }
}

// Returns the part of the run that these seats are in, unless they're too few or too far apart.
fn as_run(run: Run, seats: [Seat]) -> Piece? {
  proved require are_seats(seats, run)

  period = run.lanes.size
  if seats.size <= period + 1 { return none }
  (first, end) = (seats[0].slot, seats[seats.size - 1].slot + 1)
  if end - first < period { return none }

  var part = try run_from(run, first, end - first)
  var exceptions = List<Exception>(), next = first
  for seat in seats {
    add_missing(edit exceptions, next - first, seat.slot - first)
    if seat.change is some(change) {
      exceptions.push(Exception { slot: seat.slot - first, change })
    }

    next = seat.slot + Int(seat.change is not some(:extra(_)))
  }

  add_missing(edit exceptions, next - first, end - first)
  part.exceptions = exceptions
  piece: Piece = :run(part)
  if piece.can_be_written() { piece } else { none }
}

// Returns a run with no exceptions, on `slots` of this one's slots from `first` on.
fn run_from(run: Run, first: Size, slots: LineSize) -> Run? {
  proved require run.lanes.size <= slots and first + slots <= run.slots

  period = run.lanes.size
  var lanes = List<Line>()
  for at in 0..period {
    invariant lanes.size == at
    invariant every done in 0..at { lanes[done].size == (slots - done).ceil_div(period) }

    lanes.push(try lane_from(run, first + at, lane_size(slots, period, at)))
  }

  Run { slots, lanes, exceptions: [] }
}

// Returns the line that starts at one of the run's slots, and goes on as that slot's lane does.
fn lane_from(run: Run, slot: Size, size: LineSize) -> Line? {
  proved require slot < run.slots
  claim if result is some(lane) { lane.size == size }

  lane = run.lanes[slot % run.lanes.size]
  if not line.is_within_reach(lane.step, size) { return none }
  phase = (lane.phase + slot / run.lanes.size * lane.step).floor_mod(one_tick)
  Line { first: try TickTime.of(run.time(slot)), phase, step: lane.step, size }
}

fn add_missing(edit exceptions: List<Exception>, from: Size, until: Size) {
  for slot in from..until { exceptions.push(Exception { slot, change: :missing }) }
}

fn as_loose(run: Run, seats: [Seat]) -> Piece {
  proved require are_seats(seats, run)

  :loose(seats.map(seat => {
    seat.change?.time()
      else (TickTime.of(run.time(seat.slot)) else panic("open checked every time"))
  }))
}
