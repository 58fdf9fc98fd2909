// Writes and reads one block's pieces, as numbers in a range coder's stream.
//
// Each piece starts with a choice that says whether it's a run.
//
//   loose events   how many there are, less one, and each one's offset from the time before it
//   a run          its slots, less one; its lanes, less one; whether it has the last run's step, and
//                  if not, its step; each lane; and its number of exceptions, and each of those
//   a lane         its first time, as an offset from the time before it, and its phase
//   an exception   how many ordinary slots come before it; whether it vacates its slot; if so,
//                  whether its event is missing; and if there's an event, its offset
//
// The time before a block's first piece is 0, and so is the step. Each field has a model of its
// own, which starts afresh in every block.
//
// Each of the writer's methods claims that, whatever bytes the writer ends up with, the reader's
// matching method gives back what was written and reaches the same state. In a loop's invariant,
// `f.given(…).after(n)` is the reader's own loop after `n` passes.

must only panic explicitly

part proofs/block_format

import ./line { Line, LineSize, Phase, Step }
import ./numbers { Model }
import ./pieces {
  Change, Exception, Period, Piece, Run, block_size, lane_size, max_slots_per_row, are_ordered,
  times_of,
}
import ./range_coder { Decoder, Encoder, Odds }
import ./units { TickTime }

pub type Malformed {}

type Models {
  // The second is for a piece that follows a run.
  is_run: [Odds; 2] = [Odds.even(); 2],
  loose_count: Model = Model.new(),
  loose_offset: Model = Model.new(),
  run_size: Model = Model.new(),
  period: Model = Model.new(),
  is_same_step: Odds = Odds.even(),
  step: Model = Model.new(),
  // The second is for the lanes after the first.
  first_offset: [Model; 2] = [Model.new(); 2],
  phase: Model = Model.new(),
  exception_count: Model = Model.new(),
  exception_gap: Model = Model.new(),
  vacates_slot: Odds = Odds.even(),
  is_missing: Odds = Odds.even(),
  exception_offset: Model = Model.new(),
}

type Writer { encoder: Encoder, models: Models = Models {}, previous: TickTime = 0, step: Step = 0 }
type Reader { decoder: Decoder, models: Models = Models {}, previous: TickTime = 0, step: Step = 0 }

pub fn write(pieces: [Piece]) -> List<u8> {
  spec size = times_of(pieces).size
  proved require size <= block_size and every piece in pieces { piece.is_writable() }
  claim reads_as(result, size, pieces)
  claim never panics

  var writer = Writer { encoder: Encoder.new() }, follows_run = false
  spec var left = size
  for at, piece in pieces {
    invariant left == size - times_of(pieces[..at]).size and 0 <= at <= size - left
    invariant every bytes: List<u8> {
      if writer.reader(bytes) is some(now) {
        read.given(bytes, size).after(at).reader == now
          and read.given(bytes, size).after(at).pieces == pieces[..at]
          and read.given(bytes, size).after(at).left == left
          and read.given(bytes, size).after(at).follows_run == follows_run
      }
    }

    proof next_piece(pieces, at)
    writer.put_piece(piece, follows_run, proof_only(left))
    follows_run = piece is :run(_)
    spec left -= piece.size()
  }

  writer.encoder.finish()
}

pub spec fn reads_as(bytes: [u8], size: Int, pieces: [Piece]) -> Bool {
  opaque

  0 <= size <= block_size and read(bytes, size) returns again and again == pieces
}

// Reads the pieces of a block that has `size` events.
pub fn read(bytes: [u8], size: Size) -> List<Piece> fails Malformed {
  require size <= block_size
  claim never panics
  claim terminates
  claim if succeeds { result.size <= size and times_of(result).size == size }
  claim if succeeds {
    every piece in result { piece.is_ordered() }
  }

  var reader = Reader { decoder: Decoder.new(bytes) }, pieces = List<Piece>()
  var left = Int(size), follows_run = false
  while left > 0 {
    invariant 0 <= left and pieces.size <= size - left and times_of(pieces).size == size - left
    invariant every piece in pieces { piece.is_ordered() }

    piece = reader.get_piece(follows_run, left)
    follows_run = piece is :run(_)
    left -= piece.size()
    pieces.push(piece)
  }

  pieces
}

// `left` is the number of events that the block has from this piece on.
fn Writer.put_piece(edit self, piece: Piece, follows_run: Bool, left: ProofOnly<Size>) {
  proved require piece.is_writable() and piece.times().size <= left <= block_size
  claim every bytes: List<u8> {
    if @reader(bytes) is some(after) {
      (old self).reader(bytes) is some(before)
        and before.after_get_piece(follows_run, left) == (piece, after)
    }
  }

  @encoder.put(edit @models.is_run[Int(follows_run)], piece is :run(_))
  match piece {
    :loose(times) => @put_loose(times, left)
    :run(run) => @put_run(run, left)
  }
}

fn Reader.get_piece(edit self, follows_run: Bool, left: Size) -> Piece {
  proved require left <= block_size
  claim if succeeds { result.is_ordered() and 1 <= result.times().size <= left }

  is_run = @decoder.get(edit @models.is_run[Int(follows_run)])
  piece: Piece = if is_run { :run(@get_run(left)) } else { :loose(@get_loose(left)) }
  rows = piece.size()
  if not (1 <= rows <= left) { fail Malformed {} }
  if piece is :run(run) and run.slots > rows * max_slots_per_row { fail Malformed {} }
  piece
}

fn Writer.put_loose(edit self, times: [TickTime], left: ProofOnly<Size>) {
  proved require 1 <= times.size <= left <= block_size
  claim every bytes: List<u8> {
    if @reader(bytes) is some(after) {
      (old self).reader(bytes) is some(before) and before.after_get_loose(left) == (times, after)
    }
  }

  @models.loose_count.put(edit @encoder, times.size - 1)
  spec counted = self
  for at, time in times {
    invariant every bytes: List<u8> {
      if @reader(bytes) is some(now) {
        (old self).reader(bytes) is some(before)
          and Reader.get_loose.given(before, left).after(at).self == now
          and Reader.get_loose.given(before, left).after(at).times == times[..at]
          and counted.reader(bytes) is not none
      }
    }

    @models.loose_offset.put(edit @encoder, time - @previous)
    @previous = time
  }
}

fn Reader.get_loose(edit self, most: Size) -> List<TickTime> {
  proved require most <= block_size

  count = 1 + @models.loose_count.get(edit @decoder)
  if not (1 <= count <= most) { fail Malformed {} }

  var times = List<TickTime>()
  for at in 0..count {
    invariant times.size == at

    @previous = TickTime.of(@previous + @models.loose_offset.get(edit @decoder))
      else fail Malformed {}
    times.push(@previous)
  }

  times
}

fn Writer.put_run(edit self, run: Run, left: ProofOnly<Size>) {
  proved require run.is_writable() and run.times().size <= left <= block_size
  claim every bytes: List<u8> {
    if @reader(bytes) is some(after) {
      (old self).reader(bytes) is some(before) and before.after_get_run(left) == (run, after)
    }
  }

  @models.run_size.put(edit @encoder, run.slots - 1)
  @models.period.put(edit @encoder, run.lanes.size - 1)
  @encoder.put(edit @models.is_same_step, run.step() == @step)
  if run.step() != @step { @models.step.put(edit @encoder, run.step()) }
  @step = run.step()
  @put_lanes(run)
  @previous = run.time(run.slots - 1)
  @put_exceptions(run, left)
}

fn Reader.get_run(edit self, most_rows: Size) -> Run {
  proved require most_rows <= block_size
  claim if succeeds { are_ordered(result.exceptions, result.slots) }

  slots = LineSize.of(1 + @models.run_size.get(edit @decoder)) else fail Malformed {}
  period = Period.of(1 + @models.period.get(edit @decoder)) else fail Malformed {}
  if period > slots { fail Malformed {} }
  if not @decoder.get(edit @models.is_same_step) {
    @step = Step.of(@models.step.get(edit @decoder)) else fail Malformed {}
  }

  var run = @get_lanes(slots, period)
  @previous = TickTime.of(run.time(slots - 1)) else fail Malformed {}
  run.exceptions = @get_exceptions(run, most_rows)
  run
}

fn Writer.put_lanes(edit self, run: Run) {
  proved require every lane in run.lanes { lane.step == @step }
  claim every bytes: List<u8> {
    if @reader(bytes) is some(after) {
      (old self).reader(bytes) is some(before)
        and before.after_get_lanes(run.slots, run.lanes.size) == (run.without_exceptions(), after)
    }
  }

  for at, lane in run.lanes {
    invariant @step == old @step
    invariant every bytes: List<u8> {
      if @reader(bytes) is some(now) {
        (old self).reader(bytes) is some(before)
          and Reader.get_lanes.given(before, run.slots, run.lanes.size).after(at).self == now
          and Reader.get_lanes.given(before, run.slots, run.lanes.size).after(at).lanes
            == run.lanes[..at]
      }
    }

    @models.first_offset[min(at, 1)].put(edit @encoder, lane.first - @previous)
    @models.phase.put(edit @encoder, lane.phase)
    @previous = lane.first
  }
}

// Returns a run that has no exceptions yet.
fn Reader.get_lanes(edit self, slots: LineSize, period: Period) -> Run {
  require period <= slots

  var lanes = List<Line>()
  for at in 0..period {
    invariant lanes.size == at
    invariant every done in 0..at { lanes[done].size == (slots - done).ceil_div(period) }

    lanes.push(@get_lane(at, lane_size(slots, period, at)))
  }

  Run { slots, lanes, exceptions: [] }
}

fn Reader.get_lane(edit self, at: Size, size: LineSize) -> Line {
  claim if succeeds { result.size == size }

  offset = @models.first_offset[min(at, 1)].get(edit @decoder)
  @previous = TickTime.of(@previous + offset) else fail Malformed {}
  phase = Phase.of(@models.phase.get(edit @decoder)) else fail Malformed {}
  if not line.is_within_reach(@step, size) { fail Malformed {} }
  Line { first: @previous, phase, step: @step, size }
}

fn Writer.put_exceptions(edit self, run: Run, left: ProofOnly<Size>) {
  proved require are_ordered(run.exceptions, run.slots)
  proved require run.exceptions.size <= left * max_slots_per_row and left <= block_size
  claim every bytes: List<u8> {
    if @reader(bytes) is some(after) {
      (old self).reader(bytes) is some(before)
        and before.after_get_exceptions(run.without_exceptions(), left) == (run.exceptions, after)
    }
  }

  @models.exception_count.put(edit @encoder, run.exceptions.size)
  spec counted = self
  var next = 0
  for at, exception in run.exceptions {
    invariant next == run.slot_after(at)
    invariant every bytes: List<u8> {
      if @reader(bytes) is some(now) {
        (old self).reader(bytes) is some(before)
          and Reader.get_exceptions.given(before, run.without_exceptions(), left).after(at).self
            == now
          and Reader.get_exceptions.given(before, run.without_exceptions(), left)
              .after(at).exceptions
            == run.exceptions[..at]
          and Reader.get_exceptions.given(before, run.without_exceptions(), left).after(at).next
            == next
          and counted.reader(bytes) is not none
      }
    }

    @models.exception_gap.put(edit @encoder, exception.slot - next)
    @put_change(run, run.exceptions[..at], exception)
    next = exception.next_slot()
  }
}

fn Reader.get_exceptions(edit self, run: Run, most_rows: Size) -> List<Exception> {
  proved require most_rows <= block_size
  claim if succeeds { are_ordered(result, run.slots) }

  count = @models.exception_count.get(edit @decoder)
  if not (0 <= count <= most_rows * max_slots_per_row) { fail Malformed {} }

  var exceptions = List<Exception>(), next = 0
  for at in 0..count {
    invariant exceptions.size == at
    invariant next == (exceptions.last()?.next_slot() else 0)

    gap = @models.exception_gap.get(edit @decoder)
    if not (0 <= gap < run.slots - next) { fail Malformed {} }
    slot = next + gap
    exception = Exception { slot, change: @get_change(run.exception_base(exceptions, slot)) }
    next = exception.next_slot()
    exceptions.push(exception)
  }

  exceptions
}

fn Writer.put_change(edit self, run: Run, earlier: [Exception], exception: Exception) {
  proved require exception.slot < run.slots
  claim every bytes: List<u8> {
    if @reader(bytes) is some(after) {
      (old self).reader(bytes) is some(before)
        and before.after_get_change(run.exception_base(earlier, exception.slot))
          == (exception.change, after)
    }
  }

  change = exception.change
  @encoder.put(edit @models.vacates_slot, change.vacates_slot())
  if change.vacates_slot() { @encoder.put(edit @models.is_missing, change is :missing) }
  if change.time() is some(time) {
    @models.exception_offset.put(edit @encoder, time - run.exception_base(earlier, exception.slot))
  }
}

fn Reader.get_change(edit self, base: Int) -> Change {
  require -(1 << 61) <= base <= 1 << 61

  vacates_slot = @decoder.get(edit @models.vacates_slot)
  if vacates_slot and @decoder.get(edit @models.is_missing) { return :missing }
  time = TickTime.of(base + @models.exception_offset.get(edit @decoder)) else fail Malformed {}
  if vacates_slot { :moved(time) } else { :extra(time) }
}
