// Writes and reads one block's pieces, as numbers in a range coder's stream.
//
// Each piece starts with a choice that says whether it's a run.
//
//   loose events   how many there are, less one, and each one's offset from the time before it
//   a run          its size, less one; whether it has the last run's step, and if not, its step; its
//                  first time, as an offset from the time before it; and its phase
//
// The time before a block's first piece is 0, and so is the step. Each field has a model of its
// own, which starts afresh in every block.

must only panic explicitly

import ./numbers { Model }
import ./line { Line, LineSize, Phase, Step, Tick }
import ./numbers { Model }
import ./pieces { Piece, block_size }
import ./range_coder { Decoder, Encoder, Odds }

pub type Malformed {}

type Models {
  // The second is for a piece that follows a run.
  is_run: [Odds; 2] = [Odds.even(); 2],
  loose_count: Model = Model.new(),
  loose_offset: Model = Model.new(),
  run_size: Model = Model.new(),
  is_same_step: Odds = Odds.even(),
  step: Model = Model.new(),
  first_offset: Model = Model.new(),
  phase: Model = Model.new(),
}

type Writer { encoder: Encoder, models: Models = Models {}, previous: Tick = 0, step: Step = 0 }
type Reader { decoder: Decoder, models: Models = Models {}, previous: Tick = 0, step: Step = 0 }

pub fn write(pieces: [Piece]) -> List<u8> {
  var writer = Writer { encoder: Encoder.new() }, follows_run = false
  for piece in pieces {
    writer.encoder.put(edit writer.models.is_run[Int(follows_run)], piece is :run(_))
    follows_run = piece is :run(_)
    match piece {
      :loose(times) => writer.put_loose(times)
      :run(run) => writer.put_run(run)
    }
  }

  writer.encoder.finish()
}

// Reads the pieces of a block that has `size` events.
pub fn read(bytes: [u8], size: Size) -> List<Piece> fails Malformed {
  require size <= block_size

  var reader = Reader { decoder: Decoder.new(bytes) }, pieces = List<Piece>()
  var left = Int(size), is_run = false
  while left > 0 {
    is_run = reader.decoder.get(edit reader.models.is_run[Int(is_run)])
    piece: Piece = if is_run { :run(reader.get_run()) } else { :loose(reader.get_loose(left)) }
    rows = piece.size()
    if not (1 <= rows <= left) { fail Malformed {} }
    left -= rows
    pieces.push(piece)
  }

  pieces
}

fn Writer.put_loose(edit self, times: [Tick]) {
  @models.loose_count.put(edit @encoder, times.size - 1)
  for time in times {
    @models.loose_offset.put(edit @encoder, time - @previous)
    @previous = time
  }
}

fn Reader.get_loose(edit self, most: Int) -> List<Tick> {
  count = 1 + @models.loose_count.get(edit @decoder)
  if not (1 <= count <= most) { fail Malformed {} }

  var times = List<Tick>()
  for _ in 0..count {
    @previous = Tick.of(@previous + @models.loose_offset.get(edit @decoder)) else fail Malformed {}
    times.push(@previous)
  }

  times
}

fn Writer.put_run(edit self, run: Line) {
  @models.run_size.put(edit @encoder, run.size - 1)
  @encoder.put(edit @models.is_same_step, run.step == @step)
  if run.step != @step { @models.step.put(edit @encoder, run.step) }
  @step = run.step
  @models.first_offset.put(edit @encoder, run.first - @previous)
  @models.phase.put(edit @encoder, run.phase)
  @previous = Tick.of(run.time(run.size - 1)) else panic("a fitted run ends in a window")
}

fn Reader.get_run(edit self) -> Line {
  size = LineSize.of(1 + @models.run_size.get(edit @decoder)) else fail Malformed {}
  if not @decoder.get(edit @models.is_same_step) {
    @step = Step.of(@models.step.get(edit @decoder)) else fail Malformed {}
  }

  if not line.is_within_reach(@step, size) { fail Malformed {} }
  first = Tick.of(@previous + @models.first_offset.get(edit @decoder)) else fail Malformed {}
  phase = Phase.of(@models.phase.get(edit @decoder)) else fail Malformed {}
  run = Line { first, phase, step: @step, size }
  @previous = Tick.of(run.time(size - 1)) else fail Malformed {}
  run
}
