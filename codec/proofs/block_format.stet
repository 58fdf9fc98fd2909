// The terms in which each of the writer's methods claims that the reader's method undoes it.

part of block_format

// The reader of these bytes, once it has read all that the writer has written. There's none if the
// writer can no longer finish with them.
spec fn Writer.reader(self, bytes: [u8]) -> Reader? {
  decoder = try @encoder.decoder(bytes)
  Reader { decoder, models: @models, previous: @previous, step: @step }
}

// Each of these calls one of the reader's methods, and returns its result and the reader after it,
// or none if it refuses. They're ordinary functions, since the methods build lists.
fn Reader.after_get_piece(self, follows_run: Bool, left: Size) -> (Piece, Reader)? {
  require left <= block_size

  var reader = self
  got = reader.get_piece(follows_run, left) catch _ { return none }
  (got, reader)
}

fn Reader.after_get_loose(self, left: Size) -> (List<TickTime>, Reader)? {
  require left <= block_size

  var reader = self
  got = reader.get_loose(left) catch _ { return none }
  (got, reader)
}

fn Reader.after_get_run(self, left: Size) -> (Run, Reader)? {
  require left <= block_size

  var reader = self
  got = reader.get_run(left) catch _ { return none }
  (got, reader)
}

fn Reader.after_get_lanes(self, slots: LineSize, period: Period) -> (Run, Reader)? {
  require period <= slots

  var reader = self
  got = reader.get_lanes(slots, period) catch _ { return none }
  (got, reader)
}

fn Reader.after_get_exceptions(self, run: Run, left: Size) -> (List<Exception>, Reader)? {
  require left <= block_size

  var reader = self
  got = reader.get_exceptions(run, left) catch _ { return none }
  (got, reader)
}

fn Reader.after_get_change(self, base: Int) -> (Change, Reader)? {
  require -(1 << 61) <= base <= 1 << 61

  var reader = self
  got = reader.get_change(base) catch _ { return none }
  (got, reader)
}

proof fn next_piece(pieces: [Piece], at: Int) {
  require 0 <= at < pieces.size, pieces[at].is_writable()
  claim pieces[at].is_ordered() and pieces[at].times().size >= 1
  claim times_of(pieces[..at + 1]).size == times_of(pieces[..at]).size + pieces[at].times().size
  claim times_of(pieces[..at + 1]).size <= times_of(pieces).size
}
