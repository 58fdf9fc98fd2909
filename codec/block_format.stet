// Writes and reads one block's pieces, as numbers in a range coder's stream.
//
//   loose events   how many there are, less one, and each one's offset from the time before it
//
// The time before a block's first piece is 0. Each field has a model of its own, which starts
// afresh in every block.

must only panic explicitly

import ./numbers { Model }
import ./line { Tick }
import ./pieces { Piece, block_size }
import ./range_coder { Decoder, Encoder }

pub type Malformed {}

type Models { loose_count: Model = Model.new(), loose_offset: Model = Model.new() }

type Writer { encoder: Encoder, models: Models = Models {}, previous: Tick = 0 }
type Reader { decoder: Decoder, models: Models = Models {}, previous: Tick = 0 }

pub fn write(pieces: [Piece]) -> List<u8> {
  var writer = Writer { encoder: Encoder.new() }
  for piece in pieces {
    match piece {
      :loose(times) => writer.put_loose(times)
    }
  }

  writer.encoder.finish()
}

// Reads the pieces of a block that has `size` events.
pub fn read(bytes: [u8], size: Size) -> List<Piece> fails Malformed {
  require size <= block_size

  var reader = Reader { decoder: Decoder.new(bytes) }, pieces = List<Piece>(), left = Int(size)
  while left > 0 {
    piece = Piece.loose(reader.get_loose(left))
    if not (1 <= piece.size() <= left) { fail Malformed {} }
    left -= piece.size()
    pieces.push(piece)
  }

  pieces
}

fn Writer.put_loose(edit self, times: [Tick]) {
  @models.loose_count.put(edit @encoder, times.size - 1)
  for time in times {
    @models.loose_offset.put(edit @encoder, time - @previous)
    @previous = time
  }
}

fn Reader.get_loose(edit self, most: Int) -> List<Tick> {
  count = 1 + @models.loose_count.get(edit @decoder)
  if not (1 <= count <= most) { fail Malformed {} }

  var times = List<Tick>()
  for _ in 0..count {
    @previous = Tick.of(@previous + @models.loose_offset.get(edit @decoder)) else fail Malformed {}
    times.push(@previous)
  }

  times
}
