// An adaptive binary range coder. A choice that nearly always goes the same way costs a small
// fraction of a bit, so the format needs no tables or tuning parameters.
//
// The output is one long fraction, written in big-endian 16-bit words. Each choice narrows the
// interval that the fraction lies in. Any bytes decode to some choices, so reading never fails.

must only panic explicitly

part proofs/range_coder

const full_range = 1 << 48
const least_range = 1 << 32

type Range = Int where least_range <= it <= full_range
pub type BitCount = Int where 0 <= it <= 16

// How likely a choice is to be false, out of 65,536, as learned from the earlier ones.
type Chance = u16 where it >= 1
type Seen = u8 where it <= 31
pub type Odds { of_false: Chance, seen: Seen }

pub fn Odds.even() -> Odds { Odds { of_false: 1 << 15, seen: 1 } }

// The first few choices count for the most, since a block may have only a few hundred.
inline fn Odds.learn(edit self, choice: Bool) {
  rate = Int(@seen).bit_width()
  chance = Int(@of_false)
  @of_false =
    u16(if choice { chance - ((chance - 1) >> rate) } else { chance + ((65_535 - chance) >> rate) })
  @seen = min(@seen + 1, 31)
}

pub type Encoder { out: List<u8>, low: Low, range: Range }
  claim @out.size % 2 == 0
  // A carry always has a byte to stop at.
  claim @low + @range <= full_range or any byte in @out { byte != 255 }

type Low = Int where 0 <= it < full_range

pub fn Encoder.new() -> Encoder {
  claim every bytes: List<u8> { result.decoder(bytes) == Decoder.new(bytes) }

  Encoder { out: [], low: 0, range: full_range }
}

pub inline fn Encoder.put(edit self, edit odds: Odds, choice: Bool) {
  claim every bytes: List<u8> {
    if @decoder(bytes) is some(after) {
      (old self).decoder(bytes) is some(before)
        and before.after_get(old odds) == (choice, odds, after)
    }
  }

  split = (@range >> 16) * odds.of_false
  @narrow(if choice { split } else { 0 }, if choice { @range - split } else { split })
  odds.learn(choice)
}

// Writes a number whose values are all equally likely.
pub fn Encoder.put_bits(edit self, value: Int, count: BitCount) {
  require 0 <= value < 1 << count
  claim every bytes: List<u8> {
    if @decoder(bytes) is some(after) {
      (old self).decoder(bytes) is some(before) and before.after_get_bits(count) == (value, after)
    }
  }

  part = @range >> count
  is_last = value == (1 << count) - 1
  @narrow(value * part, if is_last { @range - value * part } else { part })
}

pub fn Encoder.finish(take self) -> List<u8> {
  claim @decoder(result) is not none

  // The decoder reads zeros past the end, so one more word is enough to land in the interval.
  var out = @out
  low = @low + least_range - 1
  if low >= full_range { carry(edit out) }
  out.put_be16(u16((low % full_range) >> 32))
  proof whole_fraction(out, out.size)
  out
}

inline fn Encoder.narrow(edit self, offset: Int, size: Int) {
  require 0 <= offset <= full_range, 1 << 16 <= size <= full_range
  proved require offset + size <= @range
  claim every bytes: List<u8> {
    if @decoder(bytes) is some(after) {
      (old self).decoder(bytes) is some(before)
        and offset <= before.offset < offset + size
        and before.narrowed(offset, size) == after
    }
  }

  var low = @low + offset
  if low >= full_range {
    low -= full_range
    carry(edit @out)
  }

  if size >= least_range {
    @low = low
    @range = size
  } else {
    @out.put_be16(u16(low >> 32))
    @low = (low % least_range) << 16
    @range = size << 16
  }
}

fn carry(edit out: [u8]) {
  proved require any byte in out { byte != 255 }
  claim big_endian(out) == big_endian(old out) + 1

  for i in reverse 0..out.size {
    // The bytes that the carry has passed were full, and are now zero.
    invariant every at in 0..out.size {
      if at < i { out[at] == (old out)[at] } else { out[at] == 0 and (old out)[at] == 255 }
    }

    out[i] = out[i] +% 1
    if out[i] != 0 {
      proof carried(old out, out, i)
      return
    }
  }
}

// `offset` is how far into the current interval the fraction lies.
pub type Decoder { rest: [u8], offset: Low, range: Range } where offset < range

pub fn Decoder.new(bytes: [u8]) -> Decoder {
  offset = (word_at(bytes, 0) << 32) + (word_at(bytes, 2) << 16) + word_at(bytes, 4)
  Decoder { rest: bytes[min(6, bytes.size)..], offset, range: full_range }
}

pub inline fn Decoder.get(edit self, edit odds: Odds) -> Bool {
  split = (@range >> 16) * odds.of_false
  choice = @offset >= split
  @narrow(if choice { split } else { 0 }, if choice { @range - split } else { split })
  odds.learn(choice)
  choice
}

pub fn Decoder.get_bits(edit self, count: BitCount) -> Int {
  claim 0 <= result < 1 << count

  // The last value also gets what the division leaves over.
  part = @range >> count
  last = (1 << count) - 1
  value = min(@offset / part, last)
  @narrow(value * part, if value == last { @range - value * part } else { part })
  value
}

inline fn Decoder.narrow(edit self, start: Int, size: Int) {
  require 0 <= start <= @offset, 1 << 16 <= size <= full_range, @offset - start < size

  offset = @offset - start
  self = if size >= least_range {
    Decoder { rest: @rest, offset, range: size }
  } else {
    Decoder {
      rest: @rest[min(2, @rest.size)..],
      offset: (offset << 16) + word_at(@rest, 0),
      range: size << 16,
    }
  }
}

// The encoder leaves out the zeros at the end of the fraction.
fn word_at(bytes: [u8], at: Int) -> Int {
  claim 0 <= result < 1 << 16

  if bytes.be16(at) is some(word) { Int(word) } else { 0 }
}

// The decoder of these bytes, once it has read all that the encoder has written. There's none if
// the encoder can no longer finish with them.
pub spec fn Encoder.decoder(self, bytes: [u8]) -> Decoder? {
  opaque

  read = @out.size + 6
  offset = fraction(bytes, read) - big_endian(@out) * full_range - @low
  if not (0 <= offset < @range) { return none }
  Decoder { rest: bytes[min(read, bytes.size)..], offset, range: @range }
}

// These two call the decoder's own code, and return all that it gives and changes.
pub spec fn Decoder.after_get(self, odds: Odds) -> (Bool, Odds, Decoder) {
  var decoder = self, learned = odds
  choice = decoder.get(edit learned)
  (choice, learned, decoder)
}

pub spec fn Decoder.after_get_bits(self, count: BitCount) -> (Int, Decoder) {
  var decoder = self
  value = decoder.get_bits(count)
  (value, decoder)
}
