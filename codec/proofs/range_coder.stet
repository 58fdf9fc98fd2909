// The coder's bytes as one long number.

part of range_coder

// The number in the first `size` bytes, with zeros after their end.
spec fn fraction(bytes: [u8], size: Int) -> Int {
  decreases size

  if size < 2 { return 0 }
  fraction(bytes, size - 2) * 65_536 + word_or_zero(bytes, size - 2)
}

spec fn word_or_zero(bytes: [u8], at: Int) -> Int {
  if 0 <= at <= bytes.size - 2 { Int(bytes[at]) * 256 + bytes[at + 1] } else { 0 }
}

spec fn Decoder.narrowed(self, start: Int, size: Int) -> Decoder {
  require 0 <= start <= @offset, 1 << 16 <= size <= full_range, @offset - start < size

  var decoder = self
  decoder.narrow(start, size)
  decoder
}

proof fn whole_fraction(bytes: [u8], size: Int) {
  require 0 <= size <= bytes.size, size % 2 == 0
  decreases size
  claim fraction(bytes, size) == big_endian(bytes[..size])

  if size > 0 { whole_fraction(bytes, size - 2) }
}

// A carry raises one byte, and turns the full bytes after it to zeros.
proof fn carried(before: [u8], after: [u8], at: Int) {
  require 0 <= at < before.size, after.size == before.size, Int(after[at]) == Int(before[at]) + 1
  require after[..at] == before[..at]
  require every i in at + 1..after.size { before[i] == 255 and after[i] == 0 }
  decreases before.size
  claim big_endian(after) == big_endian(before) + 1

  last = before.size - 1
  if at < last { carried(before[..last], after[..last], at) }
}
