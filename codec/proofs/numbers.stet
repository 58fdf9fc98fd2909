// Why each part of a number reads back.

part of numbers

spec fn after_get_between(
  decoder: Decoder,
  lowest: Position,
  highest: Position,
) -> (Number, Decoder) {
  require lowest < highest

  var next = decoder
  size = get_between(edit next, lowest, highest)
  (size, next)
}

spec fn after_get_position(
  decoder: Decoder,
  tree: [Odds; 64],
  most: Position,
) -> (Position, [Odds; 64], Decoder) {
  var next = decoder, learned = tree
  position = get_position(edit next, edit learned, most)
  (position, learned, next)
}

// The highest set bit of `size`, and its bits below `at`.
spec fn known_bits(size: Number, at: Position, highest: Position) -> Int {
  opaque

  (1 << highest) | (size & ((1 << at) - 1))
}

proof fn first_and_last_bits(size: Number, lowest: Position, highest: Position) {
  require lowest < highest, size >> highest == 1, size % (2 << lowest) == 1 << lowest
  claim known_bits(size, lowest + 1, highest) == (1 << highest) | (1 << lowest) by bits
  claim known_bits(size, highest, highest) == size by bits
}

proof fn more_known_bits(size: Number, at: Position, count: BitCount, highest: Position) {
  require size >= 0, at + count <= highest
  claim known_bits(size, at + count, highest)
    == known_bits(size, at, highest) | (((size >> at) % (1 << count)) << at) by bits
}

proof fn set_bits(size: Number) {
  require size > 0

  spec highest = size.bit_width() - 1
  spec lowest = size.trailing_zeros()
  claim 0 <= lowest <= highest < 62 by bits
  claim size >> highest == 1 and size % (2 << lowest) == 1 << lowest by bits
  claim if lowest == highest { size == 1 << highest } by bits
}
