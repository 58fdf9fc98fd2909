// Codes whole numbers so that round ones are cheap. The fitter nearly always has a range of values
// to choose from, and by taking the roundest it pays only for the precision that a window demands.
//
// A number is written as: whether it's zero, its sign, the position of its highest set bit, whether
// that's its only set bit, the position of its lowest set bit, and the bits between the two. All
// but the last are adaptive.

must only panic explicitly

part proofs/numbers

import ./range_coder { BitCount, Decoder, Encoder, Odds }

pub type Number = Int where -(1 << 62) < it < 1 << 62
type Position = Int where 0 <= it < 62

// What has been learned about one field of the format.
pub type Model {
  is_zero: Odds,
  is_negative: Odds,
  highest: [Odds; 64],
  is_power_of_two: [Odds; 64],
  lowest: [Odds; 64],
}

pub fn Model.new() -> Model {
  even = Odds.even()
  Model {
    is_zero: even,
    is_negative: even,
    highest: [even; 64],
    is_power_of_two: [even; 64],
    lowest: [even; 64],
  }
}

// Returns the number in `low..=high` that ends in the most zero bits.
pub fn roundest(low: Number, high: Number) -> Number {
  require low <= high
  claim low <= result <= high by bits

  if low <= 0 <= high { return 0 }
  (near, far) = if low > 0 { (Int(low), Int(high)) } else { (-high, -low) }
  spare_bits = max(((near - 1) ^ far).bit_width() - 1, 0)
  size = (far >> spare_bits) << spare_bits
  if low > 0 { size } else { -size }
}

pub fn Model.put(edit self, edit encoder: Encoder, number: Number) {
  claim every bytes: List<u8> {
    if encoder.decoder(bytes) is some(after) {
      (old encoder).decoder(bytes) is some(before)
        and (old self).after_get(before) == (number, self, after)
    }
  }

  encoder.put(edit @is_zero, number == 0)
  if number == 0 { return }

  size = number.abs()
  highest = size.bit_width() - 1
  lowest = size.trailing_zeros()
  proof set_bits(size)
  encoder.put(edit @is_negative, number < 0)
  put_position(edit encoder, edit @highest, highest, 61)
  if highest == 0 { return }
  encoder.put(edit @is_power_of_two[highest], lowest == highest)
  if lowest == highest { return }
  put_position(edit encoder, edit @lowest, lowest, highest - 1)
  put_between(edit encoder, size, lowest, highest)
}

pub fn Model.get(edit self, edit decoder: Decoder) -> Number {
  claim never panics
  claim terminates

  if decoder.get(edit @is_zero) { return 0 }

  is_negative = decoder.get(edit @is_negative)
  highest = get_position(edit decoder, edit @highest, 61)
  var size = 1 << highest
  if highest > 0 and not decoder.get(edit @is_power_of_two[highest]) {
    lowest = get_position(edit decoder, edit @lowest, highest - 1)
    size = get_between(edit decoder, lowest, highest)
  }

  if is_negative { -size } else { size }
}

// Writes the bits of `size` that are between its lowest and highest set bits.
inline fn put_between(edit encoder: Encoder, size: Number, lowest: Position, highest: Position) {
  proved require lowest < highest and size >> highest == 1 and size % (2 << lowest) == 1 << lowest
  claim every bytes: List<u8> {
    if encoder.decoder(bytes) is some(after) {
      (old encoder).decoder(bytes) is some(before)
        and after_get_between(before, lowest, highest) == (size, after)
    }
  }

  proof first_and_last_bits(size, lowest, highest)
  spec var passes = 0
  var at = lowest + 1
  while at < highest {
    invariant every bytes: List<u8> {
      if encoder.decoder(bytes) is some(now) {
        (old encoder).decoder(bytes) is some(before)
          and get_between.given(before, lowest, highest).after(passes).decoder == now
          and get_between.given(before, lowest, highest).after(passes).size
            == known_bits(size, min(at, highest), highest)
      }
    }

    count = min(highest - at, 16)
    encoder.put_bits((size >> at) % (1 << count), count)
    proof more_known_bits(size, at, count, highest)
    spec passes += 1
    at += 16
  }
}

inline fn get_between(edit decoder: Decoder, lowest: Position, highest: Position) -> Number {
  proved require lowest < highest
  claim result >= 0

  var size = (1 << highest) | (1 << lowest)
  for at in lowest + 1..highest by 16 { size |= decoder.get_bits(min(highest - at, 16)) << at }
  size
}

// Writes a position from its highest bit down, and skips each bit that would take it past `most`.
// Each bit has its own odds for every value of the bits before it.
inline fn put_position(
  edit encoder: Encoder,
  edit tree: [Odds; 64],
  position: Position,
  most: Position,
) {
  proved require position <= most
  claim every bytes: List<u8> {
    if encoder.decoder(bytes) is some(after) {
      (old encoder).decoder(bytes) is some(before)
        and after_get_position(before, old tree, most) == (position, tree, after)
    }
  }

  var known = 0
  for level in reverse 0..6 {
    invariant known == (position >> level) << level
    invariant every bytes: List<u8> {
      if encoder.decoder(bytes) is some(now) {
        (old encoder).decoder(bytes) is some(before)
          and get_position.given(before, old tree, most).after(6 - level).decoder == now
          and get_position.given(before, old tree, most).after(6 - level).tree == tree
          and get_position.given(before, old tree, most).after(6 - level).known == known
      }
    }

    node = known | (1 << level)
    if node > most { continue }
    is_set = position >= node
    encoder.put(edit tree[node], is_set)
    known = if is_set { node } else { known }
  }
}

inline fn get_position(edit decoder: Decoder, edit tree: [Odds; 64], most: Position) -> Position {
  claim result <= most

  var known = 0
  for level in reverse 0..6 {
    node = known | (1 << level)
    if node > most { continue }
    known = if decoder.get(edit tree[node]) { node } else { known }
  }

  known
}

// Calls `get`, and returns all that it gives and changes.
pub spec fn Model.after_get(self, decoder: Decoder) -> (Number, Model, Decoder) {
  var model = self, next = decoder
  number = model.get(edit next)
  (number, model, next)
}
