fn encoded(numbers: [Number]) -> List<u8> {
  var encoder = Encoder.new(), model = Model.new()
  for number in numbers { model.put(edit encoder, number) }
  encoder.finish()
}

fn decoded(bytes: [u8], count: Size) -> List<Number> {
  var decoder = Decoder.new(bytes), model = Model.new(), numbers = List<Number>()
  for _ in 0..count { numbers.push(model.get(edit decoder)) }
  numbers
}

test "numbers read back" (numbers: List<Number>) {
  expect decoded(encoded(numbers), numbers.size) == numbers
}

test "every pair of highest and lowest bits reads back" {
  var numbers = List<Number>()
  for highest in 0..62 {
    for lowest in 0..=highest {
      numbers.push((1 << highest) | (1 << lowest))
      numbers.push((1 << lowest) - (2 << highest))
    }
  }

  expect decoded(encoded(numbers), numbers.size) == numbers
}

test "any bytes read as numbers" (bytes: List<u8>) { expect decoded(bytes, 20).size == 20 }

test "zeros at the end of a number are nearly free" {
  plain = encoded(List.filled_by(1000, i => Number(i * 37 % 101)))
  scaled = encoded(List.filled_by(1000, i => Number((i * 37 % 101) << 30)))
  expect scaled.size * 100 <= plain.size * 105
}

test "no number in a range is rounder than the roundest" {
  for low in -20..=20 {
    for high in low..=40 {
      best = roundest(low, high)
      expect low <= best <= high
      for other in low..=high { expect other.trailing_zeros() <= best.trailing_zeros() }
    }
  }
}
