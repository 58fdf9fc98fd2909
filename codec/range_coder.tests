import random

type Step = choice(Bool) | bits(u16, BitCount)

fn expect_round_trip(steps: [Step]) {
  var encoder = Encoder.new(), odds = Odds.even()
  for step in steps {
    match step {
      :choice(choice) => encoder.put(edit odds, choice)
      :bits(value, count) => encoder.put_bits(Int(value) % (1 << count), count)
    }
  }

  bytes = encoder.finish()
  var decoder = Decoder.new(bytes)
  odds = Odds.even()
  for step in steps {
    match step {
      :choice(choice) => expect decoder.get(edit odds) == choice
      :bits(value, count) => expect decoder.get_bits(count) == Int(value) % (1 << count)
    }
  }
}

test "choices and bits read back" (steps: List<Step>) { expect_round_trip(steps) }

test "long streams read back, however lopsided they are" {
  chance = each(0.0, 0.001, 0.5, 0.999, 1.0)
  var rng = random.new(1), steps = List<Step>()
  for _ in 0..5000 {
    steps.push(:choice(rng.chance(chance)))
    if rng.chance(0.1) {
      steps.push(:bits(if rng.chance(chance) { 65_535 } else { 0 }, 16))
    }
  }

  expect_round_trip(steps)
}

test "a carry passes through full bytes" {
  var bytes: List<u8> = [7, 1, 255, 255]
  carry(edit bytes)
  expect bytes == [7, 2, 0, 0]
}

test "a choice that never changes is nearly free" {
  var encoder = Encoder.new(), odds = Odds.even()
  for _ in 0..10_000 { encoder.put(edit odds, true) }
  expect encoder.finish().size <= 4
}
