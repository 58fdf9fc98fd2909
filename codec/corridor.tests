import random

// A line fits if every ceiling can be reached from every earlier floor, and the other way around.
fn plain_steps(gates: [Gate]) -> Steps {
  var least = -F64.infinity(), most = F64.infinity()
  for i, right in gates {
    for left in gates[..i] {
      least = max(least, (right.floor - left.ceiling) / (right.x - left.x))
      most = min(most, (right.ceiling - left.floor) / (right.x - left.x))
    }
  }

  Steps { least, most }
}

fn is_near(a: Steps, b: Steps) -> Bool {
  (a.least - b.least).abs() + (a.most - b.most).abs() < 1e-9
}

test "the steps are those that every pair of gates allows" (seed: u32, step: i8) {
  var rng = random.new(seed), gates: List<Gate> = [Gate { x: 0.0, floor: 0.0, ceiling: 9.0 }]
  var corridor = Corridor.new(gates[0]), steps = any_step
  for x in 1..40 {
    floor = F64(x * step) + 10.0 * rng.float() - 5.0
    gate = Gate { x: F64(x), floor, ceiling: floor + 15.0 * rng.float() }
    expected = plain_steps(gates + [gate])
    expect corridor.steps_through(gate, steps).is_empty() == expected.is_empty()
    expect corridor.add(gate, edit steps) == not expected.is_empty()
    if not expected.is_empty() { gates.push(gate) }
    if gates.size > 1 { expect is_near(steps, plain_steps(gates)) }
  }
}

test "a gate is refused if it suits none of the steps that the caller allows" {
  var corridor = Corridor.new(Gate { x: 0.0, floor: 0.0, ceiling: 1.0 })
  var steps = Steps { least: 2.0, most: 3.0 }
  expect not corridor.add(Gate { x: 1.0, floor: 5.0, ceiling: 6.0 }, edit steps)
  expect corridor.add(Gate { x: 1.0, floor: 3.5, ceiling: 6.0 }, edit steps)
  expect steps == Steps { least: 2.5, most: 3.0 }
}
