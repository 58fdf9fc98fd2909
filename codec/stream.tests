import random
import ./block { max_merged_bytes }

const no_leeway = windows.Leeway { tolerance: 0s, interval: 1m }

fn stream_of(times: [Int], tick: TickSize = 1) -> Stream {
  allowed = times.map(time => windows.around(Moment.epoch() + 1us * time * tick, no_leeway))
  Stream.read(write(List.filled_by(times.size, row => row), allowed, tick))
}

test "small batches share blocks, and large blocks aren't rewritten" {
  var rng = random.new(1), joined = stream_of([])
  times = List.filled_by(3000, i => i * 60_000 + rng.below(60_000))
  for batch in times.chunks(3) { joined = joined.join(stream_of(batch)) }
  expect joined.times().map(time => time.micros()) == times
  expect joined.blocks.size <= 8
  expect joined.blocks.all(block => block.packed.bytes.size <= max_merged_bytes)
}

test "blocks aren't merged if their ticks differ, or one block can't hold them" {
  expect stream_of([1]).join(stream_of([2])).blocks.size == 1
  expect stream_of([1]).join(stream_of([2], 1000)).blocks.size == 2
  expect stream_of(List.filled(block_size - 1, 1)).join(stream_of([2])).blocks.size == 1
  expect stream_of(List.filled(block_size, 1)).join(stream_of([2])).blocks.size == 2
}
