// Lemmas about a stream's blocks.

part of stream

proof fn all_within(ticks: [Int], last: Int, tick: Int) {
  require tick >= 1, last == max_micros / tick
  claim are_moments(ticks, tick)
    == (number_before(ticks, last + 1) - number_before(ticks, -last) == ticks.size)
}

proof fn count_in_micros(ticks: [Int], tick: Int, micros: Int) {
  require tick >= 1
  claim number_before(in_micros(ticks, tick), micros) == number_before(ticks, micros.ceil_div(tick))
}

proof fn micros_layout(stream: Stream, count: Int) {
  require 0 <= count <= stream.blocks.size
  decreases count
  claim stream.micros_through(count).size == min(count * block_size, stream.size)
  claim every row in 0..min(count * block_size, stream.size) {
    stream.micros_through(count)[row]
      == in_micros(stream.blocks[row / block_size].ticks(), stream.tick)[row % block_size]
  }

  if count > 0 { micros_layout(stream, count - 1) }
}
