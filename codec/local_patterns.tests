import ./helpers { exact_windows }

// Bursts of 50 every 30 ticks and pairs every 31 have long patterns that need many skips, and short
// ones that don't.
test "the patterns that are drafted in a block only cover it a few times" {
  var times = List<Int>()
  for i in 0..block_size { times.extend([i / 50 * 30, 1 + i / 2 * 31 + i % 2]) }
  windows = exact_windows(times.sorted()[..block_size])

  // As in the fitter, when every pattern loses to the steady run.
  var searcher = Searcher.new(), drafter = Drafter.new(), row = 0, drafted = 0
  while row < block_size {
    steady = drafter.draft(windows[row..], 1)
    drafted += searcher.draft(edit drafter, windows[row..], row, steady.rows)?.rows else 0
    row += if steady.rows > 2 { steady.rows } else { 1 }
  }

  expect drafted <= 4 * block_size
}
