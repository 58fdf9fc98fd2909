import ./helpers { exact_windows }
import ./pieces { Exception }

fn steady(from: Int, until: Int) -> List<Int> {
  List.filled_by(until - from, i => (from + i) * 100)
}

// Expects the times to make one run, and returns its exceptions.
fn exceptions_of(times: [Int]) -> List<Exception> {
  [:run(run)] = fit(exact_windows(times)) else panic("it should be one run")
  run.exceptions
}

test "a late event is an exception, and doesn't end the run" {
  expect exceptions_of(steady(0, 20) + [2055] + steady(21, 40))
    == [Exception { slot: 20, change: :moved(2055) }]
}

test "stray events between two slots are exceptions" {
  expect exceptions_of(steady(0, 20) + [1930, 1970] + steady(20, 40))
    == [Exception { slot: 20, change: :extra(1930) }, Exception { slot: 20, change: :extra(1970) }]
}

test "slots with no event are exceptions" {
  expect exceptions_of(steady(0, 20) + steady(22, 40))
    == [20, 21].map(slot => Exception { slot, change: :missing })
}

test "a change of rate starts a new run" {
  pieces = fit(exact_windows(steady(0, 20) + List.filled_by(20, i => 5000 + i * 7)))
  expect pieces.map(piece => (piece is :run(_), piece.size())) == [(true, 20), (true, 20)]
}

test "events with no rhythm are left loose" {
  expect fit(exact_windows([5, 900, 1300, 7000, 7001])) == [:loose([5, 900, 1300, 7000, 7001])]
}

test "a rate that drifts starts a new run, and doesn't pile up exceptions" {
  windows =
    List.filled_by(2000, i => TickWindow { earliest: i * i / 100, latest: i * i / 100 + 200 })
  expect fit(windows).all(piece => piece is :run(run) and run.exceptions.is_empty())
}

// Each message is tried four times, with a longer wait each time, and a new one starts every 7
// ticks.
fn retries(from: Int, until: Int) -> List<Int> {
  List.filled_by(until - from, i => (from + i) / 4 * 7 + [0, 60, 360, 1260][(from + i) % 4])
}

test "a retry schedule is one run, with a lane for each try" {
  [:run(run)] = fit(exact_windows(retries(0, 102))) else panic("it should be one run")
  expect run.lanes.map(lane => (Int(lane.first), Int(lane.size)))
    == [(0, 26), (60, 26), (360, 25), (1260, 25)]
}

test "a message that needs fewer tries is an exception to the pattern" {
  expect exceptions_of(retries(0, 42) + retries(44, 100))
    == [42, 43].map(slot => Exception { slot, change: :missing })
}

// Calling the next burst's first event late would fit too, but only until that burst ended.
test "an event that's missing from a burst is one exception, and the next burst is in step" {
  var times = List.filled_by(300, i => i / 3 * 1000)
  _ = times.remove(150)
  expect exceptions_of(times) == [Exception { slot: 152, change: :missing }]
}
