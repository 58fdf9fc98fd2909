import ./helpers { exact_windows }

// Bursts of five that are a tick apart, in every 30 ticks, without one of their events.
fn bursts_without(row: Int) -> List<TickWindow> {
  var times = List.filled_by(1000, i => i / 5 * 30 + i % 5)
  _ = times.remove(row)
  exact_windows(times)
}

fn missing(row: Size) -> Skip { Skip { at: row, slot: row, rows: 0, slots: 1 } }

// The rest of the burst is only a tick late for its lanes, which a slight tilt would allow.
test "a pattern is followed with a skip where its event went missing" {
  row = each(500..505)
  var drafter = Drafter.new()
  draft = drafter.follow(bursts_without(row), 5)
  expect draft.rows == 999 and draft.skips == [missing(row)]
}

test "a pattern is retraced through an exception in its first cycles" {
  row = each(3..10)
  windows = bursts_without(row)
  var drafter = Drafter.new()
  back = drafter.follow(windows[..500].reversed(), 5)
  draft = drafter.retrace(windows, back)
  expect draft.rows == 999 and draft.skips == [missing(row)]
}

test "a period that needs a skip in every cycle isn't followed far" {
  var drafter = Drafter.new()
  windows = exact_windows(List.filled_by(5000, i => (i + i / 50 * 2) * 9))
  expect drafter.follow(windows, 1).rows < 1000
}
