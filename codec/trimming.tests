import ./fitting
import ./helpers { exact_windows }

fn steady(first: TickTime, slots: LineSize, exceptions: [Exception] = []) -> Piece {
  lanes: List<Line> = [Line { first, phase: 0, step: 10 * one_tick, size: slots }]
  :run(Run { slots, lanes, exceptions })
}

fn marking(from: Int, until: Int) -> List<Bool> { List.filled_by(100, row => from <= row < until) }

fn decoded(pieces: [Piece]) -> List<Moment> {
  pieces.flat_map(piece => {
    var times = List.filled(piece.size(), Moment.epoch())
    piece.decode(1, edit times)
    times
  })
}

test "a run is shortened at either end, and cut in two by a long gap" {
  expect trim([steady(0, 100)], marking(0, 3)) == [steady(30, 97)]
  expect trim([steady(0, 100)], marking(98, 100)) == [steady(0, 98)]
  expect trim([steady(0, 100)], marking(20, 70)) == [steady(0, 20), steady(700, 30)]
  expect trim([steady(0, 100)], marking(0, 100)) == []
}

test "a row that goes from the middle of a run is a missing event" {
  expect trim([steady(0, 100)], marking(7, 8))
    == [steady(0, 100, [Exception { slot: 7, change: :missing }])]
}

test "the last few events of a run are left loose" {
  expect trim([steady(0, 100)], marking(1, 99)) == [:loose([0, 990])]
}

// A block falls back on refitting if its trimmed pieces are wrong, so only this test would notice.
test "trimmed pieces can be written, and have the times that were left" (
  upsets: List<(u8, i8)>,
  sevenths: i16,
  lanes: List<i16>,
  stretches: List<(u8, u8, u8)>,
) {
  cycle = [i16(0)] + lanes.first_items(3)
  var ticks =
    List.filled_by(250, i => (i / cycle.size * sevenths).floor_div(7) + cycle[i % cycle.size])
  for (row, shift) in upsets.first_items(12) {
    match shift.floor_mod(3) {
      0 => ticks.insert(row % ticks.size, ticks[row % ticks.size] + shift)
      1 => ticks[row % ticks.size] += shift
      else => _ = ticks.remove(row % ticks.size)
    }
  }

  is_gone = List.filled_by(ticks.size, row => {
    stretches.first_items(3)
      .any(((from, size, spared)) => { 0 <= row - from < size and row % (Int(spared) + 2) != 0 })
  })

  whole = fitting.fit(exact_windows(ticks))
  left = trim(whole, is_gone)
  expect left.all(piece => piece.can_be_written())
  expect decoded(left) == keep(decoded(whole), is_gone)
}
