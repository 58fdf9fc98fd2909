// Terms and lemmas about what's left when rows are removed.

part of trimming

spec fn are_tick_times(times: [Int]) -> Bool {
  every time in times { is_tick_time(time) }
}

spec fn are_seats(seats: [Seat], run: Run) -> Bool {
  every j, seat in seats {
    seat.slot < run.slots
      and (seat.change is some(:extra(_) | :moved(_)) or is_tick_time(run.slot_time(seat.slot)))
      and every i in 0..j { seats[i].slot <= seat.slot }
  }
}

// The slots that come after the first `count` exceptions, and before the next, hold events.
proof fn slots_are_ticks(run: Run, count: Int) {
  require are_ordered(run.exceptions, run.slots),
    are_tick_times(run.times()),
    0 <= count <= run.exceptions.size

  spec end = run.exceptions.get(count)?.slot else run.slots
  claim every slot in run.slot_after(count)..end { is_tick_time(run.slot_time(slot)) }

  if count < run.exceptions.size { pieces.times_start_with(run, count + 1, run.exceptions.size) }
}

proof fn kept_join<T: Exact>(a: [T], gone_from_a: [Bool], b: [T], gone_from_b: [Bool]) {
  require a.size == gone_from_a.size, b.size == gone_from_b.size
  decreases b.size
  claim identical(
    kept(a + b, gone_from_a + gone_from_b),
    kept(a, gone_from_a) + kept(b, gone_from_b),
  )

  last = b.size - 1
  if last >= 0 { kept_join(a, gone_from_a, b[..last], gone_from_b[..last]) }
}

proof fn kept_all_or_none<T: Exact>(items: [T], is_gone: [Bool]) {
  require items.size == is_gone.size
  decreases items.size
  claim is_gone.has(true) or identical(kept(items, is_gone), items)
  claim is_gone.has(false) == (kept(items, is_gone).size > 0)

  last = items.size - 1
  if last >= 0 { kept_all_or_none(items[..last], is_gone[..last]) }
}

spec fn is_rest(block: Block, is_gone: [Bool], rest: Frozen<Block>?) -> Bool {
  opaque

  if rest is some(left) {
    left.packed.tick == block.packed.tick and left.micros() == kept(block.micros(), is_gone)
  } else {
    kept(block.micros(), is_gone).size == 0
  }
}

proof fn kept_times(times: [Moment], ticks: [Int], tick: Int, is_gone: [Bool]) {
  require tick >= 1, are_decoded(times, ticks, tick), is_gone.size == times.size
  decreases times.size
  claim kept(times, is_gone).map(time => time.micros()) == kept(in_micros(ticks, tick), is_gone)
  claim every time in kept(times, is_gone) { time.micros() % tick == 0 }

  last = times.size - 1
  if last >= 0 {
    kept_times(times[..last], ticks[..last], tick, is_gone[..last])
  }
}
