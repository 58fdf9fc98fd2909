// What a draft promises to the code that settles it.

part of drafting

// All that settling needs of a draft. None of it depends on how good the steps are.
pub spec fn Draft.is_sound(self, windows: [TickWindow]) -> Bool {
  1 <= @rows <= windows.size
    and 1 <= @slots <= @rows * max_slots_per_row
    and @skips.size < @rows
    and are_sound(@skips, windows, @rows, @slots)
    and is_stretch(@skips, @skips.size, windows, @rows, @slots)
}

spec fn are_sound(skips: [Skip], windows: [TickWindow], rows: Int, slots: Int) -> Bool {
  every count, skip in skips {
    is_stretch(skips, count, windows, skip.at, skip.slot)
      and skip.at + skip.rows < rows
      and skip.slot + skip.slots < slots
      and skip.is_allowed()
  }
}

// Whether the rows that follow the first `count` skips, up to `end_row`, have a slot each. There's
// at least one such row, which is what keeps a run from being mostly gaps.
pub spec fn is_stretch(
  skips: [Skip],
  count: Int,
  windows: [TickWindow],
  end_row: Int,
  end_slot: Int,
) -> Bool {
  row_after(skips, count) < end_row
    and end_row - row_after(skips, count) == end_slot - slot_after(skips, count)
    and every row in row_after(skips, count)..end_row { is_near(windows, row) }
}

pub spec fn row_after(skips: [Skip], count: Int) -> Int {
  last = skips.get(count - 1) else return 0
  last.at + last.rows
}

pub spec fn slot_after(skips: [Skip], count: Int) -> Int {
  last = skips.get(count - 1) else return 0
  last.slot + last.slots
}

pub spec fn is_near(windows: [TickWindow], row: Int) -> Bool {
  0 <= row < windows.size and -max_span < windows[row].earliest - windows[0].earliest < max_span
}

// Whether the format allows each skip, and there's a row on both sides of it.
pub spec fn Draft.has_stretches(self) -> Bool {
  every count in 0..=@skips.size { row_after(@skips, count) < @stretch_end(count) }
    and every skip in @skips { skip.is_allowed() }
}

// Where the rows that follow the first `count` skips end.
spec fn Draft.stretch_end(self, count: Int) -> Int { @skips.get(count)?.at else @rows }

spec fn Skip.is_allowed(self) -> Bool { @slots < @rows + max_slots_per_row }

// Whether the drafter's lanes are set up for this draft of the windows.
spec fn Drafter.is_drafting(self, windows: [TickWindow], draft: Draft) -> Bool {
  draft.is_sound(windows)
    and windows.size <= block_size
    and @base == windows[0].earliest
    and @period == draft.period
    and @period <= @lanes.size
}
