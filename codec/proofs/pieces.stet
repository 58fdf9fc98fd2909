// Lemmas about the times that pieces stand for.

part of pieces

// Each extra event adds a row to the slots so far, and each missing one takes a row away.
proof fn rows_through(run: Run, count: Int) {
  require are_ordered(run.exceptions, run.slots), 0 <= count <= run.exceptions.size
  decreases count
  claim run.times_through(count).size
    == run.slot_after(count)
      + run.exceptions[..count].count(exception => exception.change is :extra(_))
      - run.exceptions[..count].count(exception => exception.change is :missing)

  if count > 0 { rows_through(run, count - 1) }
}
