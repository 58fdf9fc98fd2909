// Lemmas about the times that pieces stand for.

part of pieces

// Each extra event adds a row to the slots so far, and each missing one takes a row away.
proof fn rows_through(run: Run, count: Int) {
  require are_ordered(run.exceptions, run.slots), 0 <= count <= run.exceptions.size
  decreases count
  claim run.times_through(count).size
    == run.slot_after(count)
      + run.exceptions[..count].count(exception => exception.change is :extra(_))
      - run.exceptions[..count].count(exception => exception.change is :missing)

  if count > 0 { rows_through(run, count - 1) }
}

// The events before a limit are the lanes' times, less those that were vacated, plus those that are
// stored one by one.
pub proof fn Run.count_by_lanes(self, limit: Int) {
  require are_ordered(@exceptions, @slots)
  claim number_before(@times(), limit)
    == lanes_before(@lanes, limit)
      - number_before(@vacated_times(@exceptions.size), limit)
      + number_before(@single_times(@exceptions.size), limit)

  count_through(self, limit, @exceptions.size)
  split_slots(self, limit, @slot_after(@exceptions.size), @slots)
  slots_by_lane(self, limit, @slots)
  prove range_list(0, @lanes.size).map(lane => lane_before(self, lane, limit, @slots))
    == @lanes.map(line => line.number_before(limit, line.size))
}

proof fn count_through(run: Run, limit: Int, count: Int) {
  require are_ordered(run.exceptions, run.slots), 0 <= count <= run.exceptions.size
  decreases count
  claim number_before(run.times_through(count), limit)
    == number_before(run.slot_times(0, run.slot_after(count)), limit)
      - number_before(run.vacated_times(count), limit)
      + number_before(run.single_times(count), limit)

  if count > 0 {
    count_through(run, limit, count - 1)
    split_slots(run, limit, run.slot_after(count - 1), run.exceptions[count - 1].slot)
  }
}

proof fn split_slots(run: Run, limit: Int, middle: Int, until: Int) {
  require 0 <= middle <= until
  decreases until
  claim number_before(run.slot_times(0, until), limit)
    == number_before(run.slot_times(0, middle), limit)
      + number_before(run.slot_times(middle, until), limit)

  if until > middle { split_slots(run, limit, middle, until - 1) }
}

// How many of the run's first `slots` slots fall to this lane, and are before the limit.
spec fn lane_before(run: Run, lane: Int, limit: Int, slots: Int) -> Int {
  line = run.lanes.get(lane) else return 0
  line.number_before(limit, (slots - lane).ceil_div(run.lanes.size))
}

proof fn slots_by_lane(run: Run, limit: Int, slots: Int) {
  require slots >= 0
  decreases slots
  claim number_before(run.slot_times(0, slots), limit)
    == range_list(0, run.lanes.size).sum(lane => lane_before(run, lane, limit, slots))

  period = run.lanes.size
  if slots > 0 {
    slot = slots - 1
    slots_by_lane(run, limit, slot)
    prove every lane in 0..period {
      lane_before(run, lane, limit, slots)
        == lane_before(run, lane, limit, slot)
          + Int(lane == slot.floor_mod(period) and run.slot_time(slot) < limit)
    } by {
      one_more_slot(slot, period, lane)
    }

    sum_differs_at(
      range_list(0, period),
      slot.floor_mod(period),
      lane => lane_before(run, lane, limit, slots),
      lane => lane_before(run, lane, limit, slot),
    )
  }
}

proof fn one_more_slot(slot: Int, period: Int, lane: Int) {
  require slot >= 0, 0 <= lane < period
  claim (slot + 1 - lane).ceil_div(period)
    == (slot - lane).ceil_div(period) + Int(lane == slot.floor_mod(period))
  claim if lane == slot.floor_mod(period) {
    (slot - lane).ceil_div(period) == slot.floor_div(period)
  }
}

pub proof fn times_start_with(run: Run, count: Int, more: Int) {
  require 0 <= count <= more <= run.exceptions.size
  decreases more
  claim run.times_through(count).is_prefix_of(run.times_through(more))

  if count < more { times_start_with(run, count, more - 1) }
}
