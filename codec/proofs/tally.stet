// What a tally's entries hold, and why most of them needn't be looked at.

part of tally

spec fn net_before(lines: [Line], vacated: [Int], singles: [Int], limit: Int) -> Int {
  lanes_before(lines, limit) - number_before(vacated, limit) + number_before(singles, limit)
}

spec fn lines_of(entries: [Entry]) -> [Line] { entries.map(entry => entry.line) }

spec fn entries_before(entries: [Entry], limit: Int) -> Int {
  lanes_before(lines_of(entries), limit)
}

spec fn entries_in(entries: [Entry], buckets: Buckets, at: Int) -> Int {
  entries_before(entries, buckets.exact_edge(at + 1))
    - entries_before(entries, buckets.exact_edge(at))
}

spec fn is_index(entries: [Entry]) -> Bool {
  entries.size <= max_lines
    and every at, entry in entries {
      entry.earliest == entry.line.earliest()
        and 0 <= entry.total <= (at + 1) << 20
        and entry.total == entry.line.size + if at == 0 { 0 } else { entries[at - 1].total }
    }
    and every j in 0..entries.size {
      every i in 0..=j {
        entries[i].earliest <= entries[j].earliest and entries[i].line.latest() <= entries[j].reach
      }
    }
}

proof fn none_before(entries: [Entry], from: Int, limit: Int) {
  require is_index(entries), 0 <= from <= entries.size
  require from == entries.size or limit <= entries[from].earliest
  decreases entries.size - from
  claim entries_before(entries[from..], limit) == 0

  if from < entries.size {
    entries[from].line.count_outside(limit)
    none_before(entries, from + 1, limit)
  }
}

proof fn all_before(entries: [Entry], at: Int, last: Int, limit: Int) {
  require is_index(entries), 0 <= at <= last < entries.size, entries[last].reach < limit
  decreases at
  claim entries_before(entries[..at + 1], limit) == entries[at].total

  entries[at].line.count_outside(limit)
  if at > 0 { all_before(entries, at - 1, last, limit) }
}

// The entries in `from..until` are counted whole, or not at all, if the limit is outside them.
proof fn stretch_outside(entries: [Entry], from: Int, until: Int, limit: Int) {
  require is_index(entries), 0 <= from < until <= entries.size
  decreases until

  spec added = entries_before(entries[..until], limit) - entries_before(entries[..from], limit)
  spec size = entries[until - 1].total - entries[from].total + entries[from].line.size
  claim 0 <= size <= (until - from) << 20
  claim if limit <= entries[from].earliest { added == 0 }
  claim if every entry in entries[from..until] { entry.line.latest() < limit } { added == size }

  entries[until - 1].line.count_outside(limit)
  if from < until - 1 { stretch_outside(entries, from, until - 1, limit) }
}

proof fn stretch_in_bucket(entries: [Entry], from: Int, until: Int, buckets: Buckets, bucket: Int) {
  require is_index(entries), 0 <= from < until <= entries.size, 0 <= bucket < buckets.size
  require buckets.exact_edge(bucket) <= entries[from].earliest
  require entries[until - 1].reach < buckets.exact_edge(bucket + 1)

  spec size = entries[until - 1].total - entries[from].total + entries[from].line.size
  claim 0 <= size <= (until - from) << 20
  claim every at in 0..buckets.size {
    entries_in(entries[..until], buckets, at)
      == entries_in(entries[..from], buckets, at) + if at == bucket { size } else { 0 }
  } by {
    buckets.edges_rise()
    stretch_outside(entries, from, until, buckets.exact_edge(at))
    stretch_outside(entries, from, until, buckets.exact_edge(at + 1))
  }
}

proof fn before_buckets(entries: [Entry], count: Int, buckets: Buckets) {
  require is_index(entries), 0 <= count <= entries.size
  require count == 0 or entries[count - 1].reach < buckets.exact_edge(0)
  claim every at in 0..buckets.size { entries_in(entries[..count], buckets, at) == 0 } by {
    if count > 0 {
      all_before(entries, count - 1, count - 1, buckets.exact_edge(at))
      all_before(entries, count - 1, count - 1, buckets.exact_edge(at + 1))
    }
  }
}

proof fn after_buckets(entries: [Entry], count: Int, buckets: Buckets) {
  require is_index(entries), 0 <= count <= entries.size
  require count == entries.size or buckets.exact_edge(buckets.size) <= entries[count].earliest
  claim every at in 0..buckets.size {
    entries_in(entries, buckets, at) == entries_in(entries[..count], buckets, at)
  } by {
    buckets.edges_rise()
    none_before(entries, count, buckets.exact_edge(at))
    none_before(entries, count, buckets.exact_edge(at + 1))
  }
}
