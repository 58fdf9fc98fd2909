// What a tally's entries hold, and why most of them needn't be looked at.

part of tally

spec fn net_before(lines: [Line], vacated: [Int], singles: [Int], limit: Int) -> Int {
  lanes_before(lines, limit) - number_before(vacated, limit) + number_before(singles, limit)
}

spec fn lines_of(entries: [Entry]) -> [Line] { entries.map(entry => entry.line) }

spec fn entries_before(entries: [Entry], limit: Int) -> Int {
  lanes_before(lines_of(entries), limit)
}

spec fn is_rising(times: [Int]) -> Bool {
  every j in 0..times.size {
    every i in 0..j { times[i] <= times[j] }
  }
}

spec fn is_index(entries: [Entry]) -> Bool {
  entries.size <= max_lines
    and every at, entry in entries {
      entry.earliest == entry.line.earliest()
        and 0 <= entry.total <= (at + 1) << 20
        and entry.total == entry.line.size + if at == 0 { 0 } else { entries[at - 1].total }
    }
    and every j in 0..entries.size {
      every i in 0..=j {
        entries[i].earliest <= entries[j].earliest and entries[i].line.latest() <= entries[j].reach
      }
    }
}

proof fn none_before(entries: [Entry], from: Int, limit: Int) {
  require is_index(entries), 0 <= from <= entries.size
  require from == entries.size or limit <= entries[from].earliest
  decreases entries.size - from
  claim entries_before(entries[from..], limit) == 0

  if from < entries.size {
    entries[from].line.count_outside(limit)
    none_before(entries, from + 1, limit)
  }
}

proof fn all_before(entries: [Entry], at: Int, last: Int, limit: Int) {
  require is_index(entries), 0 <= at <= last < entries.size, entries[last].reach < limit
  decreases at
  claim entries_before(entries[..at + 1], limit) == entries[at].total

  entries[at].line.count_outside(limit)
  if at > 0 { all_before(entries, at - 1, last, limit) }
}
