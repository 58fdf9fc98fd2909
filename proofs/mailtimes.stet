// Terms and lemmas that only the proofs of mailtimes.stet use.

part of mailtimes

spec fn is_packing(contents: Contents, kinds: [Kind], allowed: [Window]) -> Bool {
  container.is_writable(contents)
    and kinds.size == allowed.size
    and every blocks in contents.streams { stream.are_readable(blocks, contents.tick) }
    and every kind: Kind {
      container.events_in(contents.streams[Int(kind)]) == rows_of(kinds, kind)
    }
    and every row, kind in kinds {
      allowed[row].earliest
        <= stream.stored_micros(
          contents.streams[Int(kind)],
          contents.tick,
          rows_of(kinds[..row], kind),
        )
        <= allowed[row].latest
    }
}

proof fn every_row_has_a_kind(kinds: [Kind]) {
  claim rows_of(kinds, :attempt) + rows_of(kinds, :delay) + rows_of(kinds, :acceptance)
    == kinds.size
}

// Whether each of the first `count` rows is in its kind's list, in order.
spec fn are_rows_by_kind(lists: [List<Size>], kinds: [Kind], count: Int) -> Bool {
  lists.size == container.stream_count
    and 0 <= count <= kinds.size
    and every rows in lists {
      every row in rows { row < count }
    }
    and every kind: Kind { lists[Int(kind)].size == rows_of(kinds[..count], kind) }
    and every row in 0..count {
      lists[Int(kinds[row])].get(rows_of(kinds[..row], kinds[row])) == row
    }
}

proof fn bucket_between_edges(times: [Moment], from: Moment, width: Duration, bucket: Int) {
  require width > 0s

  spec micros = times.map(time => time.micros())
  spec start = min(from.micros() + bucket * width.micros(), windows.max_micros + 1)
  spec end = min(start + width.micros(), windows.max_micros + 1)
  claim number_in_bucket(times, from, width, bucket)
    == number_before(micros, end) - number_before(micros, start)
}
