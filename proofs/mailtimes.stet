// Terms and lemmas that only the proofs of mailtimes.stet use.

part of mailtimes

spec fn is_packing(contents: Contents, kinds: [Kind], allowed: [Window]) -> Bool {
  container.is_writable(contents)
    and kinds.size == allowed.size
    and are_readable(contents)
    and every kind: Kind {
      container.events_in(contents.streams[Int(kind)]) == rows_of(kinds, kind)
    }
    and every row, kind in kinds {
      allowed[row].earliest
        <= stream.stored_micros(contents.streams[Int(kind)])[rows_of(kinds[..row], kind)]
        <= allowed[row].latest
    }
}

spec fn are_readable(contents: Contents) -> Bool {
  every blocks in contents.streams { stream.are_readable(blocks) }
}

spec fn Archive.has_contents(self, contents: Contents) -> Bool {
  @unit == contents.unit and contents.streams.size == container.stream_count and every kind: Kind {
    @micros(kind) == stream.stored_micros(contents.streams[Int(kind)])
  }
}

proof fn every_row_has_a_kind(kinds: [Kind]) {
  claim rows_of(kinds, :attempt) + rows_of(kinds, :delay) + rows_of(kinds, :acceptance)
    == kinds.size
}

// Whether each of the first `count` rows is in its kind's list, in order.
spec fn are_rows_by_kind(lists: [List<Size>], kinds: [Kind], count: Int) -> Bool {
  lists.size == container.stream_count
    and 0 <= count <= kinds.size
    and every rows in lists {
      every row in rows { row < count }
    }
    and every kind: Kind { lists[Int(kind)].size == rows_of(kinds[..count], kind) }
    and every row in 0..count {
      lists[Int(kinds[row])].get(rows_of(kinds[..row], kinds[row])) == row
    }
}

spec fn Archive.is_inside(self, kinds: [Kind], allowed: [Window]) -> Bool {
  kinds.size == allowed.size
    and every kind: Kind { @size(kind) == rows_of(kinds, kind) }
    and every row, kind in kinds {
      @streams[Int(kind)].micros().get(rows_of(kinds[..row], kind)) is some(time)
        and allowed[row].earliest <= time <= allowed[row].latest
    }
}
