// Terms and lemmas about rows and their streams, for changes.stet and intervals.stet.

part of mailtimes

// The items whose rows are of this kind, in order.
spec fn of_kind<T: Exact>(items: [T], kinds: [Kind], kind: Kind) -> [T] {
  decreases items.size
  claim if items.size == kinds.size { result.size == rows_of(kinds, kind) }

  last = items.size - 1
  if last < 0 or kinds.size != items.size { return [] }
  before = of_kind(items[..last], kinds[..last], kind)
  if kinds[last] == kind { before + [items[last]] } else { before }
}

proof fn rows_in_streams(archive: Archive, kinds: [Kind]) {
  require archive.has_totals(kinds)
  claim every row, kind in kinds {
    archive.micros(kind).get(rows_of(kinds[..row], kind)) == archive.row_micros(kinds)[row]
  }
}

// Each stream has the times of its kind's rows.
proof fn streams_of_rows(archive: Archive, kinds: [Kind], kind: Kind, count: Int) {
  require archive.has_totals(kinds), 0 <= count <= kinds.size
  decreases count
  claim of_kind(archive.row_micros(kinds)[..count], kinds[..count], kind)
    .is_prefix_of(archive.micros(kind))

  if count > 0 { streams_of_rows(archive, kinds, kind, count - 1) }
}

// And no other times would give those streams.
proof fn rows_of_streams(archive: Archive, kinds: [Kind], micros: [Int]) {
  require micros.size == kinds.size
  require every kind: Kind { archive.micros(kind) == of_kind(micros, kinds, kind) }
  claim archive.has_totals(kinds) and archive.row_micros(kinds) == micros

  prove every row in 0..kinds.size { archive.row_micros(kinds)[row] == micros[row] } by {
    item_of_kind(micros, kinds, row)
  }
}

proof fn item_of_kind(items: [Int], kinds: [Kind], row: Int) {
  require items.size == kinds.size, 0 <= row < kinds.size
  decreases items.size
  claim of_kind(items, kinds, kinds[row]).get(rows_of(kinds[..row], kinds[row])) == items[row]

  last = items.size - 1
  if row < last { item_of_kind(items[..last], kinds[..last], row) }
}

proof fn joined_rows(first: Archive, kinds: [Kind], second: Archive, more: [Kind], both: Archive) {
  spec micros = first.row_micros(kinds) + second.row_micros(more)

  require first.has_totals(kinds), second.has_totals(more)
  require every kind: Kind {
    both.micros(kind) == first.micros(kind) + second.micros(kind)
  }

  claim both.has_totals(kinds + more) and both.row_micros(kinds + more) == micros

  prove every kind: Kind { both.micros(kind) == of_kind(micros, kinds + more, kind) } by {
    whole_stream(first, kinds, kind)
    of_kind_join(first.row_micros(kinds), kinds, second.row_micros(more), more, kind)
  }

  rows_of_streams(both, kinds + more, micros)
}

proof fn whole_stream(archive: Archive, kinds: [Kind], kind: Kind) {
  require archive.has_totals(kinds)
  claim archive.micros(kind) == of_kind(archive.row_micros(kinds), kinds, kind)

  streams_of_rows(archive, kinds, kind, kinds.size)
}

proof fn of_kind_join(a: [Int], kinds: [Kind], b: [Int], more: [Kind], kind: Kind) {
  require a.size == kinds.size, b.size == more.size
  decreases b.size
  claim of_kind(a + b, kinds + more, kind) == of_kind(a, kinds, kind) + of_kind(b, more, kind)

  last = b.size - 1
  if last >= 0 { of_kind_join(a, kinds, b[..last], more[..last], kind) }
}

proof fn remaining_rows(whole: Archive, kinds: [Kind], is_gone: [Bool], left: Archive) {
  spec micros = kept(whole.row_micros(kinds), is_gone)

  require whole.has_totals(kinds), is_gone.size == kinds.size
  require every kind: Kind {
    left.micros(kind) == kept(whole.micros(kind), of_kind(is_gone, kinds, kind))
  }

  claim left.has_totals(kept(kinds, is_gone)) and left.row_micros(kept(kinds, is_gone)) == micros

  prove every kind: Kind {
    left.micros(kind) == of_kind(micros, kept(kinds, is_gone), kind)
  } by {
    whole_stream(whole, kinds, kind)
    kept_of_kind(whole.row_micros(kinds), kinds, is_gone, kind)
  }

  kept_of_kind(whole.row_micros(kinds), kinds, is_gone, :attempt)
  rows_of_streams(left, kept(kinds, is_gone), micros)
}

// Rows can be removed before or after they're sorted by kind.
proof fn kept_of_kind(items: [Int], kinds: [Kind], is_gone: [Bool], kind: Kind) {
  require items.size == kinds.size, is_gone.size == kinds.size
  decreases items.size
  claim kept(items, is_gone).size == kept(kinds, is_gone).size
  claim of_kind(kept(items, is_gone), kept(kinds, is_gone), kind)
    == kept(of_kind(items, kinds, kind), of_kind(is_gone, kinds, kind))

  last = items.size - 1
  if last >= 0 {
    kept_of_kind(items[..last], kinds[..last], is_gone[..last], kind)
  }
}

spec fn are_rules(rules: [Rule], links: [Link], stored: [Int]) -> Bool {
  rules.size == links.size and every at, link in links { is_rule(rules[at], link, stored) }
}

spec fn is_rule(rule: Rule, link: Link, stored: [Int]) -> Bool {
  size = stored.size
  match rule {
    :between(inner) => link.earlier == inner.earlier + size and link.later == inner.later + size
    :after(row, time) => link.later == row + size and stored.get(link.earlier) == time.micros()
    :before(row, time) => link.earlier == row + size and stored.get(link.later) == time.micros()
  }
}
