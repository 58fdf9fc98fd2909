type Row = Int where 0 <= it <= 3
type Second = Int where -3 <= it <= 2
type Drawn = between(Row, Row) | after(Row, Second, Bool) | before(Row, Second, Bool)

// These are around the start of a minute.
fn second(count: Int, is_late: Bool = false) -> Moment {
  Moment.from_seconds(count) + if is_late { 500ms } else { 0s }
}

// This is written from the rule on links in NOTES.md, and shares nothing with the code.
fn keeps(rule: Rule, times: [Moment], moved: [Moment]) -> Bool {
  match rule {
    :between(Link { earlier: a, later: b }) if times[a] < times[b] => moved[a] < moved[b]
    :between(Link { earlier: a, later: b }) if times[a] > times[b] => moved[a] > moved[b]
    :between(Link { earlier: a, later: b }) => moved[a] <= moved[b]
    :after(row, stored) => moved[row] > stored
    :before(row, stored) => moved[row] < stored
  }
}

// Every way to give the events whole seconds that are within the tolerance, and in their minutes
// and their intervals.
fn choices(times: [Moment], tolerance: Duration, interval: Duration) -> List<List<Moment>> {
  var all: List<List<Moment>> = [[]]
  for time in times {
    near = List.filled_by(5, i => time + 1s * (i - 2)).filter(moved => {
      (moved - time).abs() <= tolerance
        and moved.round_down(1m) == time.round_down(1m)
        and moved.round_down(interval) == time.round_down(interval)
    })

    all = all.flat_map(chosen => near.map(moved => chosen + [moved]))
  }

  all
}

test "a batch is refused just when no choice of times works, and the link named is to blame" (
  seconds: [Second; 4],
  drawn: List<Drawn>,
  half_seconds: u8,
) {
  compare_with_every_choice(seconds, drawn, 500ms * Int(half_seconds % 6), 1m)
}

test "an interval only makes a batch be refused if it leaves no choice of times" (
  seconds: [Second; 4],
  drawn: List<Drawn>,
  half_seconds: u8,
) {
  for interval in [250ms, 1500ms, 2s, 3s, 90s] {
    compare_with_every_choice(seconds, drawn, 500ms * Int(half_seconds % 6), interval)
  }
}

fn compare_with_every_choice(
  seconds: [Second; 4],
  drawn: [Drawn],
  tolerance: Duration,
  interval: Duration,
) {
  times = seconds.map(count => second(count))
  rules: List<Rule> = drawn.first_items(7).map(rule => match rule {
    :between(earlier, later) => Rule.between(Link { earlier, later })
    :after(row, shift, is_late) => Rule.after(row, second(seconds[row] + shift / 2, is_late))
    :before(row, shift, is_late) => Rule.before(row, second(seconds[row] - shift / 2, is_late))
  })

  // Each choice is a mask of the rules that it breaks.
  all = choices(times, tolerance, interval)
  broken = all.map(moved => {
    List.filled_by(rules.size, at => Int(not keeps(rules[at], times, moved)) << at).sum()
  })

  allowed = of_batch(times, rules, Leeway { tolerance, interval }, 1_000_000) catch Clash { link } {
    expect rules[link] is :after(_, _) | :before(_, _)
    expect not broken.has(0)

    // With all the batch's own links, some of the others clash, but wouldn't without this one.
    own = List.filled_by(rules.size, at => Int(rules[at] is :between(_)) << at).sum()
    expect List.filled_by(1 << rules.size, some_rules => some_rules | own).any(set => {
      broken.all(mask => (mask & set) != 0) and broken.any(mask => (mask & set) == 1 << link)
    })

    return
  }

  var inside = 0
  for at, moved in all {
    if 4.all_below(row => allowed[row].has(moved[row])) {
      expect broken[at] == 0
      inside += 1
    }
  }

  // No window reaches past the choices.
  widths = allowed.map(window => window.in_ticks(1_000_000)).map(it => it.latest - it.earliest + 1)
  expect inside >= 1 and inside == widths[0] * widths[1] * widths[2] * widths[3]
}

test "a link that's too much by itself is named, and not one that only stands in its way" {
  leeway = Leeway { tolerance: 1s, interval: 1m }
  rules: [Rule] = [:before(0, second(30)), :after(0, second(31))]
  expect of_batch([second(30)], rules, leeway, 1_000_000) fails Clash { link: 1 }
  mirrored: [Rule] = [:after(0, second(30)), :before(0, second(29))]
  expect of_batch([second(30)], mirrored, leeway, 1_000_000) fails Clash { link: 1 }
}

test "a push goes down a long chain or across a wide fan, however the links are listed" {
  size = 50_000
  (gap, is_fan) = (each(0us, 1us), each(false, true))
  times = List.filled_by(size, row => second(10) + gap * row)
  var rules = List.filled_by(size - 1, row => {
    Rule.between(Link { earlier: if is_fan { 0 } else { row }, later: row + 1 })
  })

  for row in 0..size { rules.push(:after(row, second(11) - 1us * row)) }
  if each(false, true) { rules.reverse() }
  allowed = of_batch(times, rules, Leeway { tolerance: 2s, interval: 1m }, 1)
  expect allowed.all(window => window.earliest > second(11).micros())
}
