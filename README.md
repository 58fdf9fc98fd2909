# mailtimes
This package stores the times of mail attempts, delays and acceptances in very little space. It moves each time slightly, by no more than you allow, so that the times fall into steady runs, bursts and repeating retry patterns. Busy traffic then takes a small fraction of a bit for each event, and you can count the events in any period without decoding them.

No event is lost or leaves its minute, so counts by the minute, the hour or the day are those of the original log. An event that followed a linked event still follows it.

## Pack, save, open and count
Add the package to your project with `stet add PATH/TO/THIS/FOLDER mail/mailtimes`. This program packs the history of one message, saves it, and reads it back:

```stet
import io
import mail/mailtimes { Archive, Event, Link }

fn main() {
  nine = Moment.from_seconds(1_799_398_800)  // This is 09:00 UTC on 8 January 2027.
  events = [
    Event { kind: :attempt, time: nine + 120ms },
    Event { kind: :delay, time: nine + 310ms },
    Event { kind: :attempt, time: nine + 5m },
    Event { kind: :acceptance, time: nine + 5m + 95ms },
  ]

  // A link names two events by their rows, which are their positions in the list.
  links = [Link { earlier: 0, later: 1 }, Link { earlier: 1, later: 2 }, Link { earlier: 2, later: 3 }]
  io.save("times.mtc", mailtimes.pack(events, links, tolerance: 1s).bytes())

  archive = Archive.open(io.read("times.mtc"))
  Console.print("Attempts in the hour: {archive.count(:attempt, nine, nine + 1h)}")
  Console.print("Attempts by two minutes: {archive.histogram(:attempt, nine, 2m, 3)}")

  kinds = events.map(event => event.kind)
  for row, time in archive.unpack(kinds) { Console.print("{kinds[row].name} at {time}") }
}
```

Put it in src/main.stet, and run `stet needs src/main.stet --fix` to let it write its file. Then `stet run src/main.stet` prints:

```text
Attempts in the hour: 2
Attempts by two minutes: [1, 0, 1]
attempt at 2027-01-08T09:00:00.128Z
delay at 2027-01-08T09:00:00.384Z
attempt at 2027-01-08T09:05:00.032Z
acceptance at 2027-01-08T09:05:00.416Z
```

- `pack(events, links, tolerance)` returns an archive, and `archive.bytes()` gives the bytes to save. With a tolerance of `0s`, nothing moves.
- `Archive.open(bytes)` reads them, and fails if they're damaged. It reads versions 1 and 2 of the format. This package writes version 2, which older programs can't read.
- `archive.count(kind, from, until)` counts one kind's events in a period, which includes `from` and not `until`. `archive.size(kind)` counts them all.
- `archive.histogram(kind, from, width, buckets)` counts them in several periods, one after another. It panics if the width isn't above zero.
- `archive.unpack(kinds)` decodes every row's time, and `archive.times(kind)` decodes one kind's times in the order of their rows.

demo/main.stet is a longer example.

### Before you throw the originals away
- **The archive replaces your table's column of times, and nothing else.** Keep each row's kind and links yourself, and keep the rows in order. Only the totals of `kinds` can be checked. If they're in the wrong order, `unpack` gives rows each other's times, `add` links to the wrong events and `remove` deletes the wrong ones for good, all with no error.
- **A count over part of a minute is that of the moved times,** unless you give a reporting interval.
- **Don't measure short delays from the decoded times.** Linked events that are close together have more room to move apart, so their gap tends to grow to about the tolerance, and most ties come apart. Within 1 s, a mean delay of 160 ms came back as about a second.
- **Only whole seconds and whole milliseconds stay whole.** A log's unit is the second, the millisecond or the microsecond, whichever is the coarsest that fits all of its times. So a log in hundredths of a second comes back in milliseconds, and rounding those can tie two linked events.
- **Don't pack decoded times again,** since that can move them by the tolerance again. Use `add`, `join` and `remove` instead.
- **Give `Archive.open` a `max_events` for bytes that you don't trust.** It has no limit by default. One byte can stand for 65,536 events, and crafted ones can take over 500 bytes of memory each.

## What's proved and what's only tested
The compiler has proved these for every input:

- **Packing keeps its promises.** `pack` fails for a negative tolerance, an interval of zero or less, or a link to a row that doesn't exist, and packs every other log. `unpack` then gives each row a time that's within the tolerance and in its original minute and interval. Linked events are in their original order, and two that were tied can only move apart in their link's direction.
- **Saved bytes open with the same unit and times,** however the archive was made, under any `max_events` that has room for them.
- **Counts are exact.** `count`, `size` and each bucket of `histogram` are the number of decoded times that they cover. `unpack` gives each kind's rows those times in order, and fails just when the totals of `kinds` are wrong.
- **A `count` over whole minutes is that of the originals that remain,** after any changes and whatever intervals were given. So is one over whole intervals, if every event had the same interval.
- **A stored time never changes.** After `add`, `join` or either removal, each row that remains keeps its time and its order, and new rows come after them. The archive's unit is the finer of the two after adding or joining, and a removal leaves it alone.
- **An added batch keeps the promises of `pack`,** and the `later` event of a link to a stored row comes back strictly after the `earlier` one. A batch is refused just for the reasons under "When a batch is refused". `BothStored` names the first such link, and `Clash` names a link between a stored row and a new one.
- **A removal takes the right rows.** `remove` fails just for the wrong totals or a row that doesn't exist. `remove_before` fails just for the wrong totals, and reports exactly the rows whose stored times are before the cutoff.
- **No input causes a panic,** apart from a histogram's bad width, or a kind that would pass 2^56 events. Packing, opening, decoding and changing always end, and `open` never accepts more than `max_events` events.

The proofs assume that memory doesn't run out, and that the same version of this package writes and reads the bytes. They say nothing about size or speed, though the compiler does check that `count` allocates nothing, and that neither it nor `histogram` can reach the decoder.

Two things are also checked on every call. `pack` and `add` read their new bytes back and test each time, in case the machine or the compiler is at fault. A removal only uses the runs that it has trimmed if they decode to the right times, and otherwise fits those times afresh, which is proved to keep them.

The rest is only tested:

- Archives that were saved in versions 1 and 2 still open (tests/format.tests and codec/block_format.tests).
- Damage is refused (tests/damage.tests). That rests on a CRC-32, so damage that keeps the checksum right may open as some other archive.
- A bad argument gets the right error, which names the right link, row or kind, and the link in a `Clash` really is part of the clash (codec/pushing.tests).
- Whole seconds and milliseconds stay whole (tests/packing.tests).
- Batches with different intervals have true counts by a multiple of them all (tests/intervals.tests).
- Patterns are found, rare exceptions are cheap, and runs survive a change (tests/runs.tests, tests/upsets.tests, test/large.stet and test/changing.stet).
- Opening and counting don't visit every event of a run, a small batch is quick, and no rhythm stalls (the scripts in test/).

## Counting by a reporting interval
If you chart by something other than whole minutes, give its length as `interval` to `pack` or `add`, as in `pack(events, links, tolerance: 5s, interval: 10s)`. Every event of that call then stays in the interval that it happened in, as well as in its minute. Any length above zero will do, and giving none is the same as giving `1m`.

- **Intervals lie end to end from the start of Unix time,** forwards and backwards. Each includes its first instant and not the next one's. So start a chart at `time.round_down(interval)`, and make its buckets one or more whole intervals wide.
- **The archive doesn't remember the interval, so give it every time.** One batch that's added without it spoils the chart, with no error. It can't mend events that are already stored, so pack those again from the originals.
- **Intervals can be mixed.** If batches had 10 s and 15 s, chart by a multiple of both, such as 30 s. If two teams chart by 10 s and 15 s, give one that divides both, such as 5 s.

## Adding, joining and removing
Each of these calls gives a new archive, and leaves the old one as it was. Change your table in the same way: new rows go at the end, and after a removal the rest are numbered afresh.

- `archive.add(kinds, events, links, tolerance)` puts a batch after the stored rows. `kinds` has the kind of every stored row.
- `archive.join(other)` puts another archive's rows after them.
- `archive.remove(kinds, rows)` takes out the rows that you list.
- `archive.remove_before(kinds, cutoff)` takes out those whose stored times are before the cutoff. It returns the new `archive`, and the `rows` that went in rising order.

Put these lines at the end of the example's `main`:

```stet
  // This batch's event is row 4, and it follows row 1.
  retry = [Event { kind: :attempt, time: nine + 6m }]
  grown = archive.add(kinds, retry, [Link { earlier: 1, later: 4 }], tolerance: 1s)

  removal = grown.remove_before(kinds + [:attempt], nine + 1m)
  Console.print("Rows removed: {removal.rows}")
  Console.print("Attempts after a join: {removal.archive.join(archive).size(:attempt)}")
```

They print:

```text
Rows removed: [0, 1]
Attempts after a join: 4
```

- **A batch's rows are numbered on from the stored ones.** If you numbered its links from 0, as for `pack`, add `kinds.size` to both ends of each.
- **A link to a stored row is taken at its word,** whichever event really happened first. The stored event can't move, so it may push new ones along.
- **An archive's unit is the finest of all the logs that went into it.** A coarser batch still comes back in its own unit, unless its links can only be kept in the archive's.
- **Cut your log between two minutes,** and hold a minute back until all of its events have arrived. Links that cross such a cut keep their order without being listed. Across a cut inside a minute, `join` may give linked events back tied or reversed, with no error.

### When a batch is refused
No link is ever ignored. `add` fails with the first of these that applies, even if the batch has no events, and adds nothing:

1. `KindMismatch` says that the totals of `kinds` aren't the archive's.
2. `PackError` says that the tolerance is negative, or else that the interval is zero or less, or else that a link names a row that doesn't exist.
3. `BothStored { link }` says that the link at this position is between two stored rows, or from a stored row to itself.
4. `Clash { link }` says that no choice of times keeps every link, tolerance, minute and interval, in the finer of the archive's and the batch's units.

A clash happens when a stored event would push a new one past its tolerance, or out of its minute or interval. For example, nothing in milliseconds can follow 09:00:59.999 in the same minute, whatever its tolerance. It also happens when links contradict each other, or there's no room between two stored events for the new ones that are linked between them.

A batch never clashes if, in each link to a stored row, the `later` event really was later, and either in a later minute or by more than the stored event's tolerance. If one does clash, try a larger tolerance, or drop the link that's named and add the batch again. That pair may then come back out of order, and another link may be named next.

## Size and speed
These figures are for ten million made-up events in whole milliseconds, packed in one call on four cores, with each answer linked to its attempt. The tolerance is 1 s unless a column says otherwise.

| Traffic | Bits an event | Within 100 ms | Exact | Interval of 10 s | Interval of 1 s | `pack` | `open` |
|-|-:|-:|-:|-:|-:|-:|-:|
| Paced at 200 messages a second | 0.011 | 0.069 | 3.7 | 0.029 | 0.12 | 0.3 s | 1 ms |
| 100 random messages a second | 0.026 | 0.22 | 5.0 | 0.059 | 0.25 | 0.4 s | 1 ms |
| 2 random messages a second | 1.6 | 3.8 | 10.6 | 1.8 | 2.6 | 0.6 s | 80 ms |
| A random message a minute | 7.6 | 10.5 | 17.5 | 7.9 | 9.5 | 0.7 s | 200 ms |
| One every 5 s, with strays and gaps | 0.38 | 1.9 | 12.3 | 0.39 | 0.38 | 0.3 s | 13 ms |
| 12 messages retried every 15 minutes | 0.004 | 4.3 | 16.6 | 0.046 | 0.35 | 0.2 s | 1 ms |
| 3 tries each, in rows by message | 0.002 | 3.1 | 16.7 | 0.058 | 0.19 | 0.2 s | 1 ms |
| 4 to 96 tries each, in rows by message | 0.75 | 2.6 | 19.5 | 0.85 | 1.7 | 0.4 s | 22 ms |

To measure them yourself, run `stet build bench/main.stet -o tmp/bench && tmp/bench 10000000 1000`. Its arguments are the number of events, the tolerance in milliseconds and any interval in milliseconds.

### What takes more bytes
- **Runs are found among neighboring rows of one kind.** Any order works, but list the rows by time or by message.
- **A shorter interval leaves less room to move.** One that's no longer than the log's unit costs as much as packing exactly. A larger tolerance usually saves bytes, but not always.
- **A rare missing or stray event costs about four bytes,** in a steady pattern of up to 256 events. Rare means fewer than about one in 500. It can cost far more, with no known limit, where events are closer together than the tolerance, or jitter carries some across the ends of minutes. Ten strays among 200,000 events took 124 bytes each, in bursts of 20 every 30 s with up to 2.5 s of jitter, within 5 s. A lone one in the first cycles of a block has taken 160.
- **A retry schedule is only a run while its messages start steadily,** to within about the tolerance. Six tries that start every 2 s on average take 7.5 bits an event within 1 s, and 0.3 within 5 s.
- **A pattern is only found within one call.** A retried queue that took 79 bytes packed at once took 44,000 added by the minute.
- **Links to stored rows can hem a batch in.** An archive that's built by adding or joining is about as large as its parts, but a batch whose every event closely follows a stored one can take twice what it would unlinked.
- **Removing the oldest half doesn't always free half.** It frees less if the archive is only a few hundred bytes, or if the newer half is the costlier one. A cutoff through most messages' own runs of retries frees a quarter to a third.
- **A repeating pattern is stored once, so cutting off some of its rounds may free nothing.** A queue of 250 retried messages takes about 1,700 bytes with or without its oldest half. In rows by message, a cutoff can make the archive several times as large.
- **Removing a row from the middle of a run adds two or three bytes,** since the gap is stored. So removal doesn't hide that an event happened, and removing a random tenth of a busy log made it 19 times as large.

### What takes more time
- **`pack` holds all of its events in memory,** so pack a large log a day or a week at a time, and join the parts. No rhythm stalls it, and the hardest that we know of take under five times as long as random events.
- **`unpack` takes about 25 ms, and a count about a microsecond.** A count looks at every run that spans either end of its period, so it takes about 0.7 ms when each message is a run of its own.
- **For many periods, call `histogram`.** If its buckets only get an event or so from each run, it takes 0.1 to 0.2 s, and decoding is faster.
- **Small changes are quick.** Adding 1,000 events takes about a millisecond, or up to 10 ms if they're linked to rows all over the archive. A join takes up to 2 ms and a cutoff about 0.1 s. Removing rows from all over takes up to about twice as long as `pack`.
- **A huge linked batch can be slow.** Adding ten million events takes about 1 s, but 13 s with an interval of 250 ms, and 7 s with a tolerance of 30 s. If it has no links to stored rows, pack it and join it instead.

## How it works
Each kind is a **stream** of **block**s, which hold up to 65,536 events each. The names in bold are modules in codec/.

1. **windows** gives each event the times that it may move to. For a batch that's linked to stored events, **pushing** does that.
2. **fitting** covers a block with runs that pass through those windows, and leaves the other events loose. **long_patterns** surveys the whole block first, and **local_patterns** searches the rows that are left. **drafting** finds how far a run reaches, **costs** prices it, and **effort** limits the work.
3. **settling** picks a run's roundest numbers. **block_format** and **container** write them, and each describes its part of the format at its top.
4. **tally** and **buckets** count a run by division, and **trimming** removes rows.

intervals.stet proves that counts over whole minutes and intervals are true, and the other lemmas are in proofs/ and codec/proofs/. `stet doc FILE --code` prints a module without its proofs. NOTES.md has the rules that must always hold, and AGENTS.md says where tests go.
