# mailtimes
Stores the times of mail attempts, delays and acceptances as steady runs, bursts and repeating retry patterns, by moving each one slightly. Busy traffic takes a small fraction of a bit for each event, and counts over time come straight from the runs.

- No event is lost. Each stays within your tolerance, and inside its original minute.
- An event that followed a linked event still follows it.
- Counts from the archive are exactly the counts of the decoded events. For whole minutes, or a reporting interval that you choose, they're those of the originals.
- You can add, join and remove events, and a stored time never changes.

## Using it
Add the package with `stet add PATH/TO/THIS/FOLDER mail/mailtimes`.

```stet
import mail/mailtimes { Archive, Event, Link }

fn main() {
  nine = Moment.from_seconds(1_799_398_800)
  events = [
    Event { kind: :attempt, time: nine + 120ms },
    Event { kind: :delay, time: nine + 310ms },
    Event { kind: :attempt, time: nine + 5m },
    Event { kind: :acceptance, time: nine + 5m + 95ms },
  ]

  // A link names two events by their rows, which are their positions in the list.
  links = [Link { earlier: 0, later: 1 }, Link { earlier: 1, later: 2 }, Link { earlier: 2, later: 3 }]
  saved = copy mailtimes.pack(events, links, tolerance: 1s).bytes()

  archive = Archive.open(saved)
  Console.print("{archive.count(:attempt, nine, nine + 1h)}")  // 2
  Console.print("{archive.histogram(:attempt, nine, 2m, 3)}")  // [1, 0, 1]
  Console.print("{archive.unpack(events.map(event => event.kind))}")  // A time for each row
}
```

| Call | What it does |
|-|-|
| `pack(events, links, tolerance, interval)` | Returns an Archive. With a tolerance of `0s`, nothing moves. The reporting `interval` is optional. |
| `archive.bytes()` | Returns the bytes to save. |
| `Archive.open(bytes, max_events)` | Reads them, or fails if they're damaged. One byte can stand for 65,536 events, and crafted ones can take over 500 bytes of memory each, so give `max_events` for bytes that you don't trust. |
| `archive.count(kind, from, until)` | Counts one kind's events in a period, which includes `from` and not `until`. |
| `archive.histogram(kind, from, width, buckets)` | Counts them in each of several periods. |
| `archive.size(kind)` | Counts all of them. |
| `archive.times(kind)` | Decodes one kind's times, in the order of their rows. |
| `archive.unpack(kinds)` | Decodes every row's time, given every row's kind. |
| `archive.add(kinds, events, links, tolerance, interval)` | Returns the archive with a batch after its rows. `interval` is optional here too. |
| `archive.join(other)` | Returns an archive of its rows and then the other's. |
| `archive.remove(kinds, rows)` | Returns it without those rows. |
| `archive.remove_before(kinds, cutoff)` | Returns the `archive` without the rows whose stored times are before the cutoff, and those `rows` in rising order. |

demo/main.stet is a longer example.

- **The archive replaces your table's column of times, and nothing else.** Keep each row's kind and links yourself, and keep the rows in order. If they're reordered, `unpack` gives them each other's times, and can't tell.
- **Any order of rows works,** but runs are found among neighboring rows of one kind. So list them by time or by message.
- **Counts for whole minutes are those of the original events,** and so are counts for whole reporting intervals. Counts for other periods are those of the moved ones.
- **Don't measure short delays from the decoded times.** Two linked events that are close together have more room to move apart than together, so on average the gap between them grows. With a tolerance of 1 s, a mean of 160 ms came back as about a second.
- **If all the times are whole seconds or whole milliseconds, so are the decoded ones.** No other unit is kept. A log in hundredths of a second comes back in milliseconds, and rounding those can tie two linked events.
- **A larger tolerance usually gives a smaller archive, but not always,** since the fitter is greedy.
- **Pack from the originals.** Packing decoded times again can move them by the tolerance again. Use `add`, `join` and `remove` instead.

## True counts for a reporting interval
If you chart by something other than whole minutes, give its length as `interval` to `pack` or `add`. Every event of that call then comes back in the interval that it happened in. Carrying on from above:

```stet
  charted = mailtimes.pack(events, links, tolerance: 5s, interval: 10s)
  Console.print("{charted.histogram(:attempt, nine, 10s, 3)}")  // [1, 0, 0]
```

- **It can be any length above zero.** Zero or less fails with `:nonpositive_interval`, even if there are no events. No other interval makes `pack` refuse a log, but one can make `add` refuse a batch that's linked to stored rows.
- **Intervals lie end to end from the start of Unix time,** forwards and backwards. Each includes its first instant and not the next one's. So start a chart at `time.round_down(interval)`, and make its buckets one or more whole intervals wide.
- **Events still stay in their minutes,** even with an interval of 7 s or an hour. Giving none is the same as giving `1m`.
- **It belongs to the call, and the archive doesn't remember it.** One batch that's added without it spoils the chart, with no error. Give the same one every time, and a count over whole intervals is that of the originals that remain, after any join or removal too. If batches have different ones, chart by a multiple of them all, such as 30 s for 10 s and 15 s.
- **For a log that several teams chart,** give an interval that divides each of theirs, such as 5 s for 10 s and 15 s.
- **It can't mend events that are already stored.** Pack those again from the originals.

Events near the edge of an interval have less room to move, so a shorter one takes more bytes. These are bits an event, for ten million events within 1 s:

| Traffic | No interval | 30 s | 10 s | 1 s | 100 ms | Packed exactly |
|-|-:|-:|-:|-:|-:|-:|
| Paced at 200 messages a second | 0.012 | 0.016 | 0.029 | 0.12 | 0.40 | 3.7 |
| 100 random messages a second | 0.026 | 0.035 | 0.059 | 0.25 | 0.77 | 5.0 |
| 2 random messages a second | 1.6 | 1.7 | 1.8 | 2.6 | 4.7 | 10.6 |
| A random message a minute | 7.6 | 7.7 | 7.9 | 9.5 | 11.5 | 17.5 |
| One every 5 s, with strays and gaps | 0.38 | 0.38 | 0.39 | 0.38 | 3.0 | 12.3 |
| 12 messages retried every 15 minutes | 0.004 | 0.004 | 0.046 | 0.35 | 5.3 | 16.6 |
| 3 tries each, in rows by message | 0.002 | 0.002 | 0.058 | 0.19 | 5.4 | 16.7 |
| 4 to 96 tries each, in rows by message | 0.75 | 0.78 | 0.85 | 1.7 | 5.9 | 19.5 |

An interval that's no longer than the log's unit leaves no room at all, and costs as much as packing exactly.

## Keeping an archive up to date
Each of these gives a new archive and leaves the old one as it was. `kinds` has the kind of every stored row, as for `unpack`. Change your table in the same way: new rows go at the end, and after a removal the rest keep their order and are numbered afresh. Carrying on from above:

```stet
  var kinds = events.map(event => event.kind)

  // The batch's rows are numbered on from the stored ones, so this is row 4. It follows row 1.
  retry = [Event { kind: :attempt, time: nine + 6m }]
  grown = archive.add(kinds, retry, [Link { earlier: 1, later: 4 }], tolerance: 1s)
  kinds.push(:attempt)

  removal = grown.remove_before(kinds, nine + 1m)
  Console.print("{removal.rows}")  // [0, 1]
  Console.print("{removal.archive.join(archive).size(:attempt)}")  // 4
```

- **A batch's rows are numbered on from the stored ones, and not from 0.** With 1,000 rows stored, the batch's first event is row 1,000. So if you numbered its links as for `pack`, add `kinds.size` to both ends of each.
- **A batch gets every promise and refusal of `pack`,** with its own tolerance and interval.
- **A link between a new row and a stored one is taken at its word.** Its `later` event comes back strictly after its `earlier` one, which may push other new events along.
- **An archive's unit is the finest of all the logs that went into it,** even after their rows are removed. A coarser batch still comes back in its own unit, unless its links can only be kept in the archive's.
- **Older programs can't read what this one writes,** which is version 2 of the format. Archives of version 1 open and can be changed.

### When a batch is refused
No link is ever ignored. If one is between two stored rows, or from a stored row to itself, `add` fails with `BothStored { link }` and adds nothing, even if the batch has no events. `link` is the position of the first such link. It's reported after the wrong totals of kinds and whatever `pack` would refuse, and before a clash.

A stored event may have been moved by its own tolerance, and can't move back. So it can be in the way of a new event that's linked to it. `add` fails with `Clash { link }` if no choice of times in the archive's unit keeps every link, tolerance, minute and interval, and adds nothing. `link` is the position of a link to a stored row that's part of the clash. That happens when:

- the new event, or one that it pushes along, would have to move further than the batch's tolerance
- one of them would have to leave its minute or its interval, as when it has to follow an event that's stored at 09:00:59.999, in milliseconds. No tolerance helps with that.
- there's no room between two stored events for the new ones that are linked between them, or the links contradict each other.

**To avoid a clash, cut your batches between two minutes,** and hold a minute back until all of its events have arrived. A batch never has a clash if, in each link to a stored row, the `later` event really was later, and either in a later minute or by more than the stored event's tolerance. If one does, try a larger tolerance, or drop the link that's named and add the batch again. That pair may then come back out of order, and another link may be named next.

## Size and speed
These are for ten million made-up events in whole milliseconds, each answer linked to its attempt, on four cores. The times are with a tolerance of 1 s.

| Traffic | Bits an event, within 1 s | within 100 ms | exact | `pack` | `open` |
|-|-:|-:|-:|-:|-:|
| Paced at 200 messages a second | 0.012 | 0.069 | 3.7 | 0.4 s | 1 ms |
| 100 random messages a second | 0.026 | 0.22 | 5.0 | 0.4 s | 2 ms |
| 2 random messages a second | 1.6 | 3.8 | 10.6 | 0.7 s | 110 ms |
| A random message a minute | 7.6 | 10.5 | 17.5 | 0.9 s | 250 ms |
| One every 5 s, with strays and gaps | 0.38 | 1.9 | 12.3 | 0.4 s | 15 ms |
| 12 messages retried every 15 minutes | 0.004 | 4.3 | 16.6 | 0.3 s | 1 ms |
| 3 tries each, in rows by message | 0.002 | 3.1 | 16.7 | 0.4 s | 1 ms |
| 4 to 96 tries each, in rows by message | 0.75 | 2.6 | 19.5 | 0.4 s | 20 ms |

`unpack` takes about 40 ms. A count takes about a microsecond when the rows are in order of time. It looks at every run that spans either end of its period, so when each message is a run of its own, it can take about a millisecond. For many periods, call `histogram`, which looks at each run once for each bucket that has any of its events. If that's only an event or so for each bucket, it takes 0.1 to 0.2 s, and decoding is faster.

With ten million events stored, adding 1,000 takes 1 to 5 ms, or up to 15 ms if they're linked to rows all over the archive. A join takes a few milliseconds at most, a cutoff about 0.1 s, and removing rows from every block about as long as `pack`. Adding a batch of ten million takes about 2 s. If a batch that large has many links, a short interval slows it, to about 13 s with 250 ms, and so does a tolerance as large as 30 s. `pack` takes 0.4 s for the same events, so pack and join a huge batch that has no links to stored rows.

- **No rhythm is far slower than other traffic.** The hardest ones that we know of, such as two steady senders whose cycles nearly match, take two to five times as long as random events.
- **A rare missing or stray event costs about four bytes,** in a steady pattern of up to 256 events. Rare means fewer than about one in 500. It can cost more if events are closer together than the tolerance, or if jitter carries some across the ends of minutes. That was up to about 35 bytes each in our trials, or 160 for one in a block's first cycles.
- **A pattern is only found within one call.** A retried queue that took 79 bytes packed at once took 44,000 added by the minute. The tables are for logs that are packed at once.
- **A joined archive is about as large as its parts,** and smaller if they're small. So is one that's built by adding, unless links to stored rows hem most of a batch in. Adding all of a busy log's answers after their attempts took twice the bytes of the two unlinked, though less than packing them together.
- **Removing the oldest half frees about half, unless it's a repeating pattern.** It frees less if the archive is only a few hundred bytes, or if the newer half is the costlier one. A cutoff also frees less when it falls inside most messages' own runs: with 4 to 96 tries each, it freed a quarter to a third.
- **A repeating pattern is stored once, so cutting off some of its rounds may free nothing, or add bytes.** A queue of 250 retried messages takes about 1,700 bytes with or without its oldest half. In rows by message, a cutoff leaves a gap in every message that it falls inside, and can make the archive several times as large.
- **Removing a row from the middle of a run adds about two bytes,** since the gap has to be stored. So scattered removals can make an archive far larger, over ten times for a random tenth of a busy log. Nor is this a way to hide that an event happened.

`pack` holds all of its events in memory, so pack a large log a day or a week at a time, and join the parts. Cut it between two minutes, and links that cross the cut keep their order without being listed. Across a cut inside a minute, linked events may come back tied or reversed, and `join` can't tell. To measure it on your machine:

    stet build bench/main.stet -o tmp/bench && tmp/bench 10000000 1000

A third argument gives an interval, in milliseconds.

## How it works
Each kind is a stream, in blocks of up to 65,536 events. The modules are in codec/.

1. **windows** gives each event the times that it may move to, within its tolerance, its minute and its interval. Linked events whose windows overlap each keep their own side of the point halfway between them.
2. **fitting** covers a block with runs. First **long_patterns** probes it for long, steady patterns, which **following** traces through their exceptions. For the rest, **drafting** and **corridor** find how far evenly spaced times can pass through the windows, and **local_patterns** looks for patterns of up to 256 events. A late, stray or missing event is an exception to its run, and events with no rhythm are left loose.
3. **settling** picks the roundest numbers that fit, which **numbers** and **range_coder** write in the fewest bits.
4. **tally** counts a run with a division for each event in its cycle, and corrects that for the exceptions. **buckets** shares a run among the periods of a histogram.

A change keeps the blocks that it doesn't touch, and each block has its own unit. **stream** merges small blocks where two archives meet. **pushing** works out the windows of a batch that's linked to stored events, and **trimming** cuts rows out of runs.

The format is described at the top of container.stet and block_format.stet. intervals.stet has the claims about counts by interval. Lemmas are in proofs/ and codec/proofs/, and `stet doc FILE --code` prints a module without its proofs.

## What's proved
**Packing**
- `pack` fails for a negative tolerance, an interval of zero or less or a link to a row that doesn't exist, and packs every other log. It never panics, and always ends.
- `unpack` then gives every row a time that's within the tolerance and in its original minute and interval, and linked events are in their original order. Two that were tied may move apart, but only in their link's direction.
- The saved bytes open as the very archive that `pack` returned, under any `max_events` that has room for the events.

**Counting**
- For any archive, `count` and each bucket of `histogram` are exactly the number of decoded times in that period, and `size` is the number of them all.
- A `count` from the start of one minute to the start of another is that of the original events.
- If every event was packed or added with the same interval, a `count` from the start of one interval to the start of another is that of the originals that remain, after any joins and removals.
- `unpack` gives the rows of each kind that kind's decoded times, in order. It fails just when the kinds' totals don't match the archive's.

**Changing**
- After `add`, `join` or either removal, every stored row that remains keeps its time and its order, and new rows come after them.
- Each added event is within its batch's tolerance and in its original minute and interval. Two linked new events keep their original order. If one of the two is stored, the link's `later` event comes back strictly after its `earlier` one, whichever happened first.
- `add` fails for the wrong totals of kinds, for whatever `pack` would, and for a link between two stored rows, of which it names the first. It only refuses another batch if no choice of times keeps the rule above, in the finer of the archive's and the batch's units. Then it names a link between a stored row and a new one.
- `remove` fails just for the wrong totals or a row that doesn't exist. `remove_before` fails just for the wrong totals, and reports exactly the rows whose stored times are before the cutoff.
- After adding or joining, the archive's unit (seconds, milliseconds or microseconds) is the finer of the two. A removal leaves it alone.
- A changed archive's bytes open with the same unit and times. Its counts are those of its decoded times, and for whole minutes those of the originals that remain.
- These calls always end, and never panic unless a kind would pass 2^56 events.

**Damage**
- No bytes can make `open` panic or run forever, and it never accepts more than `max_events` events.
- Counting and decoding what it accepted never panic, except for a histogram whose width isn't above zero.

**Where the proofs stop**
- They take your `kinds` on trust, since only their totals can be checked. If they're in the wrong order, `unpack` gives rows the wrong times, `add` links to the wrong events and `remove` deletes the wrong ones, with no error.
- They say nothing about the size of an archive, or how long a call takes. One that always ends may still be slow.
- They assume that memory doesn't run out, so give `max_events` for bytes that you don't trust.
- They're about bytes that are written and read by the same version of this package.

**Checked by the compiler.** `count` allocates nothing, and neither it nor `histogram` can reach the decoder.

**Checked on every call.** `pack` still opens its own bytes, unpacks them and tests each time against its window, and `add` does so for its batch. That check is proved to pass, and is there in case the machine or the compiler is at fault. A removal decodes each block whose runs it has trimmed, and only uses it if it has the right times. Otherwise it fits those times afresh, which is proved to keep them.

**Only tested**
- That saved archives stay readable. tests/format.tests has one of version 2. For version 1, tests/version_1/ has saved ones in each unit, across several blocks and at the ends of time, and codec/block_format.tests has blocks at the format's limits.
- That damage is refused, which rests on a CRC-32. Damage that keeps the checksum right may open as some other archive.
- That opening and counting don't visit every event of a run, and that no histogram is far slower than decoding. test/counting_cost.stet times them against it.
- That a bad argument gets the right error, naming the right link, row or kind.
- That the link in a `Clash` is part of the clash. codec/pushing.tests compares it with every choice of times for small batches.
- That batches with different intervals have true counts by a multiple of them all, in tests/intervals.tests.
- That runs survive a change, and that a small batch is quick. test/changing.stet builds an archive of ten million events an hour at a time.
- That no rhythm stalls. test/stalls.stet times hundreds of drawn ones against random events.
- That a rare missing or stray event costs a few bytes, in tests/upsets.tests.
- That whole seconds and milliseconds stay whole, that patterns are found, and the sizes above. The tests use generated events, and five million of each sort of traffic.
