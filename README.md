# mailtimes
Stores the times of mail attempts, delays and acceptances as steady runs, bursts and repeating retry patterns, by moving each one slightly. Busy traffic takes a small fraction of a bit for each event, and counts over time come straight from the runs.

- No event is lost. Each stays within your tolerance, and inside its original minute.
- An event that followed a linked event still follows it.
- Counts from the archive are exactly the counts of the decoded events.

## Using it
Add the package with `stet add PATH/TO/THIS/FOLDER mail/mailtimes`.

```stet
import mail/mailtimes { Archive, Event, Link }

fn main() {
  nine = Moment.from_seconds(1_799_398_800)
  events = [
    Event { kind: :attempt, time: nine + 120ms },
    Event { kind: :delay, time: nine + 310ms },
    Event { kind: :attempt, time: nine + 5m },
    Event { kind: :acceptance, time: nine + 5m + 95ms },
  ]

  // A link names two events by their rows, which are their positions in the list.
  links = [Link { earlier: 0, later: 1 }, Link { earlier: 1, later: 2 }, Link { earlier: 2, later: 3 }]
  saved = copy mailtimes.pack(events, links, tolerance: 1s).bytes()

  archive = Archive.open(saved)
  Console.print("{archive.count(:attempt, nine, nine + 1h)}")  // 2
  Console.print("{archive.histogram(:attempt, nine, 2m, 3)}")  // [1, 0, 1]
  Console.print("{archive.unpack(events.map(event => event.kind))}")  // A time for each row
}
```

| Call | What it does |
|-|-|
| `pack(events, links, tolerance)` | Returns an Archive. With a tolerance of `0s`, nothing moves. |
| `archive.bytes()` | Returns the bytes to save. |
| `Archive.open(bytes, max_events)` | Reads them, or fails if they're damaged. One byte can stand for 65,536 events, and crafted ones can take over 500 bytes of memory each, so give `max_events` for bytes that you don't trust. |
| `archive.count(kind, from, until)` | Counts one kind's events in a period, which includes `from` and not `until`. |
| `archive.histogram(kind, from, width, buckets)` | Counts them in each of several periods. |
| `archive.size(kind)` | Counts all of them. |
| `archive.times(kind)` | Decodes one kind's times, in the order of their rows. |
| `archive.unpack(kinds)` | Decodes every row's time, given every row's kind. |

demo/main.stet is a longer example.

- **The archive replaces your table's column of times, and nothing else.** Keep each row's kind and links yourself, and keep the rows in order. If they're reordered, `unpack` gives them each other's times, and can't tell.
- **Any order of rows works,** but runs are found among neighboring rows of one kind. So list them by time or by message.
- **Counts for whole minutes are those of the original events.** Counts for other periods are those of the moved ones.
- **Don't measure short delays from the decoded times.** Two linked events that are close together have more room to move apart than together, so on average the gap between them grows. With a tolerance of 1 s, a mean of 160 ms came back as about a second.
- **If all the times are whole seconds or whole milliseconds, so are the decoded ones.** No other unit is kept. A log in hundredths of a second comes back in milliseconds, and rounding those can tie two linked events.
- **A larger tolerance usually gives a smaller archive, but not always,** since the fitter is greedy.
- **Pack from the originals.** Packing decoded times again can move them by the tolerance again.

## Size and speed
These are for ten million made-up events in whole milliseconds, each answer linked to its attempt, on four cores. The times are with a tolerance of 1 s.

| Traffic | Bits an event, within 1 s | within 100 ms | exact | `pack` | `open` |
|-|-:|-:|-:|-:|-:|
| Paced at 200 messages a second | 0.011 | 0.069 | 3.7 | 0.4 s | 1 ms |
| 100 random messages a second | 0.026 | 0.22 | 5.0 | 0.4 s | 2 ms |
| 2 random messages a second | 1.6 | 3.8 | 10.6 | 0.7 s | 110 ms |
| A random message a minute | 7.6 | 10.5 | 17.5 | 0.9 s | 250 ms |
| One every 5 s, with strays and gaps | 0.38 | 1.9 | 12.3 | 0.4 s | 15 ms |
| 12 messages retried every 15 minutes | 0.004 | 4.3 | 16.6 | 0.3 s | 1 ms |
| 3 tries each, in rows by message | 0.002 | 3.1 | 16.7 | 0.4 s | 1 ms |
| 4 to 96 tries each, in rows by message | 0.75 | 2.6 | 19.5 | 0.4 s | 20 ms |

`unpack` takes about 40 ms. A count takes about a microsecond when the rows are in order of time. It looks at every run that spans either end of its period, so when each message is a run of its own, it can take about a millisecond. For many periods, call `histogram`, which looks at each run once for each bucket that has any of its events. If that's only an event or so for each bucket, it takes 0.1 to 0.2 s, and decoding is faster.

`pack` holds all of its events in memory, so pack a large log a day or a week at a time. Cut it between two minutes, and links that cross the cut keep their order without being listed. To measure it on your machine:

    stet build bench/main.stet -o tmp/bench && tmp/bench 10000000 1000

## How it works
Each kind is a stream, in blocks of 65,536 events. The modules are in codec/.

1. **windows** gives each event the times that it may move to. Linked events whose windows overlap each keep their own side of the point halfway between them.
2. **fitting** covers a block with runs. **drafting** and **corridor** find how far evenly spaced times can pass through the windows, and **periods** looks for patterns of up to 256 events. A late, stray or missing event is an exception to its run, and events with no rhythm are left loose.
3. **settling** picks the roundest numbers that fit, which **numbers** and **range_coder** write in the fewest bits.
4. **tally** counts a run with a division for each event in its cycle, and corrects that for the exceptions. **buckets** shares a run among the periods of a histogram.

The format is described at the top of container.stet and block_format.stet. Lemmas are in proofs/ and codec/proofs/, and `stet doc FILE --code` prints a module without its proofs.

## What's proved
**Packing**
- `pack` fails for a negative tolerance or a link to a row that doesn't exist, and packs every other log. It never panics, and always ends.
- `unpack` then gives every row a time that's within the tolerance and in its original minute, and linked events are in their original order. Two that were tied may move apart, but only in their link's direction.
- The saved bytes open as the very archive that `pack` returned, under any `max_events` that has room for the events.

**Counting**
- For any archive that opens, `count` and each bucket of `histogram` are exactly the number of decoded times in that period, and `size` is the number of them all.
- A `count` from the start of one minute to the start of another is that of the original events.
- `unpack` gives the rows of each kind that kind's decoded times, in order. It fails just when the kinds' totals don't match the archive's.

**Damage**
- No bytes can make `open` panic or run forever, and it never accepts more than `max_events` events.
- Counting and decoding what it accepted never panic, except for a histogram whose width isn't above zero.

**Where the proofs stop.** They assume that memory and time don't run out, so give `max_events` for bytes that you don't trust. They're about one version of the writer and the reader together, and say nothing about the size of an archive. Nothing is proved about the fitter's floats, and nothing needs to be, since a poor step can only cost bits.

**Checked by the compiler.** `count` allocates nothing, and neither it nor `histogram` can reach the decoder.

**Checked on every call.** `pack` still opens its own bytes, unpacks them and tests each time against its window. That check is proved to pass, and is there in case the machine or the compiler is at fault.

**Only tested**
- That archives of version 1 stay readable. tests/version_1/ has saved ones in each unit, across several blocks and at the ends of time, and codec/block_format.tests has blocks at the format's limits.
- That damage is refused, which rests on a CRC-32. Damage that keeps the checksum right may open as some other archive.
- That opening and counting don't visit every event of a run, and that no histogram is far slower than decoding. test/counting_cost.stet times them against it.
- That whole seconds and milliseconds stay whole, that patterns are found, and the sizes above. The tests use generated events, and five million of each sort of traffic.
