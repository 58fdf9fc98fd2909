# Reviews

## 2027-01-09, at 087646f
One bug, which is of speed. I saw no wrong time, count or refusal.

### Bug: packing two steady senders can take minutes
**Input.** One sender makes an attempt every 5 s, and another makes three at once every 20.1 s. There are no links, and the tolerance is 100 ms.

```stet
nine = Moment.from_seconds(1_799_398_800)
size = 10_000_000
var ms = List<Int>()
for i in 0..size { ms.push(500 + i * 5000) }
for i in 0..size * 5000 / 20_100 { for _ in 0..3 { ms.push(2500 + i * 20_100) } }
ms.sort()
events = ms.first_items(size).map(m => Event { kind: :attempt, time: nine + 1ms * m })
archive = mailtimes.pack(events, [], 100ms)
```

**The right answer** is an archive in a second or so. Steady runs and bursts are the traffic that SPEC.md describes, and README.md gives 0.3 to 0.9 s for ten million events. These same events take 0.8 s with a tolerance of zero, and 0.4 s within 1 s.

**What it did.** `pack` took 156 s, on four cores and built by `stet build`. The times that came back were within the tolerance. For a quicker try, 65,536 events, about two days of this log, take 6.2 s, against 17 ms exactly. Half as many take 1.3 s, and a quarter 0.3 s. `add` takes 5.8 s for the 65,536.

**Giving an interval can set it off too.** Take a log in whole seconds, with an attempt at `nine + 3s` and every 30 s after, and five at `nine` and every 121 s after, in order of time. Within 2 s, ten million take 27 s with an interval of 10 s, and 0.5 s with none. The first 65,536 take 2.6 s and 9 ms.

**How common it is.** It needs very regular senders. With up to 3 ms of jitter the first log's 65,536 events took 18 ms, and with up to 20 ms they took 0.4 s. Of 3,840 whole-second logs of that size with two such senders, 13 took over a second, and the median was 9 ms.

### For the owner to decide
I tried each of these. They aren't bugs by the spec or the ticket, but could hurt a user.
- **Kinds in the wrong order make `remove` delete the wrong event, with no error.** Pack an attempt and then a delay, and call `remove([:delay, :attempt], [0])`. The delay goes. NOTES.md accepts that reordered rows get the wrong times, but this loss lasts after the table is put right.
- **One batch that's added without its interval spoils the chart, with no error.** Of a million busy events within 1 s, I packed half with 10 s and added half with none. 226 of 470 ten-second counts were wrong, and the archive can't say which batch lacked it.
- **An interval makes more ties with stored rows impossible.** In whole seconds, an answer at 09:00:09 to an attempt that's stored at 09:00:09 is refused with an interval of 10 s, even within 30 s. It's accepted with none.
- **A short interval slows a huge `add`,** as README.md says. Ten million busy events took 14 s with 250 ms, where `pack` took 0.3 s.
- **A caller that matches on both of `PackError`'s old cases no longer compiles** until it has an arm for the new one, though it gives no interval.

### What else I tried
- README.md's examples, from another project by `stet add`. They print what it says.
- 60,000 random histories of adds, joins, cutoffs and reopenings, against a separate model. They mixed all three units, ties, cycles of links, intervals from 1 µs to the longest, and times before 1970 and near both ends of time. Every time, unit and histogram agreed. So did all 121,438 refusals, and each named a link that was part of the clash.
- Rule 12 of NOTES.md, on six sorts of traffic with intervals of 1 s, 7 s, 10 s and none. Adding and joining never took more than the parts, and the oldest half always freed over a third.
- The speed of `pack` and `remove` on 6,000 logs of one to three senders, with jitter and gaps, and of `pack` on 24,000 more with two. That found the bug.
- Every cut and every flipped bit of a small archive, and its bytes twice over. All were refused.

## 2027-01-09, a second look, at 25f646d
Three bugs, of size and speed. I saw no wrong time, count or refusal. The bug above is still open. In each input, `nine` is as above and there are no links.

### Bug 1: a rare missing event makes steady bursts take hundreds of times the bytes
**Input.** Every 30 s, a sender makes five attempts a second apart. One attempt in 10,000 is missing.

```stet
var events = List<Event>()
for i in 0..1_000_000 {
  time = nine + 1ms + 30s * (i / 5) + 1s * (i % 5)
  if i % 10_000 != 5000 { events.push(Event { kind: :attempt, time }) }
}

archive = mailtimes.pack(events, [], 1s)
```

**The right answer** is under a kilobyte. SPEC.md says that repeating patterns are fitted and exceptions are coded separately, and README.md that a missing event is an exception to its run. These same events take 654 bytes with a tolerance of zero, and that archive is within 1 s too.

**What it did.** The archive took 211,949 bytes, 324 times as many. README.md warns that a larger tolerance isn't always smaller, but it happens with none too. Without the `1ms` the log is in whole seconds, and takes 65,749 bytes exactly and 189,902 within 1 s. Packing that log with nothing missing, and then removing the hundred rows, gives 594.

**How common it is.** Jitter doesn't prevent it. These are bytes for a million attempts with up to 100 ms of jitter, within 1 s, with a random one in 10,000 missing:

| Traffic | Packed without them | Packed whole, and then removed |
|-|-:|-:|
| 3 at once, every 5 s | 112,023 | 604 |
| 5 at once, every minute | 163,117 | 618 |
| 50 at once, every minute | 24,226 | 659 |
| 60 messages, each retried every minute | 40,770 | 883 |

Bursts of two were fine, and so was the benchmark's `stuck`, `greylisted` and `campaign` traffic.

### Bug 2: removing a few rows from steady bursts takes 15 or more times as long as packing
**Input.** One sender makes three attempts at once every 5 s.

```stet
events = List.filled_by(10_000_000, i => Event { kind: :attempt, time: nine + 5s * (i / 3) })
archive = mailtimes.pack(events, [], 1s)
left = archive.remove(events.map(event => event.kind), List.filled_by(200, i => i * 50_000 + 25_000))
```

**The right answer** takes about half a second. README.md says that removing rows from every block takes about as long as `pack`, which took 0.3 to 0.5 s here.

**What it did.** `remove` took 7.5 s, on four cores and built by `stet build`. Packing the log without those 200 rows took 16 s. With up to 100 ms of jitter they took about 8 s and 9 s. For a quicker try, removing row 20,000 from 65,536 such events takes 0.65 s, and removing row 0 takes 9 ms. Bursts of four to eight are slow too, though less so.

### Bug 3: removing the oldest half of a retried queue frees nothing
**Input.** 250 messages are retried every 15 minutes for three days, in order of time.

```stet
var events = List<Event>()
for i in 0..72_000 {
  time = nine + 15m * (i / 250) + 1ms * (i % 250 * 3600 + (i % 250).pow(3) % 3511)
  events.push(Event { kind: :attempt, time })
  events.push(Event { kind: :delay, time: time + 50ms })
}

removal = mailtimes.pack(events, [], 0s).remove_before(events.map(event => event.kind), nine + 36h)
```

**The right answer** frees a third, by rule 12 of NOTES.md, since the log is steady, in order of time and over a few hundred bytes. Even the accepted limit for a cutoff through retries is a quarter.

**What it did.** 72,000 of the 144,000 rows went, and the archive grew from 1,721 bytes to 1,725. Little is at stake, so the owner may prefer to narrow the rule. With rows by message it can grow more. For 600,000 messages that start 5 ms apart, with five tries 15 minutes apart and within 1 s, cutting off the oldest half took it from 1,279 bytes to 5,578.

### For the owner to decide
- **`add` ignores a batch's links if they're numbered from 0, as for `pack`, with no error.** They name stored rows, and a link between two of those is ignored. I added 100,000 busy events that way, and 14,741 of their 54,445 links came back tied or reversed, for good.
- **`join` can't keep a link across a cut inside a minute,** and gives no error. Of 200 attempts that were packed apart from their answers 150 ms later, within 1 s, 176 came back tied or reversed. README.md does say to cut between minutes.
- **A retry pattern isn't found across batches.** 60,000 events of the `stuck` traffic take 79 bytes packed at once, 12,230 added by the hour and 44,413 added by the minute. README.md's table is only for logs that are packed at once.
- **Scattered removals can make an archive far larger.** Removing a random tenth of a million busy events took it from 4,438 bytes to 63,249.
- **A large tolerance slows a huge linked `add`, even with no interval.** Five million events took up to 7 s within 30 s, against 0.8 s within 1 s and 0.4 s for `pack`. README.md only warns of short intervals.

### What else I tried
- The size and speed of `pack`, `remove` and `remove_before` on 12,000 logs of bursts, queues and retries, with jitter and gaps, by time, by message and newest first. That led to all three bugs.
- 2,000 archives written by the last commit of version 1, in all three units and before 1970. Each opened with the same times, and kept them through an add, a join and a removal.
- 2,000 logs packed, added, trimmed and joined with no interval, here and at the commit before the ticket. The bytes and the 160 refusals were the same.
- Rolling archives of five sorts of traffic, with up to 18,000 adds and 20 cutoffs and reopenings. No stored time moved, and the sizes leveled off.
- 32 tasks changing one archive at once. Their sizes and counts were those of one task alone.
