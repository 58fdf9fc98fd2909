# Reviews

## 2027-01-09, at 087646f
One bug, which is of speed. I saw no wrong time, count or refusal.

### Bug: packing two steady senders can take minutes
**Input.** One sender makes an attempt every 5 s, and another makes three at once every 20.1 s. There are no links, and the tolerance is 100 ms.

```stet
nine = Moment.from_seconds(1_799_398_800)
size = 10_000_000
var ms = List<Int>()
for i in 0..size { ms.push(500 + i * 5000) }
for i in 0..size * 5000 / 20_100 { for _ in 0..3 { ms.push(2500 + i * 20_100) } }
ms.sort()
events = ms.first_items(size).map(m => Event { kind: :attempt, time: nine + 1ms * m })
archive = mailtimes.pack(events, [], 100ms)
```

**The right answer** is an archive in a second or so. Steady runs and bursts are the traffic that SPEC.md describes, and README.md gives 0.3 to 0.9 s for ten million events. These same events take 0.8 s with a tolerance of zero, and 0.4 s within 1 s.

**What it did.** `pack` took 156 s, on four cores and built by `stet build`. The times that came back were within the tolerance. For a quicker try, 65,536 events, about two days of this log, take 6.2 s, against 17 ms exactly. Half as many take 1.3 s, and a quarter 0.3 s. `add` takes 5.8 s for the 65,536.

**Giving an interval can set it off too.** Take a log in whole seconds, with an attempt at `nine + 3s` and every 30 s after, and five at `nine` and every 121 s after, in order of time. Within 2 s, ten million take 27 s with an interval of 10 s, and 0.5 s with none. The first 65,536 take 2.6 s and 9 ms.

**How common it is.** It needs very regular senders. With up to 3 ms of jitter the first log's 65,536 events took 18 ms, and with up to 20 ms they took 0.4 s. Of 3,840 whole-second logs of that size with two such senders, 13 took over a second, and the median was 9 ms.

### For the owner to decide
I tried each of these. They aren't bugs by the spec or the ticket, but could hurt a user.
- **Kinds in the wrong order make `remove` delete the wrong event, with no error.** Pack an attempt and then a delay, and call `remove([:delay, :attempt], [0])`. The delay goes. NOTES.md accepts that reordered rows get the wrong times, but this loss lasts after the table is put right.
- **One batch that's added without its interval spoils the chart, with no error.** Of a million busy events within 1 s, I packed half with 10 s and added half with none. 226 of 470 ten-second counts were wrong, and the archive can't say which batch lacked it.
- **An interval makes more ties with stored rows impossible.** In whole seconds, an answer at 09:00:09 to an attempt that's stored at 09:00:09 is refused with an interval of 10 s, even within 30 s. It's accepted with none.
- **A short interval slows a huge `add`,** as README.md says. Ten million busy events took 14 s with 250 ms, where `pack` took 0.3 s.
- **A caller that matches on both of `PackError`'s old cases no longer compiles** until it has an arm for the new one, though it gives no interval.

### What else I tried
- README.md's examples, from another project by `stet add`. They print what it says.
- 60,000 random histories of adds, joins, cutoffs and reopenings, against a separate model. They mixed all three units, ties, cycles of links, intervals from 1 µs to the longest, and times before 1970 and near both ends of time. Every time, unit and histogram agreed. So did all 121,438 refusals, and each named a link that was part of the clash.
- Rule 12 of NOTES.md, on six sorts of traffic with intervals of 1 s, 7 s, 10 s and none. Adding and joining never took more than the parts, and the oldest half always freed over a third.
- The speed of `pack` and `remove` on 6,000 logs of one to three senders, with jitter and gaps, and of `pack` on 24,000 more with two. That found the bug.
- Every cut and every flipped bit of a small archive, and its bytes twice over. All were refused.
