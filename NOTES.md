# Notes

## Open questions
- Is rule 18 met closely enough? Where events are closer together than the tolerance, or jitter
  carries some across the ends of minutes, an exception can hide among the others. Of thousands of
  drawn patterns, 99% took under 15 bytes for each. The worst took about 35 each, or 160 for a lone
  one in a block's first cycles.

## Rules that must always hold
1. No event is lost or made up, and each row gets its own time back.
2. No event moves by more than the tolerance that it was packed or added with.
3. No event leaves the minute that it happened in.
4. An event that followed a linked event still follows it. If one of the two was already stored, the
   link is taken at its word: its `later` event comes back strictly after its `earlier` one.
5. A count from the archive is exactly what I'd get by decoding the events and counting them. For
   whole minutes, it's that of the originals that remain.
6. A damaged archive is refused. It doesn't crash my program.
7. Every valid log can be packed, and the bytes that I save open with the same times, however the
   archive was made.
8. A count doesn't expand the events of a run, and no histogram is far slower than decoding them.
9. Archives of version 1 stay readable and can be changed, though the bytes that `pack` writes may
   change.
10. Once an event is stored, its time never changes again, whatever is added, joined or removed, and
    no other row gets it.
11. A batch is only refused for its links if one is between two stored rows (rule 16), or if no
    choice of times keeps every link, tolerance, minute and reporting interval in the archive's
    unit. That refusal names a link to a stored row that's part of the clash.
12. Runs survive. For ordinary traffic in one unit, adding or joining takes at most a tenth more
    than the parts packed separately, and removing the oldest half frees at least a third. But a
    repeating pattern is stored once, so cutting off some of its rounds may free nothing, or add
    bytes.
13. Adding a small batch to a large open archive is far quicker than packing it all.
14. No event leaves the reporting interval that it happened in, if it was packed or added with one.
    So if they all had the same one, a count over whole intervals is that of the originals that
    remain, after any join or removal too.
15. An interval above zero never makes packing refuse a log.
16. If a batch is accepted, none of the links that I gave with it was ignored. So a link between two
    stored rows is refused, and nothing is added.
17. No rhythm of events makes packing, adding or removing take far longer than other traffic of the
    same size.
18. A rare missing or stray event in a steady pattern costs a few bytes, however large its bursts,
    in cycles of up to 256 events. Rare means fewer than about one in 500.

## Other rules
- A minute is a minute of Unix time. It includes its first instant and not the next minute's.
- Reporting intervals lie end to end from the start of Unix time, forwards and backwards, and each
  includes its first instant and not the next one's. Rule 3 holds too, whatever their length.
- An interval belongs to one call, and isn't stored. Giving none is the same as giving a minute.
- An interval of zero or less is refused, even with no events. A negative tolerance is reported
  before it, and a link to a row that doesn't exist after it.
- Events that aren't linked may swap places in time.
- Two linked events with the same time may stay tied or move apart, but the link's `later` event
  never comes back before its `earlier` one.
- A link whose `later` event has the earlier time is accepted, and the recorded order is kept.
- A negative tolerance, or a link to a row that doesn't exist, is refused. A link from an event to
  itself, a repeated link and a cycle of links are all accepted, unless `add` refuses them (rule 11).
- An archive's unit is the finest of all the logs that went into it, and removing rows doesn't
  change it. An empty log counts as whole seconds.
- A batch that's coarser than its archive keeps its own unit where its links allow. Otherwise the
  whole batch uses the archive's.
- A stray event that's finer than the rest of its log changes the log's unit, and that can cost more
  than rule 18's few bytes.
- A row that's listed twice for removal goes once, and one that doesn't exist is refused.
- A cutoff goes by stored times, and keeps an event that's exactly at it.
- A period that ends before it starts has no events.
- A histogram's width has to be above zero. Any other is the caller's bug, and panics.
- Every call that takes the stored rows' kinds refuses totals that don't match the archive's.

These are limits that the owner has accepted:
- The archive holds only times. The caller's table keeps each row's kind, message and links.
- It doesn't notice reordered rows, and then gives them the wrong times with no error. `remove`
  then deletes the wrong events, for good.
- One batch that's added without the usual interval spoils counts by that interval, with no error.
- An interval can leave a new event no room after a stored one, so that its batch is refused.
- `join` can't keep a link across a cut inside a minute, and gives no error.
- A pattern isn't found across batches, so a queue that's added by the minute takes far more bytes.
- Scattered removals can make an archive far larger.
- A short interval or a large tolerance slows an `add` of millions of linked events.
- It keeps the order of linked events, and not the delay between them. Short delays grow to about
  the tolerance, and most ties come apart.
- Logs in tenths or hundredths of a second come back in milliseconds.
- Ordinary traffic, in rule 12, is a steady log in order of time, whose archive is more than a few
  hundred bytes. A cutoff through most messages' own runs of retries can free only a quarter, or
  nothing if they make one pattern. A batch whose every event closely follows a stored one can take
  twice what it would with no links.
- `open` has no limit by default, so a crafted file of a few kilobytes can use up the memory.
- A retry schedule is only a run while its messages start steadily, to within about the tolerance.
  Six tries, starting every 2 s on average, take 8 bits an event within 1 s, and 0.3 within 5 s.
