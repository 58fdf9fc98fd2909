# Notes

There are no open questions.

## Rules that must always hold
1. No event is lost or made up, and each row gets its own time back. Once that time is stored it
   never changes, whatever is added, joined or removed, and no other row gets it.
2. No event moves by more than the tolerance that it was packed or added with.
3. No event leaves its minute, or the reporting interval that it was packed or added with, and a
   count is exactly what I'd get by decoding the events and counting them. So after any change, a
   count over whole minutes is that of the originals that remain. So is one over whole intervals,
   if every event had the same interval.
4. An event that followed a linked event still follows it. If one of the two was already stored, the
   link is taken at its word: its `later` event comes back strictly after its `earlier` one.
5. No link of an accepted batch is ignored. A batch is only refused for its links if one is between
   two stored rows, or if no choice of times in the archive's unit keeps every link, tolerance,
   minute and interval. Then nothing is added, and the refusal names a link that's to blame.
6. Every valid log can be packed, with any interval above zero.
7. The bytes that I save open with the same times, however the archive was made. Archives of
   versions 1 and 2 stay readable and can be changed, though the bytes that `pack` writes may change.
8. A damaged archive is refused. It doesn't crash my program.
9. A count doesn't expand the events of a run, and no histogram is far slower than decoding them.
10. Runs survive. For a steady log in one unit and in order of time, whose archive is more than a few
    hundred bytes, adding or joining takes at most a tenth more than the parts packed separately,
    and removing the oldest half frees at least a third. README.md gives the exceptions, which are
    repeating patterns, runs of retries and batches that stored events hem in.
11. Adding a small batch to a large open archive is far quicker than packing it all.
12. No rhythm of events makes packing, adding or removing take far longer than other traffic of the
    same size.
13. A rare missing or stray event in a steady pattern costs a few bytes, however large its bursts,
    in cycles of up to 256 events. Rare means fewer than about one in 500. The exception is where
    events are closer together than the tolerance, or jitter carries some across the ends of minutes.

## Other rules
- A minute is a minute of Unix time. It includes its first instant and not the next minute's.
- Events that aren't linked may swap places in time.
- A link whose `later` event has the earlier time is accepted, and the recorded order is kept.
- A link from an event to itself, a repeated link and a cycle of links are all accepted, unless
  rule 5 refuses them.
- An empty log counts as whole seconds.
- If any of a batch's links needs the archive's finer unit, the whole batch uses it.
- A stray event that's finer than the rest of its log changes the log's unit, and that can cost more
  than rule 13's few bytes.
- A row that's listed twice for removal goes once. The wrong totals of kinds are reported before a
  row that doesn't exist, and of those rows the first that's listed is named.
- A period that ends before it starts has no events.
