# Notes

## Open questions
- **Does the archive hold anything but times?** The spec only speaks of timestamps, so it doesn't.
  The caller's table keeps each row's kind, message and links, and the archive replaces its column
  of times. The rows of a kind have to stay in the order in which they were packed.
- **What if two linked events have the same time?** Neither followed the other, so they may stay
  tied or move apart, but the link's `later` event never comes back before its `earlier` one.
- **What if a link's `later` event has the earlier time,** as when two servers' clocks disagree? The
  link is accepted, and the order that was recorded is the one that's kept.
- **Should the archive notice reordered rows?** It doesn't, and `unpack` then gives rows the wrong
  times with no error. A checksum of the kinds would catch most reordering, but needs a new version,
  and would stop a caller from regrouping the rows by kind.
- **Should the delay between linked events be kept, at least on average?** The spec only asks for
  their order, so it isn't. Short delays grow to about the tolerance, and most ties come apart.
- **Should logs in tenths or hundredths of a second keep their unit?** They come back in
  milliseconds. Keeping it needs a new version, since version 1 has only three units.
- **Should `open` have a limit by default?** It has none, like Stet's own decoders, so a crafted file
  of a few kilobytes can use up the memory. Any default would refuse some large, honest archive.
- **Should a retry schedule be cheap when messages start at random?** It's only a run while the
  starts are steady to within about the tolerance. Six tries, starting every 2 s on average, take 8
  bits an event within 1 s, and 0.3 within 5 s. Storing the schedule once needs a new version.

## Rules that must always hold
1. No event is lost or made up, and each row gets its own time back.
2. No event moves by more than the tolerance.
3. No event leaves the minute that it happened in.
4. An event that followed a linked event still follows it.
5. A count from the archive is exactly what I'd get by decoding the events and counting them.
6. A damaged archive is refused. It doesn't crash my program.
7. Every valid log can be packed, and the bytes that I save open with the same times.
8. A count doesn't expand the events of a run, and no histogram is far slower than decoding them.
9. Archives of version 1 stay readable, though the bytes that `pack` writes may change.

## Other rules
- A minute is a minute of Unix time. It includes its first instant and not the next minute's.
- Events that aren't linked may swap places in time.
- A negative tolerance, or a link to a row that doesn't exist, is refused. A link from an event to
  itself, a repeated link and a cycle of links are all accepted.
- A period that ends before it starts has no events.
- A histogram's width has to be above zero. Any other is the caller's bug, and panics.
- `unpack` refuses kinds whose totals don't match the archive's.
