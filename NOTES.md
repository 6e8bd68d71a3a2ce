# Notes

## Open questions
- **Should rule 3 name a second exception?** You called the record with private fields its one exception. But an item that is, or holds, a stored function with a NaN among its arguments also conflicts with its own copy, for the same reason: the buffer can't see inside it. That's as it was, and README.md says so.
- **May `Prefix` have a new field?** Programs that never give up are to work unchanged, and a hand-over is to report what it passed. Today it does that in `Prefix.lost`, whose default is none. So code that reads, builds or compares a `Prefix` works as before. But a pattern that lists every field, with no `..`, won't compile until it's given one, and a printed `Prefix` shows the field. A caller's own proof that relies on where a hand-over starts may also have to say that nothing is lost, as one in proved.stet did.

## Rules that must always hold
1. Each item that I'm handed is the one that my policy chose for that position, and is credited to the source that supplied it.
2. I'm handed each position once and in order, either as an item or as lost, and that's never revised.
3. A conflict is reported exactly where my fragment really differs from an item that the buffer holds. The one exception is a record with private fields that holds a NaN, which conflicts even with its own copy unless its module lends the fields.
4. A rejected fragment changes nothing.
5. The holes are exactly what's still missing and isn't lost, including whatever was dropped.
6. Between calls, the buffer never keeps more than its capacity. It drops only what it has to, and the farthest from the front first.
7. A position is lost only if I gave it up, or my patience ran out, while it had no item. Neither ever discards a held item.
8. Each position between the front and the end is exactly one of held, lost or in a hole.

## Other rules
- Under `:last_wins`, the new source is credited with its whole fragment, even where it agrees with what was there. Under the other policies, the first source keeps the credit.
- A conflict is reported even if the same call then drops that position.
- The declared length wins over items past it, whichever came first and under any policy. They aren't a conflict.
- Items that are ready, but haven't been handed over, count against the capacity, and can be dropped like any others. Lost positions take none of it.
- A capacity is at least 1, and so is a patience.
- An empty fragment changes nothing, and says nothing about where the sequence ends.
- Declaring the same length again does nothing.
- Lists of spans and stretches are in ascending order, and neighbors are joined unless their sources differ.
- A rejection's message names the first three conflicts and counts the rest. The rejection itself holds them all.
- Giving up a range makes the holes in it lost, and answers with those. It ignores any part before the front or past the end, even if the end later moves, and it never fails.
- A hand-over first passes the lost positions at the front, as one range, and then gives the items that follow. Its offset is where those start, even if there are none.
- If the front has no item, and at least as many items are held as a hand-over's patience, it passes everything up to the first held item as one lost range.
- Until the front has passed it, a lost position takes an item as a hole does, and stops being lost. If that item is dropped, even by the same call, the position is a hole again.
- Declaring the length discards the lost positions past it, and doesn't list them.
- Lost positions that were passed count toward the front, so an item for one is late, and a buffer can finish with losses.
