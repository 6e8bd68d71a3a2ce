# Notes

## Open questions
None.

## Rules that must always hold
1. Each item that I'm handed is the one that my policy chose for that position, and is credited to the source that supplied it.
2. I'm handed each position once and in order, either as an item or as lost, and that's never revised.
3. A conflict is reported exactly where my fragment really differs from an item that the buffer holds. There are three limits, each only where there's a NaN.
   - A record that has private fields, or skips a field for another trait such as Json, conflicts even with its own copy, unless its module lends the fields or gives `parts_agree`.
   - A record that has its own test for `==` and just lends its fields is compared by those, and not by its test. That can report a false conflict or miss a real one. If its module gives `parts_agree`, that decides.
   - A stored function with a NaN among its arguments conflicts even with its own copy.
4. A rejected fragment changes nothing.
5. The holes are exactly what's still missing and isn't lost, including whatever was dropped.
6. Between calls, the buffer never keeps more than its capacity. It drops only what it has to, and the farthest from the front first.
7. A position is lost only if I gave it up, or my patience ran out, while it had no item. Neither ever discards a held item.
8. Each position between the front and the end is exactly one of held, lost or in a hole.
9. Once a marked fragment is accepted, the length is its end, and never changes.
10. I'm told of exactly the held items that its length cut off.
11. If my program releases without the buffer, the type of item that I put in one doesn't stop it from releasing.

## Other rules
- Under `:last_wins`, the new source is credited with its whole fragment, even where it agrees with what was there. Under the other policies, the first source keeps the credit.
- A conflict is reported even if the same call then drops that position.
- The declared length wins over items past it, whichever came first and under any policy. They aren't a conflict.
- Items that are ready, but haven't been handed over, count against the capacity, and can be dropped like any others. Lost positions take none of it.
- A capacity is at least 1, and so is a patience.
- An empty fragment that isn't marked changes nothing, and says nothing about where the sequence ends.
- Declaring the same length again does nothing.
- Lists of spans and stretches are in ascending order, and neighbors are joined unless their sources differ.
- A rejection's message names the first three conflicts and counts the rest. The rejection itself holds them all.
- Giving up a range makes the holes in it lost, and answers with those. It ignores any part before the front or past the end, even if the end later moves, and it never fails.
- A hand-over first passes the lost positions at the front, as one range, and then gives the items that follow. Its offset is where those start, even if there are none.
- If the front has no item, and at least as many items are held as a hand-over's patience, it passes everything up to the first held item as one lost range.
- Until the front has passed it, a lost position takes an item as a hole does, and stops being lost. If that item is dropped, even by the same call, the position is a hole again.
- Declaring the length discards the lost positions past it, and doesn't list them.
- Lost positions that were passed count toward the front, so an item for one is late, and a buffer can finish with losses.
- The flag has its own call, `add_flagged`, so that a program that marks nothing has no more reasons for a rejection to handle.
- A fragment that's marked as the last declares its end as the length. That's its offset plus its number of items as sent, even if it has none, or they're late or dropped. It may come at any time, and more than once.
- A marked fragment is rejected first for being out of range, then for a length that I couldn't have declared, with the error that declaring gives, and then for conflicts.
- A marked fragment's length cuts items off before the capacity is applied. So the room that they took is free for it, and they're never listed as dropped.
