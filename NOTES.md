# Notes

## Open questions
None.

## Rules that must always hold
1. Each item that I'm handed is the one that my policy chose for that position, and is credited to the source that supplied it.
2. I'm handed each position once and in order, either as an item or as lost, and that's never revised.
3. A conflict is reported exactly where my fragment really differs from an item that the buffer holds. The only exceptions are the three that README.md gives for items that hold a NaN: a record whose fields can't be seen, a record with its own test for `==`, and a stored function.
4. A rejected fragment changes nothing.
5. Each position between the front and the end is exactly one of held, lost or in a hole. So the holes are exactly what's still missing and isn't lost, including whatever was dropped.
6. Between calls, the buffer never keeps more than its capacity. It drops only what it has to, and the farthest from the front first.
7. A position is lost only if I gave it up, or my patience ran out, while it had no item. Neither ever discards a held item.
8. Once a marked fragment is accepted, the length is its end, and never changes. I'm told of exactly the held items that this length cut off.
9. If my program releases without the buffer, the type of item that I put in one doesn't stop it from releasing.

## Other rules
- Under `:last_wins`, the new source is credited with its whole fragment, even where it agrees with what was there. Under the other policies, the first source keeps the credit.
- A conflict is reported even if the same call then drops that position.
- The declared length wins over items past it, whichever came first and under any policy. They aren't a conflict.
- A capacity is at least 1, and so is a patience.
- An empty fragment that isn't marked changes nothing, and says nothing about where the sequence ends.
- Declaring the same length again does nothing.
- Lists of spans and stretches are in ascending order, and neighbors are joined unless their sources differ.
- A rejection's message names the first three conflicts and counts the rest. The rejection itself holds them all.
- Giving up ignores any part of its range that's before the front or past the end, even if the end later moves. An empty or backward range does nothing.
- A hand-over's offset is where its items start, even if there are none.
- Until the front has passed it, a lost position takes an item as a hole does, with no conflict. If that item is dropped, even by the same call, the position is a hole again.
- Declaring the length discards the lost positions past it, and doesn't list them.
- Lost positions that were passed count toward the front, so an item for one is late, and a buffer can finish with losses.
- A marked fragment's end is its offset plus its number of items as sent, even if it has none, or they're late or dropped. It may come at any time, and more than once.
- A marked fragment's length cuts items off before the capacity is applied. So the room that they took is free for it, and they're never listed as dropped.
- A refused length's error holds the length that was declared, or else the front.
