# Notes

## Open questions
- **Should a late fragment be compared with what was handed over?** Today it isn't, under any policy, because the buffer no longer has those items. The late part is trimmed, and the report says how much.
- **What should happen to items past the declared length?** Today the length wins, whichever came first and under any policy, since a recovered block often ends in padding. The items are cut off and reported, and aren't a conflict.
- **Should the buffer remember sources and conflicts for ever?** Today it doesn't, so that its memory doesn't grow with the sequence. Sources are handed over with their items, and a conflict is reported by the call that found it.
- **Do 0.0 and -0.0, or two NaNs with different bits, really differ?** Today they don't, since floats are compared by value. So a fragment that differs only in those bits isn't a conflict.
- **Should a record with private fields conflict with its own copy if it holds a NaN?** Today it does, unless it lends its fields. That's an exception to rule 3, but the buffer can't tell a copy from a real difference there, and a false alarm does less harm than a miss.

## Rules that must always hold
1. Each item that I'm handed is the one that my policy chose for that position, and is credited to the source that supplied it.
2. I'm handed each position once, in order and with no gap, and nothing that I've been handed is revised.
3. A conflict is reported exactly where my fragment really differs from an item that the buffer holds.
4. A rejected fragment changes nothing.
5. The holes are exactly what's still missing, including whatever was dropped.
6. The buffer never keeps more than its capacity. It drops only what it has to, and the farthest from the front first.

## Other rules
- Under `:last_wins`, the new source is credited with its whole fragment, even where it agrees with what was there. Under the other policies, the first source keeps the credit.
- A conflict is reported even if the same call then drops that position.
- Items that are ready, but haven't been handed over, count against the capacity, and can be dropped like any others.
- A capacity is at least 1.
- An empty fragment changes nothing, and says nothing about where the sequence ends.
- Declaring the same length again does nothing.
- Lists of spans and stretches are in ascending order, and neighbors are joined unless their sources differ.
- A rejection's message names the first three conflicts and counts the rest. The rejection itself holds them all.
