# Notes

## Open questions
- **Should a record with private fields conflict with its own copy if it holds a NaN?** Today it does, unless it lends its fields, and another package's record can't be made to. That breaks rule 3 and SPEC.md's "really differ", and under `:reject` an honest repeat is refused each time that it's sent. The buffer can't tell a copy from a real difference there. It could let such items agree, which would miss real conflicts, or refuse to compile for any record that doesn't lend its fields, even one with no floats.
- **Should a late fragment be compared with what was handed over?** Today it isn't, under any policy, because the buffer no longer has those items. The late part is trimmed, and the report says how much.
- **What should happen to items past the declared length?** Today the length wins, whichever came first and under any policy, since a recovered block often ends in padding. The items are cut off and reported, and aren't a conflict.
- **Should the buffer remember sources and conflicts for ever?** Today it doesn't, so that its memory doesn't grow with the sequence. Sources are handed over with their items, and a conflict is reported by the call that found it.
- **Do 0.0 and -0.0, or two NaNs with different bits, really differ?** Today they don't, since F32s and F64s are compared by value. So a fragment that differs only in those bits isn't a conflict.
- **Should a list of conflicts have a limit, or share its labels?** Today it lists every range, each with its own copy of a label, so it can be over a hundred times the size of the fragment, whatever the capacity. A limit would bend rule 3, and sharing would change the type of `Stretch.source`.
- **Should the capacity hold during `add` too?** Today it holds between calls, so a huge fragment is copied whole before most of it is dropped. Trimming it first would give the same answers in less memory, but the report of what's dropped would have to be built, and proved, from two parts.

## Rules that must always hold
1. Each item that I'm handed is the one that my policy chose for that position, and is credited to the source that supplied it.
2. I'm handed each position once, in order and with no gap, and nothing that I've been handed is revised.
3. A conflict is reported exactly where my fragment really differs from an item that the buffer holds.
4. A rejected fragment changes nothing.
5. The holes are exactly what's still missing, including whatever was dropped.
6. Between calls, the buffer never keeps more than its capacity. It drops only what it has to, and the farthest from the front first.

## Other rules
- Under `:last_wins`, the new source is credited with its whole fragment, even where it agrees with what was there. Under the other policies, the first source keeps the credit.
- A conflict is reported even if the same call then drops that position.
- Items that are ready, but haven't been handed over, count against the capacity, and can be dropped like any others.
- A capacity is at least 1.
- An empty fragment changes nothing, and says nothing about where the sequence ends.
- Declaring the same length again does nothing.
- Lists of spans and stretches are in ascending order, and neighbors are joined unless their sources differ.
- A rejection's message names the first three conflicts and counts the rest. The rejection itself holds them all.
