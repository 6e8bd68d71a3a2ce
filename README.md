# fragments
This package rebuilds one long sequence from fragments that arrive in any order, such as the pieces of a resumed download or a recovered recording. Fragments may repeat, overlap and disagree. You add each one to a buffer, with its offset and a label for its source. The buffer tells you what's missing and where sources disagree, and hands over the start of the sequence as it becomes complete.

## Getting started
Add the package to your program with `stet add PATH/TO/THIS/FOLDER local/fragments`.

```stet
import local/fragments { Buffer }

fn main() {
  var buffer = Buffer<u8>.new(:first_wins, capacity: 1_000_000)
  _ = buffer.declare_length(11)
  _ = buffer.add(6, "world", "cache")
  Console.print("{buffer.holes()}")  // [0..6]

  report = buffer.add(0, "hello W", "mirror")
  Console.print("{report.conflicts}")  // [6..7 from cache]

  prefix = buffer.hand_over()
  Console.print(prefix.items.utf8_lossy())  // hello world
  Console.print("{prefix.stretches}")       // [0..6 from mirror, 6..11 from cache]
  Console.print("{buffer.is_finished()}")   // true
}
```

A range such as `0..6` is a `Span`, which excludes its end, and a `Stretch` is a span with its source. The buffer's `front` is how far it has handed over. Its `end` is the declared length, or else the end of the farthest fragment. demo/main.stet is a longer example, and `stet doc local/fragments` describes every call.

### Adding fragments
The policy decides what happens where a fragment overlaps items that the buffer holds.
- `:first_wins` keeps the held items.
- `:last_wins` replaces them.
- `:reject` keeps them, and if any of them differs, `add` fails with `:conflicts`.

`add` also fails with `:out_of_range` if the offset is negative or the fragment's end doesn't fit in an Int. Otherwise it returns a report. That lists the `conflicts`, with the sources of the held items, and what was `dropped` for lack of room. It also counts the items that were ignored for being `late`, which is before the front, or `past_end`, which is past the declared length.

**The buffer can only compare a fragment with what it still holds,** and it forgets what it hands over or drops. To check every source against the others, or to let the last really win, give it no capacity and call `hand_over` once, at the end.

### Choosing a capacity
The capacity is the most items that the buffer keeps, and you can leave it out. When space runs short, the items farthest from the front are dropped, and are a hole again. Items that are ready count too, until you hand them over.

**A fragment that's larger than the capacity is partly dropped, even if it arrives in order.** demo/recording.stet would write that part as silence. Check `dropped`, and either raise the capacity, or add such a fragment in shorter runs with a hand-over after each.

### Fetching what's missing
`holes()` lists what's missing between the front and the end. `stretches()`, `held_count()`, `get(position)` and `source_at(position)` show what's held.

**Ask your source for no more than fits.** Asking for the whole of a hole, as demo/main.stet does, fetches most of it again and again if it's larger than the capacity. Ask for a capacity's worth of it at most, and hand over before you ask for more.

**Calling `holes` after every fragment is slow when many pieces are held,** since it visits them all, as `stretches` does. Call it once for each round of requests, and work through its list.

### Saying where the sequence ends
You can call `declare_length` at any time. It cuts off any items that are held past the length, and returns their stretches. It fails with `:already_declared` if there's another length, or else with `:before_front` if it's less than the front. The buffer is finished once the whole length has been handed over.

If your stream flags its last fragment instead, call `add_flagged(offset, items, source, is_last)` for each fragment. A marked fragment's end becomes the length, and the report's `cut_off` lists what was held past it. The call fails if the fragment is out of range, or else if its length can't be declared, or else if `:reject` finds a conflict.

**A length never changes, so the first marked fragment that's accepted decides it.** If a flag or an offset can be damaged, check the fragment before you add it.

### Giving up on a hole
A hole blocks all that follows it, until you fill it or let it be lost. There are two ways to lose one, and neither discards a held item.
- `give_up(start, end)` loses the holes in a range, and returns them. It never fails.
- `hand_over(patience)` stops waiting once at least that many items are held, and loses everything before the first of them. A patience that's above the capacity never runs out.

A hand-over passes one `lost` range at most, and then gives the items that follow, starting at its `offset`. So **repeat it until it gives neither a lost range nor items.** What stands in for lost items is up to you. demo/recording.stet writes silence, in blocks, since a lost range can be far larger than memory. `lost_ranges()` lists the losses that are still ahead, and `lost_passed` counts the positions that were passed.

**One damaged offset can lose all that's before it,** if your patience runs out or you give up to the end. Declaring the length first only guards against offsets that lie past it. Against the others, check each fragment before you add it.

## Items other than bytes
Items can be of any type that can be copied and compared, such as samples or lines of text. If a part of that type is private, the compiler may ask you to add a line for `Comparable`, which you import from this package. Generic code of yours asks for `Item: Comparable + Copy + Owned`.

Items that are `==` agree, so 0.0 agrees with -0.0. A NaN agrees with any other NaN and with no number, except that F16 and BF16 are compared by their bits. Items that hold NaNs are compared part by part, through records, tuples, variants, lists, arrays, deques and maps, whether sorted or not. That has three limits, which only apply where there's a NaN.
- **A record whose fields can't be seen conflicts even with its own copy.** That's one with private fields, or one that skips a field for another trait, as in `Sample is Json { skip right }`. To lend its fields, write `pub Sample is Comparable { may read }` in its module. There's no remedy for another package's record.
- **A stored function with a NaN among its arguments conflicts with its own copy too,** and there's no remedy.
- **A record's own test for `==` isn't used.** If the record lends its fields, those are compared instead, which can report a false conflict or miss a real one. If the test only ignores some fields, add `skip FIELD` to that line for each. Otherwise give `parts_agree`, which is asked when neither item is equal to itself. Write it like the test, but with this package's `agree` for each part that may hold a NaN.

This is the line for a `Reading` whose test ignores the case of its unit. tests/own_equality.tests has the whole type.

```stet
pub Reading is Comparable {
  fn parts_agree(self, other: Self) -> Bool {
    @unit.lower_ascii() == other.unit.lower_ascii() and agree(@value, other.value)
  }
}
```

## Time and memory
Memory goes by the items that are held, and not by their offsets. The capacity doesn't count any of the following.
- Items are stored in pieces of up to 4,096. Each piece takes up to 200 bytes and a copy of its label, so keep labels short if fragments are small.
- A lost range takes up to 100 bytes, whatever its size.
- Where many pieces were replaced, or many lost ranges were joined or filled, some of their room may not be given back. That has reached 2,000 bytes for a piece that replaced many.
- `add` stores the whole of a fragment before it drops anything.
- A list of conflicts can be much larger than the fragment. Each range takes up to 100 bytes and a copy of a label, and there can be one for every other item, as when 16-bit samples agree in just their high bytes. Add such data in short fragments, or make each sample one item.

A call takes time for its own items, a search, and the pieces and ranges that it touches or reports. `holes` and `lost_ranges` visit every lost range. `give_up` visits all the pieces in its range, so avoid giving it the same long range again and again. Under `:reject`, a marked fragment is compared twice. A NaN deep inside a recursive item takes time for the square of its depth.

Replacing or dropping some of a piece's items moves the rest. If they're built only from numbers, they're left in pieces of one item or up to 32 KiB, so that later calls move less. The package can't tell the size of any other item, such as a text or a record whose fields it can't see, and leaves up to 17 pieces in place of one. For a small record of numbers, lending its fields avoids that. Changing large items one at a time takes at most a few times as long if they first came as one fragment as if they came one by one.

## What's proved
These rules are proved for any calls on buffers of bytes, F32s, F64s, texts and one sample record of two F64s. **They aren't proved for a record of your own.**
- After a fragment is accepted, each position has the item that the policy chose, from the source that supplied it, unless that was dropped or cut off.
- Conflicts are reported exactly where a fragment differs from a held item.
- A fragment or a length is refused for exactly the reasons above, in that order, and then changes nothing.
- Between calls, the buffer never holds more than its capacity. It drops only what it has to, farthest first, and reports exactly that.
- An accepted marked fragment's end is the length, an unmarked fragment never sets one, and no call changes one. Exactly the items that were held past it are cut off and reported.
- Each position is handed over once and in order, as lost or with its held item and source. A hand-over passes exactly the lost positions at the front, or all before the first held item if its patience has run out. It counts those in `lost_passed`, and gives every item up to the next position that has none.
- Each position between the front and the end is exactly one of held, lost or in a hole, and `stretches`, `lost_ranges` and `holes` list exactly those.
- Only `give_up` adds to the lost ranges. It adds and returns exactly the holes in its range, and changes nothing else. A position stops being lost exactly when an accepted fragment covers it, a length cuts it off or the front passes it.
- No piece has more than 4,096 items. No index is out of range, no number overflows, and neither `panic` in pieces.stet can be reached. Each call that changes a buffer or returns a list ends.

proved.stet also proves rules about several calls. These are for bytes:
- If every fragment and length is true to one original, and you never give up or pass a patience, then nothing is rejected, conflicts or is cut off, and you're handed the original or the start of it. If you do lose positions, writing a blank for each one leaves every item in its place.
- However full the buffer is, sending the missing item at the front gets something handed over.
- Giving up and handing over never discard a held item. Once you've given up on everything, handing over reaches the end.

These are for the sample record:
- Each item that's handed over was sent for that position, by the source that's credited with it.
- A hand-over with no patience only passes positions that you gave up.
- Once a marked fragment is accepted, each position that had an item still has one, or is listed as cut off or as dropped. The front never passes that fragment's end.
- If a `:reject` buffer accepts every fragment, it agrees with all of them. That's with no capacity, no length and nothing handed over.

The proofs don't cover running out of memory, and wouldn't refuse a new call of `panic`. The maps that hold the pieces and the lost ranges also panic at 2^48 entries.

## What's only tested
- Other types of item run the same code, but are only tested, and so is finding a NaN inside them. Nothing checks that your `parts_agree` matches your test for `==`.
- Your type of item shouldn't stop your program's release. That's tested for about twenty hard types, as importers/README.md explains. Read that page before you change a claim.
- Time and memory are tested, mostly with bytes, in tests/cost.tests, tests/memory.tests and the scripts in test/. Nothing checks how much room isn't given back.
- The wording of messages is only tested, and so are a span's `size` and `has`.

tests/model.tests also compares the calls with a plain version that has a slot for each position.
