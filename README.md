# fragments
Rebuilds one long sequence from fragments that arrive at arbitrary offsets, such as the pieces of a resumed download or a recovered recording. Fragments may repeat, overlap and disagree. The buffer settles overlaps by a policy, reports conflicts, lists the holes, and hands over the complete prefix along with who supplied each stretch of it. You can give up on a hole that will never be filled, and be told exactly what was lost.

Add it to a program with `stet add PATH/TO/THIS/FOLDER local/fragments`.

```stet
import local/fragments { Buffer }

fn main() {
  var buffer = Buffer<u8>.new(:first_wins, capacity: 1_000_000)
  _ = buffer.declare_length(11)
  _ = buffer.add(6, "world", "cache")
  Console.print("{buffer.holes()}")  // [0..6]

  report = buffer.add(0, "hello W", "mirror")
  for conflict in report.conflicts { Console.print("disagrees with {conflict}") }  // 6..7 from cache

  prefix = buffer.hand_over()
  Console.print(prefix.items.utf8_lossy())  // hello world
  Console.print("{prefix.stretches}")       // [0..6 from mirror, 6..11 from cache]
  Console.print("{buffer.is_finished()}")   // true
}
```

demo/main.stet also handles a rejected fragment and a full buffer, and fetches the holes again. Items can be of any type that can be copied and compared, such as bytes, samples or lines of text.

## Calls
| Call | What it does |
|-|-|
| `Buffer<Item>.new(policy, capacity)` | Makes an empty buffer. The capacity is the most items that it keeps, and can be left out. |
| `add(offset, items, source)` | Stores a fragment, and returns a `Report`. It fails with `:conflicts(stretches)` under `:reject`, and with `:out_of_range` if the offset is negative or the end doesn't fit in an Int. |
| `add_flagged(offset, items, source, is_last)` | Does what `add` does, and if `is_last` is true, declares the fragment's end as the length too. It fails as `add` or `declare_length` would. |
| `declare_length(length)` | Sets the total length, cuts off what's held past it, and returns the stretches that it cut. It discards lost positions past it too, without listing them. It fails with `:already_declared` if another length was declared, or else with `:before_front` if the length is less than `front`. |
| `give_up(start, end)` | Makes the holes in a range lost, and returns the spans that this call made lost. It ignores any part before `front` or past `end`, does nothing for an empty or backward range, and never fails. |
| `hand_over(patience)` | Passes any lost positions at the front, and then removes the items that follow, up to the next position that has none. It returns a `Prefix` with the `lost` span, or none, and the items' `offset`, `items` and `stretches`. The offset is where they start, even if there are none. The patience can be left out. |
| `holes()` | Lists the spans between `front` and `end` that are missing, and aren't lost. |
| `lost_ranges()` | Lists the lost spans that the front hasn't passed. |
| `lost_passed` | How many lost positions the front has passed in all. |
| `stretches()` | Lists the spans that are held, each with its source. |
| `get(position)`, `source_at(position)` | Return a held item or its source, or else none. |
| `front`, `end` | How far the sequence has been handed over, as items or as lost, and how far it's known to reach: the declared length, or else the end of the farthest fragment. |
| `length()`, `held_count()`, `is_finished()` | The declared length, the number of items held, and whether the whole length has been handed over, with or without losses. |

A `Span` runs from `start` up to, but not including, `end`, and a `Stretch` is a `span` with a `source`.

| Policy | Where a fragment overlaps held items |
|-|-|
| `:first_wins` | They stay. |
| `:last_wins` | They're replaced. |
| `:reject` | They stay, and if any of them differs, the whole fragment is rejected. |

| Field of `Report` | What it says |
|-|-|
| `conflicts` | Where the fragment differed from held items, and who had supplied those. |
| `dropped` | What there was no room for. That's whatever lay farthest from the front, even if it's part of this fragment, and it's a hole again. |
| `late` | How many of the fragment's items were trimmed because their positions had been handed over, as items or as lost. |
| `past_end` | How many were trimmed because they lie past the declared length. |
| `cut_off` | If the fragment was marked as the last, the held items that lay past its end, and who had supplied those. They aren't also in `dropped`. |

**The buffer can only compare a fragment with what it still holds.** It forgets what it hands over or drops. To check every source against the others, or to let the last really win, give it no capacity and call `hand_over` once, at the end.

## Marking the last fragment
If your stream doesn't announce its length, but flags its last fragment, pass each fragment's flag to `add_flagged`.

```stet
import local/fragments { Buffer }

fn main() {
  var buffer = Buffer<u8>.new(:first_wins)
  _ = buffer.add_flagged(9, "?", "stray", is_last: false)

  report = buffer.add_flagged(3, "de", "radio", is_last: true)
  Console.print("{report.cut_off}")  // [9..10 from stray]
  Console.print("{buffer.holes()}")  // [0..3]

  _ = buffer.add_flagged(0, "abc", "radio", is_last: false)
  Console.print(buffer.hand_over().items.utf8_lossy())  // abcde
  Console.print("{buffer.is_finished()}")               // true
}
```

A marked fragment's end becomes the length, just as if you'd declared it. That's its offset plus its number of items, even if it's empty, or they're late, or there's no room for them. It needn't be the last to arrive, and it may come more than once. Its items are treated like any others, and can have the room of those that it cuts off.

It fails for the first of these reasons that applies, and then changes nothing.
1. `Rejection.out_of_range`, as for `add`.
2. `LengthError.already_declared` or `LengthError.before_front`, as for `declare_length`.
3. `Rejection.conflicts`, under `:reject`.

**A length never changes, so the first marked fragment that's accepted decides it.** If a flag or an offset can be damaged, check the fragment before you add it.

## Giving up
Each position between `front` and `end` is held, lost or in a hole. A hole blocks all that follows it, and a lost range doesn't. There are two ways to lose a position, and neither discards a held item.
- **`give_up`** loses the holes in a range that you choose.
- **A patience** is a number of items, at least 1. If the front has no item, and at least that many are held, `hand_over` passes everything up to the first held item as one lost range. Otherwise it changes nothing, so a patience that's above the capacity never runs out.

A hand-over passes one lost range at most, so **repeat it until it gives neither a lost range nor items.** It invents no items, so what stands in for them is up to you. This is demo/recording.stet:

```stet
import local/fragments { Buffer, Patience }

// The samples are unsigned bytes, so silence is 128.
const silence: [u8; 4096] = [128; 4096]

fn write_what_is_ready(edit buffer: Buffer<u8>, patience: Patience?) {
  loop {
    prefix = buffer.hand_over(patience)
    if prefix.lost is none and prefix.items.is_empty() { return }

    // A lost range can be far larger than memory, so its silence is written in blocks.
    var left = prefix.lost?.size() else 0
    while left > 0 {
      size = min(left, silence.size)
      Stdout.write(silence[..size])
      left -= size
    }

    Stdout.write(prefix.items)
  }
}

fn main() {
  var buffer = Buffer<u8>.new(:first_wins, capacity: 1_000_000)
  _ = buffer.declare_length(10)

  // While it's live, stop waiting for a packet once 4 later samples have come.
  for (offset, packet) in [(0, "ab"), (4, "ef"), (6, "gh")] {
    _ = buffer.add(offset, packet, "radio")
    write_what_is_ready(edit buffer, patience: 4)
  }

  // Nothing more will come, so give up on the rest.
  _ = buffer.give_up(0, buffer.end)
  write_what_is_ready(edit buffer, patience: none)
  Log.line("{buffer.lost_passed} of {buffer.front} samples were lost")  // 4 of 10
}
```

Real data still counts. Until the front has passed it, a lost position takes an item as a hole does, with no conflict, and stops being lost. If that item is dropped, even by the same call, the position is a hole again. Once the front has passed it, an item for it is late.

If offsets can be damaged, declare the length first. Otherwise one stray fragment at a huge offset moves `end` there, and you may be handed a lost range that reaches all the way to it.

## When items differ
Items that are `==` agree, so 0.0 agrees with -0.0. A NaN agrees with any other NaN, and with no number. That goes for F32 and F64, while F16 and BF16 are compared by their bits. Items that hold NaNs are compared part by part, through records, tuples, variants, lists, arrays, deques, maps and sorted maps, so (NaN, 0.25) agrees with itself and conflicts with (NaN, 0.75).

**If a record with private fields holds a NaN, it conflicts even with its own copy,** since the package can't see its fields. **A record that skips a field for another trait counts as one with private fields,** even if they're all public, as with `Sample is Json { skip right }`. To have the fields compared, write `pub T is Comparable { may read }` in the record's module, and import `Comparable` from this package. There's no such remedy for another package's record, or for a stored function with a NaN among its arguments.

**If a record with its own test for `==` holds a NaN, that test isn't used,** since it fails even for a copy. Lending the fields has those compared instead, which can report a false conflict or miss a real one. If the test only ignores some fields, add `skip FIELD` to the line for each. Otherwise give `parts_agree` in the line. Write it as you wrote the test, but with `agree` in place of `==` for each part that may hold a NaN. It's only asked if neither item is equal to itself.

```stet
import local/fragments { Buffer, Comparable, agree }

type Reading { unit: Text, value: F64 }

Reading is Equal {
  fn equals(self, other: Self) -> Bool {
    @unit.lower_ascii() == other.unit.lower_ascii() and @value == other.value
  }
}

pub Reading is Comparable {
  fn parts_agree(self, other: Self) -> Bool {
    @unit.lower_ascii() == other.unit.lower_ascii() and agree(@value, other.value)
  }
}

fn main() {
  nan = 0.0 / 0.0
  var buffer = Buffer<Reading>.new(:first_wins)
  for unit in ["Hz", "HZ", "volts"] {
    report = buffer.add(0, [Reading { unit, value: nan }], "tape")
    Console.print("{report.conflicts}")  // [], then [], then [0..1 from tape]
  }
}
```

Any other type that has `==` is `Comparable` already, unless it has a part whose type is private, and then the compiler says which line to add. Code of yours that's generic in the item asks for `Item: Comparable + Copy + Owned`.

## Cost
Memory goes by the items that are held, and not by their offsets. Each stored piece of up to 4,096 items also takes about 100 to 200 bytes, depending on the order of arrival, and its own copy of the source label. Where `:last_wins` has replaced many small pieces with one, some of their room isn't given back, and as much as 2,000 bytes a piece has been measured. The capacity doesn't count those, so keep labels short if fragments are small. `add` stores a fragment before it drops anything, so during that call the buffer can be over its capacity by that fragment.

**A list of conflicts can be much larger than the fragment.** Each range takes up to 100 bytes and a copy of a label, and there can be one for every other item, as when two readings of 16-bit samples agree in just their high bytes. For 1 MiB of those, the list took 30 MB with a 5-byte label, and 140 MB with a 200-byte one. To keep it small, add such data in short fragments, or make each sample one item.

`add` takes time for its own items, a search, any pieces that it overlaps or drops, and the ranges that it reports. If items of a recursive type hold a NaN deep inside, comparing them takes time for the square of that depth. A marked fragment also takes time for the pieces that it cuts off, and under `:reject` it's compared twice. `holes` and `stretches` visit every held piece. test/large.stet prints timings. On one machine, 1 GB in 1,000-byte fragments took 0.2 s in order, and 1.2 s out of order through a 4 MiB buffer that kept dropping.

Replacing or dropping part of a piece moves the rest of its items, and doesn't copy what they own. Unless they're small, it also cuts them into several pieces, so that later calls move fewer. So changing large items one at a time, in any order, takes a few times as long at most if they first came as one fragment as if they came one by one. test/large_items.stet prints timings. Those pieces have one item or up to 32 KiB each if the items are built only from numbers, so items of up to 8 bytes aren't cut up. The package can't tell the size of any other item, such as a text, a list or a record whose fields it can't see, and leaves up to 17 pieces in place of one. For a small record of numbers, lending its fields avoids that.

A lost range takes the same time and memory whatever its size. That's up to 100 bytes, which the capacity doesn't count. Where many have been joined or filled, some of their room may not be given back. `give_up` takes time for a search, and for the pieces, lost ranges and holes inside its range, even if it has been given that range before. `holes` and `lost_ranges` visit every lost range. The other calls only pay for a search, and for the lost ranges that they fill, pass or discard.

## What's proved
These hold for any calls, on buffers of bytes, F32s, F64s, texts and `Point`, a `data` record of two F64s in proved.stet. **They aren't proved for a record of your own,** even one with the same fields.

**Adding**
- After a fragment is accepted, each position has the item that the policy chose, from the source that supplied it, unless that was dropped or cut off.
- Conflicts are reported exactly where a fragment differs from a held item. Two floats differ if one is less than the other or just one is a NaN, and two Points differ if either field does.
- A fragment is rejected exactly when it's out of range, it's marked and its end can't be declared as the length, or it conflicts under `:reject`. It's given the first of those reasons that applies. A rejected fragment changes nothing.
- Between calls, the buffer never holds more than its capacity. It drops only enough to get down to that, keeps nothing farther than what it dropped, and reports exactly what it dropped.

**The length**
- Once a marked fragment is accepted, the length is its end. No call changes a length, and an unmarked fragment never sets one.
- `cut_off` lists exactly the items that were held past a marked fragment's end, with their sources, and none of them is still held. For an unmarked fragment it's empty.
- A length, whether it's declared or marked, is refused with `:already_declared` exactly when there's another, and otherwise with `:before_front` exactly when it's less than the front. The error holds that other length, or the front. A refused length changes nothing.

**Handing over**
- Each position is handed over once and in order. Only `hand_over` moves the front, it never moves back, and nothing is held or still lost behind it.
- `hand_over` reports as lost exactly the positions from the front up to its offset, none of which had an item, and adds their number to `lost_passed`. It returns exactly the held items from there up to the next position that has none, with their sources.
- If at least as many items are held as its patience, `hand_over` passes everything before the first of them. Otherwise it passes exactly the lost positions at the front.

**Holes and losses**
- Each position between the front and the end is exactly one of held, lost or in a hole. What's dropped is in a hole, even if it had been lost.
- `give_up` makes lost exactly the positions of its range that were in holes, returns those, and changes nothing else. No other call adds to the lost ranges.
- A position stops being lost exactly when an accepted fragment covers it, a length cuts it off or the front passes it.
- `lost_ranges` lists exactly the lost positions, and `holes` those in holes. Those lists and `give_up`'s are ascending, with neighbors joined.

**Running**
- No stored piece has more than 4,096 items.
- No index is out of range, no number overflows, and neither `panic` in pieces.stet can be reached. `add`, `add_flagged`, `declare_length`, `give_up`, `hand_over`, `holes`, `lost_ranges` and `stretches` always end.

proved.stet also proves some rules about several calls, each for just one type of item.

**For bytes from honest sources.** Here all fragments come from one original, and any length that's declared or marked is that original's. The order, the policy and the capacity can be any.
- If nothing is lost, no fragment is rejected, conflicts or cuts anything off, and what's handed over is the original or the start of it.
- Whatever is lost, writing a blank for each lost position leaves every item in its place, and `lost_passed` is the number of blanks.

**For bytes from any source**
- However full the buffer is, sending the missing item at the front gets something handed over.
- An item that's held before a `give_up` and a hand-over, with any patience, is still held or was handed over.
- Once everything has been given up, handing over until nothing comes brings the front to the end.

**For Points from any source**
- Each item that's handed over was sent for that position, by the source that's credited with it.
- A hand-over with no patience only passes positions that were given up.
- Once a marked fragment is accepted, the length stays its end whatever follows, and the front never passes that.
- After a marked fragment is accepted, each position that had an item is exactly one of still held, listed as cut off or listed as dropped.
- If a `:reject` buffer accepts every fragment, it agrees with every number in every one of them. That's with no capacity, no length and nothing handed over.

## What's only tested
- **Other item types** run the same code, but have no proofs of their own. That includes finding a NaN inside a tuple, a variant, a collection or a record that lends its fields, which tests/items.tests tries. tests/own_equality.tests tries records that give `parts_agree`. Nothing checks that yours matches your test for `==`.
- **That the type of item never stops your release.** Your release proves the package's guards again for your type, with the claims that they need. It only proves those about conflicts if your own claims rely on them. The scripts in test/ release the programs in importers/, whose items are recursive or ignore case, and slow/release_any_item.sh tries many more types.
- **Time and memory,** mostly with bytes as items. tests/cost.tests counts steps, to check that a small call stays cheap in a large buffer, even among many lost ranges, that a large one grows in proportion, that a lost range's size costs nothing, that a long label isn't paid for by the item, and that how large items first came matters little. tests/memory.tests runs buffers of small items under memory limits. The figures above that are given as measurements were taken once, and nothing checks them.
- **The wording of messages,** and a span's `size` and `has`.

tests/model.tests also compares the calls with a plain version that has a slot for each position.

The proofs don't cover running out of memory, and wouldn't refuse a new call of `panic`. The sorted maps that hold the pieces and the lost ranges also panic at 2^48 entries.
