# fragments
Rebuilds one long sequence from fragments that arrive at arbitrary offsets, such as the pieces of a resumed download or a recovered recording. Fragments may repeat, overlap and disagree. The buffer settles overlaps by a policy, reports conflicts, lists the holes, and hands over the complete prefix along with who supplied each stretch of it.

Add it to a program with `stet add PATH/TO/THIS/FOLDER local/fragments`.

```stet
import local/fragments { Buffer }

fn main() {
  var buffer = Buffer<u8>.new(:first_wins, capacity: 1_000_000)
  _ = buffer.declare_length(11)
  _ = buffer.add(6, "world", "cache")
  Console.print("{buffer.holes()}")  // [0..6]

  report = buffer.add(0, "hello W", "mirror")
  for conflict in report.conflicts { Console.print("disagrees with {conflict}") }  // 6..7 from cache

  prefix = buffer.hand_over()
  Console.print(prefix.items.utf8_lossy())  // hello world
  Console.print("{prefix.stretches}")       // [0..6 from mirror, 6..11 from cache]
  Console.print("{buffer.is_finished()}")   // true
}
```

demo/main.stet also handles a rejected fragment and a full buffer, and fetches the holes again. Items can be of any type that can be copied and compared, such as bytes, samples or lines of text.

## Calls
| Call | What it does |
|-|-|
| `Buffer<Item>.new(policy, capacity)` | Makes an empty buffer. The capacity is the most items that it keeps, and can be left out. |
| `add(offset, items, source)` | Stores a fragment, and returns a `Report`. It fails with `:conflicts(stretches)` under `:reject`, and with `:out_of_range` if the offset is negative or the end doesn't fit in an Int. |
| `declare_length(length)` | Sets the total length, cuts off what's held past it, and returns the stretches that it cut. It fails with `:already_declared` if another length was declared, or else with `:before_front` if the length is less than `front`. |
| `hand_over()` | Removes the items from the front up to the first hole, and returns a `Prefix` with their `offset`, `items` and `stretches`. It's empty if nothing is ready. |
| `holes()` | Lists the spans that are missing between `front` and `end`. |
| `stretches()` | Lists the spans that are held, each with its source. |
| `get(position)`, `source_at(position)` | Return a held item or its source, or else none. |
| `front`, `end` | How far the sequence has been handed over, and how far it's known to reach: the declared length, or else the end of the farthest fragment. |
| `length()`, `held_count()`, `is_finished()` | The declared length, the number of items held, and whether the whole length has been handed over. |

A `Span` runs from `start` up to, but not including, `end`, and a `Stretch` is a `span` with a `source`.

| Policy | Where a fragment overlaps held items |
|-|-|
| `:first_wins` | They stay. |
| `:last_wins` | They're replaced. |
| `:reject` | They stay, and if any of them differs, the whole fragment is rejected. |

| Field of `Report` | What it says |
|-|-|
| `conflicts` | Where the fragment differed from held items, and who had supplied those. |
| `dropped` | What there was no room for. That's whatever lay farthest from the front, even if it's part of this fragment, and it's a hole again. |
| `late` | How many of the fragment's items were trimmed because their positions had been handed over. |
| `past_end` | How many were trimmed because they lie past the declared length. |

**The buffer can only compare a fragment with what it still holds.** It forgets what it hands over or drops. To check every source against the others, or to let the last really win, give it no capacity and call `hand_over` once, at the end.

## When items differ
Items that are `==` agree, so 0.0 agrees with -0.0. A NaN agrees with any other NaN, and with no number. That goes for F32 and F64, while F16 and BF16 are compared by their bits. Items that hold NaNs are compared part by part, through records, tuples, variants, lists, arrays, deques, maps and sorted maps, so (NaN, 0.25) agrees with itself and conflicts with (NaN, 0.75).

**If a record with private fields holds a NaN, it conflicts even with its own copy,** since the package can't see its fields. To have them compared, write `pub T is Comparable { may read }` in the record's module, and import `Comparable` from this package. If the record has its own test for `==`, add `skip FIELD` for each field that the test ignores. There's no such remedy for another package's record, or for a stored function with a NaN among its arguments.

Any other type that has `==` is `Comparable` already, unless it has a part whose type is private, and then the compiler says which line to add. Code of yours that's generic in the item asks for `Item: Comparable + Copy + Owned`.

## Cost
Memory goes by the items that are held, and not by their offsets. Each stored piece of up to 4,096 items also takes about 100 to 200 bytes, depending on the order of arrival, and its own copy of the source label. Where `:last_wins` has replaced many small pieces with one, some of their room isn't given back, and as much as 2,000 bytes a piece has been measured. The capacity doesn't count those, so keep labels short if fragments are small. `add` stores a fragment before it drops anything, so during that call the buffer can be over its capacity by that fragment.

**A list of conflicts can be much larger than the fragment.** Each range takes up to 100 bytes and a copy of a label, and there can be one for every other item, as when two readings of 16-bit samples agree in just their high bytes. For 1 MiB of those, the list took 30 MB with a 5-byte label, and 140 MB with a 200-byte one. To keep it small, add such data in short fragments, or make each sample one item.

`add` takes time for its own items, a search, any pieces that it overlaps or drops, and the ranges that it reports. If items of a recursive type hold a NaN deep inside, comparing them takes time for the square of that depth. `holes` and `stretches` visit every held piece. test/large.stet prints timings. On one machine, 1 GB in 1,000-byte fragments took 0.2 s in order, and 1.2 s out of order through a 4 MiB buffer that kept dropping.

## What's proved
These hold for any calls, on buffers of bytes, F32s, F64s, texts and `data` records of two F64s.
- After a fragment is accepted, each position has the item that the policy chose, from the source that supplied it, unless that was dropped.
- `hand_over` returns exactly the held items from the front up to the first hole, with their sources. No other call moves the front, it never moves back, and nothing is held behind it, so no position is handed over twice.
- Conflicts are reported exactly where a fragment differs from a held item. Two floats differ if one is less than the other or just one is a NaN, and two records differ if either field does.
- A fragment is rejected only for the two reasons above, and always for those. A rejected fragment or a refused length changes nothing.
- A length is refused with `:already_declared` exactly when another was declared, and otherwise with `:before_front` exactly when it's less than the front. Each error holds the right number.
- The holes are exactly the positions between the front and the end that have no item. Dropping doesn't move the end, so what's dropped is among them.
- Between calls, the buffer never holds more than its capacity. It drops only enough to get down to that, keeps nothing farther than what it dropped, and reports exactly what it dropped.
- No stored piece has more than 4,096 items.
- No index is out of range, no number overflows, and neither `panic` in pieces.stet can be reached. `add`, `declare_length`, `hand_over`, `holes` and `stretches` always end.

Two more are proved for bytes, in proved.stet. If all fragments come from one original, then in any order, and under any policy and capacity, none is rejected or conflicts, and what's handed over is that original or the start of it. And however full the buffer is, sending the missing item at the front gets something handed over.

Two are proved there for records of two floats, whatever the sources say. Each item that's handed over was sent for that position, by the source that's credited with it. And under `:reject`, with no capacity, no declared length and nothing handed over, if no fragment is rejected then the buffer agrees with every number in every one of them.

## What's only tested
- **Other item types** run the same code, but have no proofs of their own. That includes finding a NaN inside a tuple, a variant, a collection or a record that lends its fields, which tests/items.tests tries.
- **Time and memory.** Only the limit on a piece's size is proved. tests/cost.tests counts steps, to check that a small call stays cheap in a large buffer, that a large one grows in proportion, and that a long label isn't paid for by the item. tests/memory.tests runs buffers under memory limits. The figures above that are given as measurements were taken once, and nothing checks them.
- **The wording of messages,** and a span's `size` and `has`.

tests/model.tests also compares the calls with a plain version that has a slot for each position.

The proofs don't cover running out of memory, and wouldn't refuse a new call of `panic`. The sorted map that holds the pieces also panics at 2^48 of them.
