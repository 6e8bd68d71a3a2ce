# Reviews

## 2027-01-07, of edf6dc1
I used the package from a separate program, through `stet add`, `stet build` and `stet release`. I found three bugs, all with items that aren't plain bytes or numbers. None loses or misplaces an item.

### Bugs, worst first

#### 1. A program whose items are of a recursive type can't be released
```stet
import local/fragments { Buffer }

data Node { name: Text, children: List<Node> }

fn main() {
  var buffer = Buffer<Node>.new(:first_wins)
  _ = buffer.add(0, [Node { name: "a", children: [] }], "tape")
  Console.print("{buffer.hand_over().items.size}")
}
```
- **Right answer:** `stet release` passes. The package is for other programs to import, and README.md allows "any type that can be copied and compared", and gives the cost of recursive ones. The program has no claims or floats of its own.
- **What it did:** it builds, and prints 1. But `stet release` ends with `FAILED: the claim at deps/local.fragments/comparison.stet:19 isn't proved`. It also fails for `type Chain = end | link(F64, Chain)`, which tests/items.tests uses, and then names pieces.stet:176 too. It passes if Node's fields are private, and it passed for 14 types that aren't recursive.

#### 2. Replacing or dropping large items one at a time takes minutes
Use a `Buffer<List<u8>>` under `:last_wins`, whose items are the 64 KiB blocks of a 256 MiB download. Add all 4,096 blocks as one fragment at 0, from "disk". Then add each block again, in order, as a fragment of its own from "mirror".
- **Right answer:** well under a second. The same 4,096 calls take 0.05 s if the disk's blocks were added one by one, which leaves the same items and sources in the buffer. README.md allows time for the pieces that a fragment overlaps, but a user doesn't choose those, and this is 2,000 times as long.
- **What it did:** the answers were right, and the calls took 103 s.
- **Dropping does it too,** under `:first_wins`. With a capacity of 4,096, add the blocks as one fragment at 4,097, and then single blocks at 1 to 4,096. That took 122 s, against 0.05 s if the far blocks came one by one.
- **So do lines of text.** A million lines of about 70 bytes, added whole and then again line by line under `:last_wins`, took 37 s, against 0.7 s.

#### 3. A `data` record with a NaN conflicts with its own copy, if its JSON skips a field
```stet
import json { Json }
import local/fragments { Buffer }

data Sample { left: F64, right: F64 = 0.0 }
Sample is Json { skip right }

fn main() {
  samples = [Sample { left: 0.0 / 0.0, right: 0.25 }]
  var buffer = Buffer<Sample>.new(:reject)
  _ = buffer.add(0, samples, "tape")
  _ = buffer.add(0, samples, "tape") catch e { Console.print("{e}") }
}
```
- **Right answer:** the repeat is accepted with no conflict. SPEC.md reports conflicts "only at positions where the items really differ". Sample has no private fields and no stored function, so it's neither of the two exceptions to rule 3 in NOTES.md. README.md called this proved for `data` records of two F64s.
- **What it did:** it printed `the fragment disagrees with [0..1 from tape]`. A marked repeat is rejected too, and `:first_wins` reports the conflict. `is Bytes { skip right }` does the same. There's no conflict without the `skip`, or with `pub Sample is Comparable { may read }`.

### For the owner to decide
README.md or NOTES.md names each of these. I tried them, and they could hurt a user.
- **Should one wrong flag be able to end a stream early, even under `:reject`?** With "hello world" held, "he" at 0, marked, is accepted and cuts off 2..11. The real last fragment is then rejected, and the buffer hands over "he" and says that it's finished. `cut_off` is the only sign at the time.
- **Should patience be able to pass any distance?** With no length, add four stray bytes at 2^50, and hand over with a patience of 4. All before them is lost, every real fragment is late, and the real marked one is rejected. README.md's remedy is to declare the length first, which a stream that only flags its last fragment can't do.
- **Should `:reject` accept a fragment that disagrees with what's been forgotten?** After "abc" is handed over, "XYZd" at 0 is accepted with just `late: 3`, and its "d" is handed over. Once "cd" at 2 has been dropped, "XY" there is accepted with no conflict.
- **Should a patience above the capacity be refused?** With a capacity of 4 and a patience of 5, a hole at the front blocks the stream for good, and nothing says why.
- **Should there be a cheap way to get the first hole?** demo/main.stet loops on `holes().first()`, and users will copy it. That took 0.1 s for 10,000 holes, and 16 s for 100,000.

Rule 3's two exceptions behave as it says, and the owner has settled them.

### What else I tried, and found right
- 720,000 random calls on i16 items in a built program, against a model of my own. They mixed all three policies, capacities, marked and empty fragments, damaged items, giving up and patience, with fragments of up to 20,000 items, at 0 and up against the largest Int.
- The smallest and largest Ints as offsets, ranges and positions.
- NaNs of both signs and signed zeros, in 22 kinds of item besides those of bug 3 and of rule 3's exceptions. A NaN 10,000 links deep took 1.2 s to compare.
- Ten million one-byte pieces with a lost range before each: 6 s in order, 7 s backward and 31 s shuffled.
- The three programs in README.md, which print what it says.

## 2027-01-07, of 700fc93
The code is the same as in the review above, so I looked where that one didn't: at items with their own test for `==`, at the demos' loops with large input, and at copied and shared buffers. I found two more bugs, both with such items. Neither loses or misplaces an item.

### Bugs, worst first

#### 1. A program can't be released if its items' `==` ignores case by `unicode.lower`
```stet
import unicode
import local/fragments { Buffer }

type Name { text: Text }

Name is Equal {
  fn equals(self, other: Self) -> Bool { unicode.lower(@text) == unicode.lower(other.text) }
}

fn main() {
  var buffer = Buffer<Name>.new(:first_wins)
  _ = buffer.add(0, [Name { text: "a" }], "tape")
  Console.print("{buffer.hand_over().items.size}")
}
```
- **Right answer:** `stet release` passes. README.md allows "any type that can be copied and compared", and Stet's guide recommends `unicode.lower` for text that people write. A program that compares Names without the package releases.
- **What it did:** it builds, and prints 1. But `stet release` ends with `FAILED: the claim at deps/local.fragments/pieces.stet:283 isn't proved`, with or without `--thorough`. `unicode.name_key` fails in the same way, and so does a ring of floats whose test compares `@slots[@head..] + @slots[..@head]`, with no `where` on its head. `lower_ascii()` passes.
- **It isn't bug 1 above,** since the type isn't recursive, and another claim fails. Try both after a fix.

#### 2. If a record holds a NaN, its own `==` is disregarded, even if it lends its fields
```stet
import local/fragments { Buffer, Comparable }

type Reading { unit: Text, value: F64 }

Reading is Equal {
  fn equals(self, other: Self) -> Bool {
    @unit.lower_ascii() == other.unit.lower_ascii() and @value == other.value
  }
}

pub Reading is Comparable { may read }

fn main() {
  for value in [1.0, 0.0 / 0.0] {
    var buffer = Buffer<Reading>.new(:reject)
    _ = buffer.add(0, [Reading { unit: "Hz", value }], "tape")
    _ = buffer.add(0, [Reading { unit: "HZ", value }], "disk") catch e {
      Console.print("{value}: {e}")
    }
  }
}
```
- **Right answer:** it prints nothing. The units are the same by the record's test, and a NaN agrees with a NaN, so the items don't "really differ". The record lends its fields, so it's no exception to rule 3 in NOTES.md. Its test ignores no field, so README.md has nothing for it to skip.
- **What it did:** it printed `NaN: the fragment disagrees with [0..1 from tape]`. With `skip unit`, a NaN in "volts" agrees with a NaN in "amps" instead. A ring of floats that's compared by its contents also conflicts with an equal one whose head is elsewhere, if they hold a NaN.
- **It can miss a real conflict too.** Take a row with a `Map<Text, F64>`, whose test also compares `keys()`, so that the order of its columns counts. Under `:reject`, (b: 1, a: 2) is rejected against (a: 2, b: 1), but (b: 1, a: NaN) is accepted against (a: NaN, b: 1).

### For the owner to decide
README.md or NOTES.md allows each of these. I tried them, and they could hurt a user.
- **Should items that are ready be dropped?** Take demo/recording.stet's capacity of 1,000,000 and its patience, and send 3 MB in order, as two equal fragments with hand-overs after each. Nothing is missing, but 1,000,000 samples end up lost. `dropped` is the only sign at the time, and the demo, which README.md shows, ignores it.
- **Should demo/main.stet ask for no more than fits?** It fetches the whole of the first hole each time, and all but a capacity's worth is dropped. With a capacity of 1 MB, a 100 MB file took 5 GB of fetching. A 400 MB one took 80 GB and 37 s, with no network, and 1 GB hadn't ended after 150 s.
- **Should an item that there's no room for undo giving up?** With a capacity of 2 and a length of 6, add "ab" at 0, give up on everything, and add "d" at 3. That's dropped, so hand-overs stop at 3, and the buffer doesn't finish until it's given up again. Without the "d" it would have finished.
- **Should README.md offer a declared length as the remedy for damaged offsets?** It only helps with those past the end. With a length of 1,000, four stray bytes at 996 and a patience of 4, one hand-over loses 0..996 and finishes the buffer. The real fragments are then late.
- **Should `holes` and `give_up` take time for pieces that have no hole between them?** With 100,000 packets of 1,000 bytes held behind a single hole, calling `holes()` after each took 18 s in all. With one packet in 100 missing and no hand-over, `give_up(0, end - 100_000)` after each took 17 s, against 0.16 s for 10,000 packets.

### What else I tried, and found right
- 60,000 random calls on Text items in a released program, against a model of my own. They had empty and non-ASCII labels, marked fragments and fragments of up to 6,000 items, checked the wording of rejections, and switched between a buffer and its earlier copies.
- Eight tasks that sent one file to a shared buffer, each in its own order, with overlaps and repeated marks.
- NaNs and signed zeros in 15 kinds of item, most from another module, including distinct, refined and generic types, read-only fields and std's vectors. Optionals and `()` as items, and arrays of 1 MiB. A part whose type is private works with the line that the compiler suggests.
- `stet release` of a caller with more than 20 other types of item, including std's sets and maps, and of the package itself. A caller can say `must only panic explicitly`. It can't say `must not panic`, because of the sorted map's panic that README.md names.
- One hand-over of 1 GiB, which took half a second, and 1.3 GB of memory at its peak.

I didn't try the package in a web page.
