// What the tests of several subjects share.
import fragments { Buffer, Comparable, Policy, Prefix, Span, Stretch }

pub const nan = 0.0 / 0.0

pub fn span(start: Int, end: Int) -> Span { Span { start, end } }

pub fn stretch(start: Int, end: Int, source: Str) -> Stretch {
  Stretch { span: span(start, end), source }
}

// Holds "abcd" from north and "ef" from south, starting at 1.
pub fn two_sources(policy: Policy) -> Buffer<u8> {
  var buffer = Buffer<u8>.new(policy)
  _ = buffer.add(1, "abcd", "north") catch _ { panic("nothing overlaps") }
  _ = buffer.add(5, "ef", "south") catch _ { panic("nothing overlaps") }
  buffer
}

// What a hand-over gives when all of its items are from north.
pub fn handed(offset: Int, text: Str, lost: Span? = none) -> Prefix<u8> {
  var prefix = Prefix<u8> { offset, items: copy text.bytes, stretches: [], lost }
  if not text.is_empty() {
    prefix.stretches.push(stretch(offset, offset + text.size, "north"))
  }

  prefix
}

// Whether the second item is said to conflict with the first. If it is, the report has to name the
// first, and `:reject` has to reject it. If it isn't, `:reject` has to accept it.
pub fn conflicts<Item: Comparable + Copy + Owned>(held: Item, offered: Item) -> Bool {
  var lenient = Buffer<Item>.new(:first_wins), strict = Buffer<Item>.new(:reject)
  _ = (lenient.add(0, [held], "tape"), strict.add(0, [held], "tape"))
  reported = lenient.add(0, [offered], "disk").conflicts
  if reported.is_empty() {
    expect strict.add(0, [offered], "disk").conflicts.is_empty()
    return false
  }

  expect reported == [stretch(0, 1, "tape")]
  expect strict.add(0, [offered], "disk") fails :conflicts(found) and found == reported
  true
}
