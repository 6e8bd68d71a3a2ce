// What the tests of several subjects share.
import fragments { Buffer, Policy, Prefix, Span, Stretch }

pub fn span(start: Int, end: Int) -> Span { Span { start, end } }

pub fn stretch(start: Int, end: Int, source: Str) -> Stretch {
  Stretch { span: span(start, end), source }
}

// Holds "abcd" from north and "ef" from south, starting at 1.
pub fn two_sources(policy: Policy) -> Buffer<u8> {
  var buffer = Buffer<u8>.new(policy)
  _ = buffer.add(1, "abcd", "north") catch _ { panic("nothing overlaps") }
  _ = buffer.add(5, "ef", "south") catch _ { panic("nothing overlaps") }
  buffer
}

// What a hand-over gives when all of its items are from north.
pub fn handed(offset: Int, text: Str, lost: Span? = none) -> Prefix<u8> {
  var prefix = Prefix<u8> { offset, items: copy text.bytes, stretches: [], lost }
  if not text.is_empty() {
    prefix.stretches.push(stretch(offset, offset + text.size, "north"))
  }

  prefix
}
