// A set of positions, stored as its longest spans. So its time and memory go by the number of
// spans, and not by their sizes.

import sorted { Entry, Iter, SortedMap }
import ./spans { Span, are_apart, covers }

pub type SpanSet {
  // Keyed by end, so that one search finds the span that's at a position, or else the next one.
  by_end: SortedMap<Int, Span>,
}
  claim @by_end.is_valid() and are_sound(@by_end.entries())

pub fn SpanSet.new() -> SpanSet {
  claim every position: Int { not result.has(position) }

  SpanSet { by_end: SortedMap.new() }
}

// Returns the spans, in order.
pub fn SpanSet.list(self) -> List<Span> {
  claim are_apart(result)
  claim every position: Int { covers(result, position) == @has(position) }

  var list = List<Span>()
  for entry in @by_end.iter() { list.push(entry.value) }
  list
}

// Returns the first position from this one on that isn't in the set.
pub fn SpanSet.skip(self, start: Int) -> Int {
  claim result >= start and not @has(result)
  claim every position in start..result { @has(position) }

  if @first_ending_after(start) is some(next) and next.start <= start { next.end } else { start }
}

// Returns the parts of some spans that aren't in the set, in order.
pub fn SpanSet.subtract_from(self, take spans: List<Span>) -> List<Span> {
  proved require are_apart(spans)
  claim are_apart(result)
  claim every position: Int {
    covers(result, position) == (covers(old spans, position) and not @has(position))
  }

  if @by_end.is_empty() { return spans }

  var parts = List<Span>()
  for span in spans {
    var reached = span.start
    while reached < span.end
        and @first_ending_after(reached) is some(next)
        and next.start < span.end {
      if reached < next.start { parts.push(Span { start: reached, end: next.start }) }
      reached = next.end
    }

    if reached < span.end { parts.push(Span { start: reached, end: span.end }) }
  }

  parts
}

// Adds the positions in a span, and joins it to any spans that it touches.
pub fn SpanSet.add(edit self, span: Span) {
  proved require span.start < span.end
  claim every position: Int {
    @has(position) == (span.has(position) or (old self).has(position))
  }

  var joined = span
  while @first_ending_after(joined.start - 1) is some(next) and next.start <= joined.end {
    decreases @by_end.size

    @remove(next)
    joined = Span { start: min(joined.start, next.start), end: max(joined.end, next.end) }
  }

  @insert(joined)
}

// Removes the positions in a span.
pub fn SpanSet.erase(edit self, span: Span) {
  claim every position: Int {
    @has(position) == ((old self).has(position) and not span.has(position))
  }

  var reached = span.start
  while reached < span.end
      and @first_ending_after(reached) is some(next)
      and next.start < span.end {
    @remove(next)
    if next.start < reached { @insert(Span { start: next.start, end: reached }) }
    if next.end > span.end { @insert(Span { start: span.end, end: next.end }) }
    reached = next.end
  }
}

fn SpanSet.first_ending_after(self, position: Int) -> Span? {
  // Most buffers never lose anything, and shouldn't pay for a search.
  if @by_end.is_empty() { return none }

  var later = @by_end.iter().greater_than(position)
  (try later.next()).value
}

fn SpanSet.insert(edit self, span: Span) { _ = @by_end.put(span.end, span) }

fn SpanSet.remove(edit self, span: Span) { _ = @by_end.remove(span.end) }

// The claims above are written in terms of these definitions, which are never compiled.

pub spec fn SpanSet.has(self, position: Int) -> Bool {
  any entry in @by_end.entries() { entry.value.start <= position < entry.key }
}

// Each span has positions and is keyed by its end, and no two touch.
spec fn are_sound(entries: [Entry<Int, Span>]) -> Bool {
  (every entry in entries {
    0 <= entry.value.start < entry.key and entry.key == entry.value.end
  })
    and every j in 0..entries.size {
      every i in 0..j { entries[i].key < entries[j].value.start }
    }
}
