// A set of positions, stored as its longest spans. So its time and memory go by the number of
// spans, and not by their sizes.

import sorted { Entry, SortedMap }
import ./spans { Span, are_apart, covers }

pub type SpanSet {
  // Keyed by end, so that one search finds the span that's at a position, or else the next one.
  by_end: SortedMap<Int, Span>,
}
  claim @by_end.is_valid() and are_sound(@by_end.entries())

pub fn SpanSet.new() -> SpanSet {
  claim every position: Int { not result.has(position) }

  SpanSet { by_end: SortedMap.new() }
}

// Returns the spans, in order.
pub fn SpanSet.list(self) -> List<Span> {
  claim are_apart(result)
  claim every position: Int { covers(result, position) == @has(position) }

  var list = List<Span>()
  spec entries = @by_end.entries()
  for entry in @by_end.iter() {
    invariant list.size <= entries.size and identical(_rest.entries(), entries[list.size..])

    list.push(entry.value)
  }

  list
}

// Returns the first position from this one on that isn't in the set.
pub fn SpanSet.skip(self, start: Int) -> Int {
  claim result >= start and not @has(result)
  claim every position in start..result { @has(position) }

  if @first_ending_after(start) is some(next) and next.start <= start { next.end } else { start }
}

// Returns the parts of some spans that aren't in the set, in order.
pub fn SpanSet.subtract_from(self, take spans: List<Span>) -> List<Span> {
  proved require are_apart(spans)
  claim are_apart(result)
  claim every position: Int {
    covers(result, position) == (covers(old spans, position) and not @has(position))
  }

  if @by_end.is_empty() { return spans }

  var parts = List<Span>()
  for span in spans { @add_gaps(span, edit parts) }

  parts
}

// Adds the parts of a span that aren't in the set to a list.
fn SpanSet.add_gaps(self, span: Span, edit gaps: List<Span>) {
  proved require are_apart(gaps) and every gap in gaps { gap.end < span.start }
  claim are_apart(gaps) and every gap in gaps { gap.end <= span.end }
  claim every position: Int {
    covers(gaps, position)
      == (covers(old gaps, position) or (span.has(position) and not @has(position)))
  }

  var reached = span.start
  while reached < span.end
      and @first_ending_after(reached) is some(next)
      and next.start < span.end {
    invariant reached >= span.start and are_apart(gaps)
    invariant every gap in gaps { gap.end < reached and gap.end <= span.end }

    decreases span.end - reached

    if reached < next.start { gaps.push(Span { start: reached, end: next.start }) }
    reached = next.end
  }

  if reached < span.end { gaps.push(Span { start: reached, end: span.end }) }
}

// Adds the positions in a span, and joins it to any spans that it touches.
pub fn SpanSet.add(edit self, span: Span) {
  proved require span.start < span.end
  claim every position: Int {
    @has(position) == (span.has(position) or (old self).has(position))
  }

  var joined = span
  while @first_ending_after(joined.start - 1) is some(next) and next.start <= joined.end {
    invariant every position: Int {
      (joined.has(position) or @has(position)) == (span.has(position) or (old self).has(position))
    }

    decreases @by_end.size

    @remove(next)
    joined = Span { start: min(joined.start, next.start), end: max(joined.end, next.end) }
  }

  @insert(joined)
}

// Removes the positions in a span.
pub fn SpanSet.erase(edit self, span: Span) {
  claim every position: Int {
    @has(position) == ((old self).has(position) and not span.has(position))
  }

  var reached = span.start
  while reached < span.end
      and @first_ending_after(reached) is some(next)
      and next.start < span.end {
    invariant reached >= span.start
    invariant every position: Int {
      @has(position)
        == ((old self).has(position) and not (span.has(position) and position < reached))
    }

    decreases span.end - reached

    @remove(next)
    if next.start < reached { @insert(Span { start: next.start, end: reached }) }
    if next.end > span.end { @insert(Span { start: span.end, end: next.end }) }
    reached = next.end
  }
}

fn SpanSet.first_ending_after(self, position: Int) -> Span? {
  claim if result is some(span) {
    position < span.end
      and span.start < span.end
      and @by_end.value_of(span.end) == span
      and not @has(span.start - 1)
      and not @has(span.end)
      and (every other in span.start..span.end { @has(other) })
      and every other in position..span.start { not @has(other) }
  } else {
    every other: Int { other < position or not @has(other) }
  }

  // Most buffers never lose anything, and shouldn't pay for a search.
  if @by_end.is_empty() { return none }

  var later = @by_end.iter().greater_than(position)
  (try later.next()).value
}

fn SpanSet.insert(edit self, span: Span) {
  proved require span.start < span.end
  proved require every position in span.start - 1..=span.end { not @has(position) }
  claim every position: Int {
    @has(position) == (span.has(position) or (old self).has(position))
  }

  spec entries = @by_end.entries()
  prove every entry in entries { entry.key < span.start or span.end < entry.value.start } by {
    prove entry.key < span.start
      or span.end < entry.value.start
      or not @has(max(span.start - 1, entry.value.start))
  }

  _ = @by_end.put(span.end, span)
  prove are_sound(@by_end.entries())
}

fn SpanSet.remove(edit self, span: Span) {
  proved require @by_end.value_of(span.end) == span
  claim @by_end.size == old @by_end.size - 1
  claim every position: Int {
    @has(position) == ((old self).has(position) and not span.has(position))
  }

  _ = @by_end.remove(span.end)
  prove are_sound(@by_end.entries())
}

// The claims above are written in terms of these definitions, which are never compiled.

pub spec fn SpanSet.has(self, position: Int) -> Bool {
  any entry in @by_end.entries() { entry.value.start <= position < entry.key }
}

// Each span has positions and is keyed by its end, and no two touch.
spec fn are_sound(entries: [Entry<Int, Span>]) -> Bool {
  (every entry in entries {
    0 <= entry.value.start < entry.key and entry.key == entry.value.end
  })
    and every j in 0..entries.size {
      every i in 0..j { entries[i].key < entries[j].value.start }
    }
}
