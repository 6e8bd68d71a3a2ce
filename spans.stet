// Ranges of positions in the sequence.

// The positions from start up to, but not including, end.
pub data Span { start: Int, end: Int } where 0 <= start <= end

pub fn Span.size(self) -> Int { @end - @start }

pub fn Span.has(self, position: Int) -> Bool { @start <= position < @end }

Span is Shown {
  fn text(self) -> Text { "{@start}..{@end}" }
}

// Consecutive positions whose items came from one source.
pub data Stretch { span: Span, source: Text }

Stretch is Shown {
  fn text(self) -> Text { "{@span} from {@source}" }
}

// Adds a stretch after the others, and joins it to the last one if it continues that. Its claim
// has a condition in place of a `proved require` (importers/README.md, rule 2).
pub fn add_stretch(edit stretches: List<Stretch>, span: Span, source: Str) {
  claim if span.start < span.end
      and are_joined(old stretches)
      and end_by(old stretches, span.start) {
    are_joined(stretches) and end_by(stretches, span.end) and every position: Int {
      source_in(stretches, position)
        == if span.has(position) { some(source) } else { source_in(old stretches, position) }
    }
  }

  if edit stretches.last() is some(last) and last.span.end == span.start and last.source == source {
    last.span.end = span.end
  } else {
    stretches.push(Stretch { span, source })
  }
}

// These definitions are for claims, and are never compiled.

pub spec fn covers(spans: [Span], position: Int) -> Bool {
  any span in spans { span.start <= position < span.end }
}

// The spans are in order, none is empty, and no two touch.
pub spec fn are_apart(spans: [Span]) -> Bool {
  every j, span in spans {
    span.start < span.end and every i in 0..j { spans[i].end < span.start }
  }
}

// The source that the stretches give for a position.
pub spec fn source_in(stretches: [Stretch], position: Int) -> Text? {
  last = try stretches.last()
  if last.span.start <= position < last.span.end {
    last.source
  } else {
    source_in(stretches[..stretches.size - 1], position)
  }
}

// The stretches are in order, none is empty, and neighbors only touch if their sources differ.
pub spec fn are_joined(stretches: [Stretch]) -> Bool {
  (every stretch in stretches { stretch.span.start < stretch.span.end })
    and every index in 1..stretches.size {
      before = stretches[index - 1]
      after = stretches[index]
      before.span.end < after.span.start
        or (before.span.end == after.span.start and before.source != after.source)
    }
}

pub spec fn end_by(stretches: [Stretch], position: Int) -> Bool {
  stretches.size == 0 or stretches[stretches.size - 1].span.end <= position
}

pub spec fn is_before(position: Int, stretches: [Stretch]) -> Bool {
  stretches.size == 0 or position < stretches[0].span.start
}

// The first stretch starts at the first position that has a source.
pub proof fn first_stretch_comes_first(stretches: [Stretch]) {
  require are_joined(stretches)
  claim every position: Int {
    if is_before(position, stretches) { source_in(stretches, position) is none }
  }

  claim stretches.size == 0 or source_in(stretches, stretches[0].span.start) is not none
  claim stretches.size == 0 or stretches[0].span.start <= stretches[stretches.size - 1].span.start

  if stretches.size > 0 { first_stretch_comes_first(stretches[..stretches.size - 1]) }
}
