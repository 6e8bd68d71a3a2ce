// Ranges of positions in the sequence.

// The positions from start up to, but not including, end.
pub data Span { start: Int, end: Int }

pub fn Span.size(self) -> Int { @end - @start }

pub fn Span.has(self, position: Int) -> Bool { @start <= position < @end }

Span is Shown {
  fn text(self) -> Text { "{@start}..{@end}" }
}

// Consecutive positions whose items came from one source.
pub data Stretch { span: Span, source: Text }

Stretch is Shown {
  fn text(self) -> Text { "{@span} from {@source}" }
}

// Adds a stretch after the others, and joins it to the last one if it continues that.
pub fn add_stretch(edit stretches: List<Stretch>, span: Span, source: Str) {
  if edit stretches.last() is some(last) and last.span.end == span.start and last.source == source {
    last.span.end = span.end
  } else {
    stretches.push(Stretch { span, source })
  }
}
