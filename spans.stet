// Ranges of positions in the sequence.

// The positions from start up to, but not including, end.
pub data Span { start: Int, end: Int }

pub fn Span.size(self) -> Int { @end - @start }

pub fn Span.has(self, position: Int) -> Bool { @start <= position < @end }

Span is Shown {
  fn text(self) -> Text { "{@start}..{@end}" }
}
