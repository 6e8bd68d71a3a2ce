fn span(start: Int, end: Int) -> Span { Span { start, end } }

test "spans that touch or overlap are joined" {
  var set = SpanSet.new()
  for added in [span(8, 9), span(0, 2), span(4, 6)] { set.add(added) }
  expect set.list() == [span(0, 2), span(4, 6), span(8, 9)]

  set.add(each(span(2, 4), span(1, 5)))
  expect set.list() == [span(0, 6), span(8, 9)]
}

test "erasing the middle of a span splits it, unless nothing is erased" {
  var set = SpanSet.new()
  set.add(span(0, Int.max_value()))
  set.erase(span(1, 1))
  set.erase(span(3, 5))
  expect set.list() == [span(0, 3), span(5, Int.max_value())]
}

const size = 12

type Position = Int where 0 <= it <= size
type Step = add(Position, Position) | erase(Position, Position)

// The longest spans of positions that are marked.
fn spans_of(marks: [Bool]) -> List<Span> {
  var found = List<Span>(), start = 0
  for run in marks.chunks_by(mark => mark) {
    if run[0] { found.push(span(start, start + run.size)) }
    start += run.size
  }

  found
}

test "a set agrees with a mark for each position" (steps: List<Step>, others: [Bool; size]) {
  var set = SpanSet.new(), marks = [false; size]
  for step in steps {
    match step {
      :add(a, b) => if a != b {
        set.add(span(min(a, b), max(a, b)))
        for position in min(a, b)..max(a, b) { marks[position] = true }
      }
      :erase(a, b) => {
        set.erase(span(min(a, b), max(a, b)))
        for position in min(a, b)..max(a, b) { marks[position] = false }
      }
    }

    expect set.list() == spans_of(marks)
    for start in 0..=size {
      expect set.skip(start) == start + (marks[start..].find(false) else size - start)
    }

    expect set.subtract_from(spans_of(others))
      == spans_of(List.filled_by(size, position => others[position] and not marks[position]))
  }
}
