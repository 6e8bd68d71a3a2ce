// How each policy settles an overlap, and what a conflict or a rejection says.
import fragments { Buffer, Policy, Rejection, Report, Span, Stretch }
import ./helpers { stretch, two_sources }

test "conflicts are only where items differ, and name who was there" {
  var buffer = two_sources(each(:first_wins, :last_wins))
  report = buffer.add(0, "_AbCDEfg", "west")
  expect report.conflicts
    == [stretch(1, 2, "north"), stretch(3, 5, "north"), stretch(5, 6, "south")]
  expect buffer.hand_over().items
    == if buffer.policy == :first_wins { "_abcdefg" } else { "_AbCDEfg" }
}

test "a conflict that crosses from one stored piece to the next is one range" {
  var buffer = Buffer<u8>.new(:first_wins)
  _ = buffer.add(0, "a".repeat(10_000), "north")
  expect buffer.add(1, "b".repeat(9000), "south").conflicts == [stretch(1, 9001, "north")]
}

test "a fragment that agrees is accepted under every policy" {
  var buffer = two_sources(each(Policy.all))
  expect buffer.add(0, "_abcdefg", "west") == Report {}
  expect buffer.hand_over().items == "_abcdefg"
}

test "when the last wins, it takes the middle of a stretch, even where it agrees" {
  var buffer = two_sources(:last_wins)
  expect buffer.add(2, "bC", "west").conflicts == [stretch(3, 4, "north")]
  expect buffer.stretches() == [
    stretch(1, 2, "north"),
    stretch(2, 4, "west"),
    stretch(4, 5, "north"),
    stretch(5, 7, "south"),
  ]
}

test "a rejected fragment changes nothing, even where it would have filled a hole" {
  var buffer = two_sources(:reject)
  before = buffer
  expect buffer.add(0, "_abcdeFgh", "west") fails :conflicts([
    Stretch { span: Span { start: 6, end: 7 }, .. },
  ])
  expect buffer.stretches() == before.stretches() and buffer.holes() == before.holes()
  expect buffer.get(6) == 'f' and buffer.end == 7
}

test "a rejection says why" {
  expect "{Rejection.conflicts([stretch(6, 7, "south")])}"
    == "the fragment disagrees with [6..7 from south]"
  expect "{Rejection.out_of_range}" == "the fragment starts before 0, or ends past the largest Int"
}

test "a rejection fits on a line of a log, even if every other item conflicts" {
  // Two readings of 16-bit samples often agree in just their high bytes.
  var buffer = Buffer<u8>.new(:reject)
  _ = buffer.add(0, "aa".repeat(10_000), "tape")
  _ = buffer.add(0, "ba".repeat(10_000), "disk") catch rejection {
    expect "{rejection}".size <= 200
    return
  }

  panic("the fragment disagrees")
}

test "a rejection names its first three conflicts, and counts the rest" (
  first: Stretch,
  rest: [Stretch],
) {
  conflicts = [first] + rest
  text = "{Rejection.conflicts(conflicts)}"
  ending = text.strip_prefix("the fragment disagrees with {conflicts.first_items(3)}")
  expect ending == if conflicts.size <= 3 { "" } else { " and {conflicts.size - 3} more" }
}
