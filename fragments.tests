// Adding fragments, listing the holes and handing over. Each other subject has a file in tests/.
import ./tests/helpers { handed, span, stretch, two_sources }

test "fragments that arrive out of order are handed over in order" {
  var buffer = Buffer<u8>.new(each(Policy.all))
  _ = buffer.add(4, "ef", "north")
  expect buffer.hand_over().items.is_empty()

  _ = buffer.add(0, "ab", "south")
  expect buffer.hand_over().items == "ab"

  _ = buffer.add(2, "cd", "south")
  prefix = buffer.hand_over()
  expect prefix.offset == 2 and prefix.items == "cdef"
  expect buffer.front == 6 and buffer.held_count() == 0
}

test "a fragment fills the gaps around what's there" {
  var buffer = Buffer<u8>.new(:first_wins)
  _ = buffer.add(1, "B", "north")
  _ = buffer.add(3, "D", "north")
  _ = buffer.add(0, "abcde", "south")
  expect buffer.get(1) == 'B' and buffer.source_at(1) == "north"
  expect buffer.get(2) == 'c' and buffer.source_at(2) == "south"
  expect buffer.get(5) is none and buffer.source_at(-1) is none
  expect buffer.hand_over().items == "aBcDe"
}

test "what was handed over is never revised" {
  var buffer = Buffer<u8>.new(each(Policy.all))
  _ = buffer.add(0, "abc", "north")
  _ = buffer.hand_over()
  expect buffer.add(0, "X", "south") == Report { late: 1 }
  expect buffer.add(1, "XXd", "south") == Report { late: 2 }
  expect buffer.hand_over().items == "d"
}

test "any offset is either stored or rejected" {
  var buffer = Buffer<u8>.new(each(Policy.all))
  expect buffer.add(
    each(-1, Int.min_value(), Int.max_value() - 1),
    "ab",
    "north",
  ) fails :out_of_range
  _ = buffer.add(Int.max_value() - 2, "ab", "north")
  expect buffer.get(Int.max_value() - 1) == 'b'
}

test "holes are listed up to the farthest item" {
  var buffer = Buffer<u8>.new(each(Policy.all))
  expect buffer.holes().is_empty()

  _ = buffer.add(2, "cd", "north")
  _ = buffer.add(7, "h", "north")
  expect buffer.holes() == [span(0, 2), span(4, 7)]

  hole = buffer.holes()[1]
  expect hole.size() == 3 and "{hole}" == "4..7"
  expect hole.has(4) and hole.has(6) and not hole.has(3) and not hole.has(7)
}

test "an empty fragment says nothing about where the sequence ends" {
  var buffer = Buffer<u8>.new(each(Policy.all))
  expect buffer.add(9, "", "north") == Report {}
  expect buffer.end == 0 and buffer.holes().is_empty()
}

test "neighbors from one source are one stretch, which is handed over with its items" {
  var buffer = Buffer<u8>.new(:first_wins)
  _ = buffer.add(2, "cd", "north")
  _ = buffer.add(0, "ab", "north")
  _ = buffer.add(3, "de", "south")
  _ = buffer.add(6, "g", "south")
  expect buffer.stretches()
    == [stretch(0, 4, "north"), stretch(4, 5, "south"), stretch(6, 7, "south")]
  expect buffer.hand_over().stretches == [stretch(0, 4, "north"), stretch(4, 5, "south")]
  expect "{buffer.stretches()}" == "[6..7 from south]"
}

test "a NaN conflicts with a number, but not with another NaN" {
  nan = 0.0 / 0.0
  var samples = Buffer<F64>.new(:first_wins)
  _ = samples.add(0, [nan, nan, 1.0], "tape")
  expect samples.add(0, [nan, 1.0, nan], "disk").conflicts == [stretch(1, 3, "tape")]
}

test "items can own memory" {
  var lines = Buffer<Text>.new(:last_wins)
  _ = lines.add(0, ["one", "too", "three"], "draft")
  expect lines.add(1, ["two"], "proof").conflicts == [stretch(1, 2, "draft")]
  expect lines.hand_over().items.join(" ") == "one two three"
}

test "giving up makes only the holes in a range lost, and each hand-over passes one range" {
  var buffer = Buffer<u8>.new(:first_wins)
  for (offset, text) in [(0, "ab"), (5, "fg"), (10, "k")] { _ = buffer.add(offset, text, "north") }
  expect buffer.give_up(1, 9) == [span(2, 5), span(7, 9)]
  expect buffer.give_up(1, 9).is_empty()
  expect buffer.holes() == [span(9, 10)] and buffer.held_count() == 5

  expect buffer.hand_over() == handed(0, "ab")
  expect buffer.hand_over() == handed(5, "fg", lost: span(2, 5))
  expect buffer.hand_over() == handed(9, "", lost: span(7, 9))
  expect buffer.hand_over() == handed(9, "")
  expect buffer.lost_passed == 5
}

test "lost neighbors are joined, but each call answers only with what it made lost" {
  var buffer = Buffer<u8>.new(each(Policy.all))
  _ = buffer.declare_length(9)
  expect buffer.give_up(3, 5) == [span(3, 5)]
  expect buffer.give_up(1, 7) == [span(1, 3), span(5, 7)]
  expect buffer.lost_ranges() == [span(1, 7)] and buffer.holes() == [span(0, 1), span(7, 9)]
}

test "any range can be given up, and only counts between the front and the end" (
  start: Int,
  end: Int,
) {
  var buffer = Buffer<u8>.new(:first_wins)
  _ = buffer.add(0, "ab", "north")
  _ = buffer.hand_over()
  _ = buffer.add(3, "d", "north")
  expected: List<Span> = if start <= 2 < end { [span(2, 3)] } else { [] }
  expect buffer.give_up(start, end) == expected

  _ = buffer.add(6, "g", "north")
  expect buffer.lost_ranges() == expected and buffer.holes().last() == span(4, 6)
}

test "a lost position takes an item, unless its fragment is rejected or the front has passed" {
  var buffer = Buffer<u8>.new(:reject)
  _ = buffer.add(6, "z", "disk")
  _ = buffer.give_up(0, 6)
  expect buffer.add(2, "xy", "tape") == Report {}
  expect buffer.lost_ranges() == [span(0, 2), span(4, 6)]
  expect buffer.add(4, "pqr", "tape") fails :conflicts(_)
  expect buffer.lost_ranges() == [span(0, 2), span(4, 6)]

  prefix = buffer.hand_over()
  expect prefix.lost == span(0, 2) and prefix.offset == 2 and prefix.items == "xy"
  expect prefix.stretches == [stretch(2, 4, "tape")]
  expect buffer.add(0, "mn", "tape") == Report { late: 2 }
}

test "a lost position whose item is dropped is a hole again, even in the same call" {
  var buffer = Buffer<u8>.new(:first_wins, capacity: 2)
  _ = buffer.declare_length(10)
  _ = buffer.give_up(0, 10)
  expect buffer.add(8, "yz", "north") == Report {}
  expect buffer.add(0, "ab", "north").dropped == [stretch(8, 10, "north")]
  expect buffer.add(2, "cd", "north").dropped == [stretch(2, 4, "north")]
  expect buffer.holes() == [span(2, 4), span(8, 10)] and buffer.lost_ranges() == [span(4, 8)]
}

test "a length discards the lost positions past it, and a buffer can finish with losses" {
  var buffer = Buffer<u8>.new(:first_wins)
  _ = buffer.add(9, "z", "north")
  expect buffer.give_up(7, 3).is_empty()
  expect buffer.give_up(-5, 100) == [span(0, 9)] and buffer.end == 10
  expect buffer.declare_length(4) == [stretch(9, 10, "north")]
  expect buffer.lost_ranges() == [span(0, 4)] and not buffer.is_finished()
  expect buffer.hand_over() == handed(4, "", lost: span(0, 4))
  expect buffer.is_finished() and buffer.lost_passed == 4
}

test "a huge lost range is passed at once" {
  far = each(1_000_000_000_000_000, Int.max_value() - 1)
  var buffer = Buffer<u8>.new(:first_wins)
  _ = buffer.add(far, "z", "north")
  expect buffer.give_up(0, Int.max_value()) == [span(0, far)]
  expect buffer.hand_over() == handed(far, "z", lost: span(0, far))
  expect buffer.lost_passed == far
}

test "a prefix that's built without a lost range equals one that passed nothing" {
  var buffer = Buffer<u8>.new(:first_wins)
  expect buffer.hand_over() == Prefix<u8> { offset: 0, items: [], stretches: [] }
}

test "patience runs out once that many items are held" {
  var buffer = Buffer<u8>.new(:first_wins)
  _ = buffer.declare_length(9)
  _ = buffer.add(2, "cd", "north")
  _ = buffer.add(6, "g", "north")
  expect buffer.hand_over(patience: 4) == handed(0, "")
  expect buffer.hand_over(patience: 3) == handed(2, "cd", lost: span(0, 2))
  expect buffer.hand_over(patience: 3) == handed(4, "")
  expect buffer.hand_over(patience: 1) == handed(6, "g", lost: span(4, 6))
  expect buffer.hand_over(patience: 1) == handed(7, "")
  expect buffer.holes() == [span(7, 9)]
}

test "patience passes holes and lost positions as one range" {
  var buffer = Buffer<u8>.new(:first_wins)
  _ = buffer.add(8, "z", "north")
  _ = (buffer.give_up(0, 2), buffer.give_up(4, 5))
  expect buffer.hand_over(patience: 1) == handed(8, "z", lost: span(0, 8))
  expect buffer.lost_ranges().is_empty() and buffer.lost_passed == 8
  expect buffer.declare_length(3) fails :before_front(9)
}

test "patience changes nothing while the front has an item, or too few are held" {
  var buffer = Buffer<u8>.new(:first_wins)
  _ = (buffer.add(0, "a", "north"), buffer.add(5, "f", "north"))
  _ = buffer.give_up(1, 3)
  expect buffer.hand_over(patience: 1) == handed(0, "a")
  expect buffer.hand_over(patience: each(2, Int.max_value())) == handed(3, "", lost: span(1, 3))
  expect buffer.holes() == [span(3, 5)]
}

test "a marked fragment's end is the length, though it isn't the last to arrive" {
  var buffer = Buffer<u8>.new(:first_wins)
  expect buffer.add_flagged(3, "de", "north", is_last: true) == Report {}
  expect buffer.length() == 5 and buffer.holes() == [span(0, 3)]

  _ = buffer.add(0, "abc", "north")
  expect buffer.hand_over() == handed(0, "abcde") and buffer.is_finished()
}

test "a marked fragment reports the items that it cuts off, and discards what's lost past it" {
  var buffer = Buffer<u8>.new(each(Policy.all))
  _ = (buffer.add(4, "xyz", "old"), buffer.add(9, "q", "stray"))
  _ = buffer.give_up(7, 9)
  expect buffer.add_flagged(3, "wx", "north", is_last: true)
    == Report { cut_off: [stretch(5, 7, "old"), stretch(9, 10, "stray")] }
  expect buffer.length() == 5 and buffer.lost_ranges().is_empty()
  expect buffer.holes() == [span(0, 3)]
  expect buffer.add(4, "xyz", "old") == Report { past_end: 2 }
}

test "the policy settles a marked fragment's items like any others" {
  var buffer = Buffer<u8>.new(:last_wins)
  _ = buffer.add(0, "abc", "tape")
  expect buffer.add_flagged(1, "bX", "disk", is_last: true)
    == Report { conflicts: [stretch(2, 3, "tape")] }

  prefix = buffer.hand_over()
  expect prefix.items == "abX"
    and prefix.stretches == [stretch(0, 1, "tape"), stretch(1, 3, "disk")]
  expect buffer.is_finished()
}

test "a marked fragment that's late still finishes the buffer, and may come again" {
  var buffer = Buffer<u8>.new(:first_wins)
  _ = buffer.add(0, "abc", "north")
  _ = buffer.hand_over()
  expect not buffer.is_finished()
  for _ in 0..2 {
    expect buffer.add_flagged(1, "bc", "north", is_last: true) == Report { late: 2 }
    expect buffer.is_finished()
  }
}

test "a marked fragment that's dropped still sets the length" {
  var buffer = Buffer<u8>.new(:first_wins, capacity: 2)
  _ = buffer.add(0, "ab", "north")
  expect buffer.add_flagged(6, "yz", "north", is_last: true)
    == Report { dropped: [stretch(6, 8, "north")] }
  expect buffer.length() == 8 and buffer.holes() == [span(2, 8)]
}

test "an empty marked fragment's offset is the length, which can't change" {
  var buffer = Buffer<u8>.new(:first_wins)
  expect buffer.add_flagged(7, "", "north", is_last: true) == Report {}
  expect buffer.length() == 7 and buffer.holes() == [span(0, 7)]
  expect buffer.declare_length(7).is_empty()
  expect buffer.declare_length(6) fails :already_declared(7)
  expect buffer.add_flagged(9, "", "north", is_last: true) fails LengthError.already_declared(7)
  expect buffer.length() == 7 and buffer.holes() == [span(0, 7)]
}

test "a marked fragment can't take back what was handed over" {
  var buffer = Buffer<u8>.new(:first_wins)
  _ = buffer.add(0, "abc", "north")
  _ = buffer.hand_over()
  expect buffer.add_flagged(2, "", "north", is_last: true) fails LengthError.before_front(3)
  expect buffer.add_flagged(-1, "", "north", is_last: true) fails Rejection.out_of_range
  expect not buffer.is_finished()
  expect buffer.add_flagged(3, "", "north", is_last: true) == Report {}
  expect buffer.is_finished()
}

test "a fragment whose flag is off says nothing about the length" {
  var buffer = Buffer<u8>.new(each(Policy.all))
  expect buffer.add_flagged(9, "", "north", is_last: false) == Report {}
  expect buffer.add_flagged(0, "ab", "north", is_last: false) == Report {}
  expect buffer.length() is none and buffer.end == 2
}

test "a marked fragment that's rejected for a conflict sets no length, and cuts nothing off" {
  var buffer = two_sources(:reject)
  _ = buffer.add(9, "i", "south")
  _ = buffer.give_up(7, 9)
  before = buffer
  expect buffer.add_flagged(0, "_X", "west", is_last: true) fails Rejection.conflicts([
    Stretch { span: Span { start: 1, end: 2 }, .. },
  ])
  expect buffer.length() is none and buffer.end == 10 and buffer.lost_ranges() == [span(7, 9)]
  expect buffer.stretches() == before.stretches()
}

test "being out of range comes before the length, and the length before conflicts" {
  var buffer = two_sources(:reject)
  _ = buffer.declare_length(7)
  expect buffer.add_flagged(
    each(-1, Int.min_value(), Int.max_value() - 1),
    "_X",
    "west",
    is_last: true,
  ) fails Rejection.out_of_range
  expect buffer.add_flagged(0, "_X", "west", is_last: true) fails LengthError.already_declared(7)
}

test "a marked fragment can end at the largest Int" {
  var buffer = Buffer<u8>.new(each(Policy.all))
  expect buffer.add_flagged(Int.max_value() - 2, "ab", "north", is_last: true) == Report {}
  expect buffer.length() == Int.max_value()
}

test "what's cut off makes room, and isn't listed as dropped" {
  var buffer = Buffer<u8>.new(each(Policy.all), capacity: 3)
  _ = buffer.add(5, "xyz", "stray")
  expect buffer.add_flagged(0, "abcd", "north", is_last: true)
    == Report { dropped: [stretch(3, 4, "north")], cut_off: [stretch(5, 8, "stray")] }
  expect buffer.held_count() == 3 and buffer.holes() == [span(3, 4)]
}

test "a caller who marks nothing still has just two reasons for a rejection to handle" {
  var buffer = two_sources(:reject)
  offset = each(-1, 1)
  _ = buffer.add(offset, "X", "west") catch rejection {
    // This wouldn't compile if `add` had another way to fail.
    match rejection {
      :out_of_range => expect offset == -1
      :conflicts(_) => expect offset == 1
    }

    return
  }

  panic("the fragment is out of range, or disagrees")
}
