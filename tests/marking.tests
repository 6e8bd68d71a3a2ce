// Fragments that are marked as the last.
import fragments { Buffer, LengthError, Policy, Rejection, Report, Span, Stretch }
import ./helpers { handed, span, stretch, two_sources }

test "a marked fragment's end is the length, though it isn't the last to arrive" {
  var buffer = Buffer<u8>.new(:first_wins)
  expect buffer.add_flagged(3, "de", "north", is_last: true) == Report {}
  expect buffer.length() == 5 and buffer.holes() == [span(0, 3)]

  _ = buffer.add(0, "abc", "north")
  expect buffer.hand_over() == handed(0, "abcde") and buffer.is_finished()
}

test "a marked fragment reports the items that it cuts off, and discards what's lost past it" {
  var buffer = Buffer<u8>.new(each(Policy.all))
  _ = (buffer.add(4, "xyz", "old"), buffer.add(9, "q", "stray"))
  _ = buffer.give_up(7, 9)
  expect buffer.add_flagged(3, "wx", "north", is_last: true)
    == Report { cut_off: [stretch(5, 7, "old"), stretch(9, 10, "stray")] }
  expect buffer.length() == 5 and buffer.lost_ranges().is_empty()
  expect buffer.holes() == [span(0, 3)]
  expect buffer.add(4, "xyz", "old") == Report { past_end: 2 }
}

test "the policy settles a marked fragment's items like any others" {
  var buffer = Buffer<u8>.new(:last_wins)
  _ = buffer.add(0, "abc", "tape")
  expect buffer.add_flagged(1, "bX", "disk", is_last: true)
    == Report { conflicts: [stretch(2, 3, "tape")] }

  prefix = buffer.hand_over()
  expect prefix.items == "abX"
    and prefix.stretches == [stretch(0, 1, "tape"), stretch(1, 3, "disk")]
  expect buffer.is_finished()
}

test "a marked fragment that's late still finishes the buffer, and may come again" {
  var buffer = Buffer<u8>.new(:first_wins)
  _ = buffer.add(0, "abc", "north")
  _ = buffer.hand_over()
  expect not buffer.is_finished()
  for _ in 0..2 {
    expect buffer.add_flagged(1, "bc", "north", is_last: true) == Report { late: 2 }
    expect buffer.is_finished()
  }
}

test "a marked fragment that's dropped still sets the length" {
  var buffer = Buffer<u8>.new(:first_wins, capacity: 2)
  _ = buffer.add(0, "ab", "north")
  expect buffer.add_flagged(6, "yz", "north", is_last: true)
    == Report { dropped: [stretch(6, 8, "north")] }
  expect buffer.length() == 8 and buffer.holes() == [span(2, 8)]
}

test "an empty marked fragment's offset is the length, which can't change" {
  var buffer = Buffer<u8>.new(:first_wins)
  expect buffer.add_flagged(7, "", "north", is_last: true) == Report {}
  expect buffer.length() == 7 and buffer.holes() == [span(0, 7)]
  expect buffer.declare_length(7).is_empty()
  expect buffer.declare_length(6) fails :already_declared(7)
  expect buffer.add_flagged(9, "", "north", is_last: true) fails LengthError.already_declared(7)
  expect buffer.length() == 7 and buffer.holes() == [span(0, 7)]
}

test "the first marked fragment that's accepted decides the length, even if it's wrong" {
  var buffer = Buffer<u8>.new(:reject)
  _ = buffer.add(0, "hello world", "north")
  expect buffer.add_flagged(0, "he", "south", is_last: true)
    == Report { cut_off: [stretch(2, 11, "north")] }
  expect buffer.add_flagged(6, "world", "north", is_last: true) fails LengthError.already_declared(
    2
  )
  expect buffer.hand_over() == handed(0, "he") and buffer.is_finished()
}

test "a marked fragment can't take back what was handed over" {
  var buffer = Buffer<u8>.new(:first_wins)
  _ = buffer.add(0, "abc", "north")
  _ = buffer.hand_over()
  expect buffer.add_flagged(2, "", "north", is_last: true) fails LengthError.before_front(3)
  expect buffer.add_flagged(-1, "", "north", is_last: true) fails Rejection.out_of_range
  expect not buffer.is_finished()
  expect buffer.add_flagged(3, "", "north", is_last: true) == Report {}
  expect buffer.is_finished()
}

test "a fragment whose flag is off says nothing about the length" {
  var buffer = Buffer<u8>.new(each(Policy.all))
  expect buffer.add_flagged(9, "", "north", is_last: false) == Report {}
  expect buffer.add_flagged(0, "ab", "north", is_last: false) == Report {}
  expect buffer.length() is none and buffer.end == 2
}

test "a marked fragment that's rejected for a conflict sets no length, and cuts nothing off" {
  var buffer = two_sources(:reject)
  _ = buffer.add(9, "i", "south")
  _ = buffer.give_up(7, 9)
  before = buffer
  expect buffer.add_flagged(0, "_X", "west", is_last: true) fails Rejection.conflicts([
    Stretch { span: Span { start: 1, end: 2 }, .. },
  ])
  expect buffer.length() is none and buffer.end == 10 and buffer.lost_ranges() == [span(7, 9)]
  expect buffer.stretches() == before.stretches()
}

test "being out of range comes before the length, and the length before conflicts" {
  var buffer = two_sources(:reject)
  _ = buffer.declare_length(7)
  expect buffer.add_flagged(
    each(-1, Int.min_value(), Int.max_value() - 1),
    "_X",
    "west",
    is_last: true,
  ) fails Rejection.out_of_range
  expect buffer.add_flagged(0, "_X", "west", is_last: true) fails LengthError.already_declared(7)
}

test "a marked fragment can end at the largest Int" {
  var buffer = Buffer<u8>.new(each(Policy.all))
  expect buffer.add_flagged(Int.max_value() - 2, "ab", "north", is_last: true) == Report {}
  expect buffer.length() == Int.max_value()
}

test "what's cut off makes room, and isn't listed as dropped" {
  var buffer = Buffer<u8>.new(each(Policy.all), capacity: 3)
  _ = buffer.add(5, "xyz", "stray")
  expect buffer.add_flagged(0, "abcd", "north", is_last: true)
    == Report { dropped: [stretch(3, 4, "north")], cut_off: [stretch(5, 8, "stray")] }
  expect buffer.held_count() == 3 and buffer.holes() == [span(3, 4)]
}

test "a caller who marks nothing still has just two reasons for a rejection to handle" {
  var buffer = two_sources(:reject)
  offset = each(-1, 1)
  _ = buffer.add(offset, "X", "west") catch rejection {
    // This wouldn't compile if `add` had another way to fail.
    match rejection {
      :out_of_range => expect offset == -1
      :conflicts(_) => expect offset == 1
    }

    return
  }

  panic("the fragment is out of range, or disagrees")
}
