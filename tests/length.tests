// Declaring the length.
import fragments { Buffer, LengthError, Policy, Report }
import ./helpers { span, stretch, two_sources }

test "a declared length adds the last hole, and lets the sequence finish" {
  var buffer = Buffer<u8>.new(each(Policy.all))
  _ = buffer.add(0, "ab", "north")
  _ = buffer.hand_over()
  expect buffer.length() is none and not buffer.is_finished()
  expect buffer.declare_length(4).is_empty()
  expect buffer.length() == 4 and buffer.holes() == [span(2, 4)]

  _ = buffer.add(2, "cd", "north")
  expect buffer.holes().is_empty() and not buffer.is_finished()
  _ = buffer.hand_over()
  expect buffer.is_finished()
}

test "an empty sequence is finished once its length is declared" {
  var buffer = Buffer<u8>.new(:reject)
  _ = buffer.declare_length(0)
  expect buffer.is_finished()
}

test "items past the length are cut off, whether they came before it or after" {
  var buffer = two_sources(each(Policy.all))
  expect buffer.declare_length(4) == [stretch(4, 5, "north"), stretch(5, 7, "south")]
  expect buffer.add(0, "_abcXX", "west") == Report { past_end: 2 }
  expect buffer.add(9, "X", "west") == Report { past_end: 1 }
  expect buffer.hand_over().items == "_abc" and buffer.is_finished()
  expect buffer.add(3, "XXX", "west") == Report { late: 1, past_end: 2 }
}

test "a length can't change, or take back what was handed over" {
  var buffer = Buffer<u8>.new(:last_wins)
  expect buffer.declare_length(-1) fails :before_front(0)
  _ = buffer.add(0, "abc", "north")
  _ = buffer.hand_over()
  expect buffer.declare_length(2) fails :before_front(3)
  expect buffer.declare_length(5).is_empty() and buffer.declare_length(5).is_empty()
  expect buffer.declare_length(each(4, 6)) fails :already_declared(5)
  expect "{LengthError.before_front(3)}" == "the length can't be less than 3"
  expect "{LengthError.already_declared(5)}" == "the length was already declared as 5"
}

test "a length that's wrong in both ways is told the one that was declared" {
  var buffer = Buffer<u8>.new(each(Policy.all))
  _ = buffer.add(0, "abc", "north")
  _ = buffer.hand_over()
  _ = buffer.declare_length(5)
  expect buffer.declare_length(each(2, -1)) fails :already_declared(5)
}
