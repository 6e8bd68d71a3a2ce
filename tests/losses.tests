// Losing positions, by giving up on them or by running out of patience.
import fragments { Buffer, Policy, Prefix, Report, Span }
import ./helpers { handed, span, stretch }

test "giving up makes only the holes in a range lost, and each hand-over passes one range" {
  var buffer = Buffer<u8>.new(:first_wins)
  for (offset, text) in [(0, "ab"), (5, "fg"), (10, "k")] { _ = buffer.add(offset, text, "north") }
  expect buffer.give_up(1, 9) == [span(2, 5), span(7, 9)]
  expect buffer.give_up(1, 9).is_empty()
  expect buffer.holes() == [span(9, 10)] and buffer.held_count() == 5

  expect buffer.hand_over() == handed(0, "ab")
  expect buffer.hand_over() == handed(5, "fg", lost: span(2, 5))
  expect buffer.hand_over() == handed(9, "", lost: span(7, 9))
  expect buffer.hand_over() == handed(9, "")
  expect buffer.lost_passed == 5
}

test "lost neighbors are joined, but each call answers only with what it made lost" {
  var buffer = Buffer<u8>.new(each(Policy.all))
  _ = buffer.declare_length(9)
  expect buffer.give_up(3, 5) == [span(3, 5)]
  expect buffer.give_up(1, 7) == [span(1, 3), span(5, 7)]
  expect buffer.lost_ranges() == [span(1, 7)] and buffer.holes() == [span(0, 1), span(7, 9)]
}

test "any range can be given up, and only counts between the front and the end" (
  start: Int,
  end: Int,
) {
  var buffer = Buffer<u8>.new(:first_wins)
  _ = buffer.add(0, "ab", "north")
  _ = buffer.hand_over()
  _ = buffer.add(3, "d", "north")
  expected: List<Span> = if start <= 2 < end { [span(2, 3)] } else { [] }
  expect buffer.give_up(start, end) == expected

  _ = buffer.add(6, "g", "north")
  expect buffer.lost_ranges() == expected and buffer.holes().last() == span(4, 6)
}

test "a lost position takes an item, unless its fragment is rejected or the front has passed" {
  var buffer = Buffer<u8>.new(:reject)
  _ = buffer.add(6, "z", "disk")
  _ = buffer.give_up(0, 6)
  expect buffer.add(2, "xy", "tape") == Report {}
  expect buffer.lost_ranges() == [span(0, 2), span(4, 6)]
  expect buffer.add(4, "pqr", "tape") fails :conflicts(_)
  expect buffer.lost_ranges() == [span(0, 2), span(4, 6)]

  prefix = buffer.hand_over()
  expect prefix.lost == span(0, 2) and prefix.offset == 2 and prefix.items == "xy"
  expect prefix.stretches == [stretch(2, 4, "tape")]
  expect buffer.add(0, "mn", "tape") == Report { late: 2 }
}

test "a lost position whose item is dropped is a hole again, even in the same call" {
  var buffer = Buffer<u8>.new(:first_wins, capacity: 2)
  _ = buffer.declare_length(10)
  _ = buffer.give_up(0, 10)
  expect buffer.add(8, "yz", "north") == Report {}
  expect buffer.add(0, "ab", "north").dropped == [stretch(8, 10, "north")]
  expect buffer.add(2, "cd", "north").dropped == [stretch(2, 4, "north")]
  expect buffer.holes() == [span(2, 4), span(8, 10)] and buffer.lost_ranges() == [span(4, 8)]
}

test "a length discards the lost positions past it, and a buffer can finish with losses" {
  var buffer = Buffer<u8>.new(:first_wins)
  _ = buffer.add(9, "z", "north")
  expect buffer.give_up(7, 3).is_empty()
  expect buffer.give_up(-5, 100) == [span(0, 9)] and buffer.end == 10
  expect buffer.declare_length(4) == [stretch(9, 10, "north")]
  expect buffer.lost_ranges() == [span(0, 4)] and not buffer.is_finished()
  expect buffer.hand_over() == handed(4, "", lost: span(0, 4))
  expect buffer.is_finished() and buffer.lost_passed == 4
}

test "a huge lost range is passed at once" {
  far = each(1_000_000_000_000_000, Int.max_value() - 1)
  var buffer = Buffer<u8>.new(:first_wins)
  _ = buffer.add(far, "z", "north")
  expect buffer.give_up(0, Int.max_value()) == [span(0, far)]
  expect buffer.hand_over() == handed(far, "z", lost: span(0, far))
  expect buffer.lost_passed == far
}

test "a prefix that's built without a lost range equals one that passed nothing" {
  var buffer = Buffer<u8>.new(:first_wins)
  expect buffer.hand_over() == Prefix<u8> { offset: 0, items: [], stretches: [] }
}

test "patience runs out once that many items are held" {
  var buffer = Buffer<u8>.new(:first_wins)
  _ = buffer.declare_length(9)
  _ = buffer.add(2, "cd", "north")
  _ = buffer.add(6, "g", "north")
  expect buffer.hand_over(patience: 4) == handed(0, "")
  expect buffer.hand_over(patience: 3) == handed(2, "cd", lost: span(0, 2))
  expect buffer.hand_over(patience: 3) == handed(4, "")
  expect buffer.hand_over(patience: 1) == handed(6, "g", lost: span(4, 6))
  expect buffer.hand_over(patience: 1) == handed(7, "")
  expect buffer.holes() == [span(7, 9)]
}

test "patience passes holes and lost positions as one range" {
  var buffer = Buffer<u8>.new(:first_wins)
  _ = buffer.add(8, "z", "north")
  _ = (buffer.give_up(0, 2), buffer.give_up(4, 5))
  expect buffer.hand_over(patience: 1) == handed(8, "z", lost: span(0, 8))
  expect buffer.lost_ranges().is_empty() and buffer.lost_passed == 8
  expect buffer.declare_length(3) fails :before_front(9)
}

test "patience changes nothing while the front has an item, or too few are held" {
  var buffer = Buffer<u8>.new(:first_wins)
  _ = (buffer.add(0, "a", "north"), buffer.add(5, "f", "north"))
  _ = buffer.give_up(1, 3)
  expect buffer.hand_over(patience: 1) == handed(0, "a")
  expect buffer.hand_over(patience: each(2, Int.max_value())) == handed(3, "", lost: span(1, 3))
  expect buffer.holes() == [span(3, 5)]
}

test "a patience that's above the capacity never runs out" {
  var buffer = Buffer<u8>.new(:first_wins, capacity: 4)
  expect buffer.add(1, "bcdef", "north").dropped == [stretch(5, 6, "north")]
  expect buffer.hand_over(patience: 5) == handed(0, "") and buffer.front == 0
  expect buffer.hand_over(patience: 4) == handed(1, "bcde", lost: span(0, 1))
  expect buffer.holes() == [span(5, 6)]
}

test "patience passes everything before a stray fragment that lies inside the length" {
  var buffer = Buffer<u8>.new(:first_wins)
  _ = buffer.declare_length(1000)
  _ = buffer.add(996, "zzzz", "north")
  expect buffer.hand_over(patience: 4) == handed(996, "zzzz", lost: span(0, 996))
  expect buffer.is_finished()
  expect buffer.add(0, "ab", "north") == Report { late: 2 }
}
