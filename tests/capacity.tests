// What's dropped when space runs short.
import fragments { Buffer, Policy, Report }
import ./helpers { handed, span, stretch }

test "when space runs short, the farthest items are dropped and are holes again" {
  var buffer = Buffer<u8>.new(each(Policy.all), capacity: 4)
  _ = buffer.add(8, "i", "north")
  expect buffer.add(4, "efg", "south").dropped.is_empty()
  expect buffer.add(1, "bc", "west").dropped == [stretch(6, 7, "south"), stretch(8, 9, "north")]
  expect buffer.held_count() == 4 and buffer.holes() == [span(0, 1), span(3, 4), span(6, 9)]
}

test "a new fragment is dropped itself if it's the farthest" {
  var buffer = Buffer<u8>.new(each(Policy.all), capacity: 2)
  _ = buffer.add(1, "bc", "north")
  expect buffer.add(5, "f", "south").dropped == [stretch(5, 6, "south")]
  expect buffer.holes() == [span(0, 1), span(3, 6)]
}

test "a fragment that's larger than the capacity is partly dropped, though nothing is missing" {
  var buffer = Buffer<u8>.new(:first_wins, capacity: 4)
  expect buffer.add(0, "abcdef", "north") == Report { dropped: [stretch(4, 6, "north")] }
  expect buffer.hand_over() == handed(0, "abcd") and buffer.holes() == [span(4, 6)]
}

test "a conflict is reported even if the same call drops its position" {
  var buffer = Buffer<u8>.new(each(:first_wins, :last_wins), capacity: 2)
  _ = buffer.add(2, "cd", "north")
  winner = if buffer.policy == :first_wins { "north" } else { "south" }
  expect buffer.add(0, "abXd", "south")
    == Report { conflicts: [stretch(2, 3, "north")], dropped: [stretch(2, 4, winner)] }

  prefix = buffer.hand_over()
  expect prefix.items == "ab" and prefix.stretches == [stretch(0, 2, "south")]
  expect buffer.holes() == [span(2, 4)]
}

test "what was dropped is forgotten, so nothing conflicts with it" {
  var buffer = Buffer<u8>.new(:reject, capacity: 2)
  _ = buffer.add(2, "cd", "north")
  expect buffer.add(0, "ab", "north").dropped == [stretch(2, 4, "north")]
  expect buffer.hand_over() == handed(0, "ab")
  expect buffer.add(2, "XY", "south") == Report {}

  prefix = buffer.hand_over()
  expect prefix.items == "XY" and prefix.stretches == [stretch(2, 4, "south")]
}

test "an overlap takes no more space" {
  var buffer = Buffer<u8>.new(each(Policy.all), capacity: 2)
  _ = buffer.add(1, "bc", "north")
  expect buffer.add(1, "bc", "south") == Report {}
}

test "the smallest buffer can't be jammed by far items" {
  var buffer = Buffer<u8>.new(each(Policy.all), capacity: 1), rebuilt = List<u8>()
  for _ in 0..3 {
    _ = buffer.add(9, "z", "south")
    _ = buffer.add(0, "abc", "north")
    rebuilt.append(buffer.hand_over().items)
  }

  expect rebuilt == "abc"
}

test "a rejected fragment pushes nothing out" {
  var buffer = Buffer<u8>.new(:reject, capacity: 2)
  _ = buffer.add(2, "cd", "north")
  expect buffer.add(0, "abX", "south") fails :conflicts(_)
  expect buffer.stretches() == [stretch(2, 4, "north")]
}

test "the largest capacity is as good as none" {
  var buffer = Buffer<u8>.new(:first_wins, capacity: Int.max_value())
  expect buffer.add(0, "ab", "north") == Report {}
}
