// Adding fragments, listing the holes and handing over. Each other subject has a file in tests/.
import ./tests/helpers { span, stretch }

test "fragments that arrive out of order are handed over in order" {
  var buffer = Buffer<u8>.new(each(Policy.all))
  _ = buffer.add(4, "ef", "north")
  expect buffer.hand_over().items.is_empty()

  _ = buffer.add(0, "ab", "south")
  expect buffer.hand_over().items == "ab"

  _ = buffer.add(2, "cd", "south")
  prefix = buffer.hand_over()
  expect prefix.offset == 2 and prefix.items == "cdef"
  expect buffer.front == 6 and buffer.held_count() == 0
}

test "a fragment fills the gaps around what's there" {
  var buffer = Buffer<u8>.new(:first_wins)
  _ = buffer.add(1, "B", "north")
  _ = buffer.add(3, "D", "north")
  _ = buffer.add(0, "abcde", "south")
  expect buffer.get(1) == 'B' and buffer.source_at(1) == "north"
  expect buffer.get(2) == 'c' and buffer.source_at(2) == "south"
  expect buffer.get(5) is none and buffer.source_at(-1) is none
  expect buffer.hand_over().items == "aBcDe"
}

test "what was handed over is never revised" {
  var buffer = Buffer<u8>.new(each(Policy.all))
  _ = buffer.add(0, "abc", "north")
  _ = buffer.hand_over()
  expect buffer.add(0, "X", "south") == Report { late: 1 }
  expect buffer.add(1, "XXd", "south") == Report { late: 2 }
  expect buffer.hand_over().items == "d"
}

test "any offset is either stored or rejected" {
  var buffer = Buffer<u8>.new(each(Policy.all))
  expect buffer.add(
    each(-1, Int.min_value(), Int.max_value() - 1),
    "ab",
    "north",
  ) fails :out_of_range
  _ = buffer.add(Int.max_value() - 2, "ab", "north")
  expect buffer.get(Int.max_value() - 1) == 'b'
}

test "holes are listed up to the farthest item" {
  var buffer = Buffer<u8>.new(each(Policy.all))
  expect buffer.holes().is_empty()

  _ = buffer.add(2, "cd", "north")
  _ = buffer.add(7, "h", "north")
  expect buffer.holes() == [span(0, 2), span(4, 7)]

  hole = buffer.holes()[1]
  expect hole.size() == 3 and "{hole}" == "4..7"
  expect hole.has(4) and hole.has(6) and not hole.has(3) and not hole.has(7)
}

test "an empty fragment says nothing about where the sequence ends" {
  var buffer = Buffer<u8>.new(each(Policy.all))
  expect buffer.add(9, "", "north") == Report {}
  expect buffer.end == 0 and buffer.holes().is_empty()
}

test "neighbors from one source are one stretch, which is handed over with its items" {
  var buffer = Buffer<u8>.new(:first_wins)
  _ = buffer.add(2, "cd", "north")
  _ = buffer.add(0, "ab", "north")
  _ = buffer.add(3, "de", "south")
  _ = buffer.add(6, "g", "south")
  expect buffer.stretches()
    == [stretch(0, 4, "north"), stretch(4, 5, "south"), stretch(6, 7, "south")]
  expect buffer.hand_over().stretches == [stretch(0, 4, "north"), stretch(4, 5, "south")]
  expect "{buffer.stretches()}" == "[6..7 from south]"
}

test "items can own memory" {
  var lines = Buffer<Text>.new(:last_wins)
  _ = lines.add(0, ["one", "too", "three"], "draft")
  expect lines.add(1, ["two"], "proof").conflicts == [stretch(1, 2, "draft")]
  expect lines.hand_over().items.join(" ") == "one two three"
}
