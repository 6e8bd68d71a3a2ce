// Lemmas about finding and counting the items in a list of pieces.

part of pieces

proof fn slot_comes_from_its_piece<Item: Copy + Owned>(
  entries: [Entry<Int, Piece<Item>>],
  index: Int,
  position: Int,
) {
  require are_sound(entries), 0 <= index < entries.size

  about slot_among(entries, position), entries[index]
  claim if entries[index].value.start <= position < entries[index].key {
    identical(slot_among(entries, position), entries[index].value.at(position))
  }
}

proof fn slot_needs_a_piece<Item: Copy + Owned>(entries: [Entry<Int, Piece<Item>>], position: Int) {
  about slot_among(entries, position)
  claim slot_among(entries, position) is none
    or any entry in entries { entry.value.start <= position < entry.key }
}

proof fn counts_add_up<Item: Copy + Owned>(
  entries: [Entry<Int, Piece<Item>>],
  start: Int,
  middle: Int,
  end: Int,
) {
  require start <= middle <= end
  decreases end - middle
  claim count_among(entries, start, end)
    == count_among(entries, start, middle) + count_among(entries, middle, end)

  if middle < end { counts_add_up(entries, start, middle, end - 1) }
}

proof fn empty_range_counts_nothing<Item: Copy + Owned>(
  entries: [Entry<Int, Piece<Item>>],
  start: Int,
  end: Int,
) {
  require every position in start..end { slot_among(entries, position) is none }
  decreases end - start
  claim count_among(entries, start, end) == 0

  if start < end { empty_range_counts_nothing(entries, start, end - 1) }
}

proof fn full_range_counts_its_size<Item: Copy + Owned>(
  entries: [Entry<Int, Piece<Item>>],
  start: Int,
  end: Int,
) {
  require start <= end, every position in start..end { slot_among(entries, position) is not none }
  decreases end - start
  claim count_among(entries, start, end) == end - start

  if start < end { full_range_counts_its_size(entries, start, end - 1) }
}

proof fn same_slots_count_the_same<Item: Copy + Owned>(
  a: [Entry<Int, Piece<Item>>],
  b: [Entry<Int, Piece<Item>>],
  start: Int,
  end: Int,
) {
  require every position in start..end {
    (slot_among(a, position) is none) == (slot_among(b, position) is none)
  }

  decreases end - start
  claim count_among(a, start, end) == count_among(b, start, end)

  if start < end { same_slots_count_the_same(a, b, start, end - 1) }
}

// Two lists differ only in a range, which is empty in the first and full in the second.
proof fn filling_adds_to_the_count<Item: Copy + Owned>(
  empty: [Entry<Int, Piece<Item>>],
  full: [Entry<Int, Piece<Item>>],
  start: Int,
  end: Int,
) {
  require 0 <= start <= end <= Int.max_value()
  require every position in 0..Int.max_value() {
    if start <= position < end {
      slot_among(empty, position) is none and slot_among(full, position) is not none
    } else {
      (slot_among(empty, position) is none) == (slot_among(full, position) is none)
    }
  }

  claim count_among(full, 0, Int.max_value())
    == count_among(empty, 0, Int.max_value()) + end - start

  // Split the first count into the positions before the range, in it and after it.
  counts_add_up(empty, 0, start, end)
  counts_add_up(empty, 0, end, Int.max_value())  // This splits off those after it.

  // Split the second in the same way.
  counts_add_up(full, 0, start, end)
  counts_add_up(full, 0, end, Int.max_value())

  // The outer parts match.
  same_slots_count_the_same(empty, full, 0, start)
  same_slots_count_the_same(empty, full, end, Int.max_value())

  // So only the middle one differs.
  empty_range_counts_nothing(empty, start, end)
  full_range_counts_its_size(full, start, end)
}
