// Compares the package with a plain version that has a slot for each position. The plain version is
// written from SPEC.md and NOTES.md, and calls none of the package's code.
import fragments {
  Buffer, Capacity, LengthError, Patience, Policy, Prefix, Rejection, Report, Span, Stretch,
}
import random

data Slot { item: u8, source: Text }

data Model {
  policy: Policy,
  capacity: Int?,
  slots: List<Slot?> = [],  // One for each position that's known to exist.
  lost: Set<Int> = Set(),
  front: Int = 0,
  lost_passed: Int = 0,
  length: Int? = none,
}

// Returns none if the fragment is rejected, and then has changed nothing.
fn Model.add(edit self, offset: Int, items: [u8], source: Str) -> Report? {
  var report = Report { conflicts: @conflicts(offset, items) }
  if @policy == :reject and not report.conflicts.is_empty() { return none }

  for index, item in items {
    position = offset + index
    if position < @front {
      report.late += 1
    } else if @length is some(length) and position >= length {
      report.past_end += 1
    } else {
      @slots.grow_to(position + 1, none)
      _ = @lost.swap_remove(position)
      if @slots[position] is none or @policy == :last_wins {
        @slots[position] = Slot { item, source }
      }
    }
  }

  var kept = 0, dropped = List<(Int, Text)>()
  for position in @front..@slots.size {
    slot = @slots[position] else continue
    if kept == @capacity {
      dropped.push((position, slot.source))
      @slots[position] = none
    } else {
      kept += 1
    }
  }

  report.dropped = joined(dropped)
  report
}

fn Model.conflicts(self, offset: Int, items: [u8]) -> List<Stretch> {
  var found = List<(Int, Text)>()
  for index, item in items {
    if @slot(offset + index) is some(slot) and slot.item != item {
      found.push((offset + index, slot.source))
    }
  }

  joined(found)
}

// Returns why a length would be refused, or none if it wouldn't be.
fn Model.length_error(self, length: Int) -> LengthError? {
  match @length {
    some(declared) => if length == declared { none } else { :already_declared(declared) }
    none => if length >= @front { none } else { :before_front(@front) }
  }
}

// Returns none if the length is refused.
fn Model.declare_length(edit self, length: Int) -> List<Stretch>? {
  if @length_error(length) is not none { return none }

  cut = @stretches(length, @slots.size)
  @slots.truncate(length)
  @slots.grow_to(length, none)
  @lost.retain(position => position < length)
  @length = length
  cut
}

// Returns none if the fragment is rejected, and then has changed nothing.
fn Model.add_last(edit self, offset: Int, items: [u8], source: Str) -> Report? {
  var trial = copy self
  cut_off = try trial.declare_length(offset + items.size)
  report = try trial.add(offset, items, source)
  self = trial
  Report { ..report, cut_off }
}

fn Model.give_up(edit self, start: Int, end: Int) -> List<Span> {
  found = @spans_where(position => start <= position < end and @is_in_hole(position))
  for span in found {
    for position in span.start..span.end { _ = @lost.add(position) }
  }

  found
}

fn Model.hand_over(edit self, patience: Int?) -> Prefix<u8> {
  start = @front
  is_out_of_patience = patience is some(limit) and @slot(@front) is none and @held_count() >= limit
  while @lost.has(@front) or (is_out_of_patience and @slot(@front) is none) {
    _ = @lost.swap_remove(@front)
    @lost_passed += 1
    @front += 1
  }

  offset = @front
  var items = List<u8>()
  while @slot(@front) is some(slot) {
    items.push(slot.item)
    @front += 1
  }

  lost: Span? = if start < offset { Span { start, end: offset } } else { none }
  Prefix { offset, items, stretches: @stretches(offset, @front), lost }
}

fn Model.held_count(self) -> Int { @slots[@front..].count(slot => slot is not none) }

fn Model.slot(self, position: Int) -> Slot? {
  if @front <= position < @slots.size { @slots[position] } else { none }
}

fn Model.stretches(self, start: Int, end: Int) -> List<Stretch> {
  var found = List<(Int, Text)>()
  for position in start..end {
    if @slots[position] is some(slot) { found.push((position, slot.source)) }
  }

  joined(found)
}

fn Model.is_in_hole(self, position: Int) -> Bool {
  @slots[position] is none and not @lost.has(position)
}

// The positions between the front and the end that pass a test.
fn Model.spans_where(self, passes: fn(Int) -> Bool) -> List<Span> {
  var found = List<(Int, Text)>()
  for position in @front..@slots.size {
    if passes(position) { found.push((position, "")) }
  }

  joined(found).map(stretch => stretch.span)
}

// Turns single positions into the longest stretches that they make.
fn joined(positions: [(Int, Text)]) -> List<Stretch> {
  var stretches = List<Stretch>(), first = 0
  for index, (position, source) in positions {
    if positions.get(index + 1) is some(next) and next.0 == position + 1 and next.1 == source {
      continue
    }

    stretches.push(Stretch { span: Span { start: positions[first].0, end: position + 1 }, source })
    first = index + 1
  }

  stretches
}

// A buffer and its model, which are given the same calls and have to give the same answers.
data Pair { buffer: Buffer<u8>, model: Model }

fn Pair.new(policy: Policy, capacity: Capacity?) -> Pair {
  Pair { buffer: Buffer.new(policy, capacity), model: Model { policy, capacity } }
}

fn Pair.add(edit self, offset: Int, items: [u8], source: Str) {
  conflicts = @model.conflicts(offset, items)
  expected = @model.add(offset, items, source)
  report = @buffer.add(offset, items, source) catch rejection {
    expect expected is none and rejection == :conflicts(conflicts)
    return
  }

  expect expected == report
}

fn Pair.add_flagged(edit self, offset: Int, items: [u8], source: Str, is_last: Bool) {
  conflicts = @model.conflicts(offset, items)
  length_error = if is_last { @model.length_error(offset + items.size) } else { none }
  expected = if is_last {
    @model.add_last(offset, items, source)
  } else {
    @model.add(offset, items, source)
  }

  report = @buffer.add_flagged(offset, items, source, is_last) catch failure {
    expect expected is none
    match failure {
      LengthError(error) => expect length_error == error
      Rejection(rejection) => expect length_error is none and rejection == :conflicts(conflicts)
    }

    return
  }

  expect expected == report
}

fn Pair.declare_length(edit self, length: Int) {
  expected = @model.declare_length(length)
  cut = @buffer.declare_length(length) catch error {
    expect expected is none and @model.length_error(length) == error
    return
  }

  expect expected == cut
}

fn Pair.give_up(edit self, start: Int, end: Int) {
  expect @buffer.give_up(start, end) == @model.give_up(start, end)
}

fn Pair.hand_over(edit self, patience: Patience? = none) {
  expect @buffer.hand_over(patience) == @model.hand_over(patience)
}

fn Pair.expect_same_state(self) {
  expect @buffer.front == @model.front and @buffer.end == @model.slots.size
  expect @buffer.length() == @model.length and @buffer.lost_passed == @model.lost_passed
  expect @buffer.is_finished() == (@model.length == @model.front)
  expect @buffer.holes() == @model.spans_where(position => @model.is_in_hole(position))
  expect @buffer.lost_ranges() == @model.spans_where(position => @model.lost.has(position))
  expect @buffer.stretches() == @model.stretches(@model.front, @model.slots.size)
  expect @buffer.held_count() == @model.held_count()
}

fn Pair.expect_same_items(self) {
  for position in -1..=@model.slots.size {
    expect @buffer.get(position) == @model.slot(position)?.item
    expect @buffer.source_at(position) == @model.slot(position)?.source
  }
}

// With so few positions, items and sources, fragments often touch, overlap, agree and disagree.
type Position = Int where 0 <= it <= 20
type Bit = u8 where it <= 1
type Bits = List<Bit> where it.size <= 8
type Source = north | south
type SmallCapacity = Int where 1 <= it <= 10
type SmallPatience = Int where 1 <= it <= 10
type Bound = Int where -2 <= it <= 30

type Step =
  | add(Position, Bits, Source)
  | add_flagged(Position, Bits, Source, Bool)
  | declare_length(Position)
  | give_up(Bound, Bound)
  | hand_over(SmallPatience?)

test "any calls give the plain version's answers" (
  policy: Policy,
  capacity: SmallCapacity?,
  steps: List<Step>,
) {
  var pair = Pair.new(policy, capacity)
  for step in steps {
    match step {
      :add(offset, bits, source) => pair.add(offset, bits.map(bit => u8(bit)), source.name)
      :add_flagged(offset, bits, source, is_last) => {
        pair.add_flagged(offset, bits.map(bit => u8(bit)), source.name, is_last)
      }
      :declare_length(length) => pair.declare_length(length)
      :give_up(start, end) => pair.give_up(start, end)
      :hand_over(patience) => pair.hand_over(patience)
    }

    pair.expect_same_state()
    pair.expect_same_items()
  }
}

test "all runs of three fragments over four positions give the plain version's answers" {
  var fragments = List<(Int, List<u8>)>()
  for offset in 0..4 {
    for size in 1..=4 - offset {
      for item in "ab".bytes { fragments.push((offset, List.filled(size, item))) }
    }
  }

  empty = Pair.new(each(Policy.all), each(none, 2))
  for first in fragments {
    for second in fragments {
      for third in fragments {
        var pair = copy empty
        pair.add(first.0, first.1, "north")
        pair.add(second.0, second.1, "south")
        pair.add(third.0, third.1, "north")
        pair.hand_over()
        pair.expect_same_state()
      }
    }
  }
}

test "fragments that are too long for one piece give the plain version's answers" {
  var pair = Pair.new(each(Policy.all), each(none, 15_000)), rng = random.new(each(1, 2))
  for _ in 0..20 {
    offset = max(0, pair.model.front + rng.below(24_000) - 4000)
    var items = List.filled_by(1 + rng.below(10_000), index => u8((offset + index) % 251))
    if rng.below(3) == 0 { items[rng.below(items.size)] = 255 }
    pair.add(offset, items, Source.all[rng.below(2)].name)
    if rng.below(4) == 0 { pair.hand_over() }
    pair.expect_same_state()
  }

  pair.expect_same_items()
}

// Random calls seldom give up on much before they've fixed a short length, so these runs are long,
// and stay just ahead of the front.
test "long runs that keep giving up give the plain version's answers" {
  var pair = Pair.new(each(Policy.all), each(none, 6)), rng = random.new(each(1, 2, 3))
  for step in 0..400 {
    start = max(0, pair.model.front + rng.below(24) - 2)
    match rng.below(5) {
      0 | 1 => {
        items = List.filled_by(rng.below(4), _ => u8(rng.below(2)))
        pair.add(start, items, Source.all[rng.below(2)].name)
      }
      2 | 3 => pair.give_up(start - 2, start + rng.below(8) - 3)
      else => pair.hand_over(Patience.of(rng.below(10)))
    }

    if step == 360 { pair.declare_length(pair.model.front + 12) }
    pair.expect_same_state()
  }

  pair.expect_same_items()
}

// Only the first marked fragment that's accepted can cut anything off, and a random run has one at
// most. So this tries every short one on a buffer that has passed, held and lost some positions.
test "every marked fragment in a busy buffer, sent twice, gives the plain version's answers" {
  var busy = Pair.new(each(Policy.all), each(none, 4))
  busy.add(0, "aa", "north")
  busy.hand_over()
  busy.add(3, "ab", "north")
  busy.add(5, "a", "south")
  busy.add(9, "b", "south")
  busy.give_up(7, 9)
  for offset in 0..=11 {
    for size in 0..=6 {
      for item in "ab".bytes {
        var pair = copy busy
        for _ in 0..2 {
          pair.add_flagged(offset, List.filled(size, item), "west", is_last: true)
          pair.expect_same_state()
          pair.expect_same_items()
          pair.hand_over()
        }
      }
    }
  }
}
