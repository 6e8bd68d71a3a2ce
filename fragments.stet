// Rebuilds one long sequence from fragments that arrive at arbitrary offsets, and that may repeat,
// overlap or disagree.

pub module

must only panic explicitly

import ./item_types
import ./pieces { Pieces, conflict, slot_of }
import ./span_set { SpanSet }
import ./spans { add_stretch, are_apart, are_joined, covers, end_by, is_before, source_in }

// The positions from `start` up to, but not including, `end`.
pub type Span = spans.Span

// A `span` whose items came from one `source`. A list of these is in order, and neighbors that have
// the same source are joined.
pub type Stretch = spans.Stretch

// What an item's type has to meet, as nearly every type that has `==` does. Items that hold NaNs
// are compared part by part. To allow that for a record that has private fields, or skips a field
// for another trait, write `pub T is Comparable { may read }` in its module, or else such items
// always conflict. A record with its own test for `==` can give `parts_agree` in that line.
pub trait Comparable = item_types.Comparable

// Whether two values are equal, apart from NaNs that they both have in the same places. Items
// conflict unless they agree. Use it in your own `parts_agree`, for each part that may hold a NaN.
pub fn agree<T: Comparable>(a: T, b: T) -> Bool { item_types.agree(a, b) }

// What to do where a fragment overlaps items that the buffer holds.
pub type Policy =
  | first_wins  // Keep the held items.
  | last_wins   // Replace them, and credit the new source even where the items are the same.
  | reject      // Keep them, and reject the whole fragment if any of them differs.

// The most items that a buffer holds between calls. With no room at all, it could never advance.
pub type Capacity = Int where it >= 1

// How many items have to be held before a hand-over stops waiting for what's missing at the front.
pub type Patience = Int where it >= 1

// What happened to a fragment that was accepted.
pub data Report {
  conflicts: List<Stretch> = [],  // Where it differed from held items, and who had supplied those.
  dropped: List<Stretch> = [],  // What there was no room for, which may include its own items.
  late: Size = 0,  // How many of its items were trimmed, as their positions had been handed over.
  past_end: Size = 0,  // How many were trimmed, as they lie past the declared length.
  cut_off: List<Stretch> = [],  // If it was marked as the last, the held items past its end.
}

// Why a fragment was rejected. The buffer is as it was.
pub type Rejection =
  | out_of_range              // Its offset is negative, or its end doesn't fit in an Int.
  | conflicts(List<Stretch>)  // The policy is `reject`, and it differs from these held items.

// A fragment can have millions of conflicts, and its message has to fit in a log.
const max_conflicts_shown = 3

Rejection is Shown {
  fn text(self) -> Text {
    match self {
      :out_of_range => "the fragment starts before 0, or ends past the largest Int"
      :conflicts(conflicts) => {
        text = "the fragment disagrees with {conflicts.first_items(max_conflicts_shown)}"
        more = conflicts.size - max_conflicts_shown
        if more > 0 { "{text} and {more} more" } else { text }
      }
    }
  }
}

// Why a length was refused. The buffer is as it was.
pub type LengthError =
  | already_declared(Int)  // It isn't the length that was declared before.
  | before_front(Int)      // It's less than the number of positions that have been handed over.

LengthError is Shown {
  fn text(self) -> Text {
    match self {
      :already_declared(length) => "the length was already declared as {length}"
      :before_front(front) => "the length can't be less than {front}"
    }
  }
}

// The next part of the sequence, and who supplied it. The first item is at offset. The stretches
// count from the start of the whole sequence too, and not from the start of this part.
pub data Prefix<Item: Owned> {
  offset: Int,
  items: List<Item>,
  stretches: List<Stretch>,
  lost: Span? = none,  // The positions that were passed without items, which end at offset.
}

// Holds the items that have arrived until they're handed over.
pub type Buffer<Item: Comparable + Copy + Owned> {
  pub readonly policy: Policy,
  pub readonly capacity: Capacity?,
  pub readonly front: Int,        // All before this has been handed over, as an item or as lost.
  pub readonly end: Int,          // How far the sequence is known to reach.
  pub readonly lost_passed: Int,  // How many of the positions before the front were lost.
  is_end_declared: Bool,          // Until it is, the end is that of the farthest fragment.
  pieces: Pieces<Item>,
  lost: SpanSet,  // What has been given up, and hasn't been passed or supplied since.
}
  claim 0 <= @lost_passed <= @front <= @end
  claim every position: Int { @front <= position < @end or @pieces.at(position) is none }
  claim every position: Int {
    if @lost.has(position) { @front <= position < @end and @pieces.at(position) is none }
  }

  claim if @capacity is some(capacity) { @pieces.item_count <= capacity }
  claim every method {
    @front >= old @front and @policy == old @policy and @capacity == old @capacity
  }
  claim every method except [hand_over] {
    @front == old @front and @lost_passed == old @lost_passed
  }
  claim every method {
    if old @is_end_declared { @is_end_declared and @end == old @end }
  }
  claim every method except [give_up] {
    every position: Int {
      if @lost.has(position) { (old self).lost.has(position) }
    }
  }

// Returns an empty buffer. If it has no capacity, it never drops anything.
pub fn Buffer.new(policy: Policy, capacity: Capacity? = none) -> Buffer<Item> {
  claim result.policy == policy and result.capacity == capacity
  claim result.front == 0 and result.end == 0 and result.length() is none
  claim result.lost_passed == 0 and every position: Int { not result.is_lost(position) }

  Buffer {
    policy,
    capacity,
    front: 0,
    end: 0,
    lost_passed: 0,
    is_end_declared: false,
    pieces: Pieces.new(),
    lost: SpanSet.new(),
  }
}

// Returns the item at a position, if it has arrived and hasn't been handed over.
pub fn Buffer.get(self, position: Int) -> Item? {
  claim identical(result, @at(position)?.item)

  @pieces.get(position)
}

// Returns the source of the item that `get` returns.
pub fn Buffer.source_at(self, position: Int) -> Text? {
  claim result == @at(position)?.source

  @pieces.source_at(position)
}

// The number of items that are waiting to be handed over.
pub fn Buffer.held_count(self) -> Int {
  claim result == @pieces.count_in(0, Int.max_value())

  @pieces.item_count
}

// Returns the total length, if it has been declared.
pub fn Buffer.length(self) -> Int? {
  claim (result is not none) == @is_end_declared and (result else @end) == @end

  if @is_end_declared { @end } else { none }
}

// Whether the length has been declared, and every position has been handed over, as an item or as
// lost.
pub fn Buffer.is_finished(self) -> Bool {
  claim result == (@is_end_declared and @front == @end)

  @length() == @front
}

// Returns the ranges between the front and the end that are still missing and aren't lost, in
// order.
pub fn Buffer.holes(self) -> List<Span> {
  claim terminates
  claim are_apart(result)
  claim every position: Int { covers(result, position) == @is_in_hole(position) }

  @holes_in(Span { start: @front, end: @end })
}

fn Buffer.holes_in(self, span: Span) -> List<Span> { @lost.subtract_from(@pieces.gaps(span)) }

// Returns the lost ranges that the front hasn't passed, in order.
pub fn Buffer.lost_ranges(self) -> List<Span> {
  claim terminates
  claim are_apart(result)
  claim every position: Int { covers(result, position) == @is_lost(position) }

  @lost.list()
}

// Returns the sources of the items that are waiting to be handed over.
pub fn Buffer.stretches(self) -> List<Stretch> {
  claim terminates
  claim are_joined(result)
  claim every position: Int { source_in(result, position) == @at(position)?.source }

  @pieces.stretches_from(@front)
}

// Adds a copy of a fragment whose first item belongs at offset. Any part that's before the front or
// past the declared length is trimmed, and the policy settles any part that overlaps held items. If
// the buffer is then over its capacity, the items that are farthest from the front are dropped.
// A lost position takes an item as a hole does, and is no longer lost even if that item is dropped.
pub fn Buffer.add(edit self, offset: Int, items: [Item], source: Str) -> Report fails Rejection {
  spec before = old self

  claim terminates
  claim succeeds == before.accepts(offset, items)
  claim if fails { identical(self, before) }
  claim (fails :out_of_range) == not is_in_range(offset, items.size)
  claim if fails :conflicts(found) { before.has_conflicts(offset, items, found) }
  claim if succeeds { before.has_conflicts(offset, items, result.conflicts) }
  claim if succeeds { @has_stored(before, offset, items, source, result.dropped) }
  claim if succeeds { @has_accounted_for(before, offset, items.size, result) }

  // It leaves the length alone.
  claim @front == before.front and @is_end_declared == before.is_end_declared
  claim if succeeds { result.cut_off.is_empty() }

  end = end_of(offset, items.size)
  late = (@front - offset).clamp(0, items.size)
  past_end = if @is_end_declared { (end - @end).clamp(0, items.size) } else { 0 }
  start = offset + late
  usable = items[late..items.size - past_end]
  span = Span { start, end: start + usable.size }
  conflicts = @pieces.differences(start, usable)
  if @policy == :reject and not conflicts.is_empty() { fail :conflicts(conflicts) }

  match @policy {
    :first_wins | :reject => @pieces.fill(start, usable, source)
    :last_wins => @pieces.overwrite(start, usable, source)
  }

  @lost.erase(span)
  if not usable.is_empty() { @end = max(@end, span.end) }
  dropped = if @capacity is some(capacity) { @pieces.keep_nearest(capacity) } else { [] }
  Report { conflicts, dropped, late, past_end }
}

// Adds a fragment that carries a flag to say whether it's the last. If it isn't, this is `add`. If
// it is, its end is declared as the length too, and the report says which held items that cut off.
// It's rejected for being out of range, or else for its length, or else for its conflicts.
//
// This is apart from `add` so that a caller who marks nothing has no LengthError to handle.
pub fn Buffer.add_flagged(
  edit self,
  offset: Int,
  items: [Item],
  source: Str,
  is_last: Bool,
) -> Report fails Rejection | LengthError {
  spec before = old self
  spec end = offset + items.size
  spec gives_length = is_last and is_in_range(offset, items.size)
  spec is_other_length = gives_length and (before.length() else end) != end
  spec is_before_front = gives_length and not is_other_length and end < before.front

  // Marking adds two reasons to fail.
  claim succeeds == (before.accepts(offset, items) and not is_other_length and not is_before_front)
  claim (fails LengthError.already_declared(_)) == is_other_length
  claim (fails LengthError.before_front(_)) == is_before_front
  claim if fails LengthError.already_declared(earlier) { before.length() == earlier }
  claim if fails LengthError.before_front(front) { front == before.front }

  // It also sets the length, and cuts off what was held past that.
  claim if succeeds {
    @length() == if is_last { some(end) } else { before.length() }
  }

  claim if succeeds {
    are_joined(result.cut_off) and every position: Int {
      source_in(result.cut_off, position)
        == if is_last and position >= end { before.at(position)?.source } else { none }
    }
  }

  // The rest is just what `add` claims.
  claim terminates
  claim if fails { identical(self, before) }
  claim (fails Rejection.out_of_range) == not is_in_range(offset, items.size)
  claim if fails Rejection.conflicts(found) { before.has_conflicts(offset, items, found) }
  claim if succeeds { before.has_conflicts(offset, items, result.conflicts) }
  claim if succeeds { @has_stored(before, offset, items, source, result.dropped) }
  claim if succeeds { @has_accounted_for(before, offset, items.size, result) }

  if not is_last { return @add(offset, items, source) }

  // A length can't be taken back, so anything that would reject the fragment is found first.
  length = end_of(offset, items.size)
  @check_length(length)
  if @policy == :reject {
    conflicts = @pieces.differences(offset, items)
    if not conflicts.is_empty() { fail Rejection.conflicts(conflicts) }
  }

  // What's cut off makes room, so that comes before anything is dropped.
  cut_off = @declare_length(length)
  Report { ..@add(offset, items, source), cut_off }
}

// Returns where a fragment ends, or fails if it's out of range.
fn end_of(offset: Int, size: Size) -> Int fails Rejection {
  if offset < 0 or offset > Int.max_value() - size { fail :out_of_range }

  offset + size
}

// Declares the total length of the sequence. Any items that are held past it are cut off, and the
// result says which. Lost positions past it are discarded. Declaring the same length again does
// nothing.
pub fn Buffer.declare_length(edit self, length: Int) -> List<Stretch> fails LengthError {
  spec declared = (old self).length() else length

  claim terminates
  claim succeeds == (length >= old @front and declared == length)

  // If a length is wrong in both ways, the error names the one length that would be accepted.
  claim (fails :already_declared(_)) == (declared != length)
  claim if fails :already_declared(earlier) { earlier == declared }
  claim if fails :before_front(front) { front == old @front }
  claim if succeeds {
    @length() == length and @front == old @front
  } else {
    identical(self, old self)
  }

  claim if succeeds {
    are_joined(result) and every position: Int {
      if position < length {
        identical(@at(position), (old self).at(position)) and source_in(result, position) is none
      } else {
        @at(position) is none and source_in(result, position) == (old self).at(position)?.source
      }
    }
  }

  claim if succeeds {
    every position: Int {
      @is_lost(position) == ((old self).is_lost(position) and position < length)
    }
  }

  @check_length(length)

  @end = length
  @is_end_declared = true
  @lost.erase(Span { start: length, end: Int.max_value() })
  @pieces.truncate(length)
}

// Fails if this length can't be declared.
fn Buffer.check_length(self, length: Int) fails LengthError {
  if @is_end_declared and length != @end { fail :already_declared(@end) }
  if length < @front { fail :before_front(@front) }
}

// Gives up on the holes from start up to, but not including, end, and returns the ranges that this
// made lost. Any part before the front or past the buffer's end is ignored.
pub fn Buffer.give_up(edit self, start: Int, end: Int) -> List<Span> {
  claim terminates
  claim are_apart(result)
  claim every position: Int {
    covers(result, position) == (start <= position < end and (old self).is_in_hole(position))
  }

  claim every position: Int {
    @is_lost(position) == ((old self).is_lost(position) or covers(result, position))
  }

  claim identical(self, Buffer { ..old self, lost: @lost })

  low = max(start, @front)
  high = min(end, @end)
  if low >= high { return [] }

  holes = @holes_in(Span { start: low, end: high })
  for hole in holes { @lost.add(hole) }
  holes
}

// Passes any lost positions at the front. Then removes and returns the items that follow, up to the
// next position that has none. Repeat it until it gives neither a lost range nor items.
//
// If it's given a patience, and at least that many items are held, it passes everything up to the
// first of them as lost.
pub fn Buffer.hand_over(edit self, patience: Patience? = none) -> Prefix<Item> {
  spec is_out_of_patience = patience is some(limit) and old @pieces.item_count >= limit

  claim terminates
  claim if result.lost is some(lost) {
    old @front == lost.start < lost.end == result.offset
  } else {
    old @front == result.offset
  }

  claim every position in old @front..result.offset {
    (old self).at(position) is none and (is_out_of_patience or (old self).is_lost(position))
  }

  claim not (old self).is_lost(result.offset)
  claim if is_out_of_patience { not result.items.is_empty() }
  claim @lost_passed == old @lost_passed + result.offset - old @front
  claim @front == result.offset + result.items.size
  claim (old self).at(@front) is none
  claim (old self).has_prefix(result)
  claim every position: Int {
    identical(@at(position), if position < @front { none } else { (old self).at(position) })
  }

  claim every position: Int {
    @is_lost(position) == ((old self).is_lost(position) and position >= @front)
  }

  claim @end == old @end and @is_end_declared == old @is_end_declared

  offset = @next_offset(patience)
  var prefix = Prefix<Item> { offset, items: [], stretches: [] }
  if @front < offset {
    passed = Span { start: @front, end: offset }
    prefix.lost = passed
    @lost.erase(passed)
    @lost_passed += passed.size()
    @front = offset
  }

  while @pieces.pop_at(@front) is some(piece) {
    invariant prefix.offset == offset and @front == offset + prefix.items.size and @front <= @end
    invariant (old self).has_prefix(prefix) and end_by(prefix.stretches, @front)
    invariant every position: Int {
      identical(
        @pieces.at(position),
        if position < @front { none } else { (old self).at(position) },
      )
    }

    decreases @end - @front

    prove (old self).at(piece.exact_end() - 1) is not none
    @front = piece.end()
    add_stretch(edit prefix.stretches, piece.span(), piece.source)
    prefix.items.append(take piece.items)
  }

  prefix
}

// Returns where a hand-over's items would start. It passes everything before that as lost.
fn Buffer.next_offset(self, patience: Patience?) -> Int {
  if patience is some(limit)
      and @held_count() >= limit
      and @pieces.first_position() is some(first) {
    first
  } else {
    @lost.skip(@front)
  }
}

// The claims above are written in terms of these definitions, which are never compiled.

// An `item`, and the `source` that supplied it.
pub type Slot<Item> = pieces.Slot<Item>

// The item that's held at a position, and its source.
pub spec fn Buffer.at(self, position: Int) -> Slot<Item>? { @pieces.at(position) }

// Whether a position is lost, and the front hasn't passed it.
pub spec fn Buffer.is_lost(self, position: Int) -> Bool { @lost.has(position) }

pub spec fn Buffer.is_in_hole(self, position: Int) -> Bool {
  @front <= position < @end and @at(position) is none and not @is_lost(position)
}

spec fn is_in_range(offset: Int, size: Int) -> Bool {
  offset >= 0 and offset + size <= Int.max_value()
}

// Whether a fragment is accepted, leaving aside any length that it gives.
spec fn Buffer.accepts(self, offset: Int, items: [Item]) -> Bool {
  disagrees = any position in offset..offset + items.size {
    conflict(@at(position), offset, items, position) is not none
  }

  is_in_range(offset, items.size) and not (@policy == :reject and disagrees)
}

// In the next two, self is the buffer once it has accepted a fragment. They go by the length that
// it has then, so they're the same whether or not the fragment was marked.

// Up to the first item that's dropped, the buffer holds what the policy chose. From there on it
// holds nothing, and `dropped` lists all that it would have held. It only drops to its capacity.
spec fn Buffer.has_stored(
  self,
  before: Buffer<Item>,
  offset: Int,
  items: [Item],
  source: Str,
  dropped: [Stretch],
) -> Bool {
  (dropped.is_empty() or @capacity == @held_count())
    and are_joined(dropped)
    and every position: Int {
      chosen = if position < @front or @is_past_length(position) {
        none
      } else {
        before.choice(slot_of(offset, items, source, position), position)
      }

      if is_before(position, dropped) {
        identical(@at(position), chosen) and source_in(dropped, position) is none
      } else {
        @at(position) is none and source_in(dropped, position) == chosen?.source
      }
    }
}

// The report counts what was trimmed from the fragment. The end reaches the fragment's, unless
// there's a length. What was lost still is, unless the fragment covers it or it's past the length.
spec fn Buffer.has_accounted_for(
  self,
  before: Buffer<Item>,
  offset: Int,
  size: Int,
  report: Report,
) -> Bool {
  end = offset + size
  report.late == max(0, min(end, @front) - offset)
    and report.past_end == (if @is_end_declared { max(0, end - max(offset, @end)) } else { 0 })
    and (@is_end_declared or @end == if size == 0 { before.end } else { max(before.end, end) })
    and every position: Int {
      @is_lost(position)
        == (before.is_lost(position)
          and not offset <= position < end
          and not @is_past_length(position))
    }
}

spec fn Buffer.is_past_length(self, position: Int) -> Bool { @is_end_declared and position >= @end }

// What the policy chooses for a position, between what's held and what a fragment offers.
spec fn Buffer.choice(self, offered: Slot<Item>?, position: Int) -> Slot<Item>? {
  match @policy {
    :first_wins | :reject => @at(position) else offered
    :last_wins => offered else @at(position)
  }
}

// These are exactly the places where a fragment differs from what's held.
spec fn Buffer.has_conflicts(self, offset: Int, items: [Item], conflicts: [Stretch]) -> Bool {
  are_joined(conflicts) and every position: Int {
    source_in(conflicts, position) == conflict(@at(position), offset, items, position)
  }
}

// The buffer holds each of the prefix's items, from the source that the prefix gives for it.
spec fn Buffer.has_prefix(self, prefix: Prefix<Item>) -> Bool {
  end = prefix.offset + prefix.items.size
  (every position in prefix.offset..end {
    identical(@at(position)?.item, some(prefix.items[position - prefix.offset]))
  })
    and are_joined(prefix.stretches)
    and every position: Int {
      source_in(prefix.stretches, position)
        == if prefix.offset <= position < end { @at(position)?.source } else { none }
    }
}
