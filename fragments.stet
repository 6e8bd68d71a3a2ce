// Rebuilds one long sequence from fragments that arrive at arbitrary offsets, and that may repeat,
// overlap or disagree.

pub module

import ./pieces { Pieces }
import ./spans { add_stretch }

// The positions from `start` up to, but not including, `end`.
pub type Span = spans.Span

// A `span` whose items came from one `source`. A list of these is in order, and neighbors that have
// the same source are joined.
pub type Stretch = spans.Stretch

// What to do where a fragment overlaps items that the buffer holds.
pub type Policy =
  | first_wins  // Keep the held items.
  | last_wins   // Replace them, and credit the new source even where the items are the same.
  | reject      // Keep them, and reject the whole fragment if any of them differs.

// The most items that a buffer holds between calls. With no room at all, it could never advance.
pub type Capacity = Int where it >= 1

// What happened to a fragment that was accepted.
pub data Report {
  conflicts: List<Stretch> = [],  // Where it differed from held items, and who had supplied those.
  // What was dropped for lack of space, which may include its own items.
  dropped: List<Stretch> = [],
  late: Size = 0,  // How many of its items were trimmed, as their positions had been handed over.
  past_end: Size = 0,  // How many were trimmed, as they lie past the declared length.
}

// Why a fragment was rejected. The buffer is as it was.
pub type Rejection = out_of_range | conflicts(List<Stretch>)

Rejection is Shown {
  fn text(self) -> Text {
    match self {
      :out_of_range => "the fragment starts before 0, or ends past the largest Int"
      :conflicts(conflicts) => "the fragment disagrees with {conflicts}"
    }
  }
}

// Why a length was refused. The buffer is as it was.
pub type LengthError =
  | already_declared(Int)  // It isn't the length that was declared before.
  | before_front(Int)      // It's less than the number of items that have been handed over.

LengthError is Shown {
  fn text(self) -> Text {
    match self {
      :already_declared(length) => "the length was already declared as {length}"
      :before_front(front) => "the length can't be less than {front}"
    }
  }
}

// The next part of the sequence, whose first item is at offset.
pub data Prefix<Item: Owned> { offset: Int, items: List<Item>, stretches: List<Stretch> }

pub type Buffer<Item: Equal + Copy + Owned> {
  pub readonly policy: Policy,
  pub readonly capacity: Capacity?,
  pub readonly front: Int,  // Everything before this position has been handed over.
  pub readonly end: Int,    // How far the sequence is known to reach.
  is_end_declared: Bool,    // Until it is, the end is that of the farthest fragment.
  pieces: Pieces<Item>,
}

// Returns an empty buffer. If it has no capacity, it never drops anything.
pub fn Buffer.new(policy: Policy, capacity: Capacity? = none) -> Buffer<Item> {
  Buffer { policy, capacity, front: 0, end: 0, is_end_declared: false, pieces: Pieces.new() }
}

// Returns the item at a position, if it has arrived and hasn't been handed over.
pub fn Buffer.get(self, position: Int) -> Item? { @pieces.get(position) }

// Returns the source of the item that `get` returns.
pub fn Buffer.source_at(self, position: Int) -> Text? { @pieces.source_at(position) }

// The number of items that are waiting to be handed over.
pub fn Buffer.held_count(self) -> Size { @pieces.item_count }

// Returns the total length, if it has been declared.
pub fn Buffer.length(self) -> Int? {
  if @is_end_declared { @end } else { none }
}

// Whether the length has been declared, and every item has been handed over.
pub fn Buffer.is_finished(self) -> Bool { @length() == @front }

// Returns the ranges that are still missing between the front and the end, in order.
pub fn Buffer.holes(self) -> List<Span> { @pieces.gaps(Span { start: @front, end: @end }) }

// Returns the sources of the items that are waiting to be handed over.
pub fn Buffer.stretches(self) -> List<Stretch> { @pieces.stretches_from(@front) }

// Adds a fragment whose first item belongs at offset.
pub fn Buffer.add(edit self, offset: Int, items: [Item], source: Str) -> Report fails Rejection {
  if offset < 0 or offset > Int.max_value() - items.size { fail :out_of_range }

  late = (@front - offset).clamp(0, items.size)
  past_end = if @is_end_declared { (offset + items.size - @end).clamp(0, items.size) } else { 0 }
  start = offset + late
  usable = items[late..items.size - past_end]
  conflicts = @pieces.differences(start, usable)
  match @policy {
    :first_wins => {}
    :last_wins => @pieces.erase(Span { start, end: start + usable.size })
    :reject => if not conflicts.is_empty() { fail :conflicts(conflicts) }
  }

  @pieces.fill(start, usable, source)
  if not usable.is_empty() { @end = max(@end, start + usable.size) }
  dropped = if @capacity is some(capacity) { @pieces.keep_nearest(capacity) } else { [] }
  Report { conflicts, dropped, late, past_end }
}

// Declares the total length of the sequence. Any items that are held past it are cut off, and the
// result says which. Declaring the same length again does nothing.
pub fn Buffer.declare_length(edit self, length: Int) -> List<Stretch> fails LengthError {
  if @is_end_declared and length != @end { fail :already_declared(@end) }
  if length < @front { fail :before_front(@front) }

  @end = length
  @is_end_declared = true
  @pieces.truncate(length)
}

// Removes and returns the items from the front up to the first hole, which may be no items.
pub fn Buffer.hand_over(edit self) -> Prefix<Item> {
  var prefix = Prefix<Item> { offset: @front, items: [], stretches: [] }
  while @pieces.pop_at(@front) is some(piece) {
    @front = piece.end()
    add_stretch(edit prefix.stretches, piece.span(), piece.source)
    prefix.items.append(take piece.items)
  }

  prefix
}
