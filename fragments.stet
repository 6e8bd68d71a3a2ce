// Rebuilds one long sequence from fragments that arrive at arbitrary offsets, and that may repeat,
// overlap or disagree.

pub module

import ./pieces { Pieces }
import ./spans { add_stretch }

// The positions from `start` up to, but not including, `end`.
pub type Span = spans.Span

// A `span` whose items came from one `source`. A list of these is in order, and neighbors that have
// the same source are joined.
pub type Stretch = spans.Stretch

// What happened to a fragment that was accepted.
pub data Report {
  late: Size = 0,  // How many of its items were trimmed, as their positions had been handed over.
}

// Why a fragment was rejected. The buffer is as it was.
pub type Rejection = out_of_range

Rejection is Shown {
  fn text(self) -> Text {
    match self {
      :out_of_range => "the fragment starts before 0, or ends past the largest Int"
    }
  }
}

// The next part of the sequence, whose first item is at offset.
pub data Prefix<Item: Owned> { offset: Int, items: List<Item>, stretches: List<Stretch> }

pub type Buffer<Item: Equal + Copy + Owned> {
  pub readonly front: Int,  // Everything before this position has been handed over.
  pub readonly end: Int,    // How far the sequence is known to reach.
  pieces: Pieces<Item>,
}

pub fn Buffer.new() -> Buffer<Item> { Buffer { front: 0, end: 0, pieces: Pieces.new() } }

// Returns the item at a position, if it has arrived and hasn't been handed over.
pub fn Buffer.get(self, position: Int) -> Item? { @pieces.get(position) }

// Returns the source of the item that `get` returns.
pub fn Buffer.source_at(self, position: Int) -> Text? { @pieces.source_at(position) }

// The number of items that are waiting to be handed over.
pub fn Buffer.held_count(self) -> Size { @pieces.item_count }

// Returns the ranges that are still missing between the front and the end, in order.
pub fn Buffer.holes(self) -> List<Span> { @pieces.gaps(Span { start: @front, end: @end }) }

// Returns the sources of the items that are waiting to be handed over.
pub fn Buffer.stretches(self) -> List<Stretch> { @pieces.stretches_from(@front) }

// Adds a fragment whose first item belongs at offset.
pub fn Buffer.add(edit self, offset: Int, items: [Item], source: Str) -> Report fails Rejection {
  if offset < 0 or offset > Int.max_value() - items.size { fail :out_of_range }

  late = (@front - offset).clamp(0, items.size)
  @pieces.fill(offset + late, items[late..], source)
  if not items.is_empty() { @end = max(@end, offset + items.size) }
  Report { late }
}

// Removes and returns the items from the front up to the first hole, which may be no items.
pub fn Buffer.hand_over(edit self) -> Prefix<Item> {
  var prefix = Prefix<Item> { offset: @front, items: [], stretches: [] }
  while @pieces.pop_at(@front) is some(piece) {
    @front = piece.end()
    add_stretch(edit prefix.stretches, piece.span(), piece.source)
    prefix.items.append(take piece.items)
  }

  prefix
}
