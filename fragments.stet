// Rebuilds one long sequence from fragments that arrive at arbitrary offsets, and that may repeat,
// overlap or disagree.

pub module

import ./pieces { Pieces }

// What happened to a fragment that was accepted.
pub data Report {
  late: Size = 0,  // How many of its items were trimmed, as their positions had been handed over.
}

// Why a fragment was rejected. The buffer is as it was.
pub type Rejection = out_of_range

Rejection is Shown {
  fn text(self) -> Text {
    match self {
      :out_of_range => "the fragment starts before 0, or ends past the largest Int"
    }
  }
}

// The next part of the sequence, whose first item is at offset.
pub data Prefix<Item: Owned> { offset: Int, items: List<Item> }

pub type Buffer<Item: Equal + Copy + Owned> {
  pub readonly front: Int,  // Everything before this position has been handed over.
  pieces: Pieces<Item>,
}

pub fn Buffer.new() -> Buffer<Item> { Buffer { front: 0, pieces: Pieces.new() } }

// Returns the item at a position, if it has arrived and hasn't been handed over.
pub fn Buffer.get(self, position: Int) -> Item? { @pieces.get(position) }

// Returns the source of the item that `get` returns.
pub fn Buffer.source_at(self, position: Int) -> Text? { @pieces.source_at(position) }

// The number of items that are waiting to be handed over.
pub fn Buffer.held_count(self) -> Size { @pieces.item_count }

// Adds a fragment whose first item belongs at offset.
pub fn Buffer.add(edit self, offset: Int, items: [Item], source: Str) -> Report fails Rejection {
  if offset < 0 or offset > Int.max_value() - items.size { fail :out_of_range }

  late = (@front - offset).clamp(0, items.size)
  @pieces.fill(offset + late, items[late..], source)
  Report { late }
}

// Removes and returns the items from the front up to the first hole, which may be no items.
pub fn Buffer.hand_over(edit self) -> Prefix<Item> {
  var prefix = Prefix<Item> { offset: @front, items: [] }
  while @pieces.pop_at(@front) is some(piece) {
    @front = piece.end()
    prefix.items.append(take piece.items)
  }

  prefix
}
