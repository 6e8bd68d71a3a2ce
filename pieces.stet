// A sparse sequence: items at some positions, and nothing at the others. It knows nothing about
// policies, or about what has been handed over.

import sorted { SortedMap }
import ./spans { Span, Stretch, add_stretch }

// Consecutive items from one source.
pub data Piece<Item: Copy + Owned> { start: Int, items: List<Item>, source: Text }

pub fn Piece.end(self) -> Int { @start + @items.size }

pub fn Piece.span(self) -> Span { Span { start: @start, end: @end() } }

// No piece is empty, and no two overlap.
pub type Pieces<Item: Copy + Owned> {
  // Keyed by end, so that one search finds the piece that's at a position, or else the next one.
  by_end: SortedMap<Int, Piece<Item>>,
  pub readonly item_count: Size,
}

pub fn Pieces.new() -> Pieces<Item> { Pieces { by_end: SortedMap.new(), item_count: 0 } }

pub fn Pieces.get(self, position: Int) -> Item? {
  piece = try @first_ending_after(position)
  if piece.start <= position { piece.items[position - piece.start] } else { none }
}

pub fn Pieces.source_at(self, position: Int) -> Text? {
  piece = try @first_ending_after(position)
  if piece.start <= position { piece.source } else { none }
}

// Returns the parts of a span that have no items, in order.
pub fn Pieces.gaps(self, span: Span) -> List<Span> {
  var gaps = List<Span>(), position = span.start
  for entry in @by_end.iter().greater_than(span.start) {
    piece = entry.value
    if piece.start >= span.end { break }
    if position < piece.start { gaps.push(Span { start: position, end: piece.start }) }
    position = piece.end()
  }

  if position < span.end { gaps.push(Span { start: position, end: span.end }) }
  gaps
}

// Returns the sources of the items from a position on, in order.
pub fn Pieces.stretches_from(self, start: Int) -> List<Stretch> {
  var stretches = List<Stretch>()
  for entry in @by_end.iter().greater_than(start) {
    piece = entry.value
    span = Span { start: max(piece.start, start), end: piece.end() }
    add_stretch(edit stretches, span, piece.source)
  }

  stretches
}

// Stores those of the items whose positions are empty.
pub fn Pieces.fill(edit self, start: Int, items: [Item], source: Str) {
  for gap in @gaps(Span { start, end: start + items.size }) {
    @insert(Piece { start: gap.start, items: items[gap.start - start..gap.end - start], source })
  }
}

// Removes and returns the first piece, provided that it starts at this position.
pub fn Pieces.pop_at(edit self, position: Int) -> Piece<Item>? {
  first = try @by_end.first()
  if first.value.start == position { @remove(first.key) } else { none }
}

fn Pieces.first_ending_after(self, position: Int) -> read Piece<Item>? {
  var later = @by_end.iter().greater_than(position)
  (try later.next()).value
}

fn Pieces.insert(edit self, take piece: Piece<Item>) {
  @item_count += piece.items.size
  _ = @by_end.put(piece.end(), piece)
}

fn Pieces.remove(edit self, end: Int) -> Piece<Item> {
  piece = @by_end.remove(end) else panic("a piece ends there")
  @item_count -= piece.items.size
  piece
}
