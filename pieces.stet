// A sparse sequence: items at some positions, and nothing at the others. It knows nothing about
// policies, or about what has been handed over.

import sorted { SortedMap }
import ./spans { Span, Stretch, add_stretch }

// A longer fragment is stored as several pieces. Trimming a piece copies what's left of it, so this
// bounds the cost of a small change to a large fragment.
const max_piece_size = 4096

// Consecutive items from one source.
pub data Piece<Item: Copy + Owned> { start: Int, items: List<Item>, source: Text }

pub fn Piece.end(self) -> Int { @start + @items.size }

pub fn Piece.span(self) -> Span { Span { start: @start, end: @end() } }

// Returns a copy of some of the items. A list that was only truncated would keep all its memory.
fn Piece.part(self, start: Int, end: Int) -> Piece<Item> {
  Piece { start, items: @items[start - @start..end - @start], source: @source }
}

// No piece is empty, and no two overlap.
pub type Pieces<Item: Copy + Owned> {
  // Keyed by end, so that one search finds the piece that's at a position, or else the next one.
  by_end: SortedMap<Int, Piece<Item>>,
  pub readonly item_count: Size,
}

pub fn Pieces.new() -> Pieces<Item> { Pieces { by_end: SortedMap.new(), item_count: 0 } }

pub fn Pieces.get(self, position: Int) -> Item? {
  piece = try @first_ending_after(position)
  if piece.start <= position { piece.items[position - piece.start] } else { none }
}

pub fn Pieces.source_at(self, position: Int) -> Text? {
  piece = try @first_ending_after(position)
  if piece.start <= position { piece.source } else { none }
}

// Returns the parts of a span that have no items, in order.
pub fn Pieces.gaps(self, span: Span) -> List<Span> {
  var gaps = List<Span>(), position = span.start
  for entry in @by_end.iter().greater_than(span.start) {
    piece = entry.value
    if piece.start >= span.end { break }
    if position < piece.start { gaps.push(Span { start: position, end: piece.start }) }
    position = piece.end()
  }

  if position < span.end { gaps.push(Span { start: position, end: span.end }) }
  gaps
}

// Returns the sources of the items from a position on, in order.
pub fn Pieces.stretches_from(self, start: Int) -> List<Stretch> {
  var stretches = List<Stretch>()
  for entry in @by_end.iter().greater_than(start) {
    piece = entry.value
    span = Span { start: max(piece.start, start), end: piece.end() }
    add_stretch(edit stretches, span, piece.source)
  }

  stretches
}

// Returns where the stored items differ from these ones, with the stored items' sources.
pub fn Pieces.differences<Item: Equal + Copy + Owned>(
  self,
  start: Int,
  items: [Item],
) -> List<Stretch> {
  end = start + items.size
  var differences = List<Stretch>()
  for entry in @by_end.iter().greater_than(start) {
    piece = entry.value
    if piece.start >= end { break }

    low = max(start, piece.start)
    high = min(end, piece.end())
    stored = piece.items[low - piece.start..high - piece.start]
    offered = items[low - start..high - start]
    if stored == offered { continue }

    for index, item in stored {
      if differ(item, offered[index]) {
        add_stretch(
          edit differences,
          Span { start: low + index, end: low + index + 1 },
          piece.source,
        )
      }
    }
  }

  differences
}

// A NaN isn't equal to itself, so with `!=` alone, a repeated fragment could conflict with itself.
fn differ<Item: Equal>(a: Item, b: Item) -> Bool { a != b and (a == a or b == b) }

// Stores those of the items whose positions are empty.
pub fn Pieces.fill(edit self, start: Int, items: [Item], source: Str) {
  for gap in @gaps(Span { start, end: start + items.size }) {
    @write(gap.start, items[gap.start - start..gap.end - start], source)
  }
}

// Removes the items in a span.
pub fn Pieces.erase(edit self, span: Span) {
  if span.start >= span.end { return }

  while @first_ending_after(span.start) is some(next) and next.start < span.end {
    piece = @remove(next.end())
    if piece.start < span.start { @insert(piece.part(piece.start, span.start)) }
    if piece.end() > span.end { @insert(piece.part(span.end, piece.end())) }
  }
}

// Removes the items from a position on, and says which there were.
pub fn Pieces.truncate(edit self, start: Int) -> List<Stretch> {
  removed = @stretches_from(start)
  @erase(Span { start, end: Int.max_value() })
  removed
}

// Removes the farthest items until no more than `count` are left, and says which they were.
pub fn Pieces.keep_nearest(edit self, count: Size) -> List<Stretch> {
  if @item_count <= count { [] } else { @truncate(@start_of_farthest(@item_count - count)) }
}

// Removes and returns the first piece, provided that it starts at this position.
pub fn Pieces.pop_at(edit self, position: Int) -> Piece<Item>? {
  first = try @by_end.first()
  if first.value.start == position { @remove(first.key) } else { none }
}

fn Pieces.first_ending_after(self, position: Int) -> read Piece<Item>? {
  var later = @by_end.iter().greater_than(position)
  (try later.next()).value
}

// Returns the position from which on there are exactly `count` items.
fn Pieces.start_of_farthest(self, count: Size) -> Int {
  var wanted = count
  for entry in @by_end.iter().descending() {
    piece = entry.value
    if wanted <= piece.items.size { return piece.end() - wanted }
    wanted -= piece.items.size
  }

  panic("there are that many items")
}

// Stores items at positions that are empty.
fn Pieces.write(edit self, start: Int, items: [Item], source: Str) {
  var done = 0
  while done < items.size {
    size = min(max_piece_size, items.size - done)
    @insert(Piece { start: start + done, items: items[done..done + size], source })
    done += size
  }
}

fn Pieces.insert(edit self, take piece: Piece<Item>) {
  @item_count += piece.items.size
  _ = @by_end.put(piece.end(), piece)
}

fn Pieces.remove(edit self, end: Int) -> Piece<Item> {
  piece = @by_end.remove(end) else panic("a piece ends there")
  @item_count -= piece.items.size
  piece
}
