// Cuts items into pieces: when they're first stored, and again when their piece is trimmed.
//
// To trim a piece, `erase` removes it whole, and `keep` stores the items on either side of the
// erased span again. That moves all of them, so a trim's cost goes by the size of the piece. New
// pieces are limited to a number of items. Since items may be large, a trim can also leave smaller
// pieces than it found, so that later trims move less.

part of pieces

// The most items in any piece.
const max_piece_size = 4096

// The limit that README.md promises. Claims use this and not `max_piece_size`, so that they check
// that constant too.
spec fn Piece.is_small_enough(self) -> Bool { @items.size <= 4096 }

// If the items' size is known, a trim leaves pieces of up to this many bytes. So items of up to 8
// bytes are never cut up.
const max_trimmed_bytes = 8 * max_piece_size

// If it isn't known, a trim makes pieces this many times smaller. So calls that each change one
// item move any other three times at most.
const trim_ratio = 16

// What will become of a span once its items are erased.
type Erasure = left_empty | overwritten

// The most items in each of the pieces that erasing a span leaves of this one.
fn Piece.trimmed_size<Item: Comparable + Copy + Owned>(self, span: Span, erasure: Erasure) -> Int {
  claim result >= 1

  if Item.footprint is some(bytes) { return max(1, max_trimmed_bytes / max(1, bytes)) }

  // A call that copies a fragment into the span can afford to move as many items as that has.
  affordable = if erasure == :overwritten { span.size() } else { 0 }
  max(max(1, affordable), @items.size.ceil_div(trim_ratio))
}

// Removes the items in a span, and trims any piece that reaches past either end of it.
fn Pieces.erase(edit self, span: Span, erasure: Erasure) {
  claim every position: Int {
    identical(@at(position), if span.has(position) { none } else { (old self).at(position) })
  }

  if span.start >= span.end { return }

  while @first_ending_after(span.start) is some(next) and next.start < span.end {
    invariant every position: Int {
      span.has(position) or identical(@at(position), (old self).at(position))
    }

    decreases @item_count

    var piece = @remove(next.end())
    size = piece.trimmed_size(span, erasure)

    // The tail has to come first, since keeping the head discards all that follows it.
    if span.end < piece.end() {
      tail = Span { start: span.end, end: piece.end() }
      @keep(edit piece, tail, size)
    }

    if piece.start < span.start {
      head = Span { start: piece.start, end: span.start }
      @keep(edit piece, head, size)
    }
  }
}

// Stores one span of a removed piece again, as pieces of up to `size` items. The removed piece is
// left with just the items before that span.
//
// The items are moved, so that what they own isn't copied, and a list only gives up its last items
// cheaply, so this works backward. Even a head gets a new list, since one that was only truncated
// would keep all its memory.
fn Pieces.keep(edit self, edit piece: Piece<Item>, kept: Span, size: Int) {
  require piece.start <= kept.start, kept.end <= piece.end(), size >= 1
  proved require piece.is_small_enough()
  proved require every position in kept.start..kept.end { @at(position) is none }
  claim @item_count == old @item_count + kept.end - kept.start
  claim piece.start == old piece.start and piece.source == old piece.source
  claim identical(piece.items, (old piece).items[..kept.start - piece.start])
  claim every position: Int {
    identical(
      @at(position),
      if kept.has(position) { (old piece).at(position) } else { (old self).at(position) },
    )
  }

  piece.items.truncate(kept.end - piece.start)
  while piece.end() > kept.start {
    spec reached = piece.exact_end()

    invariant kept.start <= reached <= kept.end
    invariant identical(piece.items, (old piece).items[..piece.items.size])
    invariant every position: Int {
      identical(
        @at(position),
        if reached <= position < kept.end {
          (old piece).at(position)
        } else {
          (old self).at(position)
        },
      )
    }

    decreases piece.items.size

    start = max(kept.start, piece.end() - size)
    items = piece.items.split_off(start - piece.start)
    @insert(Piece { start, items, source: piece.source })
  }
}

// Stores a copy of some items at positions that are empty.
//
// This can't go through `keep` without copying a long fragment twice. It also works forward, so
// that the pieces line up with the fragment's blocks of 4 KiB, and replacing one of those trims
// nothing.
fn Pieces.write(edit self, start: Int, items: [Item], source: Str) {
  require 0 <= start <= Int.max_value() - items.size
  proved require every position in start..start + items.size { @at(position) is none }
  claim every position: Int {
    identical(@at(position), slot_of(start, items, source, position) else (old self).at(position))
  }

  for done in 0..items.size by max_piece_size {
    invariant every position: Int {
      identical(
        @at(position),
        if start <= position < start + done {
          slot_of(start, items, source, position)
        } else {
          (old self).at(position)
        },
      )
    }

    chunk = items[done..].first_items(max_piece_size)
    @insert(Piece { start: start + done, items: chunk, source })
  }
}
