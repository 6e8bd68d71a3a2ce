// A sparse sequence: items at some positions, and nothing at the others. It knows nothing about
// policies, or about what has been handed over.

part cutting, proofs/pieces

import sorted { Entry, Iter, SortedMap }
import ./item_types { Comparable, agree, differ, runs_agree }
import ./spans {
  Span, Stretch, add_stretch, are_apart, are_joined, covers, end_by, is_before, source_in,
}

// Consecutive items from one source.
pub data Piece<Item: Copy + Owned> { start: Int, items: List<Item>, source: Text }
  where 0 <= start <= Int.max_value() - items.size

pub fn Piece.end(self) -> Int { @start + @items.size }

// Claims and proofs use this. Calling `end` there can fail every user's release, though the proofs
// here pass (importers/README.md, rule 1).
pub inline spec fn Piece.exact_end(self) -> Int { @start + @items.size }

pub fn Piece.span(self) -> Span { Span { start: @start, end: @end() } }

pub type Pieces<Item: Comparable + Copy + Owned> {
  // Keyed by end, so that one search finds the piece that's at a position, or else the next one.
  by_end: SortedMap<Int, Piece<Item>>,
  pub readonly item_count: Int,
}
  claim @by_end.is_valid() and are_sound(@by_end.entries())
  claim @item_count == count_among(@by_end.entries(), 0, Int.max_value())
  claim every entry in @by_end.entries() { entry.value.is_small_enough() }

pub fn Pieces.new() -> Pieces<Item> {
  claim result.item_count == 0 and every position: Int { result.at(position) is none }

  Pieces { by_end: SortedMap.new(), item_count: 0 }
}

pub fn Pieces.get(self, position: Int) -> Item? {
  claim identical(result, @at(position)?.item)

  piece = try @first_ending_after(position)
  if piece.start <= position { piece.items[position - piece.start] } else { none }
}

pub fn Pieces.source_at(self, position: Int) -> Text? {
  claim result == @at(position)?.source

  piece = try @first_ending_after(position)
  if piece.start <= position { piece.source } else { none }
}

// Returns the first position that has an item.
pub fn Pieces.first_position(self) -> Int? {
  claim if result is some(first) {
    @at(first) is not none and every position: Int { position >= first or @at(position) is none }
  } else {
    @item_count == 0
  }

  (try @by_end.first()).value.start
}

// Returns the parts of a span that have no items, in order.
pub fn Pieces.gaps(self, span: Span) -> List<Span> {
  claim are_apart(result)
  claim every gap in result { span.start <= gap.start and gap.end <= span.end }
  claim every position: Int {
    covers(result, position) == (span.has(position) and @at(position) is none)
  }

  var gaps = List<Span>(), reached = span.start
  for entry in @ending_after(span.start) {
    invariant reached >= span.start and @has_left(_rest.entries(), reached)
    invariant every gap in gaps { span.start <= gap.start and gap.end < min(reached, span.end) }
    invariant every position: Int {
      covers(gaps, position)
        == (span.has(position) and position < reached and @at(position) is none)
    }

    piece = entry.value
    if piece.start >= span.end { break }
    if reached < piece.start { gaps.push(Span { start: reached, end: piece.start }) }
    reached = piece.end()
  }

  if reached < span.end { gaps.push(Span { start: reached, end: span.end }) }
  gaps
}

// Returns the sources of the items from a position on, in order.
pub fn Pieces.stretches_from(self, start: Int) -> List<Stretch> {
  claim are_joined(result)
  claim every position: Int {
    source_in(result, position) == if position >= start { @at(position)?.source } else { none }
  }

  var stretches = List<Stretch>()
  spec var reached = start
  for entry in @ending_after(start) {
    invariant reached >= start and @has_left(_rest.entries(), reached)
    invariant reached == start or every other in _rest.entries() { reached <= other.value.start }
    invariant are_joined(stretches) and end_by(stretches, reached)
    invariant every position: Int {
      source_in(stretches, position)
        == if start <= position < reached { @at(position)?.source } else { none }
    }

    piece = entry.value
    span = Span { start: max(piece.start, start), end: piece.end() }
    add_stretch(edit stretches, span, piece.source)
    spec reached = span.end
  }

  stretches
}

// Returns where the stored items differ from these ones, with the stored items' sources.
pub fn Pieces.differences(self, start: Int, items: [Item]) -> List<Stretch> {
  require 0 <= start <= Int.max_value() - items.size
  claim are_joined(result)
  claim every position: Int {
    source_in(result, position) == conflict(@at(position), start, items, position)
  }

  claim result.is_empty() or any position in start..start + items.size {
    conflict(@at(position), start, items, position) is not none
  }

  var differences = List<Stretch>()
  spec var reached = start
  for entry in @ending_after(start) {
    invariant reached >= start and @has_left(_rest.entries(), reached)
    invariant reached == start or every other in _rest.entries() { reached <= other.value.start }
    invariant are_joined(differences) and end_by(differences, reached)
    invariant every position: Int {
      source_in(differences, position)
        == if position < reached { conflict(@at(position), start, items, position) } else { none }
    }

    piece = entry.value
    if piece.start >= start + items.size { break }
    piece.add_differences(start, items, edit differences)
    spec reached = piece.exact_end()
  }

  // If the list has any differences, its first position is one of them.
  proof {
    spans.first_stretch_comes_first(differences)
    prove differences.is_empty()
      or conflict(@at(differences[0].span.start), start, items, differences[0].span.start)
        is not none
  }

  differences
}

// Adds the stretches where this piece differs from some items to a list. Its claim has a condition
// in place of a `proved require` (importers/README.md, rule 2).
fn Piece.add_differences<Item: Comparable + Copy + Owned>(
  self,
  start: Int,
  items: [Item],
  edit differences: List<Stretch>,
) {
  require 0 <= start <= Int.max_value() - items.size
  require start < @end() and @start < start + items.size
  claim if are_joined(old differences) and end_by(old differences, max(start, @start)) {
    are_joined(differences) and end_by(differences, @exact_end()) and every position: Int {
      found = conflict(@at(position), start, items, position)
      source_in(differences, position) == (found else source_in(old differences, position))
    }
  }

  low = max(start, @start)
  high = min(start + items.size, @end())

  // Most overlaps agree, and comparing them whole is much faster.
  if runs_agree(@items[low - @start..high - @start], items[low - start..high - start]) { return }

  // Each run of differences is added whole, since adding a stretch takes time for its label.
  var run_start = low
  for position in low..high {
    invariant low <= run_start <= position
    invariant every other in run_start..position {
      differ(@items[other - @start], items[other - start])
    }

    invariant if are_joined(old differences) and end_by(old differences, low) {
      are_joined(differences) and end_by(differences, run_start) and every other: Int {
        found = if other < run_start { conflict(@at(other), start, items, other) } else { none }
        source_in(differences, other) == (found else source_in(old differences, other))
      }
    }

    if agree(@items[position - @start], items[position - start]) {
      if run_start < position {
        add_stretch(edit differences, Span { start: run_start, end: position }, @source)
      }

      run_start = position + 1
    }
  }

  if run_start < high {
    add_stretch(edit differences, Span { start: run_start, end: high }, @source)
  }
}

// Stores those of the items whose positions are empty.
pub fn Pieces.fill(edit self, start: Int, items: [Item], source: Str) {
  require 0 <= start <= Int.max_value() - items.size
  claim every position: Int {
    identical(@at(position), (old self).at(position) else slot_of(start, items, source, position))
  }

  gaps = @gaps(Span { start, end: start + items.size })
  for done, gap in gaps {
    invariant every position: Int {
      identical(
        @at(position),
        if covers(gaps[..done], position) {
          slot_of(start, items, source, position)
        } else {
          (old self).at(position)
        },
      )
    }

    @write(gap.start, items[gap.start - start..gap.end - start], source)
  }
}

// Stores all of the items, in place of any that are at their positions.
pub fn Pieces.overwrite(edit self, start: Int, items: [Item], source: Str) {
  require 0 <= start <= Int.max_value() - items.size
  claim every position: Int {
    identical(@at(position), slot_of(start, items, source, position) else (old self).at(position))
  }

  @erase(Span { start, end: start + items.size }, :overwritten)
  @write(start, items, source)
}

// Removes the items from a position on, and says which there were.
pub fn Pieces.truncate(edit self, start: Int) -> List<Stretch> {
  require start >= 0
  claim every position: Int {
    identical(@at(position), if position < start { (old self).at(position) } else { none })
  }

  claim are_joined(result)
  claim every position: Int {
    source_in(result, position)
      == if position >= start { (old self).at(position)?.source } else { none }
  }

  claim @item_count == old @item_count - (old self).count_in(start, Int.max_value())

  removed = @stretches_from(start)
  @erase(Span { start, end: Int.max_value() }, :left_empty)
  removed
}

// Removes the farthest items until no more than `count` are left, and says which they were.
pub fn Pieces.keep_nearest(edit self, count: Int) -> List<Stretch> {
  proved require count >= 0
  claim @item_count == min(count, old @item_count)
  claim are_joined(result) and result.is_empty() == (old @item_count <= count)
  claim every position: Int {
    if is_before(position, result) {
      identical(@at(position), (old self).at(position)) and source_in(result, position) is none
    } else {
      @at(position) is none and source_in(result, position) == (old self).at(position)?.source
    }
  }

  if @item_count <= count { return [] }

  dropped = @truncate(@start_of_farthest(@item_count - count))
  proof spans.first_stretch_comes_first(dropped)
  dropped
}

// Removes and returns the first piece, provided that it starts at this position.
pub fn Pieces.pop_at(edit self, start: Int) -> Piece<Item>? {
  proved require every position: Int { position >= start or @at(position) is none }
  claim @item_count <= old @item_count
  claim if result is some(piece) {
    piece.start == start
      and piece.items.size > 0
      and (every position in start..piece.exact_end() {
        identical((old self).at(position), piece.at(position))
      })
      and every position: Int {
        identical(
          @at(position),
          if position < piece.exact_end() { none } else { (old self).at(position) },
        )
      }
  } else {
    identical(self, old self) and @at(start) is none
  }

  first = try @by_end.first()
  prove @at(first.value.start) is not none
  if first.value.start == start { @remove(first.key) } else { none }
}

fn Pieces.ending_after(self, position: Int) -> Iter<Int, Piece<Item>> {
  claim result.is_valid() and not result.is_reversed() and @has_left(result.entries(), position)

  @by_end.iter().greater_than(position)
}

fn Pieces.first_ending_after(self, position: Int) -> read Piece<Item>? {
  claim if result is some(piece) {
    position < piece.exact_end()
      and identical(@by_end.value_of(piece.exact_end()), some(piece))
      and every other in position..piece.exact_end() { identical(@at(other), piece.at(other)) }
  } else {
    every other: Int { other < position or @at(other) is none }
  }

  var later = @ending_after(position)
  (try later.next()).value
}

// Returns the position from which on there are exactly `count` items.
fn Pieces.start_of_farthest(self, count: Int) -> Int {
  proved require 0 < count <= @item_count
  claim never panics
  claim result >= 0 and @at(result) is not none and @count_in(result, Int.max_value()) == count

  var wanted = count
  spec entries = @by_end.entries()
  spec var reached = Int.max_value()
  for entry in @by_end.iter().descending() {
    spec left = _rest.entries().size

    invariant left <= entries.size and identical(_rest.entries(), entries[..left])
    invariant reached
      == if left < entries.size { entries[left].value.start } else { Int.max_value() }
    invariant wanted > 0 and wanted == count - @count_in(reached, Int.max_value())

    piece = entry.value
    spec start = max(piece.start, entry.key - wanted)
    proof {
      empty_range_counts_nothing(entries, entry.key, reached)
      full_range_counts_its_size(entries, start, entry.key)
      counts_add_up(entries, start, entry.key, reached)
      counts_add_up(entries, start, reached, Int.max_value())
    }

    if wanted <= piece.items.size { return piece.end() - wanted }
    wanted -= piece.items.size
    spec reached = piece.start
  }

  panic("there are that many items")
}

fn Pieces.insert(edit self, take piece: Piece<Item>) {
  proved require piece.items.size > 0 and piece.is_small_enough()
  proved require every position in piece.start..piece.exact_end() { @at(position) is none }
  claim @item_count == old @item_count + old piece.items.size
  claim every position: Int {
    identical(@at(position), (old piece).at(position) else (old self).at(position))
  }

  span = piece.span()
  spec entries = @by_end.entries()
  prove every entry in entries { entry.key <= span.start or span.end <= entry.value.start } by {
    prove entry.key <= span.start
      or span.end <= entry.value.start
      or @at(max(span.start, entry.value.start)) is none
  }

  _ = @by_end.put(span.end, piece)
  prove are_sound(@by_end.entries())
  proof filling_adds_to_the_count(entries, @by_end.entries(), span.start, span.end)
  @item_count += span.size()
}

fn Pieces.remove(edit self, end: Int) -> Piece<Item> {
  proved require @by_end.value_of(end) is not none
  claim never panics
  claim @item_count == old @item_count - result.items.size
  claim identical(some(result), (old self).by_end.value_of(end))
  claim result.items.size > 0 and result.exact_end() == end
  claim every position in result.start..end {
    identical((old self).at(position), result.at(position))
  }

  claim every position: Int {
    identical(
      @at(position),
      if result.start <= position < end { none } else { (old self).at(position) },
    )
  }

  piece = @by_end.remove(end) else panic("a piece ends there")
  prove are_sound(@by_end.entries())
  proof filling_adds_to_the_count(@by_end.entries(), (old self).by_end.entries(), piece.start, end)
  @item_count -= piece.items.size
  piece
}

// The claims above are written in terms of these definitions, which are never compiled.

// An item, and who supplied it.
pub spec data Slot<Item> { item: Item, source: Text }

// What's stored at a position.
pub spec fn Pieces.at(self, position: Int) -> Slot<Item>? {
  slot_among(@by_end.entries(), position)
}

pub spec fn Piece.at(self, position: Int) -> Slot<Item>? {
  slot_of(@start, @items, @source, position)
}

// What a fragment has for a position.
pub spec fn slot_of<Item: Copy + Owned>(
  start: Int,
  items: [Item],
  source: Str,
  position: Int,
) -> Slot<Item>? {
  if start <= position < start + items.size {
    Slot { item: items[position - start], source }
  } else {
    none
  }
}

// The source of what's stored at a position, if a fragment has a different item there.
pub spec fn conflict<Item: Comparable + Copy + Owned>(
  stored: Slot<Item>?,
  start: Int,
  items: [Item],
  position: Int,
) -> Text? {
  slot = try stored
  if not start <= position < start + items.size { return none }

  if differ(slot.item, items[position - start]) { slot.source } else { none }
}

// The number of positions in a range that have an item.
pub spec fn Pieces.count_in(self, start: Int, end: Int) -> Int {
  count_among(@by_end.entries(), start, end)
}

spec fn count_among<Item: Copy + Owned>(
  entries: [Entry<Int, Piece<Item>>],
  start: Int,
  end: Int,
) -> Int {
  decreases end - start
  claim 0 <= result <= max(0, end - start)

  if end <= start { return 0 }
  count_among(entries, start, end - 1) + (if slot_among(entries, end - 1) is none { 0 } else { 1 })
}

spec fn slot_among<Item: Copy + Owned>(
  entries: [Entry<Int, Piece<Item>>],
  position: Int,
) -> Slot<Item>? {
  opaque
  index = try entries.find_where(entry => entry.value.start <= position < entry.key)
  entries[index].value.at(position)
}

// These are the pieces that end after a position, which are what a walk from there has left to
// visit.
spec fn Pieces.has_left(self, rest: [Entry<Int, Piece<Item>>], position: Int) -> Bool {
  entries = @by_end.entries()
  passed = entries.size - rest.size
  passed >= 0
    and identical(rest, entries[passed..])
    and (every index in 0..passed { entries[index].key <= position })
    and every index in passed..entries.size { position < entries[index].key }
}

// Each piece has items and is keyed by its end, and no two overlap.
spec fn are_sound<Item: Copy + Owned>(entries: [Entry<Int, Piece<Item>>]) -> Bool {
  (every entry in entries {
    0 <= entry.value.start < entry.key and entry.key == entry.value.exact_end()
  })
    and every j in 0..entries.size {
      every i in 0..j { entries[i].key <= entries[j].value.start }
    }
}
