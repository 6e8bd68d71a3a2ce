// Claims about several calls, worded from the side of someone who is waiting for their data. They
// don't mention how the buffer decides anything. Users of the package can't import this file.

part proofs/differing, proofs/proved_types

import ./item_types { differ }
import ./fragments { Buffer, Capacity, Comparable, Patience, Policy, Prefix, Report, Span, agree }
import ./spans { source_in }

pub data Fragment<Item: Owned> { offset: Int, items: List<Item>, source: Text }

// Each call that changes a buffer.
pub type Call<Item: Owned> =
  | add(Fragment<Item>)
  | add_flagged(Fragment<Item>, is_last: Bool)
  | declare_length(Int)
  | give_up(Int, Int)
  | hand_over(Patience?)

type Answer<Item: Owned> = added(Report) | handed_over(Prefix<Item>) | other

fn make_call<Item: Comparable + Copy + Owned>(
  edit buffer: Buffer<Item>,
  call: Call<Item>,
) -> Answer<Item> {
  match call {
    :add(fragment) => return :added(buffer.add(fragment.offset, fragment.items, fragment.source))
    :add_flagged(fragment, is_last) => {
      return :added(buffer.add_flagged(fragment.offset, fragment.items, fragment.source, is_last))
    }
    :declare_length(length) => _ = buffer.declare_length(length)
    :give_up(start, end) => _ = buffer.give_up(start, end)
    :hand_over(patience) => return :handed_over(buffer.hand_over(patience))
  }

  :other
}

// The first claims are for sources that tell the truth about an original.

// Any fragment is a part of the original, and any length that's declared or marked is the
// original's.
spec fn is_honest(call: Call<u8>, original: [u8]) -> Bool {
  match call {
    :add(fragment) => is_part_of(fragment, original)
    :add_flagged(fragment, is_last) => {
      is_part_of(fragment, original)
        and (not is_last or fragment.offset + fragment.items.size == original.size)
    }
    :declare_length(length) => length == original.size
    :give_up(_, _) | :hand_over(_) => true
  }
}

spec fn is_part_of(fragment: Fragment<u8>, original: [u8]) -> Bool {
  end = fragment.offset + fragment.items.size
  0 <= fragment.offset and end <= original.size and fragment.items == original[fragment.offset..end]
}

// If I never give up or pass a patience, then whatever the order, the repeats, the policy and
// the capacity, no fragment is rejected, is said to conflict or cuts anything off, and what's
// handed over is the start of the original. Once the buffer says that it's finished, that's all of
// the original.
pub fn honest_sources_rebuild_the_original(
  original: [u8],
  policy: Policy,
  capacity: Capacity?,
  calls: [Call<u8>],
) -> Bool {
  proved require every call in calls { is_honest(call, original) }
  proved require every call in calls { call is not :give_up(_, _) | :hand_over(some(_)) }
  claim succeeds and result

  var buffer = Buffer<u8>.new(policy, capacity), rebuilt = List<u8>()
  for call in calls {
    invariant buffer.front <= buffer.end <= original.size and rebuilt == original[..buffer.front]
    invariant (buffer.length() else original.size) == original.size
    invariant every position: Int { not buffer.is_lost(position) }
    invariant every position in 0..original.size {
      (buffer.at(position)?.item else original[position]) == original[position]
    }

    match make_call(edit buffer, call) {
      :added(report) => {
        proof spans.first_stretch_comes_first(report.conflicts)
        proof spans.first_stretch_comes_first(report.cut_off)
        if not report.conflicts.is_empty() or not report.cut_off.is_empty() { return false }
      }
      :handed_over(prefix) => rebuilt.extend(prefix.items)
      :other => {}
    }
  }

  if buffer.is_finished() { rebuilt == original } else { original.starts_with(rebuilt) }
}

// Whatever I give up, and however impatient I am, writing a blank for each lost position keeps my
// copy in step with the original. I'm told how many blanks there are, too.
pub fn losses_never_shift_the_recording(
  original: [u8],
  policy: Policy,
  capacity: Capacity?,
  calls: [Call<u8>],
) -> (Buffer<u8>, List<u8?>) {
  proved require every call in calls { is_honest(call, original) }
  claim succeeds and is_in_step(result.1, original) and result.1.size == result.0.front
  claim succeeds and result.1.count(item => item is none) == result.0.lost_passed
  claim if succeeds and result.0.is_finished() { result.1.size == original.size }

  var buffer = Buffer<u8>.new(policy, capacity), written = List<u8?>()
  for call in calls {
    invariant buffer.end <= original.size and written.size == buffer.front
    invariant written.count(item => item is none) == buffer.lost_passed
    invariant (buffer.length() else original.size) == original.size
    invariant every position in 0..original.size {
      (buffer.at(position)?.item else original[position]) == original[position]
    }

    if make_call(edit buffer, call) is :handed_over(prefix) {
      if prefix.lost is some(lost) { written.grow_by(lost.size(), none) }
      written.append(prefix.items.map(item => some(item)))
    }
  }

  (buffer, written)
}

spec fn is_in_step(written: [u8?], original: [u8]) -> Bool {
  written.size <= original.size
    and every position, item in written { (item else original[position]) == original[position] }
}

// The other claims are for sources that may say anything.

// A full buffer can't be jammed: sending the item at the front always gets something handed over.
pub fn the_front_always_has_room(edit buffer: Buffer<u8>, item: u8) -> Bool {
  require buffer.front < buffer.end and buffer.get(buffer.front) is none
  claim succeeds and result

  _ = buffer.add(buffer.front, [item], "repair")
  not buffer.hand_over().items.is_empty()
}

// An item that's held is still held, or is handed over, whatever I give up and however impatient I
// am.
pub fn losing_discards_no_item(
  edit buffer: Buffer<u8>,
  start: Int,
  end: Int,
  patience: Patience?,
  position: Int,
) -> Bool {
  claim result

  item = buffer.get(position) else return true
  _ = buffer.give_up(start, end)
  prefix = buffer.hand_over(patience)
  buffer.get(position) == item
    or (0 <= prefix.offset <= position and prefix.items.get(position - prefix.offset) == item)
}

// Once I've given up on everything, no hole blocks me: handing over until nothing comes gets to the
// end.
pub fn giving_up_gets_to_the_end(edit buffer: Buffer<u8>) {
  claim terminates
  claim buffer.front == old buffer.end

  _ = buffer.give_up(0, Int.max_value())
  loop {
    // No hole is left, so a hand-over only gives nothing at the end.
    invariant every position: Int { not buffer.is_in_hole(position) }
    decreases buffer.end - buffer.front

    prefix = buffer.hand_over()
    if prefix.lost is none and prefix.items.is_empty() { break }
  }
}

// Whatever has happened, each item that I'm handed was sent for that very position, by the source
// that's credited with it.
pub fn nothing_is_made_up(
  policy: Policy,
  capacity: Capacity?,
  calls: [Call<Point>],
  last_patience: Patience?,
) -> Prefix<Point> {
  claim every position in result.offset..result.offset + result.items.size {
    source_in(result.stretches, position) is some(source)
      and was_sent(calls, position, result.items[position - result.offset], source)
  }

  var buffer = Buffer<Point>.new(policy, capacity)
  for call in calls {
    invariant every position: Int {
      if buffer.at(position) is some(slot) { was_sent(calls, position, slot.item, slot.source) }
    }

    _ = make_call(edit buffer, call) catch _ {}
  }

  buffer.hand_over(last_patience)
}

// Whatever has happened, a hand-over with no patience only passes positions that I gave up.
pub fn only_what_i_gave_up_is_lost(
  policy: Policy,
  capacity: Capacity?,
  calls: [Call<Point>],
) -> Span? {
  claim if result is some(lost) {
    every position in lost.start..lost.end { was_given_up(calls, position) }
  }

  var buffer = Buffer<Point>.new(policy, capacity)
  for call in calls {
    invariant every position: Int {
      if buffer.is_lost(position) { was_given_up(calls, position) }
    }

    _ = make_call(edit buffer, call) catch _ {}
  }

  buffer.hand_over().lost
}

// Once a marked fragment is accepted, nothing that happens later changes the length, or takes the
// front past it.
pub fn the_last_fragment_is_final(
  edit buffer: Buffer<Point>,
  last: Fragment<Point>,
  calls: [Call<Point>],
) {
  spec end = last.offset + last.items.size

  claim if succeeds { buffer.length() == end and buffer.front <= end }

  _ = buffer.add_flagged(last.offset, last.items, last.source, is_last: true)
  for call in calls {
    _ = make_call(edit buffer, call) catch _ {}
  }
}

// A marked fragment makes no item vanish without my being told. Each position that had one either
// still has one, or is listed under its source as cut off, or is listed as dropped, and never two
// of those. Nothing is listed as cut off that wasn't held.
pub fn no_item_vanishes_untold(edit buffer: Buffer<Point>, last: Fragment<Point>) -> Report {
  claim if succeeds {
    every position: Int {
      is_held = buffer.at(position) is not none
      is_dropped = source_in(result.dropped, position) is not none
      if source_in(result.cut_off, position) is some(source) {
        (old buffer).at(position)?.source == source and not is_held and not is_dropped
      } else {
        (old buffer).at(position) is none or is_held != is_dropped
      }
    }
  }

  buffer.add_flagged(last.offset, last.items, last.source, is_last: true)
}

spec fn was_given_up(calls: [Call<Point>], position: Int) -> Bool {
  any call in calls { call is :give_up(start, end) and start <= position < end }
}

spec fn was_sent(calls: [Call<Point>], position: Int, item: Point, source: Str) -> Bool {
  any call in calls {
    call is :add(fragment) | :add_flagged(fragment, _)
      and fragment.source == source
      and identical(fragment.item_at(position), some(item))
  }
}

spec fn Fragment.item_at<Item: Copy + Owned>(self, position: Int) -> Item? {
  if @offset <= position < @offset + @items.size { @items[position - @offset] } else { none }
}

// README.md's way to check every source against the others: if no fragment is rejected, then every
// number in every one of them is in the buffer.
pub fn no_disagreement_gets_past_reject(fragments: [Fragment<Point>]) -> Buffer<Point> {
  claim if succeeds {
    every fragment in fragments { holds_all_of(result, fragment) }
  }

  var buffer = Buffer<Point>.new(:reject)
  for done, fragment in fragments {
    invariant every index in 0..done { holds_all_of(buffer, fragments[index]) }

    _ = buffer.add(fragment.offset, fragment.items, fragment.source)
  }

  buffer
}

spec fn holds_all_of(buffer: Buffer<Point>, fragment: Fragment<Point>) -> Bool {
  every position: Int {
    if fragment.item_at(position) is some(sent) {
      buffer.at(position) is some(held)
        and not values_differ(held.item.x, sent.x)
        and not values_differ(held.item.y, sent.y)
    }
  }
}
