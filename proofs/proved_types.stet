// A generic function is only proved for the types that it's called with. So these make every call
// with each type that README.md names. A new method has to be added to `use_every_call`.

part of proved

// An item that can hold a NaN beside a real number.
pub data Point { x: F64, y: F64 }

pub fn use_with_bytes(items: [u8]) { use_every_call(items) }

pub fn use_with_texts(items: [Text]) { use_every_call(items) }

pub fn use_with_floats(items: [F64]) { use_every_call(items) }

pub fn use_with_short_floats(items: [F32]) { use_every_call(items) }

pub fn use_with_records(items: [Point]) { use_every_call(items) }

fn use_every_call<Item: Comparable + Copy + Owned>(items: [Item]) {
  var buffer = Buffer<Item>.new(:reject)
  _ = buffer.add(0, items, "source")
  _ = buffer.add_flagged(0, items, "source", is_last: true)
  _ = buffer.declare_length(items.size)
  _ = (buffer.get(0), buffer.source_at(0), buffer.held_count(), buffer.holes(), buffer.stretches())
  _ = (buffer.give_up(0, items.size), buffer.lost_ranges())
  _ = (buffer.hand_over(), buffer.hand_over(patience: 1))
  _ = (buffer.length(), buffer.is_finished())
}
