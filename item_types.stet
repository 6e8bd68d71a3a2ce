// What the package needs to know about a type of item, with a line for each kind of type.
// comparison.stet decides whether two items agree, and footprint.stet estimates an item's size.
//
// One trait does both jobs, since a second couldn't see the fields that a user's line lends to this
// one.

part comparison, footprint

import sorted { SortedMap }
import type_parts { Array }

// Nearly every type that has `==` meets this. A record that has private fields, or skips a field
// for another trait, is only compared by `==`, unless its own module lends its fields, with the
// line `pub T is Comparable { may read }`.
pub trait Comparable: Equal reads {
  // What `==` would say if a NaN were equal to a NaN. This is only asked if neither item is equal
  // to itself. A record that has its own test for `==` can give it in its line.
  //
  // Where the parts can't be seen, a false alarm does less harm than a conflict that's missed.
  parts_agree(self, _other: Self) -> Bool uses nothing { false }

  // About how many bytes an item takes, if all of its parts can be seen and come down to numbers.
  internal const footprint: Int? = none
}

Bool is Comparable { footprint = 1 }
u8 is Comparable { footprint = 1 }
i8 is Comparable { footprint = 1 }
u16 is Comparable { footprint = 2 }
i16 is Comparable { footprint = 2 }
u32 is Comparable { footprint = 4 }
i32 is Comparable { footprint = 4 }
Char is Comparable { footprint = 4 }
u64 is Comparable { footprint = 8 }
Int is Comparable { footprint = 8 }
i128 is Comparable { footprint = 16 }

F64 is Comparable {
  footprint = 8

  fn parts_agree(self, other: Self) -> Bool { @is_nan() and other.is_nan() }
}

F32 is Comparable {
  footprint = 4

  fn parts_agree(self, other: Self) -> Bool { @is_nan() and other.is_nan() }
}

List<T: Comparable> is Comparable {
  fn parts_agree(self, other: Self) -> Bool { slices_agree(self, other) }
}

Array<T: Comparable, n> is Comparable {
  footprint = array_footprint(T.footprint, n)

  fn parts_agree(self, other: Self) -> Bool { slices_agree(self, other) }
}

Deque<T: Comparable> is Comparable {
  fn parts_agree(self, other: Self) -> Bool {
    @size == other.size and every index in 0..@size { agree(self[index], other[index]) }
  }
}

Map<K: Key, V: Comparable> is Comparable {
  fn parts_agree(self, other: Self) -> Bool {
    @size == other.size and @all((key, value) => agrees_with_found(value, other.get(key)))
  }
}

SortedMap<K: Key + Ordered, V: Comparable> is Comparable {
  fn parts_agree(self, other: Self) -> Bool {
    @size == other.size and @iter().all((key, value) => agrees_with_found(value, other.get(key)))
  }
}

// This includes tuples.
every record of Comparable is Comparable {
  footprint = record_footprint<Self>()

  fn parts_agree(self, other: Self) -> Bool { records_agree(self, other) }
}

// This includes optionals.
every variant of Comparable is Comparable {
  footprint = variant_footprint<Self>()

  fn parts_agree(self, other: Self) -> Bool { variants_agree(self, other) }
}

// A refined or distinct type, a Box or a Frozen.
every wrapper of Comparable is Comparable {
  footprint = wrapper_footprint<Self>()

  fn parts_agree(self, other: Self) -> Bool { wrappers_agree(self, other) }
}

every other type is Comparable {}
