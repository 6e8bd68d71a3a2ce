// Decides whether two items really differ.
//
// `==` alone can't, since a NaN isn't equal to itself, and nor is anything that holds one. A
// repeated fragment would conflict with itself. Letting all such items agree would hide a real
// difference beside the NaN. So they're compared part by part, down to their floats.
//
// The same trait estimates an item's size, since a second trait couldn't see the fields that a
// user's line lends to this one.

import sorted { SortedMap }
import type_parts { Array }

// Nearly every type that has `==` meets this. A record that has private fields, or skips a field
// for another trait, is only compared by `==`, unless its own module lends its fields, with the
// line `pub T is Comparable { may read }`.
pub trait Comparable: Equal reads {
  // What `==` would say if a NaN were equal to a NaN. This is only asked if neither item is equal
  // to itself. A record that has its own test for `==` can give it in its line.
  //
  // Where the parts can't be seen, a false alarm does less harm than a conflict that's missed.
  parts_agree(self, _other: Self) -> Bool uses nothing { false }

  // About how many bytes an item takes, if all of its parts can be seen and come down to numbers.
  internal const footprint: Int? = none
}

// Whether two items are equal, apart from NaNs that they both have in the same places.
pub fn agree<Item: Comparable>(a: Item, b: Item) -> Bool {
  a == b or (a != a and b != b and a.parts_agree(b))
}

// What claims mean by "differ". proved.stet spells that out for each type that's proved.
//
// A user's release may prove these claims again for any type of item, whose `==` may recurse, panic
// or never end. So the other proofs have to go by the answer of `agree`, and not by `==`.
pub spec fn differ<Item: Comparable>(a: Item, b: Item) -> Bool {
  agree(a, b) returns _ and not agree(a, b)
}

// Whether two runs of items agree throughout. It has no early exit, so that numbers are compared
// many at a time.
pub simd fn runs_agree<Item: Comparable>(a: [Item], b: [Item]) -> Bool {
  require a.size == b.size
  claim if result {
    every index in 0..a.size { not differ(a[index], b[index]) }
  }

  var differs = u8(0)
  for index in 0..a.size {
    // The prover finds this for the types here, but a user's release may need it for a harder one.
    invariant if differs == 0 {
      every other in 0..index { not differ(a[other], b[other]) }
    }

    differs |= if agree(a[index], b[index]) { 0 } else { 1 }
  }

  differs == 0
}

Bool is Comparable { footprint = 1 }
u8 is Comparable { footprint = 1 }
i8 is Comparable { footprint = 1 }
u16 is Comparable { footprint = 2 }
i16 is Comparable { footprint = 2 }
u32 is Comparable { footprint = 4 }
i32 is Comparable { footprint = 4 }
Char is Comparable { footprint = 4 }
u64 is Comparable { footprint = 8 }
Int is Comparable { footprint = 8 }
i128 is Comparable { footprint = 16 }

F64 is Comparable {
  footprint = 8

  fn parts_agree(self, other: Self) -> Bool { @is_nan() and other.is_nan() }
}

F32 is Comparable {
  footprint = 4

  fn parts_agree(self, other: Self) -> Bool { @is_nan() and other.is_nan() }
}

List<T: Comparable> is Comparable {
  fn parts_agree(self, other: Self) -> Bool { all_agree(self, other) }
}

Array<T: Comparable, n> is Comparable {
  footprint = array_footprint(T.footprint, n)

  fn parts_agree(self, other: Self) -> Bool { all_agree(self, other) }
}

Deque<T: Comparable> is Comparable {
  fn parts_agree(self, other: Self) -> Bool {
    @size == other.size and every index in 0..@size { agree(self[index], other[index]) }
  }
}

Map<K: Key, V: Comparable> is Comparable {
  fn parts_agree(self, other: Self) -> Bool {
    @size == other.size and @all((key, value) => other.get(key) is some(its) and agree(value, its))
  }
}

SortedMap<K: Key + Ordered, V: Comparable> is Comparable {
  fn parts_agree(self, other: Self) -> Bool {
    @size == other.size
      and @iter().all((key, value) => other.get(key) is some(its) and agree(value, its))
  }
}

fn all_agree<T: Comparable>(a: [T], b: [T]) -> Bool {
  a.size == b.size and every index in 0..a.size { agree(a[index], b[index]) }
}

// This includes tuples.
every record of Comparable is Comparable {
  footprint = record_footprint<Self>()

  fn parts_agree(self, other: Self) -> Bool {
    for part<F> in Self {
      if not agree(self[part], other[part]) { return false }
    }

    true
  }
}

// This includes optionals.
every variant of Comparable is Comparable {
  footprint = variant_footprint<Self>()

  fn parts_agree(self, other: Self) -> Bool {
    match self {
      for case(values) => {
        case(others) = other else return false
        for part<F> in case {
          if not agree(values[part], others[part]) { return false }
        }

        true
      }
    }
  }
}

// A refined or distinct type, a Box or a Frozen.
every wrapper of Comparable is Comparable {
  footprint = wrapper_footprint<Self>()

  fn parts_agree(self, other: Self) -> Bool {
    for part<F> in Self {
      if not agree(self[part], other[part]) { return false }
    }

    true
  }
}

every other type is Comparable {}

fn array_footprint(item: Int?, size: Int) -> Int? { (try item).checked_mul(size) }

fn record_footprint<R: record of Comparable>() -> Int? {
  if R.facts.nests or not R.facts.skipped.is_empty() { return none }

  var total = 0
  for _<F> in R { total = try total.checked_add(try F.footprint) }
  total
}

fn variant_footprint<V: variant of Comparable>() -> Int? {
  if V.facts.nests { return none }

  var total = 1
  for case in V {
    for _<F> in case { total = try total.checked_add(try F.footprint) }
  }

  total
}

fn wrapper_footprint<W: wrapper of Comparable>() -> Int? {
  if W.facts.nests { return none }

  for _<F> in W { return F.footprint }
  none
}
