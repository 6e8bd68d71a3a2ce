// Decides whether two items really differ.
//
// `==` alone can't, since a NaN isn't equal to itself, and nor is anything that holds one. A
// repeated fragment would conflict with itself. Letting all such items agree would hide a real
// difference beside the NaN. So they're compared part by part, down to their floats.

part of item_types

// Whether two items are equal, apart from NaNs that they both have in the same places.
pub fn agree<Item: Comparable>(a: Item, b: Item) -> Bool {
  a == b or (a != a and b != b and a.parts_agree(b))
}

// What claims mean by "differ". It goes by `agree`, and not by `==` (importers/README.md, rule 3).
// proofs/differing.stet spells it out for each type that's proved.
pub spec fn differ<Item: Comparable>(a: Item, b: Item) -> Bool {
  agree(a, b) returns _ and not agree(a, b)
}

// Whether two runs of items agree throughout. It has no early exit, so that numbers are compared
// many at a time.
pub simd fn runs_agree<Item: Comparable>(a: [Item], b: [Item]) -> Bool {
  require a.size == b.size
  claim if result {
    every index in 0..a.size { not differ(a[index], b[index]) }
  }

  var differs = u8(0)
  for index in 0..a.size {
    // Only a user's release may need this (importers/README.md, rule 4).
    invariant if differs == 0 {
      every other in 0..index { not differ(a[other], b[other]) }
    }

    differs |= if agree(a[index], b[index]) { 0 } else { 1 }
  }

  differs == 0
}

// The lines in item_types.stet answer `parts_agree` with the functions below.

fn slices_agree<T: Comparable>(a: [T], b: [T]) -> Bool {
  a.size == b.size and every index in 0..a.size { agree(a[index], b[index]) }
}

// Whether a map's value agrees with what another map has for its key.
fn agrees_with_found<V: Comparable>(value: V, found: read V?) -> Bool {
  found is some(other) and agree(value, other)
}

fn records_agree<R: record of Comparable>(a: R, b: R) -> Bool {
  for part<F> in R {
    if not agree(a[part], b[part]) { return false }
  }

  true
}

fn variants_agree<V: variant of Comparable>(a: V, b: V) -> Bool {
  match a {
    for case(values) => {
      case(others) = b else return false
      for part<F> in case {
        if not agree(values[part], others[part]) { return false }
      }

      true
    }
  }
}

// A wrapper has exactly one part. It can't be passed as a record.
fn wrappers_agree<W: wrapper of Comparable>(a: W, b: W) -> Bool {
  for part<F> in W { return agree(a[part], b[part]) }
  true
}
