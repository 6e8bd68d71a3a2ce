// Estimates how many bytes an item takes, so that cutting.stet can leave smaller pieces of larger
// items. It only affects time and memory. An estimate that's too high leaves more pieces than are
// needed, and one that's too low makes trims slow, so the answer is none if there's any doubt.
//
// `facts.nests` says that a type holds itself, as a tree does. Its footprint would then be defined
// in terms of itself, which a constant can't be, so it has none.

part of item_types

fn array_footprint(item: Int?, size: Int) -> Int? { (try item).checked_mul(size) }

fn record_footprint<R: record of Comparable>() -> Int? {
  // A field that's skipped can't be seen, and may be of any size.
  if R.facts.nests or not R.facts.skipped.is_empty() { return none }

  var total = 0
  for _<F> in R { total = try total.checked_add(try F.footprint) }
  total
}

// This is a byte for the tag, and the values of all the cases added together. An item has room for
// its largest case whichever one it holds, and the sum is a simple bound that's never below that.
fn variant_footprint<V: variant of Comparable>() -> Int? {
  if V.facts.nests { return none }

  var total = 1
  for case in V {
    for _<F> in case { total = try total.checked_add(try F.footprint) }
  }

  total
}

// A wrapper has exactly one part.
fn wrapper_footprint<W: wrapper of Comparable>() -> Int? {
  if W.facts.nests { return none }

  for _<F> in W { return F.footprint }
  none
}
