// Which items conflict, for each kind of type that an item can have. Records that have their own
// test for `==` are in own_equality.tests.
import fragments { Buffer, Comparable, Policy, Span, Stretch }
import half { F16 }
import json { Json }
import sorted { SortedMap }
import ./helpers { conflicts, nan, stretch }

data Sample { left: F64, right: F64 }

// Each item agrees with a copy of itself, and conflicts with all of the others.
fn expect_all_differ<Item: Comparable + Copy + Owned>(items: [Item]) {
  for i, held in items {
    for j, offered in items { expect conflicts(held, offered) == (i != j) }
  }
}

test "a NaN conflicts with a number, but not with another NaN" {
  var samples = Buffer<F64>.new(:first_wins)
  _ = samples.add(0, [nan, nan, 1.0], "tape")
  expect samples.add(0, [nan, 1.0, nan], "disk").conflicts == [stretch(1, 3, "tape")]
}

test "a NaN doesn't hide a difference in the rest of a record" {
  var buffer = Buffer<Sample>.new(:reject)
  _ = buffer.add(0, [Sample { left: nan, right: 0.25 }], "tape")
  expect buffer.add(0, [Sample { left: nan, right: 0.75 }], "disk") fails :conflicts([
    Stretch { span: Span { start: 0, end: 1 }, source: "tape" },
  ])
  expect buffer.add(0, [Sample { left: nan, right: 0.25 }], "disk").conflicts.is_empty()
  expect buffer.get(0)?.right == 0.25 and buffer.source_at(0) == "tape"
}

test "0.0 and -0.0 agree, and the policy chooses which is kept" {
  var buffer = Buffer<F64>.new(each(Policy.all))
  _ = buffer.add(0, [0.0, -0.0], "tape")
  expect buffer.add(0, [-0.0, 0.0], "disk").conflicts.is_empty()

  kept: List<F64> = if buffer.policy == :last_wins { [-0.0, 0.0] } else { [0.0, -0.0] }
  expect buffer.hand_over().items.map(item => item.bits()) == kept.map(item => item.bits())
}

test "records of two floats conflict exactly if one of their fields differs" {
  // Two floats agree if they have the same name.
  floats = [
    ("zero", 0.0),
    ("zero", -0.0),
    ("quarter", 0.25),
    ("infinity", F64.infinity()),
    ("minus infinity", -F64.infinity()),
    ("nan", nan),
    ("nan", F64.from_bits(0xfff8_0000_0000_0001)),
  ]
  samples = floats.flat_map(
    left => floats.map(right => ((left.0, right.0), Sample { left: left.1, right: right.1 }))
  )
  for (held_names, held) in samples {
    for (offered_names, offered) in samples {
      expect conflicts(held, offered) == (held_names != offered_names)
    }
  }
}

type Signal = missing | level(F64, Text) | peak(F64, Text)
type Volts = distinct F64
type Pair = List<F64> where it.size == 2
data Tree { value: F64, children: List<Tree> }

test "a NaN is found inside tuples, variants and optionals" {
  expect_all_differ([(nan, 1), (nan, 2), (1.0, 1)])
  expect_all_differ<Signal>([:missing, :level(nan, "a"), :level(nan, "b"), :peak(nan, "a")])
  expect_all_differ<F64?>([none, nan, 1.0])
  expect_all_differ<[F32; 2]>([[F32(nan), 1.0], [F32(nan), 2.0], [1.0, F32(nan)]])
}

test "a NaN is found inside collections" {
  expect_all_differ<List<F64>>([[], [nan], [nan, nan], [nan, 1.0], [nan, 2.0], [1.0, nan]])
  expect_all_differ([Deque.of([nan]), Deque.of([nan, 1.0]), Deque.of([nan, 2.0])])
  expect_all_differ([
    Map.of_pairs([(1, nan)]),
    Map.of_pairs([(2, nan)]),
    Map.of_pairs([(1, nan), (2, 1.0)]),
    Map.of_pairs([(1, nan), (2, 2.0)]),
  ])
  expect not conflicts(Map.of_pairs([(1, nan), (2, 1.0)]), Map.of_pairs([(2, 1.0), (1, nan)]))
}

test "a sorted map that holds a NaN can be sent again" {
  var channels = SortedMap<Text, F64>.new()
  _ = channels.put("left", nan)

  var buffer = Buffer<SortedMap<Text, F64>>.new(:reject)
  _ = buffer.add(1, [channels], "tape")
  expect buffer.add(0, [channels, channels], "tape").conflicts.is_empty()
  expect buffer.hand_over().items.size == 2
}

test "sorted maps that hold NaNs conflict if their keys differ" {
  var maps = List.filled(2, SortedMap<Int, F64>.new())
  for key in 0..2 { _ = maps[key].put(key, nan) }
  expect_all_differ(maps)
}

test "a NaN is found inside wrapped and recursive types" {
  expect_all_differ([Volts(nan), Volts(1.0)])
  expect_all_differ<Pair>([[nan, 1.0], [nan, 2.0]])
  expect_all_differ([Box.of((nan, 1)), Box.of((nan, 2))])
  expect_all_differ([Frozen.of((nan, 1)), Frozen.of((nan, 2))])
  expect_all_differ([1.0, 2.0, nan].map(value => Tree {
    value: nan,
    children: [Tree { value, children: [] }],
  }))
}

// Two lists of numbers that are mostly the same, so that one small difference often decides.
type Number = zero | minus_zero | one | nan | other_nan
type Place = same(Number) | changed(Number, Number) | only_held(Number) | only_offered(Number)

data Lists { held: List<Number> = [], offered: List<Number> = [] }

fn Lists.new(places: [Place]) -> Lists {
  var lists = Lists {}
  for place in places {
    if place is :same(number) | :changed(number, _) | :only_held(number) { lists.held.push(number) }
    if place is :same(number) | :changed(_, number) | :only_offered(number) {
      lists.offered.push(number)
    }
  }

  lists
}

// Cuts or pads both lists, for a type that has room for just three numbers.
fn Lists.three(self) -> Lists {
  padding = List.filled(3, Number.zero)
  Lists { held: (@held + padding)[..3], offered: (@offered + padding)[..3] }
}

table float_of(number: Number) -> F64 {
  :zero       => 0.0
  :minus_zero => -0.0
  :one        => 1.0
  :nan        => nan
  :other_nan  => F64.from_bits(0xfff8_0000_0000_0001)
}

// Two numbers agree if they have the same name.
table name_of(number: Number) -> Str {
  :zero or :minus_zero => "zero"
  :one                 => "one"
  :nan or :other_nan   => "nan"
}

// Packs each list into one item. Those conflict exactly if the lists differ.
fn Lists.expect_compared<Item: Comparable + Copy + Owned>(self, pack: fn([F64]) -> Item) {
  expect conflicts(pack(@held.map(float_of)), pack(@offered.map(float_of)))
    == (@held.map(name_of) != @offered.map(name_of))
}

data Position { x: F64, y: F64, z: F64 }
type Chain = end | link(F64, Chain)
type Shape = box(F64, F64, F64)

fn chain_of(floats: [F64]) -> Chain {
  if floats.is_empty() { :end } else { :link(floats[0], chain_of(floats[1..])) }
}

fn map_of(floats: [F64]) -> Map<Int, F64> {
  Map.of_pairs(List.filled_by(floats.size, index => (index, floats[index])))
}

fn sorted_map_of(floats: [F64]) -> SortedMap<Int, F64> {
  var map = SortedMap<Int, F64>.new()
  for index, float in floats { _ = map.put(index, float) }
  map
}

test "however numbers are packed, items conflict exactly if a number differs" (places: [Place]) {
  lists = Lists.new(places)
  lists.expect_compared(floats => copy floats)
  lists.expect_compared(floats => floats.map(float => F32(float)))
  lists.expect_compared(floats => floats.map(float => some(Volts(float))))
  lists.expect_compared(floats => Box.of(copy floats))
  lists.expect_compared(floats => Frozen.of(copy floats))
  lists.expect_compared(floats => Deque.of(floats))
  lists.expect_compared(map_of)
  lists.expect_compared(sorted_map_of)
  lists.expect_compared(chain_of)

  three = lists.three()
  three.expect_compared(floats => (floats[0], floats[1], floats[2]))
  three.expect_compared(floats => [floats[0], floats[1], floats[2]])
  three.expect_compared(floats => Position { x: floats[0], y: floats[1], z: floats[2] })
  three.expect_compared(floats => Shape.box(floats[0], floats[1], floats[2]))
  three.expect_compared(floats => (floats[0], SkippingLent { left: floats[1], right: floats[2] }))
}

type Hidden { left: F64, right: F64 }

type Lent { left: F64, right: F64 }
pub Lent is Comparable { may read }

test "a record that hides a NaN always conflicts, unless it lends its fields" {
  expect_all_differ([Hidden { left: 1.0, right: 1.0 }, Hidden { left: 1.0, right: 2.0 }])
  expect conflicts(Hidden { left: nan, right: 1.0 }, Hidden { left: nan, right: each(1.0, 2.0) })
  expect_all_differ([Lent { left: nan, right: 1.0 }, Lent { left: nan, right: 2.0 }])
}

// A record that skips a field for any trait is only seen by the traits that it has a line for.
data Skipping { left: F64, right: F64 = 0.0 }
Skipping is Json { skip right }

data SkippingLent { left: F64, right: F64 = 0.0 }
SkippingLent is Json { skip right }
pub SkippingLent is Comparable { may read }

test "a record whose JSON skips a field is treated as one with private fields" {
  expect_all_differ([Skipping { left: 1.0, right: 0.25 }, Skipping { left: 1.0, right: 0.75 }])
  held = Skipping { left: nan, right: 0.25 }
  expect conflicts(held, Skipping { left: nan, right: each(0.25, 0.75) })
}

test "a field that JSON skips is compared too, if its record lends its fields" {
  samples = [SkippingLent { left: nan, right: 0.25 }]
  var buffer = Buffer<SkippingLent>.new(:reject)
  _ = buffer.add(0, samples, "tape")
  expect buffer.add(0, samples, "tape").conflicts.is_empty()
  expect buffer.add_flagged(0, samples, "tape", is_last: each(false, true)).conflicts.is_empty()
  expect buffer.add(0, [SkippingLent { left: nan, right: 0.75 }], "disk") fails :conflicts([
    Stretch { span: Span { start: 0, end: 1 }, source: "tape" },
  ])
}

test "16-bit floats are compared by their bits, as their == does" {
  // 0.0, -0.0 and two NaNs.
  expect_all_differ([0x0000, 0x8000, 0x7e00, 0x7e01].map(bits => F16.from_bits(u16(bits))))
}

type Usd = Decimal(2)

test "types that have no floats need nothing but ==" {
  expect_all_differ([1s, 2s])
  expect_all_differ<Usd>([1.25, 1.26])
  expect_all_differ([Set.of([1]), Set.of([1, 2])])
  expect_all_differ([Span { start: 0, end: 1 }, Span { start: 0, end: 2 }])
}
