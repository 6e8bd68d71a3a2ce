// Checks what README.md says about time. It counts the test runner's steps, which don't depend on
// the machine.
import fragments { Buffer, Capacity, Comparable, Policy }
import random
import runtime

fn steps_so_far() -> Int {
  runtime.read(:test_steps) else panic("a test counts its steps")
}

fn steps_of<E>(work: fn() fails E) -> Int fails E {
  start = steps_so_far()
  work()
  steps_so_far() - start
}

// A full buffer that holds "aaaa" at 1, 6, 11 and so on, with a hole of one item before each.
fn scattered(policy: Policy, pieces: Capacity) -> Buffer<u8> {
  var buffer = Buffer<u8>.new(policy, capacity: 4 * pieces)
  for number in 0..pieces {
    _ = buffer.add(5 * number + 1, "aaaa", "north") catch _ { panic("nothing overlaps") }
  }

  buffer
}

// A full buffer that holds one long fragment, at 1.
fn solid(policy: Policy, size: Capacity, source: Str = "north") -> Buffer<u8> {
  var buffer = Buffer<u8>.new(policy, capacity: size)
  _ = buffer.add(1, "a".repeat(size), source) catch _ { panic("nothing overlaps") }
  buffer
}

// Calls that each touch just a few items.
type SmallCall =
  | repeat
  | disagree
  | fill_the_front
  | overflow
  | cut_the_end
  | mark_the_end
  | look_up
  | hand_over

// The dearest small call takes about 15,000 steps, mostly to shift entries in one block of the map.
// A pass over everything in either buffer below takes at least 500,000.
const max_small_steps = 40_000

fn steps_of_small(take buffer: Buffer<u8>, call: SmallCall) -> Int {
  middle = buffer.end / 2
  steps_of(() => match call {
    :repeat => _ = buffer.add(middle, "aaaaaaaa", "south")
    :disagree => _ = buffer.add(middle, "bbbbbbbb", "south") catch :conflicts(_) {}
    :fill_the_front => _ = buffer.add(0, "a", "south")
    :overflow => _ = buffer.add(buffer.end, "a", "south")
    :cut_the_end => _ = buffer.declare_length(buffer.end - 1)
    :mark_the_end => _ = buffer.add_flagged(buffer.end - 3, "aa", "south", is_last: true)
    :look_up => _ = (buffer.get(middle), buffer.source_at(middle), buffer.held_count())
    :hand_over => _ = buffer.hand_over()
  })
}

test "a small call doesn't visit the pieces that it leaves alone" {
  buffer = scattered(each(Policy.all), 16_000)
  for call in SmallCall.all { expect steps_of_small(buffer, call) <= max_small_steps }
}

test "a small call doesn't copy or compare all of a long fragment" {
  buffer = solid(each(Policy.all), 4 << 20)
  for call in SmallCall.all { expect steps_of_small(buffer, call) <= max_small_steps }
}

test "handing over one piece doesn't visit the others" {
  var buffer = scattered(:first_wins, 16_000)
  _ = buffer.add(0, "a", "south")
  expect steps_of(() => _ = buffer.hand_over()) <= max_small_steps and buffer.front == 5
}

// Calls that touch every piece.
type LargeCall = cover_and_hand_over | disagree | holes | stretches | cut_all | mark_the_middle

fn steps_of_large(take buffer: Buffer<u8>, call: LargeCall, source: Str = "south") -> Int {
  same = "a".repeat(buffer.end)
  other = "b".repeat(buffer.end)
  steps_of(() => match call {
    :cover_and_hand_over => _ = (buffer.add(0, same, source), buffer.hand_over())
    :disagree => _ = buffer.add(0, other, source) catch :conflicts(_) {}
    :holes => _ = buffer.holes()
    :stretches => _ = buffer.stretches()
    :cut_all => _ = buffer.declare_length(0)
    :mark_the_middle => _ = buffer.add_flagged(0, same[..same.size / 2], source, is_last: true)
  })
}

test "a large call takes time in proportion to the pieces" {
  policy = each(Policy.all)
  few = scattered(policy, 1000)
  many = scattered(policy, 8000)

  // Quadratic work would grow 64 times.
  for call in LargeCall.all {
    expect steps_of_large(many, call) <= 12 * steps_of_large(few, call)
  }
}

// Like `scattered`, but with every hole given up.
fn abandoned(policy: Policy, pieces: Capacity) -> Buffer<u8> {
  var buffer = scattered(policy, pieces)
  _ = buffer.give_up(0, buffer.end)
  buffer
}

// A buffer with no items, in which every other position is lost, starting at 1.
fn striped(ranges: Capacity) -> Buffer<u8> {
  var buffer = Buffer<u8>.new(:first_wins)
  _ = buffer.declare_length(2 * ranges) catch _ { panic("it's the first length") }
  for number in 0..ranges { _ = buffer.give_up(2 * number + 1, 2 * number + 2) }
  buffer
}

fn steps_of_giving_up(take buffer: Buffer<u8>, start: Int, end: Int) -> Int {
  steps_of(() => _ = buffer.give_up(start, end))
}

fn steps_of_patience(take buffer: Buffer<u8>) -> Int {
  steps_of(() => _ = buffer.hand_over(patience: 1))
}

test "a small call doesn't visit the lost ranges that it leaves alone" {
  buffer = abandoned(each(Policy.all), 16_000)
  for call in SmallCall.all { expect steps_of_small(buffer, call) <= max_small_steps }
  expect steps_of_patience(buffer) <= max_small_steps
}

test "giving up a few positions doesn't visit the other pieces or lost ranges" {
  for buffer in [scattered(:first_wins, 16_000), striped(16_000)] {
    for start in [0, buffer.end / 2, buffer.end - 5] {
      expect steps_of_giving_up(buffer, start, start + 5) <= max_small_steps
    }
  }
}

test "a large call takes time in proportion to the lost ranges" {
  few = abandoned(:first_wins, 1000)
  many = abandoned(:first_wins, 8000)
  for call in LargeCall.all {
    expect steps_of_large(many, call) <= 12 * steps_of_large(few, call)
  }

  expect steps_of(() => _ = many.lost_ranges()) <= 12 * steps_of(() => _ = few.lost_ranges())
}

test "joining lost ranges, by giving up or by patience, takes time in proportion to them" {
  var few = striped(1000), many = striped(8000)
  _ = (few.add(few.end - 1, "a", "north"), many.add(many.end - 1, "a", "north"))
  expect steps_of_giving_up(many, 0, many.end) <= 12 * steps_of_giving_up(few, 0, few.end)
  expect steps_of_patience(many) <= 12 * steps_of_patience(few)
}

fn steps_of_losing(size: Int) -> Int {
  var buffer = Buffer<u8>.new(:first_wins)
  steps_of(() => {
    _ = (buffer.add(4 * size, "z", "north"), buffer.give_up(0, 3 * size))
    _ = (buffer.add(size, "a", "north"), buffer.holes(), buffer.lost_ranges())
    _ = (buffer.hand_over(), buffer.hand_over(patience: 1))
  })
}

test "the size of a lost range takes no time" {
  expect steps_of_losing(1 << 60) == steps_of_losing(10)
}

// The runner only counts the bytes of a text that's long.
const label_size = 100_000

test "a long label isn't compared again for each item that differs" {
  var buffer = Buffer<u8>.new(:first_wins)
  _ = buffer.add(0, "a".repeat(4096), "n".repeat(label_size))
  other = "b".repeat(4096)

  // It takes up to 100,000 steps to go through the items, whatever the label.
  expect steps_of(() => _ = buffer.add(0, other, "south")) <= 100_000 + label_size
}

test "a large call pays for a label by the piece, and not by the item" {
  policy = each(Policy.all)
  pieces = 4
  short = solid(policy, pieces * 4096)
  long = solid(policy, pieces * 4096, "n".repeat(label_size))
  source = "s".repeat(label_size)

  // One pass over a label takes a step for every 8 bytes, so this allows 8 passes for each piece.
  for call in LargeCall.all {
    expect steps_of_large(long, call, source) - steps_of_large(short, call) <= pieces * label_size
  }
}

// Ways to change every held item, with one call for each.
type Churn = forward | backward | outside_in | by_halves | shuffled | dropped

const churn_bits = 9
const churn_size = 1 << churn_bits

fn order_of(churn: Churn) -> List<Int> {
  var order = List.filled_by(churn_size, call => match churn {
    :forward | :shuffled | :dropped => call
    :backward => churn_size - 1 - call
    :outside_in => if call % 2 == 0 { call / 2 } else { churn_size - 1 - call / 2 }
    :by_halves => Int(u32(call).reverse_bits() >> (32 - churn_bits))
  })

  var rng = random.new(1)
  if churn == :shuffled { rng.shuffle(edit order) }
  order
}

// The held items first come in fragments of the given size.
fn steps_of_churn<Item: Comparable + Copy + Owned>(item: Item, churn: Churn, size: Size) -> Int {
  var buffer = Buffer<Item>.new(:last_wins, capacity: churn_size)
  start = if churn == :dropped { churn_size } else { 0 }
  fragment = List.filled(size, item)
  for number in 0..churn_size / size { _ = buffer.add(start + number * size, fragment, "north") }

  order = order_of(churn)
  steps = steps_of(() => {
    for position in order { _ = buffer.add(position, fragment[..1], "south") }
  })

  expect "{buffer.stretches()}" == "[0..{churn_size} from south]"
  steps
}

fn expect_arrival_matters_little<Item: Comparable + Copy + Owned>(item: Item) {
  churn = each(Churn.all)
  one_by_one = steps_of_churn(item, churn, 1)
  for size in [16, churn_size] { expect steps_of_churn(item, churn, size) <= 4 * one_by_one }
}

const block_size = 32 << 10

data OpenBlock { bytes: [u8; block_size] }
type HiddenBlock { bytes: [u8; block_size] }
type Payload = empty | full([u8; block_size])

// Only its id is lent.
type Tagged { id: Int, bytes: [u8; block_size] = [0; block_size] }

pub Tagged is Comparable {
  may read
  skip bytes
}

test "how items first came matters little, if they own much memory" {
  expect_arrival_matters_little(("a".repeat(block_size), List.filled(block_size, u8(1))))
}

test "how items first came matters little, if they're large themselves" {
  expect_arrival_matters_little((1, Payload.full([1; block_size]), Box.of(1.0)))
}

test "how large records first came matters little, whether or not their fields can be seen" {
  match each(0..3) {
    0 => expect_arrival_matters_little(OpenBlock { bytes: [1; block_size] })
    1 => expect_arrival_matters_little(HiddenBlock { bytes: [1; block_size] })
    else => expect_arrival_matters_little(Tagged { id: 1 })
  }
}
