// Replaces or drops large items one at a time, checks the answers, and checks that it takes about
// as long if they first came as one fragment as if they came one by one.
import fragments { Buffer, Comparable }
import random

const block_size = 64 << 10
const block_count = 4096

fn load<Item: Comparable + Copy + Owned>(
  edit buffer: Buffer<Item>,
  offset: Int,
  items: [Item],
  is_whole: Bool,
) {
  size = if is_whole { items.size } else { 1 }
  var done = 0
  while done < items.size {
    _ = buffer.add(offset + done, items[done..done + size], "disk")
    done += size
  }
}

fn time_to_replace<Item: Comparable + Copy + Owned>(
  items: [Item],
  order: [Int],
  is_whole: Bool,
) -> Duration {
  var buffer = Buffer<Item>.new(:last_wins)
  load(edit buffer, 0, items, is_whole)

  start = Clock.monotonic()
  for at in order {
    if not buffer.add(at, items[at..=at], "mirror").conflicts.is_empty() { panic("a conflict") }
  }

  time = Clock.monotonic() - start
  expected = "[0..{items.size} from mirror]"
  if "{buffer.stretches()}" != expected { panic("wrong sources are held") }
  prefix = buffer.hand_over()
  if prefix.items != items or "{prefix.stretches}" != expected { panic("wrong hand-over") }
  time
}

fn time_to_drop<Item: Comparable + Copy + Owned>(items: [Item], is_whole: Bool) -> Duration {
  var buffer = Buffer<Item>.new(:first_wins, capacity: block_count)
  load(edit buffer, 4097, items, is_whole)

  start = Clock.monotonic()
  for at in 1..=block_count {
    dropped = buffer.add(at, items[at - 1..at], "mirror").dropped
    if "{dropped}" != "[{8193 - at}..{8194 - at} from disk]" { panic("the wrong item was dropped") }
  }

  time = Clock.monotonic() - start
  if "{buffer.holes()}" != "[0..1, 4097..8193]" { panic("wrong holes") }
  time
}

// The extra second allows for a busy machine. tests/cost.tests has an exact check.
fn compare<E>(name: Str, time_if_whole: fn(Bool) -> Duration fails E) fails E {
  (one_by_one, whole) = (time_if_whole(false), time_if_whole(true))
  Console.print("{name}: {whole.ms()} ms, against {one_by_one.ms()} ms if they came one by one")
  if whole > one_by_one * 5 + 1s { panic("that's too slow") }
}

fn ascending(count: Int) -> List<Int> { List.filled_by(count, number => number) }

fn try_blocks<Item: Comparable + Copy + Owned>(name: Str, blocks: [Item]) {
  forward = ascending(block_count)
  var shuffled = ascending(block_count), rng = random.new(1)
  rng.shuffle(edit shuffled)

  compare("{name}, replaced in order", is_whole => time_to_replace(blocks, forward, is_whole))
  compare("{name}, backward", is_whole => time_to_replace(blocks, forward.reversed(), is_whole))
  compare("{name}, shuffled", is_whole => time_to_replace(blocks, shuffled, is_whole))
  compare("{name}, dropped", is_whole => time_to_drop(blocks, is_whole))
}

fn main() {
  try_blocks(
    "4,096 lists of 64 KiB",
    ascending(block_count).map(number => List.filled(block_size, u8(number % 251))),
  )
  try_blocks(
    "4,096 arrays of 64 KiB",
    ascending(block_count).map(number => [u8(number % 251); block_size]),
  )

  order = ascending(1_000_000)
  lines = order.map(number => "line {number}".pad_end(70, '.'))
  compare("1,000,000 lines, replaced in order", is_whole => time_to_replace(lines, order, is_whole))
}
