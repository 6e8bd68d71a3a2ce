// Checks what README.md says about memory. Each test is stopped if it holds more than its limit.
import fragments { Buffer, Comparable, Policy }
import sim
import tasks

const kib = 1 << 10
const mib = 1 << 20

// What README.md says a piece takes, apart from its items and its label, unless it replaced many.
const piece_bytes = 200

fn limited_to<E: Copy>(memory: Int, work: concurrent fn() fails E) fails E | tasks.StopReport {
  tasks.isolated(limits: tasks.Limits { memory }, work)
}

test "the limit stops a buffer that holds too much" {
  sim.allow_panics(1)
  expect limited_to(mib, () => {
    var buffer = Buffer<u8>.new(:first_wins)
    for number in 0..2 * kib { _ = buffer.add(number * kib, "a".repeat(kib), "north") }
  }) fails tasks.StopReport { reason: :memory, .. }
}

test "far offsets and a huge length take no memory" {
  limited_to(16 * kib, () => {
    var buffer = Buffer<u8>.new(:first_wins)
    _ = buffer.declare_length(Int.max_value())
    for power in 1..=62 { _ = buffer.add(1 << power, "a", "north") }
    expect buffer.holes().size == 63
  })
}

test "a piece takes at most 200 bytes, and a copy of its source's label" {
  source = "n".repeat(each(5, 1000))
  stride = each(1, 19_999, 7919)  // Forward, backward and scattered.
  limited_to(20_000 * (piece_bytes + source.size), () => {
    var buffer = Buffer<u8>.new(:first_wins)
    for number in 0..20_000 { _ = buffer.add(2 * (number * stride % 20_000), "a", source) }
    expect buffer.held_count() == 20_000
  })
}

test "a long fragment is stored once, and what's dropped is given back" {
  fragment = "a".repeat(4 * mib)
  limited_to(4 * mib + 1024 * piece_bytes + 64 * kib, () => {
    // Each buffer is briefly over its capacity by the whole fragment, but only one at a time.
    var buffers = List.filled(4, Buffer<u8>.new(:first_wins, capacity: 10))
    for edit buffer in buffers { _ = buffer.add(0, fragment, "north") }
    expect buffers.all(buffer => buffer.held_count() == 10)
  })
}

test "a piece that's trimmed gives back the rest of its memory" {
  fragment = "a".repeat(4096)
  limited_to(2000 * piece_bytes + 64 * kib, () => {
    // Each fragment replaces all but one item of the last, first at its end and then at its start.
    var buffer = Buffer<u8>.new(:last_wins)
    for number in 0..1000 { _ = buffer.add(number, fragment, "north") }
    for number in reverse 0..1000 { _ = buffer.add(mib + number, fragment, "south") }
    expect buffer.held_count() == 2 * (4096 + 999)
  })
}

test "each range that conflicts takes at most 100 bytes, and a copy of its source's label" {
  source = "n".repeat(each(5, 1000))
  held = "aa".repeat(10_000)
  offered = "ba".repeat(10_000)
  limited_to(10_000 * (100 + source.size) + 64 * kib, () => {
    var buffer = Buffer<u8>.new(:first_wins)
    _ = buffer.add(0, held, source)
    expect buffer.add(0, offered, "south").conflicts.size == 10_000
  })
}

test "memory doesn't grow with the sequence, its sources or its conflicts" {
  policy = each(Policy.all)
  limited_to(16 * kib, () => {
    var buffer = Buffer<u8>.new(policy, capacity: 8)
    for number in 0..5000 {
      _ = buffer.add(mib + 100 * number, "too far to keep", "far {number}")
      _ = buffer.add(buffer.front, "abcd", "near {number}")
      _ = buffer.add(buffer.front, "abXd", "damaged {number}") catch :conflicts(_) {}
      _ = buffer.hand_over()
    }

    expect buffer.front == 20_000
  })
}

test "a lost range takes at most 100 bytes, whatever its size" {
  size = each(1, 1 << 40)
  stride = each(1, 19_999, 7919)  // Forward, backward and scattered.
  limited_to(20_000 * 100, () => {
    var buffer = Buffer<u8>.new(:first_wins)
    _ = buffer.declare_length(Int.max_value())
    for number in 0..20_000 {
      start = 2 * size * (number * stride % 20_000)
      expect buffer.give_up(start, start + size).size == 1
    }
  })
}

test "memory doesn't grow with the lost ranges that were passed" {
  limited_to(16 * kib, () => {
    var buffer = Buffer<u8>.new(:first_wins)
    for _ in 0..5000 {
      _ = buffer.add(buffer.front + 4, "a", "north")
      _ = buffer.give_up(buffer.front + 1, buffer.front + 3)
      _ = buffer.hand_over(patience: 1)
    }

    expect buffer.lost_passed == 20_000
  })
}

data Stereo { left: i16, right: i16 }

fn expect_patches_add_two_pieces<Item: Comparable + Copy + Owned>(item: Item, bytes: Int) {
  fragment = List.filled(4096, item)
  limited_to(200 * (4096 * bytes + 3 * piece_bytes) + 64 * kib, () => {
    var buffer = Buffer<Item>.new(:last_wins)
    for number in 0..200 {
      _ = buffer.add(4096 * number, fragment, "north")
      _ = buffer.add(4096 * number + 2048, fragment[..1], "south")
    }

    expect buffer.held_count() == 200 * 4096
  })
}

test "small items aren't cut into more pieces when one is replaced" {
  expect_patches_add_two_pieces(u8(1), 1)
  expect_patches_add_two_pieces(1.0, 8)
  expect_patches_add_two_pieces(Stereo { left: 1, right: 1 }, 4)
}
