// Rebuilds a long sequence from fragments that arrive in several patterns, checks every item that's
// handed over, and prints how long each pattern took.
import fragments { Buffer, Patience, Span }
import random

const mib = 1 << 20

// The sequence repeats with this period. It's prime, so that a misplaced fragment shows.
const period = 251

// Sends parts of the sequence to a buffer, and checks what comes back.
type Transfer { buffer: Buffer<u8>, sequence: List<u8>, received: Int = 0, lost: List<Span> = [] }

fn Transfer.new(take buffer: Buffer<u8>, largest_fragment: Int) -> Transfer {
  Transfer {
    buffer,
    sequence: List.filled_by(max(largest_fragment, mib) + period, at => u8(at % period)),
  }
}

fn Transfer.send(edit self, offset: Int, size: Int, source: Str) {
  report = @buffer.add(offset, @sequence[offset % period..offset % period + size], source)
  if not report.conflicts.is_empty() { panic("fragments that agree were said to conflict") }
}

fn Transfer.check(edit self, items: [u8]) {
  for chunk in items.chunks(mib) {
    if not @sequence[@received % period..].starts_with(chunk) { panic("wrong items") }
    @received += chunk.size
  }
}

fn Transfer.receive(edit self) { @check(@buffer.hand_over().items) }

// Hands over until nothing comes. What's lost counts as received.
fn Transfer.receive_with_losses(edit self, patience: Patience? = none) {
  loop {
    prefix = @buffer.hand_over(patience)
    if prefix.lost is some(lost) {
      if lost.start != @received { panic("wrong lost range") }
      @lost.push(lost)
      @received = lost.end
    } else if prefix.items.is_empty() {
      return
    }

    @check(prefix.items)
  }
}

// Sends every fragment of one size, in the given order, and takes what's ready after each.
fn in_order_of(numbers: [Int], size: Int) -> Int {
  var transfer = Transfer.new(Buffer.new(:reject), size)
  for number in numbers {
    transfer.send(number * size, size, "mirror")
    transfer.receive()
  }

  transfer.received
}

fn ascending(count: Int) -> List<Int> { List.filled_by(count, number => number) }

fn shuffled(count: Int) -> List<Int> {
  var numbers = ascending(count), rng = random.new(1)
  rng.shuffle(edit numbers)
  numbers
}

// Each patch splits a stretch, and mustn't cost as much as copying all of it.
fn patched(size: Int, patches: Int) -> Int {
  var transfer = Transfer.new(Buffer.new(:last_wins), size)
  transfer.send(0, size, "image")
  for number in 0..patches { transfer.send(number * (size / patches), 1, "patch") }
  transfer.receive()
  transfer.received
}

// The buffer is full, and each fragment pushes a little of a large one out.
fn squeezed(capacity: Int, fragments: Int) -> Int {
  var transfer = Transfer.new(Buffer.new(:first_wins, capacity), capacity)
  transfer.send(fragments, capacity, "far")
  for offset in reverse 0..fragments { transfer.send(offset, 1, "near") }
  transfer.receive()
  transfer.received
}

// Fragments land anywhere in a window ahead of the front, and the holes are fetched again.
fn lossy(length: Int, capacity: Int) -> Int {
  var transfer = Transfer.new(Buffer.new(:reject, capacity), 2 * capacity), rng = random.new(2)
  _ = transfer.buffer.declare_length(length)
  while not transfer.buffer.is_finished() {
    for _ in 0..capacity / 1000 {
      transfer.send(transfer.received + rng.below(2 * capacity), 1400, "broadcast")
    }

    for hole in transfer.buffer.holes() {
      if hole.start >= transfer.received + capacity { break }
      transfer.send(hole.start, min(hole.size(), capacity), "repair")
    }

    transfer.receive()
  }

  transfer.received
}

// A live recording of 100,000 packets loses one in a thousand. Returns how many bytes came.
fn live() -> Int {
  var transfer = Transfer.new(Buffer.new(:first_wins, capacity: 4_000_000), 1000), sent = 0
  for number in 0..100_000 {
    if number % 1000 == 500 { continue }
    transfer.send(number * 1000, 1000, "broadcast")
    sent += 1000
    handed = transfer.buffer.front - transfer.buffer.lost_passed
    if handed + transfer.buffer.held_count() != sent { panic("something was dropped") }
    transfer.receive_with_losses(patience: 50_000)
  }

  starts = ascending(100).map(number => number * 1_000_000 + 500_000)
  if transfer.lost != starts.map(start => Span { start, end: start + 1000 }) {
    panic("wrong lost ranges")
  }

  transfer.received - transfer.buffer.lost_passed
}

// Of every four positions, two are given up, one of those then arrives, and the rest is given up.
fn riddled(ranges: Int) -> Int {
  var transfer = Transfer.new(Buffer.new(:reject), 1)
  _ = transfer.buffer.declare_length(4 * ranges)
  numbers = shuffled(ranges)
  for number in numbers { _ = transfer.buffer.give_up(4 * number, 4 * number + 2) }
  for number in numbers { transfer.send(4 * number + 1, 1, "repair") }
  if transfer.buffer.lost_ranges().size != ranges { panic("wrong lost ranges") }
  if transfer.buffer.holes() != transfer.buffer.give_up(0, 4 * ranges) { panic("wrong holes") }

  transfer.receive_with_losses()
  if transfer.buffer.lost_passed != 3 * ranges { panic("wrong number of lost positions") }
  transfer.received
}

// A marked fragment covers half of many scattered bytes, and cuts off the others.
fn cut_short(pieces: Int) -> Int {
  var transfer = Transfer.new(Buffer.new(:reject), pieces)
  for number in 0..pieces { transfer.send(2 * number, 1, "stray") }
  report = transfer.buffer.add_flagged(0, transfer.sequence[..pieces], "mirror", is_last: true)
  if report.cut_off.size != pieces / 2 { panic("wrong items were cut off") }

  transfer.receive()
  if not transfer.buffer.is_finished() { panic("wrong length") }
  transfer.received
}

fn time<E>(name: Str, expected: Int, run: fn() -> Int fails E) fails E {
  start = Clock.monotonic()
  if run() != expected { panic("the sequence wasn't all handed over") }
  Console.print("{name}: {(Clock.monotonic() - start).ms()} ms")
}

fn main() {
  time(
    "1 GB in 1,000-byte fragments, in order",
    1_000_000_000,
    () => in_order_of(ascending(1_000_000), 1000),
  )
  time(
    "5 GB in 1 MB fragments, in order",
    5_000_000_000,
    () => in_order_of(ascending(5000), 1_000_000),
  )
  time(
    "250 MB in 1,000-byte fragments, shuffled",
    250_000_000,
    () => in_order_of(shuffled(250_000), 1000),
  )
  time(
    "1,000,000 single bytes, backward",
    1_000_000,
    () => in_order_of(ascending(1_000_000).reversed(), 1),
  )
  time("16 MiB with 10,000 patches", 16 * mib, () => patched(16 * mib, 10_000))
  time("16 MiB squeezed out by 10,000 bytes", 16 * mib, () => squeezed(16 * mib, 10_000))
  time(
    "1 GB through a 4 MiB buffer, with losses",
    1_000_000_000,
    () => lossy(1_000_000_000, 4 * mib),
  )
  time("100 MB with patience, less one packet in a thousand", 99_900_000, () => live())
  time("1,000,000 lost ranges, shuffled", 4_000_000, () => riddled(1_000_000))
  time("1,000,000 pieces, half cut off by a marked fragment", 1_000_000, () => cut_short(1_000_000))
}
