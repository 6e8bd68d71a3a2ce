// Rebuilds a message from a download that was cut short, a damaged copy and a mirror.
import fragments { Buffer }

const message = "Meet me by the old lighthouse at dawn."

fn receive(edit buffer: Buffer<u8>, offset: Int, text: Str, source: Str) {
  Console.print("{source} sends \"{text}\" at {offset}")
  report = buffer.add(offset, text, source) catch rejection {
    Console.print("  rejected: {rejection}")
    return
  }

  for stretch in report.dropped { Console.print("  no room for {stretch}") }

  prefix = buffer.hand_over()
  if not prefix.items.is_empty() {
    Console.print("  ready: \"{prefix.items.utf8_lossy()}\" {prefix.stretches}")
  }

  Console.print("  holes: {buffer.holes()}")
}

fn main() {
  var buffer = Buffer<u8>.new(:reject, capacity: 24)
  receive(edit buffer, 19, "lighthouse at dawn.", "cache")
  _ = buffer.declare_length(message.size)
  receive(edit buffer, 11, "the old nighthouse", "damaged")
  receive(edit buffer, 0, "Meet me by", "download")

  // Ask for the first hole until there's none. These holes are few and small. For others, see
  // "Fetching what's missing" in README.md.
  while buffer.holes().first() is some(hole) {
    receive(edit buffer, hole.start, message[hole.start..hole.end], "mirror")
  }

  Console.print("finished: {buffer.is_finished()}")
}
