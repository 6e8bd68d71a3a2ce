// Writes out a recording that lost two packets, with silence in their place.
import fragments { Buffer, Patience }

// The samples are unsigned bytes, so silence is 128.
const silence: [u8; 4096] = [128; 4096]

fn write_what_is_ready(edit buffer: Buffer<u8>, patience: Patience?) {
  loop {
    prefix = buffer.hand_over(patience)
    if prefix.lost is none and prefix.items.is_empty() { return }

    // A lost range can be far larger than memory, so its silence is written in blocks.
    var left = prefix.lost?.size() else 0
    while left > 0 {
      size = min(left, silence.size)
      Stdout.write(silence[..size])
      left -= size
    }

    Stdout.write(prefix.items)
  }
}

fn main() {
  var buffer = Buffer<u8>.new(:first_wins, capacity: 1_000_000)
  _ = buffer.declare_length(10)

  // While it's live, stop waiting for a packet once 4 later samples have come.
  for (offset, packet) in [(0, "ab"), (4, "ef"), (6, "gh")] {
    _ = buffer.add(offset, packet, "radio")
    write_what_is_ready(edit buffer, patience: 4)
  }

  // Nothing more will come, so give up on the rest.
  _ = buffer.give_up(0, buffer.end)
  write_what_is_ready(edit buffer, patience: none)
  Log.line("{buffer.lost_passed} of {buffer.front} samples were lost")  // 4 of 10
}
