// Replacing or dropping some of a stored piece's items. cost.tests and memory.tests check what that
// takes.
import fragments { Buffer, Report }
import ./helpers { stretch }

test "texts keep their places when a long fragment is patched across two pieces, and squeezed" {
  var buffer = Buffer<Text>.new(:last_wins, capacity: 10_000)
  texts = List.filled_by(10_000, number => "{number}")
  patch: List<Text> = ["x", "x", "x", "x"]
  _ = buffer.add(1, texts, "disk")
  expect buffer.add(4095, patch, "mirror") == Report { conflicts: [stretch(4095, 4099, "disk")] }
  expect buffer.add(0, ["first"], "mirror") == Report { dropped: [stretch(10_000, 10_001, "disk")] }

  prefix = buffer.hand_over()
  expect prefix.stretches == [
    stretch(0, 1, "mirror"),
    stretch(1, 4095, "disk"),
    stretch(4095, 4099, "mirror"),
    stretch(4099, 10_000, "disk"),
  ]
  expect prefix.items[4094..4100].join(" ") == "4093 x x x x 4098" and prefix.items.last() == "9998"
  expect prefix.items[1..] == texts[..4094] + patch + texts[4098..9999]
}

type Offset = Int where 0 <= it <= 200
type Count = Int where 1 <= it <= 200

// A trim cuts a piece of texts into smaller pieces, and doesn't cut up a piece of bytes.
test "items whose pieces are cut up by a trim end up where bytes do" (
  capacity: Count?,
  fragments: List<(Offset, Count, Bool)>,
) {
  var bytes = Buffer<u8>.new(:last_wins, capacity), texts = Buffer<Text>.new(:last_wins, capacity)
  for number, (offset, count, is_single) in fragments {
    items = List.filled_by(if is_single { 1 } else { count }, at => u8((number + at) % 251))
    expect texts.add(offset, items.map(item => "{item}"), "{number}")
      == bytes.add(offset, items, "{number}")
  }

  expect texts.stretches() == bytes.stretches()
  for position in 0..400 {
    expect texts.get(position) == bytes.get(position).map(item => "{item}")
  }
}
