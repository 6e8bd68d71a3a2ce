// Replacing or dropping some of a stored piece's items. cost.tests and memory.tests check what that
// takes.
import fragments { Buffer }

type Offset = Int where 0 <= it <= 200
type Count = Int where 1 <= it <= 200

// A trim cuts a piece of texts into smaller pieces, and doesn't cut up a piece of bytes.
test "items whose pieces are cut up by a trim end up where bytes do" (
  capacity: Count?,
  fragments: List<(Offset, Count, Bool)>,
) {
  var bytes = Buffer<u8>.new(:last_wins, capacity), texts = Buffer<Text>.new(:last_wins, capacity)
  for number, (offset, count, is_single) in fragments {
    items = List.filled_by(if is_single { 1 } else { count }, at => u8((number + at) % 251))
    expect texts.add(offset, items.map(item => "{item}"), "{number}")
      == bytes.add(offset, items, "{number}")
  }

  expect texts.stretches() == bytes.stretches()
  for position in 0..400 {
    expect texts.get(position) == bytes.get(position).map(item => "{item}")
  }
}
