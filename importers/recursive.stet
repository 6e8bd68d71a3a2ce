// A user's program whose items are of recursive types.
import fragments { Buffer, Comparable }

data Node { name: Text, children: List<Node> }
type Chain = end | link(F64, Chain)

fn check_first_wins<Item: Comparable + Copy + Owned>(first: Item, second: Item) {
  var buffer = Buffer<Item>.new(:first_wins)
  _ = buffer.add(0, [first], "tape")
  conflicts = buffer.add(0, [second], "disk").conflicts
  if "{conflicts}" != "[0..1 from tape]" { panic("wrong conflicts") }
  if buffer.hand_over().items != [first] { panic("wrong items") }
}

fn main() {
  check_first_wins(
    Node { name: "a", children: [] },
    Node { name: "a", children: [Node { name: "b", children: [] }] },
  )
  check_first_wins(Chain.link(1.0, :end), Chain.link(1.0, :link(2.0, :end)))
}
