#!/bin/sh
# Releases a user's program for each of many types of item that are hard on the prover. Start it in
# the package's folder.

programs=$(mktemp -d) || exit 1
trap 'rm -rf "$programs"' EXIT

# item NAME VALUE DECLARATIONS: writes a program that makes every call on a Buffer<Item>. Its own
# claims rely on the package's, including those about conflicts.
item() {
  cat > "$programs/$1.stet" <<END
import fragments as buffers
$3

pub fn put(edit buffer: buffers.Buffer<Item>, item: Item) {
  claim buffer.front == old buffer.front
  claim if buffer.policy != :reject or (old buffer).at(0) is none { succeeds }

  _ = buffer.add(0, [item], "disk")
}

fn main() {
  item: Item = $2
  var buffer = buffers.Buffer<Item>.new(:last_wins, capacity: 5)
  put(edit buffer, item)
  _ = (buffer.add_flagged(0, [item, item], "tape", is_last: true), buffer.declare_length(2))
  _ = (buffer.get(0), buffer.source_at(0), buffer.held_count(), buffer.holes(), buffer.stretches())
  _ = (buffer.give_up(0, 2), buffer.lost_ranges(), buffer.length(), buffer.is_finished())
  if buffer.hand_over(patience: 1).items.size != 2 { panic("wrong items") }
}
END
}

# own_test TYPE FIELDS TEST: declares a record that has its own test for ==.
own_test() {
  printf 'pub type %s { %s }\n\n%s is Equal {\n' "$1" "$2" "$1"
  printf '  fn equals(self, other: Self) -> Bool { %s }\n}\n' "$3"
}

# Recursive types.
item tree 'Item { value: 1.0, children: [] }' 'pub data Item { value: F64, children: List<Item> }'
item mutual 'Item { forks: [] }' 'pub data Item { forks: List<Fork> }
pub type Fork = leaf(F32) | fork(Item, Item)'
item document ':null' 'import sorted { SortedMap }
pub type Item = null | number(F64) | object(Map<Text, Item>) | index(SortedMap<Int, Item>)
  | queue(Deque<Item>) | boxed(Box<Item>) | shared_with(Frozen<Item>) | pair((Item, Item?))'
item json 'json.decode<Item>("[1]")' 'import json
pub type Item = json.Tree'

# Tests for == that allocate, may panic, may not end, or aren't true of a copy.
lower='unicode.lower(@text) == unicode.lower(other.text)'
fraction='@top / @bottom == other.top / other.bottom and @top * other.bottom == other.top * @bottom'
item ring 'Item { slots: [1.0], head: 0 }' "$(own_test Item 'slots: List<F64>, head: Int' \
  '@slots[@head..] + @slots[..@head] == other.slots[other.head..] + other.slots[..other.head]')"
item fraction 'Item { top: 1, bottom: 2 }' "$(own_test Item 'top: Int, bottom: Int' "$fraction")"
item panicking 'Item { text: "a" }' "$(own_test Item 'text: Text' \
  'if @text == "" { panic("blank") } else { @text == other.text }')"
item looping 'Item { n: 3 }' "$(own_test Item 'n: Int' 'steps(@n) == steps(other.n)')
fn steps(start: Int) -> Int {
  var n = start, count = 0
  while n != 1 { (n, count) = (if n % 2 == 0 { n / 2 } else { 3 * n + 1 }, count + 1) }
  count
}"
item stored_function 'Item { text: "a", key: shout }' "$(own_test Item \
  'text: Text, key: fn(Str) -> Text' '@key(@text) == other.key(other.text)')
fn shout(text: Str) -> Text { text.upper_ascii() }"
item nearly 'Item { x: 1.0 }' "$(own_test Item 'x: F64' '(@x - other.x).abs() < 0.01')"
item never_equal 'Item { n: 1 }' "$(own_test Item 'n: Int' '@n < other.n')"

# Such tests inside other types.
item fractions '[Fraction { top: 1, bottom: 2 }]' "pub type Item = List<Fraction>
$(own_test Fraction 'top: Int, bottom: Int' "$fraction")"
item names_and_floats '(Map<Int, Name>(), 1.0)' "import unicode
pub type Item = (Map<Int, Name>, F64)
$(own_test Name 'text: Text' "$lower")"
item tree_of_names 'Item { text: "a", children: [] }' "import unicode
$(own_test Item 'text: Text, children: List<Item>' "$lower and @children == other.children")
pub Item is buffers.Comparable { may read }"
item own_parts_agree 'Item { text: "a", value: 0.0 / 0.0, children: [] }' "import unicode
$(own_test Item 'text: Text, value: F64, children: List<Item>' \
  "$lower and @value == other.value and @children == other.children")
pub Item is buffers.Comparable {
  fn parts_agree(self, other: Self) -> Bool {
    $lower
      and buffers.agree(@value, other.value)
      and buffers.agree(@children, other.children)
  }
}"

# Types with rules of their own, and large or empty ones.
item refined 'Item("a")' 'import unicode
pub type Item = Text where unicode.lower(it) == it'
item claimed 'Item { parts: [1], total: 1 }' 'pub type Item { parts: List<Int>, total: Int }
  claim @total == @parts.sum()'
item block '[u8(0); 65536]' 'pub type Item = [u8; 65536]'
item unit '()' 'pub type Item = ()'

importers/release.sh "$programs"/*.stet
