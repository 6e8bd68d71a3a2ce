// A user's program whose items have their own tests for `==`, which ignore case by Unicode's rules.
import fragments { Buffer, Comparable }
import unicode

type Name { text: Text }

Name is Equal {
  fn equals(self, other: Self) -> Bool { unicode.lower(@text) == unicode.lower(other.text) }
}

type KeyedName { text: Text }

KeyedName is Equal {
  fn equals(self, other: Self) -> Bool { unicode.name_key(@text) == unicode.name_key(other.text) }
}

// Returns the name that's handed over.
fn check_reject<Item: Comparable + Copy + Owned>(name: fn(Str) -> Item) -> Item {
  var buffer = Buffer<Item>.new(:reject), is_rejected = false
  _ = buffer.add(0, [name("Élan")], "tape")
  if not buffer.add(0, [name("éLAN")], "disk").conflicts.is_empty() { panic("a false conflict") }
  _ = buffer.add(0, [name("Elan")], "disk") catch :conflicts(_) { is_rejected = true }
  if not is_rejected { panic("a conflict was missed") }

  prefix = buffer.hand_over()
  if "{prefix.stretches}" != "[0..1 from tape]" { panic("wrong sources") }
  prefix.items.first() else panic("no item")
}

fn main() {
  if check_reject(text => Name { text }).text != "Élan" { panic("wrong name") }
  if check_reject(text => KeyedName { text }).text != "Élan" { panic("wrong keyed name") }
}
