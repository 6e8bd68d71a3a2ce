// Records that have their own test for `==`, and say how they compare when they hold a NaN.
import fragments { Buffer, Comparable, Span, Stretch, agree }

const nan = 0.0 / 0.0

// Its test is looser than its fields.
type Reading { unit: Text, value: F64 }

Reading is Equal {
  fn equals(self, other: Self) -> Bool {
    @unit.lower_ascii() == other.unit.lower_ascii() and @value == other.value
  }
}

pub Reading is Comparable {
  fn parts_agree(self, other: Self) -> Bool {
    @unit.lower_ascii() == other.unit.lower_ascii() and agree(@value, other.value)
  }
}

// Its test is stricter than its fields, since a Map's `==` ignores the order.
type Row { columns: Map<Text, F64> }

Row is Equal {
  fn equals(self, other: Self) -> Bool {
    @columns.keys() == other.columns.keys() and @columns == other.columns
  }
}

pub Row is Comparable {
  fn parts_agree(self, other: Self) -> Bool {
    @columns.keys() == other.columns.keys() and agree(@columns, other.columns)
  }
}

fn with_tape() -> List<Stretch> { [Stretch { span: Span { start: 0, end: 1 }, source: "tape" }] }

test "a reading's unit is compared without its case, even beside a NaN" {
  var buffer = Buffer<Reading>.new(:reject)
  _ = buffer.add(0, [Reading { unit: "Hz", value: nan }], "tape")
  expect buffer.add(0, [Reading { unit: "HZ", value: nan }], "disk").conflicts.is_empty()
  for reading in [Reading { unit: "volts", value: nan }, Reading { unit: "Hz", value: 1.0 }] {
    expect buffer.add(0, [reading], "disk") fails :conflicts(found) and found == with_tape()
  }
}

test "the order of a row's columns counts, even beside a NaN" {
  row = Row { columns: Map.of_pairs([("a", nan), ("b", 1.0)]) }
  reordered = Row { columns: Map.of_pairs([("b", 1.0), ("a", nan)]) }
  var buffer = Buffer<Row>.new(:reject)
  _ = buffer.add(0, [row], "tape")
  expect buffer.add(0, [row], "disk").conflicts.is_empty()
  expect buffer.add(0, [reordered], "disk") fails :conflicts(found) and found == with_tape()
}
