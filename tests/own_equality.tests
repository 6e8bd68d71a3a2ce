// Records that have their own test for `==`, and say how they compare when they hold a NaN.
import fragments { Buffer, Comparable, Span, Stretch, agree }

const nan = 0.0 / 0.0

// Its test is looser than its fields.
type Reading { unit: Text, value: F64 }

Reading is Equal {
  fn equals(self, other: Self) -> Bool {
    @unit.lower_ascii() == other.unit.lower_ascii() and @value == other.value
  }
}

pub Reading is Comparable {
  fn parts_agree(self, other: Self) -> Bool {
    @unit.lower_ascii() == other.unit.lower_ascii() and agree(@value, other.value)
  }
}

// Its test is stricter than its fields, since a Map's `==` ignores the order.
type Row { columns: Map<Text, F64> }

Row is Equal {
  fn equals(self, other: Self) -> Bool {
    @columns.keys() == other.columns.keys() and @columns == other.columns
  }
}

pub Row is Comparable {
  fn parts_agree(self, other: Self) -> Bool {
    @columns.keys() == other.columns.keys() and agree(@columns, other.columns)
  }
}

fn with_tape() -> List<Stretch> {
  [Stretch { span: Span { start: 0, end: 1 }, source: "tape" }]
}

test "a reading's unit is compared without its case, even beside a NaN" {
  var buffer = Buffer<Reading>.new(:reject)
  _ = buffer.add(0, [Reading { unit: "Hz", value: nan }], "tape")
  expect buffer.add(0, [Reading { unit: "HZ", value: nan }], "disk").conflicts.is_empty()
  for reading in [Reading { unit: "volts", value: nan }, Reading { unit: "Hz", value: 1.0 }] {
    expect buffer.add(0, [reading], "disk") fails :conflicts(found) and found == with_tape()
  }
}

test "the order of a row's columns counts, even beside a NaN" {
  row = Row { columns: Map.of_pairs([("a", nan), ("b", 1.0)]) }
  reordered = Row { columns: Map.of_pairs([("b", 1.0), ("a", nan)]) }
  var buffer = Buffer<Row>.new(:reject)
  _ = buffer.add(0, [row], "tape")
  expect buffer.add(0, [row], "disk").conflicts.is_empty()
  expect buffer.add(0, [reordered], "disk") fails :conflicts(found) and found == with_tape()
}

// Equal rings can have their floats in different slots.
type Ring { slots: List<F64>, head: Size }

fn Ring.floats(self) -> List<F64> { @slots[@head..] + @slots[..@head] }

Ring is Equal {
  fn equals(self, other: Self) -> Bool { @floats() == other.floats() }
}

pub Ring is Comparable {
  fn parts_agree(self, other: Self) -> Bool { agree(@floats(), other.floats()) }
}

// What an item is built from. There are few choices, so that two items are often equal.
type Unit = hz | upper_hz | volts
data Recipe { unit: Unit, is_first_blank: Bool, is_second_blank: Bool, is_turned: Bool }

table spelling(unit: Unit) -> Str {
  :hz       => "Hz"
  :upper_hz => "HZ"
  :volts    => "volts"
}

fn Recipe.floats(self, blank: F64) -> List<F64> {
  [if @is_first_blank { blank } else { 1.0 }, if @is_second_blank { blank } else { 2.0 }]
}

fn reading_of(recipe: Recipe, blank: F64) -> Reading {
  Reading { unit: spelling(recipe.unit), value: recipe.floats(blank)[0] }
}

fn row_of(recipe: Recipe, blank: F64) -> Row {
  floats = recipe.floats(blank)
  columns: List<(Text, F64)> = [("a", floats[0]), ("b", floats[1])]
  Row { columns: Map.of_pairs(if recipe.is_turned { columns.reversed() } else { columns }) }
}

fn ring_of(recipe: Recipe, blank: F64) -> Ring {
  floats = recipe.floats(blank)
  if recipe.is_turned {
    Ring { slots: floats.reversed(), head: 1 }
  } else {
    Ring { slots: floats, head: 0 }
  }
}

// With NaNs for blanks, two items conflict exactly if they'd be unequal with a number there.
fn expect_nans_act_as_numbers<Item: Comparable + Copy + Owned>(
  held: Recipe,
  offered: Recipe,
  make: fn(Recipe, F64) -> Item,
) {
  var buffer = Buffer<Item>.new(:first_wins)
  _ = buffer.add(0, [make(held, nan)], "tape")
  conflicts = buffer.add(0, [make(offered, nan)], "disk").conflicts
  expect conflicts.is_empty() == (make(held, 9.0) == make(offered, 9.0))
}

data Station { readings: Map<Int, Reading>, row: Row?, rings: List<Ring> }

fn station_of(recipe: Recipe, blank: F64) -> Station {
  Station {
    readings: Map.of_pairs([(1, reading_of(recipe, blank))]),
    row: row_of(Recipe { ..recipe, is_turned: false }, blank),
    rings: [ring_of(recipe, blank)],
  }
}

test "a NaN never changes what a record's own test would say" (held: Recipe, offered: Recipe) {
  expect_nans_act_as_numbers(held, offered, reading_of)
  expect_nans_act_as_numbers(held, offered, row_of)
  expect_nans_act_as_numbers(held, offered, ring_of)
  expect_nans_act_as_numbers(held, offered, station_of)
}
